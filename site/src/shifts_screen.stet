// The first screen lists the shifts that there are to play.
import icons { Icon }
import router
import ../../share/plan { Plan }
import ../../src/account
import ../../src/drafts { Details }
import ../../src/shifts
import ./layout { Shell }

view ShiftsScreen() at "/" in Shell {
  live listed = await Server.shifts.list()
  live may_write = await Server.account.is_staff()

  <header>
    <h1>"Shifts"</h1>
    if @may_write { <NewShiftButton/> }
  </header>
  if @listed.is_empty() { <p class="empty">"No shifts are open yet"</p> }
  <ul class="list">
    for shift in @listed key shift.id {
      <li><a href="/shifts/{shift.id}/edit">{shift.title}</a></li>
    }
  </ul>
}

view NewShiftButton() {
  <button
    class="primary"
    on.click={
      blank = Details {
        title: "New shift",
        briefing: "",
        plan: Plan { depths: [3, 3, 3], steps: [] },
      }
      id = await Server.drafts.create(blank)
      router.push("/shifts/{id}/edit")
    }
  >
    <Icon name={icons.plus}/>"Write a shift"
  </button>
}
