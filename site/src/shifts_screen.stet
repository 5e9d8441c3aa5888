// The first screen lists the shifts that there are to play.
import icons { Icon }
import router
import ../../share/plan { Plan }
import ../../src/account
import ../../src/drafts { Details }
import ../../src/shifts { Listed }
import ./layout { Shell }
import ./shift_card { ShiftCard }

table Group | title: Str {
  to_play   | "To play"
  finished  | "Finished"
  written   | "Written by you"
}

fn group_of(shift: Listed) -> Group {
  if shift.heading.is_mine { return :written }
  if shift.extra_moves is none { :to_play } else { :finished }
}

view ShiftsScreen() at "/" in Shell {
  live listed = await Server.shifts.list()
  live may_write = await Server.account.is_staff()

  <header>
    <hgroup>
      <h1>"Shifts"</h1>
      <p>"You get one run at each. The fewest crane moves wins."</p>
    </hgroup>
    if @may_write { <NewShiftButton/> }
  </header>
  if @listed.is_empty() {
    <div class="empty">
      <Icon name={icons.warehouse}/>
      <h2>"No shifts are open yet"</h2>
      <p>
        if @may_write {
          "Write the first one, and publish it for your crew."
        } else {
          "They'll appear here when a supervisor publishes one."
        }
      </p>
      <a class="button" href="/practice">"Practice meanwhile"</a>
    </div>
  }
  for group in Group.all key group {
    members = @listed.filter(shift => group_of(shift) == group)
    if members.is_empty() { continue }
    <section aria-label={group.title}>
      <h2>{group.title}</h2>
      <div class="shift-cards">
        for shift in members key shift.heading.id { <ShiftCard shift={shift}/> }
      </div>
    </section>
  }
}

view NewShiftButton() {
  <button
    class="primary"
    on.click={
      blank = Details {
        title: "New shift",
        briefing: "",
        plan: Plan { depths: [3, 3, 3], steps: [] },
      }
      id = await Server.drafts.create(blank)
      router.push("/shifts/{id}/edit")
    }
  >
    <Icon name={icons.plus}/>"Write a shift"
  </button>
}
