// The first screen lists the shifts that there are to play.
import ../../src/shifts
import ./layout { Shell }

view ShiftsScreen() at "/" in Shell {
  live listed = await Server.shifts.list()

  <h1>"Shifts"</h1>
  if @listed.is_empty() { <p class="empty">"No shifts are open yet"</p> }
  <ul class="list">
    for shift in @listed key shift.id { <li>{shift.title}</li> }
  </ul>
}
