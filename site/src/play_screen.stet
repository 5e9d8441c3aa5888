// Where a player works through a shift.
import ../../share/yard { count_extra }
import ../../src/runs
import ./game { Game }
import ./layout { Shell }

view PlayScreen(id: Text) at "/shifts/{id}" in Shell {
  live run = await Server.runs.mine(id)
  live shift = @run.shift

  <title>{@shift.title}</title>
  <header class="briefing">
    <hgroup>
      <h1>{@shift.title}</h1>
      <p>{@shift.briefing}</p>
    </hgroup>
    if @shift.is_mine {
      <span class="badge">"You wrote this, so your run isn't ranked"</span>
    }
  </header>
  if @shift.status is :closed and not @shift.is_mine and not @run.board.is_finished() {
    <p class="alert warning closed" role="alert">
      "This shift has closed, so your run won't be ranked."
    </p>
  }
  <Game played={@run.board} on.place={await Server.runs.place(id, value.pallet, value.lane)}>
    <p>
      "Shift finished, with {count_extra(@run.board.moves).with_noun("extra move", "extra moves")}."
    </p>
    <a class="button primary end" href="/shifts/{id}/review">"See the review"</a>
  </Game>
}
