// Plays a finished run again from one of its placements. This happens on the page alone, so nothing
// is saved, and nobody else can see it.
import ../../share/board { Board }
import ../../share/yard { count_extra }
import ./unsaved_run { PlayThenReview, unsaved_run }

// Asks to play a finished run again, keeping its first `kept` placements.
pub data Retry { from: Board, kept: Int }

fn Retry.placements(self) -> List<Int> { @from.placements()[..@kept] }

// The retry that a screen has begun, if any.
pub helper retries() {
  pub var current: Retry? = none

  pub fn begin(retry: Retry) { @current = retry }
  pub fn leave() { @current = none }
}

// A retry takes the place of the whole `screen`, whose figures are about another run. `known` are
// other runs of the same shift, as for RunReview.
pub view WithRetries(known: List<Board> = [], screen: view(retries)) {
  live state = retries()

  if @state.current is some(retry) {
    <Retrying first={retry} known={known} on.leave={@state.leave()}/>
  } else {
    screen(@state)
  }
}

view Retrying(first: Retry, known: List<Board>, on.leave) {
  var from = copy first.from
  live run = unsaved_run(@from.known_plan(), first_kept: first.placements())

  fn begin(retry: Retry) {
    @from = retry.from
    @run.start_over(kept: retry.placements())
  }

  // The button that led here may have been a long way down the page.
  task go_to_top {
    restart on @run.is_reviewing

    Window.scroll_to("retry")
  }

  played = @run.played else return
  comparison = "{count_extra(played.moves)} extra moves, against {count_extra(@from.moves)}"

  <header id="retry">
    <hgroup>
      <h1>"Retry: not saved or ranked"</h1>
      if @run.is_reviewing { <p>{comparison}</p> }
    </hgroup>
    <button
      on.click={
        on.leave()
        Window.focus("replay")
      }
    >
      "Back to the original review"
    </button>
  </header>
  <PlayThenReview run={@run} outcome={comparison} known={known + [@from]} on.retry={begin(value)}/>
}
