// Plays a finished run again from one of its placements. This happens on the page alone, so nothing
// is saved, and nobody else can see it.
import ../../share/board { Board }
import ../../share/yard { count_extra }
import ./game { Game }
import ./run_review { Retry, RunReview }

// This takes the place of a review's whole screen, whose figures are about another run.
pub view Retrying(first: Retry, known: List<Board> = [], on.leave) {
  var from = copy first.from
  var placements: List<Int> = first.from.placements()[..first.kept]
  var is_reviewing = false
  live replayed = board.replay(@from.known_plan(), @placements)

  fn begin(retry: Retry) {
    @from = retry.from
    @placements = retry.from.placements()[..retry.kept]
    @is_reviewing = false
  }

  // The button that led here may have been a long way down the page.
  task go_to_top {
    restart on @is_reviewing

    Window.scroll_to("retry")
  }

  played = @replayed else return
  comparison = "{count_extra(played.moves)} extra moves, against {count_extra(@from.moves)}"

  <header id="retry">
    <hgroup>
      <h1>"Retry: not saved or ranked"</h1>
      if @is_reviewing { <p>{comparison}</p> }
    </hgroup>
    <button
      on.click={
        on.leave()
        Window.focus("replay")
      }
    >
      "Back to the original review"
    </button>
  </header>
  if @is_reviewing {
    <RunReview played={played} known={known + [@from]} on.retry={begin(value)}/>
  } else {
    <Game played={played} on.place={@placements.push(value.lane)}>
      <p>{comparison}</p>
      <button class="primary end" on.click={@is_reviewing = true}>"See the review"</button>
    </Game>
  }
}
