// A run that's played and then reviewed on the page alone, as in Practice or a retry.
import ../../share/board { Board }
import ../../share/plan { Plan }
import ./game { Game }
import ./retry { Retry }
import ./run_review { RunReview }

// The placements that are kept have already been made when it begins, or starts over.
pub helper unsaved_run(plan: Plan, first_kept: List<Int> = []) {
  var placements = copy first_kept
  pub var round = 0
  pub var is_reviewing = false
  pub live played = board.replay(plan, @placements)

  pub fn start_over(kept: List<Int> = []) {
    @placements = kept
    @is_reviewing = false
    @round += 1
  }

  pub fn place(lane: Int) { @placements.push(lane) }
  pub fn review() { @is_reviewing = true }
}

// `outcome` is said once the run is over.
pub view PlayThenReview(run: unsaved_run, outcome: Str, known: List<Board> = [], on.retry: Retry) {
  played = run.played else return

  if run.is_reviewing {
    <RunReview played={played} known={known} on.retry={on.retry(value)}/>
  } else {
    <Game key={run.round} played={played} on.place={run.place(value.lane)}>
      <p>{outcome}</p>
      <button class="primary end" on.click={run.review()}>"See the review"</button>
    </Game>
  }
}
