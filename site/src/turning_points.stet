// The placements where a run was really lost. A finished board has its whole sequence in it, so the
// page works them out by itself, and only for a run that the server has already let it see.
import worker
import ../../share/board { Board }
import ../../share/plan { lane_name }
import ../../share/turning { Analysis, TurningPoint }
import ../../share/yard { count_extra }
import ./analyst
import ./logbook { either_of }

pub view TurningPoints(
  played: Board,
  known: List<Board>,
  on.show: TurningPoint,
  on.show_better: TurningPoint,
) {
  var analysis: Analysis? = none

  // A large shift takes a while, and a worker leaves the rest of the review free meanwhile.
  task search {
    (whole, placements) = (played.known_plan(), played.placements())
    others = known.map(run => run.placements())
    loop {
      @analysis = await worker.run(() => analyst.analyze(whole, placements, others))
      if @analysis is not none { return }
      await sleep(5s)  // The worker's script couldn't be loaded.
    }
  }

  <h2>"Turning points"</h2>
  <div class="summary" role="status">
    if @analysis is some(found) {
      <p>
        "{count_extra(played.moves)} extra moves: {found.unavoidable} unavoidable, {found.misjudged()} misjudged, {found.bad_luck()} bad luck."
      </p>
      if found.points.is_empty() { <p>"No placement could have been better."</p> }
      if not found.is_optimal { <p class="muted">"These are estimates."</p> }
    } else {
      <p class="muted">"Looking for turning points…"</p>
    }
  </div>
  for point in @analysis?.points else [] {
    <Card point={point} on.show={on.show(point)} on.show_better={on.show_better(point)}/>
  }
}

view Card(point: TurningPoint, on.show, on.show_better) {
  <article class="card finding turning-point">
    <h3 class="row">
      <button class="link" on.click={on.show()}>
        "Placement {point.placement}: {point.pallet.label} in lane {lane_name(point.lane)}"
      </button>
      <span class="badge danger end">" +{point.cost}"</span>
    </h3>
    <p>"Lane {either_of(point.better_lanes)} would have saved {point.cost}."</p>
    <p class="muted">
      match point.verdict {
        :misjudged(best) => "Misjudged: on what was announced, lane {either_of(best)} was best."
        :bad_luck => "Bad luck: nothing announced warned against it."
      }
    </p>
    <button class="link" on.click={on.show_better()}>"See the better run"</button>
  </article>
}
