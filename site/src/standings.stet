// The ranking of a shift's finished runs, and the pallets that caught most of them out.
import avatar { Avatar }
import extra/data_table { column }
import widgets/relative_time { RelativeTime }
import ../../src/reviews { Review, Standing, Trap }
import ./pallets { KindLabel, PalletTag }

pub view Standings(review: Review) {
  <div class="with-sidebar">
    <RankingTable shift_id={review.shift.id} standings={review.standings}/>
    <aside class="stack">
      if not review.traps.is_empty() {
        <Traps traps={review.traps} runs={review.standings.size}/>
      }
      <h2>"The whole sequence"</h2>
      <ol class="timeline sequence">
        for step in review.steps key step {
          <li><KindLabel kind={step.kind}/> " " <PalletTag pallet={step.pallet}/></li>
        }
      </ol>
    </aside>
  </div>
}

view RankingTable(shift_id: Text, standings: List<Standing>) {
  live columns = [
    column("rank", "Rank", width: 64),
    column("name", "Player", cell_class: "wrap"),
    column("moves", "Moves"),
    column("extra_moves", "Extra"),
    column("finished_at", "Finished"),
  ]
  live ranking = data_table.table(standings, it => it.player_id, @columns, default_sort: "rank")

  <div class="stack">
    <data_table.Table
      table={@ranking}
      label="Ranking"
      cards={false}
      class="ranking"
      empty="Nobody has finished this shift yet."
    >
      view cell(standing, field) {
        match field {
          "rank" => <RankBadge rank={standing.rank}/>
          "name" => {
            <a class="row-link player" href="/shifts/{shift_id}/runs/{standing.player_id}">
              <PlayerName name={standing.name} is_me={standing.is_me}/>
            </a>
          }
          "finished_at" => <RelativeTime at={standing.finished_at} is_past/>
          else => <span class="figure">{@ranking.cell_text(standing, field)}</span>
        }
      }
    </data_table.Table>
    if @ranking.page_count > 1 { <data_table.Footer table={@ranking}/> }
    if not standings.is_empty() {
      <small class="muted">"Pick a player to replay their run."</small>
    }
  </div>
}

pub view RankBadge(rank: Int) { <span class="rank rank-{rank}">"{rank}"</span> }

// This goes in an element of the class `player`.
pub view PlayerName(name: Str, is_me: Bool) {
  <Avatar name={name}/>
  <span class="name">
    {name} if is_me { " (you)" }
  </span>
}

view Traps(traps: [Trap], runs: Int) {
  <h2>"Most often in the way"</h2>
  <ul class="timeline traps">
    for trap in traps {
      <li>
        <span><PalletTag pallet={trap.pallet}/></span>
        <progress max={runs} value={trap.caught} aria-hidden="true"></progress>
        <small class="muted">" {trap.caught} of {runs.with_noun("run", "runs")}"</small>
      </li>
    }
  </ul>
}
