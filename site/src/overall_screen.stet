// Who's ahead, over all the shifts whose rankings the reader may open.
import extra/data_table { column }
import ../../src/overall
import ./layout { Shell }
import ./standings { PlayerName, RankBadge }

view OverallScreen() at "/overall" in Shell {
  live totals = await Server.overall.totals()

  // The rows stay in the server's order.
  live columns = [
    column("place", "Place", sortable: false),
    column("name", "Player", sortable: false, cell_class: "wrap"),
    column("played", "Played", sortable: false),
    column("wins", "Wins", sortable: false),
    column("points", "Points", sortable: false),
  ]
  live listing = data_table.table(@totals, it => it.player_id, @columns)

  <title>"Overall"</title>
  <header>
    <hgroup>
      <h1>"Overall"</h1>
      <p>"This adds up the shifts that you've finished or written."</p>
    </hgroup>
  </header>
  <div class="stack">
    <data_table.Table
      table={@listing}
      label="Overall ranking"
      cards={false}
      class="overall"
      empty="No results yet."
    >
      view cell(total, field) {
        match field {
          "place" => <RankBadge rank={total.place}/>
          "name" => <span class="player"><PlayerName name={total.name} is_me={total.is_me}/></span>
          else => "{@listing.cell_text(total, field)}"
        }
      }
    </data_table.Table>
    if @listing.page_count > 1 { <data_table.Footer table={@listing}/> }
    <small class="muted">
      "A ranked run earns one point, and one more for each run of that shift that took more moves."
    </small>
  </div>
}
