// Scenes of "Extra with hindsight". src/solver.tests checks the search on many more shifts.
import test_tabs { css }
import server/scenarios
import ../share/board { shift_with_free_run }
import ../share/plan { lane_name, Plan }
import ../share/sequence { Pallet, written }
import ./crew { joined, monday, published, supervisor, work }
import ./drafts { Details }
import ./main { play }

with scenarios

// Ann's extra moves, and then those with hindsight.
fn figures_after(made: Plan, lanes: Str) -> List<Text> {
  (id, ann) = (published(supervisor("sam"), Details { ..monday(), plan: made }), joined("ann"))
  work(ann, id, lanes)
  ann.open_tab("/shifts/{id}/review?show=ranking").texts(css(".figures dd"))[2..]
}

fn all_of(sign: Str, pallets: [Pallet]) -> Text { pallets.map(it => "{sign}{it.name}").join(" ") }

test "hindsight does as well as a player who took no extra moves in a large warehouse"
    with test_tabs {
  set_time_limit(2m)
  play(() => {
    out = "-carrots -coffee -drills -apples -guitars -bikes -milk -grapes -drums -eggs -chairs"
    steps = written("{all_of("+", Pallet.all[..15])} {out}")
    expect figures_after(Plan { depths: [6, 5, 4, 3, 2, 1], steps }, "ACBABCFBEDBBDDE")
      == ["0", "0"]
  })
}

// No run takes fewer than 72, but there are too many for the search to rule out.
test "the figure says \"at most\" when a better run hasn't been ruled out" with test_tabs {
  set_time_limit(2m)
  play(() => {
    steps = written("{all_of("+", Pallet.all)} {all_of("-", Pallet.all)}")
    expect figures_after(Plan { depths: [6, 6, 6, 6, 6, 6], steps }, "ABCDEF".repeat(4))
      == ["72", "at most 72"]
  })
}

test "a player never beats the figure, unless it says \"at most\"" (seed: Int) with test_tabs {
  set_time_limit(2m)
  play(() => {
    (made, placements) = shift_with_free_run(seed)
    [own, figure] =
      figures_after(made, placements.map(lane_name).join("")) else panic("two figures")
    expect own == "0" and (figure == "0" or figure.starts_with("at most "))
  })
}
