// Scenes of "Extra with hindsight". src/solver.tests checks the search on many more shifts.
import test_tabs { css }
import server/scenarios
import ../share/board { shift_with_free_run }
import ../share/plan { lane_name, Plan }
import ../share/sequence { Pallet, written }
import ./crew { all_of, figures, plan_of, review_of }
import ./main { play }

with scenarios

test "hindsight does as well as a player who took no extra moves in a large warehouse"
    with test_tabs {
  set_time_limit(2m)
  play(() => {
    out = "-carrots -coffee -drills -apples -guitars -bikes -milk -grapes -drums -eggs -chairs"
    made = plan_of([6, 5, 4, 3, 2, 1], "{all_of("+", pallets: Pallet.all[..15])} {out}")
    expect figures(review_of(made, "ACBABCFBEDBBDDE", show: "ranking"))[2..] == ["0", "0"]
  })
}

// No run takes fewer than 72, but there are too many for the search to rule out.
test "the figure says \"at most\" when a better run hasn't been ruled out" with test_tabs {
  set_time_limit(2m)
  play(() => {
    made = plan_of([6, 6, 6, 6, 6, 6], "{all_of("+")} {all_of("-")}")
    expect figures(review_of(made, "ABCDEF".repeat(4), show: "ranking"))[2..]
      == ["72", "at most 72"]
  })
}

test "a player never beats the figure, unless it says \"at most\"" (seed: Int) with test_tabs {
  set_time_limit(2m)
  play(() => {
    (made, placements) = shift_with_free_run(seed)
    tab = review_of(made, placements.map(lane_name).join(""), show: "ranking")
    [_, _, own, figure] = figures(tab) else panic("four figures")
    expect own == "0" and (figure == "0" or figure.starts_with("at most "))
  })
}
