// app.stet has this built as Wasm, so that a phone is quick enough on the largest shift.
import ../../share/plan { Plan }
import ../../share/turning { Analysis }

export fn analyze(plan: Plan, placements: List<Int>, known: List<List<Int>>) -> Analysis {
  turning.analyze(plan, placements, known: known)
}
