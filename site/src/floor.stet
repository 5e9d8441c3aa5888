// The warehouse, seen from above. The lanes run down from the back wall to the aisle, which has the
// dock at one end and the truck at the other.
import icons { Icon }
import ../../share/plan { lane_name }
import ../../share/sequence { Pallet }
import ../../share/yard { Depth, Move }
import ./pallets { hue_of, icon_of }
import ./spots { Place, Spot, spots_after }

// Positions are in pallets, and floor.css turns them into lengths.
data Grid { lanes: Int, deepest: Int }

// The aisle needs a place for the dock, for the truck, and for every possible blocker.
fn Grid.columns(self) -> Int { max(max(@lanes, @deepest + 1), 4) }

// The gap above the aisle is for the lanes' letters.
fn Grid.aisle_y(self) -> F64 { F64(@deepest) + 0.8 }

fn Grid.lane_x(self, lane: Int) -> F64 { F64(@columns() - @lanes) / 2.0 + F64(lane) }

fn Grid.position(self, place: Place, depths: [Depth]) -> (F64, F64) {
  match place {
    :dock => (0.0, @aisle_y())
    :lane(lane, slot) => (@lane_x(lane), F64(@deepest - depths[lane] + slot))
    :aisle(waiting) => (F64(1 + waiting), @aisle_y())
    :truck => (F64(@columns() - 1), @aisle_y())
  }
}

// `due` lists the pallets whose collections have been announced, soonest first.
pub view Floor(
  depths: [Depth],
  moves: [Move],
  at_dock: Pallet? = none,
  due: [Pallet] = [],
  is_replay: Bool = false,
  on.choose: Int,
) {
  live grid = Grid { lanes: depths.size, deepest: depths.max() else 1 }
  live placed = spots_after(moves)
  live drawn = if at_dock is some(pallet) {
    @placed + [Spot { pallet, place: :dock }]
  } else {
    @placed
  }

  <div class="floor" style.--columns={@grid.columns()} style.--aisle={@grid.aisle_y()}>
    <div class="bounds">
      for lane, depth in depths key lane {
        is_full = spots.is_full(@placed, depths, lane)

        // A lane that's only waiting for the crane isn't `disabled`, which would lose the focus.
        is_offered = at_dock is not none and not is_full
        <button
          class="lane plain"
          style.--x={@grid.lane_x(lane)}
          style.--y={@grid.deepest - depth}
          aria-label="Lane {lane_name(lane)}"
          aria-disabled={not is_offered}
          disabled={is_replay}
          on.click={if is_offered { on.choose(lane) }}
        >
          for _slot in 0..depth { <i></i> }
          <b>
            {lane_name(lane)} if is_full { <small>" full"</small> }
          </b>
        </button>
      }
      <div class="bays" aria-hidden="true">
        <span>"Dock"</span><span class="aside">"Set aside"</span><span>"Truck"</span>
      </div>
      for spot in @drawn {
        <Crate
          spot={spot}
          position={@grid.position(spot.place, depths)}
          turn={due.find(spot.pallet)}
          is_held={(at_dock else moves.last()?.pallet) == spot.pallet}
        />
      }
    </div>
  </div>
}

view Crate(spot: Spot, position: (F64, F64), turn: Int?, is_held: Bool) {
  announcement = if turn is some(at) { ", due out {at + 1}" } else { "" }

  <div
    class="crate goods"
    class.stored={spot.place is :lane(_, _)}
    class.held={is_held}
    style.--x={position.0}
    style.--y={position.1}
    style.--hue={hue_of(spot.pallet)}
    role="img"
    aria-label="{spot.pallet.label} {spot.place.description()}{announcement}"
  >
    <Icon name={icon_of(spot.pallet)} class="picture"/>
    {spot.pallet.label}
    if turn is some(at) { <span class="turn">"{at + 1}"</span> }
  </div>
}
