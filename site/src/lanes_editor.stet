// Where a supervisor adds lanes and sets their depths.
import icons { Icon }
import ../../share/plan { Depths, lane_name, max_lanes, min_lanes }
import ../../share/yard { Depth, max_depth }

pub view LanesEditor(depths: Depths, on.change: Depths) {
  fn set_depth(lane: Int, depth: Int) {
    var changed: List<Depth> = copy depths
    changed[lane] = Depth.of(depth) else return
    on.change(changed)
  }

  <div class="lanes">
    for lane, depth in depths key lane {
      name = lane_name(lane)
      <div class="row" role="group" aria-label="Lane {name}">
        <strong>{name}</strong>
        <span class="slots">
          for _slot in 0..depth { <i></i> }
        </span>
        <span class="muted number">"{depth} deep"</span>
        <button
          type="button"
          class="icon small"
          aria-label="Make lane {name} shallower"
          disabled={depth == 1}
          on.click={set_depth(lane, depth - 1)}
        >
          <Icon name={icons.minus}/>
        </button>
        <button
          type="button"
          class="icon small"
          aria-label="Make lane {name} deeper"
          disabled={depth == max_depth}
          on.click={set_depth(lane, depth + 1)}
        >
          <Icon name={icons.plus}/>
        </button>
      </div>
    }
  </div>

  last = depths.size - 1

  <div class="row">
    <button
      type="button"
      class="small"
      disabled={depths.size == max_lanes}
      on.click={on.change(depths + [depths[last]])}
    >
      "Add a lane"
    </button>
    <button
      type="button"
      class="small ghost"
      disabled={depths.size == min_lanes}
      on.click={on.change(depths[..last])}
    >
      "Remove lane {lane_name(last)}"
    </button>
  </div>
}
