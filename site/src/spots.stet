// Works out where each pallet is drawn, partway through the crane's moves.
import ../../share/plan { lane_name }
import ../../share/sequence { Pallet }
import ../../share/yard { Depth, Move }

// A lane's slots are counted from its back wall.
pub type Place = dock | lane(lane: Int, slot: Int) | aisle(Int) | truck

pub data Spot { key pallet: Pallet, place: Place }

fn count_in(spots: [Spot], wanted: Int) -> Int {
  spots.count(spot => spot.place is :lane(lane, _) and lane == wanted)
}

pub fn is_full(spots: [Spot], depths: [Depth], lane: Int) -> Bool {
  count_in(spots, lane) == depths[lane]
}

pub fn Place.description(self) -> Text {
  match self {
    :dock => "at the dock"
    :lane(lane, slot) => "in {lane_name(lane)}{slot + 1}"
    :aisle(_) => "set aside"
    :truck => "on the truck"
  }
}

// The pallets stay in the order that they came, so that each keeps its element and can slide.
pub fn spots_after(moves: [Move]) -> List<Spot> {
  var spots = List<Spot>()
  for move in moves {
    // The truck drives off as soon as the crane has something else to do.
    spots.retain(spot => spot.place != :truck)
    place: Place = match move.motion {
      :store | :put_back => :lane(move.lane, count_in(spots, move.lane))
      :set_aside => :aisle(spots.count(spot => spot.place is :aisle(_)))
      :ship => :truck
    }

    match spots.find_where(spot => spot.pallet == move.pallet) {
      some(at) => spots[at].place = place
      none => spots.push(Spot { pallet: move.pallet, place })
    }
  }

  spots
}
