// The words that a sequence is written in.

// A pallet is known by its goods, so a shift can use each of these once.
pub table Pallet | label: Str {
  apples         | "Apples"
  bikes          | "Bikes"
  books          | "Books"
  carrots        | "Carrots"
  chairs         | "Chairs"
  coffee         | "Coffee"
  drills         | "Drills"
  drums          | "Drums"
  eggs           | "Eggs"
  fish           | "Fish"
  grapes         | "Grapes"
  guitars        | "Guitars"
  helmets        | "Helmets"
  lamps          | "Lamps"
  milk           | "Milk"
  paint          | "Paint"
  pizza          | "Pizza"
  plants         | "Plants"
  radios         | "Radios"
  shirts         | "Shirts"
  sweets         | "Sweets"
  tents          | "Tents"
  wheat          | "Wheat"
  wine           | "Wine"
}

// Players are told of an `announced` collection in advance, and of a `surprise` when it happens.
pub type Kind = delivery | announced | surprise

pub data Step { kind: Kind, pallet: Pallet }

pub fn Step.is_delivery(self) -> Bool { @kind is :delivery }

// The pallets in the order that they arrive.
pub fn arrivals(steps: [Step]) -> List<Pallet> {
  steps.filter(step => step.is_delivery()).map(step => step.pallet)
}

// The position of the step that collects this pallet, if any does.
pub fn collected_at(steps: [Step], pallet: Pallet) -> Int? {
  steps.find_where(step => step.pallet == pallet and not step.is_delivery())
}

// Whether the same pallets come and go in the same order, whichever collections are announced.
pub fn have_same_traffic(one: [Step], other: [Step]) -> Bool {
  claim result
    == (one.size == other.size and every at in 0..one.size {
      one[at].pallet == other[at].pallet
        and (one[at].kind is :delivery) == (other[at].kind is :delivery)
    })

  one.map(it => (it.pallet, it.is_delivery())) == other.map(it => (it.pallet, it.is_delivery()))
}

// Reads the shorthand that the built-in sequences are written in, such as "+milk +eggs -milk
// ?eggs". A plus is a delivery, a minus is an announced collection, and a question mark is a
// surprise.
pub fn written(shorthand: Str) -> List<Step> {
  var steps = List<Step>()
  for word in shorthand.words() {
    kind: Kind = match word[0] {
      '+' => :delivery
      '-' => :announced
      '?' => :surprise
      else => panic("a step begins with its sign")
    }

    steps.push(Step { kind, pallet: Pallet.from_name(word[1..]) else panic("no such goods") })
  }

  steps
}
