// How pallets and steps look, wherever they're shown.
import icons { Icon }
import ../../share/sequence { Kind, Pallet }

pub table icon_of(pallet: Pallet) -> icons.Drawing {
  :apples  => icons.apple
  :bikes   => icons.bike
  :books   => icons.book_open
  :carrots => icons.carrot
  :chairs  => icons.armchair
  :coffee  => icons.coffee
  :drills  => icons.drill
  :drums   => icons.drum
  :eggs    => icons.egg
  :fish    => icons.fish
  :grapes  => icons.grape
  :guitars => icons.guitar
  :helmets => icons.hard_hat
  :lamps   => icons.lamp
  :milk    => icons.milk
  :paint   => icons.paint_bucket
  :pizza   => icons.pizza
  :plants  => icons.sprout
  :radios  => icons.boom_box
  :shirts  => icons.shirt
  :sweets  => icons.candy
  :tents   => icons.tent
  :wheat   => icons.wheat
  :wine    => icons.wine
}

// Steps of about the golden angle keep neighbors far apart on the color wheel.
pub fn hue_of(pallet: Pallet) -> Int { (25 + Int(pallet) * 137) % 360 }

pub view PalletTag(pallet: Pallet) {
  <span class="pallet-tag goods" style.--hue={hue_of(pallet)}>
    <Icon name={icon_of(pallet)}/>{pallet.label}
  </span>
}

pub view KindLabel(kind: Kind) {
  <span class="kind kind-{kind.name}">
    match kind {
      :delivery => { <Icon name={icons.arrow_up_to_line}/>"In" }
      :announced => { <Icon name={icons.truck}/>"Out" }
      :surprise => { <Icon name={icons.zap}/>"Surprise" }
    }
  </span>
}
