// The roads in the order that they're painted. They're numbered from 0, across all nights.
import ./job { Start }
import ./road { Layout, Shape }

pub const roads_per_night = 6

// The truck parks a little differently each time, so the answers aren't on the same rows.
const starts: List<Start> = [900, 865, 925, 880, 915]

// She improves as she goes. In the new order each shape's two roads are equally far from the middle
// of the night, so that no shape gets the credit for that. The old order is kept for the nights
// that were begun in it.
pub type Order = straights_first | out_and_back

pub data Stop {
  number: Size,
  order: Order,
  layout: Layout,
  is_lit: Bool,
  start: Start,
  is_warm_up: Bool = false,
}

// A new player learns the game on this road, which belongs to no night. It's parked unlike the
// first road and the first night's straights, so that it gives none of their answers away.
pub const warm_up = Stop {
  number: 0,
  order: :out_and_back,
  layout: Layout { shape: :straight },
  is_lit: false,
  start: 880,
  is_warm_up: true,
}

pub fn shape_of(number: Size, order: Order) -> Shape {
  shapes: [Shape; 6] = match order {
    :straights_first => [:straight, :straight, :bend, :bend, :hill, :hill]
    :out_and_back => [:bend, :straight, :hill, :hill, :straight, :bend]
  }

  shapes[number % roads_per_night]
}

// So that the lampposts don't get the credit either, they come first in every other pair of roads.
pub fn is_lit(number: Size) -> Bool { number % 2 != number / 2 % 2 }

pub fn stop(number: Size, order: Order) -> Stop {
  variation = F64(number / roads_per_night % 3) / 2.0
  Stop {
    number,
    order,
    layout: Layout { shape: shape_of(number, order), variation, is_mirrored: number % 2 == 1 },
    is_lit: is_lit(number),
    start: starts[number % starts.size],
  }
}

// A night is a fair comparison, since it has each shape of road both with and without lampposts.
pub proof fn each_night_has_every_kind(night: u32, order: Order, shape: Shape, has_lamps: Bool) {
  spec first = Int(night) * roads_per_night
  claim any i in 0..roads_per_night {
    shape_of(first + i, order) == shape and is_lit(first + i) == has_lamps
  }
}
