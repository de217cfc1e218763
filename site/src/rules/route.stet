// The roads in the order that they're painted. They're numbered from 0, across all nights.
import ./job { Start }
import ./road { Layout, Shape }

pub const roads_per_night = 6

// The truck parks a little differently each time, so the answers aren't on the same rows.
const starts: List<Start> = [900, 865, 925, 880, 915]

pub data Stop { number: Size, layout: Layout, is_lit: Bool, start: Start }

pub fn shape_of(number: Size) -> Shape {
  match number % roads_per_night / 2 {
    0 => :straight
    1 => :bend
    else => :hill
  }
}

// She improves as she goes. So that the lampposts don't get the credit for that, they come first in
// every other pair.
pub fn is_lit(number: Size) -> Bool { number % 2 != number / 2 % 2 }

pub fn stop(number: Size) -> Stop {
  variation = F64(number / roads_per_night % 3) / 2.0
  Stop {
    number,
    layout: Layout { shape: shape_of(number), variation, is_mirrored: number % 2 == 1 },
    is_lit: is_lit(number),
    start: starts[number % starts.size],
  }
}

// A night is a fair comparison, since it has each shape of road both with and without lampposts.
pub proof fn each_night_has_every_kind(night: u32, shape: Shape, has_lamps: Bool) {
  spec first = Int(night) * roads_per_night
  claim any i in 0..roads_per_night {
    shape_of(first + i) == shape and is_lit(first + i) == has_lamps
  }
}
