// How the windshield's picture fits a window. A small window crops it and never shrinks it, so a
// row of the picture is always at least one CSS pixel high.
import ./sight { Sight, highest_row, lowest_row, widest_column }

// style.css gives the stage these least sizes too, and dashboard.css and visor.css give its bars
// these heights.
const least_width = 320
const least_height = 620
pub const dashboard_height = 84
pub const visor_height = 44

// The picture is enlarged in a window that's bigger than this.
const roomy_width = 380
const roomy_height = 700

pub type Pixels = Int where 0 <= it <= 100_000

// `zoom` is a percentage, and `horizon` is measured from the top.
pub type Frame {
  pub readonly width: Pixels,
  pub readonly height: Pixels,
  pub readonly zoom: Int,
  pub readonly horizon: Int,
}
  claim 100 <= @zoom <= 300
  // Every row and column that can hold a spot is on the screen, between the bars.
  claim (@horizon - visor_height) * 100 >= (highest_row + 1) * @zoom
  claim (@height - dashboard_height - @horizon) * 100 >= -lowest_row * @zoom
  claim @width * 100 >= 2 * widest_column * @zoom

pub fn Frame.new(width: Pixels, height: Pixels) -> Frame {
  claim result.width == max(width, least_width) and result.height == max(height, least_height)

  wide = max(width, least_width)
  high = max(height, least_height)
  zoom = min(wide * 100 / roomy_width, high * 100 / roomy_height).clamp(100, 300)
  horizon = high - dashboard_height - (-lowest_row * zoom).ceil_div(100)
  Frame { width: wide, height: high, zoom, horizon }
}

pub fn Frame.scale(self) -> F64 { F64(@zoom) / 100.0 }

// The row that's nearest to a pixel.
pub fn Frame.row_at(self, y: Int) -> Int {
  claim 2 * (result * @zoom - (@horizon - y) * 100).abs() <= @zoom

  ((@horizon - y) * 100 + @zoom / 2).floor_div(@zoom)
}

pub fn Frame.y_of(self, row: Int) -> F64 { F64(@horizon) - F64(row) * @scale() }

// The pixels from `top` down to just above `bottom`.
pub data Band { top: Int, bottom: Int }

// The part of the stage that takes marks, which nothing may cover while she paints.
pub fn Frame.marking_band(self, sight: Sight) -> Band {
  proved require not sight.spots.is_empty()
  claim every y: Pixels {
    (sight.spot_on(@row_at(y)) is not none) == (result.top <= y < result.bottom)
  }

  claim visor_height <= result.top < result.bottom <= @height - dashboard_height

  prove sight.first_row > lowest_row and sight.first_row + sight.spots.size <= highest_row + 1
  Band {
    top: @first_pixel_below(sight.first_row + sight.spots.size),
    bottom: @first_pixel_below(sight.first_row),
  }
}

fn Frame.first_pixel_below(self, row: Int) -> Int {
  proved require lowest_row < row <= highest_row + 1
  claim every y: Pixels { (@row_at(y) < row) == (y >= result) }
  claim @row_at(result) < row and @row_at(result - 1) == row
  claim visor_height <= result <= @height - dashboard_height

  @horizon + (@zoom / 2 - row * @zoom).floor_div(100) + 1
}

// One harm to rule out is a spot that she can't point at.
pub proof fn every_spot_has_a_pixel(frame: Frame, sight: Sight, spot: Size) {
  require spot < sight.spots.size
  claim any y in visor_height..frame.height - dashboard_height {
    sight.spot_on(frame.row_at(y)) == spot
  }

  spec y = frame.first_pixel_below(sight.first_row + spot) - 1
  spec band = frame.marking_band(sight)
  prove sight.spot_on(frame.row_at(y)) == spot
  prove band.top <= y < band.bottom
}

pub proof fn a_pixel_never_skips_a_row(frame: Frame, y: Pixels) {
  claim 0 <= frame.row_at(y) - frame.row_at(y + 1) <= 1
}
