// How the windshield's picture fits a window. A small window crops it and never shrinks it, so a
// row of the picture is always at least one CSS pixel high.
import ./sight { highest_row, lowest_row, widest_column }

// style.css gives the stage these least sizes too, and the bars at its bottom and top these
// heights.
const least_width = 320
const least_height = 620
pub const dashboard_height = 84
pub const visor_height = 44

// The picture is enlarged in a window that's bigger than this.
const roomy_width = 380
const roomy_height = 700

pub type Pixels = Int where 0 <= it <= 100_000

// `zoom` is a percentage, and `horizon` is measured from the top.
pub type Frame {
  pub readonly width: Pixels,
  pub readonly height: Pixels,
  pub readonly zoom: Int,
  pub readonly horizon: Int,
}
  claim 100 <= @zoom <= 300
  // Every row and column that can hold a spot is on the screen, between the bars.
  claim (@horizon - visor_height) * 100 >= highest_row * @zoom
  claim (@height - dashboard_height - @horizon) * 100 >= -lowest_row * @zoom
  claim @width * 100 >= 2 * widest_column * @zoom

pub fn Frame.new(width: Pixels, height: Pixels) -> Frame {
  claim result.width == max(width, least_width) and result.height == max(height, least_height)

  wide = max(width, least_width)
  high = max(height, least_height)
  zoom = min(wide * 100 / roomy_width, high * 100 / roomy_height).clamp(100, 300)
  horizon = high - dashboard_height - (-lowest_row * zoom).ceil_div(100)
  Frame { width: wide, height: high, zoom, horizon }
}

pub fn Frame.scale(self) -> F64 { F64(@zoom) / 100.0 }

// The row that's nearest to a pixel.
pub fn Frame.row_at(self, y: Int) -> Int { ((@horizon - y) * 100 + @zoom / 2).floor_div(@zoom) }

pub fn Frame.y_of(self, row: Int) -> F64 { F64(@horizon) - F64(row) * @scale() }

pub proof fn a_pixel_never_skips_a_row(frame: Frame, y: Pixels) {
  claim 0 <= frame.row_at(y) - frame.row_at(y + 1) <= 1
}
