// The scaler's arithmetic along one axis: which pixel of a picture each pixel of the screen shows.
//
// The true position is a fraction, and the scaler's accumulators count in fixed point. They always
// round up, and by less than the fraction's smallest part, so they never land on the wrong pixel.
import ./art { Extent }
import ./screen { ColumnEdge }

pub const position_bits = 32
pub const whole_pixel = 1 << position_bits

// The limit leaves the accumulators room for their rounding errors.
pub type Term = Int where 1 <= it <= 1 << 22

// This many pixels of a picture cover that many of the screen.
pub data Ratio { picture: Term, screen: Term }

// The screen's pixel `at` shows the picture's `(origin + at * ratio.picture) / ratio.screen`.
pub data Axis { origin: Int, ratio: Ratio }

// The columns of a picture that's centered on the boundary `x`.
pub fn columns(width: Extent, x: Int, ratio: Ratio) -> Axis {
  Axis { origin: (width * ratio.screen + (1 - 2 * x) * ratio.picture).floor_div(2), ratio }
}

// The rows, from the top, of a picture that stands on the boundary `foot`.
pub fn rows(height: Extent, foot: Int, ratio: Ratio) -> Axis {
  Axis { origin: height * ratio.screen + ((1 - 2 * foot) * ratio.picture - 1).floor_div(2), ratio }
}

// The first pixel of the screen that shows the picture's pixel `edge` or a later one, or `limit` if
// none before that does.
pub fn Axis.reaches(self, edge: Extent, limit: ColumnEdge) -> ColumnEdge {
  (edge * @ratio.screen - @origin).ceil_div(@ratio.picture).clamp(0, limit)
}

// An accumulator's value at the screen's pixel 0.
pub fn Axis.start(self) -> Int {
  part = @origin.floor_mod(@ratio.screen)
  @origin.floor_div(@ratio.screen) * whole_pixel + (part * whole_pixel).ceil_div(@ratio.screen)
}

// What an accumulator gains from each pixel of the screen to the next.
pub fn Ratio.step(self) -> Int { (@picture * whole_pixel).ceil_div(@screen) }
