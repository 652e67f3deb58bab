// The scaler's arithmetic along one axis: which pixel of a picture each pixel of the screen shows.
//
// The true position is a fraction, and the scaler's accumulators count in fixed point. They always
// round up, and by less than the fraction's smallest part, so they never land on the wrong pixel.
must not panic

import ./art { Extent }
import ./screen { ColumnEdge, screen_width }

pub const position_bits = 32
pub const whole_pixel = 1 << position_bits

// The limit leaves the accumulators room for their rounding errors.
pub type Term = Int where 1 <= it <= 1 << 22

// This many pixels of a picture cover that many of the screen.
pub data Ratio { picture: Term, screen: Term }

// A boundary between pixels, which may be far off the screen.
pub type Boundary = Int where -(1 << 36) <= it <= 1 << 36

// The screen's pixel `at` shows the picture's `(origin + at * ratio.picture) / ratio.screen`.
pub data Axis { origin: Origin, ratio: Ratio }

pub type Origin = Int where -(1 << 60) <= it <= 1 << 60

// The columns of a picture that's centered on the boundary `x`.
pub fn columns(width: Extent, x: Boundary, ratio: Ratio) -> Axis {
  claim result.ratio == ratio
  claim every at in 0..screen_width { result.pixel(at) == ratio.column_at(width, at - x) }

  Axis { origin: (width * ratio.screen + (1 - 2 * x) * ratio.picture).floor_div(2), ratio }
}

// The rows, from the top, of a picture that stands on the boundary `foot`.
pub fn rows(height: Extent, foot: Boundary, ratio: Ratio) -> Axis {
  claim result.ratio == ratio
  claim every at in 0..screen_width { result.pixel(at) == ratio.row_at(height, at - foot) }

  axis = Axis {
    origin: height * ratio.screen + ((1 - 2 * foot) * ratio.picture - 1).floor_div(2),
    ratio,
  }

  // The rows are defined from the bottom up, and counted from the top down.
  prove every at in 0..screen_width { axis.pixel(at) == ratio.row_at(height, at - foot) } by {
    counts_down(
      (-2 * (at - foot) - 1) * ratio.picture,
      axis.origin + at * ratio.picture,
      height,
      ratio.screen,
    )
  }

  axis
}

// The first pixel of the screen that shows the picture's pixel `edge` or a later one, or `limit` if
// none before that does.
pub fn Axis.reaches(self, edge: Extent, limit: ColumnEdge) -> ColumnEdge {
  claim result <= limit
  claim every at in 0..limit { (at >= result) == (@pixel(at) >= edge) }

  gap = edge * @ratio.screen - @origin
  if gap <= 0 { return 0 }
  if gap > limit * @ratio.picture { return limit }
  (gap - 1) / @ratio.picture + 1
}

// An accumulator's value at the screen's pixel 0.
pub fn Axis.start(self) -> Int {
  proved require @is_near_screen()
  claim result == @position(0)

  part = @origin.floor_mod(@ratio.screen)
  @origin.floor_div(@ratio.screen) * whole_pixel + (part * whole_pixel).ceil_div(@ratio.screen)
}

// What an accumulator gains from each pixel of the screen to the next.
pub fn Ratio.step(self) -> Int { (@picture * whole_pixel - 1) / @screen + 1 }

// The definitions that the claims use.

// The column of a picture under the center of a screen pixel that's `offset` right of its middle.
pub spec fn Ratio.column_at(self, width: Int, offset: Int) -> Int {
  opaque
  (width * @screen + (2 * offset + 1) * @picture).floor_div(2 * @screen)
}

// The row of a picture under the center of a line that's `offset` below its foot.
pub spec fn Ratio.row_at(self, height: Int, offset: Int) -> Int {
  opaque
  height - 1 - ((-2 * offset - 1) * @picture).floor_div(2 * @screen)
}

pub spec fn Axis.pixel(self, at: Int) -> Int {
  opaque
  (@origin + at * @ratio.picture).floor_div(@ratio.screen)
}

// An accumulator's value at a pixel of the screen.
pub spec fn Axis.position(self, at: Int) -> Int {
  (@origin * whole_pixel).ceil_div(@ratio.screen) + at * @ratio.step()
}

// Whether the picture is near enough to the screen for its accumulators to fit in an Int.
pub spec fn Axis.is_near_screen(self) -> Bool {
  -screen_width * @ratio.picture <= @origin < 0x1_0000 * @ratio.screen
}

// How much further a position can be rounded up, and still be on the right pixel.
pub const headroom = 512

pub proof fn lands_on_pixel(axis: Axis, at: Int) {
  require 0 <= at <= screen_width
  claim axis.pixel(at) * whole_pixel <= axis.position(at)
  claim axis.position(at) + headroom < (axis.pixel(at) + 1) * whole_pixel

  // The start and each step are under one unit too high, which leaves the position well short of
  // the next multiple of `1 / over`, since that's at least 1024 units on.
  over = axis.ratio.screen
  exact = axis.origin + at * axis.ratio.picture
  prove 0 <= axis.position(at) * over - exact * whole_pixel < (screen_width + 1) * over
}

pub proof fn fits(axis: Axis, at: Int) {
  require axis.is_near_screen() and 0 <= at <= screen_width
  claim 0 < axis.ratio.step() <= 1 << 54 and 0 <= at * axis.ratio.step() <= screen_width << 54
  claim axis.position(at).abs() <= (screen_width + 1) << 54
  claim -screen_width << 54 <= axis.position(0) <= 1 << 48
}

pub proof fn is_near_if_seen(axis: Axis, at: Int) {
  require 0 <= at < screen_width and 0 <= axis.pixel(at) <= 0xffff
  claim axis.is_near_screen()
}

proof fn counts_down(doubled_up: Int, down: Int, height: Int, over: Int) {
  require over > 0 and down == height * over + (-doubled_up - 1).floor_div(2)
  claim down.floor_div(over) == height - 1 - doubled_up.floor_div(2 * over)
}
