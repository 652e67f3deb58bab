// The shape of the junction at a fork.
//
// First the road widens into two. The fork is taken where that ends, and from there the two roads
// bend apart. They do that for as far as the camera sees, so neither branch is in view until it has
// been chosen, and the other road has left the screen before it ends.
import ./camera { segments_ahead }
import ./course { Curve, Side, Spread }

pub const widening_segments = 64
pub const junction_segments = widening_segments + segments_ahead

// With this curve, each segment runs one unit further to the side than the one before.
const parting_curve = 64

// A boundary between two of the junction's segments, or either end of it.
pub type Step = Int where 0 <= it <= junction_segments

// The middles of two roads, as positions across the course. Outside a junction they're equal.
pub data Roads { left: Int, right: Int }

// Once a fork is taken the camera turns with that road, which then keeps its position across the
// course, and the other moves away twice as fast. The picture is the same either way.
pub fn roads(middle: Int, spread: Spread, step: Step, taken: Side?) -> Roads {
  parted = max(step - widening_segments, 0)
  bent = parted * (parted - 1) / 2
  apart = widened(spread, min(step, widening_segments)) + bent
  between = middle - direction(taken) * bent
  Roads { left: between - apart, right: between + apart }
}

// The curve of the segment that starts at `step`.
pub fn curve(step: Step, taken: Side?) -> Curve {
  if step < widening_segments { 0 } else { direction(taken) * parting_curve }
}

pub table direction(side: Side?) -> Int {
  some(:left)  => -1
  none         => 0
  some(:right) => 1
}

// An S-curve, so that the roads are parallel at both of its ends.
fn widened(spread: Spread, step: Step) -> Int {
  spread * step * step * (3 * widening_segments - 2 * step) / widening_segments.pow(3)
}
