// The shape of the junction at a fork.
//
// First the road widens into two. The fork is taken where that ends, and from there the two roads
// bend apart. They do that for as far as the camera sees, so neither branch is in view until it has
// been chosen, and the other road has left the screen before it ends.
must not panic

import ./camera { segments_ahead }
import ./course { Across, Curve, Side, Sign, Spread }

pub const widening_segments = 64
pub const parting_segments = segments_ahead
pub const junction_segments = widening_segments + parting_segments

// With this curve, each segment runs one unit further to the side than the one before.
const parting_curve = 64

// A boundary between two of the junction's segments, or either end of it.
pub type Step = Int where 0 <= it <= junction_segments

// The middles of two roads, as positions across the course. Outside a junction they're equal.
pub data Roads { left: Int, right: Int }

pub fn Roads.on(self, side: Side) -> Int {
  if side is :left { @left } else { @right }
}

// Where a sign that stands by these roads is, across the course.
pub fn Roads.position_of(self, sign: Sign) -> Int {
  proved require @is_in_range()

  sign.across + if sign.road is some(side) { @on(side) } else { (@left + @right) / 2 }
}

// Once a fork is taken the camera turns with that road, which then keeps its position across the
// course, and the other moves away twice as fast. The picture is the same either way.
pub fn roads(middle: Across, spread: Spread, step: Step, taken: Side?) -> Roads {
  claim is_cross_section(result, middle, spread, step, taken)

  parted = max(step - widening_segments, 0)
  bent = parted * (parted - 1) / 2
  apart = widened(spread, min(step, widening_segments)) + bent
  between = middle - direction(taken) * bent
  Roads { left: between - apart, right: between + apart }
}

// The curve of the segment that starts at `step`.
pub fn curve(step: Step, taken: Side?) -> Curve {
  claim result == curve_toward(taken, step)

  if step < widening_segments { 0 } else { direction(taken) * parting_curve }
}

pub table direction(side: Side?) -> Int {
  some(:left)  => -1
  none         => 0
  some(:right) => 1
}

// An S-curve, so that the roads are parallel at both of its ends.
fn widened(spread: Spread, step: Step) -> Int {
  require step <= widening_segments
  claim result == widening(spread, step)

  spread * step * step * (3 * widening_segments - 2 * step) / widening_segments.pow(3)
}

// The definitions that the claims use.

pub spec fn Roads.is_in_range(self) -> Bool { @left.abs() <= 1 << 28 and @right.abs() <= 1 << 28 }

// Whether these are the roads at a step of a junction. They widen evenly to each side of the
// middle. After that, the road that was taken stays where its branch will start, and the other one
// leaves.
pub spec fn is_cross_section(
  roads: Roads,
  middle: Int,
  spread: Int,
  step: Int,
  taken: Side?,
) -> Bool {
  if step <= widening_segments {
    return middle - roads.left == roads.right - middle == widening(spread, step)
  }

  gap = (step - widening_segments) * (step - widening_segments - 1)
  roads.right - roads.left == 2 * spread + gap and match taken {
    some(:left) => roads.left == middle - spread
    some(:right) => roads.right == middle + spread
    none => roads.left + roads.right == 2 * middle
  }
}

pub spec fn widening(spread: Int, step: Int) -> Int {
  claim if spread >= 0 and 0 <= step <= widening_segments { 0 <= result <= spread }
  claim if step == 0 { result == 0 }
  claim if step == widening_segments { result == spread }

  spread * (192 * step * step - 2 * step * step * step) / 262_144
}

pub spec fn curve_toward(taken: Side?, step: Int) -> Int {
  side = taken else return 0
  if step < widening_segments { 0 } else if side is :left { -parting_curve } else { parting_curve }
}
