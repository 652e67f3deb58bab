// The camera, which follows straight behind the car and looks level along the road.
import ./art { Look }
import ./course { Across, Side, segment_length }
import ./screen { Column, screen_width }

// How far the car is from the start, along the road. It's negative behind the start.
pub type Distance = Int

// From the middle of the car to the outer edge of a wheel. Both wheels have to be on the screen.
pub type HalfWidth = Int where 1 <= it <= screen_width / 2

// How far the car or a vehicle reaches forward from its distance.
pub type Length = Int where 0 <= it <= 1024

// How far forward it has moved since the last frame.
pub type Move = Int where -4096 <= it <= 4096

pub data Car {
  distance: Distance,
  across: Across = 0,  // From the middle of the starting line, even after a fork.
  half_width: HalfWidth = 32,
  look: Look? = none,  // Without one, the car isn't drawn.
  length: Length = 0,
  moved: Move = 0,

  // The way to go at any fork that's still open, wherever the car is across the road.
  wanted_side: Side? = none,
}

// The screen is as far from the camera as the car is, which makes a unit one pixel wide there.
pub const car_depth = 256

// The camera looks through the middle of this line.
pub const horizon_line = 104

// The line that the car's wheels touch the ground on, whatever the slope.
pub const car_line = 208
pub const camera_height = car_line - horizon_line

// The view is this many whole segments behind and ahead of the one that the car is on. Those behind
// are enough to reach the bottom of the screen on the steepest way down.
pub const segments_behind = 2
pub const segments_ahead = 192
pub const view_segments = segments_behind + 1 + segments_ahead

// A vehicle is drawn from this far behind the car to this far ahead, inclusive. These are as far as
// any sign is ever drawn.
pub const units_behind = (segments_behind + 1) * segment_length - 1
pub const units_ahead = segments_ahead * segment_length

internal fn Car.segment(self) -> Int { @distance.floor_div(segment_length) }

// How far the car is into its segment.
internal fn Car.travelled(self) -> Int { @distance.floor_mod(segment_length) }

// The way to go at an open fork that has this middle. With no wanted side, a car that's exactly in
// the middle goes left.
internal fn Car.side_at(self, middle: Int) -> Side {
  @wanted_side else if @across <= middle { :left } else { :right }
}

// The outermost pixel of each wheel.
internal fn Car.left_wheel(self) -> Column { screen_width / 2 - @half_width }
internal fn Car.right_wheel(self) -> Column { screen_width / 2 + @half_width - 1 }
