// The table of road settings for every screen line, which is filled in the pause between frames.
//
// One pass goes from the nearest segment to the farthest, and keeps the crest: the highest line
// that the ground has reached so far. A segment gets only the lines that it reaches above the
// crest, so hills hide what's behind them and no line is set twice.
part proofs/line_table

import ./art { Look, Picture, clear_ink }
import ./camera {
  Car, camera_height, car_depth, car_line, horizon_line, segments_behind, view_segments,
}
import ./course { Slope, segment_length }
import ./road_unit { RoadLine }
import ./rom
import ./screen { Ink, LineEdge, one, screen_height, screen_width }
import ./segment { Segment, is_short_move }
import ./sprite { Placement }
import ./stepper { Ratio }
import ./track { Shape }
import ./traffic { Spot }

// Sideways distances count in this fraction of a unit, in which every curve is exact.
const fine = 64 * segment_length * segment_length

// Heights count in this fraction of a unit, as slopes do. It equals `car_depth`, so ground that's
// `drop` below the camera is seen `drop / depth` lines below the horizon.
const height_steps = 256

const stripe_segments = 2

pub type View = [Segment; view_segments]

// A line across the road, such as the near end of a segment, as the camera sees it.
data Rib {
  depth: Int = car_depth,  // Units ahead of the camera.
  drop: Int = 0,  // Height steps below the camera.
  shift: Int = 0,  // Fine steps to the right of the camera, of the point whose `across` is 0.
}

// The lines from `crest` down are ground. Those above it are sky, and their entries are stale.
pub type LineTable {
  pub readonly lines: [RoadLine; screen_height],
  pub readonly crest: LineEdge,

  // For each segment in view, its near end, its heading and the crest of all the nearer ground.
  ribs: [Rib; view_segments] = [Rib {}; view_segments],
  headings: [Int; view_segments] = [0; view_segments],
  nearer_crests: [LineEdge; view_segments] = [screen_height; view_segments],
}
  claim every line in @lines { line.is_in_range() }
  claim every rib in @ribs { rib.is_in_range() }
  claim every heading in @headings { heading.abs() <= 1 << 22 }

pub fn LineTable.new() -> LineTable {
  unset = RoadLine { left: 0, right: 0, scale: 0, is_dark: false }
  LineTable { lines: [unset; screen_height], crest: screen_height }
}

pub fn LineTable.fill(edit self, view: View, car: Car) {
  proved require every segment in view { segment.is_in_range() }

  // The line under the car is ground, so its entry is this frame's.
  claim @crest <= car_line and is_level_with(@lines[car_line], view[segments_behind], car)

  // The lines that are cut from a sign are exactly those on which nearer ground is in the way.
  claim every offset in 0..view_segments {
    every y in 0..screen_height {
      (y >= @nearer_crests[offset]) == is_blocked(view, car, offset, y)
    }
  }

  claim @is_filled_from(view, car)

  (nearest, nearest_heading) = nearest_rib(view, car)
  var rib = nearest, heading = nearest_heading
  first = car.segment() - segments_behind
  @crest = screen_height
  for offset, segment in view {
    invariant rib.is_start_of(view, car, offset) and heading == heading_at(view, car, offset)
    invariant heading.abs() <= (offset + 4) << 14
      and rib.shift.abs() <= (1 << 46) + ((offset + 1) << 28)
    invariant @crest == 0 or not rib.is_above(@crest - 1)
    invariant every at in 0..offset {
      every y in 0..screen_height {
        if first_hits(view, car, at, y) { y >= @crest and shows(@lines[y], view, car, at, y) }
      }
    }

    invariant every y in 0..screen_height { (y >= @crest) == is_blocked(view, car, offset, y) }

    @ribs[offset] = rib
    @headings[offset] = heading
    @nearer_crests[offset] = @crest
    far = rib.moved(segment_length, heading, segment.shape.slope)
    if @crest > 0 and far.is_above(@crest - 1) {
      is_dark = (first + offset).floor_div(stripe_segments).floor_mod(2) == 1
      @fill_up_to(far, heading, segment, is_dark)
    }

    rib = far
    heading += turn(segment.shape)
  }

  prove first_hits(view, car, segments_behind, car_line)
  proof car_line_is_level(@lines[car_line], view, car)
}

// Places something that stands at the near end of a segment in view.
pub fn LineTable.place(self, offset: Size, across: Int, look: Look) -> Placement {
  proved require offset < view_segments and across.abs() <= 1 << 29
  claim result.hidden_from == @nearer_crests[offset]

  place_on(@ribs[offset], across, look, @nearer_crests[offset])
}

// The nearer part of a vehicle's own segment only reaches up to its foot, so just the segments
// before that can cut it.
pub fn LineTable.place_vehicle(self, spot: Spot, car: Car) -> Placement {
  proved require spot.is_in_view() and @has_depths_for(car)

  into_view = segments_behind * segment_length + car.travelled() + spot.ahead
  offset = max(into_view, 0) / segment_length
  units = into_view - offset * segment_length

  // One that's close to the camera may be on the segment before the view's first.
  heading = @headings[offset] - if units < 0 { turn(spot.shape) } else { 0 }
  ground = @ribs[offset].moved(units, heading, spot.shape.slope)
  place_on(ground, spot.across, spot.vehicle.look, @nearer_crests[offset])
}

// The foot is moved to the nearest corner between pixels, so that a picture's own pixels don't
// crawl as it moves across the screen.
inline fn place_on(ground: Rib, across: Int, look: Look, hidden_from: LineEdge) -> Placement {
  proved require segment_length < ground.depth <= 200 * segment_length and across.abs() <= 1 << 29
  proved require ground.drop.abs() <= 1 << 21 and ground.shift.abs() <= 1 << 47

  Rib { depth, drop, shift } = ground
  half_pixels = ((shift + across * fine) * 2 * car_depth).floor_div(depth * fine)
  Placement {
    picture: look.picture,
    is_mirrored: look.is_mirrored,
    x: screen_width / 2 + (half_pixels + 1).floor_div(2),
    foot: horizon_line + drop.floor_div(depth) + 1,
    hidden_from,
    ratio: ratio_at(depth, look),
  }
}

// No slope is steep enough for the road behind the car to hide it.
pub fn place_car(look: Look) -> Placement {
  Placement {
    picture: look.picture,
    is_mirrored: look.is_mirrored,
    x: screen_width / 2,
    foot: car_line + 1,
    hidden_from: screen_height,
    ratio: ratio_at(car_depth, look),
  }
}

// Both terms are divided by 4, to fit in a `Ratio`.
inline fn ratio_at(depth: Int, look: Look) -> Ratio {
  Ratio { picture: depth * (100 / 4), screen: look.zoom * (car_depth / 4) }
}

// Gives a segment the lines between the crest and its far end. On a flat piece of ground, both the
// scale and the road's position change by the same amount from each line to the next.
fn LineTable.fill_up_to(edit self, far: Rib, heading: Int, segment: Segment, is_dark: Bool) {
  spec flat = Flat {
    depth: far.depth,
    drop: far.drop,
    shift: far.shift,
    heading,
    slope: segment.shape.slope,
  }

  proved require flat.is_in_range()
    and segment.is_in_range()
    and @crest > 0
    and flat.is_hit(@crest - 1)
  claim every y in 0..screen_height { (y >= @crest) == (y >= old @crest or far.is_above(y)) }
  claim every y in old @crest..screen_height { @lines[y] == (old @lines)[y] }
  claim every y in @crest..old @crest {
    @lines[y].is_dark == is_dark and flat.is_seen_as(@lines[y], segment, y)
  }

  (slope, line) = (segment.shape.slope, @crest - 1)
  var scale = scale_ramp(far, slope, line)
  var left = road_ramp(far, heading, slope, segment.near.left, segment.far.left, line)
  var right = road_ramp(far, heading, slope, segment.near.right, segment.far.right, line)
  while @crest > 0 and far.is_above(@crest - 1) {
    @crest -= 1
    proof scale_is_seen(scale, flat, @crest)
    proof road_is_seen(left, flat, @crest, segment.near.left, segment.far.left)
    proof road_is_seen(right, flat, @crest, segment.near.right, segment.far.right)
    @lines[@crest] = RoadLine {
      left: left.next(),
      right: right.next(),
      scale: scale.next(),
      is_dark,
    }
  }
}

// An accumulator that's read once for each line, going up the screen.
type Ramp { value: Int, step: Int }

inline fn Ramp.next(edit self) -> Int { replace(edit @value, @value - @step) }

// A slope vanishes at a line of its own, and everything on it grows evenly from there down. How
// fast depends on how far below the camera the slope would pass.
fn ramp(far: Rib, slope: Slope, line: Int, vanishing_value: Int, size: Int) -> Ramp {
  spec height = far.drop + slope * far.depth
  spec lines = line - horizon_line + slope

  proved require far.is_in_range() and 0 < lines < 256 and lines * segment_length <= height
  proved require vanishing_value.abs() <= 1 << 40 and size.abs() <= 1 << 62
  claim result.step == size / height and result.value == vanishing_value + result.step * lines

  step = size / (far.drop + slope * far.depth)
  Ramp { value: vanishing_value + step * (line - (horizon_line - slope)), step }
}

inline fn scale_ramp(far: Rib, slope: Slope, line: Int) -> Ramp {
  ramp(far, slope, line, 0, height_steps * one)
}

// Follows the middle of a road that goes from `start` to `end` across the course in this segment.
fn road_ramp(far: Rib, heading: Int, slope: Slope, start: Int, end: Int, line: Int) -> Ramp {
  spec flat = Flat { depth: far.depth, drop: far.drop, shift: far.shift, heading, slope }

  proved require flat.is_in_range() and is_short_move(start, end) and flat.is_hit(line)
  claim result.is_on_road(flat, line, start, end)

  proof is_below_camera(flat, line)
  road_heading = heading + (end - start) * (fine / segment_length)
  vanishing_x = screen_width / 2 * one + road_heading * (car_depth * one / fine)
  beside_camera = far.shift + end * fine - road_heading * far.depth
  ramp(far, slope, line, vanishing_x, beside_camera * (height_steps * one / fine))
}

// Works back from the car to the start of the view. Also returns the first segment's heading, in
// fine steps to the right for each unit ahead.
fn nearest_rib(view: View, car: Car) -> (Rib, Int) {
  claim result.0.is_start_of(view, car, 0) and result.1 == heading_at(view, car, 0)
  claim result.1.abs() <= 4 << 14 and result.0.shift.abs() <= (1 << 46) + (1 << 28)
  claim result.0.drop.abs() <= 16 << 12 and not result.0.is_above(screen_height - 1)

  under_car = view[segments_behind]
  travelled = car.travelled()

  // The camera takes each segment's turn gradually, as the car crosses that segment.
  var heading = -turn(under_car.shape) / segment_length * travelled
  at_car = Rib { depth: car_depth, drop: camera_height * height_steps, shift: -car.across * fine }
  var rib = at_car.moved(-travelled, heading, under_car.shape.slope)
  for segment in reverse view[..segments_behind] {
    heading -= turn(segment.shape)
    rib = rib.moved(-segment_length, heading, segment.shape.slope)
  }

  (rib, heading)
}

// How much the heading changes at a segment's far end.
fn turn(shape: Shape) -> Int { shape.curve * segment_length }

inline fn Rib.moved(self, units: Int, heading: Int, slope: Int) -> Rib {
  Rib { depth: @depth + units, drop: @drop - slope * units, shift: @shift + heading * units }
}

// Whether the rib is seen higher than the middle of a line.
inline fn Rib.is_above(self, line: Int) -> Bool { @drop < (line - horizon_line) * @depth }

// The definitions that the claims use. They work from the course's slopes, and not from the table.

// A sign's ink at a pixel. It's clear wherever nearer ground is in the way, and nowhere else is it
// cut.
pub spec fn sign_ink(
  pictures: [Picture],
  view: View,
  car: Car,
  offset: Int,
  across: Int,
  look: Look,
  x: Int,
  y: Int,
) -> Ink {
  opaque
  if is_blocked(view, car, offset, y) { return clear_ink }
  ground = Ground {
    depth: depth_at(car, offset),
    drop: drop_at(view, car, offset),
    shift: shift_at(view, car, offset),
  }

  standing_ink(pictures, ground, across, look, x, y)
}

// The same for a vehicle, which stands on the ground at its exact distance.
pub spec fn vehicle_ink(
  pictures: [Picture],
  view: View,
  car: Car,
  spot: Spot,
  x: Int,
  y: Int,
) -> Ink {
  opaque
  if is_hidden(view, car, spot, y) { return clear_ink }
  standing_ink(pictures, ground_under(view, car, spot), spot.across, spot.vehicle.look, x, y)
}

// Whether the rays through line `y` pass under the ground at or before a vehicle.
spec fn is_hidden(view: View, car: Car, spot: Spot, y: Int) -> Bool {
  ground = ground_under(view, car, spot)
  is_blocked(view, car, offset_of(car, spot), y) or ground.drop < (y - horizon_line) * ground.depth
}

// The segment in view that a vehicle is on, or the first if it's nearer than them all.
spec fn offset_of(car: Car, spot: Spot) -> Int {
  number = (car.distance + spot.ahead).floor_div(segment_length)
  max(number - car.distance.floor_div(segment_length) + segments_behind, 0)
}

// The ground at one distance, as in a `Rib`.
spec data Ground { depth: Int, drop: Int, shift: Int }

spec fn ground_under(view: View, car: Car, spot: Spot) -> Ground {
  offset = offset_of(car, spot)
  past = car_depth + spot.ahead - depth_at(car, offset)
  turn_to_come = if past < 0 { spot.shape.curve * segment_length } else { 0 }
  Ground {
    depth: car_depth + spot.ahead,
    drop: drop_at(view, car, offset) - spot.shape.slope * past,
    shift: shift_at(view, car, offset) + (heading_at(view, car, offset) - turn_to_come) * past,
  }
}

// A picture's foot is on the corner between pixels that's nearest to where perspective puts it.
spec fn standing_ink(
  pictures: [Picture],
  ground: Ground,
  across: Int,
  look: Look,
  x: Int,
  y: Int,
) -> Ink {
  opaque
  Ground { depth, drop, shift } = ground
  if depth <= 0 { return clear_ink }
  aside = shift + across * fine
  middle = screen_width / 2 + (2 * aside * car_depth + depth * fine).floor_div(2 * depth * fine)
  foot = horizon_line + 1 + drop.floor_div(depth)
  look_ink(pictures, look, depth, x - middle, y - foot)
}

pub spec fn car_ink(pictures: [Picture], look: Look, x: Int, y: Int) -> Ink {
  opaque
  look_ink(pictures, look, car_depth, x - screen_width / 2, y - (car_line + 1))
}

// The ink under the center of a pixel that's this far right of a picture's foot, and below it.
spec fn look_ink(pictures: [Picture], look: Look, depth: Int, right: Int, below: Int) -> Ink {
  picture = pictures.get(look.picture) else return clear_ink

  // Half a pixel of the screen is `times / over` pixels of the picture.
  (times, over) = (depth * 100, 2 * car_depth * look.zoom)
  column = (picture.width * car_depth * look.zoom + (2 * right + 1) * times).floor_div(over)
  up = ((-2 * below - 1) * times).floor_div(over)
  rom.ink_in(picture, look.is_mirrored, column, picture.height - 1 - up)
}

spec fn Rib.is_in_range(self) -> Bool {
  segment_length < @depth <= 200 * segment_length
    and @drop.abs() <= 1 << 20
    and @shift.abs() <= (1 << 46) + (1 << 36)
}

spec fn Rib.is_start_of(self, view: View, car: Car, offset: Int) -> Bool {
  @depth == depth_at(car, offset)
    and @drop == drop_at(view, car, offset)
    and @shift == shift_at(view, car, offset)
}

// Each line is sky if its rays miss the ground, and otherwise shows the first segment that they
// hit.
pub spec fn LineTable.is_filled_from(self, view: View, car: Car) -> Bool {
  opaque
  every offset, rib in @ribs { rib.is_start_of(view, car, offset) }
    and every offset, heading in @headings { heading == heading_at(view, car, offset) }
    and every offset, crest in @nearer_crests {
      every y in 0..screen_height { (y >= crest) == is_blocked(view, car, offset, y) }
    }
    and every y in 0..screen_height { (y >= @crest) == is_blocked(view, car, view_segments, y) }
    and every offset in 0..view_segments {
      every y in 0..screen_height {
        if first_hits(view, car, offset, y) { shows(@lines[y], view, car, offset, y) }
      }
    }
}

pub spec fn LineTable.has_depths_for(self, car: Car) -> Bool {
  every offset, rib in @ribs { rib.depth == depth_at(car, offset) }
}

// Whether a segment is the first that the rays through line `y` pass under.
spec fn first_hits(view: View, car: Car, offset: Int, y: Int) -> Bool {
  is_blocked(view, car, offset + 1, y) and not is_blocked(view, car, offset, y)
}

// Whether an entry of the table shows a segment in perspective, with that segment's stripe.
spec fn shows(line: RoadLine, view: View, car: Car, offset: Int, y: Int) -> Bool {
  opaque
  segment = view.get(offset) else return false
  number = car.distance.floor_div(segment_length) + offset - segments_behind
  line.is_dark == (number.floor_mod(2 * stripe_segments) >= stripe_segments)
    and flat_at(view, car, offset).is_seen_as(line, segment, y)
}

// Whether a line shows the roads just as they are beside the car, at a pixel for each unit.
pub spec fn is_level_with(line: RoadLine, segment: Segment, car: Car) -> Bool {
  (line.scale - one).abs() <= rounding
    and (line.left - beside(car, segment.near.left, segment.far.left)).abs() <= rounding
    and (line.right - beside(car, segment.near.right, segment.far.right)).abs() <= rounding
}

spec fn beside(car: Car, start: Int, end: Int) -> Int {
  moved = (end - start) * car.distance.floor_mod(segment_length) * (one / segment_length)
  (screen_width / 2 + start - car.across) * one + moved
}

// A segment's ground: its far end, as in a `Rib`, and the way that it runs.
spec data Flat { depth: Int, drop: Int, shift: Int, heading: Int, slope: Int }

spec fn flat_at(view: View, car: Car, offset: Int) -> Flat {
  Flat {
    depth: depth_at(car, offset + 1),
    drop: drop_at(view, car, offset + 1),
    shift: shift_at(view, car, offset + 1),
    heading: heading_at(view, car, offset),
    slope: view.get(offset)?.shape.slope else 0,
  }
}

// The rays through line `y` meet this ground, or its plane, at a depth of `height() / lines(y)`.
spec fn Flat.height(self) -> Int { @drop + @slope * @depth }
spec fn Flat.lines(self, y: Int) -> Int { y - horizon_line + @slope }

spec fn Flat.is_seen_as(self, line: RoadLine, segment: Segment, y: Int) -> Bool {
  is_near(line.scale, car_depth * one * @lines(y), @height())
    and @has_road_at(line.left, y, segment.near.left, segment.far.left)
    and @has_road_at(line.right, y, segment.near.right, segment.far.right)
}

// Whether a road that goes from `start` to `end` across the course is seen at `x` on line `y`.
spec fn Flat.has_road_at(self, x: Int, y: Int, start: Int, end: Int) -> Bool {
  opaque

  // Both of these are multiplied by `lines(y)`, to keep them whole.
  short_of_end = @depth * @lines(y) - @height()
  aside = (@shift + end * fine) * @lines(y) - @road_heading(start, end) * short_of_end
  is_near(x - screen_width / 2 * one, aside * (car_depth * one / fine), @height())
}

spec fn Flat.road_heading(self, start: Int, end: Int) -> Int {
  @heading + (end - start) * (fine / segment_length)
}

pub const rounding = one / 65_536

// Whether a fixed-point number is `times / over`, but for rounding.
spec fn is_near(value: Int, times: Int, over: Int) -> Bool {
  opaque
  over > 0 and (value * over - times).abs() <= rounding * over
}

// Whether the rays through line `y` pass under the ground at or before the start of a segment.
spec fn is_blocked(view: View, car: Car, offset: Int, y: Int) -> Bool {
  if offset <= 0 { return false }
  is_blocked(view, car, offset - 1, y)
    or drop_at(view, car, offset) < (y - horizon_line) * depth_at(car, offset)
}

spec fn depth_at(car: Car, offset: Int) -> Int {
  car_depth + (offset - segments_behind) * segment_length - car.distance.floor_mod(segment_length)
}

spec fn drop_at(view: View, car: Car, offset: Int) -> Int {
  climbed = view[segments_behind].shape.slope * car.distance.floor_mod(segment_length)
  camera_height * height_steps
    + height_at(view, segments_behind)
    + climbed
    - height_at(view, offset)
}

spec fn shift_at(view: View, car: Car, offset: Int) -> Int {
  moved = heading_at(view, car, segments_behind) * car.distance.floor_mod(segment_length)
  side_at(view, car, offset) - side_at(view, car, segments_behind) - moved - car.across * fine
}

spec fn side_at(view: View, car: Car, offset: Int) -> Int {
  if offset <= 0 { return 0 }
  side_at(view, car, offset - 1) + heading_at(view, car, offset - 1) * segment_length
}

spec fn heading_at(view: View, car: Car, offset: Int) -> Int {
  turned = view[segments_behind].shape.curve * car.distance.floor_mod(segment_length)
  bend_at(view, offset) - bend_at(view, segments_behind) - turned
}

spec fn bend_at(view: View, offset: Int) -> Int {
  before = view.get(offset - 1) else return 0
  bend_at(view, offset - 1) + before.shape.curve * segment_length
}

spec fn height_at(view: View, offset: Int) -> Int {
  before = view.get(offset - 1) else return 0
  height_at(view, offset - 1) + before.shape.slope * segment_length
}
