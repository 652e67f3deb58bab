// The table of road settings for every screen line, which is filled in the pause between frames.
//
// One pass goes from the nearest segment to the farthest, and keeps the crest: the highest line
// that the ground has reached so far. A segment gets only the lines that it reaches above the
// crest, so hills hide what's behind them and no line is set twice.
import ./art { Look }
import ./camera {
  Car, camera_height, car_depth, car_line, horizon_line, segments_behind, view_segments,
}
import ./course { segment_length }
import ./road_unit { RoadLine }
import ./route { Segment }
import ./scaler { Placement }
import ./screen { LineEdge, one, screen_height, screen_width }
import ./stepper { Ratio }

// Sideways distances count in this fraction of a unit, in which every curve is exact.
const fine = 64 * segment_length * segment_length

// Heights count in this fraction of a unit, as slopes do. It equals `car_depth`, so ground that's
// `drop` below the camera is seen `drop / depth` lines below the horizon.
const height_steps = 256

const stripe_segments = 2

pub type View = [Segment; view_segments]

// The near end of a segment, as the camera sees it.
data Rib {
  depth: Int = 0,  // Units ahead of the camera.
  drop: Int = 0,   // Height steps below the camera.
  shift: Int = 0,  // Fine steps to the right of the camera, of the point whose `across` is 0.
}

// The lines from `crest` down are ground. Those above it are sky, and their entries are stale.
pub type LineTable {
  pub readonly lines: [RoadLine; screen_height],
  pub readonly crest: LineEdge,

  // For each segment in view, its near end and the crest of all the ground that's nearer than that.
  ribs: [Rib; view_segments] = [Rib {}; view_segments],
  nearer_crests: [LineEdge; view_segments] = [screen_height; view_segments],
}

pub fn LineTable.new() -> LineTable {
  unset = RoadLine { left: 0, right: 0, scale: 0, is_dark: false }
  LineTable { lines: [unset; screen_height], crest: screen_height }
}

pub fn LineTable.fill(edit self, view: View, car: Car) {
  // The line under the car is ground, so its entry is this frame's.
  claim @crest <= car_line

  // The lines that are cut from a sign are exactly those on which nearer ground is in the way.
  claim every offset in 0..view_segments {
    every y in 0..screen_height {
      (y >= @nearer_crests[offset]) == is_blocked(view, car, offset, y)
    }
  }

  (nearest, nearest_heading) = nearest_rib(view, car)
  var rib = nearest, heading = nearest_heading
  first = car.segment() - segments_behind
  @crest = screen_height
  for offset, segment in view {
    invariant rib.depth == depth_at(car, offset) and rib.drop == drop_at(view, car, offset)
    invariant every y in 0..screen_height { (y >= @crest) == is_blocked(view, car, offset, y) }

    @ribs[offset] = rib
    @nearer_crests[offset] = @crest
    far = rib.moved(segment_length, heading, segment.shape.slope)
    if far.is_above(@crest - 1) {
      is_dark = (first + offset).floor_div(stripe_segments).floor_mod(2) == 1
      @fill_up_to(far, heading, segment, is_dark)
    }

    rib = far
    heading += turn(segment)
  }
}

// Places something that stands at the near end of a segment in view. Its foot is moved to the
// nearest corner between pixels, so that its own pixels don't crawl as it moves across the screen.
pub fn LineTable.place(self, offset: Size, across: Int, look: Look) -> Placement {
  claim result.hidden_from == @nearer_crests[offset]

  Rib { depth, drop, shift } = @ribs[offset]
  half_pixels = ((shift + across * fine) * 2 * car_depth).floor_div(depth * fine)
  Placement {
    picture: look.picture,
    is_mirrored: look.is_mirrored,
    x: screen_width / 2 + (half_pixels + 1).floor_div(2),
    foot: horizon_line + drop.floor_div(depth) + 1,
    hidden_from: @nearer_crests[offset],
    ratio: ratio_at(depth, look),
  }
}

// No slope is steep enough for the road behind the car to hide it.
pub fn place_car(look: Look) -> Placement {
  Placement {
    picture: look.picture,
    is_mirrored: look.is_mirrored,
    x: screen_width / 2,
    foot: car_line + 1,
    hidden_from: screen_height,
    ratio: ratio_at(car_depth, look),
  }
}

// Both terms are divided by 4, to fit in a `Ratio`.
fn ratio_at(depth: Int, look: Look) -> Ratio {
  Ratio { picture: depth * (100 / 4), screen: look.zoom * (car_depth / 4) }
}

// Gives a segment the lines between the crest and its far end. On a flat piece of ground, both the
// scale and the road's position change by the same amount from each line to the next.
fn LineTable.fill_up_to(edit self, far: Rib, heading: Int, segment: Segment, is_dark: Bool) {
  proved require far.depth > 0
  claim every y in 0..screen_height { (y >= @crest) == (y >= old @crest or far.is_above(y)) }

  (slope, line) = (segment.shape.slope, @crest - 1)
  var scale = scale_ramp(far, slope, line)
  var left = road_ramp(far, heading, slope, segment.near.left, segment.far.left, line)
  var right = road_ramp(far, heading, slope, segment.near.right, segment.far.right, line)
  while @crest > 0 and far.is_above(@crest - 1) {
    @crest -= 1
    @lines[@crest] = RoadLine {
      left: left.next(),
      right: right.next(),
      scale: scale.next(),
      is_dark,
    }
  }
}

// An accumulator that's read once for each line, going up the screen.
type Ramp { value: Int, step: Int }

fn Ramp.next(edit self) -> Int { replace(edit @value, @value - @step) }

// A slope vanishes at a line of its own, and everything on it grows evenly from there down. How
// fast depends on how far below the camera the slope would pass.
fn ramp(far: Rib, slope: Int, line: Int, vanishing_value: Int, size: Int) -> Ramp {
  step = size / (far.drop + slope * far.depth)
  Ramp { value: vanishing_value + step * (line - (horizon_line - slope)), step }
}

fn scale_ramp(far: Rib, slope: Int, line: Int) -> Ramp {
  ramp(far, slope, line, 0, height_steps * one)
}

// Follows the middle of a road that goes from `start` to `end` across the course in this segment.
fn road_ramp(far: Rib, heading: Int, slope: Int, start: Int, end: Int, line: Int) -> Ramp {
  road_heading = heading + (end - start) * (fine / segment_length)
  vanishing_x = screen_width / 2 * one + road_heading * (car_depth * one / fine)
  beside_camera = far.shift + end * fine - road_heading * far.depth
  ramp(far, slope, line, vanishing_x, beside_camera * (height_steps * one / fine))
}

// Works back from the car to the start of the view. Also returns the first segment's heading, in
// fine steps to the right for each unit ahead.
fn nearest_rib(view: View, car: Car) -> (Rib, Int) {
  under_car = view[segments_behind]
  travelled = car.travelled()

  // The camera takes each segment's turn gradually, as the car crosses that segment.
  var heading = -turn(under_car) / segment_length * travelled
  at_car = Rib { depth: car_depth, drop: camera_height * height_steps, shift: -car.across * fine }
  var rib = at_car.moved(-travelled, heading, under_car.shape.slope)
  for segment in reverse view[..segments_behind] {
    heading -= turn(segment)
    rib = rib.moved(-segment_length, heading, segment.shape.slope)
  }

  (rib, heading)
}

// How much the heading changes at a segment's far end.
fn turn(segment: Segment) -> Int { segment.shape.curve * segment_length }

fn Rib.moved(self, units: Int, heading: Int, slope: Int) -> Rib {
  Rib { depth: @depth + units, drop: @drop - slope * units, shift: @shift + heading * units }
}

// Whether the rib is seen higher than the middle of a line.
fn Rib.is_above(self, line: Int) -> Bool { @drop < (line - horizon_line) * @depth }

// The definitions that the claims use. They work from the course's slopes, and not from the table.

// Whether the rays through line `y` pass under the ground at or before the start of a segment.
spec fn is_blocked(view: View, car: Car, offset: Int, y: Int) -> Bool {
  if offset <= 0 { return false }
  is_blocked(view, car, offset - 1, y)
    or drop_at(view, car, offset) < (y - horizon_line) * depth_at(car, offset)
}

spec fn depth_at(car: Car, offset: Int) -> Int {
  car_depth + (offset - segments_behind) * segment_length - car.distance.floor_mod(segment_length)
}

spec fn drop_at(view: View, car: Car, offset: Int) -> Int {
  climbed = view[segments_behind].shape.slope * car.distance.floor_mod(segment_length)
  camera_height * height_steps
    + height_at(view, segments_behind)
    + climbed
    - height_at(view, offset)
}

spec fn height_at(view: View, offset: Int) -> Int {
  before = view.get(offset - 1) else return 0
  height_at(view, offset - 1) + before.shape.slope * segment_length
}
