// A slow, plain model of the picture, which calls none of the board's code. It builds the whole
// road in the world's coordinates, and casts a ray through each pixel to see what that meets first.
import roadgen { Art, Car, Course, Look, Section, Side, Sign, Vehicle }
import ./samples { segments_of }

// A segment's shape, and where its roads are at each end, to the right of the course's axis.
data Piece {
  curve: Int = 0,
  slope: Int = 0,
  near: [Int; 2],
  far: [Int; 2],
  taken: Side? = none,
  signs: List<Sign> = [],
}

// The near end of a segment on the course's axis, and how the road goes on from there.
data Point { x: F64, height: Int, heading: F64, piece: Piece }

// A way out of a stretch. A fork has two, even if they lead to the same one.
data Link { stretch: Int, side: Side? }

// The road starts this many segments before the starting line.
const margin = 400

pub type World {
  course: Course,
  art: Art,
  points: List<Point>,
  links: Set<Link>,                    // Those that the route takes.
  pub readonly starts: Map<Int, Int>,  // The distance to each stretch that's settled.
  pub readonly length: Int,            // The distance to the finish.
}

// Builds the road that goes to the given side at each fork in turn. Any later forks are still open,
// and are built as far as the finish on the left.
// Past the finish, it goes on as far as a car at the distance `reach` can see. For hits, the roads
// of an open fork don't bend apart.
pub fn World.new(
  course: Course,
  take art: Art,
  sides: [Side] = [],
  reach: Int = 0,
  is_for_hits: Bool = false,
) -> World {
  var pieces = List.filled(margin, one_road(0)), at = 0, middle = 0, forks_passed = 0
  var starts = Map<Int, Int>(), links = Set<Link>()
  loop {
    (stretch, start) = (course.stretches[at], pieces.size)
    if forks_passed <= sides.size { starts[at] = (start - margin) * 64 }
    for (curve, slope) in eased(stretch.sections) {
      pieces.push(Piece { ..one_road(middle), curve, slope })
    }

    match stretch.ending {
      :finish => {}
      :goes_to(next) => {
        links.add(Link { stretch: at, side: none })
        at = next
      }
      :forks(fork) => {
        links.add(Link { stretch: at, side: sides.get(forks_passed) })
        is_right = sides.get(forks_passed) == :right
        pieces.extend(junction(middle, fork.spread, sides.get(forks_passed), is_for_hits))
        middle += if is_right { fork.spread } else { -fork.spread }
        at = if is_right { fork.right } else { fork.left }
        forks_passed += 1
      }
    }

    for sign in stretch.signs { pieces[start + sign.segment].signs.push(sign) }
    if stretch.ending is :finish { break }
  }

  length = (pieces.size - margin) * 64
  pieces.grow_by(max(reach - length, 0) / 64 + 200, one_road(middle))

  // Heights are in 256ths of a unit, so that they're exact.
  var points = List<Point>(), x = 0.0, height = 0, heading = 0.0
  for piece in pieces {
    points.push(Point { x, height, heading, piece })
    x += heading
    height += piece.slope * 64
    heading += F64(piece.curve) / 64.0
  }

  World { course, art, points, links, starts, length }
}

fn one_road(middle: Int) -> Piece { Piece { near: [middle, middle], far: [middle, middle] } }

fn junction(middle: Int, spread: Int, taken: Side?, is_for_hits: Bool) -> List<Piece> {
  var pieces = List<Piece>(), near = [middle, middle]
  for step in 1..=64 {
    apart = spread * (192 * step * step - 2 * step * step * step) / 262_144
    pieces.push(Piece { near, far: [middle - apart, middle + apart], taken })
    near = [middle - apart, middle + apart]
  }

  (curve, leftward, rightward) = match taken {
    some(:left) => (-64, 0, 2)
    some(:right) => (64, 2, 0)
    none => if is_for_hits { (0, 0, 0) } else { (0, 1, 1) }
  }

  for step in 0..192 {
    far = [near[0] - leftward * step, near[1] + rightward * step]
    pieces.push(Piece { curve, near, far, taken })
    near = far
  }

  pieces
}

fn eased(sections: [Section]) -> List<(Int, Int)> {
  var shapes = List<(Int, Int)>(), curve = 0, slope = 0
  for section in sections.filter(section => section.segments > 0) {
    steps = max(1, Int(min(section.ease, section.segments)))
    for index in 0..section.segments {
      done = min(Int(index) + 1, steps)
      shapes.push(
        (
          curve + (section.curve - curve) * done / steps,
          slope + (section.slope - slope) * done / steps,
        )
      )
    }

    (curve, slope) = (section.curve, section.slope)
  }

  shapes
}

// `z` is measured from the first point. The view is sheared, and not turned, to follow `heading`.
data Eye { z: Int, x: F64, height: Int, heading: F64, car_point: Int }

fn World.eye(self, car: Car) -> Eye {
  z = car.distance + margin * 64
  point = @points[z / 64]
  part = F64(z % 64) / 64.0
  heading = point.heading + part * F64(point.piece.curve) / 64.0
  Eye {
    z: z - 256,
    x: point.x + part * point.heading + F64(car.across) - 4.0 * heading,
    height: point.height + z % 64 * point.piece.slope + 104 * 256,
    heading,
    car_point: z / 64,
  }
}

// Where on the screen something is seen, in pixels from the left edge.
fn Eye.screen_x(self, x: F64, depth: F64) -> F64 {
  160.0 + (x - @x - @heading * depth / 64.0) * 256.0 / depth
}

// Where a line's rays meet the ground: on which segment, and how far along it from 0 to 1.
data Hit { point: Int, part: F64, depth: F64 }

fn World.ground_hit(self, eye: Eye, y: Int) -> Hit? {
  for point in eye.car_point - 2..=eye.car_point + 192 {
    near = @clearance(eye, y, point)
    far = @clearance(eye, y, point + 1)
    if far < 0 {
      part = F64(near) / F64(near - far)
      return Hit { point, part, depth: F64(point * 64 - eye.z) + part * 64.0 }
    }
  }

  none
}

// How far above a point of the road a line's rays pass.
fn World.clearance(self, eye: Eye, y: Int, point: Int) -> Int {
  eye.height - (y - 104) * (point * 64 - eye.z) - @points[point].height
}

// `error` is added to the distance from the pixel's center to the middle of the road.
fn World.ground_ink(self, eye: Eye, hit: Hit, x: Int, error: F64) -> u8 {
  point = @points[hit.point]
  var pixels_away = F64.infinity()
  for road in 0..2 {
    across = F64(point.piece.near[road]) * (1.0 - hit.part) + F64(point.piece.far[road]) * hit.part
    middle = eye.screen_x(point.x + hit.part * point.heading + across, hit.depth)
    pixels_away = min(pixels_away, (F64(x) + 0.5 - middle).abs())
  }

  var units = (pixels_away + error) * hit.depth / 256.0, paint = @art.strip.verge
  for band in @art.strip.bands {
    units -= F64(band.width)
    if units < 0.0 {
      paint = band.paint
      break
    }
  }

  if hit.point % 4 < 2 { paint.light } else { paint.dark }
}

fn World.sky_ink(self, y: Int) -> u8 { @art.sky[min(y * @art.sky.size / 104, @art.sky.size - 1)] }

// Where a vehicle comes onto a stretch, and whether that's from another branch onto the route.
pub data Entry { stretch: u16, distance: Int, is_join: Bool = false }

// The whole way that a vehicle goes from the stretch that it names, to the finish.
pub fn World.way_of(self, vehicle: Vehicle) -> List<Entry> {
  var way = List<Entry>(), entry = Entry { stretch: vehicle.stretch, distance: 0 }
  while @course.stretches.get(entry.stretch) is some(stretch) {
    way.push(entry)
    next = match stretch.ending {
      :finish => break
      :goes_to(to) => to
      :forks(fork) => if vehicle.side == :right { fork.right } else { fork.left }
    }

    side = if stretch.ending is :forks(_) { vehicle.side } else { none }
    is_join = @starts.has(next) and not @links.has(Link { stretch: entry.stretch, side })
    entry = Entry { stretch: next, distance: entry.distance + 64 * segments_of(stretch), is_join }
  }

  way
}

// Returns how far along the road a vehicle is and how far across it, if it counts.
pub fn World.position_of(self, vehicle: Vehicle) -> (Int, Int)? {
  way = @way_of(vehicle)
  on = way.last_where(entry => entry.distance <= vehicle.distance) else try way.first()
  left_over = vehicle.distance - on.distance
  distance = (try @starts.get(on.stretch)) + left_over
  piece = (try @points.get(distance.floor_div(64) + margin)).piece

  // One that's measured back along the route is on the road that the route took.
  side = if left_over < 0 { piece.taken } else { vehicle.side }
  road = if side == :right { 1 } else { 0 }
  middle = piece.near[road] + (piece.far[road] - piece.near[road]) * distance.floor_mod(64) / 64
  (distance, middle + vehicle.across)
}

// The same for one of a stretch's signs.
pub fn World.position_of_sign(self, stretch: Int, sign: Sign) -> (Int, Int)? {
  distance = (try @starts.get(stretch)) + sign.segment * 64
  (distance, @points[distance / 64 + margin].piece.position_of(sign))
}

fn Piece.position_of(self, sign: Sign) -> Int {
  [left, right] = @near
  sign.across
    + if sign.road is none { (left + right) / 2 } else if sign.road == :left { left } else { right }
}

// A picture that faces the eye, with its foot at a corner between pixels.
data Cutout { depth: Int, x: Int, foot: Int, look: Look }

fn World.cutout(self, eye: Eye, z: Int, across: Int, look: Look) -> Cutout {
  (point, depth) = (@points[z / 64], z - eye.z)
  foot = 105 + (eye.height - point.height - z % 64 * point.piece.slope).floor_div(depth)
  axis = point.x + F64(z % 64) / 64.0 * point.heading
  x = (eye.screen_x(axis + F64(across), F64(depth)) + 0.5).floor().to_int()
  Cutout { depth, x: x else panic("not a number"), foot, look }
}

// Returns the car and the vehicles and signs in view, from the back forward.
fn World.cutouts(self, eye: Eye, car: Car, vehicles: [Vehicle]) -> List<Cutout> {
  var cutouts = List<Cutout>()
  if car.look is some(look) { cutouts.push(Cutout { depth: 256, x: 160, foot: 209, look }) }
  for vehicle in vehicles {
    (distance, across) = @position_of(vehicle) else continue
    if -191 <= distance - car.distance <= 12_288 {
      cutouts.push(@cutout(eye, distance + margin * 64, across, vehicle.look))
    }
  }

  for at in eye.car_point - 2..eye.car_point + 193 {
    piece = @points[at].piece
    for sign in piece.signs {
      cutouts.push(@cutout(eye, at * 64, piece.position_of(sign), sign.look))
    }
  }

  // The sort is stable, so at one depth whatever was pushed later is in front.
  cutouts.sorted_by(cutout => -cutout.depth)
}

// Returns the ink of the nearest cutout that each of a line's rays meets before the ground, or 0.
fn World.cutout_inks(self, cutouts: [Cutout], y: Int, ground_depth: F64) -> [u8; 320] {
  var inks = [u8(0); 320]
  for cutout in cutouts.filter(cutout => F64(cutout.depth) <= ground_depth) {
    picture = @art.pictures[cutout.look.picture]

    // Half a pixel of the screen is `times / over` pixels of the picture.
    (times, over) = (cutout.depth * 100, 512 * cutout.look.zoom)
    up = ((2 * (cutout.foot - y) - 1) * times).floor_div(over)
    if not (0 <= up < picture.height) { continue }
    for x in 0..320 {
      across = (picture.width * over / 2 + (2 * (x - cutout.x) + 1) * times).floor_div(over)
      if not (0 <= across < picture.width) { continue }
      column = if cutout.look.is_mirrored { picture.width - 1 - across } else { across }
      ink = picture.pixels[(picture.height - 1 - up) * picture.width + column]
      if ink != 0 { inks[x] = ink }
    }
  }

  inks
}

// The board's accumulators round, so an edge this near a pixel's center may fall on either side.
const rounding = 0.002

// Returns the position of the first pixel that isn't what the rays see.
pub fn World.first_difference(
  self,
  car: Car,
  lines: [List<u8>],
  vehicles: [Vehicle] = [],
) -> (Int, Int)? {
  eye = @eye(car)
  cutouts = @cutouts(eye, car, vehicles)
  for y in 0..224 {
    ground = @ground_hit(eye, y)
    cutout_inks = @cutout_inks(cutouts, y, ground.map(hit => hit.depth) else F64.infinity())
    for x in 0..320 {
      ink = lines[y][x]
      is_right = if cutout_inks[x] != 0 {
        ink == cutout_inks[x]
      } else if ground is some(hit) {
        ink == @ground_ink(eye, hit, x, -rounding) or ink == @ground_ink(eye, hit, x, rounding)
      } else {
        ink == @sky_ink(y)
      }

      if not is_right { return (x, y) }
    }
  }

  none
}
