// A slow, plain model of the picture, which calls none of the board's code. It puts the whole road
// in the world's coordinates, and casts a ray through each pixel to see what that meets first.
import roadgen { Art, Car, Course, Look, Side, Vehicle }
import ./road_model { Piece, Road, margin }

// The near end of a segment on the course's axis, and how the road goes on from there.
data Point { x: F64, height: Int, heading: F64, piece: Piece }

pub type World { pub readonly road: Road, art: Art, points: List<Point> }

// The sides and the reach are as for a `Road`.
pub fn World.new(course: Course, take art: Art, sides: [Side] = [], reach: Int = 0) -> World {
  road = Road(course, sides, reach)

  // Heights are in 256ths of a unit, so that they're exact.
  var points = List<Point>(), x = 0.0, height = 0, heading = 0.0
  for piece in road.pieces {
    points.push(Point { x, height, heading, piece })
    x += heading
    height += piece.slope * 64
    heading += F64(piece.curve) / 64.0
  }

  World { road, art, points }
}

// `z` is measured from the first point. The view is sheared, and not turned, to follow `heading`.
data Eye { z: Int, x: F64, height: Int, heading: F64, car_point: Int }

fn World.eye(self, car: Car) -> Eye {
  z = car.distance + margin * 64
  point = @points[z / 64]
  part = F64(z % 64) / 64.0
  heading = point.heading + part * F64(point.piece.curve) / 64.0
  Eye {
    z: z - 256,
    x: point.x + part * point.heading + F64(car.across) - 4.0 * heading,
    height: point.height + z % 64 * point.piece.slope + 104 * 256,
    heading,
    car_point: z / 64,
  }
}

// Where on the screen something is seen, in pixels from the left edge.
fn Eye.screen_x(self, x: F64, depth: F64) -> F64 {
  160.0 + (x - @x - @heading * depth / 64.0) * 256.0 / depth
}

// Where a line's rays meet the ground: on which segment, and how far along it from 0 to 1.
data Landing { point: Int, part: F64, depth: F64 }

fn World.landing(self, eye: Eye, y: Int) -> Landing? {
  for point in eye.car_point - 2..=eye.car_point + 192 {
    near = @clearance(eye, y, point)
    far = @clearance(eye, y, point + 1)
    if far < 0 {
      part = F64(near) / F64(near - far)
      return Landing { point, part, depth: F64(point * 64 - eye.z) + part * 64.0 }
    }
  }

  none
}

// How far above a point of the road a line's rays pass.
fn World.clearance(self, eye: Eye, y: Int, point: Int) -> Int {
  eye.height - (y - 104) * (point * 64 - eye.z) - @points[point].height
}

// `error` is added to the distance from the pixel's center to the middle of the road.
fn World.ground_ink(self, eye: Eye, landing: Landing, x: Int, error: F64) -> u8 {
  point = @points[landing.point]
  var pixels_away = F64.infinity()
  for road in 0..2 {
    across =
      F64(point.piece.near[road]) * (1.0 - landing.part) + F64(point.piece.far[road]) * landing.part
    middle = eye.screen_x(point.x + landing.part * point.heading + across, landing.depth)
    pixels_away = min(pixels_away, (F64(x) + 0.5 - middle).abs())
  }

  var units = (pixels_away + error) * landing.depth / 256.0, paint = @art.strip.verge
  for band in @art.strip.bands {
    units -= F64(band.width)
    if units < 0.0 {
      paint = band.paint
      break
    }
  }

  if landing.point % 4 < 2 { paint.light } else { paint.dark }
}

fn World.sky_ink(self, y: Int) -> u8 { @art.sky[min(y * @art.sky.size / 104, @art.sky.size - 1)] }

// A picture that faces the eye, with its foot at a corner between pixels.
data Cutout { depth: Int, x: Int, foot: Int, look: Look }

fn World.cutout(self, eye: Eye, z: Int, across: Int, look: Look) -> Cutout {
  (point, depth) = (@points[z / 64], z - eye.z)
  foot = 105 + (eye.height - point.height - z % 64 * point.piece.slope).floor_div(depth)
  axis = point.x + F64(z % 64) / 64.0 * point.heading
  x = (eye.screen_x(axis + F64(across), F64(depth)) + 0.5).floor().to_int()
  Cutout { depth, x: x else panic("not a number"), foot, look }
}

// Returns the car and the vehicles and signs in view, from the back forward.
fn World.cutouts(self, eye: Eye, car: Car, vehicles: [Vehicle]) -> List<Cutout> {
  var cutouts = List<Cutout>()
  if car.look is some(look) { cutouts.push(Cutout { depth: 256, x: 160, foot: 209, look }) }
  for vehicle in vehicles {
    (distance, across) = @road.position_of(vehicle) else continue
    if -191 <= distance - car.distance <= 12_288 {
      cutouts.push(@cutout(eye, distance + margin * 64, across, vehicle.look))
    }
  }

  for at in eye.car_point - 2..eye.car_point + 193 {
    piece = @points[at].piece
    for sign in piece.signs {
      cutouts.push(@cutout(eye, at * 64, piece.position_of(sign), sign.look))
    }
  }

  // The sort is stable, so at one depth whatever was pushed later is in front.
  cutouts.sorted_by(cutout => -cutout.depth)
}

// Returns the ink of the nearest cutout that each of a line's rays meets before the ground, or 0.
fn World.cutout_inks(self, cutouts: [Cutout], y: Int, ground_depth: F64) -> [u8; 320] {
  var inks = [u8(0); 320]
  for cutout in cutouts.filter(cutout => F64(cutout.depth) <= ground_depth) {
    picture = @art.pictures[cutout.look.picture]

    // Half a pixel of the screen is `times / over` pixels of the picture.
    (times, over) = (cutout.depth * 100, 512 * cutout.look.zoom)
    up = ((2 * (cutout.foot - y) - 1) * times).floor_div(over)
    if not (0 <= up < picture.height) { continue }
    for x in 0..320 {
      across = (picture.width * over / 2 + (2 * (x - cutout.x) + 1) * times).floor_div(over)
      if not (0 <= across < picture.width) { continue }
      column = if cutout.look.is_mirrored { picture.width - 1 - across } else { across }
      ink = picture.pixels[(picture.height - 1 - up) * picture.width + column]
      if ink != 0 { inks[x] = ink }
    }
  }

  inks
}

// The board's accumulators round, so an edge this near a pixel's center may fall on either side.
const rounding = 0.002

// Returns the position of the first pixel that isn't what the rays see.
pub fn World.first_difference(
  self,
  car: Car,
  lines: [List<u8>],
  vehicles: [Vehicle] = [],
) -> (Int, Int)? {
  eye = @eye(car)
  cutouts = @cutouts(eye, car, vehicles)
  for y in 0..224 {
    ground = @landing(eye, y)
    cutout_inks = @cutout_inks(cutouts, y, ground.map(landing => landing.depth) else F64.infinity())
    for x in 0..320 {
      ink = lines[y][x]
      is_right = if cutout_inks[x] != 0 {
        ink == cutout_inks[x]
      } else if ground is some(landing) {
        ink == @ground_ink(eye, landing, x, -rounding)
          or ink == @ground_ink(eye, landing, x, rounding)
      } else {
        ink == @sky_ink(y)
      }

      if not is_right { return (x, y) }
    }
  }

  none
}
