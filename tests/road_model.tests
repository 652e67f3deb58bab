// A slow, plain model of one way through a course, and of where signs and vehicles are on it. The
// models of the picture and of hits both stand on it, and it calls none of the board's code.
import roadgen { Course, Section, Side, Sign, Vehicle }
import ./samples { segments_of }

// A segment's shape, and where its roads are at each end, to the right of the course's axis.
pub data Piece {
  curve: Int = 0,
  slope: Int = 0,
  near: [Int; 2],
  far: [Int; 2],
  taken: Side? = none,
  signs: List<Sign> = [],
}

// The pieces start this many segments before the starting line.
pub const margin = 400

pub data Road {
  course: Course,
  sides: List<Side>,
  pieces: List<Piece>,
  starts: Map<Int, Int>,  // The distance to each stretch that's settled, in the route's order.
  length: Int,            // The distance to the finish.
}

// Builds the road that goes to the given side at each fork in turn. Any later forks are still open,
// and are built as far as the finish on the left. Past the finish, it goes on as far as a car at
// the distance `reach` can see.
pub fn Road.new(course: Course, sides: [Side] = [], reach: Int = 0) -> Road {
  var pieces = List.filled(margin, one_road(0)), at = 0, middle = 0, forks_passed = 0
  var starts = Map<Int, Int>()
  loop {
    (stretch, start) = (course.stretches[at], pieces.size)
    if forks_passed <= sides.size { starts[at] = (start - margin) * 64 }
    for (curve, slope) in eased(stretch.sections) {
      pieces.push(Piece { ..one_road(middle), curve, slope })
    }

    match stretch.ending {
      :finish => {}
      :goes_to(next) => at = next
      :forks(fork) => {
        is_right = sides.get(forks_passed) == :right
        pieces.extend(junction(middle, fork.spread, sides.get(forks_passed)))
        middle += if is_right { fork.spread } else { -fork.spread }
        at = if is_right { fork.right } else { fork.left }
        forks_passed += 1
      }
    }

    for sign in stretch.signs { pieces[start + sign.segment].signs.push(sign) }
    if stretch.ending is :finish { break }
  }

  length = (pieces.size - margin) * 64
  pieces.grow_by(max(reach - length, 0) / 64 + 200, one_road(middle))
  Road { course, sides, pieces, starts, length }
}

fn one_road(middle: Int) -> Piece { Piece { near: [middle, middle], far: [middle, middle] } }

fn junction(middle: Int, spread: Int, taken: Side?) -> List<Piece> {
  var pieces = List<Piece>(), near = [middle, middle]
  for step in 1..=64 {
    apart = spread * (192 * step * step - 2 * step * step * step) / 262_144
    pieces.push(Piece { near, far: [middle - apart, middle + apart], taken })
    near = [middle - apart, middle + apart]
  }

  (curve, leftward, rightward) = match taken {
    some(:left) => (-64, 0, 2)
    some(:right) => (64, 2, 0)
    none => (0, 1, 1)
  }

  for step in 0..192 {
    far = [near[0] - leftward * step, near[1] + rightward * step]
    pieces.push(Piece { curve, near, far, taken })
    near = far
  }

  pieces
}

fn eased(sections: [Section]) -> List<(Int, Int)> {
  var shapes = List<(Int, Int)>(), curve = 0, slope = 0
  for section in sections.filter(section => section.segments > 0) {
    steps = max(1, Int(min(section.ease, section.segments)))
    for index in 0..section.segments {
      done = min(Int(index) + 1, steps)
      shapes.push(
        (
          curve + (section.curve - curve) * done / steps,
          slope + (section.slope - slope) * done / steps,
        )
      )
    }

    (curve, slope) = (section.curve, section.slope)
  }

  shapes
}

// A stretch that a vehicle goes through, and the vehicle's distance as it comes onto that.
pub data Entry { stretch: u16, distance: Int }

// The whole way that a vehicle goes from the stretch that it names, to the finish.
pub fn Road.way_of(self, vehicle: Vehicle) -> List<Entry> {
  var way = List<Entry>(), entry = Entry { stretch: vehicle.stretch, distance: 0 }
  while @course.stretches.get(entry.stretch) is some(stretch) {
    way.push(entry)
    next = match stretch.ending {
      :finish => break
      :goes_to(to) => to
      :forks(fork) => if vehicle.side == :right { fork.right } else { fork.left }
    }

    entry = Entry { stretch: next, distance: entry.distance + 64 * segments_of(stretch) }
  }

  way
}

// Returns how far along the road a vehicle is and how far across it, if it counts.
pub fn Road.position_of(self, vehicle: Vehicle) -> (Int, Int)? {
  way = @way_of(vehicle)
  on = way.last_where(entry => entry.distance <= vehicle.distance) else try way.first()
  left_over = vehicle.distance - on.distance
  distance = (try @starts.get(on.stretch)) + left_over
  piece = try @pieces.get(distance.floor_div(64) + margin)

  // One that's measured back along the route is on the road that the route took.
  side = if left_over < 0 { piece.taken } else { vehicle.side }
  road = if side == :right { 1 } else { 0 }
  middle = piece.near[road] + (piece.far[road] - piece.near[road]) * distance.floor_mod(64) / 64
  (distance, middle + vehicle.across)
}

// The same for one of a stretch's signs.
pub fn Road.position_of_sign(self, stretch: Int, sign: Sign) -> (Int, Int)? {
  distance = (try @starts.get(stretch)) + sign.segment * 64
  (distance, @pieces[distance / 64 + margin].position_of(sign))
}

pub fn Piece.position_of(self, sign: Sign) -> Int {
  [left, right] = @near
  sign.across
    + if sign.road is none { (left + right) / 2 } else if sign.road == :left { left } else { right }
}
