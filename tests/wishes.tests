import roadgen {
  Art, Band, Board, Car, Course, Ending, Fork, Hit, Look, Paint, Side, Signals, Strip, Vehicle,
}
import ./samples { art, level, lines_of }

const wide_road = Art {
  ..art,
  strip: Strip {
    ..art.strip,
    bands: [Band { width: 140, paint: Paint { surface: :road, light: 'R', dark: 'r' } }],
  },
}

fn fork_to(left: u16, right: u16) -> Ending { :forks(Fork { left, right, spread: 230 }) }

// The junction starts at 640, its widening ends at 4,736, and the branches start at 17,024.
const one_fork = Course { stretches: [level(10, fork_to(1, 2)), level(20), level(50)] }

const two_forks = Course {
  stretches: [
    level(10, fork_to(1, 2)),
    level(10, fork_to(3, 4)),
    level(10, fork_to(3, 4)),
    level(200),
    level(200),
  ],
}

data Frame { route: List<Int>, signals: Signals, lines: List<List<u8>> }

// Runs a frame for each car on a new board, and returns the last.
fn drive(cars: [Car], course: Course = one_fork, vehicles: [Vehicle] = []) -> Frame {
  var board = Board(course, wide_road)
  signals = cars.map(car => board.start_frame(car, vehicles))
  Frame {
    route: board.legs().map(leg => Int(leg.stretch)),
    signals: signals[cars.size - 1],
    lines: lines_of(edit board),
  }
}

fn at(distance: Int, across: Int, wanted_side: Side? = none) -> Car {
  Car { distance, across, wanted_side }
}

expect Car { distance: 0 }.wanted_side is none

test "a fork goes to the wanted side, though the car is on the other road" {
  Frame { route, signals, .. } = drive([at(4736, -230, :right)])
  expect route == [0, 2] and signals.road_middle == 230 and signals.curve == 64
  expect signals.left_wheel == :road and signals.right_wheel == :road

  plain = drive([at(4736, -230)])
  expect plain.route == [0, 1] and plain.signals.road_middle == -230 and plain.signals.curve == -64
}

test "the frame that takes a fork by wish is as if the car had chosen it and crossed over" {
  expect drive([at(4736, -230, :right)]) == drive([at(4736, 230), at(4736, -230)])
}

test "a wanted side settles a tie, and leaves the car in the gap" {
  Frame { route, signals, .. } = drive([at(4736, 0, :right)])
  expect route == [0, 2] and signals.road_middle == 230
  expect signals.left_wheel == :rough and signals.right_wheel == :rough
}

test "a car that jumps past two forks takes both to the wanted side" {
  wished = drive([at(40_000, -1000, :right)], two_forks)
  expect wished.route == [0, 2, 4] and wished.signals.road_middle == 460

  plain = drive([at(40_000, -1000)], two_forks)
  expect plain.route == [0, 1, 3] and plain.signals.road_middle == -460
}

test "a vehicle keeps to its own side, and is only hit if the wish goes that way too" {
  rival = Vehicle { look: Look { picture: 0 }, distance: 17_100, across: 0, side: :right }
  same_way = drive([at(17_100, 230, :right)], vehicles: [rival]).signals
  expect same_way.hit == Hit { thing: :vehicle(0), ahead: 0, right: 0 }
  expect same_way.left_wheel == :road and same_way.right_wheel == :road

  Frame { route, signals, .. } = drive([at(17_100, 230, :left)], vehicles: [rival])
  expect route == [0, 1] and signals.hit is none
  expect signals.left_wheel == :rough and signals.right_wheel == :rough
}

test "a wanted side does nothing before the junction" {
  distance = each(-500, 320, 639)
  wished = drive([at(distance, -50, :right)])
  expect wished == drive([at(distance, -50)]) and wished.route == [0]
}

test "a wish that comes after the fork is taken changes nothing, even if the car backs up" {
  first = each(at(4736, -230), at(4736, 230, :left))
  (distance, across) = (each(2688, 4735, 4736, 10_000, 17_023, 17_024), each(-230, 230))
  late = drive([first, at(distance, across, :right)])
  expect late == drive([first, at(distance, across)])
  expect late.route == [0, 1] and late.signals.road_middle < 0
}
