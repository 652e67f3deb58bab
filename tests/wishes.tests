import random
import roadgen { Board, Car, Course, Hit, Look, Side, Signals, Vehicle }
import ./driving { Frame, drive, lines_of, sides_of }
import ./road_model { Road }
import ./samples {
  art, fork_to, level, random_amount, random_course, random_look, random_vehicle, wide_road,
}

// The junction starts at 640, its widening ends at 4,736, and the branches start at 17,024.
const one_fork = Course { stretches: [level(10, fork_to(1, 2)), level(20), level(50)] }

const two_forks = Course {
  stretches: [
    level(10, fork_to(1, 2)),
    level(10, fork_to(3, 4)),
    level(10, fork_to(3, 4)),
    level(200),
    level(200),
  ],
}

fn drive_wide(course: Course, cars: [Car], vehicles: [Vehicle] = []) -> Frame {
  drive(course, cars, vehicles, wide_road)
}

fn at(distance: Int, across: Int, wanted_side: Side? = none) -> Car {
  Car { distance, across, wanted_side }
}

expect Car { distance: 0 }.wanted_side is none

test "a fork goes to the wanted side, though the car is on the other road" {
  Frame { route, signals, .. } = drive_wide(one_fork, [at(4736, -230, :right)])
  expect route == [0, 2] and signals.road_middle == 230 and signals.curve == 64
  expect signals.left_wheel == :road and signals.right_wheel == :road

  plain = drive_wide(one_fork, [at(4736, -230)])
  expect plain.route == [0, 1] and plain.signals.road_middle == -230 and plain.signals.curve == -64
}

test "the frame that takes a fork by wish is as if the car had chosen it and crossed over" {
  expect drive_wide(one_fork, [at(4736, -230, :right)])
    == drive_wide(one_fork, [at(4736, 230), at(4736, -230)])
}

test "a wanted side settles a tie, and leaves the car in the gap" {
  Frame { route, signals, .. } = drive_wide(one_fork, [at(4736, 0, :right)])
  expect route == [0, 2] and signals.road_middle == 230
  expect signals.left_wheel == :rough and signals.right_wheel == :rough
}

test "in the widening a wish only moves the road middle, and isn't remembered" {
  wished = drive_wide(one_fork, [at(2688, -100, :right)])
  expect wished.route == [0] and wished.signals.road_middle == 115 and wished.signals.curve == 0
  expect drive_wide(one_fork, [at(2688, -100, :right), at(4736, -230)]).route == [0, 1]

  plain = drive_wide(one_fork, [at(2688, -100)])
  expect plain.lines == wished.lines
  expect plain.signals == Signals { ..wished.signals, road_middle: -115 }
  expect drive_wide(one_fork, [at(2688, -100, :right), at(2688, -100)]) == plain
}

test "only the wish of the frame that reaches the fork counts" {
  before = drive_wide(one_fork, [at(4735, -230, :right)])
  expect before.route == [0] and before.signals.road_middle == 229

  Frame { route, signals, .. } =
    drive_wide(one_fork, [at(4735, -230, :right), at(4736, 230, :left)])
  expect route == [0, 1] and signals.road_middle == -230 and signals.curve == -64
}

test "a car that steers by the road middle reaches the wanted branches without leaving the road" {
  (side, stretch, middle) = each((Side.left, 3, -460), (:right, 4, 460))
  var board = Board(two_forks, wide_road), across = 0
  for distance in 0..40_000 by 50 {
    // It leans away from the side that's wanted.
    signals = board.start_frame(at(distance, across - 60 * middle.sign(), side))
    expect not signals.is_off_road()
    across = signals.road_middle
  }

  expect board.legs().last()?.stretch == stretch and across == middle
}

test "a car that jumps past two forks takes both to the wanted side" {
  wished = drive_wide(two_forks, [at(40_000, -1000, :right)])
  expect wished.route == [0, 2, 4] and wished.signals.road_middle == 460

  plain = drive_wide(two_forks, [at(40_000, -1000)])
  expect plain.route == [0, 1, 3] and plain.signals.road_middle == -460
}

test "a game that starts past a fork has to give its wish in the first frame" {
  course = Course {
    stretches: [level(50, :goes_to(1)), level(50, fork_to(2, 3)), level(50), level(50)],
  }

  wished = drive_wide(course, [at(10_496, 100, :left)])
  expect wished.route == [0, 1, 2] and wished.signals.road_middle == -230

  plain = drive_wide(course, [at(10_496, 100)])
  expect plain.route == [0, 1, 3] and plain.signals.road_middle == 230

  late = drive_wide(course, [at(10_496, 100), at(10_586, 100, :left)])
  expect late.route == [0, 1, 3] and late.signals.road_middle == 230
}

test "a vehicle keeps to its own side, and is only hit if the wish goes that way too" {
  rival = Vehicle { look: Look { picture: 0 }, distance: 17_100, across: 0, side: :right }
  same_way = drive_wide(one_fork, [at(17_100, 230, :right)], [rival]).signals
  expect same_way.hit == Hit { thing: :vehicle(0), ahead: 0, right: 0 }
  expect same_way.left_wheel == :road and same_way.right_wheel == :road

  Frame { route, signals, .. } = drive_wide(one_fork, [at(17_100, 230, :left)], [rival])
  expect route == [0, 1] and signals.hit is none
  expect signals.left_wheel == :rough and signals.right_wheel == :rough
}

test "a wanted side does nothing before the junction" {
  distance = each(-500, 320, 639)
  wished = drive_wide(one_fork, [at(distance, -50, :right)])
  expect wished == drive_wide(one_fork, [at(distance, -50)]) and wished.route == [0]
}

test "a wish that comes after the fork is taken changes nothing, even if the car backs up" {
  first = each(at(4736, -230), at(4736, 230, :left))
  (distance, across) = (each(2688, 4735, 4736, 10_000, 17_023, 17_024), each(-230, 230))
  late = drive_wide(one_fork, [first, at(distance, across, :right)])
  expect late == drive_wide(one_fork, [first, at(distance, across)])
  expect late.route == [0, 1] and late.signals.road_middle < 0
}

// The other board's car makes each choice itself, from far out on that side, and then comes back.
test "a wished branch is drawn, signalled and hit as a chosen one is" (seed: u64) {
  var rng = random.new(seed)
  course = random_course(edit rng)
  var wished = Board(course, art), chosen = Board(course, art)
  length = Road(course).length
  for frame in 1..=4 {
    (side, far_out) = if rng.chance(0.5) { (Side.left, -9000) } else { (Side.right, 9000) }
    distance = rng.between(-500, length * frame / 4)
    road_middle = chosen.start_frame(at(distance, far_out)).road_middle
    car = Car {
      distance,
      across: rng.between(-400, 400),
      look: random_look(edit rng),
      moved: random_amount(edit rng, 4096),
    }

    starts = Road(course, sides_of(chosen)).starts
    vehicles = List.filled_by(8, _ => {
      ahead = random_amount(edit rng, 10_240)
      random_vehicle(edit rng, starts, distance + ahead)
    })

    expect wished.start_frame(Car { ..car, wanted_side: side }, vehicles)
      == Signals { ..chosen.start_frame(car, vehicles), road_middle }
    expect wished.hits() == chosen.hits()
    expect wished.legs() == chosen.legs() and lines_of(edit wished) == lines_of(edit chosen)
  }
}
