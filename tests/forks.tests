import roadgen { Board, Car, Course, Side, car_line, junction_segments, widening_segments }
import ./driving { lines_of, sides_of }
import ./ray_caster { World }
import ./samples { art, bend, diamond, fork_to, on_left, wide_road }

// Two forks in a row lead to three finishes, and the middle one can be reached both ways.
const pyramid = Course {
  stretches: [
    bend(10, 0, fork_to(1, 2, spread: 200)),
    bend(10, -10, fork_to(3, 4, spread: 200)),
    bend(10, 20, fork_to(4, 5, spread: 200)),
    bend(10, -30),
    bend(10, 40),
    bend(10, 50),
  ],
}

const stage = (10 + 256) * 64
const first_fork = (10 + 64) * 64

// A game places its signs by these.
expect widening_segments == 64 and junction_segments == 256

test "a fork is taken by the side that the car is on when it gets there, and a tie goes left" {
  (across, side) = each((-200, Side.left), (0, :left), (1, :right), (9000, :right))
  var board = Board(pyramid, art)
  _ = board.start_frame(Car { distance: first_fork - 1, across: -across })
  expect sides_of(board).is_empty()
  _ = board.start_frame(Car { distance: first_fork, across })
  expect sides_of(board) == [side]
}

test "crossing to the other road, or backing up and trying again, doesn't switch branches" {
  var board = Board(pyramid, art)
  _ = board.start_frame(Car { distance: first_fork, across: 200 })

  crossed = board.start_frame(Car { distance: first_fork + 64, across: -200 })
  expect not crossed.is_off_road() and crossed.road_middle == 200

  _ = board.start_frame(Car { distance: 0 })
  _ = board.start_frame(Car { distance: first_fork, across: -200 })
  signals = board.start_frame(Car { distance: stage, across: -200 })
  expect signals.stretch == 2 and signals.curve == 20 and signals.is_off_road()
}

test "a car that jumps past two forks takes both" {
  var board = Board(pyramid, art)
  signals = board.start_frame(Car { distance: 2 * stage, across: 100 })
  expect sides_of(board) == [:right, :left]
  expect signals.stretch == 4 and signals.road_middle == 0
}

test "the picture doesn't jump when a fork is taken" {
  car = Car { distance: first_fork - each(1, 700), across: 150 }
  var board = Board(pyramid, art)
  _ = board.start_frame(car)
  before = lines_of(edit board)

  _ = board.start_frame(Car { distance: first_fork, across: each(-200, 200) })
  _ = board.start_frame(car)
  expect lines_of(edit board) == before
}

test "a car that follows the middle of the road stays on it, through both forks" {
  lean = each(-1, 1)
  var board = Board(pyramid, art), across = 0
  for distance in 0..3 * stage by 50 {
    signals = board.start_frame(Car { distance, across: across + lean })
    expect signals.left_wheel == :road and signals.right_wheel == :road
    across = signals.road_middle
  }

  expect across == 400 * lean
}

test "the gap between two roads is off the road" {
  var board = Board(pyramid, art)
  expect board.start_frame(Car { distance: first_fork - 1 }).is_off_road()
  expect lines_of(edit board)[car_line][160].lower_ascii() == 'g'
}

test "the road that wasn't taken can be driven on until it ends with the junction" {
  var board = Board(diamond, wide_road)
  _ = board.start_frame(on_left(4736))

  before = board.start_frame(Car { distance: 17_020, across: 36_878 })
  expect before.left_wheel == :road and before.right_wheel == :road
  expect before.road_middle == -230 and before.curve == -64 and before.stretch == 0

  after = board.start_frame(Car { distance: 17_024, across: 36_878 })
  expect after.left_wheel == :rough and after.right_wheel == :rough
  expect after.road_middle == -230 and after.curve == 0 and after.stretch == 1
}

// The car goes back and forth, and wants any side, at random. The model keeps the first choice at
// each fork.
test "however the car moves, it stays on the branches that it first took" (
  moves: List<(u16, i16, Side?)>,
) {
  var board = Board(pyramid, art), chosen = List<Side>()
  var stretches = [0, 0, 0], middles = [0, 0, 0]
  for (distance, across, wanted_side) in moves {
    while chosen.size < 2 and distance >= chosen.size * stage + first_fork {
      at = chosen.size
      is_right = if wanted_side is none { across > middles[at] } else { wanted_side == :right }
      chosen.push(if is_right { :right } else { :left })
      stretches[at + 1] = stretches[at] + at + 1 + Int(is_right)
      middles[at + 1] = middles[at] + if is_right { 200 } else { -200 }
    }

    signals = board.start_frame(Car { distance, across, wanted_side })
    expect sides_of(board) == chosen
    expect signals.stretch == stretches[min(distance / stage, 2)]
  }

  (distance, across, _) = moves.last() else return
  world = World(pyramid, art, chosen, distance)
  expect world.first_difference(Car { distance, across }, lines_of(edit board)) is none
}

// On line 130, the edges of the two center lines meet exactly at the center of a pixel.
test "two roads that just touch are drawn as the ray caster sees them" {
  car = Car { distance: 192, across: 2 }
  var board = Board(pyramid, art)
  _ = board.start_frame(car)
  expect World(pyramid, art).first_difference(car, lines_of(edit board)) is none
}
