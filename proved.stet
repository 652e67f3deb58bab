// Laws about a whole frame, which call the board as a game does. This file is only here for its
// proofs, and the package's users can't import it.
import ./parts/art { Surface, clear_ink }
import ./parts/board { Board, Signals, ground_is_the_same, wish_is_a_choice }
import ./parts/camera { Car, car_line }
import ./parts/course { Side }
import ./parts/screen { Ink, LineBuffer, screen_height, screen_width }
import ./parts/traffic { Vehicle, most_vehicles }

pub data Frame { signals: Signals, lines: List<List<Ink>> }

// Runs one frame on a board in any state, and draws anything over each line once it has been read.
pub fn run_frame(
  edit board: Board,
  car: Car,
  vehicles: [Vehicle],
  scribbles: [LineBuffer; screen_height],
) -> Frame {
  require if car.look is some(look) { look.picture < board.picture_count() }
  require vehicles.size <= most_vehicles
  require every vehicle in vehicles { vehicle.look.picture < board.picture_count() }
  claim never panics
  claim terminates

  // The lines are all delivered, in order, and each is what this car sees.
  claim board.is_frame_for(car, vehicles) and result.lines.size == screen_height
  claim every y, line in result.lines { is_line(line, board, y) }

  // The signal for each wheel is the ground that's delivered at its pixel.
  claim shows(result, board, screen_width / 2 - car.half_width, result.signals.left_wheel)
  claim shows(result, board, screen_width / 2 + car.half_width - 1, result.signals.right_wheel)
  claim result.signals.is_off_road()
    == [screen_width / 2 - car.half_width, screen_width / 2 + car.half_width - 1].any(
      x => board.ground(car_line, x)?.surface == :rough
    )

  // Lending a line can't change the route either.
  claim (old board).legs().is_prefix_of(board.legs())

  signals = board.start_frame(car, vehicles)
  spec started = board
  var lines = List<List<Ink>>()
  loop {
    decreases screen_height - lines.size
    invariant board.has_frame_of(started)
      and board.is_ready()
      and board.lines_delivered() == lines.size
    invariant every y, line in lines { is_line(line, started, y) }

    edit line = board.next_line() else break
    lines.push(line)
    line.copy_from(scribbles[lines.size - 1])
  }

  Frame { signals, lines }
}

// Starts the same frame on two copies of a board, with traffic and without it.
pub fn compare_traffic(
  edit busy: Board,
  edit quiet: Board,
  car: Car,
  vehicles: [Vehicle],
) -> (Signals, Signals) {
  proved require identical(busy, quiet)
  require if car.look is some(look) { look.picture < busy.picture_count() }
  require vehicles.size <= most_vehicles
  require every vehicle in vehicles { vehicle.look.picture < busy.picture_count() }
  claim Signals { ..result.0, hit: none } == Signals { ..result.1, hit: none }
  claim busy.legs() == quiet.legs()
  claim every y in 0..screen_height {
    every x in 0..screen_width { busy.scenery(x, y) == quiet.scenery(x, y) }
  }

  signals = (busy.start_frame(car, vehicles), quiet.start_frame(car))
  proof ground_is_the_same(busy, quiet, old busy, car)
  signals
}

// Starts a frame on two copies of a board. One's car wants a side, from anywhere across the road.
// The other's wants none, and chooses for itself from as far out on that side as it can be.
pub fn compare_wish(
  edit wished: Board,
  edit steered: Board,
  car: Car,
  side: Side,
) -> (Signals, Signals) {
  proved require identical(wished, steered)
  require if car.look is some(look) { look.picture < wished.picture_count() }
  claim wished.legs() == steered.legs()
  claim result.0.road_middle == result.1.road_middle and result.0.curve == result.1.curve

  wishing = Car { ..car, wanted_side: side }
  steering = Car {
    ..car,
    across: if side is :left { -(1 << 28) } else { 1 << 28 },
    wanted_side: none,
  }

  signals = (wished.start_frame(wishing), steered.start_frame(steering))
  proof wish_is_a_choice(wished, steered, old wished, wishing, steering)
  signals
}

// `next_line` lends a place, so it can't make this claim itself.
pub fn skip_line(edit board: Board) {
  claim never allocates

  _ = board.next_line()
}

spec fn is_line(line: [Ink], board: Board, y: Int) -> Bool {
  line.size == screen_width and every x, ink in line { ink == board.pixel(x, y) }
}

// Whether a pixel of the car's line has the paint of this surface, unless a sprite is over it.
spec fn shows(frame: Frame, board: Board, x: Int, surface: Surface) -> Bool {
  paint = board.ground(car_line, x) else return false
  ink = frame.lines.get(car_line)?.get(x) else return false
  paint.surface == surface
    and (ink == paint.light or ink == paint.dark or board.sprite_ink(x, car_line) != clear_ink)
}
