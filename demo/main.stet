// Drives a course through its traffic, and writes what the cabinet shows as an animated GIF.
import io
import roadgen { Board, Car, Side, Signals, Vehicle, screen_height, screen_width }
import ./coast
import ./gif { Gif }
import ./rivals
import ./scenery

const top_speed = 90
const rough_speed = 40
const crash_speed = 20
const frame_hundredths = 3

type Driver { car: Car, speed: Int = 0, side: Side }

// Keeps to one lane, which also chooses the branch. A bend pushes the car toward its outside, and
// rough ground or a hit slows it down.
fn Driver.drive(edit self, signals: Signals) {
  if signals.hit is not none { @speed = min(@speed, crash_speed) }
  lane = signals.road_middle + if @side is :left { -60 } else { 60 }
  @car.across += (lane - @car.across) / 4 - signals.curve * @speed / 1400
  limit = if signals.is_off_road() { rough_speed } else { top_speed }
  @speed += (limit - @speed).clamp(-6, 3)
  @car.distance += @speed
  @car.moved = @speed
}

type Game { board: Board, driver: Driver, traffic: List<Vehicle> }

fn Game.new(side: Side) -> Game {
  Game {
    board: Board(coast.course(), scenery.art()),
    driver: Driver {
      car: Car { distance: 0, look: scenery.car, length: scenery.car_length },
      side,
    },
    traffic: rivals.line_up(16, spacing: 1500, speed: 45),
  }
}

// Gives `show` each line of one frame, and then moves everything on.
fn Game.play_frame(edit self, show: fn(Int, [u8])) -> Signals {
  // allow(slow-guard): it only checks the pictures of up to 64 vehicles.
  signals = @board.start_frame(@driver.car, @traffic)
  var y = 0
  while @board.next_line() is some(line) {
    show(y, line)
    y += 1
  }

  // A rival that's hit races off, so the driver isn't stuck behind it.
  if signals.hit?.thing is some(:vehicle(place)) { @traffic[place].moved = top_speed }
  @driver.drive(signals)
  rivals.drive(edit @traffic)
  signals
}

// Gives `show` each line of each frame, and returns the last frame's signals.
fn race(side: Side, show: fn(Int, [u8])) -> Signals {
  var game = Game(side)
  loop {
    signals = game.play_frame(show)
    if signals.is_past_finish { return signals }
  }
}

fn main() -> u8 {
  [word] = Env.args() else return usage()
  side = Side.from_name(word) else return usage()
  palette = List.filled_by(256, ink => scenery.color(u8(ink)))
  var movie = Gif(screen_width, screen_height, palette)
  _ = race(side, (y, line) => {
    movie.add_line(line)
    if y == screen_height - 1 { movie.end_frame(frame_hundredths) }
  })

  io.write_stdout(movie.finish())
  0
}

fn usage() -> u8 { io.report(2, "usage: drive left|right > drive.gif") }
