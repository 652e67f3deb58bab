// Times the board on the demo's course, with its signs and without them.
import roadgen { Board, Car, Course }
import ./coast
import ./scenery

const runs = 20

fn time(name: Str, course: Course) {
  var board = Board(course, scenery.art())
  var best = forever, frames = 0, checksum = 0
  for _ in 0..runs {
    start = Clock.monotonic()
    var car = Car { distance: 0, look: scenery.car }
    (frames, checksum) = (0, 0)
    loop {
      signals = board.start_frame(car)
      while board.next_line() is some(line) { checksum += line[frames % line.size] }
      frames += 1
      if signals.is_past_finish { break }
      car.distance += 45
      car.across = signals.road_middle
    }

    best = min(best, Clock.monotonic() - start)
  }

  micros = F64(best.micros()) / F64(frames)
  Console.print("{name}: {micros.to_fixed(1)} us a frame ({frames} frames, checksum {checksum})")
}

fn main() {
  var course = coast.course()
  time("with signs", course)
  for edit stretch in course.stretches { stretch.signs.clear() }
  time("without signs", course)
}
