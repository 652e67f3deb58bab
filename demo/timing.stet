// Times the board on the demo's course, with its signs, with full traffic too, and with neither.
import roadgen { Board, Car, Course, most_vehicles }
import ./coast
import ./rivals
import ./scenery

const runs = 20
const speed = 45

// The vehicles keep pace with the car, and are spread over all the road that it sees.
fn time(name: Str, course: Course, vehicle_count: Size = 0) {
  var board = Board(course, scenery.art())
  var best = forever, frames = 0, checksum = 0
  for _ in 0..runs {
    start = Clock.monotonic()
    var car = Car { distance: 0, look: scenery.car }
    var traffic = rivals.line_up(vehicle_count, 190, speed)
    (frames, checksum) = (0, 0)
    loop {
      // allow(slow-guard): it only checks the pictures of up to 64 vehicles.
      signals = board.start_frame(car, traffic)
      while board.next_line() is some(line) { checksum += line[frames % line.size] }
      frames += 1
      if signals.is_past_finish { break }
      car.distance += speed
      rivals.drive(edit traffic)
      car.across = signals.road_middle
    }

    best = min(best, Clock.monotonic() - start)
  }

  micros = F64(best.micros()) / F64(frames)
  Console.print("{name}: {micros.to_fixed(1)} us a frame ({frames} frames, checksum {checksum})")
}

fn main() {
  var course = coast.course()
  time("with signs", course)
  time("with signs and 64 vehicles", course, most_vehicles)
  for edit stretch in course.stretches { stretch.signs.clear() }
  time("without signs", course)
}
