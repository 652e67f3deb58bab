// Runs the board at the ends of all of its ranges, where an accumulator would overflow.
import roadgen {
  Art, Band, Board, Car, Course, Ending, Fork, Look, Paint, Picture, Section, Sign, Stretch, Strip,
  Vehicle, car_line, junction_segments, most_vehicles, screen_height, segment_length,
}

const far = 1 << 28
const most = 0xffff

const road = Paint { surface: :road, light: 'r', dark: 'r' }
const grass = Paint { surface: :rough, light: 'g', dark: 'g' }

fn art(band_count: Size, band_width: u16) -> Art {
  Art {
    strip: Strip {
      bands: List.filled(band_count, Band { width: band_width, paint: road }),
      verge: grass,
    },
    sky: ['s'],
    pictures: [
      Picture { width: most, height: 16, pixels: List.filled(most * 16, u8('#')) },
      Picture { width: 16, height: most, pixels: List.filled(most * 16, u8('#')) },
    ],
  }
}

fn extreme_signs(segments: Size) -> List<Sign> {
  var signs = List<Sign>()
  for segment in 0..segments {
    for across in [-far, 0, far] {
      for zoom in [1, 100, most] {
        look = Look { picture: u16(segment % 2), zoom, is_mirrored: segment % 3 == 0 }
        signs.push(Sign { segment, across, look })
      }
    }
  }

  signs
}

// A full list, from just in front of the camera on. Each is given from the first stretch.
fn extreme_traffic(distance: Int) -> List<Vehicle> {
  List.filled_by(most_vehicles, at => Vehicle {
    look: Look { picture: u16(at % 2), zoom: [1, 100, most][at / 3 % 3] },
    distance: distance - 191 + at * 198,
    side: if at % 4 < 2 { :left } else { :right },
    across: [-far, 0, far][at % 3],
    solid_half_width: 4096,
    length: 1024,
    moved: if at % 2 == 0 { 4096 } else { -4096 },
  })
}

// Draws a frame, and returns the ink under the middle of the car.
fn ink_under(edit board: Board, car: Car, vehicles: [Vehicle] = []) -> u8 {
  // allow(slow-guard): it only checks the pictures of up to 64 vehicles.
  _ = board.start_frame(car, vehicles)
  var found = u8(0)
  for y in 0..screen_height {
    line = board.next_line() else panic("the frame ended early")
    if y == car_line { found = line[160] }
  }

  found
}

// Every stretch forks as widely as it can, up to the last one that a course can reach.
fn forks_and_then(take last: Stretch) -> Course {
  var stretches = List.filled_by(most, at => {
    ending: Ending = :forks(Fork { left: u16(at + 1), right: u16(at + 1), spread: 4000 })
    Stretch { sections: [], ending }
  })

  stretches.push(last)
  Course { stretches }
}

// The last stretch has the wildest road and signs.
fn most_forks() {
  sections = List.filled_by(40, at => Section {
    segments: u16(1 + at % 9),
    curve: 256,
    slope: if at % 2 == 0 { 64 } else { -63 },
    ease: 0,
  })

  var board = Board(forks_and_then(Stretch { sections, signs: extreme_signs(150) }), art(1, 100))
  last = most * junction_segments * segment_length
  signals = board.start_frame(Car { distance: last, across: -far })
  check(signals.stretch == most and signals.road_middle == -most * 4000, "every fork went left")
  for distance in last - 20_000..last + 12_000 by 997 {
    for across in [-far, signals.road_middle, far] {
      _ = ink_under(edit board, Car { distance, across })
    }
  }

  for distance in [Int.min_value(), Int.max_value()] {
    check(ink_under(edit board, Car { distance, across: far }) == 'g', "the car is on the grass")
  }
}

// One frame takes every fork, with the car as far from the wanted side as it can be.
fn most_wishes() {
  var board = Board(forks_and_then(Stretch { sections: [] }), art(1, 100))
  car = Car { distance: Int.max_value(), across: -far, wanted_side: :right }
  check(board.start_frame(car).road_middle == most * 4000, "every fork went right")
  check(ink_under(edit board, car) == 'g', "the car is left on the grass")
}

// Every vehicle goes through every fork to get to the car.
fn most_traffic() {
  hill = Stretch { sections: [Section { segments: 200, curve: 256, slope: -64, ease: 0 }] }
  var board = Board(forks_and_then(hill), art(1, 100))
  distance = most * junction_segments * segment_length + 256
  middle = board.start_frame(Car { distance, across: -far }).road_middle
  for across in [-far, middle, far] {
    car = Car { distance, across, length: 1024, moved: 4096 }
    _ = ink_under(edit board, car, extreme_traffic(distance))

    // allow(slow-guard): it only checks the pictures of up to 64 vehicles.
    thing = board.start_frame(car, extreme_traffic(distance)).hit?.thing

    // Vehicle 4 is the first on the middle of the road that overlaps the car from the start.
    check(
      if across == middle { thing == :vehicle(4) } else { thing is none },
      "only a car on the road is hit",
    )
  }

  for from in [Int.min_value() + 191, Int.max_value() - 12_283] {
    for to in [Int.min_value(), Int.max_value()] {
      for moved in [-4096, 4096] {
        _ = ink_under(edit board, Car { distance: to, length: 1024, moved }, extreme_traffic(from))
      }
    }
  }
}

// Every vehicle keeps right through all the forks that the car took to the left, and crosses the
// last join at the greatest speed. Half are arriving, and half are leaving.
fn most_joins() {
  var board = Board(forks_and_then(Stretch { sections: [] }), art(1, 100))
  join = most * junction_segments * segment_length
  middle = board.start_frame(Car { distance: join, across: -far }).road_middle
  vehicles = List.filled_by(most_vehicles, at => Vehicle {
    look: Look { picture: 0 },
    distance: join + if at % 2 == 0 { 4095 } else { -4096 },
    side: :right,
    across: 0,
    moved: if at % 2 == 0 { 4096 } else { -4096 },
  })

  _ = ink_under(edit board, Car { distance: join, across: middle }, vehicles)
  check(board.hits().size == most_vehicles, "a car at the join is hit by them all")
  _ = ink_under(edit board, Car { distance: join - 1, across: middle }, vehicles)
  check(board.hits().is_empty(), "a car that's short of it is hit by none")
}

// The car sweeps over all of these in one frame.
fn most_solid_signs() {
  signs = List.filled_by(81_000, at => Sign {
    segment: 80 - at % 81,
    across: 0,
    look: Look { picture: 0 },
    solid_half_width: 4096,
  })

  var board = Board(
    Course { stretches: [Stretch { sections: [Section { segments: 81 }], signs }] },
    art(1, 100),
  )
  hit = board.start_frame(Car { distance: 4096, length: 1024, moved: 4096 }).hit
  check(hit?.thing == :sign(0, 64), "the first sign that the car began on is hit")

  // The 17 segments that the car began on tie, and it then meets one segment after another.
  hits = board.hits()
  check(hits.size == 81_000 and hits.last()?.thing == :sign(0, 80_919), "every sign is hit")
  check(hits[16_999..].map(later => later.ahead).is_sorted(), "they're hit in order")
}

fn longest_road() {
  sections = List.filled(100, Section { segments: most, curve: -256, slope: 64, ease: most })
  var board = Board(Course { stretches: [Stretch { sections }] }, art(1, 100))
  car = Car { distance: 100 * most * segment_length - 1 }
  check(ink_under(edit board, car) == 'r' and board.start_frame(car).slope == 64, "the climb lasts")
}

fn widest_strip() {
  var board = Board(Course { stretches: [Stretch { sections: [] }] }, art(8_000_000, most))
  check(not board.start_frame(Car { distance: 0, across: far }).is_off_road(), "it's all road")
  check(ink_under(edit board, Car { distance: 0, across: far }) == 'r', "it's drawn as road")
}

// The road goes as far left as it can and bends further, while the car goes as far right.
fn farthest_from_road() {
  bend = Stretch { sections: [Section { segments: 200, curve: -256, ease: 0 }] }
  var board = Board(forks_and_then(bend), art(20_000, most))
  distance = most * junction_segments * segment_length
  _ = board.start_frame(Car { distance, across: -far })
  check(not board.start_frame(Car { distance, across: far }).is_off_road(), "the road reaches it")
  while board.next_line() is some(line) { check(not line.has('g'), "the verge is out of sight") }
}

fn check(holds: Bool, what: Str) {
  if not holds { panic("expected that {what}") }
}

fn main() {
  most_forks()
  most_wishes()
  most_traffic()
  most_joins()
  most_solid_signs()
  longest_road()
  widest_strip()
  farthest_from_road()
}
