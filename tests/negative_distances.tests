// A vehicle with a negative distance is the same vehicle as one that's given from an earlier
// stretch, both in the picture and in the hits.
import random
import roadgen { Board, Car, Course, Hit, Side, Vehicle }
import ./driving { drive, lines_of }
import ./samples { art, diamond, level, on_left, random_course, rival }

test "an oncoming vehicle is still drawn and hit once it's past the start of its stretch" {
  course = Course { stretches: [level(10, :goes_to(1)), level(100)] }
  car = Car { distance: 670, moved: 10 }
  frame = drive(course, [car], [Vehicle { ..rival(-30, -90), stretch: 1 }])
  expect frame.hits == [Hit { thing: :vehicle(0), ahead: -60, right: 0 }]
  expect frame.lines == drive(course, [car], [rival(610, -90)]).lines
  expect frame.lines != drive(course, [car]).lines
}

test "a negative distance goes back along the route, and onto the road that it took" {
  car = Car { distance: 16_900, across: 230 }
  (stretch, distance) = each((u16(2), -130), (3, -3330))
  frame = drive(diamond, [car], [Vehicle { ..rival(distance, -90), stretch }])
  expect frame.hits == [Hit { thing: :vehicle(0), ahead: -6, right: 0 }]
  expect frame.lines == drive(diamond, [car], [Vehicle { ..rival(16_894), side: :right }]).lines
  expect frame.lines != drive(diamond, [car]).lines
}

test "a negative distance on a stretch outside the route never counts" {
  car = Car { distance: 16_900, across: 230 }
  oncoming = Vehicle { ..rival(-130, each(-90, -4096)), stretch: 1, side: each(Side.all) }
  frame = drive(diamond, [car], [oncoming])
  expect frame.hits == [] and frame.lines == drive(diamond, [car]).lines
}

test "a vehicle that leaves by the other branch is hit at its distance 0, but not at -1" {
  leaving = Vehicle { ..rival(0, -3300), stretch: 2 }
  expect drive(diamond, [on_left(18_320)], [leaving]).hits
    == [Hit { thing: :vehicle(0), ahead: -3216, right: 0 }]
  expect drive(diamond, [on_left(18_320)], [Vehicle { ..leaving, distance: -1 }]).hits == []
}

test "a vehicle on the route is drawn and hit the same from whichever later stretch it's given" (
  seed: u64,
) {
  var rng = random.new(seed)
  course = random_course(edit rng)
  side = if rng.chance(0.5) { Side.left } else { Side.right }
  var board = Board(course, art)
  _ = board.start_frame(Car { distance: 1 << 30, wanted_side: side })

  distance = rng.between(-500, board.legs()[board.legs().size - 1].start * 64)
  car = Car { distance, across: board.start_frame(Car { distance }).road_middle }
  oncoming = Vehicle { ..rival(distance - 20, -90), side }
  _ = board.start_frame(car, [oncoming])
  (hits, lines) = (copy board.hits(), lines_of(edit board))

  // It may not be the first hit, since the car can be standing on one of the course's signs.
  expect hits.any(hit => hit.thing == :vehicle(0) and hit.ahead == -20)
  for leg in copy board.legs() {
    if leg.start * 64 <= oncoming.distance { continue }
    given = Vehicle {
      ..oncoming,
      stretch: leg.stretch,
      distance: oncoming.distance - leg.start * 64,
      side: if rng.chance(0.5) { :left } else { :right },
    }

    _ = board.start_frame(car, [given])
    expect board.hits() == hits and lines_of(edit board) == lines
  }
}
