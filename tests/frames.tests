import random
import roadgen { Across, Art, Board, Car, Hit, Section, horizon_line }
import ./driving { drive, lines_of, route_of, sides_of }
import ./ray_caster { World }
import ./road_model { Road }
import ./samples { art, course_of, diamond_with, on_left, post, random_course, random_look }

test "a frame is 224 lines, and there are none between frames" {
  var board = Board(course_of([]), art)
  expect board.next_line() is none
  _ = board.start_frame(Car { distance: 0 })
  for _ in 0..224 { expect board.next_line() is some(line) and line.size == 320 }
  expect board.next_line() is none
}

test "the sky's inks share the lines above the horizon" {
  sky = List.filled_by(horizon_line, y => u8(y))
  var board = Board(course_of([]), Art { ..art, sky })
  _ = board.start_frame(Car { distance: 0 })
  expect lines_of(edit board)[..horizon_line].map(line => line[0]) == sky
}

test "a frame is what a ray caster sees" (seed: u64) {
  var rng = random.new(seed)
  course = random_course(edit rng)
  var board = Board(course, art)
  distance = rng.between(-500, Road(course).length)
  look = if rng.chance(0.5) { random_look(edit rng) } else { none }
  car = Car { distance, across: rng.between(-400, 400), look }
  _ = board.start_frame(car)
  world = World(course, art, sides_of(board), distance)
  expect world.first_difference(car, lines_of(edit board)) is none
}

test "nothing is left over from an earlier frame, even one that was cut short" (
  seed: u64,
  lines_taken: u8,
) {
  var rng = random.new(seed)
  course = random_course(edit rng)
  var used = Board(course, art), fresh = Board(course, art)
  distance = rng.below(8000)
  _ = used.start_frame(Car { distance: rng.between(0, distance) })
  for _ in 0..lines_taken { _ = used.next_line() }

  _ = used.start_frame(Car { distance })
  _ = fresh.start_frame(Car { distance })
  expect lines_of(edit used) == lines_of(edit fresh)
}

test "drawing over a line changes no other line" {
  var board = Board(course_of([]), art)
  _ = board.start_frame(Car { distance: 0 })
  clean = lines_of(edit board)

  _ = board.start_frame(Car { distance: 0 })
  for expected in clean {
    edit line = board.next_line() else panic("the frame ended early")
    expect line == expected
    line.fill('!')
  }
}

test "a board that's copied in mid-frame finishes that frame, and then goes its own way" {
  (course, car) = (diamond_with(post(5)), Car { distance: 350, moved: 90 })
  var original = Board(course, art)
  _ = original.start_frame(car)
  for _ in 0..100 { _ = original.next_line() }
  var copied = copy original

  _ = original.start_frame(Car { distance: 4736, across: 230 })
  expect route_of(original) == [0, 2, 3] and original.hits() == []
  expect lines_of(edit copied) == drive(course, [car]).lines[100..]
  expect route_of(copied) == [0]
  expect copied.hits() == [Hit { thing: :sign(0, 0), ahead: -30, right: 0 }]

  _ = copied.start_frame(on_left(4736))
  expect route_of(copied) == [0, 1, 3] and route_of(original) == [0, 2, 3]
}

test "the car may be anywhere" (distance: Int, across: Across) {
  var board = Board(course_of([Section { segments: 300, curve: 256, slope: -64 }]), art)
  _ = board.start_frame(Car { distance, across })
  expect lines_of(edit board).size == 224
}
