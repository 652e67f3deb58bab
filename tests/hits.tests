// What the car hits. slow_motion.tests compares random frames with a model.
import random
import roadgen { Board, Car, Course, Hit, Move, Side, Sign, Stretch, Vehicle }
import ./driving { Frame, drive, lines_of, route_of }
import ./samples {
  art, diamond, diamond_with, fork_to, level, on_left, post, random_amount, rival, straight,
  wide_road,
}

const two_posts = Course { stretches: [Stretch { ..level(400), signs: [post(12), post(10, 41)] }] }

fn hits_on(course: Course, car: Car, vehicles: [Vehicle] = []) -> List<Hit> {
  drive(course, [car], vehicles).hits
}

fn sign_hit(stretch: u16, place: Size, ahead: Int, right: Int = 0) -> Hit {
  Hit { thing: :sign(stretch, place), ahead, right }
}

fn vehicle_hit(place: Size, ahead: Int, right: Int = 0) -> Hit {
  Hit { thing: :vehicle(place), ahead, right }
}

// What counts as a touch.

test "the car hits a vehicle if their lengths overlap or meet at any moment of the move" {
  car = Car { distance: 1000, length: 60, moved: 100 }
  expect hits_on(straight, car, [rival(950, 100, 20)]) == []
  expect hits_on(straight, car, [rival(950, 30, 20)]) == [vehicle_hit(0, -50)]
  expect hits_on(straight, car, [rival(1060, 100, 20)]) == [vehicle_hit(0, 60)]
  expect hits_on(straight, car, [rival(1061, 100, 20)]) == []
}

test "middles have to be less than both half-widths apart, and a half-width of 0 isn't solid" {
  side = each(-1, 1)
  expect hits_on(straight, Car { distance: 0, across: 63 * side }, [rival(0)])
    == [vehicle_hit(0, 0, -63 * side)]
  expect hits_on(straight, Car { distance: 0, across: 64 * side }, [rival(0)]) == []
  expect hits_on(straight, Car { distance: 0 }, [Vehicle { ..rival(0), solid_half_width: 0 }]) == []
}

test "the car hits the first sign in its way, which is named by its place as given" {
  expect hits_on(two_posts, Car { distance: 1000, moved: 400 })
    == [sign_hit(0, 1, -360, 41), sign_hit(0, 0, -232)]
  expect hits_on(two_posts, Car { distance: 1000, across: -1, moved: 400 })
    == [sign_hit(0, 0, -232, 1)]
  expect hits_on(two_posts, Car { distance: 600, moved: -400 })
    == [sign_hit(0, 0, 168), sign_hit(0, 1, 40, 41)]
  expect hits_on(two_posts, Car { distance: 1000 }) == []
}

test "at the greatest speeds, a touch at the very start of the move is still a hit" {
  forward = Car { distance: 0, moved: 4096 }
  expect hits_on(straight, forward, [rival(-9216, -4096, 1024)]) == [vehicle_hit(0, -9216)]
  expect hits_on(straight, forward, [rival(-9217, -4096, 1024)]) == []

  backward = Car { distance: 0, moved: -4096, length: 1024 }
  expect hits_on(straight, backward, [rival(9216, 4096)]) == [vehicle_hit(0, 9216)]
  expect hits_on(straight, backward, [rival(9217, 4096)]) == []
}

test "a car never drives through a sign or a vehicle unreported, at any speed" (
  speed: Move,
  start: u8,
) {
  if speed == 0 { return }

  is_sign = each(true, false)
  var board = Board(if is_sign { two_posts } else { straight }, art)
  vehicles: List<Vehicle> = if is_sign { [] } else { [rival(768)] }
  var distance = 768 - speed.sign() * start, reports = 0
  while (768 - distance) * speed >= 0 {
    distance += speed
    if board.start_frame(Car { distance, moved: speed, across: -1 }, vehicles).hit is not none {
      reports += 1
    }
  }

  // A frame that ends exactly on it shares that moment with the next frame.
  expect reports == if start > 0 and Int(start) % speed == 0 { 2 } else { 1 }
}

test "a sideways move isn't followed, so a fast car on a widening road can hit a sign on the grass" {
  var course = diamond_with(Sign { ..post(32, -160), road: :left })
  course.stretches[0].ending = fork_to(1, 2, spread: 1000)
  car = Car { distance: 2400, across: -394, moved: 400 }
  Frame { signals, hits, .. } = drive(course, [car], art: wide_road)
  expect signals.road_middle == -394
    and signals.left_wheel == :road
    and signals.right_wheel == :road
  expect hits == [sign_hit(0, 0, -352, -39)]
  expect hits_on(course, Car { ..car, moved: 90 }) == []
}

// The order of the hits.

test "the earliest touch wins however close it is, and a tie goes to the earlier place" {
  // These are touched 8,191 / 8,192 and 8,190 / 8,191 of the way through the move.
  car = Car { distance: 0, moved: 4096 }
  expect hits_on(straight, car, [rival(-1, -4096), rival(-1, -4095)])
    == [vehicle_hit(1, -1), vehicle_hit(0, -1)]

  // Both of these are touched halfway.
  expect hits_on(straight, car, [rival(-2048), rival(-4096, -4096)])
    == [vehicle_hit(0, -2048), vehicle_hit(1, -4096)]
  expect hits_on(straight, car, [rival(-4096, -4096), rival(-2048)])
    == [vehicle_hit(0, -4096), vehicle_hit(1, -2048)]
}

test "a vehicle that's touched earlier beats a sign, and one that ties doesn't" {
  car = Car { distance: 700, moved: 100 }
  expect hits_on(two_posts, car, [Vehicle { ..rival(300, -500), across: -5 }])
    == [vehicle_hit(0, -400, -5), sign_hit(0, 1, -60, 41)]
  expect hits_on(two_posts, car, [Vehicle { ..rival(400, -400), across: -5 }])
    == [sign_hit(0, 1, -60, 41), vehicle_hit(0, -300, -5)]
}

test "among signs that tie, the earlier stretch wins, and then the earlier place" {
  not_solid = Sign { ..post(8), solid_half_width: 0 }
  course = Course {
    stretches: [
      Stretch { ..level(10, :goes_to(1)), signs: [not_solid, post(9), post(8)] },
      Stretch { ..level(10), signs: [post(0)] },
    ],
  }

  expect hits_on(course, Car { distance: 500, length: 200 })
    == [sign_hit(0, 1, 76), sign_hit(0, 2, 12), sign_hit(1, 0, 140)]
  expect hits_on(course, Car { distance: 577, length: 63 }) == [sign_hit(1, 0, 63)]
}

test "two signs that are passed in one frame are both hit, in the order that the car met them" {
  course = Course { stretches: [Stretch { ..level(400), signs: [post(10), post(11)] }] }
  expect hits_on(course, Car { distance: 720, moved: 90 })
    == [sign_hit(0, 0, -80), sign_hit(0, 1, -16)]
  expect hits_on(course, Car { distance: 630, moved: -90 })
    == [sign_hit(0, 1, 74), sign_hit(0, 0, 10)]
  expect hits_on(course, Car { distance: 810, moved: 90 }) == []
}

// The list has every touch of the last frame.

test "a car that's rubbing a rival still hears of the tree that it drives through" {
  course = Course { stretches: [Stretch { ..level(400), signs: [post(10)] }] }
  car = Car { distance: 690, length: 20, moved: 90 }
  alongside = Vehicle { ..rival(690, 90, 20), across: 60 }
  expect hits_on(course, car, [alongside]) == [vehicle_hit(0, 0, 60), sign_hit(0, 0, -50)]
}

test "no hit is dropped when the car touches every sign and 64 vehicles" {
  signs = List.filled_by(600, at => post(at * 7 % 60))
  vehicles = List.filled(64, rival(4000))
  course = Course { stretches: [Stretch { ..level(400), signs }] }
  met = List.filled_by(600, at => sign_hit(0, at, at * 7 % 60 * 64 - 4000))
  expect hits_on(course, Car { distance: 4000, moved: 4000 }, vehicles)
    == met.sorted_by(hit => hit.ahead) + List.filled_by(64, at => vehicle_hit(at, 0))
}

test "the hits are those of the last frame that was started, and asking changes nothing" {
  var board = Board(two_posts, art), unasked = Board(two_posts, art)
  expect board.hits() == []

  car = Car { distance: 800, moved: 400 }
  both = [sign_hit(0, 1, -160, 41), sign_hit(0, 0, -32)]
  expect board.start_frame(car) == unasked.start_frame(car) and board.hits() == both
  expect board.next_line() == unasked.next_line() and board.hits() == both
  expect lines_of(edit board) == lines_of(edit unasked) and board.hits() == both

  _ = board.start_frame(Car { distance: 900, moved: 100 })
  expect board.hits() == []
}

// Just before a fork is taken.

test "a fast vehicle in the car's lane is hit just before the fork is taken, as it is just after" {
  expect hits_on(diamond, on_left(4735, 90), [rival(5535, 900)]) == [vehicle_hit(0, 800)]
  expect hits_on(diamond, on_left(4736, 90), [rival(5535, 900)]) == [vehicle_hit(0, 799)]
}

test "a long car misses a sign on the grass just before the fork is taken, as it does just after" {
  course = diamond_with(Sign { ..post(89, 160), road: :left, solid_half_width: 30 })
  expect hits_on(course, Car { ..on_left(each(4735, 4736)), length: 1024 }) == []
}

test "a sign midway between a fork's roads is only in a long car's way until the fork is taken" {
  course = diamond_with(Sign { ..post(89), solid_half_width: 30 })
  expect hits_on(course, Car { distance: 4735, length: 1024 }) == [sign_hit(0, 0, 961)]
  expect hits_on(course, Car { distance: 4736, length: 1024 }) == []
}

test "what's on one road is hit just the same before and after the fork is taken that way" (
  seed: u64,
) {
  var rng = random.new(seed)
  (side, spread) = (each(Side.all), rng.between(0, 4000))
  signs = List.filled_by(100, _ => Sign {
    ..post(rng.between(10, 265), rng.between(-200, 200)),
    road: side,
  })

  start = Stretch { ..level(10, fork_to(1, 2, spread)), signs }
  course = Course { stretches: [start, level(20), level(50)] }
  var open = Board(course, art), taken = Board(course, art)
  _ = taken.start_frame(Car { distance: 4736, wanted_side: side })

  distance = 4735 - random_amount(edit rng, 4096).abs()
  car = Car {
    distance,
    across: taken.start_frame(Car { distance }).road_middle,
    length: random_amount(edit rng, 1024).abs(),
    moved: random_amount(edit rng, 4096),
  }

  vehicles = List.filled_by(64, _ => {
    moving = rival(distance + random_amount(edit rng, 9216), random_amount(edit rng, 4096))
    Vehicle { ..moving, side, across: rng.between(-100, 100) }
  })

  expect open.start_frame(car, vehicles).hit == taken.start_frame(car, vehicles).hit
  expect open.hits() == taken.hits() and open.legs().size == 1
}

// The way that wasn't taken.

test "in a junction the car can hit a vehicle on the road that it didn't take" {
  var board = Board(diamond, art)
  car = Car { distance: 4736, across: -230 }
  on_right = Vehicle { ..rival(4736), side: :right }
  expect board.start_frame(car, [rival(4736)]).hit == vehicle_hit(0, 0)
  expect board.start_frame(car, [on_right]).hit is none
  expect board.start_frame(Car { ..car, across: 230 }, [on_right]).hit == vehicle_hit(0, 0)
  expect route_of(board) == [0, 1, 3]
}

test "a vehicle on the other branch isn't hit" {
  car = Car { distance: 17_024, across: -230 }
  expect hits_on(diamond, car, [rival(17_024)]) == [vehicle_hit(0, 0)]
  expect hits_on(diamond, car, [Vehicle { ..rival(17_024), side: :right }]) == []
}

test "a vehicle that leaves the end of the road that wasn't taken isn't hit there in that frame" {
  cars = [on_left(4736), Car { distance: 17_020, across: 36_878 }]
  on_right = Vehicle { ..rival(17_023, 90), side: :right }
  expect drive(diamond, cars, [on_right]).hits == [vehicle_hit(0, 3, 18)]
  expect drive(diamond, cars, [Vehicle { ..on_right, distance: 17_024 }]).hits == []
}

// Where branches rejoin.

test "a vehicle that comes off the other branch is only hit from the join on" {
  joining = Vehicle { ..rival(20_254, 90), side: :right }
  expect hits_on(diamond, on_left(18_270, 20), [joining]) == []
  expect hits_on(diamond, on_left(18_303), [joining]) == []
  expect hits_on(diamond, on_left(18_304), [joining]) == [vehicle_hit(0, 30)]
}

test "a vehicle that's given from past the join came along the route" {
  ahead = Vehicle { ..rival(30, 90), stretch: 3, side: each(Side.all) }
  expect hits_on(diamond, on_left(18_270, 20), [ahead]) == [vehicle_hit(0, 64)]
}

test "an oncoming vehicle that turns into the other branch is hit up to the join" {
  leaving = Vehicle { ..rival(20_194, -90), side: :right }
  expect hits_on(diamond, on_left(18_320), [leaving]) == [vehicle_hit(0, -46)]
  expect hits_on(diamond, on_left(18_304), [leaving]) == [vehicle_hit(0, -30)]
  expect hits_on(diamond, on_left(18_303), [leaving]) == []
}

test "the other road of a junction is another branch, even if it leads straight to the join" {
  (left, join) = each((u16(1), 17_664), (2, 17_024))
  course = Course { stretches: [level(10, fork_to(left, 2)), level(10, :goes_to(2)), level(100)] }
  joining = Vehicle { ..rival(17_054, 90), side: :right }
  expect hits_on(course, on_left(join - 1), [joining]) == []
  expect hits_on(course, on_left(join), [joining]) == [vehicle_hit(0, 30)]

  leaving = Vehicle { ..rival(16_994, -90), side: :right }
  expect hits_on(course, on_left(join - 1), [leaving]) == []
  expect hits_on(course, on_left(join), [leaving]) == [vehicle_hit(0, -30)]
}

test "a vehicle that joins beside the car is first touched as it gets to the join" {
  car = Car { ..on_left(18_340, 90), length: 20 }
  joining = Vehicle { ..rival(20_254, 90, 20), side: :right }

  // That's two thirds of the way through the move, and the car meets these just before and after.
  expect hits_on(diamond, car, [joining, rival(18_331), rival(18_329)])
    == [vehicle_hit(2, -11), vehicle_hit(0, -6), vehicle_hit(1, -9)]
}
