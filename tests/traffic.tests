// How vehicles are drawn, and what they leave alone.
import random
import roadgen {
  Art, Board, Car, Course, Look, Picture, Section, Sign, Signals, Stretch, Vehicle, most_vehicles,
}
import sim
import tasks
import ./driving { drive, lines_of, sides_of }
import ./ray_caster { World }
import ./road_model { Road }
import ./samples {
  art, course_of, diamond, level, on_left, random_course, random_look, random_vehicle, rival,
  straight,
}

fn block(height: Int, ink: u8) -> Picture {
  Picture { width: 40, height, pixels: List.filled(40 * height, ink) }
}

const blocks = Art {
  ..art,
  pictures: [block(20, '#'), block(100, '#'), block(20, 'A'), block(20, 'B'), block(20, 'S')],
}

const low = Look { picture: 0 }
const tall = Look { picture: 1 }

// Draws a frame, and returns the first and last columns and then lines of its rectangle of '#'.
fn covered(edit board: Board, car: Car, vehicles: [Vehicle]) -> [Int; 4]? {
  _ = board.start_frame(car, vehicles)
  lines = lines_of(edit board)
  top = try lines.find_where(line => line.has('#'))
  bottom = try lines.find_last_where(line => line.has('#'))
  (left, right) = (try lines[top].find('#'), try lines[top].find_last('#'))
  for line in lines[top..=bottom] {
    for x, ink in line { expect (ink == '#') == (left <= x <= right) }
  }

  [left, right, top, bottom]
}

fn seen_from_start(course: Course, distance: Int, across: Int = 0) -> [Int; 4]? {
  var board = Board(course, blocks)
  covered(edit board, Car { distance: 0 }, [Vehicle { look: low, distance, across }])
}

expect most_vehicles == 64

test "a vehicle stands at its exact distance, just as a sign would" {
  expect seen_from_start(straight, 256, 100) == [200, 219, 147, 156]
  expect seen_from_start(straight, 160, 100) == [210, 233, 157, 168]

  signed = Stretch { ..level(400), signs: [Sign { segment: 4, across: 100, look: low }] }
  var board = Board(Course { stretches: [signed] }, blocks)
  expect covered(edit board, Car { distance: 0 }, []) == [200, 219, 147, 156]
}

test "a follower is drawn up to 191 behind, wherever the car is in its segment" {
  car = Car { distance: each(0, 21, 22, 63, 1000) }
  var board = Board(straight, blocks)
  seen = [150, 191, 192].map(behind => {
    covered(edit board, car, [Vehicle { look: tall, distance: car.distance - behind, across: 0 }])
  })

  expect seen[0] == [112, 207, 114, 223] and seen[1] == [81, 238, 120, 223] and seen[2] is none
}

test "a vehicle is drawn up to 12,288 ahead, wherever the car is in its segment" {
  (car, ahead) = (Car { distance: each(0, 1, 63) }, each(12_288, 12_289))
  var board = Board(straight, blocks)
  far = Vehicle { look: Look { ..tall, zoom: 1000 }, distance: car.distance + ahead, across: 0 }
  expect (covered(edit board, car, [far]) is none) == (ahead == 12_289)
}

test "a crest hides the part of a vehicle that falls below it" {
  hill = course_of([Section { segments: 4 }, Section { segments: 100, slope: -64, ease: 0 }])
  expect seen_from_start(hill, 416) == [152, 167, 151, 156]
  expect seen_from_start(hill, 544) == [154, 165, 155, 156]
  expect seen_from_start(hill, 800) is none
}

test "a vehicle on the other branch isn't drawn until it rejoins" {
  var board = Board(diamond, blocks)
  on_branch = Car { distance: 17_024, across: -230 }
  ahead = Vehicle { look: low, distance: 17_280, across: 100 }
  expect covered(edit board, on_branch, [ahead]) == [200, 219, 147, 156]
  expect covered(edit board, on_branch, [Vehicle { ..ahead, side: :right }]) is none

  rejoined = each(
    Vehicle { ..ahead, distance: 20_480, side: :right },
    Vehicle { ..ahead, stretch: 3, distance: 256 },
  )
  expect covered(edit board, Car { distance: 18_304, across: -230 }, [rejoined])
    == [200, 219, 147, 156]
}

test "a vehicle that comes off the other branch is drawn at once" {
  joining = Vehicle { ..rival(20_254, 90), side: :right }
  car = on_left(18_270, 20)
  expect drive(diamond, [car], [joining]).lines != drive(diamond, [car]).lines
}

test "an oncoming vehicle that turns into the other branch is no longer drawn" {
  leaving = Vehicle { ..rival(20_194, -90), side: :right }
  car = on_left(each(18_303, 18_304, 18_320))
  expect drive(diamond, [car], [leaving]).lines == drive(diamond, [car]).lines
}

test "at equal distance signs are in front, then the later vehicle, the earlier one and the car" {
  signed = Stretch {
    ..level(9),
    signs: [Sign { segment: 2, across: -30, look: Look { picture: 4 } }],
  }

  var board = Board(Course { stretches: [signed] }, blocks)
  earlier = Vehicle { look: Look { picture: 2 }, distance: 128, across: -10 }
  later = Vehicle { look: Look { picture: 3 }, distance: 128, across: -20 }
  _ = board.start_frame(Car { distance: 128, look: low }, [earlier, later])
  line = lines_of(edit board)[200]
  expect [145, 155, 165, 175].map(x => line[x]) == "SBA#".bytes

  _ = board.start_frame(Car { distance: 127, look: low }, [earlier, later])
  expect lines_of(edit board)[200][145] == '#'
}

test "the board remembers no vehicle" {
  var board = Board(straight, blocks)
  _ = board.start_frame(Car { distance: 0 }, [Vehicle { look: low, distance: 0, across: 0 }])
  expect covered(edit board, Car { distance: 0 }, []) is none
}

test "none of 64 vehicles is dropped" {
  var board = Board(straight, art)
  dots =
    List.filled_by(64, at => Vehicle { look: Look { picture: 0 }, distance: 0, across: at + 10 })
  _ = board.start_frame(Car { distance: 0, look: Look { picture: 0 } }, dots)
  expect lines_of(edit board)[208].count(ink => ink == '#') == 65
}

// Most are close to the car, and small enough to leave the others showing.
fn random_traffic(edit rng: random.Rng, road: Road, car: Car) -> List<Vehicle> {
  List.filled_by(rng.below(65), _ => {
    ahead = rng.below(12_800 >> rng.below(8)) - 200
    var vehicle = random_vehicle(edit rng, road.starts, car.distance + ahead)
    if rng.chance(0.95) { vehicle.look.zoom = rng.between(1, ahead + 300) }
    vehicle
  })
}

test "a frame with traffic is what a ray caster sees" (seed: u64) {
  var rng = random.new(seed)
  course = random_course(edit rng)
  var board = Board(course, art)
  distance = rng.between(-500, Road(course).length)
  look = if rng.chance(0.5) { random_look(edit rng) } else { none }
  middle = board.start_frame(Car { distance, across: rng.between(-400, 400) }).road_middle
  car = Car { distance, across: middle + rng.between(-100, 100), look }
  world = World(course, art, sides_of(board), distance)
  vehicles = random_traffic(edit rng, world.road, car)
  _ = board.start_frame(car, vehicles)
  expect world.first_difference(car, lines_of(edit board), vehicles) is none
}

test "a follower that's before the view's first segment stands on its own segment's ground" {
  sections = List.filled_by(9, at => Section {
    segments: 1,
    curve: 256 - at % 3 * 250,
    slope: 64 - at % 2 * 128,
    ease: 0,
  })

  car = Car { distance: each(256, 330, 400) }
  follower = Vehicle {
    look: Look { picture: 2, zoom: 500 },
    distance: car.distance - 180,
    across: 0,
  }

  var board = Board(course_of(sections), art)
  _ = board.start_frame(car, [follower])
  expect World(course_of(sections), art).first_difference(car, lines_of(edit board), [follower])
    is none
}

test "traffic never changes the ground, the route or the other signals" (seed: u64) {
  var rng = random.new(seed)
  course = random_course(edit rng)
  var busy = Board(course, blocks), quiet = Board(course, blocks)
  for _ in 0..3 {
    road = Road(course, sides_of(busy))
    car = Car { distance: rng.between(-500, road.length), across: rng.between(-300, 300) }
    var vehicles = random_traffic(edit rng, road, car)

    // No sign has this picture, so its ink is the only one that traffic may add.
    for edit vehicle in vehicles { vehicle.look.picture = 3 }
    expect Signals { ..busy.start_frame(car, vehicles), hit: none }
      == Signals { ..quiet.start_frame(car), hit: none }
    expect busy.legs() == quiet.legs()
    clean = lines_of(edit quiet)
    for y, line in lines_of(edit busy) {
      for x, ink in line { expect ink == 'B' or ink == clean[y][x] }
    }
  }
}

test "a 65th vehicle, or one whose picture is missing, is the caller's mistake" {
  unseen = Vehicle { look: low, stretch: 9, distance: 0, across: 0 }
  vehicles = each(List.filled(65, unseen), [Vehicle { ..unseen, look: Look { picture: 5 } }])
  sim.allow_panics(1)
  expect tasks.isolated(() => {
    var board = Board(straight, blocks)
    board.start_frame(Car { distance: 0 }, vehicles)
  }) fails tasks.StopReport { .. }
}
