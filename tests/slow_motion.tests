// A slow, plain model of hits, which calls none of the board's code. It replays the frame's move in
// small steps, against every sign of the course and every vehicle.
import random
import roadgen { Board, Car, Course, Hit, Side, Thing, Vehicle }
import ./driving { sides_of }
import ./road_model { Entry, Road, margin }
import ./samples { art, random_amount, random_course, random_vehicle, segments_of }

data Block {
  thing: Thing,
  distance: Int,
  across: Int,
  half_width: Int,
  length: Int = 0,
  moved: Int = 0,
  join: Int? = none,  // It can only be touched at this distance or past it.
}

// Hits take the roads of an open fork as running straight on from the end of the widening.
fn straightened(take road: Road) -> Road {
  last = road.starts.keys()[road.starts.size - 1]
  stretch = road.course.stretches[last]
  if stretch.ending is not :forks(_) { return road }

  end = margin + road.starts[last] / 64 + segments_of(stretch)
  widened = road.pieces[end - 192].near
  for edit piece in road.pieces[end - 192..end] { (piece.near, piece.far) = (widened, widened) }
  road
}

// A way out of a stretch. A fork has two, even if they lead to the same one.
data Link { stretch: Int, side: Side? }

fn link_from(road: Road, stretch: Int, side: Side?) -> Link {
  Link {
    stretch,
    side: if road.course.stretches[stretch].ending is :forks(_) { side } else { none },
  }
}

// Those that the route takes.
fn links_of(road: Road) -> Set<Link> {
  var links = Set<Link>(), forks_passed = 0
  for stretch, _ in road.starts {
    link = link_from(road, stretch, road.sides.get(forks_passed))
    if link.side is not none { forks_passed += 1 }
    links.add(link)
  }

  links
}

// Where a vehicle comes onto the route by a link that the route doesn't take.
fn joins_of(road: Road, vehicle: Vehicle) -> List<Entry> {
  (way, links) = (road.way_of(vehicle), links_of(road))
  var joins = List<Entry>()
  for at in 1..way.size {
    link = link_from(road, way[at - 1].stretch, vehicle.side)
    if road.starts.has(way[at].stretch) and not links.has(link) { joins.push(way[at]) }
  }

  joins
}

// They're in the order that settles a tie.
fn blocks_of(road: Road, vehicles: [Vehicle]) -> List<Block> {
  var blocks = List<Block>()
  for index, stretch in road.course.stretches {
    for place, sign in stretch.signs {
      (distance, across) = road.position_of_sign(index, sign) else continue
      thing: Thing = :sign(u16(index), place)
      blocks.push(Block { thing, distance, across, half_width: sign.solid_half_width })
    }
  }

  for place, vehicle in vehicles {
    if block_of(road, vehicle, place) is some(block) { blocks.push(block) }
  }

  blocks
}

fn block_of(road: Road, vehicle: Vehicle, place: Size) -> Block? {
  Vehicle { distance: now, solid_half_width: half_width, length, moved, .. } = vehicle
  if now < 0 and not road.starts.has(vehicle.stretch) { return none }

  crossed = joins_of(road, vehicle)
    .first_where(entry => (now >= entry.distance) != (now - moved >= entry.distance))

  // Had it kept to the route, it would be just as far from the join.
  on_route = crossed.map(entry => Vehicle {
    ..vehicle,
    stretch: entry.stretch,
    distance: now - entry.distance,
  })

  (distance, across) = try road.position_of(on_route else vehicle)
  join = crossed.map(entry => road.starts[entry.stretch])
  Block { thing: :vehicle(place), distance, across, half_width, length, moved, join }
}

// A touch can only begin as the gap between the two closes, or as the block reaches its join. So
// this replays the move once for each, in steps of one unit.
fn time_of_touch(car: Car, block: Block) -> F64? {
  if block.half_width == 0 { return none }
  if (block.across - car.across).abs() >= block.half_width + car.half_width { return none }

  [block.moved - car.moved, block.moved]
    .filter_map(units => replay(car, block, max(units.abs(), 1)))
    .min()
}

fn replay(car: Car, block: Block, steps: Int) -> F64? {
  for step in 0..=steps {
    car_tail = (car.distance - car.moved) * steps + car.moved * step
    tail = (block.distance - block.moved) * steps + block.moved * step
    if block.join is some(join) and tail < join * steps { continue }
    if max(tail, car_tail) <= min(tail + block.length * steps, car_tail + car.length * steps) {
      return F64(step) / F64(steps)
    }
  }

  none
}

// The sort is stable, so things that tie stay in the order of the blocks.
fn replayed_hits(road: Road, car: Car, vehicles: [Vehicle]) -> List<Hit> {
  touches = blocks_of(straightened(road), vehicles).filter_map(block => {
    (ahead, right) = (block.distance - car.distance, block.across - car.across)
    (try time_of_touch(car, block), Hit { thing: block.thing, ahead, right })
  })

  touches.sorted_by(touch => touch.0).map(touch => touch.1)
}

// The rest are the tests, which compare the board with the model.

fn expect_replayed(edit board: Board, road: Road, car: Car, vehicles: [Vehicle]) {
  expected = replayed_hits(road, car, vehicles)
  expect board.start_frame(car, vehicles).hit == expected.first()
  expect board.hits() == expected
}

fn random_car(edit rng: random.Rng, distance: Int, across: Int) -> Car {
  Car {
    distance,
    across,
    half_width: rng.between(1, 160 >> rng.below(3)),
    length: random_amount(edit rng, 1024).abs(),
    moved: random_amount(edit rng, 4096),
  }
}

test "the hits are all the touches that a replay in slow motion shows, in order" (seed: u64) {
  var rng = random.new(seed)
  course = random_course(edit rng)
  var board = Board(course, art)
  length = Road(course).length
  for frame in 0..12 {
    distance = rng.between(-500, length * frame / 8)
    middle = board.start_frame(Car { distance, across: rng.between(-400, 400) }).road_middle
    across = middle + rng.between(-400, 400)
    car = random_car(edit rng, distance, across)
    road = Road(course, sides_of(board), distance)
    vehicles = List.filled_by(rng.below(65 >> rng.below(4)), _ => {
      ahead = random_amount(edit rng, 10_240)
      random_vehicle(edit rng, road.starts, distance + ahead)
    })

    expect_replayed(edit board, road, car, vehicles)
  }
}

// The branches may be empty, shorter than a move, or the very same stretch.
test "the hits are as in slow motion wherever one stretch leads to another" (seed: u64) {
  var rng = random.new(seed)
  course = random_course(edit rng)
  var board = Board(course, art)
  _ = board.start_frame(Car { distance: 1 << 30, across: rng.between(-400, 400) })
  last_start = board.legs()[board.legs().size - 1].start * 64
  road = Road(course, sides_of(board), last_start + 1024)
  for leg in copy board.legs() {
    distance = leg.start * 64 + random_amount(edit rng, 1024)
    across = leg.middle + rng.between(-100, 100)
    car = random_car(edit rng, distance, across)
    vehicles = List.filled_by(64, _ => {
      var vehicle = random_vehicle(edit rng, road.starts, distance)
      if rng.choice(road.way_of(vehicle)) is some(entry) {
        vehicle.distance = entry.distance + random_amount(edit rng, vehicle.moved.abs() + 1)
      }

      vehicle
    })

    expect_replayed(edit board, road, car, vehicles)
  }
}

test "the hits are as in slow motion just before each fork is taken" (seed: u64) {
  var rng = random.new(seed)
  course = random_course(edit rng)
  var board = Board(course, art)
  _ = board.start_frame(Car { distance: 0 })
  while board.legs().last() is some(leg) and course.stretches[leg.stretch].ending is :forks(_) {
    taken_at = (leg.start + segments_of(course.stretches[leg.stretch]) - 192) * 64
    distance = taken_at - 1 - random_amount(edit rng, 1024).abs()
    across = leg.middle + rng.between(-400, 400)
    car = random_car(edit rng, distance, across)
    road = Road(course, sides_of(board), distance)
    vehicles = List.filled_by(64, _ => {
      ahead = random_amount(edit rng, 10_240)
      random_vehicle(edit rng, road.starts, distance + ahead)
    })

    expect_replayed(edit board, road, car, vehicles)
    _ = board.start_frame(Car { distance: taken_at, across })
  }
}
