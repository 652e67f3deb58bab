// A slow, plain model of hits, which calls none of the board's code. It replays the frame's move in
// small steps, against every sign of the course and every vehicle.
import random
import roadgen { Board, Car, Course, Hit, Thing, Vehicle }
import ./ray_caster { World }
import ./samples { art, random_amount, random_course, random_vehicle }

data Block {
  thing: Thing,
  distance: Int,
  across: Int,
  half_width: Int,
  length: Int = 0,
  moved: Int = 0,
}

// They're in the order that settles a tie.
fn blocks_of(world: World, course: Course, vehicles: [Vehicle]) -> List<Block> {
  var blocks = List<Block>()
  for index, stretch in course.stretches {
    for place, sign in stretch.signs {
      (distance, across) = world.position_of_sign(index, sign) else continue
      thing: Thing = :sign(u16(index), place)
      blocks.push(Block { thing, distance, across, half_width: sign.solid_half_width })
    }
  }

  for place, vehicle in vehicles {
    (distance, across) = world.position_of(vehicle) else continue
    Vehicle { solid_half_width: half_width, length, moved, .. } = vehicle
    blocks.push(Block { thing: :vehicle(place), distance, across, half_width, length, moved })
  }

  blocks
}

// Each step changes the gap between the two by one unit, so no touch falls between steps.
fn time_of_touch(car: Car, block: Block) -> F64? {
  if block.half_width == 0 { return none }
  if (block.across - car.across).abs() >= block.half_width + car.half_width { return none }

  steps = max((block.moved - car.moved).abs(), 1)
  for step in 0..=steps {
    car_tail = (car.distance - car.moved) * steps + car.moved * step
    tail = (block.distance - block.moved) * steps + block.moved * step
    if max(tail, car_tail) <= min(tail + block.length * steps, car_tail + car.length * steps) {
      return F64(step) / F64(steps)
    }
  }

  none
}

// The sort is stable, so things that tie stay in the order of the blocks.
fn replayed_hits(car: Car, blocks: [Block]) -> List<Hit> {
  touches = blocks.filter_map(block => {
    (ahead, right) = (block.distance - car.distance, block.across - car.across)
    (try time_of_touch(car, block), Hit { thing: block.thing, ahead, right })
  })

  touches.sorted_by(touch => touch.0).map(touch => touch.1)
}

test "the hits are all the touches that a replay in slow motion shows, in order" (seed: u64) {
  var rng = random.new(seed)
  course = random_course(edit rng)
  var board = Board(course, art)
  length = World(course, art).length
  for frame in 0..12 {
    distance = rng.between(-500, length * frame / 8)
    middle = board.start_frame(Car { distance, across: rng.between(-400, 400) }).road_middle
    car = Car {
      distance,
      across: middle + rng.between(-400, 400),
      half_width: rng.between(1, 160 >> rng.below(3)),
      length: random_amount(edit rng, 1024).abs(),
      moved: random_amount(edit rng, 4096),
    }

    world = World(course, art, board.legs().filter_map(leg => leg.branch), distance)
    vehicles = List.filled_by(rng.below(65 >> rng.below(4)), _ => {
      ahead = random_amount(edit rng, 10_240)
      random_vehicle(edit rng, world.starts, distance + ahead)
    })

    expected = replayed_hits(car, blocks_of(world, course, vehicles))
    expect board.start_frame(car, vehicles).hit == expected.first()
    expect board.hits() == expected
  }
}
