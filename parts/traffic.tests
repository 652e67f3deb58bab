import ../tests/samples { fork_to, level }
import ./course { Course }

// The branches start at 17,024. They rejoin through an empty stretch, at 18,304 or at 20,224.
const empty_join = Course {
  stretches: [
    level(10, fork_to(1, 2)),
    level(20, :goes_to(3)),
    level(50, :goes_to(3)),
    level(0, :goes_to(4)),
    level(100),
  ],
}

fn at(distance: Int, side: Side = :left, stretch: StretchId = 0) -> Vehicle {
  Vehicle { look: Look { picture: 0 }, stretch, distance, side, across: 5 }
}

// The car goes left.
fn filled(distance: Int, vehicles: [Vehicle]) -> Traffic {
  var way = Route(empty_join, 1), traffic = Traffic()
  way.extend(Car { distance })
  traffic.fill(vehicles, way, Car { distance })
  traffic
}

// Returns each spot's place, ahead and across.
fn spots_near(distance: Int, vehicles: [Vehicle]) -> List<(Int, Int, Int)> {
  filled(distance, vehicles).spots().map(spot => (spot.place, spot.ahead, spot.across))
}

// Returns each body's ahead and right.
fn bodies_near(distance: Int, vehicles: [Vehicle]) -> List<(Int, Int)> {
  filled(distance, vehicles).bodies().filter_map(body => body.map(near => (near.ahead, near.right)))
}

test "a vehicle that's behind the camera has a body, but no spot" {
  expect spots_near(1000, [at(808), at(809)]) == [(1, -191, 5)]
  expect bodies_near(1000, [at(808), at(809)]) == [(-192, 5), (-191, 5)]
}

test "vehicles are listed from the front back, and of two that are level the later is first" {
  expect spots_near(10, [at(300), at(-70), at(300), at(11)])
    == [(1, -80, 5), (3, 1, 5), (2, 290, 5), (0, 290, 5)]
}

test "in a junction a vehicle is on the road on its side, taken or not" {
  expect spots_near(4736, [at(4736), at(4736, :right)]) == [(1, 0, 235), (0, 0, -225)]
  expect spots_near(0, [at(4736), at(4736, :right)]) == [(1, 4736, 235), (0, 4736, -225)]
}

test "a vehicle on the other branch doesn't count from its start until it rejoins" {
  places =
    spots_near(17_000, [17_023, 17_024, 20_223, 20_224].map(distance => at(distance, :right)))
  expect places.map(spot => (spot.0, spot.1)) == [(0, 23), (3, 1304)]
  expect spots_near(18_000, [at(3200, stretch: 2)]) == [(0, 304, -225)]
}

test "an unknown stretch never counts, nor does a negative distance off the route" {
  vehicles = [at(0, stretch: 5), at(-1, stretch: 5), at(-1, stretch: 2)]
  expect spots_near(18_304, vehicles) == [] and bodies_near(18_304, vehicles) == []
}

test "a negative distance goes back along the route, and on before the start" {
  expect spots_near(17_000, [at(-1, stretch: 4), at(-1, :right, 1)])
    == [(1, 23, -225), (0, 1303, -225)]
  expect bodies_near(4736, [at(-18_400, stretch: 4)]) == [(-4832, 5)]
}

test "distances are exact at the ends of their range" {
  (least, most) = (Int.min_value(), Int.max_value())
  expect spots_near(most, [at(least), at(most - 18_000, stretch: 4)]) == [(1, 304, -225)]
  expect spots_near(least, [at(most), at(least + 1)]) == [(1, 1, 5)]
  expect spots_near(18_304, [at(least, stretch: 4)]) == []
  expect bodies_near(18_304, [at(least, stretch: 4)]) == []
}
