// The table of the vehicles that are near the car, which is filled afresh for each frame.
import ./art { Look }
import ./camera { Car, Length, Move, segments_ahead, units_ahead, units_behind }
import ./course { Across, Side, SolidHalfWidth, StretchId, segment_length }
import ./route { Route }
import ./segment { Segment }
import ./touch { Body }
import ./track { Shape }
import ./trail { Trail, follow, join_crossed, number_reached }

pub const most_vehicles = 64

// Past its stretch's end, a vehicle follows the course. It only counts if the stretch that it's
// then on is in the car's settled route.
pub data Vehicle {
  look: Look,
  stretch: StretchId = 0,
  distance: Int,       // From that stretch's start. A negative one goes back along the route.
  side: Side = :left,  // The way that it goes at every fork.
  across: Across,      // From the middle of its road, which in a junction is the one on its side.
  solid_half_width: SolidHalfWidth = 32,
  length: Length = 0,
  moved: Move = 0,
}

// Where a vehicle is in this frame.
pub data Spot {
  vehicle: Vehicle,
  place: Size = 0,          // Its position in the game's list.
  ahead: Int = 0,           // Units ahead of the car.
  across: Int = 0,          // From the middle of the starting line, like the car's.
  shape: Shape = Shape {},  // That of the segment that it's on.
}

pub type Traffic {
  entries: [Spot; most_vehicles],  // The first `count` are this frame's.
  count: Size = 0,

  // What the car could touch of each vehicle, by its place in the game's list.
  pub readonly bodies: [Body?; most_vehicles] = [none; most_vehicles],
} where count <= most_vehicles

pub fn Traffic.new() -> Traffic {
  unset = Spot { vehicle: Vehicle { look: Look { picture: 0 }, distance: 0, across: 0 } }
  Traffic { entries: [unset; most_vehicles] }
}

// They're in the order that they cover each other, from the front back.
pub fn Traffic.spots(self) -> [Spot] { @entries[..@count] }

// Those that are drawn.
pub fn Traffic.in_view(self) -> [Spot] {
  proved require are_in_order(@spots()) and every spot in @spots() { spot.is_in_range() }
  claim result == between(@spots(), -units_behind, units_ahead + 1)
  claim result.size <= most_vehicles
    and are_in_order(result)
    and every spot in result { spot.is_in_view() }

  start = skip_nearer(@spots(), 0, -units_behind)
  end = skip_nearer(@spots(), start, units_ahead + 1)
  proof are_all_between(@spots(), start, end, -units_behind, units_ahead + 1)
  @spots()[start..end]
}

// The position of the first spot from `start` on that's at least `limit` ahead of the car.
pub fn skip_nearer(spots: [Spot], start: Size, limit: Int) -> Size {
  proved require are_in_order(spots) and start <= spots.size
  proved require every at in 0..start { spots[at].ahead < limit }
  claim start <= result and splits_at(spots, result, limit)

  var end = start
  while end < spots.size and spots[end].ahead < limit { end += 1 }
  end
}

pub fn Traffic.fill(edit self, vehicles: [Vehicle], way: Route, car: Car) {
  proved require vehicles.size <= most_vehicles and is_known_around(way, car)
  claim @is_filled_from(vehicles, way, car)
  claim are_in_order(@spots()) and every spot in @spots() { spot.is_in_range() }
  claim touch.are_in_range(@bodies[..vehicles.size])
  claim every place, vehicle in vehicles { stands_for(@bodies[place], body_at(vehicle, way, car)) }

  @count = 0
  for place, vehicle in vehicles {
    invariant @count <= place and are_in_order(@spots())
    invariant every spot in @spots() {
      spot.place < place
        and spot.vehicle == vehicles[spot.place]
        and spot.is_true(way, car)
        and spot.is_in_range()
    }

    // No vehicle that's near the car has been left out.
    invariant every earlier in 0..place {
      if is_near(vehicles[earlier], way, car) { has_place(@spots(), earlier) }
    }

    trail = follow(way, vehicle.stretch, vehicle.distance, vehicle.moved, vehicle.side)
    if locate(vehicle, place, trail, way, car) is some(spot) { @insert(spot) }
    @bodies[place] = body_of(vehicle, trail, way, car)
  }
}

// Puts a spot in front of all that are as far away or farther.
fn Traffic.insert(edit self, spot: Spot) {
  spec before = (old self).spots()

  proved require @count < most_vehicles and are_in_order(@spots())
  proved require every other in @spots() { other.place < spot.place }
  claim @bodies == old @bodies and @count == old @count + 1 and are_in_order(@spots())
  claim every other in @spots() { other == spot or before.has(other) }
  claim has_place(@spots(), spot.place)
  claim every other in before { has_place(@spots(), other.place) }

  var at = @count
  while at > 0 and @entries[at - 1].ahead >= spot.ahead {
    invariant 0 <= at <= @count
    invariant every i in 0..at { @entries[i] == before[i] }
    invariant every i in at + 1..=@count {
      @entries[i] == before[i - 1] and before[i - 1].ahead >= spot.ahead
    }

    @entries[at] = @entries[at - 1]
    at -= 1
  }

  @entries[at] = spot
  @count += 1
  prove @spots()[at] == spot
  prove every i, other in before { has_place(@spots(), other.place) } by {
    prove @spots()[if i < at { i } else { i + 1 }] == other
  }
}

// Returns none for a vehicle that doesn't count, or is too far from the car to be seen.
fn locate(vehicle: Vehicle, place: Size, trail: Trail, way: Route, car: Car) -> Spot? {
  proved require is_known_around(way, car) and is_trail_of(trail, vehicle, way)
  claim if is_near(vehicle, way, car) { result is not none }
  claim if result is some(spot) {
    spot.vehicle == vehicle
      and spot.place == place
      and spot.is_true(way, car)
      and spot.is_in_range()
  }

  number = try trail.number
  if (number - car.segment()).abs() > segments_ahead { return none }

  segment = way.segment_at(number)
  travelled = vehicle.distance.floor_mod(segment_length)
  Spot {
    vehicle,
    place,
    ahead: (number - car.segment()) * segment_length + travelled - car.travelled(),
    across: segment.road_middle(side_on(segment, vehicle.side, vehicle.distance), travelled)
      + vehicle.across,
    shape: segment.shape,
  }
}

// Returns none for a vehicle that the car can't have touched. One that has left the route at a join
// is put where it would be had it stayed.
fn body_of(vehicle: Vehicle, trail: Trail, way: Route, car: Car) -> Body? {
  proved require is_known_around(way, car) and is_trail_of(trail, vehicle, way)
  claim stands_for(result, body_at(vehicle, way, car))
  claim if result is some(body) { body.is_in_range() }

  past_join = trail.join?.past
  number =
    trail.join.map(join => join.number + join.past.floor_div(segment_length)) else try trail.number
  if (number - car.segment()).abs() > segments_ahead { return none }

  segment = way.segment_at(number)
  distance = past_join else vehicle.distance
  (side, travelled) = (side_on(segment, vehicle.side, distance), distance.floor_mod(segment_length))
  middle = way.straightened_roads(number)?.on(side) else segment.road_middle(side, travelled)
  Body {
    ahead: (number - car.segment()) * segment_length + travelled - car.travelled(),
    right: middle + vehicle.across - car.across,
    half_width: vehicle.solid_half_width,
    length: vehicle.length,
    moved: vehicle.moved,
    past_join,
  }
}

// Which of a junction's roads a vehicle is on, if it's `distance` from the start of a stretch.
fn side_on(segment: Segment, side: Side, distance: Int) -> Side {
  if distance < 0 and segment.taken is some(taken) { taken } else { side }
}

// The definitions that the claims use.

// Whether the table has every vehicle that counts and is near the car, each where it really is.
pub spec fn Traffic.is_filled_from(self, vehicles: [Vehicle], way: Route, car: Car) -> Bool {
  opaque
  are_in_order(@spots()) and are_from(@spots(), vehicles, way, car)
}

pub spec fn are_from(spots: [Spot], vehicles: [Vehicle], way: Route, car: Car) -> Bool {
  every spot in spots {
    vehicles.get(spot.place) == spot.vehicle and spot.is_true(way, car)
  }
    and every place, vehicle in vehicles {
      if is_near(vehicle, way, car) { has_place(spots, place) }
    }
}

spec fn has_place(spots: [Spot], place: Int) -> Bool {
  any spot in spots { spot.place == place }
}

// How far along the route a vehicle is, or none if it doesn't count.
pub spec fn distance_of(vehicle: Vehicle, way: Route) -> Int? {
  index = vehicle.distance.floor_div(segment_length)
  number = try number_reached(way, vehicle.stretch, index, vehicle.side)
  number * segment_length + vehicle.distance.floor_mod(segment_length)
}

spec fn is_near(vehicle: Vehicle, way: Route, car: Car) -> Bool {
  opaque
  distance_of(vehicle, way) is some(distance) and (distance - car.distance).abs() <= units_ahead
}

spec fn is_trail_of(trail: Trail, vehicle: Vehicle, way: Route) -> Bool {
  Vehicle { stretch, distance, moved, side, .. } = vehicle
  trail.number == number_reached(way, stretch, distance.floor_div(segment_length), side)
    and trail.join == join_crossed(way, stretch, distance, moved, side)
    and trail.is_in_range()
}

// Whether the table's entry is a vehicle's body, unless that's far from the car.
pub spec fn stands_for(entry: Body?, body: Body?) -> Bool {
  entry == body or entry is none and body is some(far) and far.ahead.abs() > units_ahead
}

pub spec fn bodies_at(vehicles: [Vehicle], way: Route, car: Car) -> [Body?] {
  vehicles.map(vehicle => body_at(vehicle, way, car))
}

// A vehicle as the car can touch it, or none if it neither counts nor crosses a join.
pub spec fn body_at(vehicle: Vehicle, way: Route, car: Car) -> Body? {
  opaque
  Vehicle { stretch, side, solid_half_width: half_width, length, moved, .. } = vehicle
  join = join_crossed(way, stretch, vehicle.distance, moved, side)
  distance = if join is some(crossed) {
    crossed.number * segment_length + crossed.past
  } else {
    try distance_of(vehicle, way)
  }

  segment = try way.straightened_segment(distance.floor_div(segment_length))
  road = if (join?.past else vehicle.distance) < 0 { segment.taken else side } else { side }
  across = segment.middle_of(road, distance.floor_mod(segment_length)) + vehicle.across
  (ahead, right) = (distance - car.distance, across - car.across)
  if max(ahead.abs(), right.abs()) > Int.max_value() { return none }
  Body { ahead, right, half_width, length, moved, past_join: join?.past }
}

// Whether a spot's vehicle counts, and is just there.
pub spec fn Spot.is_true(self, way: Route, car: Car) -> Bool {
  opaque
  distance = car.distance + @ahead
  segment = way.known_segment(distance.floor_div(segment_length)) else return false
  side = if @vehicle.distance < 0 { segment.taken else @vehicle.side } else { @vehicle.side }
  distance_of(@vehicle, way) == distance
    and @across == segment.middle_of(side, distance.floor_mod(segment_length)) + @vehicle.across
    and @shape == segment.shape
}

pub spec fn is_known_around(way: Route, car: Car) -> Bool {
  way.is_known_before(car.distance.floor_div(segment_length) + segments_ahead + 1)
}

pub spec fn Spot.is_in_range(self) -> Bool { @ahead.abs() <= 1 << 14 and @across.abs() <= 1 << 29 }

pub spec fn Spot.is_in_view(self) -> Bool {
  @is_in_range() and -units_behind <= @ahead <= units_ahead
}

// Nearer vehicles come first, and of two that are level, the later in the game's list.
pub spec fn are_in_order(spots: [Spot]) -> Bool {
  every j in 0..spots.size {
    every i in 0..j {
      spots[i].ahead < spots[j].ahead
        or spots[i].ahead == spots[j].ahead and spots[i].place > spots[j].place
    }
  }
}

// Those that are at least `from` ahead of the car, and less than `to`.
pub spec fn between(spots: [Spot], from: Int, to: Int) -> [Spot] {
  spots.filter(spot => from <= spot.ahead < to)
}

// Whether the first `count` spots are just those that are less than `limit` ahead.
pub spec fn splits_at(spots: [Spot], count: Int, limit: Int) -> Bool {
  0 <= count <= spots.size and every at, spot in spots { (at < count) == (spot.ahead < limit) }
}

pub proof fn are_all_between(spots: [Spot], start: Int, end: Int, from: Int, to: Int) {
  require start <= end and splits_at(spots, start, from) and splits_at(spots, end, to)
  claim spots[start..end] == between(spots, from, to)

  prove between(spots[..start], from, to) == []
  prove between(spots[end..], from, to) == []
}
