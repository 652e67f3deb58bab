// Places each of a frame's vehicles, for the roadside to draw and for the hit table to test.
import ./art { Look }
import ./camera { Car, Length, Move, segments_ahead, units_ahead, units_behind }
import ./course { Across, Side, SolidHalfWidth, StretchId, segment_length }
import ./route { Route }
import ./touch { Body }
import ./track { Shape }
import ./trail { Join, follow, join_crossed, number_reached }

pub const most_vehicles = 64

// Past its stretch's end, a vehicle follows the course. It only counts if the stretch that it's
// then on is in the car's settled route.
pub data Vehicle {
  look: Look,
  stretch: StretchId = 0,
  distance: Int,       // From that stretch's start. A negative one goes back along the route.
  side: Side = :left,  // The way that it goes at every fork.
  across: Across,      // From the middle of its road, which in a junction is the one on its side.
  solid_half_width: SolidHalfWidth = 32,
  length: Length = 0,
  moved: Move = 0,
}

// Where a vehicle is drawn in this frame.
pub data Spot {
  vehicle: Vehicle,
  place: Size = 0,          // Its position in the game's list.
  ahead: Int = 0,           // Units ahead of the car.
  across: Int = 0,          // From the middle of the starting line, like the car's.
  shape: Shape = Shape {},  // That of the segment that it's on.
}

// A point on the route that's near the car.
data Position {
  number: Int,  // That of its segment.
  ahead: Int,
  middle: Int,  // Where the vehicle's road is there, across the course.
  shape: Shape,
}

// What's drawn and what can be hit are different lists. A vehicle can be hit far behind the camera,
// and one that leaves at a join is hit on the route while it's drawn elsewhere, or not at all.
pub type Traffic {
  spot_slots: [Spot; most_vehicles],
  spot_count: Size = 0,
  body_slots: [Body?; most_vehicles] = [none; most_vehicles],
  body_count: Size = 0,
} where spot_count <= most_vehicles and body_count <= most_vehicles

pub fn Traffic.new() -> Traffic {
  unset = Spot { vehicle: Vehicle { look: Look { picture: 0 }, distance: 0, across: 0 } }
  Traffic { spot_slots: [unset; most_vehicles] }
}

// The vehicles that are in view, in the order that they cover each other, from the front back.
pub fn Traffic.spots(self) -> [Spot] { @spot_slots[..@spot_count] }

// What the car could touch of each vehicle, by its place in the game's list.
pub fn Traffic.bodies(self) -> [Body?] { @body_slots[..@body_count] }

// The position of the first spot from `start` on that's at least `limit` ahead of the car.
pub fn skip_nearer(spots: [Spot], start: Size, limit: Int) -> Size {
  proved require are_in_order(spots) and start <= spots.size
  proved require every at in 0..start { spots[at].ahead < limit }
  claim start <= result and splits_at(spots, result, limit)

  var end = start
  while end < spots.size and spots[end].ahead < limit { end += 1 }
  end
}

pub fn Traffic.fill(edit self, vehicles: [Vehicle], way: Route, car: Car) {
  proved require vehicles.size <= most_vehicles and is_known_around(way, car)
  claim @is_filled_from(vehicles, way, car)
  claim are_in_order(@spots()) and every spot in @spots() { spot.is_in_view() }
  claim @bodies().size == vehicles.size and touch.are_in_range(@bodies())
  claim every place, vehicle in vehicles {
    stands_for(@bodies()[place], body_at(vehicle, way, car))
  }

  @spot_count = 0
  @body_count = vehicles.size
  for place, vehicle in vehicles {
    invariant @spot_count <= place and are_in_order(@spots())
    invariant every spot in @spots() {
      spot.place < place
        and spot.vehicle == vehicles[spot.place]
        and spot.is_true(way, car)
        and spot.is_in_view()
    }

    // No vehicle that's in view has been left out.
    invariant every earlier in 0..place {
      if is_in_view(vehicles[earlier], way, car) { has_place(@spots(), earlier) }
    }

    trail = follow(way, vehicle.stretch, vehicle.distance, vehicle.moved, vehicle.side)
    position = locate(trail.number, vehicle.distance, vehicle.side, way, car)
    if spot_of(vehicle, place, position, way, car) is some(spot) { @insert(spot) }
    @body_slots[place] = body_of(vehicle, position, trail.join, way, car)
  }
}

// Puts a spot in front of all that are as far away or farther.
fn Traffic.insert(edit self, spot: Spot) {
  spec before = (old self).spots()

  proved require @spot_count < most_vehicles and are_in_order(@spots())
  proved require every other in @spots() { other.place < spot.place }
  claim @body_slots == old @body_slots and @body_count == old @body_count
  claim @spot_count == old @spot_count + 1 and are_in_order(@spots())
  claim every other in @spots() { other == spot or before.has(other) }
  claim has_place(@spots(), spot.place)
  claim every other in before { has_place(@spots(), other.place) }

  var at = @spot_count
  while at > 0 and @spot_slots[at - 1].ahead >= spot.ahead {
    invariant 0 <= at <= @spot_count
    invariant every i in 0..at { @spot_slots[i] == before[i] }
    invariant every i in at + 1..=@spot_count {
      @spot_slots[i] == before[i - 1] and before[i - 1].ahead >= spot.ahead
    }

    @spot_slots[at] = @spot_slots[at - 1]
    at -= 1
  }

  @spot_slots[at] = spot
  @spot_count += 1
  prove @spots()[at] == spot
  prove every i, other in before { has_place(@spots(), other.place) } by {
    prove @spots()[if i < at { i } else { i + 1 }] == other
  }
}

// Finds a vehicle that's on the segment with this number, and `distance` from the start of a
// stretch. Returns none if it's on no segment of the route, or too far from the car to be seen or
// touched.
inline fn locate(on_segment: Int?, distance: Int, side: Side, way: Route, car: Car) -> Position? {
  proved require is_known_around(way, car) and (on_segment else 0).abs() <= 1 << 60

  number = try on_segment
  if (number - car.segment()).abs() > segments_ahead { return none }

  // One that's measured back along the route is on the road that the route took.
  segment = way.segment_at(number)
  road = if distance < 0 { segment.taken else side } else { side }
  travelled = distance.floor_mod(segment_length)
  Position {
    number,
    ahead: (number - car.segment()) * segment_length + travelled - car.travelled(),
    middle: segment.road_middle(road, travelled),
    shape: segment.shape,
  }
}

// Returns none for a vehicle that isn't in view.
fn spot_of(vehicle: Vehicle, place: Size, position: Position?, way: Route, car: Car) -> Spot? {
  proved require is_known_around(way, car) and is_position_of(position, vehicle, way, car)
  claim (result is not none) == is_in_view(vehicle, way, car)
  claim if result is some(spot) {
    spot.vehicle == vehicle and spot.place == place and spot.is_true(way, car) and spot.is_in_view()
  }

  Position { ahead, middle, shape, .. } = try position
  if not (-units_behind <= ahead <= units_ahead) { return none }
  Spot { vehicle, place, ahead, across: middle + vehicle.across, shape }
}

// A vehicle is touched where it's drawn, except at a join or an open fork. Returns none for one
// that the car can't have touched.
fn body_of(vehicle: Vehicle, position: Position?, join: Join?, way: Route, car: Car) -> Body? {
  proved require is_known_around(way, car) and is_position_of(position, vehicle, way, car)
  proved require join
    == join_crossed(way, vehicle.stretch, vehicle.distance, vehicle.moved, vehicle.side)
  proved require (join?.number else 0).abs() <= 1 << 59
  claim stands_for(result, body_at(vehicle, way, car))
  claim if result is some(body) { body.is_in_range() }

  // One that crosses a join is measured from there, so if it has left the route, it's put where it
  // would be had it stayed.
  Position { number, ahead, middle, .. } = if join is some(crossed) {
    try locate(crossed.segment(), crossed.past, vehicle.side, way, car)
  } else {
    try position
  }

  // An open fork's roads run straight on.
  across = (way.straightened_roads(number)?.on(vehicle.side) else middle) + vehicle.across
  Body {
    ahead,
    right: across - car.across,
    half_width: vehicle.solid_half_width,
    length: vehicle.length,
    moved: vehicle.moved,
    past_join: join?.past,
  }
}

// The definitions that the claims use.

// Whether the table has just the vehicles that count and are in view, each where it really is.
pub spec fn Traffic.is_filled_from(self, vehicles: [Vehicle], way: Route, car: Car) -> Bool {
  opaque
  are_in_order(@spots()) and are_from(@spots(), vehicles, way, car)
}

pub spec fn are_from(spots: [Spot], vehicles: [Vehicle], way: Route, car: Car) -> Bool {
  every spot in spots {
    vehicles.get(spot.place) == spot.vehicle and spot.is_true(way, car) and spot.is_in_view()
  }
    and every place, vehicle in vehicles {
      if is_in_view(vehicle, way, car) { has_place(spots, place) }
    }
}

spec fn has_place(spots: [Spot], place: Int) -> Bool {
  any spot in spots { spot.place == place }
}

// How far along the route a vehicle is, or none if it doesn't count.
pub spec fn distance_of(vehicle: Vehicle, way: Route) -> Int? {
  index = vehicle.distance.floor_div(segment_length)
  number = try number_reached(way, vehicle.stretch, index, vehicle.side)
  number * segment_length + vehicle.distance.floor_mod(segment_length)
}

spec fn is_in_view(vehicle: Vehicle, way: Route, car: Car) -> Bool {
  opaque
  distance_of(vehicle, way) is some(distance)
    and -units_behind <= distance - car.distance <= units_ahead
}

spec fn is_position_of(position: Position?, vehicle: Vehicle, way: Route, car: Car) -> Bool {
  Vehicle { stretch, distance, side, .. } = vehicle
  number = number_reached(way, stretch, distance.floor_div(segment_length), side)
  is_known_around(way, car)
    and (number else 0).abs() <= 1 << 59
    and position == locate(number, distance, side, way, car)
}

// Whether the table's entry is a vehicle's body, unless that's far from the car.
pub spec fn stands_for(entry: Body?, body: Body?) -> Bool {
  entry == body or entry is none and body is some(far) and far.ahead.abs() > units_ahead
}

pub spec fn bodies_at(vehicles: [Vehicle], way: Route, car: Car) -> [Body?] {
  vehicles.map(vehicle => body_at(vehicle, way, car))
}

// A vehicle as the car can touch it, or none if it neither counts nor crosses a join.
pub spec fn body_at(vehicle: Vehicle, way: Route, car: Car) -> Body? {
  opaque
  Vehicle { stretch, side, solid_half_width: half_width, length, moved, .. } = vehicle
  join = join_crossed(way, stretch, vehicle.distance, moved, side)
  distance = if join is some(crossed) {
    crossed.number * segment_length + crossed.past
  } else {
    try distance_of(vehicle, way)
  }

  segment = try way.straightened_segment(distance.floor_div(segment_length))
  road = if (join?.past else vehicle.distance) < 0 { segment.taken else side } else { side }
  across = segment.middle_of(road, distance.floor_mod(segment_length)) + vehicle.across
  (ahead, right) = (distance - car.distance, across - car.across)
  if max(ahead.abs(), right.abs()) > Int.max_value() { return none }
  Body { ahead, right, half_width, length, moved, past_join: join?.past }
}

// Whether a spot's vehicle counts, and is just there.
pub spec fn Spot.is_true(self, way: Route, car: Car) -> Bool {
  opaque
  distance = car.distance + @ahead
  segment = way.known_segment(distance.floor_div(segment_length)) else return false
  side = if @vehicle.distance < 0 { segment.taken else @vehicle.side } else { @vehicle.side }
  distance_of(@vehicle, way) == distance
    and @across == segment.middle_of(side, distance.floor_mod(segment_length)) + @vehicle.across
    and @shape == segment.shape
}

pub spec fn is_known_around(way: Route, car: Car) -> Bool {
  way.is_known_before(car.distance.floor_div(segment_length) + segments_ahead + 1)
}

spec fn Spot.is_in_range(self) -> Bool { @ahead.abs() <= 1 << 14 and @across.abs() <= 1 << 29 }

pub spec fn Spot.is_in_view(self) -> Bool {
  @is_in_range() and -units_behind <= @ahead <= units_ahead
}

// Nearer vehicles come first, and of two that are level, the later in the game's list.
pub spec fn are_in_order(spots: [Spot]) -> Bool {
  every j in 0..spots.size {
    every i in 0..j {
      spots[i].ahead < spots[j].ahead
        or spots[i].ahead == spots[j].ahead and spots[i].place > spots[j].place
    }
  }
}

// Whether the first `count` spots are just those that are less than `limit` ahead.
pub spec fn splits_at(spots: [Spot], count: Int, limit: Int) -> Bool {
  0 <= count <= spots.size and every at, spot in spots { (at < count) == (spot.ahead < limit) }
}
