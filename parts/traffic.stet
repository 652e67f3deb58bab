// The table of the vehicles that are near the car, which is filled afresh for each frame.
import ./art { Look }
import ./camera { Car, Length, Move, segments_ahead, units_ahead, units_behind }
import ./course { Across, Side, SolidHalfWidth, StretchId, segment_length }
import ./route { Route }
import ./track { Shape }

pub const most_vehicles = 64

// Past its stretch's end, a vehicle follows the course. It only counts if the stretch that it's
// then on is in the car's settled route.
pub data Vehicle {
  look: Look,
  stretch: StretchId = 0,
  distance: Int,  // From that stretch's start. A negative one only counts on the first stretch.
  side: Side = :left,  // The way that it goes at every fork.
  across: Across,  // From the middle of its road, which in a junction is the one on its side.
  solid_half_width: SolidHalfWidth = 32,
  length: Length = 0,
  moved: Move = 0,
}

// Where a vehicle is in this frame.
pub data Spot {
  vehicle: Vehicle,
  place: Size = 0,          // Its position in the game's list.
  ahead: Int = 0,           // Units ahead of the car.
  across: Int = 0,          // From the middle of the starting line, like the car's.
  shape: Shape = Shape {},  // That of the segment that it's on.
}

// The first `count` entries are this frame's.
pub type Traffic { entries: [Spot; most_vehicles], count: Size = 0 } where count <= most_vehicles

pub fn Traffic.new() -> Traffic {
  unset = Spot { vehicle: Vehicle { look: Look { picture: 0 }, distance: 0, across: 0 } }
  Traffic { entries: [unset; most_vehicles] }
}

// They're in the order that they cover each other, from the front back.
pub fn Traffic.spots(self) -> [Spot] { @entries[..@count] }

// Those that are drawn.
pub fn Traffic.in_view(self) -> [Spot] {
  start = skip_nearer(@spots(), 0, -units_behind)
  @spots()[start..skip_nearer(@spots(), start, units_ahead + 1)]
}

// The position of the first spot from `start` on that's at least `limit` ahead of the car.
pub fn skip_nearer(spots: [Spot], start: Size, limit: Int) -> Size {
  var end = start
  while end < spots.size and spots[end].ahead < limit { end += 1 }
  end
}

pub fn Traffic.fill(edit self, vehicles: [Vehicle], way: Route, car: Car) {
  @count = 0
  for place, vehicle in vehicles {
    if locate(vehicle, place, way, car) is some(spot) { @insert(spot) }
  }
}

// Puts a spot in front of all that are as far away or farther.
fn Traffic.insert(edit self, spot: Spot) {
  var at = @count
  while at > 0 and @entries[at - 1].ahead >= spot.ahead {
    @entries[at] = @entries[at - 1]
    at -= 1
  }

  @entries[at] = spot
  @count += 1
}

// Returns none for a vehicle that doesn't count, or is too far from the car to be seen or hit.
fn locate(vehicle: Vehicle, place: Size, way: Route, car: Car) -> Spot? {
  // This counts in segments, since a distance along the whole route may not fit in an Int.
  number = try way.follow(vehicle.stretch, vehicle.distance.floor_div(segment_length), vehicle.side)
  if (number - car.segment()).abs() > segments_ahead { return none }

  segment = way.segment_at(number)
  travelled = vehicle.distance.floor_mod(segment_length)
  Spot {
    vehicle,
    place,
    ahead: (number - car.segment()) * segment_length + travelled - car.travelled(),
    across: segment.road_middle(vehicle.side, travelled) + vehicle.across,
    shape: segment.shape,
  }
}
