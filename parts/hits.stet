// Finds what the car touched first since the last frame.
part proofs/hits

import ./camera { Car, units_ahead }
import ./course { StretchId, segment_length }
import ./route { Leg, Route }
import ./touch { Body, Instant }
import ./track { Solid }
import ./traffic { Spot, Vehicle }

// A place is a position in the list that the game gave, from 0.
pub type Thing = sign(stretch: StretchId, place: Size) | vehicle(place: Size)

// What the car touched, and how far that now is ahead of the car and to its right.
pub data Hit { thing: Thing, ahead: Int, right: Int }

data Touch { at: Instant, hit: Hit }

pub fn first_hit(way: Route, spots: [Spot], car: Car) -> Hit? {
  proved require traffic.is_known_around(way, car) and every spot in spots { spot.is_in_range() }
  claim is_first_hit(result, way, spots, car)

  var first: Touch? = none
  try_signs(edit first, way, car)
  try_vehicles(edit first, spots, car)
  first?.hit
}

// This goes by the route and not the view, since a fast car leaves signs far behind the camera.
fn try_signs(edit first: Touch?, way: Route, car: Car) {
  proved require traffic.is_known_around(way, car) and first is none
  claim if first is some(found) { is_on_sign(found, way, car) }
  claim every leg in way.known_legs() { beats_signs(first, leg, way, car) }

  (from, to) = swept_segments(car)
  legs = way.known_legs()
  (start, last) = (way.leg_at(from), way.leg_at(to))
  for at in start..last + 1 {
    invariant every done in start..at { beats_signs(first, legs[done], way, car) }

    try_leg(edit first, legs[at], way, car)
  }

  prove every at, leg in legs {
    if at < start or at > last { beats_signs(first, leg, way, car) }
  } by {
    prove every solid in way.tracks[leg.stretch].solids {
      beats_sign(first, solid, leg, way, car)
    } by {
      is_out_of_reach(first, solid, leg, way, car)
    }
  }
}

fn try_leg(edit first: Touch?, leg: Leg, way: Route, car: Car) {
  proved require traffic.is_known_around(way, car) and way.known_legs().has(leg)
  claim first == old first or first is some(found) and is_on_sign(found, way, car)
  claim improves(first, old first) and beats_signs(first, leg, way, car)

  (from, to) = swept_segments(car)
  solids = way.tracks[leg.stretch].solids_on(from - leg.start, to - leg.start)
  for at, solid in solids {
    invariant first == old first or first is some(found) and is_on_sign(found, way, car)
    invariant improves(first, old first)
    invariant every done in 0..at { beats_sign(first, solids[done], leg, way, car) }

    number = leg.start + solid.sign.segment
    body = Body {
      ahead: (number - car.segment()) * segment_length - car.travelled(),
      right: way.segment_at(number).position_of(solid.sign) - car.across,
      half_width: solid.sign.solid_half_width,
    }

    prove body_of_sign(solid, leg, way, car) == body
    keep_first(edit first, car, :sign(leg.stretch, solid.place), body)
  }

  prove every solid in way.tracks[leg.stretch].solids {
    beats_sign(first, solid, leg, way, car)
  } by {
    is_out_of_reach(first, solid, leg, way, car)
  }
}

// The numbers of the first and last segments that any part of the car was on in its move.
fn swept_segments(car: Car) -> (Int, Int) {
  rear = car.travelled() + min(-car.moved, 0)
  front = car.travelled() + max(-car.moved, 0) + car.length
  (car.segment() + rear.floor_div(segment_length), car.segment() + front / segment_length)
}

fn try_vehicles(edit first: Touch?, spots: [Spot], car: Car) {
  proved require every spot in spots { spot.is_in_range() }
  claim first == old first or first is some(found) and is_on_vehicle(found, spots, car)
  claim improves(first, old first) and every spot in spots { beats_vehicle(first, spot, car) }

  for spot in spots {
    body = Body {
      ahead: spot.ahead,
      right: spot.across - car.across,
      half_width: spot.vehicle.solid_half_width,
      length: spot.vehicle.length,
      moved: spot.vehicle.moved,
    }

    keep_first(edit first, car, :vehicle(spot.place), body)
  }
}

fn keep_first(edit first: Touch?, car: Car, thing: Thing, body: Body) {
  proved require body.ahead.abs() <= 1 << 30 and body.right.abs() <= 1 << 30
  claim first == old first or first is some(kept) and kept.is_on(thing, body, car)
  claim improves(first, old first) and beats(first, thing, body, car)

  at = touch.first_touch(car, body) else return
  found = Touch { at, hit: Hit { thing, ahead: body.ahead, right: body.right } }
  proof if first is some(kept) { one_improves(found, kept) }
  if first is some(kept) and not found.comes_before(kept) { return }
  first = found
}

fn Touch.comes_before(self, other: Touch) -> Bool {
  claim result == @wins_over(other)

  @at.is_before(other.at)
    or not other.at.is_before(@at) and rank(@hit.thing) < rank(other.hit.thing)
}

// Of things that are touched at the same moment, the one with the lowest rank is reported.
table rank(thing: Thing) -> (Int, Int, Int) {
  :sign(stretch, place) => (0, stretch, place)
  :vehicle(place)       => (1, 0, place)
}

// The definitions that the claims use.

// Whether a hit is a touch that happened, and no other that happened wins over it. For none,
// whether no touch happened.
pub spec fn is_first_hit(hit: Hit?, way: Route, spots: [Spot], car: Car) -> Bool {
  opaque
  any first: Touch? { first?.hit == hit and is_first_touch(first, way, spots, car) }
}

spec fn is_first_touch(first: Touch?, way: Route, spots: [Spot], car: Car) -> Bool {
  (if first is some(found) {
    is_on_sign(found, way, car) or is_on_vehicle(found, spots, car)
  })
    and every leg in way.known_legs() { beats_signs(first, leg, way, car) }
    and every spot in spots { beats_vehicle(first, spot, car) }
}

spec fn is_on_sign(found: Touch, way: Route, car: Car) -> Bool {
  any leg in way.known_legs() {
    any solid in solids_of(leg, way) {
      found.is_on(:sign(leg.stretch, solid.place), body_of_sign(solid, leg, way, car), car)
    }
  }
}

spec fn is_on_vehicle(found: Touch, spots: [Spot], car: Car) -> Bool {
  any spot in spots {
    found.is_on(:vehicle(spot.place), body_of_vehicle(spot, car), car)
  }
}

spec fn beats_signs(first: Touch?, leg: Leg, way: Route, car: Car) -> Bool {
  every solid in solids_of(leg, way) { beats_sign(first, solid, leg, way, car) }
}

spec fn beats_sign(first: Touch?, solid: Solid, leg: Leg, way: Route, car: Car) -> Bool {
  beats(first, :sign(leg.stretch, solid.place), body_of_sign(solid, leg, way, car), car)
}

spec fn beats_vehicle(first: Touch?, spot: Spot, car: Car) -> Bool {
  beats(first, :vehicle(spot.place), body_of_vehicle(spot, car), car)
}

// Whether no touch of one thing, at any moment, wins over `first`.
spec fn beats(first: Touch?, thing: Thing, body: Body?, car: Car) -> Bool {
  every other: Touch {
    if other.is_on(thing, body, car) { not other.wins_over(first) }
  }
}

// Whether the car touches this thing at the touch's moment, and the hit says where the thing is.
spec fn Touch.is_on(self, thing: Thing, body: Body?, car: Car) -> Bool {
  opaque
  body is some(known)
    and touch.touches(car, known, @at)
    and @hit == Hit { thing, ahead: known.ahead, right: known.right }
}

spec fn Touch.wins_over(self, first: Touch?) -> Bool {
  opaque
  other = first else return true
  if touch.is_earlier(@at, other.at) { return true }
  if touch.is_earlier(other.at, @at) { return false }
  match (@hit.thing, other.hit.thing) {
    (:sign(stretch, place), :sign(its_stretch, its_place)) =>
      stretch < its_stretch or stretch == its_stretch and place < its_place
    (:sign(_, _), :vehicle(_)) => true
    (:vehicle(_), :sign(_, _)) => false
    (:vehicle(place), :vehicle(its_place)) => place < its_place
  }
}

spec fn solids_of(leg: Leg, way: Route) -> [Solid] {
  if way.tracks.get(leg.stretch) is some(laid) { laid.solids } else { [] }
}

// A sign of the route has none only if it's further from the car than an Int can say.
spec fn body_of_sign(solid: Solid, leg: Leg, way: Route, car: Car) -> Body? {
  opaque
  number = leg.start + solid.sign.segment
  across = (try way.known_segment(number)).sign_across(solid.sign)
  (ahead, right) = (number * segment_length - car.distance, across - car.across)
  if max(ahead.abs(), right.abs()) > Int.max_value() { return none }
  Body { ahead, right, half_width: solid.sign.solid_half_width }
}

spec fn body_of_vehicle(spot: Spot, car: Car) -> Body? {
  opaque
  Vehicle { solid_half_width: half_width, length, moved, .. } = spot.vehicle
  right = spot.across - car.across
  if right.abs() > Int.max_value() { return none }
  Body { ahead: spot.ahead, right, half_width, length, moved }
}
