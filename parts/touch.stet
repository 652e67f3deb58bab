// When in a frame's move the car first touches one other thing.
part proofs/touch

import ./camera { Car, Length, Move }
import ./course { SolidHalfWidth }

// A moment that's `part / whole` of the way from the last frame to this one.
pub data Instant { part: Size, whole: Size } where part <= whole and whole > 0

pub fn Instant.is_before(self, other: Instant) -> Bool {
  claim result == is_earlier(self, other)

  i128(@part) * other.whole < i128(other.part) * @whole
}

// What a distance was at this moment, if it grew evenly by `growth` over the move to be what it is
// `now`. That's multiplied by `whole`, to keep it exact.
fn Instant.rewind(self, now: Int, growth: Int) -> Int {
  proved require @whole <= 1 << 13 and now.abs() <= 1 << 30 and growth.abs() <= 1 << 13

  now * @whole - growth * (@whole - @part)
}

// A sign or a vehicle, measured from where the car is now.
pub data Body {
  ahead: Int,
  right: Int,
  half_width: SolidHalfWidth,
  length: Length = 0,
  moved: Move = 0,

  // If its move crosses a join, how far past that it now is. It can't be touched short of the join.
  past_join: Move? = none,
}

pub fn first_touch(car: Car, body: Body) -> Instant? {
  proved require body.is_in_range()
  claim if result is some(first) { touches(car, body, first) }
  claim every at: Instant {
    if touches(car, body, at) { result is some(first) and not is_earlier(at, first) }
  }

  // The car never ends up on the other side of something solid in its way without touching it.
  // At a join, that goes for a car that's past the join for the whole move.
  claim if body.half_width > 0 and body.right.abs() <= car.half_width {
    if body.past_join.map(past => body.ahead - past <= min(-car.moved, 0)) else true {
      if (body.ahead > 0) != (body.ahead - body.moved > -car.moved) { result is not none }
    }
  }

  // A car that doesn't get as far as a join is never hit by a vehicle of the other branch.
  claim if body.past_join is some(past) and body.ahead - past > max(-car.moved, 0) + car.length {
    result is none
  }

  if body.half_width == 0 or body.right.abs() >= car.half_width + body.half_width { return none }

  met = try first_overlap(car, body)
  past = body.past_join else return met
  if met.rewind(past, body.moved) >= 0 { return met }

  // They met while it was on the other branch, but may still overlap as it gets to the join.
  proof only_joins_once(past, body.moved, met)
  if past < 0 { return none }
  joined = Instant { part: body.moved - past, whole: body.moved }
  ahead = joined.rewind(body.ahead, body.moved - car.moved)
  proof overlap_is_unbroken(car, body, met, joined)
  if -body.length * joined.whole <= ahead <= car.length * joined.whole { joined } else { none }
}

// When their lengths first overlap or meet, wherever they are across the road.
fn first_overlap(car: Car, body: Body) -> Instant? {
  proved require body.is_in_range()
  claim if result is some(first) { overlaps(car, body, first) and first.whole <= 1 << 13 }
  claim every at: Instant {
    if overlaps(car, body, at) { result is some(first) and not is_earlier(at, first) }
  }

  // They overlap while the body is from `-body.length` to `car.length` ahead.
  was_ahead = body.ahead - body.moved + car.moved
  if was_ahead > car.length {
    closes(was_ahead - car.length, car.moved - body.moved)
  } else if was_ahead < -body.length {
    closes(-body.length - was_ahead, body.moved - car.moved)
  } else {
    Instant { part: 0, whole: 1 }
  }
}

// When a gap closes, if it shrinks by `shrinkage` over the whole move.
fn closes(gap: Int, shrinkage: Int) -> Instant? {
  proved require gap > 0 and shrinkage <= 1 << 13

  if gap <= shrinkage { Instant { part: gap, whole: shrinkage } } else { none }
}

// The definitions that the claims use.

pub spec fn Body.is_in_range(self) -> Bool { @ahead.abs() <= 1 << 30 and @right.abs() <= 1 << 30 }

pub spec fn are_in_range(bodies: [Body?]) -> Bool {
  every body in bodies {
    if body is some(near) { near.is_in_range() }
  }
}

pub spec fn is_earlier(one: Instant, other: Instant) -> Bool {
  opaque
  one.part * other.whole < other.part * one.whole
}

pub spec fn touches(car: Car, body: Body, at: Instant) -> Bool {
  opaque
  body.half_width > 0
    and body.right.abs() < car.half_width + body.half_width
    and overlaps(car, body, at)
    and if body.past_join is some(past) { is_past(past, body.moved, at) }
}

spec fn overlaps(car: Car, body: Body, at: Instant) -> Bool {
  opaque

  // These count from where the car is now, and are multiplied by `at.whole` to keep them whole.
  car_tail = -car.moved * (at.whole - at.part)
  tail = body.ahead * at.whole - body.moved * (at.whole - at.part)
  tail <= car_tail + car.length * at.whole and car_tail <= tail + body.length * at.whole
}

// Whether something that has `moved` to be this far `past` a point was at or past it at a moment.
spec fn is_past(past: Int, moved: Int, at: Instant) -> Bool {
  opaque
  past * at.whole >= moved * (at.whole - at.part)
}
