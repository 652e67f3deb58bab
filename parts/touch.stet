// When in a frame's move the car first touches one other thing.
import ./camera { Car, Length, Move }
import ./course { SolidHalfWidth }

// A moment that's `part / whole` of the way from the last frame to this one.
pub data Instant { part: Size, whole: Size } where part <= whole and whole > 0

pub fn Instant.is_before(self, other: Instant) -> Bool {
  i128(@part) * other.whole < i128(other.part) * @whole
}

// A sign or a vehicle, measured from where the car is now.
pub data Body {
  ahead: Int,
  right: Int,
  half_width: SolidHalfWidth,
  length: Length = 0,
  moved: Move = 0,
}

pub fn first_touch(car: Car, body: Body) -> Instant? {
  if body.half_width == 0 or body.right.abs() >= car.half_width + body.half_width { return none }

  // They touch while the body is from `-body.length` to `car.length` ahead.
  was_ahead = body.ahead - body.moved + car.moved
  if was_ahead > car.length {
    closes(was_ahead - car.length, car.moved - body.moved)
  } else if was_ahead < -body.length {
    closes(-body.length - was_ahead, body.moved - car.moved)
  } else {
    Instant { part: 0, whole: 1 }
  }
}

// When a gap closes, if it shrinks by `shrinkage` over the whole move.
fn closes(gap: Int, shrinkage: Int) -> Instant? {
  if gap <= shrinkage { Instant { part: gap, whole: shrinkage } } else { none }
}
