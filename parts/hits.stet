// Finds what the car touched first since the last frame.
import ./camera { Car }
import ./course { StretchId, segment_length }
import ./route { Route }
import ./touch { Body, Instant }
import ./traffic { Spot }

// A place is a position in the list that the game gave, from 0.
pub type Thing = sign(stretch: StretchId, place: Size) | vehicle(place: Size)

// What the car touched, and how far that now is ahead of the car and to its right.
pub data Hit { thing: Thing, ahead: Int, right: Int }

data Touch { at: Instant, hit: Hit }

pub fn first_hit(way: Route, spots: [Spot], car: Car) -> Hit? {
  var first: Touch? = none
  try_signs(edit first, way, car)
  try_vehicles(edit first, spots, car)
  first?.hit
}

// This goes by the route and not the view, since a fast car leaves signs far behind the camera.
fn try_signs(edit first: Touch?, way: Route, car: Car) {
  (from, to) = swept_segments(car)
  for leg in way.known_legs()[way.leg_at(from)..=way.leg_at(to)] {
    for solid in way.tracks[leg.stretch].solids_on(from - leg.start, to - leg.start) {
      number = leg.start + solid.sign.segment
      body = Body {
        ahead: (number - car.segment()) * segment_length - car.travelled(),
        right: way.segment_at(number).position_of(solid.sign) - car.across,
        half_width: solid.sign.solid_half_width,
      }

      keep_first(edit first, car, :sign(leg.stretch, solid.place), body)
    }
  }
}

// The numbers of the first and last segments that any part of the car was on in its move.
fn swept_segments(car: Car) -> (Int, Int) {
  rear = car.travelled() + min(-car.moved, 0)
  front = car.travelled() + max(-car.moved, 0) + car.length
  (car.segment() + rear.floor_div(segment_length), car.segment() + front / segment_length)
}

fn try_vehicles(edit first: Touch?, spots: [Spot], car: Car) {
  for spot in spots {
    body = Body {
      ahead: spot.ahead,
      right: spot.across - car.across,
      half_width: spot.vehicle.solid_half_width,
      length: spot.vehicle.length,
      moved: spot.vehicle.moved,
    }

    keep_first(edit first, car, :vehicle(spot.place), body)
  }
}

fn keep_first(edit first: Touch?, car: Car, thing: Thing, body: Body) {
  at = touch.first_touch(car, body) else return
  found = Touch { at, hit: Hit { thing, ahead: body.ahead, right: body.right } }
  if first is some(kept) and not found.comes_before(kept) { return }
  first = found
}

fn Touch.comes_before(self, other: Touch) -> Bool {
  @at.is_before(other.at)
    or not other.at.is_before(@at) and rank(@hit.thing) < rank(other.hit.thing)
}

// Of things that are touched at the same moment, the one with the lowest rank is reported.
table rank(thing: Thing) -> (Int, Int, Int) {
  :sign(stretch, place) => (0, stretch, place)
  :vehicle(place)       => (1, 0, place)
}
