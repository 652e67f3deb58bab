// Finds what the car touched first since the last frame.
import ./camera { Car }
import ./touch { Body, Instant }
import ./traffic { Spot }

// A place is a position in the list that the game gave, from 0.
pub type Thing = | vehicle(place: Size)

// What the car touched, and how far that now is ahead of the car and to its right.
pub data Hit { thing: Thing, ahead: Int, right: Int }

data Touch { at: Instant, hit: Hit }

pub fn first_hit(spots: [Spot], car: Car) -> Hit? {
  var first: Touch? = none
  for spot in spots {
    body = Body {
      ahead: spot.ahead,
      right: spot.across - car.across,
      half_width: spot.vehicle.solid_half_width,
      length: spot.vehicle.length,
      moved: spot.vehicle.moved,
    }

    keep_first(edit first, car, :vehicle(spot.place), body)
  }

  first?.hit
}

fn keep_first(edit first: Touch?, car: Car, thing: Thing, body: Body) {
  at = touch.first_touch(car, body) else return
  found = Touch { at, hit: Hit { thing, ahead: body.ahead, right: body.right } }
  if first is some(kept) and not found.comes_before(kept) { return }
  first = found
}

fn Touch.comes_before(self, other: Touch) -> Bool {
  @at.is_before(other.at) or not other.at.is_before(@at) and wins_tie(@hit.thing, other.hit.thing)
}

table wins_tie(thing: Thing, other: Thing) -> Bool {
  :vehicle(place) | :vehicle(other_place) => place < other_place
}
