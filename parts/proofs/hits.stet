// Why the search ends with the first touch, and why what it skips can't be touched.
part of hits

// Whether all that wins over `now` wins over `before` too.
spec fn improves(now: Touch?, before: Touch?) -> Bool {
  every other: Touch {
    if other.wins_over(now) { other.wins_over(before) }
  }
}

proof fn one_improves(found: Touch, kept: Touch) {
  claim if found.wins_over(kept) { improves(found, kept) } else { improves(kept, found) }
}

proof fn is_out_of_reach(first: Touch?, solid: Solid, leg: Leg, way: Route, car: Car) {
  spec swept = swept_segments(car)

  claim if not (swept.0 <= leg.start + solid.sign.segment <= swept.1) {
    beats_sign(first, solid, leg, way, car)
  }

  if body_of_sign(solid, leg, way, car) is some(body) { is_within_reach(car, body) }
}

// So the table of traffic has every vehicle that the car could have touched.
pub proof fn is_within_reach(car: Car, body: Body) {
  spec gained = body.moved - car.moved

  claim every at: Instant {
    if touch.touches(car, body, at) {
      min(gained, 0) - body.length <= body.ahead <= max(gained, 0) + car.length
        and body.ahead.abs() <= units_ahead
    }
  }
}
