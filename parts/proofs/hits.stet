// Why what the search skips can't be touched.
part of hits

// So the table of traffic has every vehicle that the car could have touched.
pub proof fn is_within_reach(car: Car, body: Body) {
  spec gained = body.moved - car.moved

  claim every at: Instant {
    if touch.touches(car, body, at) {
      min(gained, 0) - body.length <= body.ahead <= max(gained, 0) + car.length
        and body.ahead.abs() <= units_ahead
    }
  }
}
