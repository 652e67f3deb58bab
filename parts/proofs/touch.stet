// Why a vehicle that meets the car short of a join can only be first touched at that join.
part of touch

// Something that moves evenly doesn't turn back.
proof fn goes_one_way(past: Int, moved: Int, at: Instant, later: Instant) {
  require not is_earlier(later, at)
  claim if moved >= 0 and is_past(past, moved, at) { is_past(past, moved, later) }
  claim if moved <= 0 and is_past(past, moved, later) { is_past(past, moved, at) }
}

proof fn only_joins_once(past: Int, moved: Int, met: Instant) {
  require not is_past(past, moved, met)
  claim if past >= 0 { moved > past }
  claim every at: Instant {
    if is_past(past, moved, at) and not is_earlier(at, met) {
      past >= 0 and at.part * moved >= (moved - past) * at.whole
    }
  } by {
    if not is_earlier(at, met) { goes_one_way(past, moved, met, at) }
  }
}

proof fn overlap_is_unbroken(car: Car, body: Body, first: Instant, between: Instant) {
  require overlaps(car, body, first) and not is_earlier(between, first)
  claim every at: Instant {
    if overlaps(car, body, at) and not is_earlier(at, between) { overlaps(car, body, between) }
  } by {
    if not is_earlier(at, between) {
      goes_one_way(body.ahead + body.length, body.moved - car.moved, first, between)
      goes_one_way(body.ahead + body.length, body.moved - car.moved, between, at)
      goes_one_way(car.length - body.ahead, car.moved - body.moved, first, between)
      goes_one_way(car.length - body.ahead, car.moved - body.moved, between, at)
    }
  }
}
