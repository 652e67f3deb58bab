// Why a vehicle that meets the car short of a join can only be first touched at that join.
part of touch

proof fn only_joins_once(past: Int, moved: Int, met: Instant) {
  require not is_past(past, moved, met)
  claim if past >= 0 { moved > past }
  claim every at: Instant {
    if is_past(past, moved, at) and not is_earlier(at, met) {
      past >= 0 and at.part * moved >= (moved - past) * at.whole
    }
  }
}

proof fn overlap_is_unbroken(car: Car, body: Body, first: Instant, between: Instant) {
  require overlaps(car, body, first) and not is_earlier(between, first)
  claim every at: Instant {
    if overlaps(car, body, at) and not is_earlier(at, between) { overlaps(car, body, between) }
  }
}
