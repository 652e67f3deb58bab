// Why the search has room for all that it finds, why what it skips can't be touched, and why the
// touches can be put in order.
part of hits

// Whether the table has what it had before, and then at most this many more.
spec fn HitTable.adds_to(self, before: HitTable, most: Int) -> Bool {
  @touches.size == before.touches.size
    and before.count <= @count <= before.count + most
    and every at in 0..before.count { @touches[at] == before.touches[at] }
}

// Whether a touch is on a sign of a stretch that's earlier than this one.
spec fn is_on_earlier_stretch(one: Touch, stretch: Int) -> Bool {
  one.hit.thing is :sign(its_stretch, _) and its_stretch < stretch
}

proof fn solids_add_up(tracks: [Track], end: Int, later: Int) {
  require 0 <= end <= later <= tracks.size
  claim solids_before(tracks, end) <= solids_before(tracks, later)
}

proof fn keeps_signs(found: [Touch], before: [Touch], leg: Leg, way: Route, car: Car) {
  require every one in before { found.has(one) } and has_signs(before, leg, way, car)
  claim has_signs(found, leg, way, car)
}

proof fn order_is_no_matter(
  found: [Touch],
  before: [Touch],
  way: Route,
  bodies: [Body?],
  car: Car,
) {
  require is_permutation(found, before) and are_touches_of(before, way, bodies, car)
  claim are_touches_of(found, way, bodies, car)

  permutation_has_same_items(found, before)
  permutation_distinct(found, before, one => one.hit.thing)
}

proof fn winning_is_an_order(found: [Touch]) {
  claim is_strict_weak_order(found, (one, other) => one.wins_over(other))
}

proof fn is_out_of_reach(found: [Touch], solid: Solid, leg: Leg, way: Route, car: Car) {
  spec swept = swept_segments(car)

  claim if not (swept.0 <= leg.start + solid.sign.segment <= swept.1) {
    has_sign(found, solid, leg, way, car)
  }

  if body_of_sign(solid, leg, way, car) is some(body) { is_within_reach(car, body) }
}

// The table of traffic only leaves out vehicles that the car couldn't have touched.
pub proof fn far_traffic_is_no_matter(
  hit_table: HitTable,
  way: Route,
  near: [Body?],
  all: [Body?],
  car: Car,
) {
  require hit_table.is_filled_from(way, near, car) and near.size == all.size
  require every place, body in near { traffic.stands_for(body, all[place]) }
  claim hit_table.is_filled_from(way, all, car)

  prove every place, body in all { has_thing(hit_table.found(), :vehicle(place), body, car) } by {
    // No move is long enough to reach them.
    if body is some(known) { is_within_reach(car, known) }
  }
}

proof fn is_within_reach(car: Car, body: Body) {
  spec gained = body.moved - car.moved

  claim every at: Instant {
    if touch.touches(car, body, at) {
      min(gained, 0) - body.length <= body.ahead <= max(gained, 0) + car.length
        and body.ahead.abs() <= units_ahead
    }
  }
}
