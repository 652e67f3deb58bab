// Why every sign of the route is on a known segment, and why a wish settles what steering would.
part of route

// Every sign of the route is on a known segment, so the claims about hits leave none out.
pub proof fn legs_are_known(way: Route, at: Size, index: Size) {
  require at < way.leg_count and index < way.tracks[way.legs[at].stretch].length()
  claim way.straightened_segment(way.legs[at].start + index) is not none
  claim way.known_segment(way.legs[at].start + index) is some(segment)
    and way.has_segment(at, index, segment)
}

// Whether a car that wants no side is level with one that does, and as far out on that side as it
// can be.
pub spec fn steers_as_wished(steering: Car, wishing: Car) -> Bool {
  side = wishing.wanted_side else return false
  steering.wanted_side is none
    and steering.distance == wishing.distance
    and steering.across == if side is :left { -(1 << 28) } else { 1 << 28 }
}

spec fn Route.is_extended_from(self, before: Route, car: Car) -> Bool {
  @tracks == before.tracks
    and continues(@known_legs(), before.known_legs())
    and @is_settled_for(car, before.leg_count)
}

pub proof fn settles_alike(
  wished: Route,
  steered: Route,
  before: Route,
  wishing: Car,
  steering: Car,
) {
  require wished.is_extended_from(before, wishing) and steered.is_extended_from(before, steering)
  require steers_as_wished(steering, wishing)
  claim wished.known_legs() == steered.known_legs()

  prove every at in 0..min(wished.leg_count, steered.leg_count) {
    wished.legs[at] == steered.legs[at]
  }
}
