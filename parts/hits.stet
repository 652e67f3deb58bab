// The table of all that the car touched in its move, which is filled afresh for each frame.
part proofs/hits

import ./camera { Car, units_ahead }
import ./course { StretchId, segment_length }
import ./route { Leg, Route }
import ./sort { sort_in_place }
import ./touch { Body, Instant }
import ./track { Solid, Track }
import ./traffic { most_vehicles }

// A place is a position in the list that the game gave, from 0.
pub type Thing = sign(stretch: StretchId, place: Size) | vehicle(place: Size)

// What the car touched, and how far that now is ahead of the car and to its right.
pub data Hit { thing: Thing, ahead: Int, right: Int }

data Touch { at: Instant, hit: Hit }

// The first `count` of each list are this frame's. The sort has to move each hit with its moment,
// but the game is lent a slice of plain hits and a frame can't allocate one. So `fill` ends by
// copying them from `touches` to `hits`.
pub type HitTable { touches: List<Touch>, hits: List<Hit>, count: Size = 0 }
  claim @count <= @touches.size == @hits.size

// There's room for every solid sign and every vehicle, so no hit is ever dropped.
pub fn HitTable.new(tracks: [Track]) -> HitTable {
  claim result.is_made_for(tracks) and result.list().is_empty()

  hit = Hit { thing: :vehicle(0), ahead: 0, right: 0 }
  unset = Touch { at: Instant { part: 0, whole: 1 }, hit }
  var touches = List.filled(most_vehicles, unset)
  for laid in tracks { touches.grow_by(laid.solids.size, unset) }
  HitTable { hits: List.filled(touches.size, hit), touches }
}

pub fn HitTable.list(self) -> [Hit] { @hits[..@count] }

pub fn HitTable.fill(edit self, way: Route, bodies: [Body?], car: Car) {
  proved require @is_made_for(way.tracks) and traffic.is_known_around(way, car)
  proved require bodies.size <= most_vehicles and touch.are_in_range(bodies)
  claim @is_made_for(way.tracks) and @is_filled_from(way, bodies, car)

  @count = 0
  @add_signs(way, car)
  @add_vehicles(bodies, car)
  spec unsorted = @found()
  prove are_touches_of(unsorted, way, bodies, car)
  proof winning_is_an_order(unsorted)
  sort_in_place(edit @touches[..@count], (one, other) => one.comes_before(other))
  proof order_is_no_matter(@found(), unsorted, way, bodies, car)
  for at in 0..@count {
    invariant every done in 0..at { @hits[done] == @touches[done].hit }

    @hits[at] = @touches[at].hit
  }
}

// Adds every sign that the car touched. This goes by the route and not the view, since a fast car
// leaves signs far behind the camera.
fn HitTable.add_signs(edit self, way: Route, car: Car) {
  proved require @is_made_for(way.tracks) and traffic.is_known_around(way, car) and @count == 0
  claim @is_made_for(way.tracks) and @count + most_vehicles <= @touches.size
  claim are_distinct(@found())
  claim every one in @found() { is_on_sign(one, way, car) and one.hit.thing is :sign(_, _) }
  claim every leg in way.known_legs() { has_signs(@found(), leg, way, car) }

  (from, to) = swept_segments(car)
  legs = way.known_legs()
  (start, last) = (way.leg_at(from), way.leg_at(to))
  spec var unsearched = 0
  for at in start..last + 1 {
    // The legs' stretches only go up, so each is searched once, and there's room for its signs.
    invariant unsearched == if at == start { 0 } else { legs[at - 1].stretch + 1 }
    invariant @count <= solids_before(way.tracks, unsearched)
    invariant every one in @found() {
      is_on_sign(one, way, car) and is_on_earlier_stretch(one, unsearched)
    }

    proof solids_add_up(way.tracks, unsearched, legs[at].stretch)
    proof solids_add_up(way.tracks, legs[at].stretch + 1, way.tracks.size)
    spec before = @found()
    @add_leg_signs(legs[at], way, car)
    prove every done in start..at { has_signs(@found(), legs[done], way, car) } by {
      keeps_signs(@found(), before, legs[done], way, car)
    }

    spec unsearched = legs[at].stretch + 1
  }

  prove every at, leg in legs {
    if at < start or at > last { has_signs(@found(), leg, way, car) }
  } by {
    prove every solid in way.tracks[leg.stretch].solids {
      has_sign(@found(), solid, leg, way, car)
    } by {
      is_out_of_reach(@found(), solid, leg, way, car)
    }
  }
}

// Adds those of one leg.
fn HitTable.add_leg_signs(edit self, leg: Leg, way: Route, car: Car) {
  proved require traffic.is_known_around(way, car) and way.known_legs().has(leg)
  proved require @count + leg_solids(leg, way).size <= @touches.size and are_distinct(@found())
  proved require every one in @found() { is_on_earlier_stretch(one, leg.stretch) }
  claim @adds_to(old self, leg_solids(leg, way).size) and are_distinct(@found())
  claim every at in old @count..@count {
    is_on_sign(@touches[at], way, car) and is_on_earlier_stretch(@touches[at], leg.stretch + 1)
  }

  claim has_signs(@found(), leg, way, car)

  (from, to) = swept_segments(car)
  solids = way.tracks[leg.stretch].solids_on(from - leg.start, to - leg.start)
  for at, solid in solids {
    invariant @adds_to(old self, at) and are_distinct(@found())
    invariant every added in old @count..@count {
      is_on_sign(@touches[added], way, car) and any done in 0..at {
        @touches[added].hit.thing == :sign(leg.stretch, solids[done].place)
      }
    }

    invariant every done in 0..at { has_sign(@found(), solids[done], leg, way, car) }

    number = leg.start + solid.sign.segment
    roads = way.straightened_roads(number) else way.segment_at(number).near
    body = Body {
      ahead: (number - car.segment()) * segment_length - car.travelled(),
      right: roads.position_of(solid.sign) - car.across,
      half_width: solid.sign.solid_half_width,
    }

    prove body_of_sign(solid, leg, way, car) == body
    @add_if_touched(car, :sign(leg.stretch, solid.place), body)
  }

  prove every solid in way.tracks[leg.stretch].solids {
    has_sign(@found(), solid, leg, way, car)
  } by {
    is_out_of_reach(@found(), solid, leg, way, car)
  }
}

// The numbers of the first and last segments that any part of the car was on in its move.
fn swept_segments(car: Car) -> (Int, Int) {
  rear = car.travelled() + min(-car.moved, 0)
  front = car.travelled() + max(-car.moved, 0) + car.length
  (car.segment() + rear.floor_div(segment_length), car.segment() + front / segment_length)
}

// Adds every vehicle that the car touched.
fn HitTable.add_vehicles(edit self, bodies: [Body?], car: Car) {
  proved require @count + bodies.size <= @touches.size and touch.are_in_range(bodies)
  proved require are_distinct(@found()) and every one in @found() { one.hit.thing is :sign(_, _) }
  claim @adds_to(old self, bodies.size) and are_distinct(@found())
  claim every at in old @count..@count { is_on_vehicle(@touches[at], bodies, car) }
  claim every place, body in bodies { has_thing(@found(), :vehicle(place), body, car) }

  for place, body in bodies {
    invariant @adds_to(old self, place) and are_distinct(@found())
    invariant every at in old @count..@count {
      is_on_vehicle(@touches[at], bodies, car)
        and @touches[at].hit.thing is :vehicle(done)
        and done < place
    }

    invariant every done in 0..place { has_thing(@found(), :vehicle(done), bodies[done], car) }

    if body is some(near) { @add_if_touched(car, :vehicle(place), near) }
  }
}

fn HitTable.add_if_touched(edit self, car: Car, thing: Thing, body: Body) {
  proved require @count < @touches.size and body.is_in_range()
  proved require are_distinct(@found()) and every one in @found() { one.hit.thing != thing }
  claim @adds_to(old self, 1) and are_distinct(@found()) and has_thing(@found(), thing, body, car)
  claim if @count > old @count {
    @touches[old @count].is_on(thing, body, car) and @touches[old @count].hit.thing == thing
  }

  at = touch.first_touch(car, body) else return
  @touches[@count] = Touch { at, hit: Hit { thing, ahead: body.ahead, right: body.right } }
  @count += 1
}

fn Touch.comes_before(self, other: Touch) -> Bool {
  claim result == @wins_over(other)

  @at.is_before(other.at)
    or not other.at.is_before(@at) and rank(@hit.thing) < rank(other.hit.thing)
}

// Of things that are touched at the same moment, the one with the lowest rank comes first.
table rank(thing: Thing) -> (Int, Int, Int) {
  :sign(stretch, place) => (0, stretch, place)
  :vehicle(place)       => (1, 0, place)
}

// The definitions that the claims use.

pub spec fn HitTable.is_made_for(self, tracks: [Track]) -> Bool {
  @touches.size == solids_before(tracks, tracks.size) + most_vehicles
}

spec fn solids_before(tracks: [Track], end: Int) -> Int {
  claim result >= 0

  last = tracks.get(end - 1) else return 0
  solids_before(tracks, end - 1) + last.solids.size
}

// Whether the list has just the things that the car touched, each once, in the order that it first
// touched them.
pub spec fn HitTable.is_filled_from(self, way: Route, bodies: [Body?], car: Car) -> Bool {
  opaque
  every at, hit in @list() { hit == @touches[at].hit }
    and are_touches_of(@found(), way, bodies, car)
    and are_in_order(@found())
}

spec fn HitTable.found(self) -> [Touch] { @touches[..@count] }

spec fn are_touches_of(found: [Touch], way: Route, bodies: [Body?], car: Car) -> Bool {
  every one in found { is_on_sign(one, way, car) or is_on_vehicle(one, bodies, car) }
    and every leg in way.known_legs() { has_signs(found, leg, way, car) }
    and every place, body in bodies { has_thing(found, :vehicle(place), body, car) }
    and are_distinct(found)
}

spec fn are_distinct(found: [Touch]) -> Bool { found.all_distinct(one => one.hit.thing) }

spec fn are_in_order(found: [Touch]) -> Bool {
  every j in 0..found.size {
    every i in 0..j { not found[j].wins_over(found[i]) }
  }
}

spec fn is_on_sign(one: Touch, way: Route, car: Car) -> Bool {
  any leg in way.known_legs() {
    any solid in leg_solids(leg, way) {
      one.is_on(:sign(leg.stretch, solid.place), body_of_sign(solid, leg, way, car), car)
    }
  }
}

spec fn is_on_vehicle(one: Touch, bodies: [Body?], car: Car) -> Bool {
  any place, body in bodies { one.is_on(:vehicle(place), body, car) }
}

spec fn has_signs(found: [Touch], leg: Leg, way: Route, car: Car) -> Bool {
  every solid in leg_solids(leg, way) { has_sign(found, solid, leg, way, car) }
}

spec fn has_sign(found: [Touch], solid: Solid, leg: Leg, way: Route, car: Car) -> Bool {
  has_thing(found, :sign(leg.stretch, solid.place), body_of_sign(solid, leg, way, car), car)
}

// Whether a thing has been found by the time of any moment at which the car touches it.
spec fn has_thing(found: [Touch], thing: Thing, body: Body?, car: Car) -> Bool {
  every other: Touch {
    if other.is_on(thing, body, car) {
      any one in found {
        one.hit == other.hit and not touch.is_earlier(other.at, one.at)
      }
    }
  }
}

// Whether the car touches this thing at the touch's moment, and the hit says where the thing is.
spec fn Touch.is_on(self, thing: Thing, body: Body?, car: Car) -> Bool {
  opaque
  body is some(known)
    and touch.touches(car, known, @at)
    and @hit == Hit { thing, ahead: known.ahead, right: known.right }
}

spec fn Touch.wins_over(self, other: Touch) -> Bool {
  opaque
  if touch.is_earlier(@at, other.at) { return true }
  if touch.is_earlier(other.at, @at) { return false }
  match (@hit.thing, other.hit.thing) {
    (:sign(stretch, place), :sign(its_stretch, its_place)) =>
      stretch < its_stretch or stretch == its_stretch and place < its_place
    (:sign(_, _), :vehicle(_)) => true
    (:vehicle(_), :sign(_, _)) => false
    (:vehicle(place), :vehicle(its_place)) => place < its_place
  }
}

spec fn leg_solids(leg: Leg, way: Route) -> [Solid] {
  if way.tracks.get(leg.stretch) is some(laid) { laid.solids } else { [] }
}

// A sign of the route has none only if it's further from the car than an Int can say.
spec fn body_of_sign(solid: Solid, leg: Leg, way: Route, car: Car) -> Body? {
  opaque
  number = leg.start + solid.sign.segment
  across = (try way.straightened_segment(number)).sign_across(solid.sign)
  (ahead, right) = (number * segment_length - car.distance, across - car.across)
  if max(ahead.abs(), right.abs()) > Int.max_value() { return none }
  Body { ahead, right, half_width: solid.sign.solid_half_width }
}
