// Follows a vehicle through the course, to find where it is on the route and any join that it has
// just crossed.
import ./camera { Move }
import ./course { Side, StretchId, segment_length }
import ./route { Route }

// A place where another branch leads onto the route, and how many units past it a vehicle now is.
// That's negative if the vehicle has left the route there.
pub data Join { number: Int, past: Move }

// The number of the route's segment that's as far past the join as the vehicle is.
pub fn Join.segment(self) -> Int {
  proved require @number.abs() <= 1 << 59

  @number + @past.floor_div(segment_length)
}

// The number of the segment that a vehicle's move ends on, if that's on the route, and any join
// that the move crosses. Two joins have a whole junction between them, so no move crosses both.
// This counts in segments, since a distance along the whole route may not fit in an Int.
pub data Trail { number: Int? = none, join: Join? = none }

// How far a vehicle is past the start of one of the stretches on its way.
data Point { stretch: StretchId, past: Int }

// Follows a vehicle that has `moved` to this distance from the start of a stretch, taking `side` at
// every fork. A negative distance goes back along the route.
pub fn follow(way: Route, from: StretchId, distance: Int, moved: Move, side: Side) -> Trail {
  claim result.number == number_reached(way, from, distance.floor_div(segment_length), side)
  claim result.join == join_crossed(way, from, distance, moved, side)
  claim result.is_in_range()

  var point = Point { stretch: from, past: distance }
  if from >= way.tracks.size { return Trail {} }
  if distance < 0 { return Trail { number: number_at(way, point) } }

  // Each link leads to a later stretch, so this never runs out. It ends without the claims' help,
  // so a program that adds the package isn't warned of it.
  var join: Join? = none
  for passed in 0..way.tracks.size {
    invariant passed <= point.stretch < way.tracks.size and point.past >= 0
    invariant number_reached(way, from, distance.floor_div(segment_length), side)
      == number_reached(way, point.stretch, point.past.floor_div(segment_length), side)
    invariant moved > 0 or join is none
    invariant join_after(way, from, distance, moved, side)
      == (join else join_after(way, point.stretch, point.past, moved, side))

    next = from_next_stretch(way, point, side) else break
    if next.past < 0 {
      // It's on this stretch, but an oncoming vehicle may have begun its move past the end.
      if next.past >= moved { join = join_left(way, point, moved, side) }
      break
    }

    if next.past < moved and join is none { join = join_between(way, point, next, side) }
    point = next
  }

  Trail { number: number_at(way, point), join }
}

// The join at which an oncoming vehicle left the route, if that's among the links that it came back
// over.
fn join_left(way: Route, now: Point, moved: Move, side: Side) -> Join? {
  proved require now.stretch < way.tracks.size and now.past >= 0
  proved require (from_next_stretch(way, now, side)?.past else -1) < 0
  claim result == join_after(way, now.stretch, now.past, moved, side)
  claim (result?.number else 0).abs() <= 1 << 59

  var point = now
  for passed in 0..way.tracks.size {
    invariant passed <= point.stretch < way.tracks.size and point.past >= -4096
    invariant point == now or point.past < 0
    invariant join_after(way, now.stretch, now.past, moved, side)
      == join_after(way, point.stretch, point.past, moved, side)

    next = try from_next_stretch(way, point, side)
    if next.past < moved { return none }
    if join_between(way, point, next, side) is some(join) { return join }
    point = next
  }

  none
}

// The same point, measured from the stretch that comes next. There's none after a finish.
inline fn from_next_stretch(way: Route, point: Point, side: Side) -> Point? {
  proved require point.stretch < way.tracks.size and point.past >= -4096

  laid = way.tracks[point.stretch]
  stretch = match laid.ending {
    :finish => return none
    :goes_to(next) => next
    :forks(fork) => if side is :left { fork.left } else { fork.right }
  }

  Point { stretch, past: point.past - laid.length() * segment_length }
}

// The number of the segment that a point is on, if the route has its stretch.
fn number_at(way: Route, point: Point) -> Int? {
  way.known_legs()[try way.leg_of(point.stretch)].start + point.past.floor_div(segment_length)
}

// A link is a join if it leads onto the route, and isn't on the route itself. The side matters even
// if a fork's two roads lead to one stretch, since they're far apart until then.
fn join_between(way: Route, from: Point, to: Point, side: Side) -> Join? {
  proved require to.stretch > 0 and -4096 <= to.past <= 4096

  (legs, at) = (way.known_legs(), try way.leg_of(to.stretch))
  is_route = legs[at - 1].stretch == from.stretch and (legs[at].branch else side) == side
  if is_route { none } else { Join { number: legs[at].start, past: to.past } }
}

// The definitions that the claims use.

// The number of the segment that's `index` on from a stretch's start, by way of `side` at each
// fork, if the stretch that has it is on the route.
pub spec fn number_reached(way: Route, stretch: Int, index: Int, side: Side) -> Int? {
  decreases way.tracks.size - stretch

  laid = try way.tracks.get(stretch)
  beyond = index - laid.length()
  match laid.ending {
    :goes_to(next) if beyond >= 0 => number_reached(way, next, beyond, side)
    :forks(fork) if beyond >= 0 =>
      number_reached(way, if side == :right { fork.right } else { fork.left }, beyond, side)
    else => (try way.known_legs().first_where(leg => leg.stretch == stretch)).start + index
  }
}

// The join that a vehicle is past at one end of its move, and short of at the other. One that's
// measured back from its stretch is on the route all the way.
pub spec fn join_crossed(way: Route, stretch: Int, distance: Int, moved: Int, side: Side) -> Join? {
  if distance < 0 { none } else { join_after(way, stretch, distance, moved, side) }
}

spec fn join_after(way: Route, stretch: Int, distance: Int, moved: Int, side: Side) -> Join? {
  decreases way.tracks.size - stretch

  laid = try way.tracks.get(stretch)
  next = match laid.ending {
    :finish => return none
    :goes_to(to) => to
    :forks(fork) => if side == :right { fork.right } else { fork.left }
  }

  past = distance - laid.length() * segment_length
  if past < 0 and past - moved < 0 { return none }

  // The limits are true of any link that's crossed, and only show that `past` fits in a `Join`.
  if (past < 0 or past - moved < 0)
      and -4096 <= past <= 4096
      and not leaves_by(way, stretch, side) {
    if way.known_legs().first_where(leg => leg.stretch == next) is some(leg) {
      return Join { number: leg.start, past }
    }
  }

  join_after(way, next, past, moved, side)
}

// Whether the route leaves a stretch the way that a vehicle on this side does.
spec fn leaves_by(way: Route, stretch: Int, side: Side) -> Bool {
  legs = way.known_legs()
  any at in 1..legs.size {
    legs[at - 1].stretch == stretch and (legs[at].branch is none or legs[at].branch == side)
  }
}

pub spec fn Trail.is_in_range(self) -> Bool {
  (@number else 0).abs() <= 1 << 59 and (@join?.number else 0).abs() <= 1 << 59
}
