// The way through a course, as one line of segments that are numbered from the start.
//
// A route is a list of legs that only grows. It's known as far as the finish, or the first fork
// that the car hasn't reached. Nothing else records a choice, so nothing else can disagree with
// one.
part survey, proofs/route

import ./camera { Car }
import ./course { BadCourse, Course, Side, StretchId, segment_length }
import ./junction { Roads, junction_segments, parting_segments, widening_segments }
import ./segment { Segment }
import ./track { Shape, Track, most_segments }

// One stretch of the route.
pub data Leg {
  stretch: StretchId,
  start: Int,            // The number of its first segment.
  middle: Int,           // Where the middle of its road is, across the course.
  branch: Side? = none,  // The side that was taken to reach it, if it follows a fork.
}

// `legs` has room for every stretch, so that driving never allocates. The first `leg_count` are
// set.
pub type Route {
  pub readonly tracks: List<Track>,
  pub readonly picture_count: Size,
  legs: List<Leg>,
  leg_count: Size,
  leg_positions: List<Size>,  // For each stretch of the route, its position in `legs`.
} where 1 <= leg_count <= legs.size
  claim @legs.size == @tracks.size == @leg_positions.size
  claim every index, laid in @tracks { laid.is_sound(index, @tracks.size, @picture_count) }
  claim every at in 0..@leg_count {
    at <= @legs[at].stretch < @tracks.size and is_in_range(@legs[at])
  }
  claim every j in 0..@leg_count {
    every i in 0..j {
      @legs[i].start <= @legs[j].start and @legs[i].stretch < @legs[j].stretch
    }
  }
  claim every at in 0..@leg_count { @leg_positions[@legs[at].stretch] == at }
  // The route starts on the first stretch, and goes where the course's endings lead.
  claim @legs[0] == Leg { stretch: 0, start: 0, middle: 0 }
  claim every at in 1..@leg_count { follows(@legs[at], @legs[at - 1], @tracks) }

pub fn Route.new(course: Course, picture_count: Size) -> Route fails BadCourse {
  claim succeeds == track.can_be_laid_out(course, picture_count)
  claim if succeeds {
    result.is_of(course) and result.picture_count == picture_count and result.known_legs().size == 1
  }

  tracks = track.lay_out(course, picture_count)
  legs = List.filled(tracks.size, Leg { stretch: 0, start: 0, middle: 0 })
  leg_positions = List<Size>.filled(tracks.size, 0)
  Route { tracks, picture_count, legs, leg_count: 1, leg_positions }
}

pub fn Route.known_legs(self) -> [Leg] { @legs[..@leg_count] }

// Takes every fork that the car has reached, and follows the course on to the next one.
pub fn Route.extend(edit self, car: Car) {
  claim continues(@known_legs(), (old self).known_legs())
  claim @is_settled_for(car, (old self).known_legs().size)
  claim @tracks == old @tracks and @picture_count == old @picture_count

  while @next_leg(car) is some(leg) {
    @legs[@leg_count] = leg
    @leg_positions[leg.stretch] = @leg_count
    @leg_count += 1
  }
}

fn Route.next_leg(self, car: Car) -> Leg? {
  spec newest = @legs[@leg_count - 1]

  claim (result is none) == @stops_at(newest, car)
  claim if result is some(leg) {
    follows(leg, newest, @tracks)
      and is_chosen_by(car, leg, newest)
      and is_in_range(leg)
      and newest.stretch < leg.stretch < @tracks.size
  }

  last = @legs[@leg_count - 1]
  laid = @tracks[last.stretch]
  start = last.start + laid.length()
  match laid.ending {
    :finish => none
    :goes_to(stretch) => Leg { stretch, start, middle: last.middle }
    :forks(fork) => {
      if car.segment() < last.start + laid.shapes.size + widening_segments { return none }
      match car.side_at(last.middle) {
        :left => Leg { stretch: fork.left, start, middle: last.middle - fork.spread, branch: :left }
        :right => Leg {
          stretch: fork.right,
          start,
          middle: last.middle + fork.spread,
          branch: :right,
        }
      }
    }
  }
}

// The position in `known_legs` of the leg that has the segment with this number.
pub fn Route.leg_at(self, number: Int) -> Size {
  claim @is_on_leg(result, number)

  max(@known_legs().partition_point(leg => leg.start <= number) - 1, 0)
}

// A stretch's position in `known_legs`, if the route has it.
pub fn Route.leg_of(self, stretch: StretchId) -> Size? {
  claim result == @known_legs().find_where(leg => leg.stretch == stretch)

  at = try @leg_positions.get(stretch)
  if at < @leg_count and @legs[at].stretch == stretch { at } else { none }
}

// The definitions that the claims use.

pub spec fn continues(now: [Leg], before: [Leg]) -> Bool {
  now.size >= before.size and every at, leg in before { now[at] == leg }
}

pub spec fn Route.is_of(self, course: Course) -> Bool {
  @tracks.size == course.stretches.size
    and every index, laid in @tracks { laid.is_from(course.stretches[index]) }
}

// Each stretch is later in the list than the last, so a route can only get so far.
spec fn is_in_range(leg: Leg) -> Bool {
  0 <= leg.start <= leg.stretch * (most_segments + junction_segments)
    and leg.middle.abs() <= leg.stretch * 4000
}

// Whether a leg is where the one before it leads, on the side that its `branch` names.
spec fn follows(leg: Leg, before: Leg, tracks: [Track]) -> Bool {
  laid = tracks.get(before.stretch) else return false
  moved = leg.middle - before.middle
  leg.start == before.start + laid.length() and match laid.ending {
    :finish => false
    :goes_to(next) => leg.branch is none and leg.stretch == next and moved == 0
    :forks(fork) => match leg.branch {
      some(:left) => leg.stretch == fork.left and moved == -fork.spread
      some(:right) => leg.stretch == fork.right and moved == fork.spread
      none => false
    }
  }
}

// Whether the legs from `first_new` on are all that this car settles, and no more.
pub spec fn Route.is_settled_for(self, car: Car, first_new: Int) -> Bool {
  @stops_at(@legs[@leg_count - 1], car)
    and every at in max(first_new, 1)..@leg_count { is_chosen_by(car, @legs[at], @legs[at - 1]) }
}

// A fork is only taken by a car that has reached it. It goes to the wanted side, or with none to
// the side that the car is on.
spec fn is_chosen_by(car: Car, leg: Leg, before: Leg) -> Bool {
  side = leg.branch else return true
  car.distance >= (leg.start - junction_segments + widening_segments) * segment_length
    and if car.wanted_side is some(wanted) {
      side == wanted
    } else {
      (side is :right) == (car.across > before.middle)
    }
}

// Whether a leg ends at the finish, or at a fork that the car hasn't reached.
spec fn Route.stops_at(self, leg: Leg, car: Car) -> Bool {
  laid = @tracks.get(leg.stretch) else return false
  match laid.ending {
    :finish => true
    :goes_to(_) => false
    :forks(_) => car.distance < (leg.start + laid.shapes.size + widening_segments) * segment_length
  }
}

// Whether no segment before number `end` depends on a fork that's still open.
pub spec fn Route.is_known_before(self, end: Int) -> Bool {
  last = @legs[@leg_count - 1]
  laid = @tracks[last.stretch]
  laid.ending is :finish or end <= last.start + laid.length()
}

// The first leg also has the road before the start, and the last has the road past the finish.
pub spec fn Route.is_on_leg(self, at: Int, number: Int) -> Bool {
  0 <= at < @leg_count
    and (at == 0 or @legs[at].start <= number)
    and (at + 1 == @leg_count or number < @legs[at + 1].start)
}
