// The way through a course, as one line of segments that are numbered from the start.
//
// A route is a list of legs that only grows. It's known as far as the finish, or the first fork
// that the car hasn't reached. Nothing else records a choice, so nothing else can disagree with
// one.
import ./camera { Car }
import ./course { BadCourse, Course, Side, Sign, StretchId, segment_length }
import ./junction { Roads, widening_segments }
import ./track { Shape, Track }

// One stretch of the route.
pub data Leg {
  stretch: StretchId,
  start: Int,            // The number of its first segment.
  middle: Int,           // Where the middle of its road is, across the course.
  branch: Side? = none,  // The side that was taken to reach it, if it follows a fork.
}

// One segment of the route. Before the start and past the finish, the road is straight and level.
pub data Segment {
  shape: Shape = Shape {},
  near: Roads = Roads { left: 0, right: 0 },
  far: Roads = Roads { left: 0, right: 0 },
  taken: Side? = none,  // In a junction, the side that has been taken.
  stretch: StretchId = 0,
  index: Int = 0,  // Its position in that stretch.
  is_past_finish: Bool = false,
}

// `legs` has room for every stretch, so that driving never allocates. The first `leg_count` are
// set.
pub type Route { tracks: List<Track>, legs: List<Leg>, leg_count: Size }
  where 1 <= leg_count <= legs.size
  claim every j in 0..@leg_count {
    every i in 0..j { @legs[i].start <= @legs[j].start }
  }

pub fn Route.new(course: Course, picture_count: Size) -> Route fails BadCourse {
  tracks = track.lay_out(course, picture_count)
  legs = List.filled(tracks.size, Leg { stretch: 0, start: 0, middle: 0 })
  Route { tracks, legs, leg_count: 1 }
}

pub fn Route.known_legs(self) -> [Leg] { @legs[..@leg_count] }

// Takes every fork that the car has reached, and follows the course on to the next one.
pub fn Route.extend(edit self, car: Car) {
  claim continues(@known_legs(), (old self).known_legs())
  claim @next_leg(car) is none

  while @next_leg(car) is some(leg) {
    @legs[@leg_count] = leg
    @leg_count += 1
  }
}

fn Route.next_leg(self, car: Car) -> Leg? {
  last = @legs[@leg_count - 1]
  laid = @tracks[last.stretch]
  start = last.start + laid.length()
  match laid.ending {
    :finish => none
    :goes_to(stretch) => Leg { stretch, start, middle: last.middle }
    :forks(fork) => {
      if car.segment() < last.start + laid.shapes.size + widening_segments { return none }
      match side_of(car, last.middle) {
        :left => Leg { stretch: fork.left, start, middle: last.middle - fork.spread, branch: :left }
        :right => Leg {
          stretch: fork.right,
          start,
          middle: last.middle + fork.spread,
          branch: :right,
        }
      }
    }
  }
}

// A car that's exactly in the middle goes left.
fn side_of(car: Car, middle: Int) -> Side {
  if car.across <= middle { :left } else { :right }
}

// Fills `view` with the segments from number `first` on.
pub fn Route.survey(self, first: Int, edit view: [Segment]) {
  claim every offset, segment in view { @agrees_with(segment, first + offset) }

  legs = @known_legs()
  var at = max(legs.partition_point(leg => leg.start <= first) - 1, 0)
  for offset in 0..view.size {
    invariant 0 <= at < legs.size and (at == 0 or legs[at].start <= first + offset)

    number = first + offset
    while at + 1 < legs.size and legs[at + 1].start <= number { at += 1 }
    view[offset] = @segment(at, number - legs[at].start)
  }
}

fn Route.segment(self, at: Size, index: Int) -> Segment {
  leg = @legs[at]
  laid = @tracks[leg.stretch]
  if laid.ending is :forks(fork) and index >= laid.shapes.size {
    step = index - laid.shapes.size
    taken = if at + 1 < @leg_count { @legs[at + 1].branch } else { none }
    return Segment {
      shape: Shape { curve: junction.curve(step, taken) },
      near: junction.roads(leg.middle, fork.spread, step, taken),
      far: junction.roads(leg.middle, fork.spread, step + 1, taken),
      taken,
      stretch: leg.stretch,
      index,
    }
  }

  one_road = Roads { left: leg.middle, right: leg.middle }
  Segment {
    shape: laid.shapes.get(index) else Shape {},
    near: one_road,
    far: one_road,
    stretch: leg.stretch,
    index,
    is_past_finish: index >= laid.length(),
  }
}

// Calls `visit` with each sign in a view and the position of its segment there, from the front
// back.
pub fn Route.each_sign(self, view: [Segment], visit: fn(Size, Sign)) {
  var signs: [Sign] = []
  for offset, segment in view {
    if offset == 0 or segment.index == 0 {
      all = @tracks[segment.stretch].signs
      signs = all[all.partition_point(sign => sign.segment < segment.index)..]
    }

    var count = 0
    while count < signs.size and signs[count].segment == segment.index { count += 1 }
    for sign in reverse signs[..count] { visit(offset, sign) }
    signs = signs[count..]
  }
}

// Where a sign on this segment is, across the course.
pub fn Segment.position_of(self, sign: Sign) -> Int {
  sign.across + match sign.road {
    some(:left) => @near.left
    some(:right) => @near.right
    none => (@near.left + @near.right) / 2
  }
}

// Where the middle of the road to follow is, level with a car that's on this segment. Until a fork
// is taken, that's the road that the car is nearer to.
pub fn Segment.middle_at(self, car: Car) -> Int {
  (near, far) = match @taken else side_of(car, (@near.left + @near.right) / 2) {
    :left => (@near.left, @far.left)
    :right => (@near.right, @far.right)
  }

  near + (far - near) * car.travelled() / segment_length
}

pub spec fn continues(now: [Leg], before: [Leg]) -> Bool {
  now.size >= before.size and every at, leg in before { now[at] == leg }
}

// Whether a segment with this number is from the stretch that the legs put there.
spec fn Route.agrees_with(self, segment: Segment, number: Int) -> Bool {
  every at in 0..@leg_count {
    leg = @legs[at]
    if leg.start <= number and (at + 1 == @leg_count or number < @legs[at + 1].start) {
      index = number - leg.start
      segment.stretch == leg.stretch
        and segment.index == index
        and if @tracks.get(leg.stretch)?.shapes.get(index) is some(shape) { segment.shape == shape }
    }
  }
}
