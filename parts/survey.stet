// Builds the route's segments from its legs, for a whole view or one at a time.
part of route

// Fills `view` with the segments from number `first` on.
pub fn Route.survey(self, first: Int, edit view: [Segment]) {
  proved require -(1 << 58) <= first <= 1 << 58 and @is_known_before(first + view.size)
  claim @is_surveyed(view, first) and @is_unbroken(view)

  legs = @known_legs()
  var at = @leg_at(first)
  for offset in 0..view.size {
    invariant 0 <= at < legs.size and (at == 0 or legs[at].start <= first + offset)
    invariant @is_surveyed(view[..offset], first) and @is_unbroken(view[..offset])
    invariant offset == 0
      or @is_on_leg(at, first + offset - 1)
        and view[offset - 1].stretch == legs[at].stretch
        and view[offset - 1].index == first + offset - 1 - legs[at].start

    number = first + offset
    while at + 1 < legs.size and legs[at + 1].start <= number { at += 1 }
    view[offset] = @segment(at, number - legs[at].start)
  }
}

pub fn Route.segment_at(self, number: Int) -> Segment {
  proved require number.abs() < 1 << 58 and @is_known_before(number + 1)
  claim @agrees_with(result, number) and result.is_in_range()

  at = @leg_at(number)
  @segment(at, number - @legs[at].start)
}

// If a segment is past the widening of a fork that's still open, this returns where that fork's
// roads would be if they ran straight on. They're drawn bending away to each side, but the car will
// turn with one of them, so hits go by these instead.
pub fn Route.straightened_roads(self, number: Int) -> Roads? {
  claim result == @open_roads(number)
  claim if result is some(roads) { roads.is_in_range() }

  last = @legs[@leg_count - 1]
  laid = @tracks[last.stretch]
  :forks(fork) = laid.ending else return none
  if number < last.start + laid.shapes.size + widening_segments { return none }
  Roads { left: last.middle - fork.spread, right: last.middle + fork.spread }
}

// `survey` calls this for every segment in view.
inline fn Route.segment(self, at: Size, index: Int) -> Segment {
  proved require at < @leg_count and @is_on_leg(at, @legs[at].start + index)
  proved require @is_known_before(@legs[at].start + index + 1) and index < 1 << 59
  claim @has_segment(at, index, result) and result.is_in_range()

  leg = @legs[at]
  laid = @tracks[leg.stretch]
  if laid.ending is :forks(fork) and index >= laid.shapes.size {
    step = index - laid.shapes.size
    taken = if at + 1 < @leg_count { @legs[at + 1].branch } else { none }
    return Segment {
      shape: Shape { curve: junction.curve(step, taken) },
      near: junction.roads(leg.middle, fork.spread, step, taken),
      far: junction.roads(leg.middle, fork.spread, step + 1, taken),
      taken,
      stretch: leg.stretch,
      index,
    }
  }

  one_road = Roads { left: leg.middle, right: leg.middle }
  Segment {
    shape: laid.shapes.get(index) else Shape {},
    near: one_road,
    far: one_road,
    stretch: leg.stretch,
    index,
    is_past_finish: index >= laid.length(),
  }
}

// The definitions that the claims use.

// The segment with this number, unless it depends on a fork that's still open.
pub spec fn Route.known_segment(self, number: Int) -> Segment? {
  opaque
  if number.abs() < 1 << 58 and @is_known_before(number + 1) { @segment_at(number) } else { none }
}

// A known segment, with its roads where hits take them to be. That's where they're drawn, except
// that an open fork's run straight on from the end of its widening.
pub spec fn Route.straightened_segment(self, number: Int) -> Segment? {
  opaque
  segment = try @known_segment(number)
  roads = @open_roads(number) else return segment
  Segment { ..segment, near: roads, far: roads }
}

// Where an open fork's two branches will start, if this segment is where its roads bend apart.
spec fn Route.open_roads(self, number: Int) -> Roads? {
  newest = @legs[@leg_count - 1]
  laid = @tracks[newest.stretch]
  if laid.ending is :forks(fork) and number >= newest.start + laid.length() - parting_segments {
    Roads { left: newest.middle - fork.spread, right: newest.middle + fork.spread }
  } else {
    none
  }
}

// Whether `view` has the route's segments from number `first` on.
pub spec fn Route.is_surveyed(self, view: [Segment], first: Int) -> Bool {
  every offset, segment in view {
    segment.is_in_range() and @agrees_with(segment, first + offset)
  }
}

// Whether each segment is the next of its stretch, or the first of a later one.
pub spec fn Route.is_unbroken(self, view: [Segment]) -> Bool {
  every segment in view { segment.stretch < @tracks.size and segment.is_in_range() }
    and every at in 1..view.size { comes_after(view[at], view[at - 1]) }
}

spec fn comes_after(segment: Segment, before: Segment) -> Bool {
  segment.stretch == before.stretch and segment.index == before.index + 1
    or segment.stretch > before.stretch and segment.index == 0
}

// Whether a segment with this number is the one that the legs put there.
pub spec fn Route.agrees_with(self, segment: Segment, number: Int) -> Bool {
  any at in 0..@leg_count {
    @is_on_leg(at, number) and @has_segment(at, number - @legs[at].start, segment)
  }
}

// In a junction, a segment follows the branch of the leg that comes next.
spec fn Route.has_segment(self, at: Int, index: Int, segment: Segment) -> Bool {
  if not (0 <= at < @leg_count) { return false }
  leg = @legs[at]
  laid = @tracks[leg.stretch]
  Segment { shape, near, far, taken, .. } = segment
  if segment.stretch != leg.stretch or segment.index != index { return false }
  if segment.is_past_finish != (laid.ending is :finish and index >= laid.shapes.size) {
    return false
  }

  step = index - laid.shapes.size
  if laid.ending is :forks(fork) and step >= 0 {
    taken == @known_legs().get(at + 1)?.branch
      and shape.curve == junction.curve_toward(taken, step)
      and shape.slope == 0
      and junction.is_cross_section(near, leg.middle, fork.spread, step, taken)
      and junction.is_cross_section(far, leg.middle, fork.spread, step + 1, taken)
  } else {
    taken is none
      and shape == (laid.shapes.get(index) else Shape {})
      and near.left == near.right == far.left == far.right == leg.middle
  }
}
