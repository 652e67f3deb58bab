// A stretch that has been checked and laid out segment by segment, so that a frame can index it.
import ./course { BadCourse, Course, Curve, Ending, Section, Sign, Slope, Stretch, StretchId }
import ./junction { junction_segments }

pub data Shape { curve: Curve = 0, slope: Slope = 0 }

// A sign that can be hit, and its position in the stretch's list as that was given.
pub data Solid { sign: Sign, place: Size }

// The signs are in order of their segments, and so are the solid ones among them.
pub data Track { shapes: List<Shape>, signs: List<Sign>, solids: List<Solid>, ending: Ending }

// A stretch this long would take 16 TB. The limit keeps the length of any route within an Int.
pub const most_segments = 1 << 40

// Returns a track for each stretch.
pub fn lay_out(course: Course, picture_count: Size) -> List<Track> fails BadCourse {
  spec count = course.stretches.size

  claim succeeds == can_be_laid_out(course, picture_count)
  claim if succeeds {
    result.size == count and every index, laid in result {
      laid.is_from(course.stretches[index]) and laid.is_sound(index, count, picture_count)
    }
  }

  if course.stretches.is_empty() { fail :no_stretches }

  var tracks = List<Track>()
  for index, stretch in course.stretches {
    tracks.push(track_of(stretch, index, course.stretches.size, picture_count))
  }

  tracks
}

fn track_of(stretch: Stretch, index: Size, count: Size, picture_count: Size) -> Track
    fails BadCourse {
  claim succeeds == can_be_driven(stretch, index, count, picture_count)
  claim if succeeds {
    result.is_from(stretch) and result.is_sound(index, count, picture_count)
  }

  for to in links(stretch.ending) {
    if not (index < to < count) { fail :bad_link(index, to) }
  }

  laid = Track {
    shapes: shapes_of(stretch.sections),
    signs: in_order(stretch.signs),
    solids: solids_of(stretch.signs),
    ending: stretch.ending,
  }

  if laid.shapes.size > most_segments { panic("a stretch has more segments than memory can hold") }
  for sign in laid.signs {
    if sign.segment >= laid.length() { fail :sign_past_end(index, sign.segment) }
    if sign.look.picture >= picture_count { fail :missing_picture(index, sign.look.picture) }
  }

  laid
}

// The number of segments, with those of its junction.
pub fn Track.length(self) -> Int {
  @shapes.size + if @ending is :forks(_) { junction_segments } else { 0 }
}

// The position in `signs` of the first one that's on this segment or past it.
pub fn Track.first_sign_from(self, segment: Int) -> Size {
  proved require are_in_order(@signs)
  claim splits_at(@signs, result, segment)

  @signs.partition_point(sign => sign.segment < segment)
}

// Where a segment's signs end, given where they start.
pub fn Track.end_of_signs(self, start: Size, segment: Int) -> Size {
  proved require are_in_order(@signs) and splits_at(@signs, start, segment)
  claim start <= result and splits_at(@signs, result, segment + 1)
  claim @signs[start..result] == signs_on(@signs, segment)

  var end = start
  while end < @signs.size and @signs[end].segment == segment { end += 1 }

  proof are_all_on(@signs, start, end, segment)
  end
}

// The solid signs on the segments from `first` to `last`, inclusive.
pub fn Track.solids_on(self, first: Int, last: Int) -> [Solid] {
  proved require are_solids_in_order(@solids) and are_distinct(@solids)
  claim result.size <= @solids.size and are_distinct(result)
  claim every solid in result { @solids.has(solid) and first <= solid.sign.segment <= last }
  claim every solid in @solids {
    if first <= solid.sign.segment <= last { result.has(solid) }
  }

  rest = @solids[@solids.partition_point(solid => solid.sign.segment < first)..]
  rest[..rest.partition_point(solid => solid.sign.segment <= last)]
}

fn solids_of(signs: [Sign]) -> List<Solid> {
  claim are_solids_in_order(result) and are_distinct(result) and are_solids_of(result, signs)

  var solids = List<Solid>()
  for place, sign in signs {
    invariant are_distinct(solids) and every solid in solids { solid.place < place }

    if sign.solid_half_width > 0 { solids.push(Solid { sign, place }) }
  }

  solids.sort_by(solid => solid.sign.segment)
  solids
}

fn in_order(signs: [Sign]) -> List<Sign> {
  claim are_in_order(result) and is_permutation(result, signs) and has_same_signs(result, signs)

  signs.sorted_by(sign => sign.segment)
}

fn links(ending: Ending) -> List<StretchId> {
  match ending {
    :finish => []
    :goes_to(next) => [next]
    :forks(fork) => [fork.left, fork.right]
  }
}

fn shapes_of(sections: [Section]) -> List<Shape> {
  claim result.size == segment_count(sections)

  var shapes = List<Shape>()
  for section in sections {
    before = shapes.last() else Shape {}
    ease = Int(min(section.ease, section.segments))
    for step in 1..ease {
      shapes.push(Shape {
        curve: between(before.curve, section.curve, step, ease),
        slope: between(before.slope, section.slope, step, ease),
      })
    }

    eased = max(ease - 1, 0)
    shapes.grow_by(section.segments - eased, Shape { curve: section.curve, slope: section.slope })
  }

  shapes
}

// The curve or slope that's `step` out of `steps` of the way from one to another.
fn between(from: Curve, to: Curve, step: Int, steps: Int) -> Int {
  require 0 < step < steps <= 0xffff
  claim min(from, to) <= result <= max(from, to)

  from + (to - from) * step / steps
}

// The definitions that the claims use.

spec fn segment_count(sections: [Section]) -> Int { sections.sum(section => section.segments) }

pub spec fn can_be_laid_out(course: Course, picture_count: Int) -> Bool {
  count = course.stretches.size
  count > 0 and every index, stretch in course.stretches {
    can_be_driven(stretch, index, count, picture_count)
  }
}

// Whether a stretch only leads on to later ones, and all of its signs can be drawn.
spec fn can_be_driven(stretch: Stretch, index: Int, count: Int, picture_count: Int) -> Bool {
  length = segment_count(stretch.sections)
    + if stretch.ending is :forks(_) { junction_segments } else { 0 }
  leads_on(stretch.ending, index, count)
    and every sign in stretch.signs { sign.segment < length and sign.look.picture < picture_count }
}

spec fn leads_on(ending: Ending, index: Int, count: Int) -> Bool {
  match ending {
    :finish => true
    :goes_to(next) => index < next < count
    :forks(fork) => index < fork.left < count and index < fork.right < count
  }
}

pub spec fn Track.is_from(self, stretch: Stretch) -> Bool {
  @ending == stretch.ending
    and @shapes.size == segment_count(stretch.sections)
    and has_same_signs(@signs, stretch.signs)
    and are_solids_of(@solids, stretch.signs)
}

// What a frame relies on.
pub spec fn Track.is_sound(self, index: Int, count: Int, picture_count: Int) -> Bool {
  @shapes.size <= most_segments
    and leads_on(@ending, index, count)
    and are_in_order(@signs)
    and are_solids_in_order(@solids)
    and are_distinct(@solids)
    and every solid in @solids { solid.sign.segment < @length() }
    and every sign in @signs {
      sign.segment < @length() and sign.look.picture < picture_count
    }
}

pub spec fn are_in_order(signs: [Sign]) -> Bool {
  every j in 0..signs.size {
    every i in 0..j { signs[i].segment <= signs[j].segment }
  }
}

spec fn are_solids_in_order(solids: [Solid]) -> Bool {
  opaque
  every j in 0..solids.size {
    every i in 0..j { solids[i].sign.segment <= solids[j].sign.segment }
  }
}

spec fn are_distinct(solids: [Solid]) -> Bool { solids.all_distinct(solid => solid.place) }

// Whether `solids` has every solid sign of `given`, and each with its own place.
spec fn are_solids_of(solids: [Solid], given: [Sign]) -> Bool {
  every solid in solids {
    solid.place < given.size and given[solid.place] == solid.sign
  }
    and every place, sign in given {
      if sign.solid_half_width > 0 {
        any solid in solids { solid.place == place }
      }
    }
}

pub spec fn signs_on(signs: [Sign], segment: Int) -> [Sign] {
  signs.filter(sign => sign.segment == segment)
}

// Whether `signs` has all of `given`, with those that share a segment in the same order.
spec fn has_same_signs(signs: [Sign], given: [Sign]) -> Bool {
  opaque
  keeps_ties(signs, given, (a, b) => a.segment < b.segment)
}

// Whether the first `count` signs are just those before a segment.
pub spec fn splits_at(signs: [Sign], count: Int, segment: Int) -> Bool {
  0 <= count <= signs.size and every at, sign in signs { (at < count) == (sign.segment < segment) }
}

proof fn are_all_on(signs: [Sign], start: Int, end: Int, segment: Int) {
  require start <= end and splits_at(signs, start, segment) and splits_at(signs, end, segment + 1)
  claim signs[start..end] == signs_on(signs, segment)

  prove signs_on(signs[..start], segment) == []
  prove signs_on(signs[end..], segment) == []
}
