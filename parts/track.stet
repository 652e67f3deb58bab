// A stretch that has been checked and laid out segment by segment, so that a frame can index it.
import ./course { BadCourse, Course, Curve, Ending, Section, Sign, Slope, StretchId }
import ./junction { junction_segments }

pub data Shape { curve: Curve = 0, slope: Slope = 0 }

// The signs are in order of their segments.
pub data Track { shapes: List<Shape>, signs: List<Sign>, ending: Ending }

// Returns a track for each stretch.
pub fn lay_out(course: Course, picture_count: Size) -> List<Track> fails BadCourse {
  if course.stretches.is_empty() { fail :no_stretches }

  var tracks = List<Track>()
  for index, stretch in course.stretches {
    for to in links(stretch.ending) {
      if not (index < to < course.stretches.size) { fail :bad_link(index, to) }
    }

    laid = Track {
      shapes: shapes_of(stretch.sections),
      signs: stretch.signs.sorted_by(sign => sign.segment),
      ending: stretch.ending,
    }

    for sign in laid.signs {
      if sign.segment >= laid.length() { fail :sign_past_end(index, sign.segment) }
      if sign.look.picture >= picture_count { fail :missing_picture(index, sign.look.picture) }
    }

    tracks.push(laid)
  }

  tracks
}

// The number of segments, with those of its junction.
pub fn Track.length(self) -> Int {
  @shapes.size + if @ending is :forks(_) { junction_segments } else { 0 }
}

fn links(ending: Ending) -> List<StretchId> {
  match ending {
    :finish => []
    :goes_to(next) => [next]
    :forks(fork) => [fork.left, fork.right]
  }
}

fn shapes_of(sections: [Section]) -> List<Shape> {
  var shapes = List<Shape>()
  for section in sections {
    before = shapes.last() else Shape {}
    ease = Int(min(section.ease, section.segments))
    for step in 1..ease {
      shapes.push(Shape {
        curve: before.curve + (section.curve - before.curve) * step / ease,
        slope: before.slope + (section.slope - before.slope) * step / ease,
      })
    }

    eased = max(ease - 1, 0)
    shapes.grow_by(section.segments - eased, Shape { curve: section.curve, slope: section.slope })
  }

  shapes
}
