import random
import roadgen { Board, Course, Fork, Look, Sign, Stretch }
import ./samples { art, random_course, segments_of }

test "a refusal names the stretch that's at fault, and what's wrong with it" (seed: u64) {
  var rng = random.new(seed)
  var course = random_course(edit rng)
  count = course.stretches.size
  at = rng.below(count)
  expected = spoil(edit course.stretches[at], at, count, edit rng)
  expect refusal(course) == expected
}

fn refusal(course: Course) -> Text? {
  _ = Board(course, art) catch problem { return "{problem}" }
  none
}

// Gives a stretch one fault, and returns what its designer should be told.
fn spoil(edit stretch: Stretch, at: Int, count: Int, edit rng: random.Rng) -> Text {
  length = segments_of(stretch)
  if length > 0 and rng.chance(0.3) {
    picture = u16(art.pictures.size + rng.below(3))
    stretch.signs.push(Sign { segment: rng.below(length), across: 0, look: Look { picture } })
    return "stretch {at} needs picture {picture}, which the art lacks"
  }

  if rng.chance(0.4) {
    segment = length + rng.below(3)
    stretch.signs.push(Sign { segment, across: 0, look: Look { picture: 0 } })
    return "stretch {at} ends before its sign on segment {segment}"
  }

  to = u16(if rng.chance(0.5) { rng.between(0, at) } else { count + rng.below(3) })
  is_left = rng.chance(0.5)
  stretch.ending = match stretch.ending {
    :forks(fork) if is_left => :forks(Fork { ..fork, left: to })
    :forks(fork) => :forks(Fork { ..fork, right: to })
    else => :goes_to(to)
  }

  "stretch {at} leads to {to}, which isn't a later stretch"
}
