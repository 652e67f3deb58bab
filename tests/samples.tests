// Art and courses that the tests share.
import random
import roadgen { Art, Band, Board, Course, Ending, Fork, Paint, Section, Stretch, Strip }

// Each kind of ground has its own letters, so a pixel says what it shows. The sky is in digits.
pub const art = Art {
  strip: Strip {
    bands: [
      Band { width: 3, paint: Paint { surface: :road, light: 'L', dark: 'l' } },
      Band { width: 117, paint: Paint { surface: :road, light: 'R', dark: 'r' } },
      Band { width: 10, paint: Paint { surface: :curb, light: 'C', dark: 'c' } },
    ],
    verge: Paint { surface: :rough, light: 'G', dark: 'g' },
  },
  sky: ['0', '1', '2'],
}

pub fn course_of(take sections: List<Section>) -> Course {
  Course { stretches: [Stretch { sections }] }
}

pub fn random_course(edit rng: random.Rng) -> Course {
  count = rng.between(1, 5)
  var stretches = List<Stretch>()
  for index in 0..count {
    var stretch = Stretch { sections: [] }
    for _ in 0..rng.below(8) { stretch.sections.push(random_section(edit rng)) }
    if index + 1 < count {
      stretch.ending = random_ending(edit rng, index + 1, count - 1)
    }

    stretches.push(stretch)
  }

  Course { stretches }
}

fn random_ending(edit rng: random.Rng, first: Int, last: Int) -> Ending {
  (left, right) = (u16(rng.between(first, last)), u16(rng.between(first, last)))
  if rng.chance(0.5) {
    :goes_to(left)
  } else {
    :forks(Fork { left, right, spread: rng.below(300) })
  }
}

fn random_section(edit rng: random.Rng) -> Section {
  Section {
    segments: u16(rng.below(30)),
    curve: often_extreme(edit rng, 256),
    slope: often_extreme(edit rng, 64),
    ease: u16(rng.below(2) * rng.below(20)),
  }
}

fn often_extreme(edit rng: random.Rng, limit: Int) -> Int {
  match rng.below(6) {
    0 => -limit
    1 => limit
    2 => 0
    else => rng.between(-limit, limit)
  }
}

// Collects the rest of the board's frame.
pub fn lines_of(edit board: Board) -> List<List<u8>> {
  var lines = List<List<u8>>()
  while board.next_line() is some(line) { lines.push(line) }
  lines
}
