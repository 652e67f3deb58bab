import ./course { Fork, Stretch }

fn curves(sections: [Section]) -> List<Int> { shapes_of(sections).map(shape => shape.curve) }

test "a section eases from the one before, and then holds" {
  right = Section { segments: 5, curve: 40, ease: 4 }
  expect curves([right]) == [10, 20, 30, 40, 40]
  expect curves([right, Section { segments: 2, curve: -40 }]) == [10, 20, 30, 40, 40, 0, -40]
  expect curves([Section { segments: 2, curve: 40, ease: 0 }]) == [40, 40]
}

test "slopes ease too, and a section with no segments counts for nothing" {
  sections = [Section { segments: 0, slope: 64 }, Section { segments: 3, slope: -9 }]
  expect shapes_of(sections).map(shape => shape.slope) == [-3, -6, -9]
}

// Whether a value is less than 1 from the point that's `done` out of `steps` along a straight line.
fn is_along(value: Int, from: Int, to: Int, done: Int, steps: Int) -> Bool {
  (value * steps - from * (steps - done) - to * done).abs() < steps
}

test "sections of any length ease evenly, and end on their own shape" (sections: [Section; 3]) {
  shapes = shapes_of(sections)
  var start = 0, before = Section { segments: 0 }
  for section in sections.filter(section => section.segments > 0) {
    steps = Int(section.ease).clamp(1, section.segments)
    for at, shape in shapes[start..start + section.segments] {
      done = min(at + 1, steps)
      expect is_along(shape.curve, before.curve, section.curve, done, steps)
      expect is_along(shape.slope, before.slope, section.slope, done, steps)
    }

    start += section.segments
    before = section
  }
}

test "a course that would loop or run off its list is refused" (to: u16) {
  ending: Ending = each(
    :goes_to(to),
    :forks(Fork { left: to, right: 2, spread: 0 }),
    :forks(Fork { left: 2, right: to, spread: 0 }),
  )

  stretches: List<Stretch> = [
    Stretch { sections: [] },
    Stretch { sections: [], ending },
    Stretch { sections: [] },
  ]

  if to == 2 {
    expect lay_out(Course { stretches }, 0).size == 3
  } else {
    expect lay_out(Course { stretches }, 0) fails :bad_link(1, _)
  }
}

expect lay_out(Course { stretches: [] }, 0) fails :no_stretches
