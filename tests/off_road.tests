import random
import roadgen { Board, Car, Course, HalfWidth, Section, Stretch, Surface, car_line }
import ./driving { lines_of }
import ./road_model { Road }
import ./samples { art, course_of, random_course }

table surface_shown(ink: u8) -> Surface? {
  'L' or 'l' or 'R' or 'r' => :road
  'C' or 'c'               => :curb
  'G' or 'g'               => :rough
  else                     => none
}

test "the signals agree with the pixels under the wheels" (seed: u64, half_width: HalfWidth) {
  var rng = random.new(seed)
  var course = random_course(edit rng)
  for edit stretch in course.stretches { stretch.signs.clear() }  // They'd cover the ground.
  var board = Board(course, art)
  distances = List.filled_by(20, _ => rng.between(-500, Road(course).length + 500))
  for distance in distances.sorted() {
    signals = board.start_frame(Car { distance, across: rng.between(-400, 400), half_width })
    line = lines_of(edit board)[car_line]
    wheels = [surface_shown(line[160 - half_width]), surface_shown(line[159 + half_width])]
    expect wheels[0] == signals.left_wheel and wheels[1] == signals.right_wheel
    expect signals.is_off_road() == wheels.any(surface => surface == :rough)
  }
}

// The road reaches 120 units to each side, and its curbs 130. The wheels are 32 units out.
test "the road's edges are in the same place on every bend and hill" {
  section = Section { segments: 9, curve: each(-256, 0, 77), slope: each(-64, 0, 33), ease: 4 }
  var board = Board(course_of([section]), art)
  for distance in 0..9 * 64 by 7 {
    for (across, outer_wheel) in [(88, Surface.road), (89, :curb), (98, :curb), (99, :rough)] {
      right = board.start_frame(Car { distance, across })
      expect right.left_wheel == :road and right.right_wheel == outer_wheel
      left = board.start_frame(Car { distance, across: -across })
      expect left.left_wheel == outer_wheel and left.right_wheel == :road
      expect left.is_off_road() == (across == 99) and right.is_off_road() == (across == 99)
    }
  }
}

test "the signals describe the segment that the car is on" {
  var board = Board(course_of([Section { segments: 2, curve: 40, slope: -8 }]), art)
  first = board.start_frame(Car { distance: 63 })
  expect first.curve == 20 and first.slope == -4
  last = board.start_frame(Car { distance: 127 })
  expect last.curve == 40 and not last.is_past_finish
  expect board.start_frame(Car { distance: 128 }).is_past_finish
}

test "the section that carries a hill across a link needs at least one segment" {
  (segments, slopes) = each((u16(1), [48, 48, 48, 48]), (0, [48, 3, 6, 9]))
  climb = Section { segments: 20, slope: 48, ease: 16 }
  first = Stretch { sections: [climb], ending: :goes_to(1) }
  second = Stretch { sections: [Section { segments, slope: 48, ease: 0 }, climb] }
  var board = Board(Course { stretches: [first, second] }, art)
  expect [1216, 1280, 1344, 1408].map(distance => board.start_frame(Car { distance }).slope)
    == slopes
}
