import roadgen { Board, Car, Course, Look, Section, Sign, Slope, Stretch, Zoom }
import ./driving { drive }
import ./samples { art }

// A solid square, which is a unit on each side for each 100 of zoom.
fn square(segment: Size, zoom: Zoom) -> Sign {
  Sign { segment, across: 0, look: Look { picture: 0, zoom } }
}

// The road is level for four segments, and then has the slope.
fn course_with(take signs: List<Sign>, slope: Slope = 0) -> Course {
  hill = Section { segments: 20, slope, ease: 0 }
  Course { stretches: [Stretch { sections: [Section { segments: 4 }, hill], signs }] }
}

// Returns the first and last lines on which the middle column shows a square.
fn square_lines(course: Course) -> (Int, Int)? {
  middles = drive(course, [Car { distance: 0 }]).lines.map(line => line[160])
  (try middles.find('#'), try middles.find_last('#'))
}

test "a sign shrinks with distance, and stands on the ground" {
  expect square_lines(course_with([square(0, 8000)])) == (129, 208)
  expect square_lines(course_with([square(4, 8000)])) == (117, 156)
  expect square_lines(course_with([square(12, 8000)])) == (111, 130)
}

// The crest is on line 157. The sign is eight segments down the far side, at a quarter of its size,
// and its foot would be on line 162.
test "a crest cuts off the bottom of a sign beyond it, and leaves the top where it is" {
  expect square_lines(course_with([square(12, 8000)], -64)) == (143, 156)
  expect square_lines(course_with([square(12, 2800)], -64)) == (156, 156)
  expect square_lines(course_with([square(12, 2400)], -64)) is none
}

test "a hill doesn't hide a sign that's in front of it" {
  expect square_lines(course_with([square(4, 8000)], 64)) == (117, 156)
}

test "the car is in front of the signs that it hasn't reached, and behind those that it has" {
  course = course_with([square(1, 8000)])
  look = Look { picture: 1, zoom: 1600 }
  expect drive(course, [Car { distance: 63, look }]).lines[200][160] == 'z'
  expect drive(course, [Car { distance: 64, look }]).lines[200][160] == '#'
}

test "at a whole zoom, each pixel of the car's picture is the same size" {
  times = each(1..=12)
  car = Car { distance: 0, look: Look { picture: 1, zoom: 100 * times } }
  lines = drive(course_with([]), [car]).lines
  for ink in "tuvwxyz".bytes {
    expect lines.sum(line => line.count(pixel => pixel == ink)) == times * times
  }
}

test "no sign is dropped, however many share a line" {
  signs = List.filled_by(320, x => Sign { ..square(0, 100), across: x - 159 })
  expect drive(course_with(signs), [Car { distance: 0 }]).lines[208].all(ink => ink == '#')
}

test "a sign that can't be drawn is refused" {
  expect Board(course_with([square(23, 100)]), art) succeeds
  expect Board(course_with([square(24, 100)]), art) fails :sign_past_end(0, 24)
  unknown = Sign { segment: 0, across: 0, look: Look { picture: 3 } }
  expect Board(course_with([unknown]), art) fails :missing_picture(0, 3)
}
