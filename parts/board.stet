// The board itself, which ties the units together and owns the two line buffers.
import ./art { Art, Sky }
import ./camera { Car, horizon_line, segments_behind, view_segments }
import ./course { BadCourse, Course }
import ./line_table { LineTable, View }
import ./road_unit { RoadUnit }
import ./route { Route, Segment }
import ./screen { Ink, LineBuffer, LineEdge, screen_height, screen_width }

pub type Board {
  route: Route,
  road_unit: RoadUnit,
  sky: [Ink; screen_height],
  view: View = [Segment {}; view_segments],
  line_table: LineTable = LineTable(),

  // Even lines are drawn in one buffer and odd lines in the other, a line ahead of the beam.
  buffers: [LineBuffer; 2] = [[0; screen_width]; 2],

  // The next line to deliver, which has already been drawn.
  beam: LineEdge = screen_height,
}

// Makes a board for one run of a course. This is the only call that takes memory.
pub fn Board.new(course: Course, art: Art) -> Board fails BadCourse {
  Board { route: Route(course), road_unit: RoadUnit(art.strip), sky: sky_lines(art.sky) }
}

// Does the work of the pause between frames, for a car at any position. If the last frame still had
// lines to deliver, they're dropped.
pub fn Board.start_frame(edit self, car: Car) {
  @route.survey(car.segment() - segments_behind, edit @view)
  @line_table.fill(@view, car)
  @beam = 0
  @draw_ahead()
}

// Returns the frame's next line, from the top down, while the one after it is drawn in the other
// buffer. It returns none once the frame is over, and before the first one.
//
// The line is the buffer itself, so a game can draw its score over it without a copy.
pub fn Board.next_line(edit self) -> edit [Ink]? {
  y = @beam
  if y == screen_height { return none }
  @beam += 1
  @draw_ahead()
  @buffers[y % 2][..]
}

fn Board.draw_ahead(edit self) {
  y = @beam
  if y == screen_height { return }
  edit pixels = @buffers[y % 2]
  if y < @line_table.crest {
    pixels.fill(@sky[y])
  } else {
    @road_unit.draw(@line_table.lines[y], edit pixels)
  }
}

fn sky_lines(sky: Sky) -> [Ink; screen_height] {
  var lines = [sky[sky.size - 1]; screen_height]
  for y in 0..horizon_line { lines[y] = sky[y * sky.size / horizon_line] }
  lines
}
