// Ways to run a board and read it back, which the tests share.
import roadgen { Art, Board, Car, Course, Hit, Side, Signals, Vehicle }
import ./samples

// All that a game can learn from one frame.
pub data Frame { route: List<Int>, signals: Signals, hits: List<Hit>, lines: List<List<u8>> }

// Runs a frame for each car on a new board, and returns the last.
pub fn drive(
  course: Course,
  cars: [Car],
  vehicles: [Vehicle] = [],
  art: Art = samples.art,
) -> Frame {
  var board = Board(course, art)
  signals = cars.map(car => board.start_frame(car, vehicles))[cars.size - 1]
  expect signals.hit == board.hits().first()
  Frame { route: route_of(board), signals, hits: board.hits(), lines: lines_of(edit board) }
}

// Collects the rest of the board's frame.
pub fn lines_of(edit board: Board) -> List<List<u8>> {
  var lines = List<List<u8>>()
  while board.next_line() is some(line) { lines.push(line) }
  lines
}

// The stretches that are settled so far.
pub fn route_of(board: Board) -> List<Int> { board.legs().map(leg => Int(leg.stretch)) }

// The side that was taken at each fork so far.
pub fn sides_of(board: Board) -> List<Side> { board.legs().filter_map(leg => leg.branch) }
