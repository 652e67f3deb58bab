// The board itself, which ties the units together and owns the two line buffers.
part proofs/board

import ./art { Art, Paint, Sky, Surface }
import ./camera { Car, car_line, horizon_line, segments_behind, view_segments }
import ./course { BadCourse, Course, Curve, Slope, StretchId }
import ./hits { Hit, HitTable }
import ./junction { parting_segments }
import ./line_table { LineTable, View }
import ./road_unit { RoadUnit }
import ./roadside
import ./route { Leg, Route }
import ./scaler { Scaler }
import ./screen { Ink, LineBuffer, LineEdge, one, screen_height, screen_width }
import ./segment { Segment }
import ./sprite { over }
import ./track
import ./traffic { Traffic, Vehicle, most_vehicles }

// What the board tells the game about the ground under the car, and what the car ran into.
pub data Signals {
  left_wheel: Surface,
  right_wheel: Surface,
  road_middle: Int,  // The `across` that would put the car in the middle of its road.
  curve: Curve,
  slope: Slope,
  stretch: StretchId,
  is_past_finish: Bool,
  hit: Hit? = none,  // The solid thing that the car touched earliest. `Board.hits` has them all.
}

pub fn Signals.is_off_road(self) -> Bool { @left_wheel is :rough or @right_wheel is :rough }

pub type Board {
  route: Route,
  road_unit: RoadUnit,
  scaler: Scaler,
  sky: [Ink; screen_height],
  view: View = [Segment {}; view_segments],
  line_table: LineTable = LineTable(),
  traffic: Traffic = Traffic(),
  hit_table: HitTable,

  // Even lines are drawn in one buffer and odd lines in the other, a line ahead of the beam.
  buffers: [LineBuffer; 2] = [[0; screen_width]; 2],

  // The next line to deliver, which has already been drawn.
  beam: LineEdge = screen_height,
}
  claim roadside.is_made_for(@scaler, @route) and @hit_table.is_made_for(@route.tracks)
  claim @beam == screen_height or @scaler.lines_drawn == @beam + 1
  claim every method except [next_line] { @is_made_like(old self) }
  // Once a fork is taken, no call changes it: the route that was known stays the start of the
  // route. `next_line` only calls `advance_beam`, which is covered, and lends out a line buffer.
  claim every method except [next_line] { route.continues(@legs(), (old self).legs()) }

// Makes a board for one run of a course. This is the only call that takes memory.
pub fn Board.new(course: Course, art: Art) -> Board fails BadCourse {
  claim succeeds == track.can_be_laid_out(course, art.pictures.size)
  claim if succeeds { result.is_of(course, art) and result.legs().size == 1 }

  way = Route(course, art.pictures.size)
  Board {
    scaler: Scaler(art.pictures, roadside.most_sprites(way.tracks)),
    hit_table: HitTable(way.tracks),
    route: way,
    road_unit: RoadUnit(art.strip),
    sky: sky_lines(art.sky),
  }
}

fn sky_lines(sky: Sky) -> [Ink; screen_height] {
  claim every y, ink in result { ink == sky[min(y * sky.size / horizon_line, sky.size - 1)] }

  var lines = [sky[sky.size - 1]; screen_height]
  for y in 0..horizon_line { lines[y] = sky[y * sky.size / horizon_line] }
  lines
}

pub fn Board.picture_count(self) -> Size { @scaler.picture_count() }

// Does the work of the pause between frames, for a car at any position. If the last frame still had
// lines to deliver, they're dropped. The vehicles may be in any order, and are for this frame only.
pub fn Board.start_frame(edit self, car: Car, vehicles: [Vehicle] = []) -> Signals {
  require if car.look is some(look) { look.picture < @picture_count() }
  require vehicles.size <= most_vehicles
  require every vehicle in vehicles { vehicle.look.picture < @picture_count() }
  claim never allocates
  claim never panics
  claim @beam == 0 and @is_ready() and @is_frame_for(car, vehicles)
  claim @route.is_settled_for(car, (old self).legs().size)
  claim @has_ground_for(car, old self)
  claim describes(result, @view[segments_behind], car)
  claim result.hit == @hits().first()

  // Wherever the car is, a frame that wants one side never lets it into a branch on the other.
  claim every leg in @legs()[(old self).legs().size..] {
    if car.wanted_side is some(wanted) and leg.branch is some(side) { side == wanted }
  }

  // The road that the game is steered along is drawn under the car, less than a pixel from there.
  claim (@drawn_middle(car) - (screen_width / 2 + result.road_middle - car.across) * one).abs()
    < one

  // From where a fork is taken to the end of its junction, the game is steered along the road that
  // leads to that branch, wherever the car has gone since.
  claim every leg in @legs() {
    if leg.branch is some(side) and leg.start - parting_segments <= car.segment() < leg.start {
      result.road_middle == leg.middle and result.curve == if side is :left { -64 } else { 64 }
    }
  }

  claim @ground(car_line, screen_width / 2 - car.half_width)?.surface == result.left_wheel
  claim @ground(car_line, screen_width / 2 + car.half_width - 1)?.surface == result.right_wheel

  // A car that's well inside its road is never told that it's off it.
  claim if @is_well_on_road(car, result.road_middle) { not result.is_off_road() }

  @beam = screen_height
  @route.extend(car)
  @route.survey(car.segment() - segments_behind, edit @view)
  @line_table.fill(@view, car)
  @traffic.fill(vehicles, @route, car)
  @hit_table.fill(@route, @traffic.bodies(), car)
  proof hits.far_traffic_is_no_matter(
    @hit_table,
    @route,
    @traffic.bodies(),
    traffic.bodies_at(vehicles, @route, car),
    car,
  )
  roadside.place_all(edit @scaler, @route, @view, @line_table, car, @traffic.spots())
  @draw_ahead(0)
  signals = @signals(car)

  proof if @is_well_on_road(car, signals.road_middle) {
    wheels_are_paved(self, car, signals.road_middle)
  }

  signals
}

// The stretches from the start on, as far as the frames so far have settled them.
pub fn Board.legs(self) -> [Leg] { @route.known_legs() }

// Every solid thing that the car touched in the frame that was last started, earliest first.
pub fn Board.hits(self) -> [Hit] {
  claim never allocates
  claim never panics

  @hit_table.list()
}

// The wheels are looked up in the same entry of the line table that the car's line is drawn from,
// so no rounding can make the two disagree.
fn Board.signals(self, car: Car) -> Signals {
  proved require @view[segments_behind].is_in_range()

  line = @line_table.lines[car_line]
  segment = @view[segments_behind]
  Signals {
    left_wheel: @road_unit.paint_at(line, car.left_wheel()).surface,
    right_wheel: @road_unit.paint_at(line, car.right_wheel()).surface,
    road_middle: segment.middle_at(car),
    curve: segment.shape.curve,
    slope: segment.shape.slope,
    stretch: segment.stretch,
    is_past_finish: segment.is_past_finish,
    hit: @hits().first(),
  }
}

// Returns the frame's next line, from the top down, while the one after it is drawn in the other
// buffer. It returns none once the frame is over, and before the first one.
//
// The line is the buffer itself, so a game can draw its score over it without a copy.
pub fn Board.next_line(edit self) -> edit [Ink]? {
  y = try @advance_beam()
  @buffers[y % 2][..]
}

// Returns the number of the line that's ready.
fn Board.advance_beam(edit self) -> Size? {
  claim never allocates
  claim never panics
  claim @has_frame_of(old self)
  claim if (old self).is_ready() {
    @is_ready() and if result is some(y) { @holds_line(y) }
  }

  claim if old @beam == screen_height {
    result is none
  } else {
    result == old @beam and @beam == old @beam + 1
  }

  y = @beam
  if y == screen_height { return none }
  @draw_ahead(y + 1)
  y
}

// Moves the beam to a line, and draws that.
fn Board.draw_ahead(edit self, y: LineEdge) {
  proved require y == screen_height or y == @scaler.lines_drawn
  claim @beam == y and @is_ready() and @has_frame_of(old self)
  claim @buffers[(y + 1) % 2] == (old @buffers)[(y + 1) % 2]

  if y < screen_height {
    @draw_scenery(y)
    @scaler.draw(y, edit @buffers[y % 2])
  }

  @beam = y
}

// Draws the sky or the ground, over whatever the buffer held.
fn Board.draw_scenery(edit self, y: Int) {
  require 0 <= y < screen_height
  claim every x in 0..screen_width { @buffers[y % 2][x] == @scenery(x, y) }

  if y < @line_table.crest {
    @buffers[y % 2].fill(@sky[y])
  } else {
    @road_unit.draw(@line_table.lines[y], edit @buffers[y % 2])
  }
}

// The definitions that the claims use.

pub spec fn Board.is_of(self, course: Course, art: Art) -> Bool {
  @route.is_of(course)
    and @road_unit.is_of(art.strip)
    and @scaler.rom.pictures == art.pictures
    and every y, ink in @sky {
      ink == art.sky[min(y * art.sky.size / horizon_line, art.sky.size - 1)]
    }
}

// Whether two boards have the same course and art.
spec fn Board.is_made_like(self, other: Board) -> Bool {
  @route.tracks == other.route.tracks
    and identical(@road_unit, other.road_unit)
    and identical(@scaler.rom, other.scaler.rom)
    and @sky == other.sky
}

// Whether the tables hold what this car sees of the route and these vehicles, and nothing from an
// earlier frame.
pub spec fn Board.is_frame_for(self, car: Car, vehicles: [Vehicle]) -> Bool {
  spots = @traffic.spots()
  @route.is_surveyed(@view, car.segment() - segments_behind)
    and @line_table.is_filled_from(@view, car)
    and @traffic.is_filled_from(vehicles, @route, car)
    and @hit_table.is_filled_from(@route, traffic.bodies_at(vehicles, @route, car), car)
    and every y in 0..screen_height {
      every x in 0..screen_width {
        @sprite_ink(x, y) == roadside.ink_before(
          view_segments, @scaler.rom.pictures, @route.tracks, @view, car, spots, x, y,
        )
      }
    }
}

// Whether the route and the ground come from just the board as it was, and the car.
pub spec fn Board.has_ground_for(self, car: Car, before: Board) -> Bool {
  identical(@route, extended(before.route, car))
    and @route.is_surveyed(@view, car.segment() - segments_behind)
    and identical(@line_table, filled(before.line_table, @view, car))
}

spec fn extended(before: Route, car: Car) -> Route {
  var way = before
  way.extend(car)
  way
}

spec fn filled(before: LineTable, view: View, car: Car) -> LineTable {
  var lines = before
  if view.all(segment => segment.is_in_range()) { lines.fill(view, car) }
  lines
}

pub spec fn Board.has_frame_of(self, other: Board) -> Bool {
  @is_made_like(other)
    and identical(@route, other.route)
    and identical(@view, other.view)
    and identical(@line_table, other.line_table)
    and identical(@traffic, other.traffic)
    and identical(@hit_table, other.hit_table)
    and @scaler.has_sprites_of(other.scaler)
}

// A pixel of the frame that the tables hold.
pub spec fn Board.pixel(self, x: Int, y: Int) -> Ink { over(@sprite_ink(x, y), @scenery(x, y)) }

pub spec fn Board.sprite_ink(self, x: Int, y: Int) -> Ink { @scaler.ink(x, y) }

pub spec fn Board.scenery(self, x: Int, y: Int) -> Ink {
  paint = @ground(y, x) else return @sky.get(y) else 0
  if @line_table.lines[y].is_dark { paint.dark } else { paint.light }
}

// The ground that this frame has at a pixel, or none if it has sky there.
pub spec fn Board.ground(self, y: Int, x: Int) -> Paint? {
  line = try @line_table.lines.get(y)
  if y < @line_table.crest { none } else { @road_unit.ground(line, x) }
}

pub spec fn Board.lines_delivered(self) -> Int { @beam }

// Whether the next line to deliver is finished.
pub spec fn Board.is_ready(self) -> Bool { @beam == screen_height or @holds_line(@beam) }

spec fn Board.holds_line(self, y: Size) -> Bool {
  every x in 0..screen_width { @buffers[y % 2][x] == @pixel(x, y) }
}

spec fn Board.drawn_middle(self, car: Car) -> Int {
  line = @line_table.lines[car_line]
  if @view[segments_behind].follows_right(car) { line.right } else { line.left }
}

// How far the car reaches from the middle of its road, with two units to spare for rounding.
spec fn reach(car: Car, road_middle: Int) -> Int {
  (car.across - road_middle).abs() + car.half_width + 2
}

spec fn Board.is_well_on_road(self, car: Car, road_middle: Int) -> Bool {
  reach(car, road_middle) <= 0xffff and @road_unit.is_paved_to(reach(car, road_middle))
}

spec fn describes(signals: Signals, segment: Segment, car: Car) -> Bool {
  signals.road_middle == segment.followed_middle(car)
    and signals.curve == segment.shape.curve
    and signals.slope == segment.shape.slope
    and signals.stretch == segment.stretch
    and signals.is_past_finish == segment.is_past_finish
}
