// The road unit, which draws one line of ground by shifting and stretching the strip.
//
// It can draw the strip twice on a line, as a fork needs. Where the two copies overlap, a pixel
// belongs to the one whose middle is nearer, so no curb runs across the other road.
import ./art { Paint, Strip }
import ./screen { Column, ColumnEdge, Ink, LineBuffer, fraction_bits, half, one, screen_width }

// The road unit's settings for one line. The numbers are in fixed point.
pub data RoadLine {
  left: Int,   // The middle of the left road, in pixels from the screen's left edge.
  right: Int,  // The same for the right road. It equals `left` unless the road is forking.
  scale: Int,  // Pixels for each unit of the strip.
  is_dark: Bool,
}

pub type RoadUnit { bands: List<Reach>, verge: Paint }
  claim every band in @bands { 0 <= band.units <= 2 * farthest_seen }

// A band, with the distance from the middle of the road to its outer edge.
data Reach { units: Int, paint: Paint }

// The car and the roads all stay within `Across`, so no pixel is ever this far from a road. Bands
// that start further out can't be seen, and would overflow when they were scaled.
const farthest_seen = 1 << 30

pub fn RoadUnit.new(strip: Strip) -> RoadUnit {
  claim result.is_of(strip)

  var bands = List<Reach>(), units = 0
  for band in strip.bands {
    if units > farthest_seen { break }
    units += band.width
    bands.push(Reach { units, paint: band.paint })
  }

  RoadUnit { bands, verge: strip.verge }
}

// Returns the ground that a line shows at the center of one pixel.
pub fn RoadUnit.paint_at(self, line: RoadLine, x: Column) -> Paint {
  proved require line.is_in_range()
  claim result == @ground(line, x)

  center = x * one + half
  distance = min((center - line.left).abs(), (center - line.right).abs())
  for band in @bands {
    if distance < band.units * line.scale { return band.paint }
  }

  @verge
}

// Overwrites every pixel. Each band is one run across the whole road, which the bands inside it
// then cover, since a few long fills are quicker than many short ones.
pub fn RoadUnit.draw(self, line: RoadLine, edit pixels: LineBuffer) {
  proved require line.is_in_range()
  claim every x in 0..screen_width { pixels[x] == @ink(line, x) }

  pixels.fill(ink_of(@verge, line))
  for at, band in reverse @bands {
    // The line is right for a strip that has only the bands that have been drawn so far.
    invariant every x in 0..screen_width { pixels[x] == ink_of(@ground_from(at, line, x), line) }

    reach = band.units * line.scale
    ink = ink_of(band.paint, line)
    fill_around(line.left, reach, ink, edit pixels)
    if line.right != line.left { fill_around(line.right, reach, ink, edit pixels) }
  }
}

fn ink_of(paint: Paint, line: RoadLine) -> Ink {
  if line.is_dark { paint.dark } else { paint.light }
}

// Fills the pixels whose centers are less than `reach` from `middle`.
fn fill_around(middle: Int, reach: Int, ink: Ink, edit pixels: LineBuffer) {
  proved require middle.abs() <= 1 << 60 and 0 <= reach <= 1 << 60
  claim every x in 0..screen_width {
    pixels[x] == if is_within(x, middle, reach) { ink } else { (old pixels)[x] }
  }

  start = on_screen((middle - reach + half) >> fraction_bits)
  end = on_screen((middle + reach + half - 1) >> fraction_bits)
  if start < end { pixels[start..end].fill(ink) }
}

fn on_screen(edge: Int) -> ColumnEdge { edge.clamp(0, screen_width) }

pub spec fn RoadUnit.is_of(self, strip: Strip) -> Bool {
  @verge == strip.verge
    and are_from(@bands, strip)
    and (@bands.size == strip.bands.size or width_of(strip, @bands.size) > farthest_seen)
}

spec fn are_from(bands: [Reach], strip: Strip) -> Bool {
  bands.size <= strip.bands.size and every at, band in bands {
    band.paint == strip.bands[at].paint and band.units == width_of(strip, at + 1)
  }
}

// The width of a strip's first `count` bands.
spec fn width_of(strip: Strip, count: Int) -> Int {
  claim result >= 0

  band = strip.bands.get(count - 1) else return 0
  width_of(strip, count - 1) + band.width
}

// What keeps the road unit's sums from overflowing.
pub spec fn RoadLine.is_in_range(self) -> Bool {
  @left.abs() <= 1 << 60 and @right.abs() <= 1 << 60 and 0 <= @scale <= 4 * one
}

// The ground at a pixel is the innermost band that reaches it from either road, or else the verge.
pub spec fn RoadUnit.ground(self, line: RoadLine, x: Int) -> Paint { @ground_from(0, line, x) }

pub spec fn RoadUnit.ink(self, line: RoadLine, x: Int) -> Ink {
  if line.is_dark { @ground(line, x).dark } else { @ground(line, x).light }
}

spec fn RoadUnit.ground_from(self, at: Int, line: RoadLine, x: Int) -> Paint {
  decreases @bands.size - at

  band = @bands.get(at) else return @verge
  reach = band.units * line.scale
  if is_within(x, line.left, reach) or is_within(x, line.right, reach) {
    band.paint
  } else {
    @ground_from(at + 1, line, x)
  }
}

// Whether there's no rough ground within this many units of the middle of the road.
pub spec fn RoadUnit.is_paved_to(self, units: Int) -> Bool {
  any last in 0..@bands.size { units <= @bands[last].units and @is_paved_through(last) }
}

spec fn RoadUnit.is_paved_through(self, last: Int) -> Bool {
  last < @bands.size and every at in 0..last + 1 { @bands[at].paint.surface != :rough }
}

pub proof fn is_paved_near_road(unit: RoadUnit, line: RoadLine, x: Int, units: Int) {
  spec reach = units * line.scale

  require line.scale >= 0 and unit.is_paved_to(units)
  require is_within(x, line.left, reach) or is_within(x, line.right, reach)

  claim unit.ground(line, x).surface != :rough

  prove every last in 0..unit.bands.size {
    if units <= unit.bands[last].units and unit.is_paved_through(last) {
      unit.ground(line, x).surface != :rough
    }
  } by {
    stops_by(unit, line, x, 0, last)
  }
}

proof fn stops_by(unit: RoadUnit, line: RoadLine, x: Int, at: Int, last: Int) {
  require 0 <= at <= last and unit.is_paved_through(last)
  require is_within(x, line.left, unit.bands[last].units * line.scale)
    or is_within(x, line.right, unit.bands[last].units * line.scale)
  decreases last - at
  claim unit.ground_from(at, line, x).surface != :rough

  if at < last { stops_by(unit, line, x, at + 1, last) }
}

spec fn is_within(x: Int, middle: Int, reach: Int) -> Bool {
  -reach < x * one + half - middle < reach
}
