import ./art { Band }

const narrow_strip = Strip {
  bands: [
    Band { width: 2, paint: Paint { surface: :road, light: '=', dark: '-' } },
    Band { width: 1, paint: Paint { surface: :curb, light: 'C', dark: 'c' } },
  ],
  verge: Paint { surface: :rough, light: '.', dark: ',' },
}

// Returns the first 16 pixels of a line.
fn drawn(left: Int, right: Int, scale: Int, is_dark: Bool = false) -> Text {
  var pixels = [u8('?'); screen_width]
  line = RoadLine { left: left * one, right: right * one, scale: scale * one, is_dark }
  RoadUnit(narrow_strip).draw(line, edit pixels)
  pixels[..16].utf8_lossy()
}

test "the strip is shifted and stretched" {
  expect drawn(8, 8, 1) == ".....C====C....."
  expect drawn(4, 4, 1) == ".C====C........."
  expect drawn(8, 8, 2) == "..CC========CC.."
  expect drawn(8, 8, 1, is_dark: true) == ",,,,,c----c,,,,,"
}

test "a road is cut off at the screen's edge" {
  expect drawn(-1, -1, 1) == "=C.............."
  expect drawn(-900, 900, 1) == "................"
}

test "two roads have curbs between them only once they have parted" {
  expect drawn(6, 9, 1) == "...C=======C...."
  expect drawn(4, 12, 1) == ".C====C..C====C."
}

// The numbers are in eighths of a pixel, so that edges often fall exactly on a pixel's center.
test "runs match a lookup of each pixel" (
  strip: Strip,
  left: i16,
  right: i16,
  scale: u8,
  is_dark: Bool,
) {
  unit = RoadUnit(strip)
  line = RoadLine { left: left * one / 8, right: right * one / 8, scale: scale * one / 8, is_dark }
  var pixels = [u8(0); screen_width]
  unit.draw(line, edit pixels)
  for x, ink in pixels {
    paint = unit.paint_at(line, x)
    expect ink == if is_dark { paint.dark } else { paint.light }
  }
}
