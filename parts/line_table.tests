import ./course { Across, Curve, Slope }
import ./track { Shape }

fn filled(car: Car, shape_at: fn(Int) -> Shape) -> LineTable {
  var view = [Segment {}; view_segments], lines = LineTable()
  for offset in 0..view_segments { view[offset].shape = shape_at(offset - segments_behind) }
  lines.fill(view, car)
  lines
}

fn is_near(fixed: Int, pixels: F64) -> Bool { (F64(fixed) / F64(one) - pixels).abs() < 0.001 }

test "a level road narrows evenly toward the horizon" {
  lines = filled(Car { distance: 0, across: 52 }, _ => Shape {})
  expect lines.crest == 107
  for y in 107..screen_height {
    expect is_near(lines.lines[y].scale, F64(y - 104) / 104.0)
    expect is_near(lines.lines[y].left, 160.0 - F64(y - 104) / 2.0)
  }
}

test "a bend swings the far road to its side" {
  right = filled(Car { distance: 0 }, _ => Shape { curve: 64 })
  left = filled(Car { distance: 0 }, _ => Shape { curve: -64 })

  // Line 156 is four segments past the car. The road has moved 0 + 1 + 2 + 3 units, at half scale.
  expect is_near(right.lines[156].left, 163.0) and is_near(left.lines[156].left, 157.0)
}

test "a climb lifts the end of the road, and a crest hides the way down" {
  expect filled(Car { distance: 0 }, _ => Shape { slope: 64 }).crest == 44

  // The road is level for four segments past the car, which reaches line 156, and then falls away.
  expect filled(Car { distance: 0 }, at => Shape { slope: if at < 4 { 0 } else { -64 } }).crest
    == 157
}

test "on any road, the car's line is at full scale and the bottom line is ground" (
  distance: Int,
  across: Across,
  shapes: [(Curve, Slope); 5],
) {
  lines = filled(Car { distance, across }, at => {
    (curve, slope) = shapes[at.floor_mod(5)]
    Shape { curve, slope }
  })

  expect lines.crest <= car_line
  expect is_near(lines.lines[car_line].scale, 1.0)
  expect is_near(lines.lines[car_line].left, F64(160 - across))
  for y in lines.crest + 1..screen_height { expect lines.lines[y].scale > lines.lines[y - 1].scale }
}
