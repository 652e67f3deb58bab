// Why the line table's accumulators stay in range, and near the true perspective.
part of line_table

spec fn Flat.is_in_range(self) -> Bool {
  2 * segment_length < @depth <= 200 * segment_length
    and @drop.abs() <= 1 << 20
    and @shift.abs() <= (1 << 46) + (1 << 36)
    and @heading.abs() <= 1 << 22
    and @slope.abs() <= 64
}

// Whether the rays through line `y` go into the segment between its two ends.
spec fn Flat.is_hit(self, y: Int) -> Bool {
  0 <= y < screen_height
    and @drop < (y - horizon_line) * @depth
    and @drop + @slope * segment_length >= (y - horizon_line) * (@depth - segment_length)
}

spec fn Ramp.is_at(self, flat: Flat, y: Int, vanishing_value: Int, size: Int) -> Bool {
  flat.height() > 0
    and @step == size / flat.height()
    and @value == vanishing_value + @step * flat.lines(y)
}

spec fn Ramp.is_on_road(self, flat: Flat, y: Int, start: Int, end: Int) -> Bool {
  heading = flat.road_heading(start, end)
  @is_at(
    flat,
    y,
    screen_width / 2 * one + heading * (car_depth * one / fine),
    (flat.shift + end * fine - heading * flat.depth) * (height_steps * one / fine),
  )
}

// Ground that's hit is at least a segment away, so the ramps never divide by a small number.
proof fn is_below_camera(flat: Flat, y: Int) {
  require flat.is_in_range() and flat.is_hit(y)
  claim 0 < flat.lines(y) < 256 and flat.lines(y) * segment_length <= flat.height()
}

proof fn growth_is_small(size: Int, height: Int, lines: Int) {
  require 0 < lines < 256 and lines * segment_length <= height
  claim (size / height).abs() <= size.abs() / segment_length
  claim (size / height * lines).abs() <= size.abs() / segment_length
  claim is_near(size / height * lines, size * lines, height)
}

proof fn scale_is_seen(scale: Ramp, flat: Flat, y: Int) {
  require flat.is_in_range() and flat.is_hit(y) and scale.is_at(flat, y, 0, height_steps * one)
  claim 0 <= scale.value <= 4 * one and 0 <= scale.step <= 4 * one
  claim is_near(scale.value, car_depth * one * flat.lines(y), flat.height())

  growth_is_small(height_steps * one, flat.height(), flat.lines(y))
}

proof fn road_is_seen(road: Ramp, flat: Flat, y: Int, start: Int, end: Int) {
  require flat.is_in_range() and flat.is_hit(y) and is_short_move(start, end)
  require road.is_on_road(flat, y, start, end)
  claim road.value.abs() <= 1 << 60 and road.step.abs() <= 1 << 60
  claim flat.has_road_at(road.value, y, start, end)

  beside_camera = flat.shift + end * fine - flat.road_heading(start, end) * flat.depth
  prove beside_camera.abs() <= 1 << 48
  is_below_camera(flat, y)
  growth_is_small(beside_camera * (height_steps * one / fine), flat.height(), flat.lines(y))
}

proof fn car_line_is_level(line: RoadLine, view: View, car: Car) {
  require shows(line, view, car, segments_behind, car_line)
  claim is_level_with(line, view[segments_behind], car)

  segment = view[segments_behind]
  flat = flat_at(view, car, segments_behind)
  prove flat.height() == car_depth * flat.lines(car_line)
  prove (line.scale - one).abs() <= rounding by { cancels(line.scale, one, flat.height()) }
  road_is_beside(line.left, flat, car, segment.near.left, segment.far.left)
}

proof fn road_is_beside(x: Int, flat: Flat, car: Car, start: Int, end: Int) {
  spec ahead = segment_length - car.distance.floor_mod(segment_length)

  require flat.has_road_at(x, car_line, start, end)
  require flat.height() == car_depth * flat.lines(car_line) and flat.depth == car_depth + ahead
  require flat.shift == flat.heading * ahead - car.across * fine

  claim (x - beside(car, start, end)).abs() <= rounding

  cancels(
    x - screen_width / 2 * one,
    beside(car, start, end) - screen_width / 2 * one,
    flat.height(),
  )
}

proof fn cancels(value: Int, exact: Int, over: Int) {
  require is_near(value, exact * over, over)
  claim (value - exact).abs() <= rounding
}

pub proof fn sign_is_placed(
  lines: LineTable,
  pictures: [Picture],
  view: View,
  car: Car,
  offset: Size,
  across: Int,
  look: Look,
) {
  require lines.is_filled_from(view, car) and offset < view_segments and across.abs() <= 1 << 29
  claim every y in 0..screen_height {
    every x in 0..screen_width {
      lines.place(offset, across, look).ink(pictures, x, y)
        == sign_ink(pictures, view, car, offset, across, look, x, y)
    }
  } by {
    stands_on(lines.ribs[offset], lines.nearer_crests[offset], pictures, across, look, x, y)
  }
}

pub proof fn vehicle_is_placed(
  lines: LineTable,
  pictures: [Picture],
  view: View,
  car: Car,
  spot: Spot,
) {
  require lines.is_filled_from(view, car) and spot.is_in_view()
  claim lines.has_depths_for(car)
  claim every y in 0..screen_height {
    every x in 0..screen_width {
      lines.place_vehicle(spot, car).ink(pictures, x, y)
        == vehicle_ink(pictures, view, car, spot, x, y)
    }
  }

  Ground { depth, drop, shift } = ground_under(view, car, spot)
  offset = offset_of(car, spot)
  prove lines.ribs[offset].is_start_of(view, car, offset)
    and lines.headings[offset] == heading_at(view, car, offset)
  prove drop.abs() <= 1 << 21 and shift.abs() <= 1 << 47
  (rib, crest) = (Rib { depth, drop, shift }, lines.nearer_crests[offset])
  prove every y in 0..screen_height {
    every x in 0..screen_width {
      place_on(rib, spot.across, spot.vehicle.look, crest).ink(pictures, x, y)
        == vehicle_ink(pictures, view, car, spot, x, y)
    }
  } by {
    stands_on(rib, crest, pictures, spot.across, spot.vehicle.look, x, y)
  }
}

proof fn stands_on(
  rib: Rib,
  crest: LineEdge,
  pictures: [Picture],
  across: Int,
  look: Look,
  x: Int,
  y: Int,
) {
  spec ground = Ground { depth: rib.depth, drop: rib.drop, shift: rib.shift }

  require segment_length < rib.depth <= 200 * segment_length and across.abs() <= 1 << 29
  require rib.drop.abs() <= 1 << 21 and rib.shift.abs() <= 1 << 47
  require 0 <= x < screen_width and 0 <= y < screen_height

  claim place_on(rib, across, look, crest).ink(pictures, x, y)
    == if y >= crest { clear_ink } else { standing_ink(pictures, ground, across, look, x, y) }

  // None of a picture is below the ground that it stands on.
  claim if rib.drop < (y - horizon_line) * rib.depth {
    standing_ink(pictures, ground, across, look, x, y) == clear_ink
  }

  rounds_to_nearest((rib.shift + across * fine) * 2 * car_depth, rib.depth * fine)
  has_look(place_on(rib, across, look, crest), pictures, look, rib.depth, x, y)
}

pub proof fn car_is_placed(pictures: [Picture], look: Look) {
  claim every y in 0..screen_height {
    every x in 0..screen_width {
      place_car(look).ink(pictures, x, y) == car_ink(pictures, look, x, y)
    }
  } by {
    has_look(place_car(look), pictures, look, car_depth, x, y)
  }
}

proof fn has_look(placed: Placement, pictures: [Picture], look: Look, depth: Int, x: Int, y: Int) {
  require placed.picture == look.picture and placed.is_mirrored == look.is_mirrored
  require placed.ratio.picture == depth * 25 and placed.ratio.screen == look.zoom * 64
  claim placed.ink(pictures, x, y)
    == if y >= placed.hidden_from {
      clear_ink
    } else {
      look_ink(pictures, look, depth, x - placed.x, y - placed.foot)
    }

  if pictures.get(look.picture) is some(picture) {
    Ratio { picture: times, screen: over } = placed.ratio
    reduces((-2 * (y - placed.foot) - 1) * times, 2 * over)
  }
}

proof fn reduces(times: Int, over: Int) {
  require over > 0
  claim (4 * times).floor_div(4 * over) == times.floor_div(over)
}

proof fn rounds_to_nearest(doubled: Int, over: Int) {
  require over > 0
  claim (doubled.floor_div(over) + 1).floor_div(2) == (doubled + over).floor_div(2 * over)
}

// A sign is never cut off against the sky or against ground that's behind it, and never shows
// through ground that's in front of it.
pub proof fn only_nearer_ground_hides(view: View, car: Car, sign_at: Int, y: Int) {
  require 0 <= sign_at < view_segments
  claim if not is_blocked(view, car, view_segments, y) { not is_blocked(view, car, sign_at, y) }
  claim every shown in 0..view_segments {
    if first_hits(view, car, shown, y) { is_blocked(view, car, sign_at, y) == (shown < sign_at) }
  }

  prove every later in 0..=view_segments {
    every earlier in 0..=later {
      if is_blocked(view, car, earlier, y) { is_blocked(view, car, later, y) }
    }
  }
}

// The car is drawn whole, which is right, since no ground is ever in its way.
pub proof fn car_is_never_hidden(view: View, car: Car) {
  claim every y in 0..=car_line { not is_blocked(view, car, segments_behind, y) }
}
