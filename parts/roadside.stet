// Gives the scaler a frame's sprites: the signs and vehicles in view, and the car among them.
import ./art { Picture, clear_ink }
import ./camera { Car, segments_behind, view_segments }
import ./course { Sign, segment_length }
import ./line_table { LineTable, View }
import ./route { Route }
import ./scaler { Scaler }
import ./screen { Ink, screen_height, screen_width }
import ./sprite { over }
import ./track { Track }
import ./traffic { Spot, most_vehicles }

// There's room for every sign, every vehicle and the car, so none is ever dropped.
pub fn most_sprites(tracks: [Track]) -> Size {
  claim result == signs_before(tracks, tracks.size) + most_vehicles + 1

  var count: Size = most_vehicles + 1
  for laid in tracks {
    count = Size.of(count + laid.signs.size) else panic("there are more signs than memory can hold")
  }

  count
}

// The scaler takes sprites from the front back, so the car goes in just before the first sign or
// vehicle that's beyond it.
pub fn place_all(
  edit sprites: Scaler,
  way: Route,
  view: View,
  lines: LineTable,
  car: Car,
  spots: [Spot],
) {
  spec pictures = (old sprites).rom.pictures

  proved require is_made_for(sprites, way)
    and way.is_unbroken(view)
    and lines.is_filled_from(view, car)
  proved require if car.look is some(look) { look.picture < pictures.size }
  proved require can_be_drawn(spots, pictures.size) and spots.size <= most_vehicles
  claim sprites.lines_drawn == 0
    and is_made_for(sprites, way)
    and identical(sprites.rom, old sprites.rom)
  claim every y in 0..screen_height {
    every x in 0..screen_width {
      sprites.ink(x, y) == ink_before(view_segments, pictures, way.tracks, view, car, spots, x, y)
    }
  }

  sprites.start_frame()
  var placed = place_vehicles(edit sprites, spots, 0, start_of(car, 0), view, lines, car)
  var end: Size = 0
  for offset, segment in view {
    invariant traffic.splits_at(spots, placed, segment_start(car, offset))
    invariant placed == count_nearer(spots, segment_start(car, offset))
    invariant if offset == 0 {
      sprites.sprite_count <= placed
    } else {
      view[offset - 1].stretch < way.tracks.size
        and track.splits_at(
          way.tracks[view[offset - 1].stretch].signs,
          end,
          view[offset - 1].index + 1,
        )
        and sprites.sprite_count
          <= signs_before(way.tracks, view[offset - 1].stretch)
            + end
            + placed
            + Int(offset > segments_behind)
    }

    invariant every y in 0..screen_height {
      every x in 0..screen_width {
        sprites.ink(x, y) == ink_before(offset, pictures, way.tracks, view, car, spots, x, y)
      }
    }

    // This segment's signs follow the last one's, unless it starts a stretch.
    laid = way.tracks[segment.stretch]
    start = if offset == 0 or segment.index == 0 {
      laid.first_sign_from(segment.index)
    } else {
      end
    }

    proof signs_add_up(way.tracks, segment.stretch, way.tracks.size)
    prove sprites.sprite_count
      <= signs_before(way.tracks, segment.stretch) + start + placed + Int(offset > segments_behind)
    end = laid.end_of_signs(start, segment.index)
    place_signs(edit sprites, laid.signs[start..end], view, lines, car, offset)
    spec before = sprites
    if offset == segments_behind and car.look is some(look) {
      placed = place_vehicles(edit sprites, spots, placed, 1, view, lines, car)
      proof line_table.car_is_placed(pictures, look)
      sprites.add(line_table.place_car(look))
    }

    placed =
      place_vehicles(edit sprites, spots, placed, start_of(car, offset + 1), view, lines, car)
    prove every y in 0..screen_height {
      every x in 0..screen_width {
        sprites.ink(x, y)
          == over(before.ink(x, y), moving_ink(spots, pictures, view, car, offset, x, y))
      }
    }
  }
}

// How far ahead of the car a segment in view starts.
fn start_of(car: Car, offset: Size) -> Int {
  proved require offset <= view_segments
  claim result == segment_start(car, offset)

  (offset - segments_behind) * segment_length - car.travelled()
}

// Places the spots from `start` on that are less than `limit` ahead, and returns where those end.
inline fn place_vehicles(
  edit sprites: Scaler,
  spots: [Spot],
  start: Size,
  limit: Int,
  view: View,
  lines: LineTable,
  car: Car,
) -> Size {
  spec pictures = (old sprites).rom.pictures

  proved require lines.is_filled_from(view, car) and can_be_drawn(spots, pictures.size)
  proved require start <= spots.size and every at in 0..start { spots[at].ahead < limit }
  proved require sprites.lines_drawn == 0
    and sprites.sprite_count + spots.size - start <= sprites.capacity()
  claim start <= result and traffic.splits_at(spots, result, limit)
  claim result == count_nearer(spots, limit)
  claim sprites.lines_drawn == 0
    and sprites.sprite_count <= old sprites.sprite_count + result - start
  claim sprites.capacity() == (old sprites).capacity() and identical(sprites.rom, old sprites.rom)
  claim every y in 0..screen_height {
    every x in 0..screen_width {
      sprites.ink(x, y)
        == over((old sprites).ink(x, y), spots_ink(spots, start, result, pictures, view, car, x, y))
    }
  }

  end = traffic.skip_nearer(spots, start, limit)
  proof counts_to_split(spots, end, limit)
  for at in start..end {
    proof line_table.vehicle_is_placed(lines, pictures, view, car, spots[at])
    sprites.add(lines.place_vehicle(spots[at], car))
  }

  end
}

// Of two signs on a segment, the later one is in front.
inline fn place_signs(
  edit sprites: Scaler,
  signs: [Sign],
  view: View,
  lines: LineTable,
  car: Car,
  offset: Size,
) {
  spec pictures = (old sprites).rom.pictures

  proved require offset < view_segments
    and view[offset].is_in_range()
    and lines.is_filled_from(view, car)
  proved require sprites.lines_drawn == 0
    and sprites.sprite_count + signs.size <= sprites.capacity()
  proved require every sign in signs { sign.look.picture < pictures.size }
  claim sprites.lines_drawn == 0 and sprites.sprite_count <= old sprites.sprite_count + signs.size
  claim sprites.capacity() == (old sprites).capacity() and identical(sprites.rom, old sprites.rom)
  claim every y in 0..screen_height {
    every x in 0..screen_width {
      sprites.ink(x, y)
        == over((old sprites).ink(x, y), signs_ink(signs, 0, pictures, view, car, offset, x, y))
    }
  }

  for at, sign in reverse signs {
    invariant every y in 0..screen_height {
      every x in 0..screen_width {
        sprites.ink(x, y)
          == over((old sprites).ink(x, y), signs_ink(signs, at, pictures, view, car, offset, x, y))
      }
    }

    across = view[offset].position_of(sign)
    proof line_table.sign_is_placed(lines, pictures, view, car, offset, across, sign.look)
    sprites.add(lines.place(offset, across, sign.look))
  }
}

// The definitions that the claims use.

// The ink at a pixel of the nearest thing that stands on the first `count` segments in view, or
// before them.
pub spec fn ink_before(
  count: Int,
  pictures: [Picture],
  tracks: [Track],
  view: View,
  car: Car,
  spots: [Spot],
  x: Int,
  y: Int,
) -> Ink {
  offset = count - 1
  end = count_nearer(spots, segment_start(car, count))
  segment = view.get(offset) else return spots_ink(spots, 0, end, pictures, view, car, x, y)
  signs = if tracks.get(segment.stretch) is some(laid) {
    track.signs_on(laid.signs, segment.index)
  } else {
    []
  }

  here = signs_ink(signs, 0, pictures, view, car, offset, x, y)
  front = over(ink_before(offset, pictures, tracks, view, car, spots, x, y), here)
  over(front, moving_ink(spots, pictures, view, car, offset, x, y))
}

// The same for the vehicles on one segment, and the car if it's among them.
spec fn moving_ink(
  spots: [Spot],
  pictures: [Picture],
  view: View,
  car: Car,
  offset: Int,
  x: Int,
  y: Int,
) -> Ink {
  opaque
  start = count_nearer(spots, segment_start(car, offset))
  end = count_nearer(spots, segment_start(car, offset + 1))
  if offset == segments_behind and car.look is some(look) {
    beyond = count_nearer(spots, 1)
    front = over(
      spots_ink(spots, start, beyond, pictures, view, car, x, y),
      line_table.car_ink(pictures, look, x, y),
    )
    over(front, spots_ink(spots, beyond, end, pictures, view, car, x, y))
  } else {
    spots_ink(spots, start, end, pictures, view, car, x, y)
  }
}

// The same for the vehicles from `start` to just before `end`.
spec fn spots_ink(
  spots: [Spot],
  start: Int,
  end: Int,
  pictures: [Picture],
  view: View,
  car: Car,
  x: Int,
  y: Int,
) -> Ink {
  opaque

  decreases end - start

  if not (0 <= start < end <= spots.size) { return clear_ink }
  ink = line_table.vehicle_ink(pictures, view, car, spots[end - 1], x, y)
  over(spots_ink(spots, start, end - 1, pictures, view, car, x, y), ink)
}

// The same for the signs of one segment, from `start` on.
spec fn signs_ink(
  signs: [Sign],
  start: Int,
  pictures: [Picture],
  view: View,
  car: Car,
  offset: Int,
  x: Int,
  y: Int,
) -> Ink {
  decreases signs.size - start

  sign = signs.get(start) else return clear_ink
  segment = view.get(offset) else return clear_ink
  ink = line_table.sign_ink(pictures, view, car, offset, segment.sign_across(sign), sign.look, x, y)
  over(signs_ink(signs, start + 1, pictures, view, car, offset, x, y), ink)
}

spec fn segment_start(car: Car, offset: Int) -> Int {
  (car.distance.floor_div(segment_length) - segments_behind + offset) * segment_length
    - car.distance
}

spec fn count_nearer(spots: [Spot], limit: Int) -> Int {
  opaque
  spots.count(spot => spot.ahead < limit)
}

spec fn can_be_drawn(spots: [Spot], picture_count: Int) -> Bool {
  traffic.are_in_order(spots) and every spot in spots {
    spot.is_in_view() and spot.vehicle.look.picture < picture_count
  }
}

pub spec fn is_made_for(sprites: Scaler, way: Route) -> Bool {
  sprites.rom.pictures.size == way.picture_count
    and sprites.capacity() == signs_before(way.tracks, way.tracks.size) + most_vehicles + 1
}

spec fn signs_before(tracks: [Track], end: Int) -> Int {
  claim result >= 0

  last = tracks.get(end - 1) else return 0
  signs_before(tracks, end - 1) + last.signs.size
}

// A view goes through the stretches in order, so it has no sign twice.
proof fn signs_add_up(tracks: [Track], at: Int, later: Int) {
  require 0 <= at <= later <= tracks.size
  claim if at < later {
    signs_before(tracks, at) + tracks[at].signs.size <= signs_before(tracks, later)
  }
}

proof fn counts_to_split(spots: [Spot], count: Int, limit: Int) {
  require traffic.splits_at(spots, count, limit)
  claim count == count_nearer(spots, limit)
}
