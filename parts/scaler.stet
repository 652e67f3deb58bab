// The sprite scaler, which draws pictures at any size over one line at a time.
//
// In the pause between frames, each sprite is cut down to its visible lines and columns, and filed
// under its top line. While the lines are drawn, a set of bits tracks which sprites the beam is
// crossing, so a line costs next to nothing for the others.
import ./art { Picture, PictureId, clear_ink }
import ./rom { Rom }
import ./screen { ColumnEdge, Ink, LineBuffer, LineEdge, screen_height, screen_width }
import ./stepper { Boundary, Ratio, position_bits, whole_pixel }

// Most of a frame's sprite pixels are in near sprites, which are drawn a block at a time, by
// picking each block's inks from a small window on the picture's row.
const block_size = 16
const window_size = rom.margin
const max_block_step = window_size / block_size * whole_pixel

// A block's positions count in a coarser fraction, so that each fits in 32 bits.
const lane_bits = 27

// Where a picture goes on the screen. It may be partly or wholly outside.
pub data Placement {
  picture: PictureId,
  is_mirrored: Bool,
  x: Boundary,            // The boundary between pixels that the picture is centered on.
  foot: Boundary,         // The boundary between lines that it stands on.
  hidden_from: LineEdge,  // None of it is drawn on this line or below.
  ratio: Ratio,
}

data Sprite {
  start: Size = 0,
  stride: Size = 0,
  left: ColumnEdge = 0,
  right: ColumnEdge = 0,
  bottom: LineEdge = 0,
  step: Int = 0,
  column: Int = 0,  // Where in the picture the screen's first column falls.
  row: Int = 0,     // How far down the picture the next line falls.
  next_with_same_top: Size? = none,
}

pub type Scaler {
  rom: Rom,
  sprites: List<Sprite>,  // The first `sprite_count` are this frame's, from the nearest back.
  sprite_count: Size = 0,
  first_with_top: [Size?; screen_height] = [none; screen_height],
  crossing: List<u64>,  // A bit for each sprite.
}

// `capacity` is the most sprites that a frame will have.
pub fn Scaler.new(pictures: [Picture], capacity: Size) -> Scaler {
  Scaler {
    rom: Rom(pictures),
    sprites: List.filled(capacity, Sprite {}),
    crossing: List.filled(capacity.ceil_div(64), u64(0)),
  }
}

pub fn Scaler.picture_count(self) -> Size { @rom.picture_count() }

pub fn Scaler.start_frame(edit self) {
  @crossing[..@sprite_count.ceil_div(64)].fill(0)
  @first_with_top.fill(none)
  @sprite_count = 0
}

// Adds a sprite behind those that the frame already has. Each pixel of the screen shows the part of
// the picture that its center falls on.
pub fn Scaler.add(edit self, placement: Placement) {
  Placement { x, foot, ratio, .. } = placement
  picture = @rom.image(placement.picture, placement.is_mirrored)
  columns = stepper.columns(picture.width, x, ratio)
  rows = stepper.rows(picture.height, foot, ratio)

  left = columns.reaches(0, screen_width)
  right = columns.reaches(picture.width, screen_width)
  top = rows.reaches(0, placement.hidden_from)
  bottom = rows.reaches(picture.height, placement.hidden_from)
  if left >= right or top >= bottom { return }

  proof stepper.is_near_if_seen(columns, left)
  proof stepper.is_near_if_seen(rows, top)
  step = ratio.step()
  @sprites[@sprite_count] = Sprite {
    start: picture.start,
    stride: picture.width + rom.margin,
    left,
    right,
    bottom,
    step,
    column: columns.start(),
    row: rows.start() + top * step,
    next_with_same_top: @first_with_top[top],
  }

  @first_with_top[top] = @sprite_count
  @sprite_count += 1
}

// Draws the sprites over a line, from the farthest forward. It has to be called once for each line
// of a frame, from the top down.
pub simd fn Scaler.draw(edit self, y: Int, edit pixels: LineBuffer) {
  var starting = @first_with_top[y]
  while starting is some(index) {
    @crossing[index / 64] |= u64(1) << (index % 64)
    starting = @sprites[index].next_with_same_top
  }

  for word in reverse 0..@sprite_count.ceil_div(64) {
    var waiting = @crossing[word]
    while waiting != 0 {
      bit = waiting.bit_width() - 1
      waiting ^= u64(1) << bit
      edit sprite = @sprites[word * 64 + bit]
      row_start = sprite.start + (sprite.row >> position_bits) * sprite.stride
      if sprite.step <= max_block_step {
        draw_blocks(@rom.inks, row_start, sprite, edit pixels)
      } else {
        draw_pixels(@rom.inks[row_start..], sprite, edit pixels)
      }

      sprite.row += sprite.step
      if y + 1 == sprite.bottom { @crossing[word] ^= u64(1) << bit }
    }
  }
}

inline fn draw_blocks(inks: [Ink], row_start: Int, sprite: Sprite, edit pixels: LineBuffer) {
  require 0 <= sprite.step <= max_block_step

  var offsets = [u32(0); block_size]
  for k in 0..block_size { offsets[k] = u32(k) * in_lane(sprite.step) }

  var column = sprite.column + sprite.left / block_size * block_size * sprite.step
  for block in sprite.left / block_size..sprite.right.ceil_div(block_size) {
    var window = [clear_ink; window_size], picks = [u8(0); block_size]
    at = row_start + (column >> position_bits)
    window.copy_from(inks[at..at + window_size])
    fraction = in_lane(column & (whole_pixel - 1))
    for k in 0..block_size { picks[k] = u8.wrap((fraction +% offsets[k]) >> lane_bits) }

    for k in 0..block_size {
      ink = window[picks[k] % window_size]
      x = block * block_size + k
      pixels[x] = if ink == clear_ink { pixels[x] } else { ink }
    }

    column += block_size * sprite.step
  }
}

// Like the accumulators, this has to round up.
inline fn in_lane(position: Int) -> u32 { u32((position >> (position_bits - lane_bits)) + 1) }

inline fn draw_pixels(row: [Ink], sprite: Sprite, edit pixels: LineBuffer) {
  var column = sprite.column + sprite.left * sprite.step
  for edit pixel in pixels[sprite.left..sprite.right] {
    ink = row[column >> position_bits]
    if ink != clear_ink { pixel = ink }
    column += sprite.step
  }
}
