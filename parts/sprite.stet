// One sprite: a picture at a place and a size, cut down to its visible lines and columns.
part proofs/sprite

import ./art { Picture, PictureId, clear_ink }
import ./rom { Image, Rom, ink_in }
import ./screen { ColumnEdge, Ink, LineBuffer, LineEdge, screen_height, screen_width }
import ./stepper { Axis, Boundary, Ratio, position_bits, whole_pixel }

// Most of a frame's sprite pixels are in near sprites, which are drawn a block at a time, by
// picking each block's inks from a small window on the picture's row.
const block_size = 16
const window_size = rom.margin
const max_block_step = window_size / block_size * whole_pixel

// A block's positions count in a coarser fraction, so that each fits in 32 bits.
const lane_bits = 27

// Where a picture goes on the screen. It may be partly or wholly outside.
pub data Placement {
  picture: PictureId,
  is_mirrored: Bool,
  x: Boundary,            // The boundary between pixels that the picture is centered on.
  foot: Boundary,         // The boundary between lines that it stands on.
  hidden_from: LineEdge,  // None of it is drawn on this line or below.
  ratio: Ratio,
}

// These ranges take guards out of the drawing loops.
pub type Stride = Int where 0 <= it <= 1 << 17
pub type Step = Int where 0 <= it <= 1 << 54
pub type Position = Int where -(screen_width << 54) <= it <= 1 << 48

pub data Sprite {
  start: Size = 0,
  stride: Stride = 0,
  left: ColumnEdge = 0,
  right: ColumnEdge = 0,
  top: LineEdge = 0,
  bottom: LineEdge = 0,
  step: Step = 0,
  column: Position = 0,  // Where in the picture the screen's first column falls.
  top_row: Int = 0,      // How far down the picture the line `top` falls.
  source: ProofOnly<Source?> = proof_only(none),
}

// What a sprite was made from.
pub data Source { picture: Picture, is_mirrored: Bool, columns: Axis, rows: Axis }

// Returns none if no part of the picture can be seen.
pub fn Placement.sprite(self, pictures: Rom) -> Sprite? {
  proved require @picture < pictures.pictures.size
  claim if result is some(sprite) { sprite.is_sound(pictures.inks) and sprite.starts_at_top() }
  claim every y in 0..screen_height {
    every x in 0..screen_width {
      @ink(pictures.pictures, x, y)
        == if result is some(sprite) { sprite.ink(x, y) } else { clear_ink }
    }
  }

  image = pictures.image(@picture, @is_mirrored)
  columns = stepper.columns(image.width, @x, @ratio)
  rows = stepper.rows(image.height, @foot, @ratio)

  left = columns.reaches(0, screen_width)
  right = columns.reaches(image.width, screen_width)
  top = rows.reaches(0, @hidden_from)
  bottom = rows.reaches(image.height, @hidden_from)
  if left >= right or top >= bottom { return none }

  proof stepper.is_near_if_seen(rows, top)
  proof stepper.fits(columns, left)
  step = @ratio.step()
  Sprite {
    start: image.start,
    stride: image.width + rom.margin,
    left,
    right,
    top,
    bottom,
    step,
    column: columns.start(),
    top_row: rows.start() + top * step,
    source: proof_only(
      Source { picture: pictures.pictures[@picture], is_mirrored: @is_mirrored, columns, rows }
    ),
  }
}

// Draws line `y`, and moves the accumulator `row` on from that line to the next.
pub inline fn Sprite.draw(
  self,
  inks: [Ink],
  y: ProofOnly<Int>,
  edit row: Int,
  edit pixels: LineBuffer,
) {
  proved require @is_sound(inks) and @top <= y < @bottom and row == @row_at(y)
  claim row == @row_at(y + 1)
  claim every x in 0..screen_width { pixels[x] == over(@ink(x, y), (old pixels)[x]) }

  proof row_is_stored(self, inks, y)
  row_start = @start + (row >> position_bits) * @stride
  if @step <= max_block_step {
    @draw_blocks(inks, y, row_start, edit pixels)
  } else {
    @draw_pixels(inks, y, row_start, edit pixels)
  }

  row += @step
}

inline fn Sprite.draw_blocks(
  self,
  inks: [Ink],
  y: ProofOnly<Int>,
  row_start: Int,
  edit pixels: LineBuffer,
) {
  require 0 <= @step <= max_block_step
  proved require @is_sound(inks) and @is_line_at(inks, y, row_start)
  claim every x in 0..screen_width { pixels[x] == over(@ink(x, y), (old pixels)[x]) }

  var offsets = [u32(0); block_size]
  for k in 0..block_size { offsets[k] = u32(k) * in_lane(@step) }

  proof line_has_ends(self, inks, y, row_start)
  var column = @column + @left / block_size * block_size * @step
  for block in @left / block_size..@right.ceil_div(block_size) {
    invariant column == @column + block * block_size * @step
    invariant every x in 0..screen_width {
      pixels[x]
        == if x < block * block_size { over(@ink(x, y), (old pixels)[x]) } else { (old pixels)[x] }
    }

    proof column_is_exact(self, inks, block * block_size)
    proof block_is_stored(self, inks, y, row_start, block * block_size)
    var window = [clear_ink; window_size], picks = [u8(0); block_size]
    at = row_start + (column >> position_bits)
    window.copy_from(inks[at..at + window_size])
    fraction = in_lane(column & (whole_pixel - 1))
    for k in 0..block_size { picks[k] = u8.wrap((fraction +% offsets[k]) >> lane_bits) }

    prove every k in 0..block_size {
      picks[k] == @pixel(block * block_size + k) - @pixel(block * block_size)
    } by {
      lane_is_exact(self, inks, block * block_size, k, fraction, offsets[k])
    }

    for k in 0..block_size {
      ink = window[picks[k] % window_size]
      x = block * block_size + k
      pixels[x] = if ink == clear_ink { pixels[x] } else { ink }
    }

    column += block_size * @step
  }
}

// Like the accumulators, this has to round up.
inline fn in_lane(position: Int) -> u32 { u32((position >> (position_bits - lane_bits)) + 1) }

inline fn Sprite.draw_pixels(
  self,
  inks: [Ink],
  y: ProofOnly<Int>,
  row_start: Int,
  edit pixels: LineBuffer,
) {
  proved require @is_sound(inks) and @is_line_at(inks, y, row_start)
  claim every x in 0..screen_width { pixels[x] == over(@ink(x, y), (old pixels)[x]) }

  row = inks[row_start..]
  var column = @column + @left * @step
  for at in @left..@right {
    invariant column == @column + at * @step

    proof column_is_exact(self, inks, at)
    ink = row[column >> position_bits]
    if ink != clear_ink { pixels[at] = ink }
    column += @step
  }
}

// The definitions that the claims use.

// Each pixel of the screen shows the part of the picture that its center falls on.
pub spec fn Placement.ink(self, pictures: [Picture], x: Int, y: Int) -> Ink {
  picture = pictures.get(@picture) else return clear_ink
  if y >= @hidden_from { return clear_ink }
  column = @ratio.column_at(picture.width, x - @x)
  ink_in(picture, @is_mirrored, column, @ratio.row_at(picture.height, y - @foot))
}

pub spec fn over(front: Ink, back: Ink) -> Ink {
  if front == clear_ink { back } else { front }
}

pub spec fn Sprite.ink(self, x: Int, y: Int) -> Ink {
  opaque

  claim if not (@top <= y < @bottom) { result == clear_ink }

  source = @source else return clear_ink
  if not (@top <= y < @bottom) { return clear_ink }
  ink_in(source.picture, source.is_mirrored, source.columns.pixel(x), source.rows.pixel(y))
}

// How far down the picture a line falls.
pub spec fn Sprite.row_at(self, y: Int) -> Int {
  opaque
  @top_row + (y - @top) * @step
}

pub spec fn Sprite.starts_at_top(self) -> Bool { @top < @bottom and @top_row == @row_at(@top) }

// Whether a sprite's numbers are those of its source, and its picture is where it says.
pub spec fn Sprite.is_sound(self, inks: [Ink]) -> Bool {
  opaque
  Source { picture, is_mirrored, columns, rows } = @source else return false
  image = Image { start: @start, width: picture.width, height: picture.height }
  rom.has_image(inks, image, picture, is_mirrored)
    and @stride == picture.width + rom.margin
    and columns.is_near_screen()
    and rows.is_near_screen()
    and @step == columns.ratio.step()
    and @step == rows.ratio.step()
    and @column == columns.position(0)
    and @top_row == rows.position(@top)
    and @left < @right
    and every x in 0..screen_width {
      (x >= @left) == (columns.pixel(x) >= 0)
        and (x >= @right) == (columns.pixel(x) >= picture.width)
    }
    and every y in @top..@bottom { 0 <= rows.pixel(y) < picture.height }
}
