// Why a sprite's accumulators pick the right inks from the ROM, and stay inside it.
part of sprite

// The picture's column under a column of the screen.
spec fn Sprite.pixel(self, x: Int) -> Int {
  if @source is some(source) { source.columns.pixel(x) } else { 0 }
}

// Whether the ROM has the inks for line `y` at `start`, out to the ends of its margins.
spec fn Sprite.is_line_at(self, inks: [Ink], y: Int, start: Int) -> Bool {
  opaque
  source = @source else return false
  @top <= y < @bottom
    and rom.has_row(inks, start, source.picture, source.is_mirrored, source.rows.pixel(y))
}

proof fn row_is_stored(sprite: Sprite, inks: [Ink], y: Int) {
  require sprite.is_sound(inks) and sprite.top <= y < sprite.bottom
  claim 0 <= sprite.row_at(y) < 1 << 48 and 0 < sprite.step <= 1 << 54
  claim sprite.row_at(y + 1) == sprite.row_at(y) + sprite.step
  claim 0 <= (sprite.row_at(y) >> position_bits) * sprite.stride <= 1 << 33
  claim sprite.is_line_at(
    inks,
    y,
    sprite.start + (sprite.row_at(y) >> position_bits) * sprite.stride,
  )

  if sprite.source is some(source) { stepper.lands_on_pixel(source.rows, y) }
}

proof fn column_is_exact(sprite: Sprite, inks: [Ink], x: Int) {
  spec column = sprite.column + x * sprite.step

  require sprite.is_sound(inks) and 0 <= x <= screen_width

  claim 0 < sprite.step <= 1 << 54 and 0 <= x * sprite.step <= screen_width << 54
  claim column.abs() <= (screen_width + 1) << 54
  claim sprite.pixel(x) * whole_pixel <= column
  claim column + stepper.headroom < (sprite.pixel(x) + 1) * whole_pixel

  if sprite.source is some(source) { stepper.lands_on_pixel(source.columns, x) }
}

proof fn line_has_ends(sprite: Sprite, inks: [Ink], y: Int, start: Int) {
  require sprite.is_sound(inks) and sprite.is_line_at(inks, y, start)
  claim 0 <= start <= inks.size and sprite.left < sprite.right
  claim every x in 0..screen_width {
    if sprite.left <= x < sprite.right {
      0 <= sprite.pixel(x) < inks.size - start and inks[start + sprite.pixel(x)] == sprite.ink(x, y)
    } else {
      sprite.ink(x, y) == clear_ink
    }
  }
}

// The margins are wide enough for any block that has some of the sprite.
proof fn block_is_stored(sprite: Sprite, inks: [Ink], y: Int, start: Int, first: Int) {
  require sprite.is_sound(inks)
    and sprite.is_line_at(inks, y, start)
    and sprite.step <= max_block_step
  require 0 <= first <= screen_width - block_size
    and sprite.left - block_size < first < sprite.right
  claim 0 <= start + sprite.pixel(first) <= inks.size - window_size
  claim every x in first..first + block_size {
    0 <= sprite.pixel(x) - sprite.pixel(first) < window_size
      and inks[start + sprite.pixel(x)] == sprite.ink(x, y)
  }

  prove every x in first..first + block_size {
    0 <= sprite.pixel(x) - sprite.pixel(first) < window_size
  } by {
    column_is_exact(sprite, inks, first)
    column_is_exact(sprite, inks, x)
  }

  prove sprite.pixel(max(first, sprite.left)) >= 0
}

// A lane is rounded up once for its block, and once for each step, which is within the headroom.
proof fn lane_is_exact(
  sprite: Sprite,
  inks: [Ink],
  first: Int,
  k: Int,
  fraction: Int,
  offset: Int,
) {
  spec column = sprite.column + first * sprite.step

  require sprite.is_sound(inks) and sprite.step <= max_block_step
  require 0 <= first <= screen_width - block_size and 0 <= k < block_size
  require fraction == column.floor_mod(whole_pixel) / 32 + 1
    and offset == k * (sprite.step / 32 + 1)

  claim 0 <= fraction + offset < 1 << 32
  claim (fraction + offset) >> lane_bits == sprite.pixel(first + k) - sprite.pixel(first)

  column_is_exact(sprite, inks, first)
  column_is_exact(sprite, inks, first + k)
}
