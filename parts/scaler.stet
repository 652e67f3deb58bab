// The sprite scaler, which draws pictures at any size over one line at a time.
//
// In the pause between frames, each sprite is cut down to its visible lines and columns, and filed
// under its top line. While the lines are drawn, a set of bits tracks which sprites the beam is
// crossing, so a line costs next to nothing for the others.
import ./art { Picture, clear_ink }
import ./rom { Rom }
import ./screen { Ink, LineBuffer, screen_height, screen_width }
import ./sprite { Placement, Sprite, over }

pub type Scaler {
  pub readonly rom: Rom,
  sprites: List<Sprite>,  // The first `sprite_count` are this frame's, from the nearest back.
  pub readonly sprite_count: Size = 0,
  first_with_top: [Size?; screen_height] = [none; screen_height],

  // These have an entry for each sprite, or a bit.
  next_with_same_top: List<Size?>,
  rows: List<Int>,  // How far down its picture the next line falls.
  crossing: List<u64>,

  pub readonly lines_drawn: ProofOnly<Int> = proof_only(0),
}
  claim @sprite_count <= @sprites.size and @sprites.size == @next_with_same_top.size == @rows.size
  claim @crossing.size == @sprites.size.ceil_div(64) and 0 <= @lines_drawn <= screen_height
  claim every at in 0..@sprite_count {
    @sprites[at].is_sound(@rom.inks) and @sprites[at].top < @sprites[at].bottom
  }
  claim every y in 0..screen_height {
    is_last_with_top(@sprites, @sprite_count, y, @first_with_top[y])
  }
  claim every at in 0..@sprite_count {
    is_last_with_top(@sprites, at, @sprites[at].top, @next_with_same_top[at])
  }
  claim every at in 0..@sprite_count { @rows[at] == row_before(@sprites[at], @lines_drawn) }
  claim every at in 0..64 * @crossing.size {
    is_set(@crossing, at)
      == (at < @sprite_count and @sprites[at].top < @lines_drawn < @sprites[at].bottom)
  }

// `capacity` is the most sprites that a frame will have.
pub fn Scaler.new(pictures: [Picture], capacity: Size) -> Scaler {
  claim result.rom.pictures == pictures and result.capacity() == capacity

  Scaler {
    rom: Rom(pictures),
    sprites: List.filled(capacity, Sprite {}),
    next_with_same_top: List<Size?>.filled(capacity, none),
    rows: List.filled(capacity, 0),
    crossing: List.filled(capacity.ceil_div(64), u64(0)),
  }
}

pub fn Scaler.picture_count(self) -> Size { @rom.picture_count() }

pub fn Scaler.capacity(self) -> Size { @sprites.size }

pub fn Scaler.start_frame(edit self) {
  claim @sprite_count == 0 and @lines_drawn == 0
  claim @capacity() == old @capacity() and identical(@rom, old @rom)

  @crossing[..@sprite_count.ceil_div(64)].fill(0)
  @first_with_top.fill(none)
  @sprite_count = 0
  @lines_drawn = proof_only(0)
}

// Adds a sprite behind those that the frame already has.
pub fn Scaler.add(edit self, placement: Placement) {
  proved require placement.picture < @picture_count() and @sprite_count < @capacity()
  proved require @lines_drawn == 0
  claim @sprite_count <= old @sprite_count + 1 and @lines_drawn == 0
  claim @capacity() == old @capacity() and identical(@rom, old @rom)
  claim every y in 0..screen_height {
    every x in 0..screen_width {
      @ink(x, y) == over((old self).ink(x, y), placement.ink(@rom.pictures, x, y))
    }
  }

  added = placement.sprite(@rom) else return
  @sprites[@sprite_count] = added
  @rows[@sprite_count] = added.top_row
  @next_with_same_top[@sprite_count] = @first_with_top[added.top]
  @first_with_top[added.top] = @sprite_count
  @sprite_count += 1

  prove every y in 0..screen_height {
    every x in 0..screen_width { @ink(x, y) == over((old self).ink(x, y), added.ink(x, y)) }
  } by {
    goes_behind(old @sprites, @sprites, 0, old @sprite_count, x, y)
  }
}

// Draws the sprites over a line, from the farthest forward. It has to be called once for each line
// of a frame, from the top down.
pub simd fn Scaler.draw(edit self, y: Int, edit pixels: LineBuffer) {
  require 0 <= y < screen_height
  proved require y == @lines_drawn
  claim every x in 0..screen_width { pixels[x] == over(@ink(x, y), (old pixels)[x]) }
  claim @lines_drawn == y + 1 and @has_sprites_of(old self)

  // Both loops end without the claims' help, so a program that adds the package isn't warned of
  // them.
  var starting = @first_with_top[y]
  for seen in 0..@sprite_count {
    invariant after(starting) <= @sprite_count - seen
      and (starting is none or @sprites[after(starting) - 1].top == y)
    invariant every at in 0..64 * @crossing.size {
      is_set(@crossing, at)
        == (at < @sprite_count
          and y < @sprites[at].bottom
          and (@sprites[at].top < y or @sprites[at].top == y and at >= after(starting)))
    }

    index = starting else break
    @crossing[index / 64] |= u64(1) << (index % 64)
    starting = @next_with_same_top[index]
  }

  for word in reverse 0..@sprite_count.ceil_div(64) {
    invariant is_drawn_from(64 * word, @sprites, @sprite_count, @rows, @crossing, y)
    invariant every x in 0..screen_width {
      pixels[x] == over(ink_of(@sprites, 64 * word, @sprite_count, x, y), (old pixels)[x])
    }

    spec var done = 64 * word + 64
    var waiting = @crossing[word]
    while waiting != 0 {
      decreases waiting
      invariant 64 * word <= done <= 64 * word + 64
      invariant every bit in 0..64 {
        has_bit(waiting, bit)
          == (64 * word + bit < done and crosses(@sprites, @sprite_count, 64 * word + bit, y))
      }

      invariant is_drawn_from(done, @sprites, @sprite_count, @rows, @crossing, y)
      invariant every x in 0..screen_width {
        pixels[x] == over(ink_of(@sprites, done, @sprite_count, x, y), (old pixels)[x])
      }

      bit = waiting.bit_width() - 1
      index = word * 64 + bit
      proof highest_bit(waiting)
      prove index < done and crosses(@sprites, @sprite_count, index, y)
      prove every at in index + 1..done { not crosses(@sprites, @sprite_count, at, y) } by {
        prove not has_bit(waiting, at - 64 * word)
      }

      proof passes_over(@sprites, index + 1, done, @sprite_count, y)

      // Saying what both flips do keeps this proof quick, for each program that adds the package.
      proof flips_bit(waiting, bit)
      proof flips_bit(@crossing[word], bit)
      waiting -= u64(1) << bit
      @sprites[index].draw(@rom.inks, proof_only(y), edit @rows[index], edit pixels)
      if y + 1 == @sprites[index].bottom { @crossing[word] ^= u64(1) << bit }
      spec done = index
    }

    // No bits are left, so no more of this word's sprites cross the line.
    prove every at in 64 * word..done { not crosses(@sprites, @sprite_count, at, y) } by {
      prove not has_bit(waiting, at - 64 * word)
    }

    proof passes_over(@sprites, 64 * word, done, @sprite_count, y)
  }

  @lines_drawn = proof_only(y + 1)
}

// The definitions that the claims use.

// The ink of the nearest of this frame's sprites that isn't clear at a pixel.
pub spec fn Scaler.ink(self, x: Int, y: Int) -> Ink { ink_of(@sprites, 0, @sprite_count, x, y) }

pub spec fn Scaler.has_sprites_of(self, other: Scaler) -> Bool {
  identical(@sprites, other.sprites)
    and @sprite_count == other.sprite_count
    and identical(@rom, other.rom)
}

spec fn ink_of(sprites: [Sprite], start: Int, end: Int, x: Int, y: Int) -> Ink {
  decreases end - start

  if not (0 <= start < end <= sprites.size) { return clear_ink }
  over(sprites[start].ink(x, y), ink_of(sprites, start + 1, end, x, y))
}

// Whether a link is to the last sprite before `end` that has this top line.
spec fn is_last_with_top(sprites: [Sprite], end: Int, top: Int, link: Size?) -> Bool {
  after(link) <= end <= sprites.size
    and (link is none or sprites[after(link) - 1].top == top)
    and every at in after(link)..end { sprites[at].top != top }
}

spec fn after(link: Size?) -> Int {
  if link is some(at) { at + 1 } else { 0 }
}

spec fn row_before(one: Sprite, y: Int) -> Int { one.row_at(max(one.top, min(y, one.bottom))) }

spec fn is_set(words: [u64], at: Int) -> Bool {
  0 <= at < 64 * words.size and has_bit(words[at / 64], at % 64)
}

spec fn crosses(sprites: [Sprite], count: Int, at: Int, y: Int) -> Bool {
  0 <= at < count <= sprites.size and sprites[at].top <= y < sprites[at].bottom
}

// Whether the sprites from `done` on are ready for the line after `y`, and the rest for that line.
spec fn is_drawn_from(
  done: Int,
  sprites: [Sprite],
  count: Int,
  rows: [Int],
  crossing: [u64],
  y: Int,
) -> Bool {
  count <= sprites.size
    and sprites.size == rows.size
    and every at in 0..count {
      rows[at] == row_before(sprites[at], if at < done { y } else { y + 1 })
    }
    and every at in 0..64 * crossing.size {
      is_set(crossing, at)
        == (crosses(sprites, count, at, y) and (at < done or y + 1 < sprites[at].bottom))
    }
}

proof fn goes_behind(before: [Sprite], now: [Sprite], start: Int, end: Int, x: Int, y: Int) {
  require 0 <= start <= end < before.size == now.size
  require every at in 0..end { identical(before[at], now[at]) }
  decreases end - start
  claim ink_of(now, start, end + 1, x, y)
    == over(ink_of(before, start, end, x, y), now[end].ink(x, y))

  if start < end { goes_behind(before, now, start + 1, end, x, y) }
}

proof fn passes_over(sprites: [Sprite], start: Int, end: Int, count: Int, y: Int) {
  require 0 <= start <= end and count <= sprites.size
  require every at in start..end { not crosses(sprites, count, at, y) }
  decreases end - start
  claim every x in 0..screen_width {
    ink_of(sprites, start, count, x, y) == ink_of(sprites, end, count, x, y)
  }

  if start < end { passes_over(sprites, start + 1, end, count, y) }
}

proof fn highest_bit(word: u64) {
  require word != 0
  claim has_bit(word, word.bit_width() - 1)
  claim word - (u64(1) << (word.bit_width() - 1))
    == word ^ (u64(1) << (word.bit_width() - 1)) by bits
  claim every bit in word.bit_width()..64 { not has_bit(word, bit) }
}

proof fn flips_bit(word: u64, bit: Int) {
  require 0 <= bit < 64
  claim every other in 0..64 {
    has_bit(word ^ (u64(1) << bit), other) == (has_bit(word, other) != (other == bit))
  }
}
