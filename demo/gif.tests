import random

test "a frame, worked by hand" {
  var gif = Gif(3, 1, [u32(0); 256])
  gif.add_line([1, 1, 1])
  gif.end_frame(4)
  file = gif.finish()
  expect file.starts_with("GIF89a")

  // The codes are 256, 1, 258 and 257, of nine bits each.
  expect file.ends_with([8, 5, 0x00, 0x03, 0x08, 0x0c, 0x08, 0, 0x3b])
}

// Reads the first frame's pixels in the way that the GIF standard describes.
fn decoded(file: [u8]) -> List<u8> {
  var packed = List<u8>(), at = 13 + 768 + 19 + 8 + 11
  while file[at] != 0 {
    packed.extend(file[at + 1..at + 1 + file[at]])
    at += 1 + file[at]
  }

  var pixels = List<u8>(), strings = List<List<u8>>(), previous = List<u8>(), bit = 0
  loop {
    width = u64(strings.size).bit_width().clamp(9, 12)
    var code = 0
    for k in 0..width {
      code |= Int((packed[(bit + k) / 8] >> ((bit + k) % 8)) & 1) << k
    }

    bit += width
    if code == 257 { return pixels }
    if code == 256 {
      strings = List.filled_by(258, ink => [u8.wrap(ink)])
      previous = []
      continue
    }

    string = if code < strings.size { copy strings[code] } else { previous + [previous[0]] }
    if not previous.is_empty() { strings.push(previous + [string[0]]) }
    pixels.extend(string)
    previous = string
  }
}

test "a frame reads back, however often it fills the dictionary" (seed: u64) {
  var rng = random.new(seed)
  inks = rng.between(1, 256)
  pixels = List.filled_by(rng.between(1, 10_000), _ => u8(rng.below(inks)))
  var gif = Gif(u16(pixels.size), 1, [u32(0); 256])
  gif.add_line(pixels)
  gif.end_frame(4)
  expect decoded(gif.finish()) == pixels
}
