// Writes an animated GIF a line at a time, so the demo needs no frame buffer either.

const clear_code = 256
const end_code = 257
const first_free_code = 258
const code_limit = 4096
const block_limit = 255

pub type Gif {
  width: u16,
  height: u16,
  output: List<u8>,

  // The LZW dictionary: the code of each known string, under its prefix's code and its last ink.
  codes: Map<(Int, u8), Int> = Map(),
  prefix: Int? = none,

  // The current frame's codes, packed from the lowest bit up.
  packed: List<u8> = [],
  pending: Int = 0,
  pending_bits: Int = 0,
}

// Each color is 0xRRGGBB.
pub fn Gif.new(width: u16, height: u16, palette: [u32]) -> Gif {
  require palette.size == 256

  var output = concat(["GIF89a", width.le_bytes(), height.le_bytes(), [0xf7, 0, 0]])
  for color in palette { output.extend(color.be_bytes()[1..]) }
  output.extend(concat([[0x21, 0xff, 11], "NETSCAPE2.0", [3, 1, 0, 0, 0]]))  // Loop forever.
  Gif { width, height, output }
}

pub fn Gif.add_line(edit self, line: [u8]) {
  for ink in line {
    prefix = @prefix else {
      @put(clear_code)
      @prefix = ink
      continue
    }

    @prefix = @codes.get((prefix, ink))
    if @prefix is none {
      @put(prefix)
      @learn(prefix, ink)
      @prefix = ink
    }
  }
}

// Ends a frame, which is shown for this many hundredths of a second.
pub fn Gif.end_frame(edit self, hundredths: u16) {
  @put(@prefix.take() else panic("a frame has pixels"))

  // A reader adds a string for the last code too, which can make the next code wider.
  @put(end_code, extra_strings: 1)
  if @pending_bits > 0 { @packed.push(u8(@pending)) }

  @output.extend(concat([[0x21, 0xf9, 4, 0], hundredths.le_bytes(), [0, 0]]))
  @output.extend(concat([[0x2c, 0, 0, 0, 0], @width.le_bytes(), @height.le_bytes(), [0, 8]]))
  for block in @packed.chunks(block_limit) {
    @output.push(u8(block.size))
    @output.extend(block)
  }

  @output.push(0)
  @codes.clear()
  @packed.clear()
  (@pending, @pending_bits) = (0, 0)
}

// Returns the whole file.
pub fn Gif.finish(take self) -> List<u8> { @output + [0x3b] }

fn Gif.learn(edit self, prefix: Int, ink: u8) {
  code = first_free_code + @codes.size
  if code < code_limit - 1 {
    @codes[(prefix, ink)] = code
  } else {
    @put(clear_code, extra_strings: 1)
    @codes.clear()
  }
}

fn Gif.put(edit self, code: Int, extra_strings: Int = 0) {
  @pending |= code << @pending_bits
  @pending_bits += u64(end_code + @codes.size + extra_strings).bit_width()
  while @pending_bits >= 8 {
    @packed.push(u8.wrap(@pending))
    @pending >>= 8
    @pending_bits -= 8
  }
}
