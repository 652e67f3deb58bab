// The screen, and the fixed-point numbers that the board's accumulators count in.

pub const screen_width = 320
pub const screen_height = 224

// A color, as an index into the game's own palette.
pub type Ink = u8

pub type LineBuffer = [Ink; screen_width]
pub type Column = Int where 0 <= it < screen_width

// A line's left or right edge, or a boundary between two of its pixels.
pub type ColumnEdge = Int where 0 <= it <= screen_width

// The screen's top or bottom edge, or a boundary between two lines. Line 0 is at the top.
pub type LineEdge = Int where 0 <= it <= screen_height

pub const fraction_bits = 24
pub const one = 1 << fraction_bits
pub const half = one / 2
