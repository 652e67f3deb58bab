// A driving cabinet's video board.

pub module

import ./parts/art

pub type Surface = art.Surface
pub type Paint = art.Paint
pub type Band = art.Band
pub type Strip = art.Strip
