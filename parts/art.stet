// What the board draws with: the contents of a cabinet's graphics ROMs.
import ./screen { Ink }

pub type Surface = road | curb | rough

// How one kind of ground looks. Stripes across the road alternate between its two inks.
pub data Paint { surface: Surface, light: Ink, dark: Ink }

pub data Band { width: u16, paint: Paint }

// The one cross-section of road that every line shifts and stretches. Its bands go from the middle
// of the road outward, and are mirrored on the other side. The verge is all that lies beyond them.
pub data Strip { bands: List<Band>, verge: Paint }

// Inks from the top of the screen down. They share the lines above the horizon equally, and the
// last one carries on below it, where a hill falls away.
pub type Sky = List<Ink> where it.size > 0

// In a picture, this ink leaves what's behind it showing.
pub const clear_ink: Ink = 0

// A picture's width or height. The limit leaves the scaler's accumulators room for their fractions.
pub type Extent = Int where 0 <= it <= 0xffff

// The pixels go row by row from the top.
pub data Picture { width: Extent, height: Extent, pixels: List<Ink> }
  where pixels.size == width * height

// A position in the art's list of pictures.
pub type PictureId = u16

// A percentage. At 100, each pixel of a picture is one unit across.
pub type Zoom = Int where 1 <= it <= 0xffff

// How a sign or the car is drawn. The middle of the picture's bottom edge stands on the ground.
pub data Look { picture: PictureId, zoom: Zoom = 100, is_mirrored: Bool = false }

pub data Art { strip: Strip, sky: Sky, pictures: List<Picture> = [] }
