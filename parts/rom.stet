// The pictures, laid out for the scaler.
//
// Each is stored twice, once as its mirror image, with its rows from the top down. Every row has a
// margin of clear ink on each side, so a block that overhangs its sprite needs no mask.
import ./art { Extent, Picture, PictureId, clear_ink }
import ./screen { Ink }

pub const margin = 32

// Where one copy of a picture is in `Rom.inks`. Each row starts `width + margin` after the last.
pub data Image { start: Size, width: Extent, height: Extent }

data Stored { plain: Image, mirrored: Image }

pub type Rom {
  pub readonly inks: List<Ink>,
  pub readonly pictures: ProofOnly<List<Picture>>,
  stored: List<Stored>,
}
  claim @stored.size == @pictures.size
  claim every id, each in @stored { each.is_in(@inks, @pictures[id]) }

pub fn Rom.new(pictures: [Picture]) -> Rom {
  claim result.pictures == pictures

  var inks = List.filled(margin, clear_ink), stored = List<Stored>()
  for picture in pictures {
    plain = add_image(edit inks, picture, false)
    mirrored = add_image(edit inks, picture, true)
    stored.push(Stored { plain, mirrored })
  }

  Rom { inks, pictures: proof_only(pictures), stored }
}

pub fn Rom.picture_count(self) -> Size { @stored.size }

pub fn Rom.image(self, id: PictureId, is_mirrored: Bool) -> Image {
  proved require id < @picture_count()
  claim has_image(@inks, result, @pictures[id], is_mirrored)

  if is_mirrored { @stored[id].mirrored } else { @stored[id].plain }
}

fn add_image(edit inks: List<Ink>, picture: Picture, is_mirrored: Bool) -> Image {
  proved require ends_with_margin(inks)
  claim (old inks).is_prefix_of(inks) and ends_with_margin(inks)
  claim has_image(inks, result, picture, is_mirrored)

  start = inks.size
  for row in 0..picture.height {
    invariant inks.size == start + row * (picture.width + margin)

    add_row(edit inks, picture, is_mirrored, row)
  }

  Image { start, width: picture.width, height: picture.height }
}

fn add_row(edit inks: List<Ink>, picture: Picture, is_mirrored: Bool, row: Extent) {
  proved require ends_with_margin(inks) and row < picture.height
  claim (old inks).is_prefix_of(inks) and ends_with_margin(inks)
  claim inks.size == old inks.size + picture.width + margin
  claim has_row(inks, old inks.size, picture, is_mirrored, row)

  start = inks.size
  inks.extend(picture.pixels[row * picture.width..(row + 1) * picture.width])
  if is_mirrored { inks[start..].reverse() }
  inks.grow_by(margin, clear_ink)
}

// The definitions that the claims use.

// A picture's ink, counting from its top left corner. All around it is clear.
pub spec fn ink_in(picture: Picture, is_mirrored: Bool, column: Int, row: Int) -> Ink {
  if not (0 <= column < picture.width and 0 <= row < picture.height) { return clear_ink }
  across = if is_mirrored { picture.width - 1 - column } else { column }
  picture.pixels.get(row * picture.width + across) else clear_ink
}

pub spec fn has_image(inks: [Ink], image: Image, picture: Picture, is_mirrored: Bool) -> Bool {
  opaque
  image.width == picture.width
    and image.height == picture.height
    and every row in 0..picture.height {
      has_row(inks, image.start + row * (picture.width + margin), picture, is_mirrored, row)
    }
}

pub spec fn has_row(
  inks: [Ink],
  start: Int,
  picture: Picture,
  is_mirrored: Bool,
  row: Int,
) -> Bool {
  opaque
  margin <= start <= inks.size - picture.width - margin
    and every at in start - margin..start + picture.width + margin {
      inks[at] == ink_in(picture, is_mirrored, at - start, row)
    }
}

spec fn Stored.is_in(self, inks: [Ink], picture: Picture) -> Bool {
  has_image(inks, @plain, picture, false) and has_image(inks, @mirrored, picture, true)
}

spec fn ends_with_margin(inks: [Ink]) -> Bool {
  inks.size >= margin and every at in inks.size - margin..inks.size { inks[at] == clear_ink }
}
