// A course, as its designer writes it.
//
// Lengths are in units, and a unit is one pixel wide at the car. The road is made of segments.
import ./art { Look, PictureId }

pub const segment_length = 64

// Units to the right. The limit leaves the line table's accumulators room for their fractions.
pub type Across = Int where -(1 << 28) <= it <= 1 << 28

// How many 64ths of a unit further to the right each segment runs than the one before it did.
// 32 is a gentle bend, and 256 a hairpin.
pub type Curve = Int where -256 <= it <= 256

// The rise in 256 units of road. On a much steeper way down, the road between the camera and the
// car would hide the car.
pub type Slope = Int where -64 <= it <= 64

// A position in a course's list of stretches.
pub type StretchId = u16

// Over its first `ease` segments, or all of them if it has fewer, a section's curve and slope move
// evenly from those of the section before. A stretch eases in from straight and level.
pub data Section { segments: u16, curve: Curve = 0, slope: Slope = 0, ease: u16 = 16 }

pub type Side = left | right

// How far to its side each branch moves. The limit keeps every road of a course within `Across`.
pub type Spread = Int where 0 <= it <= 4000

// A fork adds a level junction to the end of its stretch, in which the road widens into two and
// then those bend apart. A spread of a little more than half the road's width leaves a gap between
// them.
pub data Fork { left: StretchId, right: StretchId, spread: Spread }

pub type Ending = finish | goes_to(StretchId) | forks(Fork)

// How far to each side of its middle a sign or a vehicle is solid. At 0, it can't be hit.
pub type SolidHalfWidth = Int where 0 <= it <= 4096

// Anything that stands by the road or over it, such as a billboard, a tree or a gantry.
pub data Sign {
  segment: Size,  // It stands at the start of this segment of its stretch, counting the junction's.
  across: Across,  // From the middle of the road.
  look: Look,

  // In a junction, the road that `across` is measured from. With none, it's midway between them.
  road: Side? = none,
  solid_half_width: SolidHalfWidth = 0,
}

// The signs may be in any order. Of two on the same segment, the later one is in front.
pub data Stretch { sections: List<Section>, signs: List<Sign> = [], ending: Ending = :finish }

// The car starts on the first stretch, and each stretch may only lead to later ones in the list.
pub data Course { stretches: List<Stretch> }

pub type BadCourse =
  | no_stretches
  | bad_link(stretch: Size, to: StretchId)
  | sign_past_end(stretch: Size, segment: Size)
  | missing_picture(stretch: Size, picture: PictureId)

BadCourse is Shown {
  fn text(self) -> Text {
    match self {
      :no_stretches => "the course has no stretches"
      :bad_link(stretch, to) => "stretch {stretch} leads to {to}, which isn't a later stretch"
      :sign_past_end(stretch, at) => "stretch {stretch} ends before its sign on segment {at}"
      :missing_picture(stretch, id) => "stretch {stretch} needs picture {id}, which the art lacks"
    }
  }
}
