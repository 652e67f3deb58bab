import random
import ./stepper { Ratio }

const flag = Picture { width: 2, height: 2, pixels: ['a', 'b', 'c', clear_ink] }

fn at(x: Int, foot: Int, times: Int = 1) -> Placement {
  ratio = Ratio { picture: 1, screen: times }
  Placement { picture: 0, is_mirrored: false, x, foot, hidden_from: screen_height, ratio }
}

fn Scaler.frame(edit self, placements: [Placement]) -> List<LineBuffer> {
  @start_frame()
  for placement in placements { @add(placement) }
  var lines = List.filled(screen_height, [u8('.'); screen_width])
  for y in 0..screen_height { @draw(y, edit lines[y]) }
  lines
}

// Returns the screen's top left corner, with a space after each line.
fn corner(placements: [Placement]) -> Text {
  var scaler = Scaler([flag], placements.size)
  scaler.frame(placements)[..4].map(line => line[..4].utf8_lossy()).join(" ")
}

test "a picture stands on its foot, at any size" {
  expect corner([at(2, 3)]) == ".... .ab. .c.. ...."
  expect corner([at(2, 4, 2)]) == "aabb aabb cc.. cc.."
  expect corner([Placement { ..at(2, 3), is_mirrored: true }]) == ".... .ba. ..c. ...."
}

test "a picture is cut off by the screen's edges and by a crest, and isn't squashed" {
  expect corner([at(1, 3, 2)]) == "abb. c... c... ...."
  expect corner([Placement { ..at(2, 4, 2), hidden_from: 3 }]) == "aabb aabb cc.. ...."
}

test "an earlier sprite is in front, apart from its clear pixels" {
  expect corner([at(1, 2), at(2, 2)]) == "abb. cc.. .... ...."
}

// Paints whole pictures on a whole frame, with a multiplication for each pixel.
fn plain_frame(pictures: [Picture], placements: [Placement]) -> List<LineBuffer> {
  var lines = List.filled(screen_height, [u8('.'); screen_width])
  for placement in reverse placements {
    picture = pictures[placement.picture]
    (times, over) = (placement.ratio.picture, placement.ratio.screen)
    for y in 0..placement.hidden_from {
      up = ((2 * (placement.foot - y) - 1) * times).floor_div(2 * over)
      if not (0 <= up < picture.height) { continue }
      for x in 0..screen_width {
        doubled = picture.width * over + (2 * (x - placement.x) + 1) * times
        across = doubled.floor_div(2 * over)
        if not (0 <= across < picture.width) { continue }
        column = if placement.is_mirrored { picture.width - 1 - across } else { across }
        ink = picture.pixels[(picture.height - 1 - up) * picture.width + column]
        if ink != 0 { lines[y][x] = ink }
      }
    }
  }

  lines
}

fn random_picture(edit rng: random.Rng) -> Picture {
  (width, height) = (rng.below(150), rng.below(12))
  pixels = List.filled_by(width * height, _ => u8(rng.below(2) * rng.below(256)))
  Picture { width, height, pixels }
}

// Small terms put the centers of pixels exactly on the picture's boundaries. The largest terms put
// them as near to those as they can be.
fn random_ratio(edit rng: random.Rng) -> Ratio {
  screen = rng.between(1, 9)
  picture = rng.between(1, 5 * screen)
  times = (1 << 22) / max(picture, screen) - 1
  match rng.below(3) {
    0 => Ratio { picture, screen }
    1 => Ratio { picture: picture * times + rng.between(-1, 1), screen: screen * times }
    else => Ratio {
      picture: rng.between(100_000, 4_000_000),
      screen: rng.between(1 << 19, 1 << 20),
    }
  }
}

fn random_placement(edit rng: random.Rng) -> Placement {
  Placement {
    picture: u16(rng.below(3)),
    is_mirrored: rng.chance(0.5),
    x: rng.between(-100, 420),
    foot: rng.between(-10, 260),
    hidden_from: min(rng.below(400), screen_height),
    ratio: random_ratio(edit rng),
  }
}

test "accumulators draw what a plain painter does, in one frame after another" (seed: u64) {
  var rng = random.new(seed)
  pictures = List.filled_by(3, _ => random_picture(edit rng))
  var scaler = Scaler(pictures, 200)
  for count in [rng.below(201), rng.below(10)] {
    placements = List.filled_by(count, _ => random_placement(edit rng))
    expect scaler.frame(placements) == plain_frame(pictures, placements)
  }
}
