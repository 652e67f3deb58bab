// Art and courses that the tests share.
import random
import roadgen {
  Art, Band, Car, Course, Curve, Ending, Fork, Length, Look, Move, Paint, Picture, Section, Side,
  Sign, Stretch, Strip, Spread, Vehicle,
}

// Each kind of ground has its own letters, so a pixel says what it shows. The sky is in digits.
pub const art = Art {
  strip: Strip {
    bands: [
      Band { width: 3, paint: Paint { surface: :road, light: 'L', dark: 'l' } },
      Band { width: 117, paint: Paint { surface: :road, light: 'R', dark: 'r' } },
      Band { width: 10, paint: Paint { surface: :curb, light: 'C', dark: 'c' } },
    ],
    verge: Paint { surface: :rough, light: 'G', dark: 'g' },
  },
  sky: ['0', '1', '2'],
  pictures: [
    Picture { width: 1, height: 1, pixels: ['#'] },
    Picture { width: 3, height: 4, pixels: ['t', 'u', 'v', 0, 'w', 0, 'x', 0, 'y', 0, 'z', 0] },
    Picture { width: 40, height: 30, pixels: List.filled_by(1200, i => u8(i % 7 * (i % 11 + 20))) },
  ],
}

// The road reaches 140 units from its middle, and has no curb.
pub const wide_road = Art {
  ..art,
  strip: Strip {
    ..art.strip,
    bands: [Band { width: 140, paint: Paint { surface: :road, light: 'R', dark: 'r' } }],
  },
}

pub fn course_of(take sections: List<Section>) -> Course {
  Course { stretches: [Stretch { sections }] }
}

pub fn level(segments: u16, ending: Ending = :finish) -> Stretch {
  Stretch { sections: [Section { segments }], ending }
}

pub fn bend(segments: u16, curve: Curve, ending: Ending = :finish) -> Stretch {
  Stretch { sections: [Section { segments, curve, ease: 0 }], ending }
}

pub fn fork_to(left: u16, right: u16, spread: Spread = 230) -> Ending {
  :forks(Fork { left, right, spread })
}

// The number of a stretch's segments, with those of its junction.
pub fn segments_of(stretch: Stretch) -> Int {
  stretch.sections.sum(section => Int(section.segments))
    + if stretch.ending is :forks(_) { 256 } else { 0 }
}

pub const straight = Course { stretches: [level(400)] }

// The fork is taken at 4,736 and the branches start at 17,024. They rejoin at 18,304 or 20,224.
pub const diamond = Course {
  stretches: [level(10, fork_to(1, 2)), level(20, :goes_to(3)), level(50, :goes_to(3)), level(100)],
}

pub fn diamond_with(sign: Sign) -> Course {
  var course = diamond
  course.stretches[0].signs.push(sign)
  course
}

// A car that goes left at the diamond's fork, and keeps to the middle of that road.
pub fn on_left(distance: Int, moved: Move = 0) -> Car { Car { distance, across: -230, moved } }

pub fn post(segment: Size, across: Int = 0) -> Sign {
  Sign { segment, across, look: Look { picture: 0, zoom: 6400 }, solid_half_width: 10 }
}

pub fn rival(distance: Int, moved: Move = 0, length: Length = 0) -> Vehicle {
  Vehicle { look: Look { picture: 0, zoom: 6400 }, distance, across: 0, moved, length }
}

pub fn random_course(edit rng: random.Rng) -> Course {
  count = rng.between(1, 5)
  var stretches = List<Stretch>()
  for index in 0..count {
    var stretch = Stretch { sections: [] }
    for _ in 0..rng.below(8) { stretch.sections.push(random_section(edit rng)) }
    if index + 1 < count {
      stretch.ending = random_ending(edit rng, index + 1, count - 1)
    }

    length = segments_of(stretch)
    for _ in 0..rng.below(length / 2 + 1) { stretch.signs.push(random_sign(edit rng, length)) }
    stretches.push(stretch)
  }

  Course { stretches }
}

fn random_ending(edit rng: random.Rng, first: Int, last: Int) -> Ending {
  (left, right) = (u16(rng.between(first, last)), u16(rng.between(first, last)))
  if rng.chance(0.5) { :goes_to(left) } else { fork_to(left, right, rng.below(300)) }
}

fn random_section(edit rng: random.Rng) -> Section {
  Section {
    segments: u16(rng.below(30)),
    curve: often_extreme(edit rng, 256),
    slope: often_extreme(edit rng, 64),
    ease: u16(rng.below(2) * rng.below(20)),
  }
}

fn random_sign(edit rng: random.Rng, stretch_length: Size) -> Sign {
  roads: [Side?; 3] = [none, :left, :right]
  Sign {
    segment: rng.below(stretch_length),
    across: rng.between(-500, 500),
    look: random_look(edit rng),
    road: roads[rng.below(3)],
    solid_half_width: random_half_width(edit rng),
  }
}

// A vehicle that's at `distance` along the car's route if it goes the same way, given from any
// stretch. `starts` has the distance to each stretch of that route.
pub fn random_vehicle(edit rng: random.Rng, starts: Map<Int, Int>, distance: Int) -> Vehicle {
  stretch = rng.below(2) * rng.below(6)
  Vehicle {
    look: random_look(edit rng),
    stretch: u16(stretch),
    distance: distance - (starts.get(stretch) else rng.between(0, max(distance, 0))),
    side: if rng.chance(0.5) { :left } else { :right },
    across: rng.between(-200, 200),
    solid_half_width: random_half_width(edit rng),
    length: random_amount(edit rng, 1024).abs(),
    moved: random_amount(edit rng, 4096),
  }
}

fn random_half_width(edit rng: random.Rng) -> Int {
  if rng.chance(0.02) { rng.between(0, 4096) } else { rng.below(2) * rng.below(60) }
}

// A number of any size up to `limit`, and either sign.
pub fn random_amount(edit rng: random.Rng, limit: Int) -> Int {
  often_extreme(edit rng, limit >> rng.below(8))
}

// Round zooms often put the center of a pixel exactly on one of the picture's boundaries.
pub fn random_look(edit rng: random.Rng) -> Look {
  zoom = match rng.below(3) {
    0 => (if rng.chance(0.5) { 25 } else { 20 }) << rng.below(9)
    1 => 100 * rng.between(1, 30)
    else => rng.between(1, 0xffff >> rng.below(10))
  }

  Look { picture: u16(rng.below(3)), zoom, is_mirrored: rng.chance(0.5) }
}

fn often_extreme(edit rng: random.Rng, limit: Int) -> Int {
  match rng.below(6) {
    0 => -limit
    1 => limit
    2 => 0
    else => rng.between(-limit, limit)
  }
}
