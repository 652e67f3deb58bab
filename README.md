# roadgen
A driving cabinet's video board, as a package. Give it a course of curves, slopes, forks and signs,
and on each frame the car's position and any traffic. In the pause between frames it fills a table
for every screen line. It then runs a road unit and a sprite scaler against that table with integer
accumulators, and delivers 224 lines of 320 pixels from two line buffers. There's no frame buffer.

Add it with `stet add DIR arcade/roadgen`, where DIR is this folder.

```stet
import arcade/roadgen { Art, Band, Board, Car, Course, Look, Paint, Picture, Section, Sign, Stretch, Strip }

fn main() {
  // A pixel is an ink: a byte that your own palette gives a color. Here the inks are characters.
  road = Band { width: 140, paint: Paint { surface: :road, light: '#', dark: '=' } }
  art = Art {
    strip: Strip { bands: [road], verge: Paint { surface: :rough, light: '.', dark: ',' } },
    sky: [' '],
    pictures: [Picture { width: 3, height: 2, pixels: ['S', 'S', 'S', 0, '|', 0] }],
  }

  stretch = Stretch {
    sections: [Section { segments: 30, curve: 200, slope: 30 }, Section { segments: 60, slope: -60 }],
    signs: [Sign { segment: 12, across: -260, look: Look { picture: 0, zoom: 6000 } }],
  }

  var board = Board(Course { stretches: [stretch] }, art)

  // Do the rest once for each frame.
  signals = board.start_frame(Car { distance: 200, across: 20 })
  var y = 0
  while board.next_line() is some(line) {
    if y % 8 == 0 { Console.print(List.filled_by(80, x => line[x * 4]).utf8_lossy()) }
    y += 1
  }

  Console.print("off the road: {signals.is_off_road()}")
}
```

The demo drives through traffic and a fork, and films it. Its course, art and rivals, in demo/, are
a good place to start.

    stet build demo/main.stet -o tmp/drive
    tmp/drive left > tmp/drive.gif

## Using it
| Call | What it does |
|-|-|
| `Board(course, art)` | Checks the course, and makes a board for one run of it. A new game needs a new board. |
| `start_frame(car, vehicles)` | Takes any fork that the car has reached, fills the tables, and returns the `Signals`: what each wheel is on, the road's middle, curve and slope, the stretch, whether the car is past the finish, and what it hit first. The vehicles can be left out. |
| `next_line()` | Lends the next line from the top, which you may draw over. It returns none after the last. |
| `hits()` | Lists everything solid that the car touched in the frame that was last started, earliest first. It takes no memory, and changes nothing. |
| `legs()` | Lists the stretches that are settled so far, with the side that was taken at each fork. |

- **Units.** A unit is one pixel wide at the car, and a segment is 64 units long. The camera follows
  256 units behind the car, and sees 192 segments past it. The wheels are always on line 208.
- **The car** is at a `distance` along the road and a position `across` it. The game moves it, and
  it may jump or reverse. `across` counts from the middle of the starting line even after a fork, so
  steer by `signals.road_middle`. Give the car a `look` to have it drawn among the signs.
- **A course** is a list of stretches. Each has sections and signs, and then finishes, goes on to a
  later stretch, or forks to two. There are no laps.
- **A hill or a bend across a link.** Every stretch eases in from straight and level, so a climb
  that's split over two stretches levels off at the join. To carry it across, start the second with
  a section that has the slope and curve that the first ended on, and `ease: 0`.
- **Courses and art are trusted.** They have no limit on their size, so don't take them from
  strangers. A thousand sections of the greatest length take 1 GB, and so do 250 pictures that are
  0 by 65,535.
- **A fork** adds a level junction of 256 segments to its stretch. The road widens into two over the
  first 64. The side that the car is on when it gets to the end of those is the branch that's taken,
  unless the game [chooses](#choosing-the-branch).
- **The strip** is the road's cross-section, as bands from the middle outward. Each band says
  whether it's road, curb or rough, and the car is off the road when either wheel is on rough.
- **Pictures** are clear where their ink is 0. There's no limit on sprites in a line or a frame.
- **Leave room for new fields.** Records such as `Car`, `Sign` and `Signals` may gain some, so end a
  pattern that takes one apart with `..`, as in `Signals { curve, slope, .. } = signals`.

course.stet, art.stet, camera.stet and traffic.stet, in parts/, describe every field and its range.

On one core of a Xeon server, a frame of the demo's course takes about 24 µs, or 30 µs with 64
vehicles in view, or 9 µs with no signs or vehicles. demo/timing.stet measures that. A board takes
16 bytes for each segment of its course, room for a hit on every solid sign, and `2 * (width + 32) *
height` for each picture.

## Choosing the branch
Give the car a `wanted_side` to have a fork go that way, wherever the car is across the road. A
linked cabinet can pass the side that the leader took. This game keeps a bonus stage shut until it's
earned, though its player always keeps right.

```stet
import arcade/roadgen {
  Art, Board, Car, Course, Fork, Paint, Section, Side, Stretch, Strip, segment_length,
}

fn play(has_earned_bonus: Bool) {
  strip = Strip { bands: [], verge: Paint { surface: :road, light: '#', dark: '=' } }
  stage = Stretch { sections: [Section { segments: 50 }] }

  // Stretch 0 forks after its 50 segments, and the bonus stage is on the right.
  junction_start = 50 * segment_length
  start = Stretch { ..stage, ending: :forks(Fork { left: 1, right: 2, spread: 230 }) }
  course = Course { stretches: [start, stage, stage] }
  var board = Board(course, Art { strip, sky: [' '], pictures: [] })

  var car = Car { distance: 0, across: 100 }
  var needs_steering = not has_earned_bonus
  loop {
    // The last leg is the one whose fork comes next, so this leaves other forks to the player.
    is_shut = board.legs().last()?.stretch == 0 and not has_earned_bonus
    car.wanted_side = if is_shut { Side.left } else { none }
    signals = board.start_frame(car)
    if signals.is_past_finish {
      Console.print("finished on stretch {signals.stretch}")
      return
    }

    // The board never moves the car, so the game steers it once the road widens. It only lets go
    // when the fork has been taken and the car is on the open road.
    if needs_steering and car.distance >= junction_start {
      car.across += (signals.road_middle - car.across).clamp(-20, 20)
      needs_steering = is_shut or car.across != signals.road_middle
    }

    car.distance += 90
  }
}

fn main() {
  play(has_earned_bonus: false)
  play(has_earned_bonus: true)
}
```

- **The board never moves the car,** so a wish may leave it on the other road or on the grass. It's
  up to the game to steer it toward `road_middle`.
- **Give the wish on every frame** until the fork is taken, since the board doesn't remember it.
  While the road widens it only makes `road_middle` that of the wanted road. The picture is the
  same, and the fork isn't taken any sooner.
- **A fork that's taken stays taken.** A later wish does nothing there, even if the car backs up.
- **A car that jumps** past several forks in one frame takes each to the wanted side. Otherwise a
  wish does nothing outside a junction. Vehicles always keep to their own `side`.
- **A game that starts past a fork,** as from a checkpoint, has to give the wish in its first frame.
  Until then `legs()` has only stretch 0, so the example's test won't find a later fork.

## Traffic and hits
Give each frame up to 64 vehicles, in any order. The game moves them, and the board remembers none.

```stet
import arcade/roadgen {
  Art, Board, Car, Course, Look, Paint, Picture, Section, Sign, Stretch, Strip, Vehicle,
}

fn main() {
  strip = Strip { bands: [], verge: Paint { surface: :road, light: '#', dark: '=' } }
  art = Art { strip, sky: [' '], pictures: [Picture { width: 1, height: 1, pixels: ['V'] }] }
  look = Look { picture: 0, zoom: 6400 }
  tree = Sign { segment: 21, across: 30, look, solid_half_width: 10 }
  road = Stretch { sections: [Section { segments: 90 }], signs: [tree] }
  var board = Board(Course { stretches: [road] }, art)

  for frame in 0..20 {
    // `moved` is how far each has come since the last frame.
    car = Car { distance: 90 * frame, moved: 90, length: 20 }
    rival = Vehicle { look, distance: 280 + 40 * frame, across: -20, moved: 40, length: 10 }

    // allow(slow-guard): it only checks the pictures of up to 64 vehicles.
    _ = board.start_frame(car, [rival])
    for hit in board.hits() {
      match hit.thing {
        :vehicle(place) => Console.print("hit vehicle {place}, now {hit.ahead} ahead")
        :sign(stretch, place) => Console.print("hit sign {place} of stretch {stretch}")
      }
    }
  }
}
```

- **Where a vehicle is.** Its `distance` is from the start of its `stretch`, by default the first.
  Past that stretch's end it follows the course, taking its `side` at every fork. Unlike the car's,
  its `across` is from the middle of its own road, which in a junction is the one on its side.
- **Which vehicles count.** One is drawn or hit only if the stretch that it's then on is in
  `legs()`, except that one can be hit as it leaves the route at a join.
- **A negative distance** counts on any stretch in `legs()`, and on no other. It's measured back
  along the car's route, and on before the start, so an oncoming vehicle can keep its `stretch`. In
  a junction it's then on the road that the route took, whatever its `side`.
- **Drawing.** A vehicle is drawn from 191 units behind the car to 12,288 ahead. At equal distance
  signs are in front, then vehicles, the later before the earlier, and then the car.
- **Touching.** Everything is taken to have `moved` evenly, at its present position across. A
  `length` reaches forward. The car touches a thing if at some moment their lengths overlap or meet,
  and their middles are less than their two half-widths apart. `solid_half_width` is 32 for a
  vehicle and 0 for a sign unless you set it, and at 0 a thing can't be hit. If you leave `moved` at
  0, a fast car can jump over things.
- **A sideways move isn't followed,** since the game doesn't give one. That also affects a fast car
  that follows a widening road: it can hit a sign on the grass that it has passed, or miss one that
  was in its lane.
- **On the road that wasn't taken,** a vehicle that leaves that road's end isn't reported there in
  that frame, even if it passed through the car on its way.
- **While a fork is open,** hits take its two roads as running straight on from the end of the
  widening, though they're drawn bending apart. That goes for a hit's `right` too.
- **Where branches rejoin,** a vehicle whose move crosses the join from or to another branch is only
  touched while its distance is at or past the join. If it has left, the hit says where it would be
  had it stayed on the route. One that's given from a stretch past the join came along the route, so
  keep its earlier `stretch` until its whole move is past.
- **The hits** name each thing that was touched once, by its place in the list that you gave,
  earliest first. A tie goes to a sign, then to the earlier stretch among signs, and then to the
  earlier place. There's no limit on how many. A touch that lasts is reported in every frame.
  `signals.hit` is only the first, so a game that reads just that can miss a tree while the car rubs
  a rival.
- **Cost.** Each frame follows a vehicle through every stretch from the one that it names. For 64
  vehicles and the longest course, of 65,536 stretches, that takes about 30 ms. So on a course of
  thousands of stretches, name one that's near the vehicle. Hits are sorted in every frame, which
  takes about 0.1 µs each, even for 81,000 of them.

## What's proved
These hold for every accepted course, all art, any position of the car and any allowed traffic.
proved.stet has the law for a whole frame, which calls `start_frame` and `next_line` as a game does.

- **Frames.** A frame is 224 lines, in order. Each pixel is the nearest sprite that isn't clear
  there, or else the ground or the sky. No earlier frame, and nothing that the game drew over
  another line, shows in it.
- **Ground.** Each line shows the nearest segment that the camera sees at that height, with that
  segment's stripe, or sky if it sees none. Each road's middle is within a 65,536th of a pixel of
  true perspective. A band's edge can be off by that much again for each unit that it's out from the
  middle.
- **Signs and the car.** Every sign in view is drawn, in order of distance, with the car among them.
  At any zoom and distance, a pixel of the screen shows exactly the pixel of the picture under its
  center. A sign's foot is first moved to the nearest corner between pixels. The view starts two
  segments behind the car's own.
- **Vehicles.** Exactly those that count and are in range are drawn, in order among the signs and
  the car. Each stands on the ground at its exact distance, and is scaled and rounded as a sign is.
- **Crests.** A sign or a vehicle is left out of exactly the lines on which nearer ground is in the
  way. So it's never cut off against the sky or against farther ground, and never shows through
  nearer ground. No ground is ever in front of the car.
- **Hits.** `hits()` has exactly the solid things that the car touched at any moment of the move:
  signs of its route, and vehicles that count or cross a join. No speed is too fast for that. Each
  comes once, earliest first, and says where that thing now is. The first is the signal.
  - The move is the `moved` that you give, at this frame's `across`. A sideways move isn't followed.
  - A vehicle that crosses a join is only touched at or past it, so never by a car that stays short
    of it. An open fork's roads run straight on from the widening.
- **Traffic changes nothing else.** Apart from the hits, a frame with traffic has the same ground,
  sky, route and signals as it would without.
- **The off-road signal.** Each wheel's surface is that of the ground drawn at its pixel, even where
  a sprite hides that ground. `is_off_road` is true exactly when either is rough. A car isn't off
  the road if bands of road or curb reach from `road_middle` to two units past its outer wheel, as
  long as that's under 65,536 units.
- **Forks.** A fork is taken in the first frame that has the car at or past the end of the widening.
  It goes to that frame's wanted side, or with none to the side that the car is on. No later call
  changes that. The route goes where the course's endings lead. The junction that's drawn, its curve
  and `road_middle` follow the side that was taken. On the wheels' line, the road's middle is drawn
  less than a pixel from where `road_middle` says.
- **A wanted side.** The car's position across the road never overrules a wish at a fork that's
  still open. The route, the curve and `road_middle` are the same as if the car had steered that
  way, so while the road widens, `road_middle` is that of the wanted road. All the rules above hold
  with a wish too.
- **Courses.** `Board(…)` accepts a course exactly when it has a stretch, its links only lead to
  later ones, and each sign is within its stretch and has a picture.
- **No crashes.** Nothing in the package overflows, indexes out of range, divides by zero or loops
  for ever. Starting a frame, drawing its lines and asking for its hits never allocate, and can only
  panic for a 65th vehicle, or a car or vehicle whose picture isn't in the art.

## What's only tested or checked
- The proofs take each segment's curve and slope as they were laid out. That those are the
  section's, eased in from the one before, is only tested. So is which `BadCourse` a refusal gives.
- The board drops any bands that start over 2^30 units from the middle of the road. That they could
  never be seen is only tested.
- The claims have their own formulas for perspective, and share the camera's constants with the
  code. To check those, whole frames of random courses and traffic are compared, at all zooms and
  pixel by pixel, with a ray caster that shares no code with the board. There, a road's edge within
  0.002 of a pixel's center may fall on either side.
- The claims also share the limits of 64 vehicles, 191 units behind and 12,288 ahead with the code,
  so those numbers are only tested, as are the fields' defaults. Hits are also compared with a
  replay of the move in slow motion, anywhere on a course, around its links and just before its
  forks.
- That a thing on one road is hit the same before and after the fork is taken that way is only
  tested. So is the example of a shut branch, which test/shut_branch.sh drives at five spreads.
- That a branch taken by wish gives the very same pixels, wheels and hits as one that the car chose
  is only tested, on two boards with random courses and traffic. So is that a wish changes no pixel
  while the road widens.
- The scaler is also compared with a plain painter, and a car that moves at random with a model of
  forks. test/largest.stet runs the built board at the ends of its ranges, and test/added.sh adds
  the package to a new program and proves that.
- A number outside its range, a picture with the wrong number of pixels, an empty sky, a 65th
  vehicle, or a car or vehicle whose picture isn't in the art is the caller's mistake. Those are
  checked at run time, and panic.
- `Board(…)` can run out of memory. The package's only two calls of `panic` are there, for a stretch
  of over 2^40 segments or a course with over 2^56 signs, which no memory could hold.
- No claim or test counts the line buffers. That there are two is seen in the type `Board`.
- The demo is only tested.
