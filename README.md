# roadgen
roadgen draws the road for an arcade driving game, in the style of the cabinets of the 1980s. You
describe a course of bends, hills, forks and roadside signs. On each frame you tell it where the
player's car and any other vehicles are, and it gives you the view from behind the car, as 224 lines
of 320 pixels. It also tells you whether the car is on the road, and what it has run into.

Your game does the rest. It reads the controls, moves the car and the traffic, and puts the lines on
a screen. Like the video boards that it's modeled on, the package hands you one line at a time, and
has no frame buffer.

Add it with `stet add DIR arcade/roadgen`, where DIR is this folder.

## Drawing a drive
Make a `Board` from a course and the art to draw it with. Then, for each frame, call `start_frame`,
take lines from `next_line` until there are none, and move the car.

```stet
import arcade/roadgen {
  Art, Band, Board, Car, Course, Look, Paint, Picture, Section, Sign, Stretch, Strip,
}

fn main() {
  // A pixel is an ink: a byte that your own palette gives a color. Here the inks are characters.
  road = Band { width: 140, paint: Paint { surface: :road, light: '#', dark: '=' } }
  art = Art {
    strip: Strip { bands: [road], verge: Paint { surface: :rough, light: '.', dark: ',' } },
    sky: ['~'],
    pictures: [Picture { width: 3, height: 2, pixels: ['S', 'S', 'S', 0, '|', 0] }],
  }

  // The road climbs and bends to the right, past a sign on the left, and then goes downhill.
  stretch = Stretch {
    sections: [
      Section { segments: 30, curve: 200, slope: 30 },
      Section { segments: 60, slope: -60 },
    ],
    signs: [Sign { segment: 12, across: -260, look: Look { picture: 0, zoom: 6000 } }],
  }

  var board = Board(Course { stretches: [stretch] }, art)
  var car = Car { distance: 0 }
  for frame in 0..=12 {
    signals = board.start_frame(car)

    // A game would show every line. This prints a few pixels of every sixth frame.
    is_shown = frame % 6 == 0
    if is_shown { Console.print("at {car.distance}, off the road: {signals.is_off_road()}") }
    var y = 0
    while board.next_line() is some(line) {
      if is_shown and y >= 64 and y % 16 == 0 {
        Console.print(List.filled_by(64, x => line[x * 5]).utf8_lossy())
      }

      y += 1
    }

    // The game moves the car. Nobody is steering this one, so it drifts off to the left.
    car.moved = 45
    car.distance += car.moved
    car.across -= 10
  }
}
```

That prints three small pictures, in which the sign comes closer and the car leaves the road.

```text
at 0, off the road: false
~~~~~~~~~~~~~~~~~~~~~~~~~~~~~~~~~~~~~~~~~~~~~~~~~~~~~~~~~~~~~~~~
~~~~~~~~~~~~~~~~~~~~~~~~~~~~~~~~~~~~~~~~~~~~~~~~~~~~~~~~~~~~~~~~
,,,,,,,,,,,,,,,,,,SSSSSSSSS,,,,,,,,,,,,,,,,,,,,,,======,,,,,,,,,
.....................|||........###########.....................
..........................################......................
.....................########################...................
,,,,,,,,,,,,,,,,,===============================,,,,,,,,,,,,,,,,
.............#######################################............
.........###############################################........
....########################################################....
at 270, off the road: false
~~~~~~~~~~~~~~~~~~~~~~~~~~~~~~~~~~~~~~~~~~~~~~~~~~~~~~~~~~~~~~~~
~~~~~~~~~~~~~~~~~~~~~~~~~~~~~~~~~~~~~~~~~~~~~~~~~~~~~~~~~~~~~~~~
,,,,,,,,,,,,,,,SSSSSSSSSSSS,,,,,,,,,,,,,,,,,,,,,,,========,,,,,,
...................||||............#############................
...................||||.......##################................
..........................##########################............
,,,,,,,,,,,,,,,,,,,,,,,=================================,,,,,,,,
.....................########################################...
...................#############################################
................################################################
at 540, off the road: true
~~~~~~~~~~~~~~~~~~~~~~~~~~~~~~~~~~~~~~~~~~~~~~~~~~~~~~~~~~~~~~~~
~~~~~~~~~~~~~~~~~~~~~~~~~~~~~~~~~~~~~~~~~~~~~~~~~~~~~~~~~~~~~~~~
,,,,,,,,,SSSSSSSSSSSSSSSSSSS,,,,,,,,,,,,,,,,,,,,,,,,=========,,,
,,,,,,,,,SSSSSSSSSSSSSSSSSSS,,,,,,,,,,,==============,,,,,,,,,,,
,,,,,,,,,,,,,,,|||||||,,,,,,,,,,,,=====================,,,,,,,,,
...............|||||||..........###########################.....
,,,,,,,,,,,,,,,,,,,,,,,,,,,,,,==================================
..............................##################################
.............................###################################
............................####################################
```

The demo is a whole drive through traffic and a fork, which it films. Its course, art and rivals, in
demo/, are a good place to start.

    stet build demo/main.stet -o tmp/drive
    tmp/drive left > tmp/drive.gif

### The calls
| Call | What it does |
|-|-|
| `Board(course, art)` | It checks the course, and makes a board for one run of it. A new game needs a new board. |
| `start_frame(car, vehicles)` | It takes any fork that the car has reached, gets the frame ready, and returns the `Signals`. Those say what each wheel is on, the road's middle, curve and slope, the stretch, whether the car is past the finish, and what it hit first. The vehicles can be left out. |
| `next_line()` | It lends you the next line from the top, which you may draw over. Each pixel is one byte. It returns none after the last line. |
| `hits()` | It lists everything solid that the car touched in the frame that was last started, earliest first. It takes no memory, and changes nothing. |
| `legs()` | It lists the car's *route*: the stretches that are settled so far, with the side that was taken at each fork. |

course.stet, art.stet, camera.stet and traffic.stet, in parts/, describe every field and its range.
Records such as `Car`, `Sign` and `Signals` may gain fields, so end a pattern that takes one apart
with `..`, as in `Signals { curve, slope, .. } = signals`.

### The car
Lengths are in units, and a unit is one pixel wide at the car. The road is made of segments that are
64 units long. The camera follows 256 units behind the car and sees 192 segments past it, and the
wheels are always on line 208.

The car is at a `distance` along the road and a position `across` it, and it may jump or reverse.
`across` counts from the middle of the starting line even after a fork, so steer by
`signals.road_middle`. Give the car a `look` to have it drawn among the signs.

### The course
A course is a list of stretches. Each has signs, and sections that set its curve and slope. It then
finishes, goes on to a later stretch, or forks to two later ones, so there are no laps.

Every stretch eases in from straight and level, so a climb that's split over two stretches levels
off where they meet. To carry a hill or a bend across, start the second stretch with a section that
has the slope and curve that the first ended on, and `ease: 0`. **That first section needs at least
one segment,** since one with none counts for nothing.

A fork adds a level junction of 256 segments to its stretch. The road widens into two over the first
64, and then the two bend apart. The fork is *open* until the car gets to the end of the widening.
It's then *taken*, to the side that the car is on, unless the game [chooses](#choosing-the-branch).
A fork that's taken stays taken, even if the car backs up.

### The art
The strip is the road's cross-section, as bands from the middle outward. Each band says whether it's
road, curb or rough, and the car is off the road when either wheel is on rough. Signs and vehicles
are drawn from pictures, which are clear where their ink is 0. There's no limit on how many of them
a line or a frame shows.

## Choosing the branch
Give the car a `wanted_side` to have a fork go that way, wherever the car is across the road. A
linked cabinet can use such a wish to follow its leader. This game keeps a bonus stage shut until
it's earned, though its player always keeps right.

```stet
import arcade/roadgen {
  Art, Board, Car, Course, Fork, Paint, Section, Side, Stretch, Strip, segment_length,
}

fn play(has_earned_bonus: Bool) {
  strip = Strip { bands: [], verge: Paint { surface: :road, light: '#', dark: '=' } }
  stage = Stretch { sections: [Section { segments: 50 }] }

  // Stretch 0 forks after its 50 segments, and the bonus stage is on the right.
  junction_start = 50 * segment_length
  start = Stretch { ..stage, ending: :forks(Fork { left: 1, right: 2, spread: 230 }) }
  course = Course { stretches: [start, stage, stage] }
  var board = Board(course, Art { strip, sky: [' '], pictures: [] })

  var car = Car { distance: 0, across: 100 }
  var needs_steering = not has_earned_bonus
  loop {
    // The last leg is the one whose fork comes next, so this leaves other forks to the player.
    is_shut = board.legs().last()?.stretch == 0 and not has_earned_bonus
    car.wanted_side = if is_shut { Side.left } else { none }
    signals = board.start_frame(car)
    if signals.is_past_finish {
      Console.print("finished on stretch {signals.stretch}")
      return
    }

    // The board never moves the car, so the game steers it once the road widens. It only lets go
    // when the fork has been taken and the car is on the open road.
    if needs_steering and car.distance >= junction_start {
      car.across += (signals.road_middle - car.across).clamp(-20, 20)
      needs_steering = is_shut or car.across != signals.road_middle
    }

    car.distance += 90
  }
}

fn main() {
  play(has_earned_bonus: false)
  play(has_earned_bonus: true)
}
```

It prints this.

```text
finished on stretch 1
finished on stretch 2
```

The board never moves the car, so a wish may leave it on the other road or on the grass. It's up to
the game to steer it toward `road_middle`.

Give the wish on every frame until the fork is taken, since the board doesn't remember it. While the
road widens, a wish only makes `road_middle` that of the wanted road. The picture is the same, and
the fork isn't taken any sooner. Once the fork is taken, a later wish does nothing there.

A car that jumps past several forks in one frame takes each to the wanted side. Otherwise a wish
does nothing outside a junction. Vehicles always keep to their own `side`.

**A game that starts past a fork, as from a checkpoint, has to give the wish in its first frame.**
Until then `legs()` has only stretch 0, so the example's test won't find a later fork.

## Traffic and hits
Give each frame up to 64 vehicles, in any order. The game moves them, and the board remembers none.
Here the car catches up with a slower rival, and then drives into a tree.

```stet
import arcade/roadgen {
  Art, Board, Car, Course, Look, Paint, Picture, Section, Sign, Stretch, Strip, Vehicle,
}

fn main() {
  strip = Strip { bands: [], verge: Paint { surface: :road, light: '#', dark: '=' } }
  art = Art { strip, sky: [' '], pictures: [Picture { width: 1, height: 1, pixels: ['V'] }] }
  look = Look { picture: 0, zoom: 6400 }
  tree = Sign { segment: 21, across: 30, look, solid_half_width: 10 }
  road = Stretch { sections: [Section { segments: 90 }], signs: [tree] }
  var board = Board(Course { stretches: [road] }, art)

  for frame in 0..20 {
    // `moved` is how far each has come since the last frame.
    car = Car { distance: 90 * frame, moved: 90, length: 20 }
    rival = Vehicle { look, distance: 280 + 40 * frame, across: -20, moved: 40, length: 10 }

    // allow(slow-guard): it only checks the pictures of up to 64 vehicles.
    _ = board.start_frame(car, [rival])
    for hit in board.hits() {
      match hit.thing {
        :vehicle(place) => Console.print("hit vehicle {place}, now {hit.ahead} ahead")
        :sign(stretch, place) => Console.print("hit sign {place} of stretch {stretch}")
      }
    }
  }
}
```

It prints this.

```text
hit vehicle 0, now -20 ahead
hit sign 0 of stretch 0
```

### Where a vehicle is
A vehicle's `distance` is from the start of its `stretch`, which by default is the first. Past that
stretch's end it follows the course, taking its `side` at every fork. Unlike the car's, its `across`
is from the middle of its own road, which in a junction is the one on its side.

A vehicle *counts* if the stretch that it's then on is in `legs()`. Only those that count are drawn
or hit, except that one can be hit as it leaves the route where branches rejoin.

A negative distance is measured back along the car's route, and on before the start, so an oncoming
vehicle can keep its `stretch`. It counts on any stretch in `legs()`, and on no other. In a junction
such a vehicle is on the road that the route took, whatever its `side`.

A vehicle is drawn from 191 units behind the car to 12,288 ahead. At equal distance signs are in
front, then vehicles, the later before the earlier, and then the car.

### What the car hits
The board takes the car and each vehicle to have `moved` evenly since the last frame, and a `length`
reaches forward. The car touches a thing if at some moment their lengths overlap or meet, and their
middles are less than their two half-widths apart. `solid_half_width` is 32 for a vehicle and 0 for
a sign unless you set it, and at 0 a thing can't be hit. **If you leave `moved` at 0, a fast car can
jump over things.**

`hits()` names each thing that was touched once, by its place in the list that you gave, earliest
first. A tie goes to a sign, then to the earlier stretch among signs, and then to the earlier place.
There's no limit on how many there are, and a touch that lasts is reported in every frame.
**`signals.hit` is only the first,** so a game that reads just that can miss a tree while the car
rubs a rival.

**A sideways move isn't followed,** since the game doesn't give one. Everything keeps its present
position across for its whole move. That also affects a fast car that follows a widening road: it
can hit a sign on the grass that it has passed, or miss one that was in its lane.

### Hits at a fork or a join
While a fork is open, hits take its two roads as running straight on from the end of the widening,
though they're drawn bending apart. That goes for a hit's `right` too.

A *join* is where another branch leads back onto the route. A vehicle whose move crosses one, from
or to that other branch, is only touched while its distance is at or past the join. If it has left,
the hit says where it would be had it stayed on the route. One that's given from a stretch past the
join came along the route, so keep its earlier `stretch` until its whole move is past.

**A vehicle that leaves the end of the road that wasn't taken isn't reported on that road in that
frame,** even if it passed through a car that was driving there.

## Speed and memory
In the pause between frames, the board fills a table for every screen line. It then runs a road unit
and a sprite scaler against that table with integer accumulators, and draws into two line buffers.

On one core of a Xeon server, a frame of the demo's course takes about 24 µs, or 30 µs with 64
vehicles in view, or 9 µs with no signs or vehicles. demo/timing.stet measures that. Hits are sorted
in every frame, which takes about 0.1 µs each, even for 81,000 of them.

**On a course of thousands of stretches, give each vehicle a `stretch` that's near it.** Each frame
follows a vehicle through every stretch from the one that it names. For 64 vehicles and the longest
course, of 65,536 stretches, that takes about 30 ms.

A board takes 16 bytes for each segment of its course, room for a hit on every solid sign, and
`2 * (width + 32) * height` bytes for each picture. **Courses and art are trusted.** They have no
limit on their size, so don't take them from strangers. A thousand sections of the greatest length
take 1 GB, and so do 250 pictures that are 0 by 65,535.

## What's proved
These hold for every accepted course, all art, any position of the car and any allowed traffic.
The compiler proves them when you run `stet prove`. proved.stet has the law for a whole frame, which
calls `start_frame` and `next_line` as a game does.

- **Frames.** A frame is 224 lines, in order. Each pixel is the nearest sprite that isn't clear
  there, or else the ground or the sky. No earlier frame, and nothing that the game drew over
  another line, shows in it.
- **Ground.** Each line shows the nearest segment that the camera sees at that height, with that
  segment's stripe, or sky if it sees none. Each road's middle is within a 65,536th of a pixel of
  true perspective. A band's edge can be off by that much again for each unit that it's out from the
  middle.
- **Signs and the car.** Every sign in view is drawn, in order of distance, with the car among them.
  At any zoom and distance, a pixel of the screen shows exactly the pixel of the picture under its
  center. A sign's foot is first moved to the nearest corner between pixels. The view starts two
  segments behind the car's own.
- **Vehicles.** Exactly those that count and are in range are drawn, in order among the signs and
  the car. Each stands on the ground at its exact distance, and is scaled and rounded as a sign is.
- **Crests.** A sign or a vehicle is left out of exactly the lines on which nearer ground is in the
  way. So it's never cut off against the sky or against farther ground, and never shows through
  nearer ground. No ground is ever in front of the car.
- **Hits.** `hits()` has exactly the solid things that the car touched at any moment of the move:
  signs of its route, and vehicles that count or cross a join. No speed is too fast for that. Each
  comes once, earliest first, and says where that thing now is. The first is the signal.
  - The move is the `moved` that you give, at this frame's `across`. A sideways move isn't followed.
  - A vehicle that crosses a join is only touched at or past it, so never by a car that stays short
    of it. An open fork's roads run straight on from the widening.
  - A vehicle that leaves the end of the road that wasn't taken isn't reported on that road in that
    frame.
- **Traffic changes nothing else.** Apart from the hits, a frame with traffic has the same ground,
  sky, route and signals as it would without.
- **The off-road signal.** Each wheel's surface is that of the ground drawn at its pixel, even where
  a sprite hides that ground. `is_off_road` is true exactly when either is rough. A car isn't off
  the road if bands of road or curb reach from `road_middle` to two units past its outer wheel, as
  long as that's under 65,536 units.
- **Forks.** A fork is taken in the first frame that has the car at or past the end of the widening.
  It goes to that frame's wanted side, or with none to the side that the car is on. No later call
  changes that. The route goes where the course's endings lead. The junction that's drawn, its curve
  and `road_middle` follow the side that was taken. On the wheels' line, the road's middle is drawn
  less than a pixel from where `road_middle` says.
- **A wanted side.** The car's position across the road never overrules a wish at a fork that's
  still open. The route, the curve and `road_middle` are the same as if the car had steered that
  way, so while the road widens, `road_middle` is that of the wanted road. All the rules above hold
  with a wish too.
- **Courses.** `Board(…)` accepts a course exactly when it has a stretch, its links only lead to
  later ones, and each sign is within its stretch and has a picture.
- **No crashes.** Nothing in the package overflows, indexes out of range, divides by zero or loops
  for ever. Starting a frame, drawing its lines and asking for its hits never allocate, and can only
  panic for a 65th vehicle, or a car or vehicle whose picture isn't in the art.

## What's only tested
The proofs leave these to the tests, which `stet test --scripts` runs.

- The proofs take each segment's curve and slope as they were laid out. That those are the
  section's, eased in from the one before, is only tested. So is which `BadCourse` a refusal gives.
- The board drops any bands that start over 2^30 units from the middle of the road. That they could
  never be seen is only tested.
- The proofs share the camera's constants with the code, and the limits of 64 vehicles, 191 units
  behind and 12,288 ahead. So those numbers are only tested, as are the fields' defaults.
- That a thing on one road is hit the same before and after the fork is taken that way is only
  tested.
- That a branch taken by wish gives the very same pixels, wheels and hits as one that the car chose
  is only tested, on two boards with random courses and traffic. So is that a wish changes no pixel
  while the road widens.
- The demo and the examples on this page are only tested. test/added.sh adds the package to a new
  program, proves each example and compares what it prints with what's shown here.
  test/shut_branch.sh drives the example of a shut branch at five spreads.

The proofs have their own formulas for perspective and for a touch, which could be wrong too. So the
tests also compare the board with slow models that share no code with it. Whole frames of random
courses and traffic are compared with a ray caster, at all zooms and pixel by pixel, though a road's
edge within 0.002 of a pixel's center may fall on either side. Hits are compared with a replay of
the move in slow motion, anywhere on a course, around its links and just before its forks. The
scaler is compared with a plain painter, and a car that moves at random with a model of forks.
test/largest.stet runs the built board at the ends of its ranges.

No proof or test counts the line buffers. That there are two is seen in the type `Board`.

## What's checked as it runs
A number outside its range, a picture with the wrong number of pixels, an empty sky, a 65th vehicle,
or a car or vehicle whose picture isn't in the art is the caller's mistake, and panics.

`Board(…)` can run out of memory. The package's only two calls of `panic` are there, for a stretch
of over 2^40 segments or a course with over 2^56 signs, which no memory could hold.
