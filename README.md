# roadgen
A driving cabinet's video board, as a package. Give it a course of curves, slopes, forks and signs,
and the car's position on each frame. In the pause between frames it fills a table for every screen
line. It then runs a road unit and a sprite scaler against that table with integer accumulators, and
delivers 224 lines of 320 pixels from two line buffers. There's no frame buffer.

Add it with `stet add DIR arcade/roadgen`, where DIR is this folder.

```stet
import arcade/roadgen { Art, Band, Board, Car, Course, Look, Paint, Picture, Section, Sign, Stretch, Strip }

fn main() {
  // A pixel is an ink: a byte that your own palette gives a color. Here the inks are characters.
  road = Band { width: 140, paint: Paint { surface: :road, light: '#', dark: '=' } }
  art = Art {
    strip: Strip { bands: [road], verge: Paint { surface: :rough, light: '.', dark: ',' } },
    sky: [' '],
    pictures: [Picture { width: 3, height: 2, pixels: ['S', 'S', 'S', 0, '|', 0] }],
  }

  stretch = Stretch {
    sections: [Section { segments: 30, curve: 200, slope: 30 }, Section { segments: 60, slope: -60 }],
    signs: [Sign { segment: 12, across: -260, look: Look { picture: 0, zoom: 6000 } }],
  }

  var board = Board(Course { stretches: [stretch] }, art)

  // Do the rest once for each frame.
  signals = board.start_frame(Car { distance: 200, across: 20 })
  var y = 0
  while board.next_line() is some(line) {
    if y % 8 == 0 { Console.print(List.filled_by(80, x => line[x * 4]).utf8_lossy()) }
    y += 1
  }

  Console.print("off the road: {signals.is_off_road()}")
}
```

The demo drives through a fork and films it. Its course and art, in demo/, are a good place to start.

    stet build demo/main.stet -o tmp/drive
    tmp/drive left > tmp/drive.gif

## Using it
| Call | What it does |
|-|-|
| `Board(course, art)` | Checks the course, and makes a board for one run of it. A new game needs a new board. |
| `start_frame(car)` | Takes any fork that the car has reached, fills the tables, and returns the `Signals`: what each wheel is on, the road's middle, curve and slope, the stretch, and whether the car is past the finish. |
| `next_line()` | Lends the next line from the top, which you may draw over. It returns none after the last. |
| `legs()` | Lists the stretches that are settled so far, with the side that was taken at each fork. |

- **Units.** A unit is one pixel wide at the car, and a segment is 64 units long. The camera follows
  256 units behind the car, and sees 192 segments past it. The wheels are always on line 208.
- **The car** is at a `distance` along the road and a position `across` it. The game moves it, and it
  may jump or reverse. `across` counts from the middle of the starting line even after a fork, so
  steer by `signals.road_middle`. Give the car a `look` to have it drawn among the signs.
- **A course** is a list of stretches. Each has sections and signs, and then finishes, goes on to a
  later stretch, or forks to two.
- **A fork** adds a level junction of 256 segments to its stretch. The road widens into two over the
  first 64. The side that the car is on when it gets to the end of those is the branch that's taken.
- **The strip** is the road's cross-section, as bands from the middle outward. Each band says whether
  it's road, curb or rough, and the car is off the road when either wheel is on rough.
- **Pictures** are clear where their ink is 0. There's no limit on sprites in a line or a frame.

parts/course.stet and parts/art.stet describe every field and its range.

A frame of the demo's course takes about 30 µs on one core of a Xeon server, or 11 µs without its
signs. demo/timing.stet measures that.

## What's proved
- **Forks.** Neither starting a frame nor drawing a line changes the part of the route that's settled,
  and the curves and slopes that are put in view are those of the route's stretches. Which side the
  car takes, the shape of a junction and which signs appear are only tested.
- **The off-road signal.** The surface that's reported for each wheel is that of the ground which the
  road unit draws at that wheel's pixel. That this is the line which gets delivered, with only sprites
  over it, is tested.
- **Crests.** The lines that the scaler is told to leave out of a sign are exactly those on which
  nearer ground is in the way. Placing the sign, and the scaler's keeping to those lines, are only
  tested.
- **Memory.** Starting a frame and drawing its lines never allocate.

## What's only tested or checked
- Whole frames of random courses are compared, pixel by pixel, with a ray caster that shares no code
  with the board. A road's edge within 0.002 of a pixel's center may fall on either side.
- The scaler is compared with a plain painter, and a car that moves at random with a model of forks.
- That nothing overflows or indexes out of range is checked at run time, and tested at the ends of the
  ranges by test/largest.stet.
- `Board(…)` fails with a `BadCourse` for a course that can't be driven. A number outside its range, a
  picture with the wrong number of pixels, an empty sky, or a car whose picture isn't in the art is
  the caller's mistake, and panics.
