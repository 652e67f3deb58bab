# Reviews

## 2027-01-07, at df6e22d
**No bug found.**

### What was tried
All of it was from a separate program that added the package.
- 5,760 frames of 720 random courses were compared with a model that was written for this review,
  in pixels, signals, hits and route. None differed, beyond the rounding that README.md allows at a
  band's edge. They had empty stretches and sections, merging branches, spreads of 0 and 4,000, the
  steepest hills and bends, empty pictures, the least and greatest zooms, up to 64 vehicles and
  wishes. The car jumped back and forth among forks, links and signs, and to distances near ±2^63.
- The largest inputs: 65,535 forks in a row with 64 vehicles (35 ms a frame), 400,000 solid signs
  on one segment (0.3 s a frame), 65,536 pictures, 40,000 bands and a thousand of the longest
  sections (1 GB). README.md's times held.
- Three bad courses, the demo's timing, and both of its films, decoded frame by frame.

### For the owner to decide
Each of these follows the tickets' rules, but could hurt a game. The first three bear on "it never
passes through unreported", in rule 7 of NOTES.md. Roads are straight and level, the car is at
across 0 unless a case says otherwise, and each sign is at across 0 with solid half-width 10.

1. **One touch hides another, which may never be reported.** A sign is on segment 10. The car is 20
   long, and is at 510, 600, 690 and 780, moving 90. Alone, it hits the sign at 690. With a rival
   rubbing alongside (the same distance, length and move, at across 60), all four frames report the
   rival, and the car drives through the sign. Likewise, with signs on segments 10 and 11, a car of
   length 0 at 630, 720 and 810 only ever hits the first. Should a game be able to learn of every
   touch?
2. **An oncoming vehicle can pass through the car just after a link.** Stretch 0 has 10 segments
   and goes on to stretch 1. The car is at 660 and then 670, moving 10. A vehicle of stretch 1, at
   across 0, is at 60 and then −30, moving −90. It vanishes, and nothing is hit. Given from stretch
   0, at 700 and then 610, the same vehicle is hit. README.md's advice, to name a stretch that starts
   behind the car, was followed here, so this review corrects it. Should a negative distance count
   on any stretch of the route?
3. **A sideways move isn't followed.** A sign is on segment 10. The car goes from 639, across 0, to
   729, across 42, moving 90. It was one unit short of the sign and dead in line, and nothing is
   hit. Is that close enough?
4. **README.md's way to keep a branch shut fails for a game that starts past that fork,** as from a
   checkpoint, unless the fork is on stretch 0. It wishes when `legs().last()` is the fork's stretch,
   but before the first frame that's always stretch 0. Let stretch 0 go on to stretch 1, which forks,
   each with 50 segments, and test for stretch 1. A car at across 100 that starts at 10,495 is kept
   out, and one that starts at 10,496 takes the shut branch. Should a game be able to wish for one
   fork by name?
5. **A wish that's a frame late does nothing.** On the ticket's course, a car at 4,736, across 230,
   wants none, and then at 4,826 wants left. It stays on the right branch, so a linked cabinet that
   hears late parts from its leader. This is the open question in NOTES.md.
