# Reviews

## 2027-01-07, at df6e22d
**No bug found.**

### What was tried
All of it was from a separate program that added the package.
- 5,760 frames of 720 random courses were compared with a model that was written for this review,
  in pixels, signals, hits and route. None differed, beyond the rounding that README.md allows at a
  band's edge. They had empty stretches and sections, merging branches, spreads of 0 and 4,000, the
  steepest hills and bends, empty pictures, the least and greatest zooms, up to 64 vehicles and
  wishes. The car jumped back and forth among forks, links and signs, and to distances near ±2^63.
- The largest inputs: 65,535 forks in a row with 64 vehicles (35 ms a frame), 400,000 solid signs
  on one segment (0.3 s a frame), 65,536 pictures, 40,000 bands and a thousand of the longest
  sections (1 GB). README.md's times held.
- Three bad courses, the demo's timing, and both of its films, decoded frame by frame.

### For the owner to decide
Each of these follows the tickets' rules, but could hurt a game. The first three bear on "it never
passes through unreported", in rule 7 of NOTES.md. Roads are straight and level, the car is at
across 0 unless a case says otherwise, and each sign is at across 0 with solid half-width 10.

1. **One touch hides another, which may never be reported.** A sign is on segment 10. The car is 20
   long, and is at 510, 600, 690 and 780, moving 90. Alone, it hits the sign at 690. With a rival
   rubbing alongside (the same distance, length and move, at across 60), all four frames report the
   rival, and the car drives through the sign. Likewise, with signs on segments 10 and 11, a car of
   length 0 at 630, 720 and 810 only ever hits the first. Should a game be able to learn of every
   touch?
2. **An oncoming vehicle can pass through the car just after a link.** Stretch 0 has 10 segments
   and goes on to stretch 1. The car is at 660 and then 670, moving 10. A vehicle of stretch 1, at
   across 0, is at 60 and then −30, moving −90. It vanishes, and nothing is hit. Given from stretch
   0, at 700 and then 610, the same vehicle is hit. README.md's advice, to name a stretch that starts
   behind the car, was followed here, so this review corrects it. Should a negative distance count
   on any stretch of the route?
3. **A sideways move isn't followed.** A sign is on segment 10. The car goes from 639, across 0, to
   729, across 42, moving 90. It was one unit short of the sign and dead in line, and nothing is
   hit. Is that close enough?
4. **README.md's way to keep a branch shut fails for a game that starts past that fork,** as from a
   checkpoint, unless the fork is on stretch 0. It wishes when `legs().last()` is the fork's stretch,
   but before the first frame that's always stretch 0. Let stretch 0 go on to stretch 1, which forks,
   each with 50 segments, and test for stretch 1. A car at across 100 that starts at 10,495 is kept
   out, and one that starts at 10,496 takes the shut branch. Should a game be able to wish for one
   fork by name?
5. **A wish that's a frame late does nothing.** On the ticket's course, a car at 4,736, across 230,
   wants none, and then at 4,826 wants left. It stays on the right branch, so a linked cabinet that
   hears late parts from its leader. This is the open question in NOTES.md.

## 2027-01-07, at debe70f
**No bug found.** The code is the same as at the review above, so this one looked elsewhere.

### What was tried
- **Old games.** Random drives gave the same pixels and signals as the package did before wishes
  (258b13d) and before traffic (13e4d6d), for 60,000 frames each. The demo is as fast as at both.
  A development build, which keeps every guard, gave the same frames too.
- **One scene given in two ways,** on 400 random courses each, with no difference: a stretch whole
  and split as README.md says, signs and the same things as vehicles, and the way up to a fork before
  and after it's taken.
- **Copies.** A board that was copied in mid-frame finished that frame and kept its route, while the
  original drove on. Sixteen tasks with copies of one board drew what they drew in turn.
- **A caller's mistakes.** Fifteen bad values, made at run time, each panicked as README.md says.
- **Growth.** A million sections or signs, or a thousand full-screen pictures, make a board in under
  0.2 s. A frame with 65,535 empty stretches under the car takes 40 µs.
- **The demo.** Its GIF writer was checked by a separate decoder on 1,859 sizes of noise, around each
  change of code width. Sixteen frames of the right-hand film look right.

The JavaScript and Wasm builds weren't tried.

### For the owner to decide
These go on from the five above. Each follows the tickets' rules, but could hurt a game. The course
is that of TICKET.md, with both branches going on to a stretch 3. Vehicles are given from stretch 0,
at across 0.

6. **Where branches rejoin, a vehicle from the other one can hit a car that it never met.** Stretch
   3 starts at 18,304 by the left branch, and at 20,224 by the right. The car went left, and is at
   18,250 and then 18,270, across −230, moving 20. A vehicle with side right is at 20,164 and then
   20,254, moving 90. The second frame hits it, 64 ahead, and is the first to draw it. Yet the car
   hasn't left stretch 1, and the vehicle was never on it. Should the part of a move that was on the
   other branch count?
7. **Just before a fork is taken, hits don't follow the road's bend,** as they do on any other bend,
   so one unit changes the answer. The car is at across −230, in the middle of the left road.
   - A vehicle with side left overtakes in the same lane, at 4,635, 5,535 and 6,435, moving 900. A
     car at 4,646, 4,736 and 4,826, moving 90, is hit. One that's a unit further back is driven
     through, and no frame reports it.
   - A sign with solid half-width 30 is on segment 89, on the grass 160 right of the left road's
     middle. A car that's 1,024 long hits it at 4,735, and not at 4,736.

   It takes great speed or length: the vehicle is still hit if it moves 800. Is that close enough?
8. **A car that keeps to `road_middle` while the road widens can hit signs on the grass, and miss
   those in its lane.** This is gap 3, but here the road makes the sideways move. Each sign is
   measured from the left road, with solid half-width 10, and the car follows that road from 0. With
   spread 1,000 and a move of 400, the car at 2,400 hits a sign on segment 32 at across −160, with
   both wheels on road. With one sign at across 0, on each segment of the widening in turn, it
   misses 31 of the 64. At spread 230 it misses 19 with a move of 1,000, and none with a move of 90.
   Should hits be measured from the road?
9. **README.md's way to keep a branch shut steers too soon, and stops too soon.** It pulls the car
   to the middle from the first frame, so the example's car is centered at 1,170, though its
   junction starts at 3,200. It stops once the fork is taken. So with spread 600 and a road that
   reaches 140 units, the car finishes on the grass, at −350. No signal says that the car is in a
   junction. Should one?
10. **A car can drive the whole of the shut road.** After a wish for left, a car that's `k` segments
    past 4,736, at across `230 + k * (k - 1)`, is on road for all 192. At 17,024 that road ends, and
    the car is on rough, about 37,000 units from `road_middle`. NOTES.md allows this. Should a game
    be told that the car is on the wrong road?
11. **README.md's advice fails in two cases that it doesn't mention.**
    - To carry a hill across a link, the first section needs a segment. With `segments: 0, slope:
      48, ease: 0` before a section of slope 48, the slopes over the join are 48, 3, 6, 9, and
      nothing warns. With `segments: 1` they're all 48.
    - An oncoming vehicle that leaves the right branch, and is then given from the stretch before,
      also needs side right. With the default it jumps to the left road. At 16,984 and then 16,894,
      moving −90, it's neither drawn nor hit by a car at 16,900, across 230.
