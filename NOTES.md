# Notes

## Open questions about the spec
- **Should a vehicle be hit in the frame that it leaves the end of the road that wasn't taken?** A
  car may drive along that road. A vehicle that passes through it there, and ends the same move on
  the other branch or past a join, isn't reported. Rule 7 could be read to ask for that hit, but the
  rules under "Traffic and hits" leave it out, and they're followed.

## Rules that must always hold
1. A crest hides exactly the parts of farther signs and vehicles that fall below it on screen.
2. The off-road signal agrees with the road that's drawn under the car.
3. Once a fork is taken, the course never switches branches.
4. Every frame is 224 finished lines, in order, with nothing left over from another line or frame.
5. Pixels are drawn in only two line buffers, and neither a frame nor asking for its hits takes new
   memory, whatever the traffic.
6. No course that's accepted, no position of the car and no allowed traffic crashes the board.
7. The game can learn of everything solid that the car touched in a frame, at any allowed speed, and
   is told of nothing that it didn't touch. A sideways move isn't followed, since the game doesn't
   give one: everything keeps this frame's position across for its whole move.
8. Traffic never changes the ground, the route or the other signals.
9. The car's position across the road never overrules a wanted side.
10. A branch that was taken by wish is drawn, signalled and hit just as if the car had chosen it.
11. A wanted side never changes a fork that's taken, nor the road middle if the car backs up into
    its widening.

## Other rules
- The screen is 320 by 224, with one byte for each pixel.
- There are no laps. A course runs from a start to a finish, and one that loops back is refused.
- Courses and art are trusted, and have no limit on their size.
- Every stretch eases in from straight and level, whichever stretch led to it.
- A fork is taken when the car first reaches the point where the two roads start to bend apart.
  Backing up past that point doesn't reopen the choice.
- A fork goes to the wanted side of the frame that takes it. With none, it goes to the side that the
  car is on, and a car that's exactly midway between its roads goes left.
- A car that jumps past several forks in one frame takes each by that frame's wanted side, or with
  none by its position in that frame.
- In the widening of a fork that's still open, a wanted side makes the road middle that of the
  wanted road. It changes nothing else there, and no later frame remembers it.
- A wanted side never moves the car, and has no effect on the side that a vehicle takes.
- A car may drive along the road that wasn't taken, and no signal tells of that.
- The road that wasn't taken ends with the junction, far off the screen for a car on the other one.
  Its end can be seen if the strip's bands reach over about 10,000 units from the middle.
- Off the road is having either wheel on rough ground. A curb isn't off the road, and neither is
  the branch that wasn't taken, for as long as it's drawn.
- Before the start and past the finish, the road goes on for ever, straight and level.
- The ground's stripes are two segments long, and the first is light.
- A sign or a vehicle goes once it's 192 units behind the car, even if part of it is still showing.
- A pixel whose center is exactly on a boundary in a picture shows what's to the right, or above.
- Starting a frame drops the lines that the last one hadn't delivered.
- A public record may gain fields, so a user's pattern that lists every field may have to change.

### Traffic and hits
- A frame has up to 64 vehicles, in any order, and the board remembers none.
- Past its stretch's end a vehicle follows the course, taking its side at every fork. It's drawn
  only if the stretch that it's then on is in the car's settled route, and hit only then or if its
  move crosses a join. An unknown stretch never counts.
- A negative distance counts on any stretch of the settled route, and on no other. It's measured
  back along that route, and on before the start. In a junction, such a vehicle is on the road that
  the route took, whatever its side.
- A vehicle's `across` is from the middle of its road, which in a junction is the one on its side.
- A vehicle is drawn up to 12,288 units ahead. At equal distance signs are in front, then vehicles,
  the later before the earlier, then the car.
- The car touches something solid if, at some moment of their even moves, their lengths overlap or
  meet, and their middles are less than their two half-widths apart.
- A vehicle that crosses a join from or to another branch is only touched at those moments of its
  move when its distance is at or past the join. If it has left, the hit says where it would be had
  it stayed on the route, though it isn't drawn there.
- A join is any link onto the route that the route doesn't take. So the other road of a junction is
  another branch even if it leads straight there, and so is a stretch that nothing leads to.
- While a fork is open, hits take its two roads as running straight on from the end of the widening,
  also in how far to the right they say a thing is. They're still drawn bending apart.
- A frame's hits have each thing that was touched once, earliest first, and the first is signalled.
  A tie goes to a sign, then the earlier stretch among signs, then the earlier place in the list.
- Before the first frame there are no hits.
- A vehicle that's exactly at its stretch's end is on the next stretch, as the car is. Past a
  finish it's still on that last stretch.
- A vehicle's picture has to be in the art even if the vehicle doesn't count.
