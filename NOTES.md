# Notes

## Open questions about the spec
- **Are there laps?** The spec names curves, slopes, forks and signs, and says that a fork's choice
  is final. So a course runs from a start to a finish, and one that loops back is refused.
- **When is a fork taken?** Here it's when the car first reaches the point where the two roads start
  to bend apart. Backing up past that point doesn't reopen the choice.
- **What is off the road?** Here it's having either wheel on rough ground. A curb isn't off the
  road, and neither is the branch that wasn't taken, for as long as it's drawn.
- **What screen is it?** The spec gives none. It's 320 by 224, with one byte for each pixel.
- **Should a hill or a bend carry on across a link?** Here every stretch eases in from straight and
  level, so a climb that's split over two stretches levels off at the join, unless the second has
  `ease: 0`. It could ease from the stretch before, but its shape would then depend on the route.
- **Could a course or its art come from a stranger?** Here they're trusted, and have no limit on
  their size. A thousand sections of the greatest length take 1 GB, and so do 250 pictures that are
  0 by 65,535. The alternative is a memory budget, past which `Board(…)` refuses them.
- **Should a sign that the car has passed stay until it leaves the screen?** Here it goes once it's
  192 units behind the car, which is 64 in front of the camera, even if part of it is still showing.

## Rules that must always hold
1. A crest hides exactly the parts of farther signs that fall below it on screen.
2. The off-road signal agrees with the road that's drawn under the car.
3. Once a fork is taken, the course never switches branches.
4. Every frame is 224 finished lines, in order, with nothing left over from another line or frame.
5. Pixels are drawn in only two line buffers, and a frame takes no new memory.
6. No course that's accepted, and no position of the car, crashes the board.

## Other rules
- A car that's exactly midway between a fork's roads goes left.
- A car that jumps past several forks in one frame takes each by its position in that frame.
- The road that wasn't taken ends with the junction, far off the screen for a car on the other one.
  Its end can be seen if the strip's bands reach over about 10,000 units from the middle.
- Before the start and past the finish, the road goes on for ever, straight and level.
- The ground's stripes are two segments long, and the first is light.
- A sign that's level with the car is drawn in front of it.
- A pixel whose center is exactly on a boundary in a picture shows what's to the right, or above.
- Starting a frame drops the lines that the last one hadn't delivered.
