# Notes

## Rules that must always hold
1. A crest hides exactly the parts of farther signs and vehicles that fall below it on screen.
2. The off-road signal agrees with the road that's drawn under the car.
3. Once a fork is taken, the course never switches branches. Neither a later wish nor backing up
   reopens the choice, and the road middle keeps to the side that was taken, even in the widening.
4. The car's position across the road never overrules a wanted side, and a branch that's taken by
   wish is drawn, signalled and hit just as if the car had chosen it.
5. Every frame is 224 finished lines, in order, with nothing left over from another line or frame.
6. Pixels are drawn in only two line buffers, and neither a frame nor asking for its hits takes new
   memory, whatever the traffic.
7. No course that's accepted, no position of the car and no allowed traffic crashes the board.
8. The game can learn of everything solid that the car touched in a frame, at any allowed speed, and
   is told of nothing that it didn't touch. This rule has two limits:
   - A sideways move isn't followed, since the game doesn't give one. Everything keeps this frame's
     position across for its whole move.
   - A vehicle that leaves the end of the road that wasn't taken isn't reported on that road in that
     frame.
9. Traffic never changes the ground, the route or any signal but the hit.

## Other rules
These are the ones that neither SPEC.md nor README.md gives.

### The road
- Before the start and past the finish, the road goes on for ever, straight and level.
- With no wanted side, a car that's exactly midway between a fork's roads goes left, and one that
  jumps past several forks takes each by its position in that frame.
- A car may drive along the road that wasn't taken. It isn't off the road there, and no signal tells
  it that it's on the wrong one.
- The road that wasn't taken ends with the junction, far off the screen for a car on the other one.
  Its end can be seen if the strip's bands reach over about 10,000 units from the middle.

### The picture
- The ground's stripes are two segments long, and the first is light.
- A sign or a vehicle goes once it's 192 units behind the car, even if part of it is still showing.
- A pixel whose center is exactly on a boundary in a picture shows what's to the right, or above.
- Starting a frame drops the lines that the last one hadn't delivered.

### Traffic and hits
- A join is any link onto the route that the route doesn't take. So the other road of a junction is
  another branch even if it leads straight there, and so is a stretch that nothing leads to.
- A vehicle that's exactly at its stretch's end is on the next stretch, as the car is. Past a
  finish it's still on that last stretch.
- A vehicle's picture has to be in the art even if the vehicle doesn't count.
- Before the first frame there are no hits.
