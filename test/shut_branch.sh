#!/bin/sh
# Runs the README's example of a shut branch on a real road, and looks at how the car is driven.
set -eu

package=$PWD
program=$(mktemp -d)
trap 'rm -rf "$program"' EXIT

stet new "$program" tool empty > /dev/null
cd "$program"
stet add "$package" arcade/roadgen > /dev/null

# The road reaches 140 units from its middle, and each frame prints a line.
rough='Paint { surface: :rough, light: 1, dark: 1 }'
awk '/^```/ { inside = /stet/ && ++seen == 2; next } inside' "$package/README.md" | sed \
  -e 's/{ Art, Board,/{ Art, Band, Board,/' \
  -e "s/\[\], verge: \(Paint {.*}\) }/[Band { width: 140, paint: \1 }], verge: $rough }/" \
  -e 's/spread: 230/spread: 600/' \
  -e '/signals = board.start_frame(car)/a\
    Console.print("frame {car.distance} {car.across} {signals.stretch} {signals.is_off_road()}")' \
  -e '/play(has_earned_bonus: true)/d' > src/main.stet

stet run src/main.stet | awk '
  function wrong(what) { print what; failed = 1 }
  $1 != "frame" { next }
  $2 <= 3200 && $3 != 100 && !early++ { wrong("steered before the junction, at " $2) }
  { across = $3; stretch = $4; is_off_road = $5 }
  END {
    if (stretch != 1) wrong("finished on stretch " stretch)
    if (is_off_road != "false") wrong("finished off the road, at across " across)
    exit failed
  }'
