#!/bin/sh
# Runs the README's example of a shut branch on a real road, and looks at how the car is driven.
set -eu

package=$PWD
program=$(mktemp -d)
trap 'rm -rf "$program"' EXIT

# A program inside a copy of the package starts sooner than one that adds it.
cp -R package.stet roadgen.stet parts "$program"
cd "$program"
mkdir game

# The road reaches 140 units from its middle, and each frame prints a line. Just before the finish,
# the player moves 30 units to the right.
rough='Paint { surface: :rough, light: 1, dark: 1 }'
awk '/^```/ { inside = /stet/ && ++seen == 2; next } inside' "$package/README.md" | sed \
  -e 's|arcade/roadgen {|roadgen {|' -e 's/Art, Board,/Art, Band, Board,/' \
  -e "s/\[\], verge: \(Paint {.*}\) }/[Band { width: 140, paint: \1 }], verge: $rough }/" \
  -e '/signals = board.start_frame(car)/a\
    Console.print("frame {car.distance} {car.across} {signals.stretch} {signals.is_off_road()}")' \
  -e '/car.distance += 90/a\
    if car.distance == 22_590 { car.across += 30 }' > example.txt

# Plays one game, given the fork's spread, the car's first `across` and whether the bonus is earned.
play() {
  sed -e "s/spread: 230/spread: $1/" -e "s/across: 100/across: $2/" \
    -e "/^  play(/{ /$3/!d; }" example.txt > game/main.stet
  stet run game/main.stet | awk -v spread="$1" -v start="$2" -v is_earned="$3" '
    function wrong(what) { print "spread " spread ", from across " start ": " what; failed = 1 }
    $1 != "frame" { next }
    { distance = $2; across = $3; stretch = $4; is_off_road = $5 }
    distance <= (is_earned == "true" ? 22500 : 3200) && across != start && !early++ {
      wrong("took the wheel at " distance)
    }
    distance == 22590 { swerved_to = across }
    END {
      if (stretch != (is_earned == "true" && start > 0 ? 2 : 1)) wrong("took stretch " stretch)
      if (is_earned == "false" && is_off_road != "false") wrong("finished on rough, at " across)
      if (across != swerved_to) wrong("never gave the wheel back")
      exit failed
    }'
}

status=0
for spread in 0 230 600 1500 4000; do
  for across in -100 0 100; do
    for is_earned in false true; do
      play "$spread" "$across" "$is_earned" || status=1
    done
  done
done

exit "$status"
