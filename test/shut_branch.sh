#!/bin/sh
# Runs the README's example of a shut branch on a real road, and looks at how the car is driven.
set -eu
. test/readme.sh

program=$(mktemp -d)
trap 'rm -rf "$program"' EXIT

# A program inside a copy of the package starts sooner than one that adds it.
cp -R package.stet roadgen.stet parts "$program"
cd "$program"
mkdir game

# Fails unless a pattern is on exactly one line of a file, so that no change to the example can
# leave this script testing something else.
expect_once() {
  [ "$(grep -Ec -- "$2" "$1")" = 1 ] && return
  echo "the README's example doesn't have exactly one line with: $2" >&2
  exit 1
}

replace_once() {
  expect_once "$1" "$2"
  sed -E "s|$2|$3|" "$1" > edited.txt
  mv edited.txt "$1"
}

readme_block 'Choosing the branch' stet > example.txt

# The route is a stage, a junction of 256 segments and another stage.
stage_segments=50
speed=90
expect_once example.txt "segments: $stage_segments "
expect_once example.txt "car.distance \+= $speed$"
junction_start=$((stage_segments * 64))
finish=$(((stage_segments + 256 + stage_segments) * 64))

# The game should have let go of the wheel by the end. To see that, the player swerves a few frames
# before the finish, which leaves the game time to steer back if it hasn't.
swerve_at=$(((finish / speed - 2) * speed))
replace_once example.txt 'car.distance \+= .*' \
  "&; if car.distance == $swerve_at { car.across += 30 }"

# The road reaches 140 units from its middle, and each frame prints a line.
replace_once example.txt 'import arcade/roadgen \{' 'import roadgen { Band,'
replace_once example.txt 'bands: \[\], verge: (Paint \{[^}]*\})' \
  'bands: [Band { width: 140, paint: \1 }], verge: Paint { surface: :rough, light: 1, dark: 1 }'
road='{signals.stretch} {signals.road_middle} {signals.is_off_road()}'
replace_once example.txt 'signals = board.start_frame\(car\)' \
  "&; Console.print(\"frame {car.distance} {car.across} $road\")"

# Plays one game, given the fork's spread, the car's first `across` and whether the bonus is earned.
play() {
  cp example.txt game/main.stet
  replace_once game/main.stet 'spread: [0-9_]+' "spread: $1"
  replace_once game/main.stet 'across: -?[0-9_]+' "across: $2"
  replace_once game/main.stet '^  play\(has_earned_bonus: true\)$' ''
  replace_once game/main.stet '^  play\(has_earned_bonus: false\)$' "  play(has_earned_bonus: $3)"
  stet run game/main.stet | awk -v spread="$1" -v start="$2" -v is_earned="$3" \
    -v junction_start="$junction_start" -v swerve_at="$swerve_at" '
    function wrong(what) { print "spread " spread ", from across " start ": " what; failed = 1 }
    $1 != "frame" { next }
    { distance = $2; across = $3; stretch = $4; road_middle = $5; is_off_road = $6 }
    { is_players = is_earned == "true" ? distance < swerve_at : distance <= junction_start }
    is_players && across != start && !early++ { wrong("took the wheel at " distance) }
    distance == swerve_at { swerved_to = across }
    END {
      if (stretch != (is_earned == "true" && start > 0 ? 2 : 1)) wrong("took stretch " stretch)
      if (road_middle != (stretch == 2 ? spread : -spread)) wrong("the road was at " road_middle)
      if (is_earned == "false" && is_off_road != "false") wrong("finished on rough, at " across)
      if (swerved_to == "") wrong("never got to " swerve_at)
      else if (across != swerved_to) wrong("never gave the wheel back")
      exit failed
    }'
}

status=0
for spread in 0 230 600 1500 4000; do
  for across in -100 0 100; do
    for is_earned in false true; do
      play "$spread" "$across" "$is_earned" || status=1
    done
  done
done

exit "$status"
