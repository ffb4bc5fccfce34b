#!/bin/sh
# Runs the built program, $PROGRAM, on each example and on the largest card that it allows.
set -eu

check_card() {
  timeout 60 "$PROGRAM" "$1" -o card.svg
  scales=$(grep -c '<g class="scale"' card.svg)
  [ "$scales" = "$2" ] || { echo "$1: expected $2 scales, but got $scales"; exit 1; }
}

examples=$(dirname "$0")/../examples
check_card "$examples/thermometer.txt" 2
check_card "$examples/centrifuge.txt" 3
check_card "$examples/hydrometer.txt" 5
check_card "$examples/viscometer.txt" 6

cat > largest.txt <<END
formula: y = a * b^2 * sqrt(c) / (d * e^0.3)
a: 1e-9 to 1e9
b: 1 to 1000
c: 1.333 to 1.334
d: 0.5 to 800
e: 1e-30 to 1
card: 2000 x 2000
END
check_card largest.txt 6
