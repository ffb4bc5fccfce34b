#!/bin/sh
# Runs the built program, $PROGRAM, on each example and on the largest card that it allows.
set -eu

# Takes a description, its number of scales, and perhaps a time limit in seconds.
check_card() {
  timeout "${3:-60}" "$PROGRAM" "$1" -o card.svg
  scales=$(grep -c '<g class="scale"' card.svg)
  [ "$scales" = "$2" ] || { echo "$1: expected $2 scales, but got $scales"; exit 1; }
}

examples=$(dirname "$0")/../examples
check_card "$examples/thermometer.txt" 2
check_card "$examples/centrifuge.txt" 3
check_card "$examples/conductivity.txt" 3
check_card "$examples/hydrometer.txt" 5
check_card "$examples/viscometer.txt" 6

cat > largest.txt <<END
formula: y = a * b^2 * sqrt(c) / (d * e^0.3)
a: 1e-9 to 1e9
b: 1 to 1000
c: 1.333 to 1.334
d: 0.5 to 800
e: 1e-30 to 1
card: 2000 x 2000
END
check_card largest.txt 6

cat > parts.txt <<END
formula: y = (a + 273.15) * 1.024^(20 - b) / (1 + 0.02 * (c - 25)) * log(d) * (9 + (e - 2)^3)
a: 0 to 40
b: 5 to 35
c: 0 to 50
d: 2 to 1e6
e: 0 to 5
END
check_card parts.txt 6 2
echo 'card: 2000 x 2000' >> parts.txt
check_card parts.txt 6

# The largest card holds over 600 names on each scale.
check_marks() {
  names=$(grep -c '<text class="mark"' card.svg)
  [ "$names" = "$1" ] || { echo "expected $1 names, but got $names"; exit 1; }
}

for quantity in a b c d; do
  awk -v q=$quantity 'BEGIN { for (i = 0; i < 600; i++) print "mark " q ": " 5 + i / 20 ", number " i }'
done >> parts.txt
check_card parts.txt 6
check_marks 2400

check_card "$examples/buffer.txt" 4
check_marks 4
