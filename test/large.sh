#!/bin/sh
# Runs the built program, $PROGRAM, on a million flights by 3,000 bees, whose preferences are known.
set -eu
. "$(dirname "$0")/expect.sh"

awk 'BEGIN {
  print "bee,treatment,pattern,exit"
  for (flight = 0; flight < 300; flight++) {
    for (bee = 0; bee < 1000; bee++) {
      pattern = (bee * 7 + flight * 13) % 360
      scatter = (bee % 25 - 12) + (flight % 15 - 7) * 4
      print "one" bee ",one way," pattern "," pattern + 350 + scatter
      print "two" bee ",two ways," pattern "," pattern + 60 + scatter + flight % 2 * 180
      print "any" bee ",anywhere," pattern "," pattern + bee * 0.36 + flight
    }
  }
  for (flight = 0; flight < 100000; flight++) print "one0,one way,0,350"
}' > flights.csv
"$PROGRAM" flights.csv > out

expect_text out \
  'one way: n = 1,000 bees (400,000 flights)' \
  'Single-direction preference. Mean heading: 350.0°.' \
  'Two-ended preference. Mean headings: 60.0° and 240.0°.' \
  'Bees at each end: 500.00 and 500.00. Neither end is significantly favored (p = 1.0000).' \
  'No significant preference.'
[ "$(grep -c '0.0003  different$' out)" = 3 ]

# The bees that fly anywhere have no mean, so only one pair has a shift.
"$PROGRAM" --shifts flights.csv > shifted
echo '  Shift from one way to two ways: +70.0° (as lines).' | cat out - | cmp - shifted

# The sign test's work grows with the bees, and not with the flights.
awk 'BEGIN {
  print "bee,treatment,pattern,exit"
  for (bee = 0; bee < 1000000; bee++) print bee ",uv,0," (bee < 499000 ? 60 : 240) + bee % 25 - 12
}' > bees.csv
"$PROGRAM" bees.csv > out
expect_text out 'Bees at each end: 499000.00 and 501000.00. Most bees favor 240.0° (p = 0.0456).'

# Most of those bees favor 240°, so their shift to bees at 60° is a reversal.
printf '%s,white,0,60\n' a b c d >> bees.csv
"$PROGRAM" --shifts --shuffles 1 bees.csv > out
[ "$(tail -n 1 out)" = '  Shift from uv to white: +180.0°.' ]

# Three bees in ten fly to a spot in the room, and the others 90° from the pattern.
awk 'BEGIN {
  print "bee,treatment,pattern,exit"
  for (bee = 0; bee < 1000000; bee++) {
    pattern = bee % 4 * 45
    print bee ",uv," pattern "," (int(bee / 4) % 10 < 3 ? 200 : pattern + 90) + bee % 21 - 10
  }
}' > room.csv
"$PROGRAM" room.csv > out
expect_text out \
  'The preference turns with the pattern (p < 0.0001).' \
  'Allowing for the room: 90.0° (arc ' \
  'Caution: the bees favor part of the room (p < 0.0001). See --from room.'

"$PROGRAM" --from room room.csv > out
expect_text out 'uv: n = 1,000,000 bees'
[ "$(grep -c room out)" = 1 ]
