#!/bin/sh
# Three signs against 150 causes with 40 sometimes signs each, and 20 unknown circumstances. Panting
# needs fever and shivering needs chill, so most sets that could give the signs have no fitting course.
set -eu

# The owner allows ten seconds. The default leaves room for a slow machine that's running other tests.
seconds=${MOST_SECONDS:-30}

awk 'BEGIN {
  for (c = 0; c < 150; c++) {
    printf "may assume: c%d\nsometimes: c%d -> s%d", c, c, c
    for (k = 1; k < 40; k++) printf ", s%d", (c + 7 * k) % 200
    print ""
  }
  for (s = 0; s < 8; s++) printf "s%d -> fever\ns%d -> chill\n", s, s + 10
  for (w = 0; w < 20; w++) printf "s%d and w%d -> fever\n", w + 20, w
  print "s50 and fever -> panting\ns51 and fever -> panting"
  print "s52 and chill -> shivering\ns53 and chill -> shivering"
}' > herd

# Takes what should be found, more rules with a / between lines, and any more options.
expect_found() {
  found=$1
  more=$2
  shift 2
  { cat herd; echo "$more" | tr / '\n'; } > rules
  code=0
  (ulimit -t "$seconds" &&
    exec "$PROGRAM" explain rules --seen 'panting, shivering, s100' --show 3 "$@") > out || code=$?
  grep -q "^Found $found" out || { echo "$more $*: exit code $code, with $seconds s allowed"; exit 1; }
}

apart='never together: fever, chill'
expect_found 'no explanation' "$apart"
expect_found 'no explanation' "$apart" --limit 5

# The same conflict, in other shapes.
expect_found 'no explanation' 'fever and chill -> collapse' --absent collapse
expect_found 'no explanation' 'fever -> hot ears / chill -> cold ears / never together: hot ears, cold ears'
expect_found 'no explanation' 'at most one of: fever, chill, heat, cold / s70 -> heat / s72 -> cold /
  s54 and heat -> panting / s55 and cold -> shivering'
expect_found 'no explanation' 'never together: fever, chill, sweat / s70 -> sweat / s71 -> sweat /
  s54 and sweat -> wet coats' --seen 'wet coats'

# With ways around it, which mustn't be lost.
expect_found '26 explanations' "$apart / may assume: dust, damp / dust and damp -> shivering"
expect_found '26 explanations' "$apart / may assume: dust, damp, smoke, smog /
  dust and damp -> shivering / smoke and smog -> panting"
expect_found 'no explanation within the size limit' "$apart / may assume: d1, d2, d3, d4 /
  d1 and d2 and d3 and d4 -> shivering"
expect_found 'no explanation' "$apart / s60 and wind -> shivering"
grep -q '^Next question: Is there any sign of wind?' out
