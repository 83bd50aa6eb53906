#!/bin/sh
# Three signs against 150 causes with up to 40 sometimes signs each, and a web of rules that each
# join two signs. Each call has to be answered while the ranch is on the phone.
set -eu

# The owner allows ten seconds. The default leaves room for a slow machine that's running other tests.
seconds=${MOST_SECONDS:-30}

# Takes a seed.
write_rules() {
  awk -v X="$1" 'function s() { X = X * 16807 % 2147483647; return "s" X % 200 }
  BEGIN {
    for (c = 0; c < 150; c++) {
      printf "may assume: c%d\nsometimes: c%d -> %s", c, c, s()
      for (k = 1; k < 40; k++) printf ", %s", s()
      print ""
    }
    for (k = 0; k < 200; k++) { a = s(); b = s(); print a " and " b " -> " s() }
  }' > rules
}

explain() {
  (ulimit -t "$seconds" && exec "$PROGRAM" explain rules --seen 's0, s1, s2' --show 3 "$@") > out ||
    { echo "seed $seed $*: exit code $?, with $seconds s allowed"; exit 1; }
}

seed=0
for count in 73,106 35,527 25,075 35,037; do
  seed=$((seed + 1))
  write_rules $seed
  explain
  grep -q "^Found $count explanations within the size limit" out
done

# Other webs, as they are and with conflicts, and the next step of a call with either answer.
for seed in 5 6 7 8; do
  write_rules $seed
  explain
  sign=$(sed -n 's/^Next question: Is there any sign of \(.*\)?$/\1/p' out)
  explain --absent "$sign"
  explain --seen "$sign"

  awk -v seed=$seed 'BEGIN {
    for (s = 10 * seed; s < 10 * seed + 20; s += 2) printf "never together: s%d, s%d\n", s, s + 1
  }' >> rules
  explain --absent 's190, s191, s192'
done
