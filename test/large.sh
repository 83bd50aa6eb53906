#!/bin/sh
# Runs the built program on rules that are far wider and deeper than anyone would write by hand.
set -eu

# Four signs with 15 causes each have 15^4 explanations.
awk 'BEGIN {
  for (s = 0; s < 4; s++) for (c = 0; c < 15; c++) {
    printf "may assume: cause %d-%d\ncause %d-%d -> sign %d, clue %d\n", s, c, s, c, s, c
  }
}' > wide
signs='sign 0, sign 1, sign 2, sign 3'
"$PROGRAM" explain wide --seen "$signs" --limit 4 > out
grep -q '^Found 50,625 explanations. The search was complete' out
[ "$(grep -c '^[0-9]*\. Assume' out)" = 50625 ]

code=0
"$PROGRAM" explain wide --seen "$signs" --limit 3 > out || code=$?
[ "$code" = 1 ]
grep -q '^The size limit cut the search short' out

# One chain of 200,000 rules, written last to first, and closed into a cycle.
awk 'BEGIN {
  print "may assume: step 0"
  print "step 200000 -> step 0"
  for (i = 200000; i > 0; i--) printf "step %d -> step %d\n", i - 1, i
}' > deep
"$PROGRAM" explain deep --seen 'step 200000' --limit 9223372036 > out
grep -q '^1. Assume step 0$' out
[ "$(grep -c '^   line' out)" = 200000 ]
[ "$("$PROGRAM" names deep | grep -c step)" = 200001 ]

# One explanation of 300 assumptions.
awk 'BEGIN { for (i = 0; i < 300; i++) printf "may assume: c%d\nc%d -> s%d\n", i, i, i }' > many
awk 'BEGIN { for (i = 0; i < 300; i++) printf "seen: s%d\n", i }' |
  "$PROGRAM" explain many - --limit 300 > out
grep -q '^Found 1 explanation. The search was complete' out

# 200 causes that each give the sign only with one of two others. No mix of halves may be tried.
awk 'BEGIN {
  print "may assume: heavy dose, young stock"
  for (i = 0; i < 200; i++) printf "may assume: toxin %d\ntoxin %d and heavy dose -> deaths\n", i, i
  for (i = 0; i < 200; i++) printf "toxin %d and young stock -> deaths\n", i
}' > joint
"$PROGRAM" explain joint --seen deaths --limit 100 > out
grep -q '^Found 400 explanations. The search was complete' out

# 2,000 circumstances that each open one explanation.
awk 'BEGIN { for (i = 0; i < 2000; i++) printf "may assume: c%d\nc%d and w%d -> s\n", i, i, i }' > open
code=0
"$PROGRAM" explain open --seen s > out || code=$?
[ "$code" = 1 ]
[ "$(grep -c '^   If true, explained by: c[0-9]*$' out)" = 2000 ]
grep -q '^Next question: Is there any sign of w0?' out

# One circumstance opens 15^3 explanations. 20,000 that have no bearing mustn't each cost a search.
awk 'BEGIN {
  print "heat -> sign 0"
  for (i = 0; i < 20000; i++) printf "weather %d -> mud\n", i
}' >> wide
"$PROGRAM" explain wide --seen "$signs" --limit 4 > out
grep -q '^Found 50,625 explanations. The search was complete' out
grep -q 'explained by: cause 1-0 and cause 2-0 and cause 3-0 (first of 3375)$' out

# 150 causes with 40 sometimes signs each. Each seen sign has 50 of them, and some others conflict.
awk 'BEGIN {
  for (c = 0; c < 150; c++) {
    printf "may assume: cause %d\nsometimes: cause %d -> sign %d", c, c, c % 3
    for (s = 0; s < 39; s++) printf ", s%d", (c * 7 + s) % 200
    print ""
  }
  for (s = 0; s < 200; s += 20) printf "never together: s%d, s%d\n", s, s + 1
}' > often
signs='sign 0, sign 1, sign 2'
"$PROGRAM" explain often --seen "$signs" --absent s5 > out
grep -q '^Found 125,000 explanations. The search was complete' out
[ "$(grep -c '^   May also give: ' out)" = 125000 ]

# With --show, that report begins the same way, and is short enough to read.
"$PROGRAM" explain often --seen "$signs" --absent s5 --show 3 > short
[ "$(sed '/^Not shown: /,$d' short)" = "$(sed '/^4\. Assume/,$d' out)" ]
grep -qx 'Not shown: 124997 more. To see them, use --show 125000.' short
grep -q '^Found 125,000 explanations. The search was complete' short
[ "$(wc -l < short)" -lt 60 ]

# Every cause could give all three signs, but two come by ways that exclude each other. No mix of
# those causes may be tried.
awk 'BEGIN {
  print "may assume: dust\ndust -> sign 1"
  for (c = 0; c < 150; c++) {
    printf "may assume: cause %d\nsometimes: cause %d -> sign 2", c, c
    for (w = 0; w < 39; w++) printf ", way %d", (c + w) % 80
    print ""
  }
  for (w = 0; w < 80; w++) printf "way %d -> sign %d\n", w, w % 2
  printf "at most one of: way 0"
  for (w = 1; w < 80; w++) printf ", way %d", w
  print ""
}' > rivals
"$PROGRAM" explain rivals --seen "$signs" > out
grep -q '^Found 150 explanations. The search was complete' out

# A chain of 2,000 sometimes rules, and then 40 forks that have 2^40 fitting courses.
awk 'BEGIN {
  print "may assume: step 0"
  for (i = 0; i < 2000; i++) printf "sometimes: step %d -> step %d\n", i, i + 1
  for (; i < 2040; i++) {
    printf "sometimes: step %d -> a%d, b%d\nnever together: a%d, b%d\n", i, i, i, i, i
    printf "a%d -> step %d\nb%d -> step %d\n", i, i + 1, i, i + 1
  }
}' > forks
"$PROGRAM" explain forks --seen 'step 2040' > out
grep -q '^Found 1 explanation. The search was complete' out
[ "$(grep -c '(sometimes)' out)" = 2040 ]
