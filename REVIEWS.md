# Reviews

## 2027-01-08, at 0afd9be
One bug, which is a slow case. No wrong answer and no crash was found.

### What was tried
- About 215,000 small random cases, against a newly written model that tries every set and every course.
  They had cycles, sometimes rules, exclusions, circumstances, limits from 0 to 6, and `--show`. The
  explanations, their rules and predictions, what circumstances open, and the answers' numbers all agreed.
- Odd values of `--show` and `--limit`, odd names, arrows and comments, and the sample rules cut at every
  byte and damaged in 10,000 other ways.
- Files joined to themselves, a link, pipes, the report fed back in as a case, and a full disk.
- 600 random rule files with 30 or 150 causes, and three or five signs, for speed. All but seven took under 10 s.

### Bug: three signs against 150 causes can take minutes to find nothing
Here each cause has 40 sometimes signs, and there's one exclusion and 20 unknown circumstances.

    awk 'BEGIN {
      for (c = 0; c < 150; c++) {
        printf "may assume: c%d\nsometimes: c%d -> s%d", c, c, c
        for (k = 1; k < 40; k++) printf ", s%d", (c + 7 * k) % 200
        print ""
      }
      for (s = 0; s < 8; s++) printf "s%d -> fever\ns%d -> chill\n", s, s + 10
      for (w = 0; w < 20; w++) printf "s%d and w%d -> fever\n", w + 20, w
      print "never together: fever, chill"
      print "s50 and fever -> panting\ns51 and fever -> panting"
      print "s52 and chill -> shivering\ns53 and chill -> shivering"
    }' > tmp/slow.rules
    tmp/main explain tmp/slow.rules --seen "panting, shivering, s100" --show 3

**The right answer** is that there's no explanation, within seconds. Panting needs fever, shivering needs
chill, and those can't occur together. The ticket in 2fd4885 says that "a case of three signs, against 150
causes with up to forty such signs each, mustn't keep me waiting on the phone", and README.md gives 1 to 3 s
for that size with exclusions.

**The program** took nearly 3 minutes to find none, at the default limit, and then suggested `--limit 4`.
Without the `never together` line, it finds over 5,000 explanations in 0.4 s. Two of the random files were
slow in finding nothing too: one took 58 s, and the other, which had no circumstances, 41 s.

### For the owner to decide
README.md or NOTES.md allows each of these, but each could mislead you on a call. A `/` separates lines of rules.

1. **"Nothing that's left to ask" leaves out a circumstance that has no `ask` line.** Take
   `may assume: lead, algae / lead -> fits, deaths / algae -> fits, deaths / never together: algae, well water`
   with `--seen fits`. The report says "Nothing that's left to ask separates these", though well water would
   rule out algae. It lists well water as unknown, and doesn't say what it would do. Should it say, or ask?
2. **A yes can remove an explanation that it isn't said to rule out.** Take
   `may assume: lead, algae / lead -> fits / algae -> fits / frost -> ice / never together: algae, ice`
   with `--seen fits`. It says "Yes (seen: ice) rules out explanation 2". Add that, and lead goes too: there's
   "no explanation" until frost is known, or ice is moved to `known`. Should it suggest `known: ice` at first?
3. **An explanation that needs two unknown circumstances ends the call.** Take
   `may assume: sulfate / sulfate and heat and drought -> fits` with `--seen fits`. The report lists heat and
   drought, says "The search was complete: these rules give no other", never names sulfate, and asks nothing.
4. **A curly apostrophe makes another name.** Take `may assume: lead / lead -> fits, won’t eat / cold -> won't eat /
   circumstances: cold` with `--seen fits --absent "won't eat"`. It offers lead, which "also predicts" won’t eat.
   You've accepted that a misspelled effect isn't caught, but an editor can make this slip for you. Should
   the two apostrophes match?
5. **With `--show`, the question may not separate the explanations that are shown.** Take
   `may assume: a, b, c, d / a -> fits, scours, fever / b -> fits, scours / c -> fits / d -> fits` with
   `--seen fits --show 2`. It asks about scours, which both 1 and 2 predict. Fever would tell them apart.
