# Reviews
Both slow cases below, and questions 4 and 9, have since been fixed. The owner wants no change for the
other questions.

## 2027-01-08, at 0afd9be
One bug, which is a slow case. No wrong answer and no crash was found.

### What was tried
- About 215,000 small random cases, against a newly written model that tries every set and every course.
  They had cycles, sometimes rules, exclusions, circumstances, limits from 0 to 6, and `--show`. The
  explanations, their rules and predictions, what circumstances open, and the answers' numbers all agreed.
- Odd values of `--show` and `--limit`, odd names, arrows and comments, and the sample rules cut at every
  byte and damaged in 10,000 other ways.
- Files joined to themselves, a link, pipes, the report fed back in as a case, and a full disk.
- 600 random rule files with 30 or 150 causes, and three or five signs, for speed. All but seven took under 10 s.

### Bug: three signs against 150 causes can take minutes to find nothing
Here each cause has 40 sometimes signs, and there's one exclusion and 20 unknown circumstances.

    awk 'BEGIN {
      for (c = 0; c < 150; c++) {
        printf "may assume: c%d\nsometimes: c%d -> s%d", c, c, c
        for (k = 1; k < 40; k++) printf ", s%d", (c + 7 * k) % 200
        print ""
      }
      for (s = 0; s < 8; s++) printf "s%d -> fever\ns%d -> chill\n", s, s + 10
      for (w = 0; w < 20; w++) printf "s%d and w%d -> fever\n", w + 20, w
      print "never together: fever, chill"
      print "s50 and fever -> panting\ns51 and fever -> panting"
      print "s52 and chill -> shivering\ns53 and chill -> shivering"
    }' > tmp/slow.rules
    tmp/main explain tmp/slow.rules --seen "panting, shivering, s100" --show 3

**The right answer** is that there's no explanation, within seconds. Panting needs fever, shivering needs
chill, and those can't occur together. The ticket in 2fd4885 says that "a case of three signs, against 150
causes with up to forty such signs each, mustn't keep me waiting on the phone", and README.md gives 1 to 3 s
for that size with exclusions.

**The program** took nearly 3 minutes to find none, at the default limit, and then suggested `--limit 4`.
Without the `never together` line, it finds over 5,000 explanations in 0.4 s. Two of the random files were
slow in finding nothing too: one took 58 s, and the other, which had no circumstances, 41 s.

### For the owner to decide
README.md or NOTES.md allows each of these, but each could mislead you on a call. A `/` separates lines of rules.

1. **"Nothing that's left to ask" leaves out a circumstance that has no `ask` line.** Take
   `may assume: lead, algae / lead -> fits, deaths / algae -> fits, deaths / never together: algae, well water`
   with `--seen fits`. The report says "Nothing that's left to ask separates these", though well water would
   rule out algae. It lists well water as unknown, and doesn't say what it would do. Should it say, or ask?
2. **A yes can remove an explanation that it isn't said to rule out.** Take
   `may assume: lead, algae / lead -> fits / algae -> fits / frost -> ice / never together: algae, ice`
   with `--seen fits`. It says "Yes (seen: ice) rules out explanation 2". Add that, and lead goes too: there's
   "no explanation" until frost is known, or ice is moved to `known`. Should it suggest `known: ice` at first?
3. **An explanation that needs two unknown circumstances ends the call.** Take
   `may assume: sulfate / sulfate and heat and drought -> fits` with `--seen fits`. The report lists heat and
   drought, says "The search was complete: these rules give no other", never names sulfate, and asks nothing.
4. **A curly apostrophe makes another name.** Take `may assume: lead / lead -> fits, won’t eat / cold -> won't eat /
   circumstances: cold` with `--seen fits --absent "won't eat"`. It offers lead, which "also predicts" won’t eat.
   You've accepted that a misspelled effect isn't caught, but an editor can make this slip for you. Should
   the two apostrophes match?
5. **With `--show`, the question may not separate the explanations that are shown.** Take
   `may assume: a, b, c, d / a -> fits, scours, fever / b -> fits, scours / c -> fits / d -> fits` with
   `--seen fits --show 2`. It asks about scours, which both 1 and 2 predict. Fever would tell them apart.

## 2027-01-08, a second look, at 068b10b
The code is the same as above. One more bug, which is another slow case. No wrong answer and no crash was found.

### What was tried
- About 79,000 small random calls (129,000 runs), in which each next question was answered and the case run
  again. A new model checked what the first review doesn't list: which question is asked and its ties, "No next
  question", "Nothing that's left to ask", what's ruled out and why, why nothing was found, which circumstances
  are listed, and that a search that's called complete is. All agreed.
- A case that pauses for over five minutes, on standard input and in a named pipe, and a reader that waits as
  long. Also non-blocking and closed streams, Ctrl-C while reading and while searching, folders, swapped files,
  and options with no value. Nothing was lost in silence.
- Accents typed in two ways, very long Japanese names, direction marks, `#` in a name, and other arrows.
- 122 rule files with 150 causes, for speed: many absent signs, ten seen signs, large exclusions, hidden signs,
  40 circumstances, and rules between the signs. Only files with 200 rules that each join two signs were slow.

### Bug: three signs against 150 causes can take over 19 minutes, with nothing that conflicts
Each cause has up to 40 sometimes signs, and 200 ordinary rules each give a sign from two others. Unlike the
first review's case, there's no exclusion, circumstance or absent sign, and there are explanations to find.

    awk -v X=1 'function s() { X = X * 16807 % 2147483647; return "s" X % 200 }
    BEGIN {
      for (c = 0; c < 150; c++) {
        printf "may assume: c%d\nsometimes: c%d -> %s", c, c, s()
        for (k = 1; k < 40; k++) printf ", %s", s()
        print ""
      }
      for (k = 0; k < 200; k++) { a = s(); b = s(); print a " and " b " -> " s() }
    }' > tmp/web.rules
    tmp/main explain tmp/web.rules --seen "s0, s1, s2" --show 3

**The right answer** is the first three of 73,106 explanations, within seconds. The ticket in 2fd4885 says that
this size "mustn't keep me waiting on the phone", and README.md gives 3 s with "a web of rules between the
signs". A Python script that tries every set of up to three causes counts them in 22 s. With `sometimes: `
taken off every line, the program itself finds as many in 4 s.

**The program** had printed nothing when it was stopped after 19 minutes, at the default limit. So it was with
`X=2`. With `X=3` it took 6 minutes, and with `X=4` 20 s, and both counts were right. With only 100 of the
joining rules, or with `--limit 2`, each of the four takes about a second or less.

### For the owner to decide
These go on from the five above. A `/` separates lines of rules.

6. **The limit can hide what a circumstance opens, and the report doesn't say so.** Take
   `may assume: a, b, c, d / a -> fits / b -> scours / c -> fever / d and heat -> deaths` with all four signs
   seen. It lists heat with no "If true" line, says "The search was complete", and asks nothing. With `--limit 4`
   it gives the explanation and asks about heat, but nothing tells you to try that. Should it?
7. **Two circumstances that cause each other are never mentioned.** Take `may assume: sulfate /
   sulfate and heat -> fits / sometimes: heat -> drought / sometimes: drought -> heat` with `--seen fits`. Both
   now count as effects, though nothing can start them. There's "no explanation", with no word of heat or
   sulfate, and no question. A `circumstances:` line doesn't catch it. Should they count as circumstances?
8. **A cause can drop out with no reason given.** Take `may assume: lead, pinkeye / pinkeye -> blindness /
   sometimes: lead -> brain damage / brain damage -> blindness, staggering` with `--seen blindness --absent
   staggering`. Lead is rightly gone, but the report never names it, so you can't see that it hangs on that one
   answer. You asked that "Ruled out" go by ordinary rules, but also expect most signs to be sometimes signs.
9. **A number sign can cut a rule short.** Take `may assume: lead / lead -> fits, lame in pen # 3, scours /
   cold -> scours` with `--seen fits --absent scours`. It offers lead, since the rest of that line is a comment.
   Likewise `ask lead: Is tank # 2 painted?` asks "Is tank". Should ` # ` before a digit be refused?
10. **A second arrow of another kind becomes part of a name.** With `lead -> fits, brain damage → blindness`,
    or with `=>`, lead predicts one thing called "brain damage → blindness", so absent blindness doesn't rule it
    out. A second `->` is refused, and an editor can make `→` for you. Should these be refused too?
