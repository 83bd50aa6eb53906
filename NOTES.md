# Notes

## Open questions about the spec
None.

## Rules that must always hold
1. Each explanation assumes only what I said it may, and has one course that accounts for all my signs
   together, with nothing that I confirmed absent and no things that can't occur together.
2. No assumption, or group of them, can be taken out of an explanation and leave a course that fits.
3. No explanation is kept from me in silence, or lost because a sign is absent that it needn't have given.
   All those within the size limit are listed, or counted as not shown if I used `--show`. If there's a
   larger one, I'm told that the limit cut the search short.
4. A sign that I didn't mention stays unknown. It's never taken to be present or absent.
5. The next question is one that I haven't answered, and no other that's left to ask leaves fewer
   explanations after its worse answer. I'm never told that nothing separates them while an answer to one
   of those could rule out some and not others. Its two answers never both keep every explanation, unless
   it's about a circumstance that opens one.
6. I'm never left with nothing to ask while one circumstance that I could ask about would open an
   explanation.
7. If I'm told that an answer keeps an explanation, or that a circumstance would open one, it's in the
   full report once I add that answer, or add that circumstance as known.
8. The explanations that I'm shown are the first ones of the full report, word for word, and no answer
   gives me the number of one that isn't printed.
9. Once I list my circumstances, no name in my rules becomes one by accident.
10. A misplaced "sometimes" or a number after `#` never changes what my rules or my case mean without
    my being told.
11. Which apostrophe I type never changes the explanations or the question.

## Other rules that a user would notice
### Rules, cases and options
- Files are UTF-8, and lines end with LF or CR LF. Any other line break between words is refused, even in
  a comment.
- Names ignore extra spaces, final periods and invisible characters such as a zero-width space. But a
  line of a file is refused if it has a control character outside its comment, and a mark that sets the
  direction of text, such as a left-to-right mark, counts as one.
- A name has the word "sometimes" if no letter touches it, so `sometimes-fatal` is refused too.
- An arrow such as `-->` or `<->` is refused. A name such as `BVD-` needs a space before the arrow.
- A name in a case or a mark that no rule or exclusion mentions is refused. So is a name under two
  headings of a case, and a case with nothing seen.
- A number that's too large for a signed 64-bit integer is refused, even after `--show`.
- Only the first mistake that's found is reported. In the rules, those to do with `circumstances:` lines
  come last: first a circumstance that's on none, and then a name that shouldn't be on one.

### Explanations
- A `seen` fact that may be assumed can explain itself, and then counts toward the limit.
- Explanations of the same size are in the order that the rules first mention their causes, and "May also
  give" is in the order that they first mention its names.
- A case that contradicts the rules by itself has no explanation, and the output says why. That, and
  what follows from the case by itself, go by ordinary rules alone. A sometimes rule counts like any other
  in deciding what's an effect or a circumstance, what bears on a sign, and whether a sign has a possible cause.
- An `unsure` circumstance is still unknown, so what it opens is shown. To add it as known, move it.

### The next question
- If the worse answers of two questions leave as many explanations, the one whose better answer leaves
  fewer wins. If every worse answer keeps them all, we ask the one whose other answer keeps nearest to
  half, but neither none nor all.
- If no fact that some fitting course has separates the explanations, we ask about something that
  conflicts with as near to half of them as we can. A yes goes under `seen` if it's an effect that can't be
  assumed, or else under `known`.
- Of equally good questions, one with an `ask` line wins, and then the one that's mentioned first.
