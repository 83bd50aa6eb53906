# Notes

## Open questions about the spec
None.

## Rules that must always hold
1. Each explanation assumes only what I said it may, and has one course that accounts for all my signs
   together, with nothing that I confirmed absent and no things that can't occur together.
2. No explanation is lost because a sign is absent that it needn't have given.
3. No assumption, or group of them, can be taken out of an explanation and leave a course that fits.
4. No explanation is kept from me in silence. All those within the size limit are listed, or counted
   as not shown if I used `--show`. If there's a larger one, I'm told that the limit cut the search short.
5. A sign that I didn't mention stays unknown. It's never taken to be present or absent.
6. The next question is one that I haven't answered, and no other leaves fewer explanations after its
   worse answer. I'm never told that nothing separates them while an answer could rule out some and
   not others.
7. What I'm told a circumstance would explain is listed as an explanation once I add it as known.
8. I'm never left with nothing to ask while one circumstance that I could ask about would open an
   explanation.
9. Once I list my circumstances, no name in my rules becomes one by accident.
10. If I'm told that an answer keeps an explanation, it's still listed once I add that answer.
11. I'm never asked about a fact if both answers would keep every explanation, unless it's a
    circumstance that opens one.
12. The explanations that I'm shown are the first ones of the full report, word for word.
13. No answer gives me the number of an explanation that isn't printed.
14. A misplaced "sometimes" or a number after `#` never changes what my rules or my case mean without
    my being told.
15. Which apostrophe I type never changes the explanations or the question.

## Other rules that a user would notice
- Only `--limit` bounds a search. There's no cap on its time, or on the number of explanations.
- `--show` only shortens what's printed. The summary, the circumstances and the choice of question go
  by every explanation that was found, and "listed" in rules 7 and 10 means in the full report.
- An answer whose explanations aren't printed "keeps none of those shown (and 5 not shown)", and
  likewise for "rules out".
- A number that's too large for a signed 64-bit integer is refused, even after `--show`.
- "Cut short" means that a set which might have grown into an explanation was dropped. A higher
  limit may still find nothing new.
- Explanations of the same size are in the order that the rules first mention their causes. That's
  not an order of likelihood.
- "Ruled out", "The case contradicts the rules" and "what follows from the case by itself" go by
  ordinary rules alone. A sometimes rule counts like any other in deciding what's an effect or a
  circumstance, what bears on a sign, and whether a sign has a possible cause.
- A fact rules out an explanation if no course fits once it's known.
- The rules under an explanation come from one fitting course, and use no sometimes effect that they
  could do without. "May also give" is in the order that the rules first mention its names.
- Of the facts that some fitting course has, we ask the one that leaves fewest explanations after its
  worse answer, and then after its better one. If every worse answer keeps them all, we ask the one
  whose other answer keeps nearest to half, but neither none nor all.
- Of equally good questions, one with an `ask` line wins, and then the one that's mentioned first.
- If no such fact separates the explanations, we ask about something that conflicts with as near to
  half of them as we can. A yes goes under `seen` if it's an effect that can't be assumed, or else
  under `known`.
- If no question separates them, or there's only one, we suggest what they all predict, or else what
  they all conflict with. What follows from the case by itself is only asked as a last resort.
- A `seen` fact that may be assumed can explain itself, and then counts toward the limit.
- A fact that's neither caused nor assumable only holds if it's `known`. While it's unknown, the
  output names it if it bears on the seen signs. It also does if knowing it would rule out an
  explanation that was found, unless the case itself would then contradict the rules.
- A circumstance with no `ask` line is only asked about for what it opens, never for what it would
  rule out. So it takes that line to make it one of the questions that rule 6 compares.
- An `unsure` circumstance is still unknown, so what it opens is shown. To add it as known, move it.
- Of the mistakes to do with `circumstances:` lines, a circumstance that's on none is reported before
  a name that shouldn't be on one. Any other mistake in the rules comes before both.
- A name in a case or a mark that no rule or exclusion mentions is refused. So is a name under two
  headings of a case, and a case with nothing seen.
- A case that contradicts the rules by itself has no explanation, and the output says why.
- Names ignore extra spaces, final periods and invisible characters such as a zero-width space. But a
  line of a file is refused if it has a control character outside its comment, and a mark that sets the
  direction of text, such as a left-to-right mark, counts as one.
- A name has the word "sometimes" if no letter touches it, so `sometimes-fatal` is refused too.
- Files are UTF-8, and only the first mistake that's found is reported.
- Lines end with LF or CR LF. Any other line break between words is refused, even in a comment.
- An arrow such as `-->` or `<->` is refused. A name such as `BVD-` needs a space before the arrow.
