# Notes

## Open questions about the spec
- **Does everything on the phone need explaining?** The description covers pasture and water as well
  as the herd. We tell signs (`seen`), which need a cause, from circumstances (`known`), which don't.
- **What does it mean that three things "can't occur together"?** It could forbid all three at once,
  or any two. `never together` forbids only all of them, since that reading hides no explanation.
  `at most one of` says the other.
- **Is "as little as possible" the fewest assumptions, or none to spare?** We list every set with
  none to spare, smallest first, so one rare cause doesn't hide two common ones.
- **What can be observed?** The spec has no mark for it. We take it to be whatever a rule causes and
  may not be assumed, and let the rules correct that with `hidden` and `ask`.
- **Should every name be declared?** A misspelled name in a rule or an exclusion is a new fact, and so
  is "Johne's" with another apostrophe. After `laed -> bellowing`, absent bellowing doesn't rule out
  lead, and only `names` shows why. Declaring names would catch that, at the cost of more writing.
- **Should the next question look for new explanations?** It only tests those that were found. An
  unknown circumstance that would give another, as heat would for panting, is listed but not asked.
- **Should a circumstance be asked about with no `ask` line?** It isn't. So one that could only rule
  an explanation out, by leading to an absent sign, isn't mentioned until it has such a line.
- **Must "cut short" mean that there is a larger explanation?** It only means that there may be, since
  finding out can take as long as a search with no limit.
- **Should a long search give up?** Only `--limit` bounds it. Eight signs with 15 unrelated causes
  each take a minute to find nothing at a limit of 7, and have 2.6 billion explanations at 8. A cap
  on time or on their number would bend rule 4.

## Rules that must always hold
1. Each explanation accounts for every sign that I reported, and assumes only what I said it may.
2. No explanation predicts something that I confirmed absent, or things that can't occur together.
3. No assumption can be taken out of an explanation without breaking it.
4. No explanation is kept from me in silence. All those within the size limit are listed, and if
   there's a larger one, I'm told that the limit cut the search short.
5. A sign that I didn't mention stays unknown. It's never taken to be present or absent.
6. The next question is one that I haven't answered, and no other splits the explanations more evenly.
   I'm never told that nothing separates them while an answer could rule out some and not others.

## Other rules that a user would notice
- "Cut short" means that a set which might have grown into an explanation was dropped. A higher
  limit may still find nothing new.
- Explanations of the same size are in the order that the rules first mention their causes. That's
  not an order of likelihood.
- Of equally good questions, one with an `ask` line wins, and then the one that's mentioned first.
- If no prediction separates the explanations, we ask about something that conflicts with as near to
  half of them as we can. A yes goes under `seen` if it's an effect that can't be assumed, or else
  under `known`.
- If no question separates them, or there's only one, we suggest what they all predict, or else what
  they all conflict with. What follows from the case by itself is only asked as a last resort.
- A `seen` fact that may be assumed can explain itself, and then counts toward the limit.
- A fact that's neither caused nor assumable only holds if it's `known`. While it's unknown, the
  output names it if it bears on the seen signs.
- A name in a case or a mark that no rule or exclusion mentions is refused. So is a name under two
  headings of a case, and a case with nothing seen.
- A case that contradicts the rules by itself has no explanation, and the output says why.
- Names ignore extra spaces, invisible characters and final periods, and are printed as the rules
  first spell them.
- Files are UTF-8, and only the first mistake that's found is reported.
- Lines end with LF or CR LF. Any other line break between words is refused, even in a comment.
- An arrow such as `-->` or `<->` is refused. A name such as `BVD-` needs a space before the arrow.
