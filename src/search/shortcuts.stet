// Three ways to offer fewer candidates, and still leave out none that an explanation needs.
//
// They save time. Without them the search would find the same explanations, though other sets would
// reach the size limit, so it might differ on whether it was cut short.
// - `narrow_by_effect` leaves out causes that would only trade one sign for another.
// - `narrow_by_trial` finds a conflict early, if many sets would go on to meet it.
// - `narrow_to_partners` finishes a rule that the set has begun, before it begins another.
part of search

// A conflict has cost these courses a sign. Other causes could give it back, but often by effects
// that would only cost another. So this looks at each such effect before it offers their causes.
fn Search.narrow_by_effect(
  self,
  branch: Branch,
  assumed: [Fact],
  holds: [Bool],
  is_open: [Bool],
) -> List<Fact> {
  proved require branch.is_fullest(@courses.theory, @courses.evidence, assumed, holds)
  proved require @courses.evidence.allows(@courses.theory, assumed) and @may_try(assumed, is_open)
  proved require is_within(branch.may_give, @courses.root.may_give)
  claim @are_candidates(result, branch, assumed, is_open)
  claim result.is_empty() or all_hold_in(@is_attainable, @courses.evidence.seen)

  var rest = copy branch, found = List<Fact>()
  for link in @links_to_a_sign(branch, assumed, holds) {
    invariant every fact in found { @is_candidate(fact, assumed, is_open) }
    invariant found.is_empty() or all_hold_in(@is_attainable, @courses.evidence.seen)
    invariant every target: List<Fact>, course: List<Bool> {
      if @fits_below(target, course, assumed, is_open) and branch.has(@courses.theory, course) {
        rest.has(@courses.theory, course) or any fact in found { target.has(fact) }
      }
    }

    if @courses.is_harmless[link] or not rest.may_give[link] { continue }
    (given, withheld) = rest.split(link)
    if given.without_rivals(@courses.theory, @courses.evidence, assumed) is some(narrowed) {
      found.extend(@causes_of_a_sign(narrowed, assumed, is_open))
    }

    rest = withheld
  }

  found.extend(@causes_of_a_sign(rest, assumed, is_open))
  without_repeats(found)
}

// Returns the missing links of the first sign that doesn't hold.
fn Search.links_to_a_sign(self, branch: Branch, assumed: [Fact], holds: [Bool]) -> List<Fact> {
  proved require branch.is_fullest(@courses.theory, @courses.evidence, assumed, holds)
  proved require all_hold_in(@is_attainable, assumed)
    and is_within(branch.may_give, @courses.root.may_give)

  sign = @courses.evidence.seen.first_where(fact => not holds[fact])
    else panic("some sign is unexplained")
  backward.missing_links(
    @courses.theory,
    branch.may_give,
    holds,
    @is_attainable,
    [sign],
    branch.barred,
  )
}

// A sign is still missing, there's room for a deep search, and sometimes effects might conflict.
fn Search.is_worth_a_trial(self, assumed: [Fact], holds: [Bool]) -> Bool {
  @limit - assumed.size >= 3
    and not @courses.evidence.is_explained_by(holds)
    and @courses.root.may_give.has(true)
    and @courses.evidence.conflict_with(@courses.theory, @is_attainable) is not none
}

// A conflict that only shows once every sign is covered would be met again in each set that covers
// them. So this splits the courses now, on the conflict that a trial set meets. Each part may then
// have few candidates, or none.
fn Search.narrow_by_trial(
  self,
  branch: Branch,
  assumed: [Fact],
  is_open: [Bool],
  edit steps_left: Int,
) -> List<Fact> {
  proved require @courses.evidence.allows(@courses.theory, assumed) and @may_try(assumed, is_open)
  proved require is_within(branch.may_give, @courses.root.may_give)
  claim @are_candidates(result, branch, assumed, is_open)
  claim result.is_empty() or all_hold_in(@is_attainable, @courses.evidence.seen)

  theory = @courses.theory
  evidence = @courses.evidence
  fact = @trial(branch, assumed, is_open, edit steps_left)
    else return @causes_of_a_sign(branch, assumed, is_open)

  available = assumed + theory.facts().filter(other => is_open[other])
  across(branch.parts(theory, evidence, assumed, fact), part => {
    narrowed = part.limited_to(theory, evidence, available)
    if narrowed.settled(theory, evidence, assumed) is none { return List<Fact>() }
    @narrow_by_trial(narrowed, assumed, is_open, edit steps_left)
  })
}

// Adds assumptions until the signs are covered, and returns a fact in the conflict that they meet,
// if they do. It takes the causes furthest from a sign, since those have most to go wrong.
fn Search.trial(
  self,
  branch: Branch,
  assumed: [Fact],
  is_open: [Bool],
  edit steps_left: Int,
) -> Fact? {
  proved require @may_try(assumed, is_open) and is_within(branch.may_give, @courses.root.may_give)

  var set = copy assumed
  while steps_left > 0 {
    steps_left -= 1
    match branch.judge(@courses.theory, @courses.evidence, set) {
      :fits(_) | :conflicts => break
      :turns_on(fact) => return fact
      :falls_short(holds) => {
        links = @links_to_a_sign(branch, set, holds)
        set.push(try links.last_where(fact => is_open[fact] and not branch.barred[fact]))
      }
    }
  }

  none
}

// An assumption that no seen sign depends on is one to spare, unless others complete a rule that it
// has begun. Returns the open assumptions that could, or none if a sign may depend on it.
fn Search.narrow_to_partners(
  self,
  assumption: Fact,
  assumed: [Fact],
  holds: [Bool],
  is_open: [Bool],
) -> List<Fact>? {
  proved require @courses.evidence.is_prediction(
    @courses.theory, assumed, @courses.root.may_give, holds,
  )
  proved require @courses.evidence.allows(@courses.theory, assumed) and @may_try(assumed, is_open)
  proved require assumed.has(assumption)
  claim if result is some(facts) { @are_candidates(facts, @courses.root, assumed, is_open) }

  theory = @courses.theory
  evidence = @courses.evidence
  others = assumed.filter(other => other != assumption)
  holds_anyway = @courses.predict(others, @courses.is_harmless).holds
  if evidence.seen.any(sign => holds[sign] and not holds_anyway[sign]) { return none }

  gives = @courses.root.may_give
  wanted = backward.all_causes(theory, evidence.seen.filter(sign => not holds[sign]))
  partners = backward.missing_partners(theory, gives, holds, holds_anyway, @is_attainable, wanted)
  links = backward.missing_links(theory, gives, holds, @is_attainable, partners)
  prove is_subset(links, wanted.keys())
  prove every link in links {
    any sign in evidence.seen {
      not holds_in(holds, sign) and logic.leads_to(theory.rules, link, sign)
    }
  }

  prove every sign in evidence.seen {
    if holds_in(holds, sign) { holds_in(holds_anyway, sign) } else { wanted.keys().has(sign) }
  }

  prove every rule in theory.rules {
    if wanted.keys().has(rule.effect) and backward.is_begun(rule, holds, holds_anyway) {
      backward.needs_one_of(rule, gives, links)
    }
  }

  prove every target: List<Fact>, course: List<Bool> {
    if @fits_below(target, course, assumed, is_open) {
      any fact in evidence.known + target { links.has(fact) }
    }
  } by {
    prove evidence.needs_all_of(theory, target) and @courses.root.has(theory, course)
    fewer = target.filter(other => other != assumption)
    prove is_subset(others, fewer) and is_subset(fewer, target) and not is_subset(target, fewer)
    prove not evidence.can_fit(theory, fewer)
    prove holds_in(holds, assumption)
    prove every fact in target { fewer.has(fact) or holds_in(holds, fact) }
    fits_without_links(
      evidence,
      theory,
      @courses.is_harmless,
      gives,
      others,
      holds,
      holds_anyway,
      wanted.keys(),
      links,
      target,
      course,
      fewer,
    )
  }

  prove every fact: Fact {
    if evidence.predicts(theory, assumed, fact) { holds_in(holds, fact) }
  } by {
    more_follows(theory.rules, evidence.known + assumed, [], evidence.known + assumed, gives)
  }

  prove all_hold_in(holds, evidence.known + assumed)
  candidates = links.filter(fact => is_open[fact])
  prove every fact in candidates { @is_candidate(fact, assumed, is_open) }
  prove every target: List<Fact>, course: List<Bool> {
    if @fits_below(target, course, assumed, is_open) {
      any fact in candidates { target.has(fact) }
    }
  } by {
    prove every fact in target { assumed.has(fact) or holds_in(is_open, fact) }
    prove any fact in target { links.has(fact) }
  }

  candidates
}

// The target has only facts that already hold, beyond those in `fewer`. It can do without them, if
// it has none of the links that would complete a rule which they've begun.
proof fn fits_without_links(
  evidence: Evidence,
  theory: Theory,
  is_harmless: [Bool],
  gives: [Bool],
  others: [Fact],
  holds: [Bool],
  holds_anyway: [Bool],
  wanted: [Fact],
  links: [Fact],
  target: [Fact],
  course: [Bool],
  fewer: [Fact],
) {
  require evidence.are_harmless(theory, is_harmless)
  require evidence.fits(theory, target, course), logic.gives_only(theory.rules, course, gives)
  require is_subset(others, fewer), is_subset(fewer, target)
  require every fact in target { fewer.has(fact) or holds_in(holds, fact) }
  require evidence.is_prediction(theory, others, is_harmless, holds_anyway)
  require every sign in evidence.seen {
    if holds_in(holds, sign) { holds_in(holds_anyway, sign) } else { wanted.has(sign) }
  }

  require logic.has_its_causes(theory.rules, wanted),
    backward.is_cut_off(theory.rules, gives, [], links)
  require every rule in theory.rules {
    if wanted.has(rule.effect) and backward.is_begun(rule, holds, holds_anyway) {
      backward.needs_one_of(rule, gives, links)
    }
  }

  claim evidence.can_fit(theory, fewer) or any fact in evidence.known + target { links.has(fact) }

  known = evidence.known
  generous = union_of(course, is_harmless)
  harmless_change_fits(evidence, theory, is_harmless, target, course, fewer)
  backward.adds_nothing_wanted(
    theory,
    course,
    generous,
    holds,
    holds_anyway,
    wanted,
    links,
    known + target,
    known + fewer,
  )
}
