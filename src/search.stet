// Finds the sets of assumptions that explain the evidence, with none to spare.
//
// The search grows a set one assumption at a time. It runs the set forward, takes a sign that's
// still unexplained, and works backward to the assumptions that could help with it. Each of those
// is tried in turn, and then closed to the branches after it, so that no set is visited twice.
import ./backward
import ./evidence { Evidence }
import ./logic { Fact, Theory, holds_in, is_subset }

pub data Findings {
  // Each is a set of assumptions in rising order, and the smallest sets come first.
  explanations: List<List<Fact>> = [],
  // A set that might have grown into an explanation was dropped at the size limit.
  is_cut_short: Bool = false,
}

type Search { theory: read Theory, evidence: read Evidence, limit: Size, is_attainable: List<Bool> }

pub fn explain(theory: Theory, evidence: Evidence, limit: Size) -> Findings {
  claim every assumed in result.explanations {
    evidence.has_explanation(theory, assumed) and assumed.size <= limit
  }

  open = evidence.open_assumptions(theory)
  var is_open = List.filled(theory.fact_count(), false)
  for fact in open { is_open[fact] = true }
  is_attainable = evidence.predict(theory, open).holds

  var findings = Findings {}
  Search { theory, evidence, limit, is_attainable }.grow([], is_open, edit findings)
  findings.explanations.sort_by(assumed => (assumed.size, assumed[..]))
  findings
}

// Adds the explanations that consist of `assumed` and any facts that are still open.
fn Search.grow(self, assumed: [Fact], is_open: [Bool], edit findings: Findings) {
  proved require assumed.size <= @limit
  proved require every fact in assumed { holds_in(@theory.is_assumable, fact) }
  proved require every fact: Fact {
    if holds_in(is_open, fact) { holds_in(@theory.is_assumable, fact) }
  }

  proved require @is_sound(findings)
  claim @is_sound(findings)

  holds = @predict(assumed)

  // More assumptions only predict more, so they can't mend a conflict.
  if @evidence.conflict_with(@theory, holds) is not none { return }

  if @evidence.is_explained_by(holds) {
    if @needs_each(assumed) { findings.explanations.push(assumed.sorted()) }
    return
  }

  if assumed.size >= @limit {
    if not findings.is_cut_short and not @candidates(holds, is_open).is_empty() {
      findings.is_cut_short = true
    }

    return
  }

  var is_still_open = copy is_open
  for fact in @candidates(holds, is_open) {
    is_still_open[fact] = false
    @grow(assumed + [fact], is_still_open, edit findings)
  }
}

spec fn Search.is_sound(self, findings: Findings) -> Bool {
  every assumed in findings.explanations {
    @evidence.has_explanation(@theory, assumed) and assumed.size <= @limit
  }
}

fn Search.predict(self, assumed: [Fact]) -> List<Bool> { @evidence.predict(@theory, assumed).holds }

fn Search.needs_each(self, assumed: [Fact]) -> Bool {
  claim result == @evidence.needs_all_of(@theory, assumed)

  for fact in assumed {
    others = assumed.filter(other => other != fact)
    if @evidence.is_explained_by(@predict(others)) { return false }
  }

  true
}

// Returns the open assumptions that could help with the unexplained sign that has fewest of them.
fn Search.candidates(self, holds: [Bool], is_open: [Bool]) -> List<Fact> {
  claim every fact in result { holds_in(is_open, fact) }

  var fewest: List<Fact>? = none
  for sign in @evidence.seen {
    if holds[sign] { continue }
    links = backward.missing_links(@theory, holds, @is_attainable, sign)
    candidates = links.filter(fact => is_open[fact])
    if fewest is some(best) and best.size <= candidates.size { continue }
    fewest = candidates
  }

  fewest else panic("some sign is unexplained")
}
