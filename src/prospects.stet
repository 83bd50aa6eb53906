// Tries the unknown circumstances one at a time, to see which explanations each would open.
import ./backward
import ./evidence { Evidence }
import ./logic { Fact, Theory }
import ./rulebook { Rulebook }
import ./search

// A circumstance, the first of the explanations that it opens, and how many it opens.
pub data Prospect { circumstance: Fact, first: List<Fact>, count: Size }

// `found` is what the search found within the limit. The result is in the order of the facts.
pub fn find(
  theory: Theory,
  evidence: Evidence,
  found: [List<Fact>],
  limit: Size,
) -> List<Prospect> {
  most = if found.first() is some(smallest) { smallest.size } else { limit }
  relevant = backward.all_causes(theory, evidence.seen)
  var prospects = List<Prospect>()
  for circumstance in evidence.unknown_circumstances(theory) {
    if not relevant.has(circumstance) { continue }
    opened = opened_by(theory, evidence, circumstance, most)
    if opened.first() is some(first) {
      prospects.push(Prospect { circumstance, first, count: opened.size })
    }
  }

  prospects
}

// A set that accounts for the signs without the circumstance has been found already.
fn opened_by(
  theory: Theory,
  evidence: Evidence,
  circumstance: Fact,
  most: Size,
) -> List<List<Fact>> {
  supposed = Evidence { ..evidence, known: evidence.known + [circumstance] }
  search.explain(theory, supposed, most).explanations.filter(assumed => {
    not evidence.is_explained_by(evidence.predict(theory, assumed).holds)
  })
}

// Returns the circumstance that opens the smallest explanation, of those that can be asked about.
pub fn best_to_ask(book: Rulebook, evidence: Evidence, prospects: [Prospect]) -> Fact? {
  askable = prospects.filter(prospect => {
    not book.is_hidden(prospect.circumstance) and not evidence.mentions(prospect.circumstance)
  })

  askable.min_by(
    prospect => (prospect.first.size, book.wording(prospect.circumstance) is none)
  )?.circumstance
}
