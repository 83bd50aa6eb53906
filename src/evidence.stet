// What the ranch has reported, and how a prediction is judged against it.
import ./forward { Prediction }
import ./logic { Fact, Theory }

// A fact that's in none of these lists is unknown.
pub data Evidence {
  seen: List<Fact> = [],    // Present, and to be explained.
  absent: List<Fact> = [],  // Confirmed absent.
  known: List<Fact> = [],   // Present, and needs no explanation.
  unsure: List<Fact> = [],  // Asked about, and still unknown.
}

pub type Conflict = predicts_absent(Fact) | together(facts: List<Fact>, line: Int)

pub fn Evidence.is_present(self, fact: Fact) -> Bool { @seen.has(fact) or @known.has(fact) }

pub fn Evidence.mentions(self, fact: Fact) -> Bool {
  @seen.has(fact) or @absent.has(fact) or @known.has(fact) or @unsure.has(fact)
}

// Runs these assumptions forward, along with what's known.
pub fn Evidence.predict(self, theory: Theory, assumed: [Fact]) -> Prediction {
  forward.predict(theory, @known + assumed)
}

pub fn Evidence.is_explained_by(self, holds: [Bool]) -> Bool { @seen.all(sign => holds[sign]) }

pub fn Evidence.conflict_with(self, theory: Theory, holds: [Bool]) -> Conflict? {
  for sign in @absent {
    if holds[sign] { return :predicts_absent(sign) }
  }

  for exclusion in theory.exclusions {
    if exclusion.facts.count(fact => holds[fact]) > exclusion.most {
      return :together(exclusion.facts.filter(fact => holds[fact]), exclusion.line)
    }
  }

  none
}

// Says why no explanation, of any size, can include these assumptions. The seen signs are taken as
// given here, since every explanation has to predict them.
pub fn Evidence.objection_to(self, theory: Theory, assumed: [Fact]) -> Conflict? {
  @conflict_with(theory, @predict(theory, @seen + assumed).holds)
}

// Returns the facts that may be assumed, and that meet no objection by themselves.
pub fn Evidence.open_assumptions(self, theory: Theory) -> List<Fact> {
  theory.facts().filter(fact => theory.is_assumable[fact] and @objection_to(theory, [fact]) is none)
}
