// One line of an audit's report.
import ./fraction { Fraction }

pub table Kind | is_problem: Bool {
  gap          | true
  overlap      | true
  misaligned   | true
  moved        | true
  resized      | true
  missing      | true
  inserted     | true
  changed      | true
  stall        | true
  unchecked    | true
  note         | false
}

// A stretch of time with nothing to play. Its ends are in lowest terms, so `==` knows it again at
// any clock rate.
pub type Hole { from: Fraction, to: Fraction }

pub fn Hole.new(from: Fraction, to: Fraction) -> Hole {
  Hole { from: from.in_lowest_terms(), to: to.in_lowest_terms() }
}

pub data Finding {
  kind: Kind,
  subject: Text,  // the Period or the level that it's about
  detail: Text,
  size: Fraction? = none,  // One with no size is never tolerated.
  hole: Hole? = none,      // the time that a gap or an outage's note is about
}

pub Finding is Shown {
  fn text(self) -> Text { "{@kind.name}: {@subject}: {@detail}" }
}
