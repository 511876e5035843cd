// One line of an audit's report.
import ./fraction { Fraction }

pub table Kind | is_problem: Bool {
  gap          | true
  overlap      | true
  misaligned   | true
  moved        | true
  resized      | true
  missing      | true
  inserted     | true
  changed      | true
  stall        | true
  unchecked    | true
  note         | false
}

// `subject` is the Period or the level that it's about. One with no `size` is never tolerated.
pub data Finding { kind: Kind, subject: Text, detail: Text, size: Fraction? = none }

pub Finding is Shown {
  fn text(self) -> Text { "{@kind.name}: {@subject}: {@detail}" }
}
