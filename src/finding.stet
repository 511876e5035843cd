// One line of an audit's report.

pub type Kind = gap | overlap | misaligned | moved | resized | changed

// `subject` is the Period or the level that it's about.
pub data Finding { kind: Kind, subject: Text, detail: Text }

pub Finding is Shown {
  fn text(self) -> Text { "{@kind.name}: {@subject}: {@detail}" }
}
