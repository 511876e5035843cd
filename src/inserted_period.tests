// Compares the audit with a model that looks through every earlier manifest, in whole seconds.
import ./audit { Audit }
import ./mpd
import ./samples { as_static, live, period, window_at }

type Second = Int where 0 <= it <= 12
type Name = a | b | c

// Period n starts at 2n seconds, under one of three names.
data Capture { first: Second, names: [Name?; 3], is_live: Bool, window_start: Second? }

// The id and start of each Period.
fn Capture.periods(self) -> List<(Text, Int)> {
  var periods = List<(Text, Int)>()
  for offset, name in @names {
    start = 2 * (@first / 2 + offset)
    if name is some(given) { periods.push(("{given.name}{start}", start)) }
  }

  periods
}

fn Capture.xml(self) -> Text {
  periods = @periods().map(((id, start)) => period("", "id='{id}' start='PT{start}S'"))
  document = live(periods.join(""), @window_start.map(start => window_at(start + 9, 9)) else "")
  if @is_live { document } else { as_static(document) }
}

// Returns the position of the latest manifest that would have listed a Period from `start`.
fn witness(earlier: [Capture], start: Int) -> Int? {
  for index, capture in reverse earlier {
    first = capture.periods()[0].1
    was_live = earlier[..=index].any(each => each.is_live)
    reach = if was_live { min(first, capture.window_start else first) } else { 0 }
    if reach <= start and capture.periods().any(each => start < each.1) { return index }
  }

  none
}

test "a Period before the previous manifest's is inserted just when one should have listed it" (
  drawn: List<Capture>,
) {
  captures = drawn.filter(capture => not capture.periods().is_empty())
  var audit = Audit()
  for index, capture in captures {
    lines = audit.add("m{index}", mpd.read(capture.xml())).map(found => "{found}")
    previous = captures.get(index - 1) else continue
    for (id, start) in capture.periods().filter(each => each.1 < previous.periods()[0].1) {
      is_new = not captures[..index].any(each => each.periods().has((id, start)))
      var expected = List<Text>()
      if is_new and witness(captures[..index], start) is some(latest) {
        expected.push("inserted: period {id}: starting at {start}s, and not in m{latest}")
      }

      expect lines.filter(line => line.starts_with("inserted: period {id}:")) == expected
    }
  }
}
