// Audits captures in which a Period is added to the past.
import ./audit { Audit }
import ./audit_runs { report }
import ./mpd
import ./samples { as_static, live, on_demand, period, timed_period, window_at }

test "a Period that takes an aired one's place is inserted, though that had left the window" {
  (o, a, p) =
    (timed_period("o", 0, "r=4"), timed_period("a", 10, "r=4"), timed_period("p", 20, "r=11"))
  expect report([
    live(o + a + timed_period("p", 20, "r=1"), window_at(24, 24)),
    live(p, window_at(44, 24)),
    on_demand(o + timed_period("x", 10, "r=4") + p),
  ]) == ["m3: inserted: period x: starting at 10s, and not in m1"]
}

test "a closing manifest may list Periods from before any window that the capture saw" {
  (n, o, p) =
    (timed_period("n", 0, "r=4"), timed_period("o", 10, "r=4"), timed_period("p", 20, "r=2"))
  expect report([live(p, window_at(26, 16)), on_demand(n + o + p)])
    == ["m2: inserted: period o: starting at 10s, and not in m1"]
}

test "a Period that's both early and between two known ones is inserted once" {
  (x, q) = (timed_period("x", 10, ""), timed_period("q", 30, ""))
  lines =
    report([on_demand(timed_period("p", 20, "") + q), on_demand(timed_period("p", 0, "") + x + q)])
  expect lines.filter(line => line.contains("inserted"))
    == ["m2: inserted: period x: starting at 10s, and not in m1"]
}

// The rest compares the audit with a model that looks through every earlier manifest, in whole
// seconds.
type Second = Int where 0 <= it <= 12
type Name = a | b | c

// Period n starts at 2n seconds, under one of three names.
data Capture { first: Second, names: [Name?; 3], is_live: Bool, window_start: Second? }

// The id and start of each Period.
fn Capture.periods(self) -> List<(Text, Int)> {
  var periods = List<(Text, Int)>()
  for offset, name in @names {
    start = 2 * (@first / 2 + offset)
    if name is some(given) { periods.push(("{given.name}{start}", start)) }
  }

  periods
}

fn Capture.xml(self) -> Text {
  periods = @periods().map(((id, start)) => period("", "id='{id}' start='PT{start}S'"))
  document = live(periods.join(""), @window_start.map(start => window_at(start + 9, 9)) else "")
  if @is_live { document } else { as_static(document) }
}

// Returns the position of the latest manifest that would have listed a Period from `start`.
fn witness(earlier: [Capture], start: Int) -> Int? {
  for index, capture in reverse earlier {
    first = capture.periods()[0].1
    has_been_live = earlier[..=index].any(each => each.is_live)
    reach = if has_been_live { min(first, capture.window_start else first) } else { 0 }
    if reach <= start and capture.periods().any(each => start < each.1) { return index }
  }

  none
}

test "a Period before the previous manifest's is inserted just when one should have listed it" (
  drawn: List<Capture>,
) {
  captures = drawn.filter(capture => not capture.periods().is_empty())
  var reader = mpd.Reader(), audit = Audit()
  for index, capture in captures {
    lines = audit.add("m{index}", reader.read_next(capture.xml())).map(found => "{found}")
    previous = captures.get(index - 1) else continue
    for (id, start) in capture.periods().filter(each => each.1 < previous.periods()[0].1) {
      is_new = not captures[..index].any(each => each.periods().has((id, start)))
      var expected = List<Text>()
      if is_new and witness(captures[..index], start) is some(latest) {
        expected.push("inserted: period {id}: starting at {start}s, and not in m{latest}")
      }

      expect lines.filter(line => line.starts_with("inserted: period {id}:")) == expected
    }
  }
}
