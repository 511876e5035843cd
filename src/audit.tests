import ./mpd
import ./samples { by_time, level, live, on_demand, period }

// Audits the documents as m1, m2 and so on.
fn report(documents: [Text]) -> List<Text> {
  var audit = Audit(), lines = List<Text>()
  for index, document in documents {
    name = "m{index + 1}"
    for finding in audit.add(name, mpd.read(document)) { lines.push("{name}: {finding}") }
  }

  lines
}

test "a gap is reported once, however many refreshes it stays for" {
  documents =
    ["d=2", "d=2, t=3 d=2", "d=2, t=3 d=2 r=1"].map(entries => live(period(level("a", entries))))
  expect report(documents) == ["m2: gap: period p, video a: nothing for 1s, from 2s to 3s"]
}

test "the static manifest that ends a live stream needn't bring back its front" {
  periods = period(level("a", "t=4 d=2"))
  expect report([live(periods), on_demand(periods)]) == []
  expect report([on_demand(periods)])
    == ["m1: gap: period p, video a: nothing for 4s, from 0s to 4s"]
}

test "a pause in the capture is noted, and isn't a problem" {
  var audit = Audit()
  _ = audit.add("m1", mpd.read(live(period(level("a", "d=2", by_time)))))
  findings = audit.add("m2", mpd.read(live(period(level("a", "t=8 d=2", by_time)))))
  expect findings.map(found => found.kind) == [:note] and audit.problems == 0
}
