import ./audit_runs { as_lines, findings_in }
import ./samples {
  adaptation_set, by_number, by_time, level, live, on_demand, period, period_of_sets, window_at,
}

// Returns the lines that this tolerance leaves in a report, and how many it leaves out.
fn sifted(limit: Str, documents: [Text]) -> (List<Text>, Int) {
  var tolerance = Tolerance(Fraction.parse(limit) else panic("it's a number"))
  lines = as_lines(findings_in(documents).map(findings => tolerance.sift(findings)))
  (lines, tolerance.tolerated)
}

// A level that counts in milliseconds.
fn in_ms(entries: Str, template: Str = by_number, id: Str = "v") -> Text {
  level(id, entries, "{template} timescale='1000'")
}

test "a gap or an overlap is tolerated up to the limit, and printed if it's one tick larger" {
  entries = "t=0 d=20000000, t=20100000 d=19900000, t=40100001 d=19899999, "
    + "t=59900000 d=20100000, t=79899999 d=20100001"
  document = live(period(level("v", entries, "{by_number} timescale='10000000'")))
  (lines, tolerated) = sifted("1/100", [document])
  expect tolerated == 2
  expect lines == [
    "m1: gap: period p, video v: nothing for 0.0100001s, from 4s to 4.0100001s",
    "m1: overlap: period p, video v: goes back 0.0100001s, from 8s to 7.9899999s",
  ]
}

test "a gap is counted once, though a refresh writes it at another clock rate" {
  documents = [
    live(period(in_ms("d=1995, t=2000 d=2000"))),
    live(period(level("v", "d=399, t=400 d=400", "{by_number} timescale='200'"))),
  ]

  expect sifted("0.005", documents) == ([], 1)
  expect sifted("0", documents)
    == (["m1: gap: period p, video v: nothing for 0.005s, from 1.995s to 2s"], 0)
}

test "a gap between two manifests is tolerated, but a note isn't" {
  documents = [(0, 4), (4005, 9), (8010, 60)].map(((start, edge)) => {
    live(period(in_ms("t={start} d=2000 r=1", by_time)), window_at(edge, 30))
  })

  expect sifted("0.01", documents)
    == (["m3: note: period p, video v: no manifest shows 8.005s to 8.01s"], 1)
}

test "a gap or an overlap has its size wherever it's found" {
  p = period(in_ms("d=2000"), "id='p' duration='PT2S'")
  q = ["1.995", "2.005"].map(start => period(in_ms("d=2000"), "id='q' start='PT{start}S'"))
  captures: List<List<Text>> = [
    [on_demand(period(in_ms("t=5 d=2000")))],
    [on_demand(period(in_ms("d=1995"), "duration='PT2S'"))],
    [on_demand(p, "mediaPresentationDuration='PT2.005S'")],
    [live(p + q[0])],
    [live(p + q[1])],
    [live(p, window_at(2, 30)), live(q[1], window_at(5, 30))],
    [live(p), live(period(in_ms("t=1995 d=2000", "{by_number} startNumber='2'")))],
  ]

  for documents in captures {
    expect sifted("0.005", documents) == ([], 1)
    expect sifted("0.004999999", documents) is ([_], 0)
  }
}

test "misaligned levels and stalls have no size" {
  video = in_ms("d=2000, d=2000", id: "hi") + in_ms("d=2001, d=1999", id: "lo")
  sets = adaptation_set("video", video)
    + adaptation_set("audio", in_ms("d=1999, t=2000 d=1999", id: "en"))
  attributes = "{window_at(10, 30)} suggestedPresentationDelay='PT6S'"
  (lines, tolerated) = sifted("0.5", [live(period_of_sets(sets), attributes)])
  expect tolerated == 1
  expect lines == [
    "m1: misaligned: period p, video hi and lo: cut differently from 0s to 4s: "
      + "hi has 0s to 2s, where lo has 0s to 2.001s",
    "m1: stall: period p, audio: a player 6s behind is at 4s, but media ends at 3.999s in en",
  ]
}

test "nor has a gap with no length, a lost or added segment, or a change to a Period or a date" {
  (full, short) = (in_ms("d=2000, d=1", by_time), in_ms("d=2000", by_time))
  dated = live(period(full), window_at(3, 30))
  cases: List<(Text, List<Text>)> = [
    ("it has no Representations", [on_demand(period("", "duration='PT0.001S'"))]),
    ("missing", [live(period(full)), live(period(short))]),
    ("inserted", ["", "d=1,"].map(extra => live(period(in_ms("d=2,{extra} t=3 d=2", by_time))))),
    ("moved", ["0", "0.001"].map(start => live(period("", "id='p' start='PT{start}S'")))),
    ("ending at", ["2.001", "2"].map(end => live(period(short, "id='p' duration='PT{end}S'")))),
    ("availabilityStartTime", [dated, dated.replace("00:00.000Z", "00:00.001Z")]),
    ("publishTime", [dated, dated.replace("03.000Z", "02.999Z")]),
    ("codecs", [dated, dated.replace("id='v'", "id='v' codecs='hvc1'")]),
  ]

  for (words, documents) in cases {
    expect sifted("1000", documents).0 is [line] and line.contains(words)
  }
}

fn refreshes(timelines: [Str], template: Str = by_number) -> List<Text> {
  timelines.map(entries => live(period(in_ms(entries, template))))
}

test "a new length is measured by its difference, either way" {
  documents = [[2000, 2000, 2000], [2005, 1995, 1500]].map(lengths => {
    sets = [("video", "v", 0), ("audio", "en", 1), ("audio", "es", 2)].map(((kind, id, at)) => {
      adaptation_set(kind, in_ms("d=2000 r=1, d={lengths[at]}", id: id))
    })

    live(period_of_sets(sets.join("")))
  })

  expect sifted("0.005", documents)
    == (["m2: resized: period p, audio es: segment 3: 1.5s long, but 2s in m1"], 2)
  expect sifted("0.004999999", documents) is ([_, _, _], 0)
}

test "a line that names several segments has the greatest of their sizes" {
  expect sifted("0.01", refreshes(["d=2000 r=4", "d=2000 r=2, d=1999, t=8000 d=1000"]))
    == (["m2: resized: period p, video v: segments 4 to 5: 1.999s long, but 2s in m1"], 1)

  // Each of these has two gaps as well.
  (a, b, c) = each((1995, 1999, 1999), (1999, 1995, 1999), (1999, 1999, 2005))
  after = "d={a}, t=2000 d={b}, t=4000 d={c}"
  documents = refreshes(["d=2000 r=2", after], each(by_number, by_time))
  expect sifted("0.005", documents) == ([], 3)
  expect sifted("0.004", documents).0.any(line => line.contains("resized"))
}

test "with $Time$, billions of segments that are cut in two are measured without listing them" {
  documents = refreshes(["d=10 r=8999999999", "d=5 r=17999999999"], by_time)
  expect sifted("0.005", documents) == ([], 1)
  expect sifted("0.004", documents) is ([_], 0)
}

test "a segment that has moved is printed whatever the tolerance" {
  (template, segment) = each((by_number, "2"), (by_time, "t=2000"))
  moved = "m2: moved: period p, video v: segment {segment}: starting at 2.001s, but at 2s in m1"
  expect sifted("1000", refreshes(["d=2000 r=1", "d=2001, d=2000"], template)) == ([moved], 1)
}

test "so is one whose line says resized, because the first that it names kept its start" {
  (length, rate) = each((2001, 1000), (2000, 1001))
  clock = "{by_time} timescale='{rate}' presentationTimeOffset='1'"
  levels = [in_ms("d=2000 r=2", by_time), level("v", "t=1 d={length} r=2", clock)]
  (lines, tolerated) = sifted("1000", levels.map(each => live(period(each))))
  expect tolerated == 0
  expect lines.any(
    line => line.starts_with("m2: resized: period p, video v: segments t=0 to t=4000")
  )
}
