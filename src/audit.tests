import ./audit_runs { report }
import ./lookup { Lookup, When }
import ./mpd
import ./samples {
  adaptation_set, as_static, by_number, by_time, level, live, on_demand, period, period_of_sets,
  steady_level, timed_period, window_at,
}

test "a gap is reported once, however many refreshes it stays for" {
  documents =
    ["d=2", "d=2, t=3 d=2", "d=2, t=3 d=2 r=1"].map(entries => live(period(level("a", entries))))
  expect report(documents) == ["m2: gap: period p, video a: nothing for 1s, from 2s to 3s"]
}

test "a timeline that goes back in the same way twice has two overlaps" {
  documents = [2, 3, 3].map(laps => live(period(level("a", "t=0 d=2,".repeat(laps)))))
  overlap = "overlap: period p, video a: goes back 2s, from 2s to 0s"
  expect report(documents) == ["m1: {overlap}", "m2: {overlap}"]
}

// Each manifest has two levels, and each of those may have a gap after its first or second segment.
test "each gap is reported under the first manifest that has it" (manifests: List<[[Bool; 2]; 2]>) {
  var audit = Audit(), seen = Set<Text>(), problems = 0
  for manifest in manifests {
    var levels = "", expected = List<Text>()
    for id, has_gap in manifest {
      lengths = has_gap.map(is_short => if is_short { 1 } else { 2 })
      levels += level("{id}", "d={lengths[0]}, t=2 d={lengths[1]}, t=4 d=2")
      for place in 0..2 {
        line =
          "gap: period p, video {id}: nothing for 1s, from {2 * place + 1}s to {2 * place + 2}s"
        if not has_gap[place] or seen.has(line) { continue }
        seen.add(line)
        expected.push(line)
      }
    }

    findings = audit.add("m", mpd.read(live(period(levels))))
    problems += findings.size
    expect findings.filter(found => found.kind is :gap).map(found => "{found}") == expected
    expect audit.problems == problems
  }
}

test "the static manifest that ends a live stream needn't bring back its front" {
  periods = period(level("a", "t=4 d=2"))
  expect report([live(periods), on_demand(periods)]) == []
  expect report([on_demand(periods)])
    == ["m1: gap: period p, video a: nothing for 4s, from 0s to 4s"]
}

test "a Period that has been emptied at the front is no gap when the stream ends" {
  (full, empty) = (level("a", "d=2"), "")
  periods = [empty, full, empty, full]
  var xml = ""
  for index, levels in periods { xml += period(levels, "id='{index}' duration='PT2S'") }
  expect report([live(xml), on_demand(xml)]) == ["m1: gap: period 2: it has no Representations"]
}

test "a Period that's only announced doesn't excuse a loss in the one that's playing" {
  (entries, window) = each(("", ""), ("d=5", window_at(6, 30)))
  (a, b) = (level("a", "d=2 r=2"), level("b", "d=2 r=2"))
  announced = period(level("a", entries), "id='q' start='PT100S'")
  first = live(period(a + b) + announced, window)

  expect report([first, live(period(a + level("b", "")) + announced, window)]) == [
    "m2: misaligned: period p, video b: has no segments, but a has a segment at 4s",
    "m2: changed: period p, video b: has no segments, unlike in m1",
  ]
  expect report([first, live(period("") + announced, window)])
    == ["a", "b"].map(id => "m2: changed: period p, video {id}: isn't offered, unlike in m1")
  expect report([first, live(announced, window)])
    == ["m2: changed: period p: isn't offered, unlike in m1, and no later Period has begun"]
}

test "a pause in the capture is noted, and isn't a problem" {
  var audit = Audit()
  _ = audit.add("m1", mpd.read(live(period(level("a", "d=2", by_time)))))
  findings = audit.add("m2", mpd.read(live(period(level("a", "t=8 d=2", by_time)))))
  expect findings.map(found => found.kind) == [:note] and audit.problems == 0
}

// Values that are small enough to collide, or as large as DASH allows.
table Amount | text: Str {
  zero       | "0"
  one        | "1"
  two        | "2"
  five       | "5"
  max_32     | "4294967295"
  near_max   | "18446744073709551610"
}

table Repeats | text: Str {
  once        | "0"
  thrice      | "2"
  open        | "-1"
}

data OddEntry { t: Amount?, d: Amount, r: Repeats }

data OddLevel {
  entries: List<OddEntry>,
  is_by_time: Bool,
  rate: Amount,
  first: Amount,
  offset: Amount,
}

data OddManifest { is_live: Bool, a: OddLevel, b: OddLevel?, start: Amount, next: Amount? }

fn OddLevel.xml(self, id: Str) -> Text {
  entries = @entries.first_items(3).map(entry => {
    length = if entry.d is :zero { "3" } else { entry.d.text }
    "{entry.t.map(t => "t={t.text}") else ""} d={length} r={entry.r.text}"
  })

  rate = if @rate is :zero | :near_max { "1" } else { @rate.text }
  clock = "timescale='{rate}' presentationTimeOffset='{@offset.text}'"
  level(
    id,
    entries.join(","),
    "{if @is_by_time { by_time } else { by_number }} startNumber='{@first.text}' {clock}",
  )
}

fn OddManifest.xml(self) -> Text {
  levels = @a.xml("a") + (@b.map(b => b.xml("b")) else "")
  var periods = period(levels, "id='p' start='PT{@start.text}S'")
  if @next is some(start) { periods += period(levels, "id='q' start='PT{start.text}S'") }
  if @is_live { live(periods) } else { on_demand(periods) }
}

test "odd manifests cause no panic, and a repeated one has nothing new" (
  manifests: List<OddManifest>,
  moment: Amount,
) {
  var audit = Audit(), lookup = Lookup(When.parse(moment.text) else panic("it's a number"))
  for odd in manifests.first_items(4) {
    manifest = mpd.read(odd.xml()) catch _ { continue }
    lookup.add("m", manifest)
    _ = audit.add("m", manifest)
    expect audit.add("again", manifest) == []
  }
}

test "a live level with no segments may leave out its timeline" {
  (bare, next) = (steady_level("a", ""), period(level("a", "d=2"), "id='q' start='PT2S'"))
  expect report([live(period(level("a", "d=2")) + next), live(period(bare) + next)]) == []
  expect report([live(period(bare + level("b", "d=2")))])
    == ["m1: misaligned: period p, video a: has no segments, but b has a segment at 0s"]
}

test "a live stream's report is the same with empty timelines as with none" (
  manifests: [[Bool; 3]; 3],
  is_by_time: Bool,
) {
  media = if is_by_time { by_time } else { by_number }
  documents = manifests.map(is_filled => {
    levels = List.filled_by(3, id => level("{id}", if is_filled[id] { "d=2" } else { "" }, media))
    live(period(levels[0] + levels[1]) + period(levels[2], "id='q' start='PT2S'"))
  })

  expect report(documents.map(each => each.replace("<SegmentTimeline></SegmentTimeline>", "")))
    == report(documents)
}

const sample: [u8] = embed "../examples/stall/2.mpd"

// stet doesn't damage a test's samples itself if they reach foreign code.
test "a whole manifest with one byte damaged is refused or audited, and never panics" (
  position: u16,
  byte: u8,
) {
  var damaged = copy sample
  damaged[Int(position) % damaged.size] = byte
  manifest = mpd.read(damaged) catch _ { return }

  var audit = Audit()
  _ = audit.add("sound", mpd.read(sample))
  _ = audit.add("damaged", manifest)
  expect audit.add("again", manifest) == []
}

// A live manifest with one Period of 2s segments and a 30s window, published at the second `edge`.
fn one_period(edge: Int, id: Str, start: Int, entry: Str, template: Str = by_time) -> Text {
  attributes = "id='{id}' start='PT{start}S'"
  live(period(level("v", "d=2 {entry}", template), attributes), window_at(edge, 30))
}

test "an outage between two Periods is a gap if the window reaches back to it" {
  expect report([one_period(40, "p", 0, "t=10 r=14"), one_period(48, "q", 46, "t=0")])
    == ["m2: gap: between periods p and q: nothing for 6s, from 40s to 46s"]
  expect report([
    one_period(40, "p", 0, "t=10 r=14"),
    one_period(140, "q", 100, "t=10 r=14"),
    one_period(170, "r", 140, "t=0 r=14"),
  ]) == ["m2: note: between periods p and q: no manifest shows 40s to 110s"]
}

test "so is an outage within a Period, if the manifest is newer than the one before" {
  expect report([
    one_period(40, "p", 0, "t=10 r=14"),
    one_period(70, "p", 0, "t=46 r=11"),
    one_period(100, "p", 0, "t=76 r=11").replace("01:40.000Z", "01:40.001Z"),
  ])
    == [
      "m2: gap: period p, video v: nothing for 6s, from 40s to 46s",
      "m3: note: period p, video v: no manifest shows 70s to 76s",
    ]
  expect report([one_period(40, "p", 0, "t=10 r=14"), one_period(40, "p", 0, "t=110 r=14")])
    == ["m2: note: period p, video v: no manifest shows 40s to 110s"]
}

test "an outage is reported though the numbers start again" {
  expect report([
    one_period(40, "p", 0, "t=10 r=14", "{by_number} startNumber='6'"),
    one_period(48, "p", 0, "t=46", by_number),
  ])
    == [
      "m2: changed: period p, video v: numbers start at 1, but at 6 in m1",
      "m2: gap: period p, video v: nothing for 6s, from 40s to 46s",
    ]
}

test "an outage that a manifest also has as a gap is printed once, whichever comes first" {
  closed = period("", "id='p' duration='PT40S'")
  cue = period("", "id='cue' duration='PT0S'")
  announced = period("", "id='q' start='PT46S'")
  q = period(level("v", "d=2"), "id='q' start='PT46S'")
  (second, third, depth) = each(
    (closed + q, copy q, 30),
    (closed + q, copy q, 2),
    (closed + announced, copy q, 30),
    (closed + announced, copy q, 2),
    (closed + cue + q, copy q, 30),
    (copy q, closed + q, 30),
  )

  lines = report([
    one_period(40, "p", 0, "t=10 r=14"),
    live(second, window_at(48, depth)),
    live(third, window_at(49, depth)),
  ]).filter(line => line.contains("40s to 46s"))

  expect lines.size == 1 and lines[0].starts_with("m2: gap: between periods")
}

test "so is one within a level" {
  expect report([
    one_period(40, "p", 0, "t=10 r=14"),
    one_period(48, "p", 0, "t=46"),
    one_period(49, "p", 0, "t=20 r=9, t=46 d=2"),
  ]) == ["m2: gap: period p, video v: nothing for 6s, from 40s to 46s"]
}

test "a stream has outages as it ends, but not if it was never live" {
  (first, second) = (one_period(40, "p", 0, "t=0 r=19"), one_period(48, "q", 46, "t=0"))
  expect report([first, as_static(second)]) == report([first, second])
  expect report([as_static(first), as_static(second)])
    == ["m2: missing: period p: starting at 0s in m1, and now gone"]
}

test "a forecast or a whole file lasts until its Period ends, and hides no later outage" {
  filler = each(steady_level("v", "duration='2'"), "<Representation id='v'/>")
  (duration, expected) = each(
    ("", ""),
    ("duration='PT41S'", "m2: gap: between periods p and q: nothing for 5s, from 41s to 46s"),
    ("duration='PT99S'", "m2: changed: period p: ending at 46s, but at 99s in m1"),
  )

  lines = report([
    live(period(filler, "id='p' {duration}"), window_at(40, 30)),
    one_period(48, "q", 46, "t=0"),
    one_period(52, "r", 50, "t=0"),
  ])

  expect lines.join("")
    == "{expected}m3: gap: between periods q and r: nothing for 2s, from 48s to 50s"
}

test "nor does a forecast that's cut short, or whose Period is replaced" {
  id = each("p", "other")
  expect report([
    one_period(30, "p", 0, "t=10 r=-1"),
    one_period(40, id, 0, "t=10 r=14"),
    one_period(48, "q", 46, "t=0"),
  ]).has("m3: gap: between periods {id} and q: nothing for 6s, from 40s to 46s")
}

test "an outage is exact between clock rates" {
  first = live(period(level("a", "d=90000", "{by_time} timescale='90000'")))
  reports = [0, 1].map(tick => {
    audio = level("a", "t={tick} d=48000", "{by_time} timescale='48000'")
    report([first, live(period(audio, "id='q' start='PT1S'"))])
  })

  expect reports[0] == []
  expect reports[1]
    == ["m2: note: between periods p and q: no manifest shows 1s to 48001/48000s (~1.000021)"]
}

test "a level's skip outside its Period doesn't stand in for the stream's outage" {
  documents = [("t=8 d=1", "a", "t=0 d=1"), ("t=12 d=1", "b", "t=2 d=1")].map(
    ((stray, id, entry)) => {
      live(period(level("a", stray, by_time)) + period(level(id, entry), "id='q' start='PT8S'"))
    }
  )

  expect report(documents).has("m2: note: period q: no manifest shows 9s to 10s")
}

test "old segments aren't called missing when the numbers start again" {
  expect report([(11, 0), (1, 10)].map(((number, start)) => {
    segments = level("v", "t={start} d=2 r=4", "{by_number} startNumber='{number}'")
    live(period(segments), window_at(start + 10, 10))
  })) == ["m2: changed: period p, video v: numbers start at 1, but at 11 in m1"]
}

test "segments that leave the window aren't a gap, though an expired Period is still listed" {
  expect report([0, 10, 20].map(first => {
    live(
      timed_period("ad", 0, "r=14") + timed_period("q", 30, "t={first} r=9"),
      window_at(50 + first, 21),
    )
  })) == []
}

test "a stream that resumes late behind an expired Period has an outage" {
  ad = timed_period("ad", 0, "r=14")
  (depth, expected) = each(
    (21, "m2: note: between periods ad and q: no manifest shows 30s to 46s"),
    (30, "m2: gap: between periods ad and q: nothing for 16s, from 30s to 46s"),
    (31, "m2: gap: period q, video v: nothing for 16s, from 30s to 46s"),
  )

  expect report([
    live(ad, window_at(30, depth)),
    live(ad + timed_period("q", 30, "t=16 r=6"), window_at(60, depth)),
  ]) == [expected]
}

test "a whole Period may leave the window from behind an expired one" {
  (duration, depth) = each(("duration='PT30S'", 21), ("duration='PT30S'", 20), ("", 20))
  ad = timed_period("ad", 0, "r=14", duration)
  expect report([
    live(
      ad + timed_period("q", 30, "t=20 r=4") + timed_period("r", 60, "r=4"),
      window_at(70, depth),
    ),
    live(ad + timed_period("r", 60, "r=9"), window_at(80, depth)),
  ]) == []
}

test "an expired Period's own gaps are still reported" {
  (ad, q) = (timed_period("ad", 0, "r=11"), timed_period("q", 30, "r=14"))
  expect report([live(ad + q, window_at(60, 20))])
    == ["m1: gap: period ad, video v: nothing for 6s, from 24s to 30s"]
  expect report([
    live(ad + timed_period("q", 30, ""), window_at(30, 20)),
    live(ad + timed_period("r", 60, "r=9"), window_at(80, 20)),
  ])
    == [
      "m2: gap: period ad, video v: nothing for 6s, from 24s to 30s",
      "m2: note: between periods ad and r: no manifest shows 24s to 60s",
    ]
}

test "what only an expired Period shows isn't part of an outage" {
  expect report([
    live(timed_period("p", 0, "r=4"), window_at(10, 20)),
    live(timed_period("ad", 20, "r=4") + timed_period("q", 30, "t=16 r=6"), window_at(60, 20)),
  ])
    == [
      "m2: note: between periods p and ad: no manifest shows 10s to 20s",
      "m2: note: between periods ad and q: no manifest shows 30s to 46s",
    ]
}

fn language(id: Str, entry: Str) -> Text {
  adaptation_set("audio", level(id, entry, by_time), "lang='{id}'")
}

test "an empty level doesn't hide another's gap at a Period's edge" {
  video = adaptation_set("video", level("v", "d=2 r=14", by_time))
  french = language("fr", "")
  p = period_of_sets(video + language("en", "d=2 r=11") + french)
  q = period_of_sets(video + language("en", "t=6 d=2 r=6") + french, "id='q' start='PT30S'")
  expect report([live(p + q, window_at(50, 60))]) == [
    "m1: gap: period p, audio en: nothing for 6s, from 24s to 30s",
    "m1: gap: period q, audio en: nothing for 6s, from 30s to 36s",
  ]
}

test "thumbnails don't hide an outage" {
  thumbnails = adaptation_set("image", steady_level("t", "duration='10'"))
  video = ["t=10 d=2 r=14", "d=2"].map(entry => adaptation_set("video", level("v", entry, by_time)))
  p = period_of_sets(video[0] + thumbnails)
  q = period_of_sets(video[1] + thumbnails, "id='q' start='PT46S'")
  expect report([live(p, window_at(40, 30)), live(q, window_at(48, 30))])
    == ["m2: gap: between periods p and q: nothing for 6s, from 40s to 46s"]
}

test "the first video isn't late for having come after other media" {
  subtitles = live(period(level("v", "t=10 d=2 r=14", by_time), kind: "text"), window_at(40, 30))
  expect report([subtitles, one_period(48, "q", 46, "t=0")]) == []
}

test "a level of subtitles keeps its own outages" {
  expect report(
    [(40, "t=10 r=14", "t=10 r=14"), (48, "t=20 r=13", "t=46")].map(((edge, video, text)) => {
      sets = adaptation_set("video", level("v", "d=2 {video}", by_time))
        + adaptation_set("text", level("s", "d=2 {text}", by_time))
      live(period_of_sets(sets), window_at(edge, 30))
    })
  ) == ["m2: gap: period p, text s: nothing for 6s, from 40s to 46s"]
}

test "a Period that takes an aired one's place is inserted, though that had left the window" {
  (o, a, p) =
    (timed_period("o", 0, "r=4"), timed_period("a", 10, "r=4"), timed_period("p", 20, "r=11"))
  expect report([
    live(o + a + timed_period("p", 20, "r=1"), window_at(24, 24)),
    live(p, window_at(44, 24)),
    on_demand(o + timed_period("x", 10, "r=4") + p),
  ]) == ["m3: inserted: period x: starting at 10s, and not in m1"]
}

test "a closing manifest may list Periods from before any window that the capture saw" {
  (n, o, p) =
    (timed_period("n", 0, "r=4"), timed_period("o", 10, "r=4"), timed_period("p", 20, "r=2"))
  expect report([live(p, window_at(26, 16)), on_demand(n + o + p)])
    == ["m2: inserted: period o: starting at 10s, and not in m1"]
}

test "a Period that's both early and between two known ones is inserted once" {
  (x, q) = (timed_period("x", 10, ""), timed_period("q", 30, ""))
  lines =
    report([on_demand(timed_period("p", 20, "") + q), on_demand(timed_period("p", 0, "") + x + q)])
  expect lines.filter(line => line.contains("inserted"))
    == ["m2: inserted: period x: starting at 10s, and not in m1"]
}
