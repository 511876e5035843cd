import ./audit_runs { report }
import ./lookup { Lookup, When }
import ./mpd
import ./samples {
  adaptation_set, by_number, by_time, level, live, on_demand, period, period_of_sets, steady_level,
  window_at,
}

test "a gap is reported once, however many refreshes it stays for" {
  documents =
    ["d=2", "d=2, t=3 d=2", "d=2, t=3 d=2 r=1"].map(entries => live(period(level("a", entries))))
  expect report(documents) == ["m2: gap: period p, video a: nothing for 1s, from 2s to 3s"]
}

test "a timeline that goes back in the same way twice has two overlaps" {
  documents = [2, 3, 3].map(laps => live(period(level("a", "t=0 d=2,".repeat(laps)))))
  overlap = "overlap: period p, video a: goes back 2s, from 2s to 0s"
  expect report(documents) == ["m1: {overlap}", "m2: {overlap}"]
}

// Each manifest has two levels, and each of those may have a gap after its first or second segment.
test "each gap is reported under the first manifest that has it" (manifests: List<[[Bool; 2]; 2]>) {
  var audit = Audit(), seen = Set<Text>(), problems = 0
  for manifest in manifests {
    var levels = "", expected = List<Text>()
    for id, has_gap in manifest {
      lengths = has_gap.map(is_short => if is_short { 1 } else { 2 })
      levels += level("{id}", "d={lengths[0]}, t=2 d={lengths[1]}, t=4 d=2")
      for place in 0..2 {
        line =
          "gap: period p, video {id}: nothing for 1s, from {2 * place + 1}s to {2 * place + 2}s"
        if not has_gap[place] or seen.has(line) { continue }
        seen.add(line)
        expected.push(line)
      }
    }

    findings = audit.add("m", mpd.read(live(period(levels))))
    problems += findings.size
    expect findings.filter(found => found.kind is :gap).map(found => "{found}") == expected
    expect audit.problems == problems
  }
}

test "the static manifest that ends a live stream needn't bring back its front" {
  periods = period(level("a", "t=4 d=2"))
  expect report([live(periods), on_demand(periods)]) == []
  expect report([on_demand(periods)])
    == ["m1: gap: period p, video a: nothing for 4s, from 0s to 4s"]
}

test "a Period that has been emptied at the front is no gap when the stream ends" {
  (full, empty) = (level("a", "d=2"), "")
  periods = [empty, full, empty, full]
  var xml = ""
  for index, levels in periods { xml += period(levels, "id='{index}' duration='PT2S'") }
  expect report([live(xml), on_demand(xml)]) == ["m1: gap: period 2: it has no Representations"]
}

test "a Period that's only announced doesn't excuse a loss in the one that's playing" {
  (entries, window) = each(("", ""), ("d=5", window_at(6, 30)))
  (a, b) = (level("a", "d=2 r=2"), level("b", "d=2 r=2"))
  announced = period(level("a", entries), "id='q' start='PT100S'")
  first = live(period(a + b) + announced, window)

  expect report([first, live(period(a + level("b", "")) + announced, window)]) == [
    "m2: misaligned: period p, video b: has no segments, but a has a segment at 4s",
    "m2: changed: period p, video b: has no segments, unlike in m1",
  ]
  expect report([first, live(period("") + announced, window)])
    == ["a", "b"].map(id => "m2: changed: period p, video {id}: isn't offered, unlike in m1")
  expect report([first, live(announced, window)])
    == ["m2: changed: period p: isn't offered, unlike in m1, and no later Period has begun"]
}

// Values that are small enough to collide, or as large as DASH allows.
table Amount | text: Str {
  zero       | "0"
  one        | "1"
  two        | "2"
  five       | "5"
  max_32     | "4294967295"
  near_max   | "18446744073709551610"
}

table Repeats | text: Str {
  once        | "0"
  thrice      | "2"
  open        | "-1"
}

data OddEntry { t: Amount?, d: Amount, r: Repeats }

data OddLevel {
  entries: List<OddEntry>,
  is_by_time: Bool,
  rate: Amount,
  first: Amount,
  offset: Amount,
}

data OddManifest { is_live: Bool, a: OddLevel, b: OddLevel?, start: Amount, next: Amount? }

fn OddLevel.xml(self, id: Str) -> Text {
  entries = @entries.first_items(3).map(entry => {
    length = if entry.d is :zero { "3" } else { entry.d.text }
    "{entry.t.map(t => "t={t.text}") else ""} d={length} r={entry.r.text}"
  })

  rate = if @rate is :zero | :near_max { "1" } else { @rate.text }
  clock = "timescale='{rate}' presentationTimeOffset='{@offset.text}'"
  level(
    id,
    entries.join(","),
    "{if @is_by_time { by_time } else { by_number }} startNumber='{@first.text}' {clock}",
  )
}

fn OddManifest.xml(self) -> Text {
  levels = @a.xml("a") + (@b.map(b => b.xml("b")) else "")
  var periods = period(levels, "id='p' start='PT{@start.text}S'")
  if @next is some(start) { periods += period(levels, "id='q' start='PT{start.text}S'") }
  if @is_live { live(periods) } else { on_demand(periods) }
}

test "odd manifests cause no panic, and a repeated one has nothing new" (
  manifests: List<OddManifest>,
  moment: Amount,
) {
  var audit = Audit(), lookup = Lookup(When.parse(moment.text) else panic("it's a number"))
  var reader = mpd.Reader()
  for odd in manifests.first_items(4) {
    manifest = reader.read_next(odd.xml()) catch _ { continue }
    lookup.add("m", manifest)
    _ = audit.add("m", manifest)
    expect audit.add("again", manifest) == []
  }
}

test "a live level with no segments may leave out its timeline" {
  (bare, next) = (steady_level("a", ""), period(level("a", "d=2"), "id='q' start='PT2S'"))
  expect report([live(period(level("a", "d=2")) + next), live(period(bare) + next)]) == []
  expect report([live(period(bare + level("b", "d=2")))])
    == ["m1: misaligned: period p, video a: has no segments, but b has a segment at 0s"]
}

test "a live stream's report is the same with empty timelines as with none" (
  manifests: [[Bool; 3]; 3],
  is_by_time: Bool,
) {
  media = if is_by_time { by_time } else { by_number }
  documents = manifests.map(is_filled => {
    levels = List.filled_by(3, id => level("{id}", if is_filled[id] { "d=2" } else { "" }, media))
    live(period(levels[0] + levels[1]) + period(levels[2], "id='q' start='PT2S'"))
  })

  expect report(documents.map(each => each.replace("<SegmentTimeline></SegmentTimeline>", "")))
    == report(documents)
}

const sample: [u8] = embed "../examples/stall/2.mpd"

// stet doesn't damage a test's samples itself if they reach foreign code.
test "a whole manifest with one byte damaged is refused or audited, and never panics" (
  position: u16,
  byte: u8,
) {
  var damaged = copy sample
  damaged[Int(position) % damaged.size] = byte
  manifest = mpd.read(damaged) catch _ { return }

  var audit = Audit()
  _ = audit.add("sound", mpd.read(sample))
  _ = audit.add("damaged", manifest)
  expect audit.add("again", manifest) == []
}

test "old segments aren't called missing when the numbers start again" {
  expect report([(11, 0), (1, 10)].map(((number, start)) => {
    segments = level("v", "t={start} d=2 r=4", "{by_number} startNumber='{number}'")
    live(period(segments), window_at(start + 10, 10))
  })) == ["m2: changed: period p, video v: numbers start at 1, but at 11 in m1"]
}

fn language(id: Str, entry: Str) -> Text {
  adaptation_set("audio", level(id, entry, by_time), "lang='{id}'")
}

test "an empty level doesn't hide another's gap at a Period's edge" {
  video = adaptation_set("video", level("v", "d=2 r=14", by_time))
  french = language("fr", "")
  p = period_of_sets(video + language("en", "d=2 r=11") + french)
  q = period_of_sets(video + language("en", "t=6 d=2 r=6") + french, "id='q' start='PT30S'")
  expect report([live(p + q, window_at(50, 60))]) == [
    "m1: gap: period p, audio en: nothing for 6s, from 24s to 30s",
    "m1: gap: period q, audio en: nothing for 6s, from 30s to 36s",
  ]
}
