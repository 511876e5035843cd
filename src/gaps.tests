import ./mpd
import ./samples {
  adaptation_set, as_static, by_number, level, live, on_demand, period, period_of_sets,
  steady_level, window_at,
}

fn gaps_in(document: Str) -> List<Text> {
  find(mpd.read(document), Successors()).map(finding => "{finding}")
}

test "one tick of gap or overlap is reported, far from time 0" {
  entries = "t=18000000000000000 d=20000000, t=18000000020000001 d=9, t=18000000020000009 d=9"
  expect gaps_in(live(period(level("a", entries, "{by_number} timescale='10000000'")))) == [
    "gap: period p, video a: nothing for 0.0000001s, from 1800000002s to 1800000002.0000001s",
    "overlap: period p, video a: goes back 0.0000001s, from 1800000002.000001s to 1800000002.0000009s",
  ]
}

test "Periods have to meet" {
  file = "<Representation id='a'/>"
  expect gaps_in(
    on_demand(
      period(file, "duration='PT4S'")
        + period(file, "start='PT5S' duration='PT4S'")
        + period(file, "start='PT8S'")
        + period(file, "start='PT7S'")
    )
  )
    == [
      "gap: between periods #1 and #2: nothing for 1s, from 4s to 5s",
      "overlap: between periods #2 and #3: goes back 1s, from 9s to 8s",
      "overlap: between periods #3 and #4: goes back 1s, from 8s to 7s",
    ]
}

test "on demand, a level has to fill its Period, and may overhang it" {
  levels = level("late", "t=1 d=9")
    + level("short", "d=9")
    + level("empty", "")
    + level("long", "d=7 r=1", "{by_number} presentationTimeOffset='1'")
    + steady_level("steady", "duration='3'")

  expect gaps_in(on_demand(period(levels, "id='p' duration='PT10S'"))) == [
    "gap: period p, video late: nothing for 1s, from 0s to 1s",
    "gap: period p, video short: nothing for 1s, from 9s to 10s",
    "gap: period p, video empty: nothing for 10s, from 0s to 10s",
  ]
  expect gaps_in(live(period(levels, "id='p' duration='PT10S'"))) == []
}

fn two_periods(first: Str, second: Str, attributes: Str = "") -> List<Text> {
  gaps_in(
    live(period(level("a", first)) + period(level("a", second), "id='q' start='PT10S'"), attributes)
  )
}

test "live, the join between two Periods has to be filled" {
  expect two_periods("t=6 d=3", "t=1 d=2") == [
    "gap: period p, video a: nothing for 1s, from 9s to 10s",
    "gap: period q, video a: nothing for 1s, from 10s to 11s",
  ]
}

test "the front of a live window and its growing end aren't gaps" {
  expect two_periods("", "t=4 d=2") == []
  expect two_periods("t=6 d=2", "") == []

  dates = "availabilityStartTime='2027-01-07T00:00:00Z' publishTime='2027-01-07T00:00:"
  expect two_periods("t=6 d=2", "d=2 r=-1", "{dates}08Z'") == []
  expect [6, 7, 10, 11].map(depth => two_periods("t=8 d=2", "t=4 d=2", window_at(20, depth)).size)
    == [0, 0, 0, 1]
}

test "live, a hole beside a cue or an ad that's one file is a gap" {
  (between, start) = each(
    (period("", "id='cue' start='PT10S'"), 10),
    (period("<Representation id='a'/>", "id='ad' start='PT10S'"), 20),
  )

  last = period(level("a", "t=2 d=2"), "id='q' start='PT{start}S'")
  expect gaps_in(live(period(level("a", "d=6")) + between + last)) == [
    "gap: period p, video a: nothing for 4s, from 6s to 10s",
    "gap: period q, video a: nothing for 2s, from {start}s to {start + 2}s",
  ]
}

test "live, so is a Period that the stream has passed and never filled" {
  periods = period(level("a", "d=10"))
    + period("", "id='ad' start='PT10S'")
    + period(level("a", "d=2"), "id='q' start='PT20S'")

  expect gaps_in(live(periods)) == ["gap: period ad: it has no Representations"]
  expect gaps_in(live(periods, each(window_at(19, 30), window_at(25, 5)))) == []
}

test "on demand, the Periods have to last as long as the presentation" {
  document =
    live(period(level("a", "d=10"), "id='p' duration='PT10S'"), "mediaPresentationDuration='PT1M'")
  expect gaps_in(as_static(document)) == ["gap: after period p: nothing for 50s, from 10s to 60s"]
  expect gaps_in(document) == []
}

test "a Period that's empty or remote doesn't pass for a sound one" {
  expect gaps_in(on_demand(period(""))) == ["gap: period p: it has no Representations"]
  expect gaps_in(live(period(""))) == []
  expect gaps_in(live(period("", "id='ad' xmlns:x='http://www.w3.org/1999/xlink' x:href='ad.xml'")))
    == ["unchecked: period ad: it links to a remote part, which isn't fetched"]
}

// The rest compares `find` with a model that lists every segment, in whole seconds.
type Few = Int where 0 <= it <= 3
type Jump = Int where -3 <= it <= 3
type Second = Int where 0 <= it <= 30

data Cut { jump: Jump, extra_length: Few, repeats: Few }
data Track { cuts: List<Cut>, extra_rate: Few } where cuts.size <= 3
data Part { extra_length: Second, video: [Track; 2], is_renamed: Bool, audio: Track? }
type Parts = List<Part> where 1 <= it.size <= 3
type Mode = on_demand | live | just_ended

// The start and end of each segment, if the Period starts at `origin`.
fn Track.slots(self, origin: Int) -> List<(Int, Int)> {
  var slots = List<(Int, Int)>(), time = origin
  for cut in @cuts {
    time += cut.jump
    for _ in 0..=cut.repeats {
      slots.push((time, time + 1 + cut.extra_length))
      time += 1 + cut.extra_length
    }
  }

  slots
}

fn Track.xml(self, id: Str) -> Text {
  rate = 1 + @extra_rate
  var entries = List<Text>(), time = 10
  for cut in @cuts {
    time += cut.jump
    entries.push("t={time * rate} d={(1 + cut.extra_length) * rate} r={cut.repeats}")
    time += (1 + cut.extra_length) * (1 + cut.repeats)
  }

  clock = "timescale='{rate}' presentationTimeOffset='{10 * rate}'"
  level(id, entries.join(","), "{by_number} {clock}")
}

fn Part.length(self) -> Int { 1 + @extra_length % 12 }

// Each track, with its kind and id.
fn Part.tracks(self) -> List<(Text, Text, Track)> {
  second = if @is_renamed { "other" } else { "b" }
  var tracks: List<(Text, Text, Track)> = [("video", "a", @video[0]), ("video", second, @video[1])]
  if @audio is some(track) { tracks.push(("audio", "c", track)) }
  tracks
}

fn Part.plays(self, kind: Str, id: Str) -> Bool {
  if @tracks().first_where(each => each.1 == id) is some(same) { return not same.2.cuts.is_empty() }
  if kind == "video" { return @video.all(track => not track.cuts.is_empty()) }
  @audio is some(track) and not track.cuts.is_empty()
}

fn Part.xml(self, index: Int) -> Text {
  sets = @tracks().map(((kind, id, track)) => adaptation_set(kind, track.xml(id)))
  period_of_sets(sets.join(""), "id='{index}' duration='PT{@length()}S'")
}

fn seam_line(subject: Str, from: Int, to: Int) -> Text {
  (kind, verb) = if from < to { ("gap", "nothing for") } else { ("overlap", "goes back") }
  "{kind}: {subject}: {verb} {(to - from).abs()}s, from {from}s to {to}s"
}

test "the gaps and overlaps are just those that the model has" (
  parts: Parts,
  mode: Mode,
  edge: Second?,
  depth: Second,
) {
  var expected = List<Text>(), start = 0
  for index, part in parts {
    end = start + part.length()
    for (kind, id, track) in part.tracks() {
      subject = "period {index}, {kind} {id}"
      slots = track.slots(start)
      for i in 1..slots.size {
        (ended, resumed) = (slots[i - 1].1, slots[i].0)
        if ended != resumed { expected.push(seam_line(subject, ended, resumed)) }
      }

      first = slots.map(slot => slot.0).min() else end
      last = slots.map(slot => slot.1).max() else end
      var is_entered = mode is :on_demand, earlier_end = 0
      for earlier in parts[..index] {
        earlier_end += earlier.length()
        has_expired = edge is some(now) and min(first, earlier_end) <= now - depth
        if earlier.plays(kind, id) and not has_expired { is_entered = true }
      }

      var is_left = mode is not :live, next_start = end
      for next in parts[index + 1..] {
        if next.plays(kind, id) and (edge else next_start) >= next_start { is_left = true }
        next_start += next.length()
      }

      if start < first and is_entered and (is_left or not slots.is_empty()) {
        expected.push(seam_line(subject, start, first))
      }

      if last < end and is_left { expected.push(seam_line(subject, last, end)) }
    }

    start = end
  }

  var periods = ""
  for index, part in parts { periods += part.xml(index) }
  document = live(periods, edge.map(now => window_at(now, depth)) else "")
  var reader = mpd.Reader()
  if mode is :just_ended { _ = reader.read_next(document) }
  manifest = reader.read_next(if mode is :live { document } else { as_static(document) })
  expect find(manifest, Successors()).map(found => "{found}") == expected
}

// Two languages may use one Representation id, and either may come first in a Period.
test "a level's gaps don't depend on what the other levels hold" (
  periods: [(Track, Track, Bool); 3],
  is_id_shared: Bool,
) {
  var both = "", alone = ""
  for index, (english, french, is_french_first) in periods {
    own = adaptation_set("audio", english.xml("en"), "id='1'")
    other = adaptation_set("audio", french.xml(if is_id_shared { "en" } else { "fr" }))
    attributes = "id='{index}' duration='PT6S'"
    both += period_of_sets(if is_french_first { other + own } else { own + other }, attributes)
    alone += period_of_sets(own, attributes)
  }

  manifest = mpd.read(live(both))
  found = find(manifest, Successors()).filter(each => manifest.periods.any(period => {
    period.levels.any(level => level.origin.set == "1" and period.title_of(level) == each.subject)
  }))

  expect found.map(each => "{each}".replace(" (set 1)", "")) == gaps_in(live(alone))
}

// What a Period holds, and whether that includes any video or any media.
table Fill | has_video: Bool | has_media: Bool {
  full     | true            | true
  late     | true            | true
  short    | true            | true
  file     | true            | true
  audio    | false           | true
  unlisted | false           | false
  bare     | false           | false
  cue      | false           | false
}

table Fill.sets(self) -> Text {
  :full         => adaptation_set("video", level("a", "d=4"))
  :late         => adaptation_set("video", level("a", "t=1 d=3"))
  :short        => adaptation_set("video", level("a", "d=3"))
  :file         => adaptation_set("video", "<Representation id='a'/>")
  :audio        => adaptation_set("audio", level("a", "d=4"))
  :unlisted     => adaptation_set("video", level("a", ""))
  :bare or :cue => ""
}

test "a hole is a gap just when a player can get to it and has to get past it" (
  first: Fill,
  rest: List<Fill>,
  is_live: Bool,
  spare: Few,
) {
  var fills = copy rest.first_items(5), periods = "", expected = List<Text>(), start = 0
  fills.insert(0, first)
  for id, fill in fills {
    end = start + if fill is :cue { 0 } else { 4 }
    periods += period_of_sets(fill.sets(), "id='{id}' duration='PT{end - start}S'")

    (earlier, later) = (fills[..id], fills[id + 1..])
    is_entered = not is_live or earlier.any(each => each.has_video)
    is_left = not is_live or later.any(each => each.has_video)
    is_inside =
      not is_live or (earlier.any(each => each.has_media) and later.any(each => each.has_media))
    subject = "period {id}, video a"
    match fill {
      :late if is_entered => expected.push(seam_line(subject, start, start + 1))
      :short if is_left => expected.push(seam_line(subject, end - 1, end))
      :unlisted if is_entered and is_left => expected.push(seam_line(subject, start, end))
      :bare if is_inside => expected.push("gap: period {id}: it has no Representations")
      else => {}
    }

    start = end
  }

  if spare > 0 and not is_live {
    expected.push(seam_line("after period {fills.size - 1}", start, start + spare))
  }

  document = live(periods, "mediaPresentationDuration='PT{start + spare}S'")
  expect gaps_in(if is_live { document } else { as_static(document) }) == expected
}
