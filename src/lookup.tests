import ./mpd
import ./samples {
  adaptation_set, by_number, by_time, level, live, on_demand, period, period_of_sets, steady_level,
  window_at,
}

fn look_up(when: Str, documents: [Text]) -> Lookup {
  var lookup = Lookup(When.parse(when) else panic("the test's moment is valid"))
  for index, document in documents { lookup.add("m{index + 1}", mpd.read(document)) }
  lookup
}

test "a boundary belongs to the later segment, and the instant before it to the earlier" {
  document = live(period(level("a", "t=0 d=1001 r=9", "{by_time} timescale='30'")))
  expect look_up("1001/30", [document]).report()
    == ["period p, video a", "  1001/30s (~33.366667) to 1001/15s (~66.733333): a/1001 (in m1)"]
  expect look_up("33.36666666666666666666666", [document]).report()
    == ["period p, video a", "  0s to 1001/30s (~33.366667): a/0 (in m1)"]
}

test "each manifest's answer is shown once" {
  documents = ["t=0 d=2 r=1", "t=0 d=2 r=2", "t=0 d=3 r=2", "t=6 d=3"].map(entries => {
    live(period(level("a", entries, "{by_number} initialization='a/init'")))
  })

  expect look_up("PT2.5S", documents).report() == [
    "period p, video a",
    "  init: a/init (in m1 to m3)",
    "  2s to 4s: a/2 (in m1 to m2)",
    "  0s to 3s: a/1 (in m3)",
  ]
}

test "a hole has no segment, and an overlap has two" {
  lookup = look_up("3", [live(period(level("a", "d=2, t=4 d=2") + level("b", "d=4, t=2 d=2")))])
  expect not lookup.is_playable()
  expect lookup.report() == [
    "period p, video a",
    "  no manifest lists a segment at that moment",
    "period p, video b",
    "  0s to 4s: b/1 (in m1)",
    "  2s to 4s: b/2 (in m1)",
  ]
}

test "a segment that overhangs its Period isn't needed in the next one" {
  file = "<Representation id='b'><BaseURL>ad.mp4</BaseURL></Representation>"
  document =
    on_demand(period(level("a", "d=6"), "duration='PT5S'") + period(file, "duration='PT5S'"))
  expect look_up("5", [document]).report() == ["period #2, video b", "  whole file: ad.mp4 (in m1)"]
  expect look_up("10", [document]).report() == ["no manifest schedules anything at that moment"]
}

test "a date is counted from availabilityStartTime" {
  periods = period(steady_level("a", "duration='2' startNumber='0'"))
  lookup =
    look_up("2027-01-07T12:00:01Z", [live(periods, "availabilityStartTime='1970-01-01T00:00:00Z'")])
  expect lookup.is_playable()
  expect lookup.report()[1] == "  1799323200s to 1799323202s: a/899661600 (in m1)"
  expect look_up("2027-01-07T12:00:01Z", [live(periods)]).report()
    == ["no manifest has an availabilityStartTime to place that date"]
}

test "where Periods overlap the later one plays, even if it isn't the next" {
  periods = [("p", 0), ("q", 20), ("r", 10)].map(
    ((id, start)) => period(level("a", "d=20"), "id='{id}' start='PT{start}S'")
  )
  expect look_up("15", [live(periods.join(""))]).report()
    == ["period r, video a", "  10s to 30s: a/1 (in m1)"]
}

test "a Period that was still open isn't needed for a moment in a later one" {
  first = period(each(level("a", "d=2"), steady_level("a", "duration='2'")))
  second = period(level("a", "d=2"), "id='q' start='PT2S'")
  lookup = look_up("3", [live(first), live(each(first, "") + second)])
  expect lookup.report() == ["period q, video a", "  2s to 4s: a/1 (in m2)"]
  expect lookup.is_playable()
}

test "a segment that was promised is still shown once another Period has taken its place" {
  first = each(
    period(level("a", "d=2 r=1")),
    period(steady_level("a", "duration='2'"), "id='p' duration='PT4S'"),
  )

  second = period(level("a", "d=2"), "id='q' start='PT2S'")
  expect look_up("3", [live(first), live(first + second)]).report() == [
    "period p, video a",
    "  2s to 4s: a/2 (in m1)",
    "period q, video a",
    "  2s to 4s: a/1 (in m2)",
  ]
}

test "so is a forecast's segment, if it was out when its manifest was published" {
  first = period(steady_level("a", "duration='2'"))
  second = period(level("a", "d=2"), "id='q' start='PT2S'")
  edge = each(0..=6)
  lookup = look_up("3", [live(first, window_at(edge, 30)), live(first + second)])
  expect lookup.report().has("  2s to 4s: a/2 (in m1)") == (edge >= 4)
}

test "a Period that moves or is renamed keeps its answer, and a canceled one has none" {
  first = live(period(each(level("a", "d=2 r=1"), steady_level("a", "duration='2'"))))
  second = live(period(level("a", ""), each("id='p' start='PT9S'", "id='q'")))
  expect look_up("3", [first, second]).report()[1] == "  2s to 4s: a/2 (in m1)"

  announced = period(level("a", "d=2")) + period(level("a", ""), "id='ad' start='PT2S'")
  expect look_up("3", [live(announced), live(period(level("a", "d=2 r=1")))]).report()
    == ["period p, video a", "  2s to 4s: a/2 (in m2)"]
}

type Small = Int where 0 <= it <= 6
data Cut { t: Small, extra_length: Small, repeats: Small }
data Part { start: Small, duration: Small?, offset: Small, extra_rate: Small, cuts: [Cut; 2] }
type Parts = List<Part> where 1 <= it.size <= 3

test "each half second has the segments that a model lists for it" (parts: Parts) {
  var periods = ""
  for id, part in parts {
    entries = part.cuts.map(cut => "t={cut.t} d={1 + cut.extra_length} r={cut.repeats}").join(",")
    clock = "timescale='{1 + part.extra_rate}' presentationTimeOffset='{part.offset}'"
    duration = part.duration.map(seconds => "duration='PT{seconds}S'") else ""
    periods += period(
      level("{id}", entries, "{by_number} {clock}"),
      "id='{id}' start='PT{part.start}S' {duration}",
    )
  }

  manifest = mpd.read(live(periods))
  for halves in 0..20 {
    var expected = List<Text>(), number = 0
    if parts.find_last_where(part => 2 * part.start <= halves) is some(id) {
      Part { start, duration, offset, extra_rate, cuts } = parts[id]
      is_over = duration is some(seconds) and halves >= 2 * (start + seconds)
      half_ticks = (halves - 2 * start) * (1 + extra_rate) + 2 * offset
      for cut in cuts {
        for repeat in 0..=cut.repeats {
          number += 1
          from = cut.t + repeat * (1 + cut.extra_length)
          to = from + 1 + cut.extra_length
          if not is_over and 2 * from <= half_ticks < 2 * to {
            expected.push("{id}/{number} (in m)")
          }
        }
      }
    }

    var lookup = Lookup(:elapsed(Fraction(halves, 2)))
    lookup.add("m", manifest)
    expect lookup.report().filter_map(line => "{try line.cut_text(": ").1}") == expected
    expect lookup.is_playable() == not expected.is_empty()
  }
}

type Delta = Int where -6 <= it <= 6

test "a fixed duration counts from eptDelta, which changes no address and no timeline" (
  delta: Delta,
  offset: Small,
  length: Small,
  has_timeline: Bool,
) {
  template = "media='$Number$-$Time$' presentationTimeOffset='{offset}' eptDelta='{delta}'"
  xml = if has_timeline {
    level("a", "t={offset} d=2 r=-1", template)
  } else {
    "<SegmentTemplate {template} duration='2'/><Representation id='a'/>"
  }

  first = if has_timeline { 0 } else { delta }
  for second in 0..=6 {
    var expected = List<Text>()
    for index in 0..7 {
      start = first + 2 * index
      if start <= second < min(start + 2, length) {
        expected.push("  {start}s to {start + 2}s: {index + 1}-{offset + 2 * index} (in m1)")
      }
    }

    lines = look_up("{second}", [on_demand(period(xml, "duration='PT{length}S'"))]).report()
    expect lines.filter(line => line.contains(":")) == expected
  }
}

test "a moment isn't playable if some of its Period is remote" {
  remote = "<AdaptationSet xmlns:x='http://www.w3.org/1999/xlink' x:href='audio'/>"
  lookup = look_up("1", [live(period_of_sets(adaptation_set("video", level("a", "d=2")) + remote))])
  expect lookup.report() == [
    "period p, video a",
    "  0s to 2s: a/1 (in m1)",
    "period p, remote part",
    "  no manifest lists a segment at that moment",
  ]
  expect not lookup.is_playable()
}

test "a moment is playable just when the last manifest to have its Period has all of it" (
  is_remote: [[Bool; 2]; 3],
  is_in_second: Bool,
) {
  link = "xmlns:x='http://www.w3.org/1999/xlink' x:href='ad'"
  documents = is_remote.map(periods => {
    live(
      List
        .filled_by(2, id => {
          period(
            level("a", "d=2"),
            "id='{id}' duration='PT2S' {if periods[id] { link } else { "" }}",
          )
        })
        .join("")
    )
  })

  id = if is_in_second { 1 } else { 0 }
  expect look_up("{2 * id}", documents).is_playable() == not is_remote[2][id]
}
