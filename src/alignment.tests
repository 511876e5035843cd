import ./mpd
import ./samples { by_number, by_time, level, live, period, steady_level }

// Each item has the levels of one manifest.
fn mismatches(refreshes: [Text], attributes: Str = "id='p'") -> List<Text> {
  var alignment = Alignment()
  refreshes.flat_map(levels => {
    alignment.add(mpd.read(live(period(levels, attributes))))
      .map(found => "{found.subject}: {found.detail}")
  })
}

test "the same instants line up at different clock rates and offsets" {
  a = level("a", "t=0 d=180180 r=3", "{by_number} timescale='90000'")
  b = level(
    "b",
    "t=500 d=48048 r=1, d=48048 r=1",
    "{by_number} timescale='24000' presentationTimeOffset='500'",
  )
  expect mismatches([a + b]) == []
}

test "instants that only match when they're rounded don't" {
  a = level("a", "d=1001", "{by_number} timescale='30'")
  b = level("b", "d=333666667", "{by_number} timescale='10000000'")
  expect mismatches([a + b]) == [
    "period p, video a and b: cut differently from 0s to 1001/30s (~33.366667): "
      + "a has 0s to 1001/30s (~33.366667), where b has 0s to 33.3666667s",
  ]
}

test "each stretch that differs is reported" {
  expect mismatches([level("a", "d=2 r=5") + level("b", "d=2, d=3, d=1, d=2, d=4")]) == [
    "period p, video a and b: cut differently from 2s to 6s: a has 2s to 4s, where b has 2s to 5s",
    "period p, video a and b: cut differently from 8s to 12s: a has 8s to 10s, where b has 8s to 12s",
  ]
  expect mismatches([steady_level("a", "duration='2'") + steady_level("b", "duration='3'")])
    == ["period p, video a and b: cut differently from 0s on: a has 0s to 2s, where b has 0s to 3s"]
}

test "two levels are compared where the first has no segments" {
  found = mismatches([level("a", "t=4 d=2") + level("b", "d=2 r=2") + level("c", "d=4, d=2")])
  expect found.size == 1 and found[0].starts_with("period p, video b and c")
}

test "levels may differ at the window's front, past the Period's end or between sets" {
  expect mismatches([level("a", "d=2 r=3") + level("b", "t=4 d=2 r=1")]) == []
  expect mismatches([level("a", "d=2 r=1") + level("b", "d=2, d=3")], "duration='PT4S'") == []
  expect mismatches([level("a", "d=2") + "</AdaptationSet><AdaptationSet>" + level("b", "d=3")])
    == []
}

test "a level that falls behind is reported once, until it catches up" {
  refreshes = [(2, 1), (9, 7), (9, 9), (11, 9)].map(((a, b)) => {
    level("a", "d=2 r={a}") + level("b", "d=2 r={b}")
  })

  expect mismatches(refreshes) == [
    "period p, video b: ends at 4s, but a has a segment at 4s",
    "period p, video b: ends at 20s, but a has a segment at 22s",
  ]
  expect mismatches([level("a", "d=2") + level("b", "")])
    == ["period p, video b: has no segments, but a has a segment at 0s"]
}

test "a mismatch that slides with the window is reported once" {
  refreshes = [0, 2, 4].map(t => level("a", "t={t} d=2 r=1") + level("b", "t={t + 1} d=2 r=1"))
  expect mismatches(refreshes).size == 1
}

type Few = Int where 0 <= it <= 3
data Cut { extra_length: Few, repeats: Few }

// Returns the start and end of each segment, in twelfths of a second.
fn slots(first: Few, cuts: [Cut], rate: Int) -> List<(Int, Int)> {
  var found = List<(Int, Int)>(), start: Int = first
  for cut in cuts {
    for _ in 0..=cut.repeats {
      end = start + 1 + cut.extra_length
      found.push((start * 12 / rate, end * 12 / rate))
      start = end
    }
  }

  found
}

fn cut_level(id: Str, first: Few, cuts: [Cut], rate: Int) -> Text {
  entries = cuts.map(cut => "d={1 + cut.extra_length} r={cut.repeats}").join(",")
  level(
    id,
    if cuts.is_empty() { "" } else { "t={first} {entries}" },
    "{by_number} timescale='{rate}'",
  )
}

test "levels are cut differently exactly when two of their segments overlap and differ" (
  a: (Few, List<Cut>, Few),
  b: (Few, List<Cut>, Few),
) {
  theirs = slots(b.0, b.1, 1 + b.2)
  expected = slots(a.0, a.1, 1 + a.2).any(slot => {
    theirs.any(other => other != slot and other.0 < slot.1 and slot.0 < other.1)
  })

  found = mismatches([cut_level("a", a.0, a.1, 1 + a.2) + cut_level("b", b.0, b.1, 1 + b.2)])
  expect found.any(line => line.contains("cut differently")) == expected
}

// The rest follows a live window in whole seconds. Each 4 s of a level is cut in one of these ways.
table Block | first_length: Int {
  even      | 2
  also_even | 2
  early     | 1
  late      | 3
}

// How far a refresh moves the window, and how many segments further each end of each level is.
data Slide { advance: Few, a_front: Few, b_front: Few, a_edge: Few, b_edge: Few }

fn stream_slots(blocks: [Block], from: Int, to: Int) -> List<(Int, Int)> {
  List.filled_by(to - from, offset => {
    position = from + offset
    start = position / 2 * 4
    middle = start + blocks[position / 2 % blocks.size].first_length
    if position % 2 == 0 { (start, middle) } else { (middle, start + 4) }
  })
}

fn slot_level(id: Str, listed: [(Int, Int)], rate: Int) -> Text {
  entries = listed.map(((start, end)) => "t={start * rate} d={(end - start) * rate}")
  level(id, entries.join(","), "{by_time} timescale='{rate}'")
}

fn differing_stretches(ours: [(Int, Int)], theirs: [(Int, Int)]) -> List<(Int, Int)> {
  var stretches = List<(Int, Int)>()
  for slot in ours {
    if not theirs.any(other => other != slot and other.0 < slot.1 and slot.0 < other.1) { continue }
    if edit stretches.last() is some(last) and last.1 == slot.0 {
      last.1 = slot.1
    } else {
      stretches.push(slot)
    }
  }

  stretches
}

test "as the window slides, each stretch and each lag is reported where it begins" (
  a: [Block; 5],
  b: [Block; 5],
  slides: List<Slide>,
) {
  var alignment = Alignment(), first = 0, known = List<(Int, Int)>(), laggard = ""
  for slide in slides.first_items(8) {
    first += 2 * slide.advance
    ours = stream_slots(a, first + slide.a_front, first + 5 + slide.a_edge)
    theirs = stream_slots(b, first + slide.b_front, first + 5 + slide.b_edge)

    stretches = differing_stretches(ours, theirs)
    var expected = stretches
      .filter(((from, to)) => not known.any(each => each.0 <= to and from <= each.1))
      .map(((from, to)) => "a and b: cut differently from {from}s to {to}s:")
    known = stretches

    was_behind = replace(edit laggard, "")
    (our_last, their_last) = (ours[ours.size - 1], theirs[theirs.size - 1])
    for (id, end, lead) in [("a", our_last.1, their_last.0), ("b", their_last.1, our_last.0)] {
      if end > lead { continue }
      laggard = id
      if was_behind != id { expected.push("{id}: ends at {end}s,") }
    }

    found =
      alignment.add(mpd.read(live(period(slot_level("a", ours, 3) + slot_level("b", theirs, 7)))))
    expect found.size == expected.size
    for index, each in found {
      expect "{each}".starts_with("misaligned: period p, video {expected[index]}")
    }
  }
}

test "a level that's one file isn't compared" {
  expect mismatches([level("a", "d=2 r=1") + "<Representation id='b'/>"]) == []
}

test "the same ticks at another rate or offset aren't the same timeline" {
  clock = each("timescale='2'", "presentationTimeOffset='1'")
  found = mismatches([level("a", "d=4 r=1") + level("b", "d=4 r=1", "{by_number} {clock}")])
  expect found.any(line => line.starts_with("period p, video a and b: cut differently"))
}

test "levels may overhang the Period's start by different amounts" {
  offset = "{by_number} presentationTimeOffset='10'"
  expect mismatches([level("a", "t=9 d=3, d=2", offset) + level("b", "t=8 d=4, d=2", offset)]) == []
}

test "levels that fall behind together are each reported" {
  expect mismatches([level("a", "d=2 r=2") + level("b", "d=2") + level("c", "d=2")])
    == ["b", "c"].map(id => "period p, video {id}: ends at 2s, but a has a segment at 4s")
}

test "levels are cut differently only where that shows inside their Period" (
  levels: [(Few, List<Cut>); 2],
  offset: Few,
  extra_length: Few,
) {
  length = 1 + extra_length
  trimmed = levels.map(((first, cuts)) => {
    slots(first, cuts, 12)
      .map(((from, to)) => (max(from - offset, 0), min(to - offset, length)))
      .filter(((from, to)) => from < to)
  })

  xml = cut_level("a", levels[0].0, levels[0].1, 1) + cut_level("b", levels[1].0, levels[1].1, 1)
  found = mismatches(
    [xml.replace("timescale=", "presentationTimeOffset='{offset}' timescale=")],
    "duration='PT{length}S'",
  )

  expect found.any(line => line.contains("cut differently"))
    == not differing_stretches(trimmed[0], trimmed[1]).is_empty()
}

test "every level with fewer segments than another is named" (counts: [Few; 4]) {
  var levels = "", expected = List<Text>()
  for id, count in counts {
    levels += level("{id}", "d=2,".repeat(count))
    if counts.any(other => other > count) { expected.push("period p, video {id}") }
  }

  expect mismatches([levels]).map(line => "{line.cut(':').0}") == expected
}
