// Draws live streams that stop and resume, in whole seconds, and says what the audit owes for each.
import ./audit { Audit }
import ./gaps
import ./mpd
import ./samples { by_number, by_time, level, live, period, window_at }

type Second = Int where 0 <= it <= 12
type Few = Int where 0 <= it <= 3

// A manifest's publishTime and timeShiftBufferDepth, and which attribute it leaves out, if any.
data Declared { edge: Second, depth: Second, omitted: Few? }

const omissions = ["publishTime", "availabilityStartTime", "timeShiftBufferDepth", "nothing"]

fn Declared.omission(self) -> Str { omissions[@omitted else 3] }

fn Declared.xml(self) -> Text { window_at(@edge + 4, @depth).replace(@omission(), "other") }

fn gap_text(from: Int, to: Int) -> Text { "nothing for {to - from}s, from {from}s to {to}s" }

fn Declared.line(self, previous: Declared, subject: Str, from: Int, to: Int) -> Text {
  is_newer = previous.omission() != "publishTime" and previous.edge < @edge
  if @omission() == "nothing" and is_newer and @edge + 4 - @depth <= from {
    return "gap: {subject}: {gap_text(from, to)}"
  }

  "note: {subject}: no manifest shows {from}s to {to}s"
}

// Its numbers may go back, repeat or skip, but never follow straight on from another's.
data Resumption { pause: Few, extra: Few, tens: Few, declared: Declared }

test "a level's outages are reported, and no others, whatever its numbers do" (
  steps: [Resumption; 4],
  is_by_time: Bool,
) {
  var audit = Audit(), ended = 0
  for index, Resumption { pause, extra, tens, declared } in steps {
    resumed = ended + pause
    template = "{if is_by_time { by_time } else { by_number }} startNumber='{10 * tens}'"
    document = live(period(level("v", "t={resumed} d=1 r={extra}", template)), declared.xml())

    var expected = List<Text>()
    if index > 0 and pause > 0 {
      expected.push(declared.line(steps[index - 1].declared, "period p, video v", ended, resumed))
    }

    findings = audit.add("m", mpd.read(document)).filter(found => found.kind is :gap | :note)
    expect findings.map(found => "{found}") == expected
    ended = resumed + 1 + extra
  }
}

// A level of 1s segments, whose tick 2 is at its Period's start. It may overhang either end.
data Track { first: Second, count: Few }
data Act { duration: Second?, tracks: [Track; 2] }

// Period n starts at 8n seconds.
data Capture { acts: [Act?; 4], is_renamed: Bool, declared: Declared }

fn Capture.periods(self) -> Text {
  var periods = ""
  for id, each in @acts {
    act = each else continue
    var levels = ""
    for name, Track { first, count } in act.tracks {
      entry = if count == 0 { "" } else { "t={first} d=1 r={count - 1}" }
      levels += level("{name}{@is_renamed}", entry, "{by_time} presentationTimeOffset='2'")
    }

    duration = act.duration.map(seconds => "duration='PT{seconds}S'") else ""
    periods += period(levels, "id='{id}' start='PT{8 * id}S' {duration}")
  }

  periods
}

fn Capture.end(self, id: Int) -> Int {
  var end = 8 * id + (@acts[id]?.duration else 100)
  for later in id + 1..4 {
    if @acts[later] is not none { end = min(end, 8 * later) }
  }

  end
}

// The seconds of a Period in which any of its levels plays.
fn Capture.seconds(self, id: Int) -> List<Int> {
  act = @acts[id] else return []
  var seconds = List<Int>()
  for second in 8 * id..@end(id) {
    tick = second - 8 * id + 2
    if act.tracks.any(track => track.first <= tick < track.first + track.count) {
      seconds.push(second)
    }
  }

  seconds
}

test "whenever a stream resumes later than it left off, the audit reports the outage once" (
  drawn: [Capture; 4],
) {
  var audit = Audit(), ends = Map<Int, Int>(), printed = List<Text>()
  captures = drawn.filter(capture => not capture.periods().is_empty())
  for index, capture in captures {
    manifest = mpd.read(live(capture.periods(), capture.declared.xml()))
    lines = audit.add("m", manifest).map(found => "{found}")
    own_gaps = gaps.find(manifest, true).map(found => "{found}")
    printed.extend(own_gaps)
    between = lines.filter(line => (line.cut(':').0 is "gap" | "note") and not own_gaps.has(line))
    in_levels = between.filter(line => line.contains("video"))

    for id, act in capture.acts {
      if act is not none and ends.has(id) { ends[id] = min(ends[id], capture.end(id)) }
    }

    var expected = List<Text>()
    last = ends.entry_list()
      .filter(each => each.value > 8 * each.key)
      .max_by(each => (each.value, each.key))
    if [0, 1, 2, 3].find_where(id => not capture.seconds(id).is_empty()) is some(first)
        and last is some(left)
        and left.value < capture.seconds(first)[0] {
      (ended, resumed) = (left.value, capture.seconds(first)[0])
      is_said = printed.any(line => line.ends_with(gap_text(ended, resumed)))
        or in_levels.any(line => ends.has(first) or line.ends_with(" {ended}s to {resumed}s"))

      if not is_said {
        subject = if left.key == first {
          "period {first}"
        } else {
          "between periods {left.key} and {first}"
        }

        expected.push(capture.declared.line(captures[index - 1].declared, subject, ended, resumed))
      }
    }

    expect between.filter(line => not in_levels.has(line)) == expected
    for id in 0..4 {
      if capture.seconds(id).last() is some(second) {
        ends[id] = max(ends.get(id) else 0, second + 1)
      }
    }
  }
}
