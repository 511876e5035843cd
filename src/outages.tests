import ./audit { Audit }
import ./audit_runs { as_lines, findings_in, report }
import ./gaps
import ./mpd
import ./samples {
  adaptation_set, as_static, by_number, by_time, level, live, period, period_of_sets, steady_level,
  window_at,
}
import ./successors { Successors }

test "a pause in the capture is noted, and isn't a problem" {
  var audit = Audit()
  _ = audit.add("m1", mpd.read(live(period(level("a", "d=2", by_time)))))
  findings = audit.add("m2", mpd.read(live(period(level("a", "t=8 d=2", by_time)))))
  expect findings.map(found => found.kind) == [:note] and audit.problems == 0
}

// A live manifest with one Period of 2s segments and a 30s window, published at the second `edge`.
fn one_period(edge: Int, id: Str, start: Int, entry: Str, template: Str = by_time) -> Text {
  attributes = "id='{id}' start='PT{start}S'"
  live(period(level("v", "d=2 {entry}", template), attributes), window_at(edge, 30))
}

test "an outage between two Periods is a gap if the window reaches back to it" {
  expect report([one_period(40, "p", 0, "t=10 r=14"), one_period(48, "q", 46, "t=0")])
    == ["m2: gap: between periods p and q: nothing for 6s, from 40s to 46s"]
  expect report([
    one_period(40, "p", 0, "t=10 r=14"),
    one_period(140, "q", 100, "t=10 r=14"),
    one_period(170, "r", 140, "t=0 r=14"),
  ]) == ["m2: note: between periods p and q: no manifest shows 40s to 110s"]
}

test "so is an outage within a Period, if the manifest is newer than the one before" {
  expect report([
    one_period(40, "p", 0, "t=10 r=14"),
    one_period(70, "p", 0, "t=46 r=11"),
    one_period(100, "p", 0, "t=76 r=11").replace("01:40.000Z", "01:40.001Z"),
  ])
    == [
      "m2: gap: period p, video v: nothing for 6s, from 40s to 46s",
      "m3: note: period p, video v: no manifest shows 70s to 76s",
    ]
  expect report([one_period(40, "p", 0, "t=10 r=14"), one_period(40, "p", 0, "t=110 r=14")])
    == ["m2: note: period p, video v: no manifest shows 40s to 110s"]
}

test "an outage is reported though the numbers start again" {
  expect report([
    one_period(40, "p", 0, "t=10 r=14", "{by_number} startNumber='6'"),
    one_period(48, "p", 0, "t=46", by_number),
  ])
    == [
      "m2: changed: period p, video v: numbers start at 1, but at 6 in m1",
      "m2: gap: period p, video v: nothing for 6s, from 40s to 46s",
    ]
}

test "an outage that a manifest also has as a gap is printed once, whichever comes first" {
  closed = period("", "id='p' duration='PT40S'")
  cue = period("", "id='cue' duration='PT0S'")
  announced = period("", "id='q' start='PT46S'")
  q = period(level("v", "d=2"), "id='q' start='PT46S'")
  (second, third, depth) = each(
    (closed + q, copy q, 30),
    (closed + q, copy q, 2),
    (closed + announced, copy q, 30),
    (closed + announced, copy q, 2),
    (closed + cue + q, copy q, 30),
    (copy q, closed + q, 30),
  )

  lines = report([
    one_period(40, "p", 0, "t=10 r=14"),
    live(second, window_at(48, depth)),
    live(third, window_at(49, depth)),
  ]).filter(line => line.contains("40s to 46s"))

  expect lines.size == 1 and lines[0].starts_with("m2: gap: between periods")
}

test "so is one within a level" {
  expect report([
    one_period(40, "p", 0, "t=10 r=14"),
    one_period(48, "p", 0, "t=46"),
    one_period(49, "p", 0, "t=20 r=9, t=46 d=2"),
  ]) == ["m2: gap: period p, video v: nothing for 6s, from 40s to 46s"]
}

test "an outage is known again by its times, whatever their clock rate" {
  clock = "{by_time} timescale='{each(1, 48_000)}'"
  p = period(level("v", "d=1 r=-1", clock), "id='p' duration='PT40S'")
  q = period(level("v", "d=1", clock), "id='q' start='PT46S'")
  expect report([live(p), live(period("", "id='p' duration='PT40S'") + q)])
    == ["m2: gap: between periods p and q: nothing for 6s, from 40s to 46s"]
}

test "a stream has outages as it ends, but not if it was never live" {
  (first, second) = (one_period(40, "p", 0, "t=0 r=19"), one_period(48, "q", 46, "t=0"))
  expect report([first, as_static(second)]) == report([first, second])
  expect report([as_static(first), as_static(second)])
    == ["m2: missing: period p: starting at 0s in m1, and now gone"]
}

test "a forecast or a whole file lasts until its Period ends, and hides no later outage" {
  filler = each(steady_level("v", "duration='2'"), "<Representation id='v'/>")
  (duration, expected) = each(
    ("", ""),
    ("duration='PT41S'", "m2: gap: between periods p and q: nothing for 5s, from 41s to 46s"),
    ("duration='PT99S'", "m2: changed: period p: ending at 46s, but at 99s in m1"),
  )

  lines = report([
    live(period(filler, "id='p' {duration}"), window_at(40, 30)),
    one_period(48, "q", 46, "t=0"),
    one_period(52, "r", 50, "t=0"),
  ])

  expect lines.join("")
    == "{expected}m3: gap: between periods q and r: nothing for 2s, from 48s to 50s"
}

test "nor does a forecast that's cut short, or whose Period is replaced" {
  id = each("p", "other")
  expect report([
    one_period(30, "p", 0, "t=10 r=-1"),
    one_period(40, id, 0, "t=10 r=14"),
    one_period(48, "q", 46, "t=0"),
  ]).has("m3: gap: between periods {id} and q: nothing for 6s, from 40s to 46s")
}

test "an outage is exact between clock rates" {
  first = live(period(level("a", "d=90000", "{by_time} timescale='90000'")))
  reports = [0, 1].map(tick => {
    audio = level("a", "t={tick} d=48000", "{by_time} timescale='48000'")
    report([first, live(period(audio, "id='q' start='PT1S'"))])
  })

  expect reports[0] == []
  expect reports[1]
    == ["m2: note: between periods p and q: no manifest shows 1s to 48001/48000s (~1.000021)"]
}

test "a level's skip outside its Period doesn't stand in for the stream's outage" {
  documents = [("t=8 d=1", "a", "t=0 d=1"), ("t=12 d=1", "b", "t=2 d=1")].map(
    ((stray, id, entry)) => {
      live(period(level("a", stray, by_time)) + period(level(id, entry), "id='q' start='PT8S'"))
    }
  )

  expect report(documents).has("m2: note: period q: no manifest shows 9s to 10s")
}

test "thumbnails don't hide an outage" {
  thumbnails = adaptation_set("image", steady_level("t", "duration='10'"))
  video = ["t=10 d=2 r=14", "d=2"].map(entry => adaptation_set("video", level("v", entry, by_time)))
  p = period_of_sets(video[0] + thumbnails)
  q = period_of_sets(video[1] + thumbnails, "id='q' start='PT46S'")
  expect report([live(p, window_at(40, 30)), live(q, window_at(48, 30))])
    == ["m2: gap: between periods p and q: nothing for 6s, from 40s to 46s"]
}

test "the first video isn't late for having come after other media" {
  subtitles = live(period(level("v", "t=10 d=2 r=14", by_time), kind: "text"), window_at(40, 30))
  expect report([subtitles, one_period(48, "q", 46, "t=0")]) == []
}

test "a level of subtitles keeps its own outages" {
  expect report(
    [(40, "t=10 r=14", "t=10 r=14"), (48, "t=20 r=13", "t=46")].map(((edge, video, text)) => {
      sets = adaptation_set("video", level("v", "d=2 {video}", by_time))
        + adaptation_set("text", level("s", "d=2 {text}", by_time))
      live(period_of_sets(sets), window_at(edge, 30))
    })
  ) == ["m2: gap: period p, text s: nothing for 6s, from 40s to 46s"]
}

// The rest draws live streams that stop and resume, in whole seconds, and says what the audit owes
// for each.
type Second = Int where 0 <= it <= 12
type Few = Int where 0 <= it <= 3

// A manifest's publishTime and timeShiftBufferDepth, and which attribute it leaves out, if any.
data Declared { edge: Second, depth: Second, omitted: Few? }

const omissions = ["publishTime", "availabilityStartTime", "timeShiftBufferDepth", "nothing"]

fn Declared.omission(self) -> Str { omissions[@omitted else 3] }

fn Declared.xml(self) -> Text { window_at(@edge + 4, @depth).replace(@omission(), "other") }

fn gap_text(from: Int, to: Int) -> Text { "nothing for {to - from}s, from {from}s to {to}s" }

fn Declared.line(self, previous: Declared, subject: Str, from: Int, to: Int) -> Text {
  is_newer = previous.omission() != "publishTime" and previous.edge < @edge
  if @omission() == "nothing" and is_newer and @edge + 4 - @depth <= from {
    return "gap: {subject}: {gap_text(from, to)}"
  }

  "note: {subject}: no manifest shows {from}s to {to}s"
}

// Its numbers may go back, repeat or skip, but never follow straight on from another's.
data Resumption { pause: Few, extra: Few, tens: Few, declared: Declared }

test "a level's outages are reported, and no others, whatever its numbers do" (
  steps: [Resumption; 4],
  is_by_time: Bool,
) {
  var audit = Audit(), ended = 0
  for index, Resumption { pause, extra, tens, declared } in steps {
    resumed = ended + pause
    template = "{if is_by_time { by_time } else { by_number }} startNumber='{10 * tens}'"
    document = live(period(level("v", "t={resumed} d=1 r={extra}", template)), declared.xml())

    var expected = List<Text>()
    if index > 0 and pause > 0 {
      expected.push(declared.line(steps[index - 1].declared, "period p, video v", ended, resumed))
    }

    findings = audit.add("m", mpd.read(document)).filter(found => found.kind is :gap | :note)
    expect findings.map(found => "{found}") == expected
    ended = resumed + 1 + extra
  }
}

// A level of 1s segments, whose tick 2 is at its Period's start. It may overhang either end.
data DrawnLevel { first: Second, count: Few }
data Act { duration: Second?, tracks: [DrawnLevel; 2] }

// Period n starts at 8n seconds.
data Capture { acts: [Act?; 4], is_renamed: Bool, declared: Declared }

// Each Period has its levels in a set of this kind, and then the `other_sets`.
fn Capture.periods(self, kind: Str = "video", other_sets: Str = "") -> Text {
  var periods = ""
  for id, each in @acts {
    act = each else continue
    var levels = ""
    for name, DrawnLevel { first, count } in act.tracks {
      entry = if count == 0 { "" } else { "t={first} d=1 r={count - 1}" }
      levels += level("{name}{@is_renamed}", entry, "{by_time} presentationTimeOffset='2'")
    }

    duration = act.duration.map(seconds => "duration='PT{seconds}S'") else ""
    sets = adaptation_set(kind, levels) + other_sets
    periods += period_of_sets(sets, "id='{id}' start='PT{8 * id}S' {duration}")
  }

  periods
}

fn Capture.end(self, id: Int) -> Int {
  var end = 8 * id + (@acts[id]?.duration else 100)
  for later in id + 1..4 {
    if @acts[later] is not none { end = min(end, 8 * later) }
  }

  end
}

fn Capture.lists(self, id: Int, track: Int, second: Int) -> Bool {
  DrawnLevel { first, count } = (@acts[id] else return false).tracks[track]
  first <= second - 8 * id + 2 < first + count
}

// The seconds of a Period in which any of its levels plays.
fn Capture.seconds(self, id: Int) -> List<Int> {
  List
    .filled_by(@end(id) - 8 * id, offset => 8 * id + offset)
    .filter(second => @lists(id, 0, second) or @lists(id, 1, second))
}

fn Capture.plays(self, id: Int, track: Int) -> Bool {
  @seconds(id).any(second => @lists(id, track, second))
}

// The stream may resume in each Period that has expired, and once more in those that still play.
fn Capture.stages(self) -> List<List<Int>> {
  Declared { edge, depth, .. } = @declared
  ids = [0, 1, 2, 3].filter(id => @acts[id] is not none)
  expired = ids.filter(id => @declared.omission() == "nothing" and @end(id) <= edge + 4 - depth)
  var stages: List<List<Int>> = expired.map(id => [id])
  stages.push(ids.filter(id => not expired.has(id)))
  stages
}

// Whether a line that ends as in "4s to 6s" includes this second.
fn covers(line: Str, second: Int) -> Bool {
  times = line.words().list().last_items(3).filter_map(word => word.trim_suffix("s").to_int())
  times is [from, to] and from <= second < to
}

// Where one manifest had a Period's media end.
data Reach { period: Int, end: Int, is_listed: Bool = true }

fn check_outages(drawn: [Capture]) {
  var audit = Audit(), shown = List<Reach>(), printed = List<Text>()
  captures = drawn.filter(capture => not capture.periods().is_empty())
  for index, capture in captures {
    manifest = mpd.read(live(capture.periods(), capture.declared.xml()))
    lines = audit.add("m", manifest).map(found => "{found}")
    own_gaps = gaps.find(manifest, Successors()).map(found => "{found}")
    printed.extend(own_gaps)
    between = lines.filter(line => (line.cut(':').0 is "gap" | "note") and not own_gaps.has(line))
    in_levels = between.filter(line => line.contains("video"))

    // A Period's media may be cut short, for as long as the Period stays listed.
    for edit each in shown {
      each.is_listed = each.is_listed and capture.acts[each.period] is not none
      if each.is_listed { each.end = min(each.end, capture.end(each.period)) }
    }

    shown.retain(each => each.end > 8 * each.period)
    var found = between.filter(line => not in_levels.has(line))
    has_left_off = not shown.is_empty()
    for ids in capture.stages() {
      var allowed = List<Text>()
      if has_left_off
          and ids.first_where(id => not capture.seconds(id).is_empty()) is some(first)
          and shown.map(each => each.end).max() is some(ended)
          and ended < capture.seconds(first)[0] {
        resumed = capture.seconds(first)[0]

        // Each of its seconds has been reported, unless it was listed as an overhang.
        for second in ended..resumed {
          expect (printed + between).any(line => covers(line, second))
            or captures[..index].any(each => [0, 1].any(track => each.lists(first, track, second)))
        }

        carried_on = [0, 1].filter(track => {
          capture.plays(first, track) and captures[..index].any(each => {
            each.is_renamed == capture.is_renamed and each.plays(first, track)
          })
        })

        is_said = printed.any(line => line.ends_with(gap_text(ended, resumed)))
          or in_levels.any(line => {
            line.ends_with(" {ended}s to {resumed}s")
              or carried_on.any(track => line.contains("period {first}, video {track}"))
          })

        // If two Periods end last, either may be named.
        for left in shown.filter(each => each.end == ended and not is_said) {
          subject = if left.period == first {
            "period {first}"
          } else {
            "between periods {left.period} and {first}"
          }

          allowed.push(capture.declared.line(captures[index - 1].declared, subject, ended, resumed))
        }
      }

      if not allowed.is_empty() { expect found.size > 0 and allowed.has(found.remove(0)) }
      for id in ids {
        if capture.seconds(id).last() is some(second) {
          shown.push(Reach { period: id, end: second + 1 })
        }
      }
    }

    expect found == []
    printed.extend(between)
  }
}

test "whenever a stream resumes later than it left off, the audit reports the outage once" (
  drawn: [Capture; 4],
) {
  check_outages(drawn)
}

// Drawn captures seldom get past an expired Period, so these list one more Period each time.
test "so it does behind Periods that have expired" (acts: [[Act; 3]; 3], lag: Few) {
  check_outages(List.filled_by(3, index => {
    var listed: [Act?; 4] = [none, none, none, none]
    for id in 0..=index { listed[id] = acts[index][id] }
    declared = Declared { edge: 6 * index, depth: lag, omitted: none }
    Capture { acts: listed, is_renamed: false, declared }
  }))
}

// A set that fills each Period, and that nobody watches or listens to.
type Extra = thumbnails | subtitle_file | subtitle_timeline

table Extra.xml(self) -> Text {
  :thumbnails        => adaptation_set("image", steady_level("x", "duration='10'"))
  :subtitle_file     => adaptation_set("text", "<Representation id='x'/>")
  :subtitle_timeline => adaptation_set("text", level("x", "d=100"))
}

// The gaps and notes of each manifest, if its levels are of this kind and each Period has `extra`.
fn holes(captures: [Capture], kind: Str, extra: Str) -> List<Text> {
  documents = captures
    .filter(capture => not capture.periods().is_empty())
    .map(capture => { live(capture.periods(kind, extra), capture.declared.xml()) })

  as_lines(findings_in(documents).map(each => each.filter(found => found.kind is :gap | :note)))
}

test "once a stream has had video or audio, no other media hides an outage or makes one" (
  drawn: [Capture; 4],
  is_audio: Bool,
  extra: Extra,
) {
  var captures = copy drawn
  track = DrawnLevel { first: 2, count: 1 }
  captures[0].acts = [Act { duration: none, tracks: [track, track] }, none, none, none]

  kind = if is_audio { "audio" } else { "video" }
  expect holes(captures, kind, extra.xml()) == holes(captures, kind, "")
}

test "a stream that has had neither has the outages of its other media" (captures: [Capture; 4]) {
  expect holes(captures, "text", "")
    == holes(captures, "video", "").map(line => line.replace("video", "text"))
}
