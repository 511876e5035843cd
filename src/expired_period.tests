// Audits captures that still list a Period after their window has passed it.
import ./audit_runs { as_lines, findings_in, report }
import ./samples { by_time, level, live, period, timed_period, window_at }

test "segments that leave the window aren't a gap, though an expired Period is still listed" {
  expect report([0, 10, 20].map(first => {
    live(
      timed_period("ad", 0, "r=14") + timed_period("q", 30, "t={first} r=9"),
      window_at(50 + first, 21),
    )
  })) == []
}

test "a stream that resumes late behind an expired Period has an outage" {
  ad = timed_period("ad", 0, "r=14")
  (depth, expected) = each(
    (21, "m2: note: between periods ad and q: no manifest shows 30s to 46s"),
    (30, "m2: gap: between periods ad and q: nothing for 16s, from 30s to 46s"),
    (31, "m2: gap: period q, video v: nothing for 16s, from 30s to 46s"),
  )

  expect report([
    live(ad, window_at(30, depth)),
    live(ad + timed_period("q", 30, "t=16 r=6"), window_at(60, depth)),
  ]) == [expected]
}

test "a whole Period may leave the window from behind an expired one" {
  (duration, depth) = each(("duration='PT30S'", 21), ("duration='PT30S'", 20), ("", 20))
  ad = timed_period("ad", 0, "r=14", duration)
  expect report([
    live(
      ad + timed_period("q", 30, "t=20 r=4") + timed_period("r", 60, "r=4"),
      window_at(70, depth),
    ),
    live(ad + timed_period("r", 60, "r=9"), window_at(80, depth)),
  ]) == []
}

test "an expired Period's own gaps are still reported" {
  (ad, q) = (timed_period("ad", 0, "r=11"), timed_period("q", 30, "r=14"))
  expect report([live(ad + q, window_at(60, 20))])
    == ["m1: gap: period ad, video v: nothing for 6s, from 24s to 30s"]
  expect report([
    live(ad + timed_period("q", 30, ""), window_at(30, 20)),
    live(ad + timed_period("r", 60, "r=9"), window_at(80, 20)),
  ])
    == [
      "m2: gap: period ad, video v: nothing for 6s, from 24s to 30s",
      "m2: note: between periods ad and r: no manifest shows 24s to 60s",
    ]
}

test "what only an expired Period shows isn't part of an outage" {
  expect report([
    live(timed_period("p", 0, "r=4"), window_at(10, 20)),
    live(timed_period("ad", 20, "r=4") + timed_period("q", 30, "t=16 r=6"), window_at(60, 20)),
  ])
    == [
      "m2: note: between periods p and ad: no manifest shows 10s to 20s",
      "m2: note: between periods ad and q: no manifest shows 30s to 46s",
    ]
}

// The rest audits drawn captures twice, with and without an ad from 0s to 4s that every window has
// passed.
type Few = Int where 0 <= it <= 3
type Second = Int where 0 <= it <= 12

// A level of 1s segments.
data Track { first: Few, count: Few }

// Period n starts at 4n + 4 seconds, and may have up to two levels.
data Capture { periods: [[Track?; 2]?; 4], window_start: Second, depth: Second }

fn Track.xml(self, id: Int) -> Text {
  level("{id}", if @count == 0 { "" } else { "t={@first} d=1 r={@count - 1}" }, by_time)
}

fn Capture.xml(self, ad: Str) -> Text {
  var periods = "{ad}"
  for id, listed in @periods {
    tracks = listed else continue
    var levels = ""
    for name, track in tracks { levels += track?.xml(name) else "" }
    periods += period(levels, "id='{id}' start='PT{4 * id + 4}S'")
  }

  live(periods, window_at(4 + @window_start + @depth, @depth))
}

// A Period that comes back between two others is inserted, and the ad may be one of those.
fn lines_but_insertions(captures: [Capture], ad: Str) -> List<Text> {
  findings = findings_in(captures.map(capture => capture.xml(ad)))
  as_lines(findings.map(each => each.filter(found => found.kind is not :inserted)))
}

test "an expired Period neither adds a line to the audit nor hides one" (drawn: [Capture; 4]) {
  // The capture begins by showing that the stream carried straight on from the ad.
  var captures = drawn.filter(capture => capture.periods.any(listed => listed is not none))
  if captures.is_empty() { return }
  captures[0].periods[0] = [Track { first: 0, count: 1 }, none]

  ad = period(level("0", "d=4", by_time) + level("1", "d=4", by_time), "id='ad' duration='PT4S'")
  expect lines_but_insertions(captures, ad) == lines_but_insertions(captures, "")
}
