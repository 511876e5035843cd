// Audits drawn captures twice, with and without an ad from 0s to 4s that every window has passed.
import ./audit_runs { as_lines, findings_in }
import ./samples { by_time, level, live, period, window_at }

type Few = Int where 0 <= it <= 3
type Second = Int where 0 <= it <= 12

// A level of 1s segments.
data Track { first: Few, count: Few }

// Period n starts at 4n + 4 seconds, and may have up to two levels.
data Capture { periods: [[Track?; 2]?; 4], window_start: Second, depth: Second }

fn Track.xml(self, id: Int) -> Text {
  level("{id}", if @count == 0 { "" } else { "t={@first} d=1 r={@count - 1}" }, by_time)
}

fn Capture.xml(self, ad: Str) -> Text {
  var periods = "{ad}"
  for id, listed in @periods {
    tracks = listed else continue
    var levels = ""
    for name, track in tracks { levels += track?.xml(name) else "" }
    periods += period(levels, "id='{id}' start='PT{4 * id + 4}S'")
  }

  live(periods, window_at(4 + @window_start + @depth, @depth))
}

// A Period that comes back between two others is inserted, and the ad may be one of those.
fn lines_but_insertions(captures: [Capture], ad: Str) -> List<Text> {
  findings = findings_in(captures.map(capture => capture.xml(ad)))
  as_lines(findings.map(each => each.filter(found => found.kind is not :inserted)))
}

test "an expired Period neither adds a line to the audit nor hides one" (drawn: [Capture; 4]) {
  // The capture begins by showing that the stream carried straight on from the ad.
  var captures = drawn.filter(capture => capture.periods.any(listed => listed is not none))
  if captures.is_empty() { return }
  captures[0].periods[0] = [Track { first: 0, count: 1 }, none]

  ad = period(level("0", "d=4", by_time) + level("1", "d=4", by_time), "id='ad' duration='PT4S'")
  expect lines_but_insertions(captures, ad) == lines_but_insertions(captures, "")
}
