// Plays the part of a sound live packager, in whole seconds, and expects a clean audit however its
// Periods, levels and segments leave the front of the window.
import ./audit { Audit }
import ./fraction { Fraction }
import ./lookup { Lookup }
import ./mpd
import ./samples {
  adaptation_set, as_static, by_number, by_time, level, live, period_of_sets, steady_level,
  window_at,
}

type Few = Int where 0 <= it <= 3
type Seconds = Int where 0 <= it <= 12
type Scheme = numbered | timed | steady

// One Period. Its last segments may overhang it.
data Show {
  length: Seconds,
  scheme: Scheme,
  offset: Seconds,
  extra_video_length: Few,
  extra_audio_length: Few?,  // none if it's silent
  states_duration: Bool,
}

type Shows = List<Show> where 1 <= it.size <= 6

data Packager {
  extra_depth: Seconds,
  states_window: Bool,
  slack: [Few; 3],  // how much longer each level keeps its segments
  linger: Seconds,  // how much longer a Period stays listed
  notice: Few,      // how early a Period is announced
  omits_empty_sets: Bool,
}

fn Packager.depth(self) -> Int { 1 + @extra_depth }

// Returns a level with the segments that play between two times in the Period, and their count.
fn Show.level(self, id: Str, length: Int, from: Int, to: Int) -> (Text, Int) {
  var listed = List<Int>()
  for index in 0..@length.ceil_div(length) {
    if from < min((index + 1) * length, @length) and index * length < to { listed.push(index) }
  }

  clock = "timescale='10' presentationTimeOffset='{@offset}'"
  if @scheme is :steady {
    return (steady_level(id, "{clock} duration='{10 * length}'"), listed.size)
  }

  first = listed.first() else 0
  entry = "t={@offset + 10 * first * length} d={10 * length} r={listed.size - 1}"
  media = if @scheme is :timed { "{by_time}" } else { "{by_number} startNumber='{first + 1}'" }
  (level(id, if listed.is_empty() { "" } else { entry }, "{media} {clock}"), listed.size)
}

// A fixed duration claims its whole Period, so only a stated window can show that it isn't playing.
fn Packager.may_list_idle(self, show: Show) -> Bool { @states_window or show.scheme is not :steady }

fn Packager.period(self, id: Int, show: Show, start: Int, edge: Int) -> Text {
  var tracks: List<(Str, Int, Int, Int)> = [("video", 1 + show.extra_video_length, 0, 2)], sets = ""
  if show.extra_audio_length is some(extra) { tracks.push(("audio", 1 + extra, 2, 3)) }
  for (kind, length, first_id, end_id) in tracks {
    var levels = "", segments = 0
    for level_id in first_id..end_id {
      from = edge - @depth() - @slack[level_id] - start
      (xml, count) = show.level("{level_id}", length, from, edge - start)
      levels += xml
      segments += count
    }

    if segments > 0 or (@may_list_idle(show) and not @omits_empty_sets) {
      sets += adaptation_set(kind, levels)
    }
  }

  // An open Period promises at least one segment, so an empty one has to give its duration.
  duration = if show.states_duration or show.length == 0 {
    "duration='PT{show.length}S'"
  } else {
    ""
  }

  period_of_sets(sets, "id='{id}' start='PT{start}S' {duration}")
}

fn Packager.manifest(self, shows: [Show], edge: Int) -> Text {
  var periods = "", start = 0
  for id, show in shows {
    if edge - @depth() - @linger < start + show.length and start < edge + @notice {
      periods += @period(id, show, start, edge)
    }

    start += show.length
  }

  window = if @states_window { window_at(edge, @depth()) } else { "" }
  if edge < start { return live(periods, window) }
  as_static(live(periods, "{window} mediaPresentationDuration='PT{start}S'"))
}

test "a healthy live stream of many Periods has no problems" (
  shows: Shows,
  drawn: Packager,
  pauses: [Seconds; 3],
) {
  // A level that outlasted the whole of the next Period would have a real hole, unless the manifest
  // says that both have expired.
  may_leave_hole = shows.any(show => show.scheme is :steady or show.extra_audio_length is none)
  var packager = copy drawn
  if may_leave_hole and not packager.states_window { packager.slack = [0, 0, 0] }

  total = shows.sum(show => show.length)
  var reader = mpd.Reader(), audit = Audit(), edge = 0
  while edge < total {
    // The capture starts while the stream is live, or it would pass for one on demand.
    pause = if edge == 0 { 1 } else { 1 + pauses[audit.manifests % 3] }
    edge = min(edge + pause, total)
    findings = audit.add("m", reader.read_next(packager.manifest(shows, edge)))

    // There's only a note if the capture skips some time.
    expect findings.filter(found => found.kind is not :note or pause <= packager.depth()) == []
  }

  expect audit.problems == 0
}

test "a healthy live stream never stalls a player inside its window" (
  shows: Shows,
  drawn: Packager,
  behind: Seconds,
) {
  packager = Packager { ..drawn, states_window: true }
  var reader = mpd.Reader(), audit = Audit(Fraction(behind % (packager.depth() + 1)))
  for edge in 1..=shows.sum(show => show.length) {
    expect audit.add("m", reader.read_next(packager.manifest(shows, edge))) == []
  }
}

test "any moment of a healthy stream needs one segment of each level of its own Period" (
  shows: Shows,
  packager: Packager,
  position: u8,
) {
  total = shows.sum(show => show.length)
  if total == 0 { return }
  second = Int(position) % total

  var expected = List<Text>(), start = 0
  for id, show in shows {
    if start <= second < start + show.length {
      var tracks: List<(Str, Int)> = [
        ("video 0", 1 + show.extra_video_length),
        ("video 1", 1 + show.extra_video_length),
      ]
      if show.extra_audio_length is some(extra) { tracks.push(("audio 2", 1 + extra)) }
      for (name, length) in tracks {
        from = second - (second - start) % length
        expected.extend(["period {id}, {name}", "  {from}s to {from + length}s"])
      }
    }

    start += show.length
  }

  var lookup = Lookup(:elapsed(Fraction(second)))
  for edge in 1..=total { lookup.add("m", mpd.read(packager.manifest(shows, edge))) }
  expect lookup.report().map(line => "{line.cut(':').0}") == expected
  expect lookup.is_playable()
}

type Loss = segments | level | set | period

test "whatever the Period at the live edge loses is reported" (
  shows: Shows,
  packager: Packager,
  loss: Loss,
) {
  for edge in 1..shows.sum(show => show.length) {
    var manifest = mpd.read(packager.manifest(shows, edge)), audit = Audit()
    index = manifest.periods.find_where(period => {
      period.has(Fraction(edge - 1)) and period.has(Fraction(edge))
    }) else continue

    _ = audit.add("m1", manifest)
    subject = manifest.periods[index].title()
    match loss {
      :segments => manifest.periods[index].levels[0].runs.clear()
      :level => _ = manifest.periods[index].levels.remove(0)
      :set => manifest.periods[index].levels.retain(each => each.kind != "video")
      :period => _ = manifest.periods.remove(index)
    }

    expect audit.add("m2", manifest).any(found => {
      (found.kind is :missing | :changed) and found.subject.starts_with(subject)
    })
  }
}
