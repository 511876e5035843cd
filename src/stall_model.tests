// Checks the report on stalls against a model that lists every second of media, and looks back
// through the earlier manifests for all that it needs.
import random { Rng }
import ./audit { Audit }
import ./fraction { Fraction }
import ./mpd
import ./samples { adaptation_set, as_static, by_time, level, live, period_of_sets, steady_level }

const forever = 100                                         // later than any time that's drawn
const kinds = ["audio", "video", "text", "video", "audio"]  // by a level's id

// `listed` has the starts of one-second segments, from the start of their Period.
type Filling = whole_file | forecast | listed(List<Int>)
data Offer { id: Int, filling: Filling }
data Show { id: Int, start: Int, duration: Int?, offers: List<Offer> }
data Capture { is_live: Bool, edge: Int, delay: Int?, end: Int?, shows: List<Show> }

fn draw_filling(edit rng: Rng, edge: Int) -> Filling {
  match rng.below(10) {
    0 => :whole_file
    1 => :forecast
    2 => :listed([])
    else => {
      var starts = List<Int>()
      for start in max(edge - 2 - rng.below(12), -1)..edge + 2 - rng.below(5) {
        if rng.below(8) > 0 { starts.push(start) }
      }

      :listed(starts)
    }
  }
}

fn draw_show(edit rng: Rng, id: Int, edge: Int) -> Show {
  start = 6 * id + rng.below(2)
  is_empty = rng.below(5) == 0
  var offers = List<Offer>()
  for level_id in 0..kinds.size {
    if rng.below(3) == 0 { continue }
    filling = if is_empty { Filling.listed([]) } else { draw_filling(edit rng, edge - start) }
    offers.push(Offer { id: level_id, filling })
  }

  rng.shuffle(edit offers)
  Show { id, start, duration: if rng.below(5) == 0 { rng.below(8) } else { none }, offers }
}

fn draw_capture(edit rng: Rng, edge: Int) -> Capture {
  first = rng.below(min(edge / 6, 2) + 1)
  count = 1 + rng.below(3 - first)
  Capture {
    is_live: rng.below(10) > 0,
    edge,
    delay: if rng.below(10) > 0 { rng.below(5) } else { none },
    end: if rng.below(10) == 0 { rng.below(20) } else { none },
    shows: List.filled_by(count, i => draw_show(edit rng, first + i, edge)),
  }
}

fn seconds(name: Str, value: Int?) -> Text { value.map(count => "{name}='PT{count}S'") else "" }

fn Offer.xml(self) -> Text {
  adaptation_set(kinds[@id], match @filling {
    :whole_file => "<Representation id='{@id}'/>"
    :forecast => steady_level("{@id}", "duration='4'")
    :listed(starts) => {
      entries = starts.map(start => "t={3 * (start + 1)} d=3").join(",")
      level("{@id}", entries, "{by_time} timescale='3' presentationTimeOffset='3'")
    }
  })
}

fn Capture.xml(self) -> Text {
  periods = @shows.map(show => {
    sets = show.offers.map(offer => offer.xml()).join("")
    duration = seconds("duration", show.duration)
    period_of_sets(sets, "id='{show.id}' start='PT{show.start}S' {duration}")
  })

  document = live(
    periods.join(""),
    "availabilityStartTime='{Moment.epoch()}' publishTime='{Moment.from_seconds(@edge)}' "
      + "{seconds("suggestedPresentationDelay", @delay)} "
      + seconds("mediaPresentationDuration", @end),
  )

  if @is_live { document } else { as_static(document) }
}

fn Capture.end_of(self, show: Show) -> Int {
  cutoff = @shows.first_where(next => next.id > show.id)?.start else @end else forever
  min(cutoff, show.start + (show.duration else forever))
}

// The seconds that a level fills inside its Period.
fn Capture.filled(self, show: Show, offer: Offer) -> List<Int> {
  var filled = List<Int>()
  for second in show.start..@end_of(show) {
    if offer.filling is :listed(starts) and not starts.has(second - show.start) { continue }
    filled.push(second)
  }

  filled
}

fn Capture.has_media(self, show: Show) -> Bool {
  show.offers.any(offer => kinds[offer.id] != "text" and not @filled(show, offer).is_empty())
}

// A level, with the time at which its media starts or ends.
data Mark { show: Int, offer: Int, time: Int }

// Where each level of a kind ends, in the Period that the late rule takes in the last capture.
fn ends(captures: [Capture], kind: Str) -> List<Mark> {
  now = captures[captures.size - 1]
  show = now.shows.last_where(each => {
    each.start <= now.edge
      and captures.any(was => was.shows.any(same => same.id == each.id and was.has_media(same)))
  }) else now.shows[0]

  show.offers.filter(offer => kinds[offer.id] == kind).map(offer => {
    history = captures.filter_map(was => {
      same = try was.shows.first_where(each => each.id == show.id)
      was.filled(same, try same.offers.first_where(each => each.id == offer.id)).max()
    })

    time = history.last().map(last => min(last + 1, now.end_of(show))) else show.start
    Mark { show: show.id, offer: offer.id, time }
  })
}

fn Capture.starts(self, kind: Str) -> List<Mark> {
  show = @shows.first_where(each => @has_media(each)) else return []
  show.offers.filter(offer => kinds[offer.id] == kind).filter_map(offer => {
    Mark { show: show.id, offer: offer.id, time: try @filled(show, offer).min() }
  })
}

// Where the player is in the last capture, if that's judged.
fn judged_position(captures: [Capture], delay: Int?) -> Int? {
  now = captures[captures.size - 1]
  position = now.edge - (try (delay else now.delay))
  is_judged = now.is_live
    and captures.count(each => each.edge >= now.edge) == 1
    and captures.any(each => each.shows.any(show => show.start <= position))
    and position < (now.end else forever)
  if is_judged { position } else { none }
}

// What one judged capture has for a kind. It's starved if `distance` isn't 0.
data Verdict { index: Int, show: Int = 0, distance: Int = 0, reason: Text = "" }

fn judge(captures: [Capture], kind: Str, position: Int) -> Verdict {
  index = captures.size - 1
  late = ends(captures, kind).filter(mark => mark.time < position)
  gone = captures[index].starts(kind).filter(mark => mark.time > position)
  (verb, named) = if late.is_empty() { ("starts", gone) } else { ("ends", late) }
  worst = named.max_by(mark => (mark.time - position).abs()) else return Verdict { index }
  reason = "{verb} at {worst.time}s in {named.map(mark => "{mark.offer}").join(", ")}"
  Verdict { index, show: worst.show, distance: (worst.time - position).abs(), reason }
}

// The last capture's line for a kind.
fn expected_line(captures: [Capture], kind: Str, delay: Int?) -> Text? {
  position = try judged_position(captures, delay)
  now = judge(captures, kind, position)

  // Goes back through any stall, to the verdict before it.
  var stalled = List<Verdict>(), fed: Int? = none
  for index in reverse 0..now.index {
    verdict =
      judge(captures[..=index], kind, judged_position(captures[..=index], delay) else continue)
    if verdict.distance == 0 {
      fed = index
      break
    }

    stalled.push(verdict)
  }

  if stalled.last() is some(first) {
    if now.distance > 0 { return none }
    return "note: period {first.show}, {kind}: the stall since {first.index} is over, "
      + "at worst {try stalled.map(each => each.distance).max()}s short"
  }

  if now.distance > 0 {
    return "stall: period {now.show}, {kind}: a player {captures[now.index].edge - position}s "
      + "behind is at {position}s, but media {now.reason}"
  }

  previous = try fed
  if not captures[previous + 1..].any(each => each.edge == captures[previous].edge) { return none }
  marks = ends(captures[..=previous], kind).filter(mark => mark.time < position)
  end = try marks.min_by(mark => mark.time)
  "note: period {end.show}, {kind}: may have stalled at {end.time}s, while {previous} was repeated"
}

test "each manifest's report ends with the model's lines on stalls, and has no others" (seed: u64) {
  var rng = random.new(seed)
  delay: Int? = if rng.below(4) == 0 { rng.below(5) } else { none }
  var reader = mpd.Reader(), audit = Audit(delay.map(length => Fraction(length)))
  var captures = List<Capture>(), edge = 0
  for index in 0..16 {
    edge = max(edge + rng.below(5) - 1, 0)
    captures.push(draw_capture(edit rng, edge))
    expected = ["video", "audio"].filter_map(kind => expected_line(captures, kind, delay))
    lines = audit.add("{index}", reader.read_next(captures[index].xml())).map(found => "{found}")
    expect lines.filter(line => line.contains("stall")) == expected
    expect lines.last_items(expected.size) == expected
  }
}
