// Checks that the levels of each AdaptationSet cut their segments at the same instants, so that a
// player can switch between them.
import ./finding { Finding }
import ./fraction { Fraction }
import ./manifest { Level, Manifest, Period }
import ./spans { Key, Meeting, Span }
import ./timeline { Extent, MediaClock, Position, Timescale }

// A finding, and the time that it covers.
data Mismatch { from: Fraction, to: Fraction, finding: Finding }

// Counts a tick from the Period's start, at the product of two levels' clock rates. The ticks of
// both are whole numbers at that rate.
fn shared_tick(clock: MediaClock, ticks: Position, other_rate: Timescale) -> Key {
  (ticks - clock.offset) * other_rate
}

// Two levels of a Period have the same shared tick exactly when they have the same time.
pub proof fn shared_ticks_are_exact(
  a: MediaClock,
  a_tick: Position,
  b: MediaClock,
  b_tick: Position,
) {
  require a.period_start == b.period_start

  claim (shared_tick(a, a_tick, b.timescale) == shared_tick(b, b_tick, a.timescale))
    == a.time_of(a_tick).equals(b.time_of(b_tick))

  same_origin(
    a.period_start.top(),
    a.period_start.bottom(),
    a_tick - a.offset,
    a.timescale,
    b_tick - b.offset,
    b.timescale,
  )
}

// Two times that are counted from one origin, top / bottom, are equal when their offsets are.
proof fn same_origin(top: Int, bottom: Int, a: Int, a_rate: Int, b: Int, b_rate: Int) {
  require bottom > 0
  claim ((top * a_rate + a * bottom) * (bottom * b_rate)
      == (top * b_rate + b * bottom) * (bottom * a_rate))
    == (a * b_rate == b * a_rate)
}

// Lays out a level from its Period's start, since a player trims whatever is before that.
fn shared_spans(level: Level, other_rate: Timescale) -> List<Span<Extent>> {
  claim spans.is_ordered(result)

  var layout = List<Span<Extent>>()
  for run in level.runs {
    from = shared_tick(level.clock, run.start, other_rate)
    to = shared_tick(level.clock, run.end, other_rate)
    span = Span { from, to, step: run.length * other_rate, label: run.extent }
    whole_from = span.key_from(max(from, 0))
    if from < 0 and 0 < whole_from {
      spans.append(edit layout, Span { ..span, from: 0, to: whole_from, step: whole_from })
    }

    if whole_from < to { spans.append(edit layout, Span { ..span, from: whole_from }) }
  }

  layout
}

// A stretch in which two levels differ, in shared ticks, and each one's first segment there.
data Difference { from: Key, to: Key, is_endless: Bool, ours: (Key, Key), theirs: (Key, Key) }
  where from < to

// Whether one of the spans has a segment with this start and end.
spec fn has_segment(layout: [Span<Extent>], from: Int, to: Int) -> Bool {
  any span in layout { span.has(from) and from + span.step == to }
}

spec fn covers(found: [Difference], key: Int) -> Bool {
  any each in found { each.from <= key < each.to }
}

spec fn is_accounted_for(
  found: [Difference],
  span: Span<Extent>,
  key: Int,
  theirs: [Span<Extent>],
) -> Bool {
  (every other in theirs { not span.touches(key, other) })
    or has_segment(theirs, key, key + span.step)
    or covers(found, key)
}

// Whether each level has its segment, and the two overlap without being the same.
spec fn is_real(
  a: (Key, Key),
  ours: [Span<Extent>],
  b: (Key, Key),
  theirs: [Span<Extent>],
) -> Bool {
  has_segment(ours, a.0, a.1) and has_segment(theirs, b.0, b.1) and clash(a, b)
}

spec fn clash(a: (Key, Key), b: (Key, Key)) -> Bool { a.0 < b.1 and b.0 < a.1 and a != b }

// Compares the segments of a meeting with those of the span that they meet, by the first of them.
fn compare(span: Span<Extent>, other: Span<Extent>, meeting: Meeting) -> Difference? {
  proved require span.has(meeting.from)
    and meeting.from < other.to
    and other.from < meeting.from + span.step
  claim if result is none { other.has(meeting.from) and other.step == span.step }
  claim if result is none {
    every key: Key {
      if span.has(key) and meeting.from <= key < other.to { other.has(key) }
    }
  }

  claim if result is some(found) {
    found.from == meeting.from
      and found.to == meeting.to
      and span.has(found.ours.0)
      and found.ours.0 + span.step == found.ours.1
      and other.has(found.theirs.0)
      and found.theirs.0 + other.step == found.theirs.1
      and clash(found.ours, found.theirs)
  }

  key = other.key_at(max(meeting.from, other.from))
  if key == meeting.from and other.step == span.step { return none }

  Difference {
    from: meeting.from,
    to: meeting.to,
    is_endless: span.label is :endless and other.label is :endless,
    ours: (meeting.from, meeting.from + span.step),
    theirs: (key, key + other.step),
  }
}

fn add_difference(edit found: List<Difference>, next: Difference) {
  claim every key: Key {
    covers(found, key) == (covers(old found, key) or next.from <= key < next.to)
  }

  claim every each in found {
    (each.ours == next.ours and each.theirs == next.theirs)
      or any was in old found { each.ours == was.ours and each.theirs == was.theirs }
  }

  if edit found.last() is some(last) and last.to == next.from {
    last.to = next.to
    last.is_endless = next.is_endless
  } else {
    found.push(next)
  }
}

fn differences(ours: [Span<Extent>], theirs: [Span<Extent>]) -> List<Difference> {
  proved require spans.is_ordered(theirs)

  // Each of our segments is clear of theirs, has a twin among them or is in a difference.
  claim every span in ours {
    every key: Key { is_accounted_for(result, span, key, theirs) }
  }

  claim every each in result { is_real(each.ours, ours, each.theirs, theirs) }

  var found = List<Difference>()
  for span in ours {
    meetings = spans.meet(span, theirs)
    for done, meeting in meetings {
      invariant every each in meetings[..done] {
        every key: Key {
          if each.from <= key < each.to { is_accounted_for(found, span, key, theirs) }
        }
      }

      other = theirs[meeting.other else continue]
      if compare(span, other, meeting) is some(next) { add_difference(edit found, next) }
    }
  }

  found
}

fn shared_time(a: Level, b: Level, tick: Key) -> Fraction {
  a.clock.period_start.plus(Fraction(tick, i128(a.clock.timescale) * b.clock.timescale))
}

fn boundary_mismatches(period: Period, a: Level, b: Level) -> List<Mismatch> {
  found = differences(shared_spans(a, b.clock.timescale), shared_spans(b, a.clock.timescale))
  found.filter_map(each => {
    from = shared_time(a, b, each.from)
    to = shared_time(a, b, each.to)
    our_end = shared_time(a, b, each.ours.1)
    their_end = shared_time(a, b, each.theirs.1)

    // Both are trimmed at the Period's end, so it doesn't matter how they differ after it.
    if period.is_over_by(shared_time(a, b, max(each.ours.0, each.theirs.0))) { return none }
    if each.ours.0 == each.theirs.0 and period.is_over_by(our_end.earlier(their_end)) {
      return none
    }

    extent = if each.is_endless { "from {from} on" } else { "from {from} to {to}" }
    detail = "cut differently {extent}: {a.id} has {from} to {our_end}, "
      + "where {b.id} has {shared_time(a, b, each.theirs.0)} to {their_end}"
    subject = "{period.title_of(a)} and {b.id}"
    Mismatch { from, to, finding: Finding { kind: :misaligned, subject, detail } }
  })
}

// Reports a level that ends a whole segment or more before `leader`. An empty level only counts
// until the stream has moved on from its Period, since after that its segments may have left the
// window.
fn lag(period: Period, level: Level, leader: Level, is_current: Bool) -> Mismatch? {
  if level.runs.is_empty() and not is_current { return none }
  lead = try leader.last_start()
  end = level.end()
  if end is some(time) and (lead.is_before(time) or period.is_over_by(time)) { return none }

  state = if end is some(time) { "ends at {time}" } else { "has no segments" }
  detail = "{state}, but {leader.id} has a segment at {lead}"
  finding = Finding { kind: :misaligned, subject: period.title_of(level), detail }
  Mismatch { from: period.start, to: lead.later(period.start), finding }
}

fn set_mismatches(period: Period, set: [Level], is_current: Bool) -> List<Mismatch> {
  // Levels usually share one timeline, and then the first stands for them all.
  var distinct = List<read Level>()
  for level in set {
    if level.addresses is :whole_file(_) { continue }
    if distinct.any(each => each.clock == level.clock and each.runs == level.runs) { continue }
    distinct.push(level)
  }

  var found = List<Mismatch>()
  for index, level in distinct {
    for other in distinct[index + 1..] { found.append(boundary_mismatches(period, level, other)) }
  }

  for level in set {
    if level.addresses is :whole_file(_) { continue }
    if distinct.filter_map(leader => lag(period, level, leader, is_current)).first() is some(late) {
      found.push(late)
    }
  }

  found
}

fn find(manifest: Manifest) -> List<Mismatch> {
  var found = List<Mismatch>()
  for index, period in manifest.periods {
    is_current = not manifest.has_moved_on(period, manifest.periods[index + 1..])
    for set in period.levels.chunks_by(level => level.set) {
      found.append(set_mismatches(period, set, is_current))
    }
  }

  found
}

// The previous manifest's mismatches, by subject and in order of time.
pub type Alignment { known: Map<Text, List<Mismatch>> }

pub fn Alignment.new() -> Alignment { Alignment { known: Map() } }

// Whether the previous manifest had a mismatch of the same levels, at a time that touches this
// one's.
spec fn Alignment.has_seen(self, mismatch: Mismatch) -> Bool {
  @known.get(mismatch.finding.subject) is some(known) and any each in known {
    not each.to.precedes(mismatch.from) and not mismatch.to.precedes(each.from)
  }
}

// A mismatch slides and grows with the window, so it's the same one if the two touch.
fn Alignment.continues(self, mismatch: Mismatch) -> Bool {
  claim if result { @has_seen(mismatch) }

  known = @known.get(mismatch.finding.subject) else return false
  next = known.get(known.partition_point(each => each.to.is_before(mismatch.from)))
  next is some(each)
    and not each.to.is_before(mismatch.from)
    and not mismatch.to.is_before(each.from)
}

// Returns the mismatches that begin in the next manifest.
pub fn Alignment.add(edit self, manifest: Manifest) -> List<Finding> {
  // A mismatch is only held back if it carries on from one in the previous manifest.
  claim every mismatch in find(manifest) {
    result.has(mismatch.finding) or (old self).has_seen(mismatch)
  }

  claim every subject, known in @known {
    every each in known { each.finding.subject == subject and find(manifest).has(each) }
  }

  var findings = List<Finding>(), current = Map<Text, List<Mismatch>>()
  for mismatch in find(manifest) {
    if not @continues(mismatch) { findings.push(mismatch.finding) }
    current.get_or_insert(mismatch.finding.subject, []).push(mismatch)
  }

  @known = current
  findings
}
