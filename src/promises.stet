// What a manifest promised about one level's segments, and which of those promises a later one
// breaks.
part proofs/promises

import ./fraction { Fraction }
import ./manifest { Level }
import ./spans { Key, Meeting, Span }
import ./timeline { MediaClock, Position, Run }

// A place where a timeline steps back over a whole segment.
pub data Restart { ended: Key, resumed: Key }

// One manifest's listing of the level. `index` counts the manifests. `end` is the key where its
// last entry ends, so any segment from there on is from before a restart.
pub data Edition { name: Text, index: Size, clock: MediaClock, restarts: List<Restart>, end: Key }

fn steps_back(run: Run, next: Run) -> Bool { next.start <= run.end - run.length }

fn restarts(runs: [Run]) -> List<Restart> {
  var found = List<Restart>()
  for i in 1..runs.size {
    if steps_back(runs[i - 1], runs[i]) {
      found.push(Restart { ended: runs[i - 1].end, resumed: runs[i].start })
    }
  }

  found
}

// `first_key` is the key of the run's first segment, which a span may have lost since.
pub data Promise { edition: Frozen<Edition>, run: Run, first_key: Key }

pub type Listing = List<Span<Promise>>

spec fn first_key_of(run: Run, is_by_time: Bool) -> Int {
  if is_by_time { run.start } else { run.number }
}

spec fn end_key(run: Run, is_by_time: Bool) -> Int {
  if is_by_time { run.end } else { run.next_number() }
}

spec fn stands_for(span: Span<Promise>, run: Run, clock: MediaClock, is_by_time: Bool) -> Bool {
  span.from == first_key_of(run, is_by_time)
    and span.to == end_key(run, is_by_time)
    and span.step == (if is_by_time { run.length } else { 1 })
    and span.label.first_key == span.from
    and span.label.run == run
    and identical(span.label.edition.clock, clock)
}

fn span_of(run: Run, edition: Frozen<Edition>, is_by_time: Bool) -> Span<Promise> {
  (from, to, step) = keys_of(run, is_by_time)
  Span { from, to, step, label: Promise { edition, run, first_key: from } }
}

// Returns the first key, the end and the step.
fn keys_of(run: Run, is_by_time: Bool) -> (i128, i128, i128) {
  if is_by_time { return (run.start, run.end, run.length) }
  (run.number, run.number + run.count(), 1)
}

// Returns the segments that a $Time$ timeline has stepped back over, and hasn't reached again.
fn stranded(runs: [Run], edition: Frozen<Edition>) -> Listing {
  var found = Listing(), highest: Position = 0, reached = timeline.limit
  for i in reverse 1..runs.size {
    highest = max(highest, runs[i].end)
    if steps_back(runs[i - 1], runs[i]) { reached = highest }

    span = span_of(runs[i - 1], edition, is_by_time: true)
    from = span.key_from(max(reached, span.from))
    if from < span.to { found.push(span.part(from, span.to)) }
  }

  found.sorted_by(span => span.from)
}

// Keys a level's segments by what their addresses depend on.
pub fn listing(level: Level, name: Str, index: Size) -> Listing {
  claim spans.is_ordered(result)

  // Unless the keys step back, each run has a span with all of its segments, on the level's clock.
  spec by_time = level.is_by_time()
  claim if every i in 1..level.runs.size {
    end_key(level.runs[i - 1], by_time) <= first_key_of(level.runs[i], by_time)
  } {
    result.size == level.runs.size
      and every i, span in result { stands_for(span, level.runs[i], level.clock, by_time) }
  }

  is_by_time = level.is_by_time()
  edition = Frozen.of(Edition {
    name,
    index,
    clock: level.clock,
    restarts: if is_by_time { restarts(level.runs) } else { [] },
    end: level.runs.last().map(run => keys_of(run, is_by_time).1) else 0,
  })

  var listed = Listing()
  for done, run in level.runs {
    invariant if every i in 1..level.runs.size {
      end_key(level.runs[i - 1], by_time) <= first_key_of(level.runs[i], by_time)
    } {
      listed.size == done
        and every i, span in listed { stands_for(span, level.runs[i], level.clock, by_time) }
    }

    spans.append(edit listed, span_of(run, edition, is_by_time))
  }

  if edition.restarts.is_empty() { return listed }
  for span in stranded(level.runs, edition) { spans.append(edit listed, span) }
  listed
}

pub data Timing { start: Fraction, duration: Fraction }

pub spec fn whole_steps(distance: Int, step: Int) -> Int {
  require step > 0

  distance.floor_div(step)
}

// A segment's exact start is `start_top / start_bottom` seconds.
pub spec fn start_top(span: Span<Promise>, key: Int) -> Int {
  Promise { edition, run, first_key } = span.label
  MediaClock { period_start, offset, timescale } = edition.clock
  ticks = run.start + whole_steps(key - first_key, span.step) * run.length
  period_start.top() * timescale + (ticks - offset) * period_start.bottom()
}

pub spec fn start_bottom(span: Span<Promise>) -> Int {
  span.label.edition.clock.period_start.bottom() * span.label.edition.clock.timescale
}

// Whether both spans have a segment with this key, and it starts at different times in them.
pub spec fn has_moved(before: Span<Promise>, after: Span<Promise>, key: Int) -> Bool {
  before.has(key)
    and after.has(key)
    and start_top(before, key) * start_bottom(after) != start_top(after, key) * start_bottom(before)
}

pub spec fn starts_before(span: Span<Promise>, key: Int, time: Fraction) -> Bool {
  start_top(span, key) * time.bottom() < time.top() * start_bottom(span)
}

pub fn timing(span: Span<Promise>, key: Key) -> Timing {
  claim result.start.top() == start_top(span, key) and result.start.bottom() == start_bottom(span)

  Promise { edition, run, first_key } = span.label
  ticks = run.start + (key - first_key).floor_div(span.step) * run.length
  Timing { start: edition.clock.time_of(ticks), duration: edition.clock.seconds(run.length) }
}

pub fn end_time(span: Span<Promise>, to: Key) -> Fraction {
  last = timing(span, span.key_at(to - 1))
  last.start.plus(last.duration)
}

// `changed` holds the position in the new listing of the span that the segments meet.
pub type Outcome = changed(Size) | gone

// What became of the segments from one key up to another.
pub data Fate { from: Key, to: Key, outcome: Outcome }

// How a span's segments compare with those that they meet. If they're `stretched`, the first starts
// on time, and the rest may not.
type Verdict = kept | shifted | stretched

// Judges the segments from the key `from` on, by the first of them.
fn judge(before: Span<Promise>, after: Span<Promise>, from: Key) -> Verdict {
  proved require before.has(from) and from < after.to and after.from < from + before.step
  claim if result is :kept {
    every key: Key { not has_moved(before, after, key) }
  }

  counterpart = after.key_at(max(from, after.from))
  was = timing(before, from)
  now = timing(after, counterpart)
  if counterpart != from or not was.start.equals(now.start) { return :shifted }
  if not was.duration.equals(now.duration) or before.step != after.step { return :stretched }

  prove every key: Key { not has_moved(before, after, key) } by {
    if before.has(key) and after.has(key) { stays_in_step(before, after, from, counterpart, key) }
  }

  :kept
}

spec fn Fate.changes(self, key: Int, index: Int) -> Bool {
  @outcome is :changed(at) and at == index and @from <= key < @to
}

// Whether every segment that both spans have, at different times, is among the changed. `index` is
// the position of `after`.
spec fn covers_moves(
  found: [Fate],
  before: Span<Promise>,
  after: Span<Promise>,
  index: Int,
) -> Bool {
  every key: Key {
    if has_moved(before, after, key) {
      any fate in found { fate.changes(key, index) }
    }
  }
}

// Whether each segment of `before`, from one key up to another, touches the span `after`.
pub spec fn all_meet(before: Span<Promise>, from: Int, to: Int, after: Span<Promise>) -> Bool {
  after.from < from + before.step and every key: Key {
    if before.has(key) and key < to { key < after.to }
  }
}

// Returns the segments of `before` that a new listing doesn't keep as they were.
pub fn fates(before: Span<Promise>, listed: [Span<Promise>]) -> List<Fate> {
  // No segment moves unnoticed.
  claim if spans.is_ordered(listed) {
    every index, after in listed { covers_moves(result, before, after, index) }
  }

  claim every fate in result {
    if fate.outcome is :changed(index) {
      index < listed.size and all_meet(before, fate.from, fate.to, listed[index])
    }
  }

  // No segment that's still listed is called gone.
  claim if spans.is_ordered(listed) {
    every fate in result {
      fate.outcome is not :gone
        or every after in listed { after.to <= fate.from or fate.to <= after.from }
    }
  }

  // The fates are in order and split no segment.
  claim every fate in result { before.has(fate.from) and fate.from < fate.to <= before.to }
  claim every j in 0..result.size {
    every i in 0..j { result[i].to <= result[j].from }
  }

  // Every segment that the listing doesn't touch is gone.
  claim every key: Key {
    if before.is_clear_of(key, listed) {
      any fate in result { fate.outcome is :gone and fate.from <= key < fate.to }
    }
  }

  var found = List<Fate>()
  meetings = spans.meet(before, listed)
  for done, Meeting { from, to, other } in meetings {
    invariant every meeting in meetings[..done] {
      if meeting.other is some(index) {
        every key: Key {
          if meeting.from <= key < meeting.to and has_moved(before, listed[index], key) {
            any fate in found { fate.changes(key, index) }
          }
        }
      }
    }

    invariant every fate in found {
      every later in meetings[done..] { fate.to <= later.from }
    }

    invariant every meeting in meetings[..done] {
      meeting.other is not none
        or found.has(Fate { from: meeting.from, to: meeting.to, outcome: :gone })
    }

    index = other else {
      found.push(Fate { from, to, outcome: :gone })
      continue
    }

    match judge(before, listed[index], from) {
      :kept => {}
      :shifted => found.push(Fate { from, to, outcome: :changed(index) })
      :stretched => {
        second = min(from + before.step, to)
        found.push(Fate { from, to: second, outcome: :changed(index) })
        if second < to {
          found.push(Fate { from: second, to, outcome: :changed(index) })
        }
      }
    }
  }

  found
}

// Returns the first key of these that starts at `time` or later, or `to` if none does.
pub fn first_key_since(span: Span<Promise>, from: Key, to: Key, time: Fraction) -> Key {
  proved require span.has(from) and from < to <= span.to
  claim from <= result <= to
  claim result == to or span.has(result)
  claim every key: Key {
    if result <= key < to { not starts_before(span, key, time) }
  }

  var low = from, high = to
  while low < high {
    invariant from <= low <= high <= to and (low == high or span.has(low))

    // `high` is always an answer, though there may be an earlier one.
    invariant high == to or (span.has(high) and not starts_before(span, high, time))

    middle = span.key_at(low + (high - low) / 2)
    if timing(span, middle).start.is_before(time) {
      low = min(middle + span.step, high)
    } else {
      high = middle
    }
  }

  prove every key: Key {
    if high <= key < to { not starts_before(span, key, time) }
  } by {
    if high <= key { starts_in_order(span, high, key, time) }
  }

  high
}

// Whether the segments from `key`, which a new listing doesn't have, ought to be there.
pub fn is_missing(
  before: Span<Promise>,
  key: Key,
  listed: [Span<Promise>],
  has_been_live: Bool,
) -> Bool {
  require listed.size > 0

  // Nothing that has left the front of a live window is missing.
  claim if has_been_live and key < listed[0].from { not result }

  // Any other segment that was listed is.
  claim if before.label.run.extent is :listed and not result {
    has_been_live and key < listed[0].from
  }

  is_forecast = before.label.run.extent is not :listed
  if is_forecast and key >= listed[0].label.edition.end { return false }
  not (has_been_live and key < listed[0].from)
}

// Returns the timing of the segment whose key is closest to `key`, in or just after the span at
// `index`. With $Time$ a moved segment has a new key, and this is the best guess at which it is.
pub fn closest_timing(listed: [Span<Promise>], index: Size, key: Key) -> Timing {
  claim if spans.is_ordered(listed) and listed[index].has(key) {
    result.start.top() == start_top(listed[index], key)
      and result.start.bottom() == start_bottom(listed[index])
  }

  span = listed[index]
  below = span.key_at(max(key, span.from))
  (next, above) = if below + span.step < span.to or index + 1 == listed.size {
    (index, below + span.step)
  } else {
    (index + 1, listed[index + 1].from)
  }

  if above < listed[next].to and above - key < key - below {
    timing(listed[next], above)
  } else {
    timing(span, below)
  }
}

// Returns how much one segment's length has changed, or none if it has moved.
fn resizing(before: Span<Promise>, key: Key, listed: [Span<Promise>], index: Size) -> Fraction? {
  proved require spans.is_ordered(listed) and index < listed.size
  claim if has_moved(before, listed[index], key) { result is none }

  (was, now) = (timing(before, key), closest_timing(listed, index, key))
  if was.start.equals(now.start) { was.duration.distance_to(now.duration) } else { none }
}

// Returns the most that any of these segments' lengths has changed, or none if one has also moved,
// since that has to be reported however small it is. They meet the span at `index`.
pub fn change_in_length(
  before: Span<Promise>,
  from: Key,
  to: Key,
  listed: [Span<Promise>],
  index: Size,
) -> Fraction? {
  proved require before.has(from) and from < to <= before.to
  proved require spans.is_ordered(listed) and index < listed.size
  proved require all_meet(before, from, to, listed[index])
  claim every key: Key {
    if from <= key < to and has_moved(before, listed[index], key) { result is none }
  }

  size = try resizing(before, from, listed, index)
  second = from + before.step
  if second >= to { return size }

  // Several only keep their starts if each has been cut into a whole number of new segments.
  after = listed[index]
  if before.step % after.step != 0 { return none }

  // Both spans are evenly spaced, so the second and the last vouch for those between.
  last = before.key_at(to - 1)
  second_size = try resizing(before, second, listed, index)
  last_size = try resizing(before, last, listed, index)
  prove before.has(second) and last < after.to
  prove every key: Key {
    if second <= key <= last { not has_moved(before, after, key) }
  } by {
    if second <= key <= last and before.has(key) and after.has(key) {
      stays_between(before, after, second, last, key)
    }
  }

  size.later(second_size).later(last_size)
}
