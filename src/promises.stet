// What a manifest promised about one level's segments, and which of those promises a later one
// breaks.
import ./fraction { Fraction }
import ./manifest { Level }
import ./spans { Key, Meeting, Span }
import ./timeline { MediaClock, Position, Run }

// One manifest's listing of the level. `index` counts the manifests.
pub data Edition { name: Text, index: Size, clock: MediaClock }

// `first_key` is the key of the run's first segment, which a span may have lost since.
pub data Promise { edition: Frozen<Edition>, run: Run, first_key: Key }

pub type Listing = List<Span<Promise>>

// Keys a level's segments by what their addresses depend on.
pub fn listing(level: Level, name: Str, index: Size) -> Listing {
  edition = Frozen.of(Edition { name, index, clock: level.clock })
  is_by_time = level.is_by_time()
  var listed = Listing()
  for run in level.runs {
    (from, to, step) = if is_by_time {
      (i128(run.start), i128(run.end), i128(run.length))
    } else {
      (i128(run.number), run.number + run.count(), i128(1))
    }

    spans.append(edit listed, Span {
      from,
      to,
      step,
      label: Promise { edition, run, first_key: from },
    })
  }

  listed
}

pub data Timing { start: Fraction, duration: Fraction }

pub fn timing(span: Span<Promise>, key: Key) -> Timing {
  Promise { edition, run, first_key } = span.label
  ticks = run.start + (key - first_key) / span.step * run.length
  Timing { start: edition.clock.time_of(ticks), duration: edition.clock.seconds(run.length) }
}

pub fn end_time(span: Span<Promise>, to: Key) -> Fraction {
  last = timing(span, span.key_at(to - 1))
  last.start.plus(last.duration)
}

// `changed` holds the position in the new listing of the span that the segments meet.
pub type Outcome = changed(Size) | gone

// What became of the segments from one key up to another.
pub data Fate { from: Key, to: Key, outcome: Outcome }

// Returns the segments of `before` that a new listing doesn't keep as they were.
pub fn fates(before: Span<Promise>, listed: [Span<Promise>]) -> List<Fate> {
  var found = List<Fate>()
  for Meeting { from, to, other } in spans.meet(before, listed) {
    index = other else {
      found.push(Fate { from, to, outcome: :gone })
      continue
    }

    after = listed[index]
    was = timing(before, from)
    now = timing(after, after.key_at(max(from, after.from)))
    if not was.start.equals(now.start) {
      found.push(Fate { from, to, outcome: :changed(index) })
    } else if not was.duration.equals(now.duration) or before.step != after.step {
      // The first segment still starts on time, so it's described apart from those that follow.
      second = min(from + before.step, to)
      found.push(Fate { from, to: second, outcome: :changed(index) })
      if second < to {
        found.push(Fate { from: second, to, outcome: :changed(index) })
      }
    }
  }

  found
}

// Whether the segments from `key`, which a new listing doesn't have, ought to be there.
pub fn is_missing(
  before: Span<Promise>,
  key: Key,
  listed: [Span<Promise>],
  is_window: Bool,
) -> Bool {
  require listed.size > 0

  front = listed[0]
  is_forecast = before.label.run.extent is not :listed
  if is_forecast and key >= listed[listed.size - 1].from { return false }

  // It's older by its time too, in case the numbers have started again.
  is_older =
    key < front.from or timing(before, key).start.is_before(timing(front, front.from).start)
  not (is_window and is_older)
}

// Returns the timing of the segment whose key is closest to `key`, in or just after the span at
// `index`. With $Time$ a moved segment has a new key, and this is the best guess at which it is.
pub fn closest_timing(listed: [Span<Promise>], index: Size, key: Key) -> Timing {
  span = listed[index]
  below = span.key_at(max(key, span.from))
  (next, above) = if below + span.step < span.to or index + 1 == listed.size {
    (index, below + span.step)
  } else {
    (index + 1, listed[index + 1].from)
  }

  if above < listed[next].to and above - key < key - below {
    timing(listed[next], above)
  } else {
    timing(span, below)
  }
}
