// Lines up two timelines a run at a time. Each segment has a *key*, which is its number or its
// start in ticks, whichever the caller compares by.

// There's room for 64-bit ticks at the product of two 32-bit clock rates.
const max_key: i128 = 0x10_0000_0000_0000_0000_0000_0000

pub type Key = i128 where -max_key <= it <= max_key
pub type Step = i128 where 1 <= it <= max_key

// Segments whose keys are `from`, `from + step` and so on, below `to`. Each covers the keys up to
// the next one's.
pub data Span<T> { from: Key, to: Key, step: Step, label: T } where from < to

pub spec fn Span.has(self, key: Int) -> Bool { @from <= key < @to and (key - @from) % @step == 0 }

// Whether the span has a segment with this key, and `other` covers some of it.
pub spec fn Span.touches(self, key: Int, other: Span<T>) -> Bool {
  @has(key) and key < other.to and other.from < min(key + @step, @to)
}

// Whether the span has a segment with this key, and none of `others` comes within its step.
pub spec fn Span.is_clear_of(self, key: Int, others: [Span<T>]) -> Bool {
  @has(key) and every other in others { other.to <= key or key + @step <= other.from }
}

// Whether the spans are in order and have no overlaps.
pub spec fn is_ordered<T>(spans: [Span<T>]) -> Bool {
  every j in 0..spans.size {
    every i in 0..j { spans[i].to <= spans[j].from }
  }
}

// Returns the key of the segment that covers `point`.
pub fn Span.key_at(self, point: Key) -> Key {
  require @from <= point < @to
  claim @has(result) and result <= point < result + @step
  claim every key: Key {
    if @has(key) and key > point - @step { result <= key }
  }

  point - (point - @from) % @step
}

// Returns the first key that isn't below `point`, or `to` if there's none.
pub fn Span.key_from(self, point: Key) -> Key {
  require @from <= point
  claim result == @to or @has(result)
  claim min(point, @to) <= result <= @to
  claim every key: Key {
    if @has(key) and key >= point { result <= key }
  }

  past = (point - @from) % @step
  min(if past == 0 { point } else { point - past + @step }, @to)
}

// Adds a span to a list that's in order and has no overlaps. Where a timeline steps back, the new
// span replaces everything from there on.
pub fn append<T: Owned>(edit spans: List<Span<T>>, take span: Span<T>) {
  claim if is_ordered(old spans) { is_ordered(spans) }
  claim if ((old spans).last()?.to else (old span).from) <= (old span).from {
    identical(spans, old spans + [old span])
  }

  while spans.last() is some(last) and last.from >= span.from { _ = spans.pop() }
  if edit spans.last() is some(last) { last.to = min(last.to, span.from) }
  spans.push(span)
}

// Returns the segments from one key up to another.
pub fn Span.part<T: Copy + Equal>(self, from: Key, to: Key) -> Span<T> {
  proved require @has(from) and from < to <= @to
  claim identical(result, Span { ..self, from, to })
  claim every key: Key { result.has(key) == (@has(key) and from <= key < to) }

  Span { ..self, from, to }
}

pub spec fn is_apart<T>(span: Span<T>, others: [Span<T>]) -> Bool {
  every other in others { other.to <= span.from or span.to <= other.from }
}

// Puts two lists that have no key in common into one order.
pub fn merge<T: Owned>(take spans: List<Span<T>>, take others: List<Span<T>>) -> List<Span<T>> {
  proved require is_ordered(spans) and is_ordered(others)
  proved require every span in spans { is_apart(span, others) }
  claim is_ordered(result) and is_permutation(result, old spans + old others)

  var all = spans
  all.append(others)
  all.sort_by(span => span.from)
  all
}

// A stretch of a span's segments, and the first span of the other list that they touch, if any.
pub data Meeting { from: Key, to: Key, other: Size? }

// Each of the span's segments whose key `other` covers is in a meeting with it.
pub spec fn meets_shared_keys<T>(
  meetings: [Meeting],
  span: Span<T>,
  other: Span<T>,
  index: Int,
) -> Bool {
  every key: Key {
    if span.has(key) and other.from <= key < other.to {
      any meeting in meetings {
        meeting.other is some(at) and at == index and meeting.from <= key < meeting.to
      }
    }
  }
}

// A stretch that meets nothing touches nothing.
pub spec fn is_honest<T>(meeting: Meeting, others: [Span<T>]) -> Bool {
  meeting.other is not none
    or every other in others { other.to <= meeting.from or meeting.to <= other.from }
}

// Divides `span` into meetings with `others`, which are in order and have no overlaps.
pub fn meet<T>(span: Span<T>, others: [Span<T>]) -> List<Meeting> {
  claim every meeting in result {
    span.has(meeting.from) and meeting.from < meeting.to <= span.to
  }

  claim every meeting in result {
    if meeting.other is some(index) {
      index < others.size
        and meeting.from < others[index].to
        and others[index].from < meeting.from + span.step
    }
  }

  // The meetings are in order, split no segment and leave none out.
  claim every j in 0..result.size {
    every i in 0..j { result[i].to <= result[j].from }
  }

  claim every meeting in result { meeting.to == span.to or span.has(meeting.to) }
  claim every key: Key {
    if span.from <= key < span.to {
      any meeting in result { meeting.from <= key < meeting.to }
    }
  }

  // A meeting has no segment that's past the span that it meets.
  claim every meeting in result {
    if meeting.other is some(index) and others.get(index) is some(other) {
      every key: Key {
        if span.has(key) and key < meeting.to { key < other.to }
      }
    }
  }

  claim if is_ordered(others) {
    every index in 0..others.size { meets_shared_keys(result, span, others[index], index) }
  }

  claim if is_ordered(others) {
    every meeting in result { is_honest(meeting, others) }
  }

  var meetings = List<Meeting>(), from = span.from
  for index in others.partition_point(other => other.to <= span.from)..others.size {
    invariant from == span.to or span.has(from)
    invariant every meeting in meetings { meeting.to <= from }
    invariant every key: Key {
      if span.from <= key < from {
        any meeting in meetings { meeting.from <= key < meeting.to }
      }
    }

    invariant if is_ordered(others) {
      every j in 0..index { others[j].to <= from or from == span.to }
    }

    invariant if is_ordered(others) {
      every j in index..others.size {
        every key: Key {
          if span.has(key) and key < from { key < others[j].from }
        }
      }
    }

    other = others[index]
    if other.from >= span.to or from == span.to { break }
    if other.to <= from { continue }

    first = span.key_at(max(from, other.from))
    if from < first { meetings.push(Meeting { from, to: first, other: none }) }
    from = span.key_from(other.to)
    meetings.push(Meeting { from: first, to: from, other: index })
  }

  if from < span.to { meetings.push(Meeting { from, to: span.to, other: none }) }
  meetings
}
