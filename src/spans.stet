// Lines up two timelines a run at a time. Each segment has a *key*, which is its number or its
// start in ticks, whichever the caller compares by.

// There's room for 64-bit ticks at the product of two 32-bit clock rates.
const max_key: i128 = 0x10_0000_0000_0000_0000_0000_0000

pub type Key = i128 where -max_key <= it <= max_key
pub type Step = i128 where 1 <= it <= max_key

// Segments whose keys are `from`, `from + step` and so on, below `to`. Each covers the keys up to
// the next one's.
pub data Span<T> { from: Key, to: Key, step: Step, label: T } where from < to

pub fn Span.has(self, key: i128) -> Bool { @from <= key < @to and (key - @from) % @step == 0 }

// Returns the key of the segment that covers `point`.
pub fn Span.key_at(self, point: Key) -> Key {
  require @from <= point < @to

  point - (point - @from) % @step
}

// Returns the first key that isn't below `point`, or `to` if there's none.
pub fn Span.key_from(self, point: Key) -> Key {
  require @from <= point

  past = (point - @from) % @step
  min(if past == 0 { point } else { point - past + @step }, @to)
}

// Adds a span to a list that's in order and has no overlaps. Where a timeline steps back, the new
// span replaces everything from there on.
pub fn append<T: Owned>(edit spans: List<Span<T>>, take span: Span<T>) {
  while spans.last() is some(last) and last.from >= span.from { _ = spans.pop() }
  if edit spans.last() is some(last) { last.to = min(last.to, span.from) }
  spans.push(span)
}

// A stretch of a span's segments, and the first span of the other list that they touch, if any.
pub data Meeting { from: Key, to: Key, other: Size? }

// Divides `span` into meetings with `others`, which are in order and have no overlaps.
pub fn meet<T>(span: Span<T>, others: [Span<T>]) -> List<Meeting> {
  var meetings = List<Meeting>(), from = span.from
  for index in others.partition_point(other => other.to <= span.from)..others.size {
    other = others[index]
    if other.from >= span.to or from == span.to { break }
    if other.to <= from { continue }

    first = span.key_at(max(from, other.from))
    if from < first { meetings.push(Meeting { from, to: first, other: none }) }
    from = span.key_from(other.to)
    meetings.push(Meeting { from: first, to: from, other: index })
  }

  if from < span.to { meetings.push(Meeting { from, to: span.to, other: none }) }
  meetings
}
