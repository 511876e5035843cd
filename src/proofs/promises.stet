// Why comparing one segment of two spans is enough to vouch for all that they share.
part of promises

// Two spans with the same step and length, which agree at one key, agree at every key.
proof fn stays_in_step(a: Span<Promise>, b: Span<Promise>, a_key: Int, b_key: Int, key: Int) {
  require a.step == b.step and -a.step < a_key - b_key < a.step
  require a.has(a_key) and b.has(b_key) and a.has(key) and b.has(key)
  require start_top(a, a_key) * start_bottom(b) == start_top(b, b_key) * start_bottom(a)
  require a.label.run.length * b.label.edition.clock.timescale
    == b.label.run.length * a.label.edition.clock.timescale
  claim start_top(a, key) * start_bottom(b) == start_top(b, key) * start_bottom(a)

  spec count = (key - a.from) / a.step - (a_key - a.from) / a.step
  spec b_count = (key - b.from) / b.step - (b_key - b.from) / b.step
  same_count(a.step, count, b_count)
  advance(a, a_key, count)
  advance(b, b_key, count)
}

proof fn same_count(step: Int, a: Int, b: Int) {
  require -step < a * step - b * step < step
  claim a == b
}

proof fn skip_steps(offset: Int, step: Int, count: Int) {
  require step > 0
  claim whole_steps(offset + count * step, step) == whole_steps(offset, step) + count
}

proof fn advance(span: Span<Promise>, key: Int, count: Int) {
  claim start_top(span, key + count * span.step)
    == start_top(span, key)
      + count * span.label.run.length * span.label.edition.clock.period_start.bottom()

  skip_steps(key - span.label.first_key, span.step, count)
}

// Within a span, a higher key never starts sooner.
proof fn starts_in_order(span: Span<Promise>, key: Int, later: Int, time: Fraction) {
  require key <= later
  claim if starts_before(span, later, time) { starts_before(span, key, time) }

  spec first = span.label.first_key
  prove whole_steps(key - first, span.step) <= whole_steps(later - first, span.step)
}

// If one span's step divides the other's, and two segments haven't moved, nor has any between them.
proof fn stays_between(a: Span<Promise>, b: Span<Promise>, low: Int, high: Int, key: Int) {
  require a.step % b.step == 0 and b.from <= low <= key <= high < b.to
  require a.has(low) and a.has(high) and a.has(key) and b.has(key)
  require not has_moved(a, b, low) and not has_moved(a, b, high)
  claim not has_moved(a, b, key)

  spec back = (low - a.from) / a.step - (key - a.from) / a.step
  spec on = (high - a.from) / a.step - (key - a.from) / a.step
  drifts_evenly(a, b, key, back)
  drifts_evenly(a, b, key, on)
  no_drift(drift(a, b, key), drift(a, b, key + a.step) - drift(a, b, key), back, on)
}

// How far a segment has moved, times both spans' denominators.
spec fn drift(a: Span<Promise>, b: Span<Promise>, key: Int) -> Int {
  start_top(a, key) * start_bottom(b) - start_top(b, key) * start_bottom(a)
}

proof fn drifts_evenly(a: Span<Promise>, b: Span<Promise>, key: Int, count: Int) {
  require a.step % b.step == 0 and b.has(key)
  claim (key + count * a.step - b.from) % b.step == 0
  claim drift(a, b, key + count * a.step)
    == drift(a, b, key) + count * (drift(a, b, key + a.step) - drift(a, b, key))

  spec parts = a.step / b.step
  advance(a, key, 1)
  advance(a, key, count)
  advance(b, key, parts)
  advance(b, key, count * parts)
}

proof fn no_drift(here: Int, slope: Int, back: Int, on: Int) {
  require back <= 0 <= on and here + back * slope == 0 and here + on * slope == 0
  claim here == 0
}
