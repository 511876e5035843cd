// Compares the audit with a model that lists every segment, on a stream that's tampered with. The
// model counts in sixths of a second, and each manifest is written at a clock rate of its own.
import ./mpd
import ./samples { by_number, by_time, level, live, period }

type Few = Int where 0 <= it <= 5

// The segment at this position in the window is shifted, along with the rest, or given a new
// length.
type Tampering = untouched | shift(Few, Few) | resize(Few, Few)

data Capture { first: Few, extra: Few, tampering: Tampering, rate: Few }
data Slot { number: Int, start: Int, length: Int }

// The untouched stream has two segments of 2 s, then one of 1.5 s, and so on.
fn Capture.slots(self) -> List<Slot> {
  var slots = List<Slot>(), start = 0
  for number in 0..=@first + @extra {
    var length = if number % 3 == 2 { 9 } else { 12 }
    match @tampering {
      :untouched => {}
      :shift(at, amount) => if number == @first + at { start += 1 + amount }
      :resize(at, amount) => if number == @first + at { length = 6 + 3 * amount }
    }

    if number >= @first { slots.push(Slot { number, start, length }) }
    start += length
  }

  slots
}

// Writes the slots with repeat counts wherever they fit.
fn document(slots: [Slot], factor: Int, media: Str) -> Text {
  entries = slots
    .chunks_by(slot => (slot.length, slot.start - slot.number * slot.length))
    .map(run => {
      "t={run[0].start * factor} d={run[0].length * factor} r={run.size - 1}"
    })

  template = "{media} startNumber='{slots[0].number}' timescale='{6 * factor}'"
  live(period(level("a", entries.join(","), template)))
}

// Returns whether a finding of one of these kinds names the key, as in "segments 3 to 5: …".
fn names(findings: [Finding], kinds: [Str], key: Int) -> Bool {
  findings.any(found => {
    keys = found.detail.cut(':').0.words().filter_map(word => word.trim_prefix("t=").to_int())
    kinds.has(found.kind.name) and keys[0] <= key <= keys[keys.size - 1]
  })
}

test "by number, each segment is reported just as the model says" (captures: List<Capture>) {
  var history = History(), promised = Map<Int, Slot>(), previous = List<Slot>()
  for capture in captures {
    slots = capture.slots()
    findings = history.add("m", mpd.read(document(slots, 1 + capture.rate, by_number)), true)

    for slot in slots {
      before = promised.get(slot.number) else slot
      is_moved = before.start != slot.start
      if is_moved { expect names(findings, ["moved"], slot.number) }
      is_kept = not is_moved and before.length == slot.length
      expect names(findings, ["moved", "resized"], slot.number) == not is_kept
    }

    for number in 0..12 {
      is_missing = number > slots[slots.size - 1].number
        and previous.any(slot => slot.number == number and slot.start >= slots[0].start)
      expect names(findings, ["missing"], number) == is_missing
    }

    for slot in slots { promised[slot.number] = slot }
    previous = slots
  }
}

test "by time, a segment is reported unless it's kept or has left the front" (
  first: Capture,
  second: Capture,
) {
  (before, after) = (first.slots(), second.slots())
  var history = History()
  _ = history.add("m1", mpd.read(document(before, 1, by_time)), true)
  findings = history.add("m2", mpd.read(document(after, 1, by_time)), true)

  for slot in before {
    is_kept = after.any(each => each.start == slot.start and each.length == slot.length)
    has_left = slot.start + slot.length <= after[0].start
    expect names(findings, ["moved", "resized", "missing"], slot.start) == not (is_kept or has_left)
  }
}
