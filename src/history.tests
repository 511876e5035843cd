// Compares the audit with a model that lists every segment, on a stream that's tampered with. The
// model counts in sixths of a second, and each manifest is written at a clock rate of its own.
import ./audit { Audit }
import ./mpd
import ./samples { by_number, by_time, level, live, period }

type Few = Int where 0 <= it <= 5

// The segment at this position in the window is shifted, along with the rest, or given a new
// length.
type Tampering = untouched | shift(Few, Few) | resize(Few, Few)

data Capture { first: Few, extra: Few, tampering: Tampering, rate: Few }
data Slot { number: Int, start: Int, length: Int }

// The untouched stream has two segments of 2 s, then one of 1.5 s, and so on.
fn Capture.slots(self) -> List<Slot> {
  var slots = List<Slot>(), start = 0
  for number in 0..=@first + @extra {
    var length = if number % 3 == 2 { 9 } else { 12 }
    match @tampering {
      :untouched => {}
      :shift(at, amount) => if number == @first + at { start += 1 + amount }
      :resize(at, amount) => if number == @first + at { length = 6 + 3 * amount }
    }

    if number >= @first { slots.push(Slot { number, start, length }) }
    start += length
  }

  slots
}

// Writes the slots with repeat counts wherever they fit.
fn slot_level(id: Str, slots: [Slot], factor: Int, media: Str) -> Text {
  entries = slots
    .chunks_by(slot => (slot.length, slot.start - slot.number * slot.length))
    .map(run => {
      "t={run[0].start * factor} d={run[0].length * factor} r={run.size - 1}"
    })

  template = "{media} startNumber='{slots[0].number}' timescale='{6 * factor}'"
  level(id, entries.join(","), template)
}

fn document(slots: [Slot], factor: Int, media: Str) -> Text {
  live(period(slot_level("a", slots, factor, media)))
}

// Returns whether a finding of one of these kinds names the key, as in "segments 3 to 5: …".
fn names(findings: [Finding], kinds: [Str], key: Int) -> Bool {
  findings.any(found => {
    keys = found.detail.cut(':').0.words().filter_map(word => word.trim_prefix("t=").to_int())
    kinds.has(found.kind.name) and keys[0] <= key <= keys[keys.size - 1]
  })
}

test "by number, each segment is reported just as the model says" (captures: List<Capture>) {
  var history = History(), promised = Map<Int, Slot>(), previous = List<Slot>()
  for capture in captures {
    slots = capture.slots()
    findings = history.add("m", mpd.read(document(slots, 1 + capture.rate, by_number)))

    for slot in slots {
      before = promised.get(slot.number) else slot
      is_moved = before.start != slot.start
      if is_moved { expect names(findings, ["moved"], slot.number) }
      is_kept = not is_moved and before.length == slot.length
      expect names(findings, ["moved", "resized"], slot.number) == not is_kept
    }

    for number in 0..12 {
      is_missing = number > slots[slots.size - 1].number
        and previous.any(slot => slot.number == number and slot.start >= slots[0].start)
      expect names(findings, ["missing"], number) == is_missing
    }

    for slot in slots { promised[slot.number] = slot }
    previous = slots
  }
}

test "by time, a segment is reported unless it's kept or has left the front" (
  first: Capture,
  second: Capture,
) {
  (before, after) = (first.slots(), second.slots())
  var history = History()
  _ = history.add("m1", mpd.read(document(before, 1, by_time)))
  findings = history.add("m2", mpd.read(document(after, 1, by_time)))

  for slot in before {
    is_kept = after.any(each => each.start == slot.start and each.length == slot.length)
    has_left = slot.start + slot.length <= after[0].start
    expect names(findings, ["moved", "resized", "missing"], slot.start) == not (is_kept or has_left)
  }
}

// Each lap starts well before the one before it. A manifest has one lap or more, from the first.
fn lap_slots(laps: [Capture]) -> List<Slot> {
  var slots = List<Slot>()
  for index, lap in laps {
    slots.append(lap.slots().map(slot => Slot { ..slot, start: slot.start + 1000 * (2 - index) }))
  }

  slots
}

test "by time, a change is reported in every lap of a timeline that steps back" (
  laps: [(Capture, Capture); 3],
  counts: (Few, Few),
) {
  before = lap_slots(laps[..=counts.0 % 3].map(lap => lap.0))
  after = lap_slots(laps[..=max(counts.0 % 3, counts.1 % 3)].map(lap => lap.1))
  var history = History()
  _ = history.add("m1", mpd.read(document(before, 1, by_time)))
  findings = history.add("m2", mpd.read(document(after, 1, by_time)))

  for slot in before {
    is_changed = after.any(each => {
      each.start < slot.start + slot.length
        and slot.start < each.start + each.length
        and (each.start, each.length) != (slot.start, slot.length)
    })

    expect names(findings, ["moved", "resized"], slot.start) == is_changed
    if slot.start + slot.length <= after[0].start and slot.start >= 2000 {
      expect not names(findings, ["missing"], slot.start)
    }
  }
}

// An encoder that restarts begins its numbers again, or its times from this position on.
type Reset = numbers | times(Few)

test "after a restart, what's gone is missing unless it came before the window's front" (
  reset: Reset,
  extra: Few,
  dropped: Few,
  kept: Few,
) {
  before = List.filled_by(3 + extra, index => {
    is_reset = reset is :times(at) and index >= at
    Slot { number: 50 + index, start: 12 * index + if is_reset { 0 } else { 600 }, length: 12 }
  })

  front = dropped % before.size
  var after = copy before[front..].first_items(1 + kept)
  if reset is :numbers {
    for edit slot in after { slot.number -= 49 }
  }

  var history = History()
  _ = history.add("m1", mpd.read(document(before, 1, by_number)))
  findings = history.add("m2", mpd.read(document(after, 2, by_number)))
  for index, slot in before {
    expect names(findings, ["missing"], slot.number) == (index >= front and not after.has(slot))
  }
}

// The rest audits two Periods of two levels each, whose ids are the same in both. Any of them may
// be absent for a while, and start earlier or later by its entries, its offset or its Period.
table Nudge  | ticks: Int {
  still      | 0
  also_still | 0
  earlier    | -1
  later      | 1
}

data Take { capture: Capture, is_reversed: Bool, offset: Nudge }
data Act { start: Nudge, levels: [Take?; 2] }

// `from` and `to` are the keys that a segment covers, and `start` is from the presentation's start.
data Known { from: Int, to: Int, start: Int, length: Int }

fn Take.slots(self) -> List<Slot> {
  var slots = @capture.slots()
  for edit slot in slots {
    slot.start += 10
    if @is_reversed
        and @capture.tampering is :shift(at, amount)
        and slot.number >= @capture.first + at {
      slot.start -= 2 * (1 + amount)
    }
  }

  slots
}

fn Take.segments(self, period_start: Int, is_by_time: Bool) -> List<Known> {
  slots = @slots()
  List.filled_by(slots.size, index => {
    Slot { number, start, length } = slots[index]
    end = min(start + length, slots.get(index + 1)?.start else (start + length))
    (from, to) = if is_by_time { (start, end) } else { (number, number + 1) }
    Known { from, to, start: 6 * period_start + start - 10 - @offset.ticks, length }
  })
}

fn Take.xml(self, id: Int, is_by_time: Bool) -> Text {
  factor = if is_by_time { 1 } else { 1 + @capture.rate }
  offset = "presentationTimeOffset='{(10 + @offset.ticks) * factor}'"
  slot_level("{id}", @slots(), factor, "{if is_by_time { by_time } else { by_number }} {offset}")
}

// Checks one level's findings against all that was promised of it, and updates that.
fn check_level(findings: [Finding], edit promised: List<Known>, listed: [Known]) {
  for before in promised {
    is_reported = names(findings, ["moved", "resized", "changed"], before.from)
    if listed.first_where(each => each.from == before.from) is some(after) {
      expect is_reported == (after.start != before.start or after.length != before.length)
    } else if not listed.any(each => each.overlaps(before)) {
      expect not is_reported
    } else if not listed.any(each => each.start == before.start) {
      expect is_reported
    }

    if before.from < listed[0].from { expect not names(findings, ["missing"], before.from) }
  }

  promised.retain(before => not listed.any(each => each.overlaps(before)))
  promised.extend(listed)
}

fn Known.overlaps(self, other: Known) -> Bool { @from < other.to and other.from < @to }

test "each level of each Period is compared with its own latest promises" (
  manifests: List<[Act?; 2]>,
  is_by_time: Bool,
) {
  var audit = Audit(), promised = Map<Text, List<Known>>()
  for acts in manifests.first_items(8) {
    var periods = "", listings = List<(Text, List<Known>)>()
    for index, each in acts {
      act = each else continue
      start = 1 + 100 * index + act.start.ticks
      var levels = ""
      for id, offered in act.levels {
        drawn = offered else continue
        levels += drawn.xml(id, is_by_time)
        listings.push(("period {index}, video {id}", drawn.segments(start, is_by_time)))
      }

      periods += period(levels, "id='{index}' start='PT{start}S'")
    }

    if periods.is_empty() { continue }
    findings = audit.add("m", mpd.read(live(periods)))
    for (subject, listed) in listings {
      own = findings.filter(
        found => found.subject == subject and found.detail.starts_with("segment")
      )
      check_level(own, edit promised.get_or_insert(subject, []), listed)
    }
  }
}

// The model's size for a finding, in sixths of a second. It has none if a segment has moved.
fn size_of(found: Finding, before: [Known], after: [Known]) -> Int? {
  var greatest = 0
  for was in before.filter(each => names([found], ["resized"], each.from)) {
    now = try after.min_by(each => (each.from - was.from).abs())
    if now.start != was.start { return none }
    greatest = max(greatest, (now.length - was.length).abs())
  }

  greatest
}

// Checks the sizes of a refresh's findings against the model, and returns how many had one.
fn check_sizes(first: Take, second: Take, is_by_time: Bool) -> Int {
  (before, after) = (first.segments(0, is_by_time), second.segments(0, is_by_time))
  var history = History(), sized = 0
  _ = history.add("m1", mpd.read(live(period(first.xml(0, is_by_time)))))
  for found in history.add("m2", mpd.read(live(period(second.xml(0, is_by_time))))) {
    if found.kind is :gap | :overlap { continue }
    if found.kind is :resized and size_of(found, before, after) is some(sixths) {
      expect found.size is some(size) and size.equals(Fraction(sixths, 6))
      sized += 1
    } else {
      expect found.size is none
    }
  }

  sized
}

test "a line's size is its greatest change of length, if none of its segments has moved" (
  pairs: List<(Take, Take)>,
  is_by_time: Bool,
) {
  for (first, second) in pairs {
    _ = check_sizes(first, second, is_by_time)

    // Two drawn windows seldom differ just in a length, so this makes a pair that does.
    lengths = [first.capture.rate, second.capture.rate]
    resized = lengths.map(length => {
      Take { ..first, capture: Capture { ..first.capture, tampering: :resize(0, length) } }
    })

    expect (check_sizes(resized[0], resized[1], is_by_time) > 0) == (lengths[0] != lengths[1])
  }
}
