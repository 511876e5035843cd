// Each run as its first number, start, end and extent.
fn outline(entries: [Entry], bounds: Bounds = Bounds {}) -> Text {
  expand(entries, bounds)
    .map(run => "#{run.number} {run.start}-{run.end} {run.extent.name}")
    .join(", ")
}

expect outline([]) == ""

expect outline([Entry { length: 2, repeats: 2 }, Entry { length: 3 }])
  == "#1 0-6 listed, #4 6-9 listed"

expect outline([Entry { start: 10, length: 2 }, Entry { start: 5, number: 9, length: 2 }])
  == "#1 10-12 listed, #9 5-7 listed"

test "a negative repeat count runs until the next entry, the Period's end or forever" {
  repeated = Entry { length: 2, repeats: -1 }
  expect outline([repeated, Entry { start: 6, length: 1 }]) == "#1 0-6 listed, #4 6-7 listed"
  expect outline([repeated, Entry { start: 5, length: 1 }]) == "#1 0-6 listed, #4 5-6 listed"
  expect outline([repeated], Bounds { period_end: 5 }) == "#1 0-6 until_period_end"
  expect outline([repeated], Bounds { period_end: 0 }) == ""
  expect outline([repeated]) == "#1 0-{limit} endless"
}

test "nothing follows the last number" {
  bounds = Bounds { first_number: 5, last_number: 6 }
  expect outline([Entry { length: 2, repeats: -1 }], bounds) == "#5 0-4 listed"
  expect outline([Entry { length: 2, repeats: 1 }, Entry { length: 1 }], bounds) == "#5 0-4 listed"
}

test "entries that contradict each other or overflow are refused" {
  second = Entry { line: 2, length: 1 }
  expect outline([Entry { length: 2, repeats: -1 }, second]) fails BadEntry {
    line: 2,
    flaw: :no_next_start,
  }

  expect outline([Entry { length: 2 }, Entry { ..second, number: 1 }]) fails BadEntry {
    line: 2,
    flaw: :number_reused,
  }

  expect outline([Entry { start: limit - 1, length: 1 }, second]) fails BadEntry {
    line: 2,
    flaw: :beyond_64_bits,
  }

  expect outline([Entry { ..second, length: limit - 1, repeats: Int.max_value() }]) fails BadEntry {
    line: 2,
    flaw: :beyond_64_bits,
  }
}

test "any entries are refused, or become whole segments with rising numbers" (
  entries: List<Entry>,
  bounds: Bounds,
) {
  runs = expand(entries, bounds) catch BadEntry(_) { return }
  for index, run in runs {
    expect (run.end - run.start) % run.length == 0
    if index > 0 {
      expect run.number >= runs[index - 1].number + runs[index - 1].count()
    }
  }
}

test "a clock places ticks after its Period's start" {
  clock = MediaClock { period_start: Fraction(21, 2), offset: 900, timescale: 30 }
  expect "{clock.time_of(945)}" == "12s" and "{clock.time_of(885)}" == "10s"
  expect clock.next_tick(Fraction(12)) == 945 and clock.next_tick(Fraction(12_001, 1000)) == 946
}

type Tick = Int where 0 <= it <= 30
type Repeats = Int where -2 <= it <= 3
data SmallEntry { t: Tick?, skipped_numbers: Tick?, extra_length: Tick, r: Repeats }
type SmallEntries = List<SmallEntry> where it.size <= 5

test "sound entries become the segments that a player counts out one by one" (
  drawn: SmallEntries,
  first_number: Tick,
  last_number: Tick?,
  period_end: Tick,
) {
  var entries = List<Entry>(), expected = List<Segment>(), tick = 0, number: Int = first_number
  for index, each in drawn {
    length = 1 + each.extra_length % 4
    next = drawn.get(index + 1)
    repeats = if next is not none and next?.t is none { each.r.abs() } else { each.r }
    tick = each.t else tick
    number += each.skipped_numbers else 0
    entries.push(Entry {
      start: each.t.map(t => Position(t)),
      number: each.skipped_numbers.map(_ => Position(number)),
      length,
      repeats,
    })

    var count = 0
    loop {
      is_done = if repeats >= 0 {
        count > repeats
      } else if next?.t is some(until) {
        count > 0 and tick >= until
      } else {
        tick >= period_end
      }

      if is_done { break }
      expected.push(Segment { number, start: tick, end: tick + length })
      (count, number, tick) = (count + 1, number + 1, tick + length)
    }
  }

  if last_number is some(last) { expected.retain(segment => segment.number <= last) }

  bounds = Bounds { first_number, last_number: last_number.map(n => Position(n)), period_end }
  var segments = List<Segment>()
  for run in expand(entries, bounds) {
    for start in Int(run.start)..Int(run.end) by Int(run.length) {
      segments.push(run.segment_at(start) else panic("it's inside the run"))
    }
  }

  expect segments == expected
}
