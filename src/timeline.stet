// When each segment of one quality level plays. A repeated entry stays one Run, and its segments
// are worked out as they're needed, so a repeat count in the billions costs nothing.
import big { Integer }
import ./fraction { Fraction }

// DASH's media times and segment numbers are 64-bit, so this is one past the last of either.
pub const limit: i128 = 0x1_0000_0000_0000_0000

pub type Position = i128 where 0 <= it <= limit
pub type Offset = i128 where -limit <= it <= 2 * limit  // a Position, less a signed eptDelta
pub type Length = i128 where 1 <= it <= limit
pub type Timescale = Int where 1 <= it <= 0xffff_ffff

// Converts between a level's ticks and seconds from the start of the presentation. The tick
// `offset` is at the start of the Period.
pub data MediaClock { period_start: Fraction, offset: Offset, timescale: Timescale }

pub fn MediaClock.time_of(self, ticks: Position) -> Fraction {
  // It's exactly period_start + (ticks - offset) / timescale.
  claim result.top()
    == @period_start.top() * @timescale + (ticks - @offset) * @period_start.bottom()
  claim result.bottom() == @period_start.bottom() * @timescale

  @period_start.plus(Fraction(ticks - @offset, @timescale))
}

// Negative if the tick is before `moment`, positive if it's after, and 0 if it's exactly then.
pub spec fn MediaClock.compare(self, ticks: Int, moment: Fraction) -> Int {
  (@period_start.top() * @timescale + (ticks - @offset) * @period_start.bottom()) * moment.bottom()
    - moment.top() * (@period_start.bottom() * @timescale)
}

pub fn MediaClock.seconds(self, ticks: Length) -> Fraction { Fraction(ticks, @timescale) }

// Returns the last tick that isn't after `moment`, or none if that's outside 64 bits.
pub fn MediaClock.tick_at(self, moment: Fraction) -> Position? {
  claim if result is some(tick) {
    every other: Position { (other <= tick) == not moment.is_before(@time_of(other)) }
  }

  claim if result is none {
    every other: Position { moment.is_before(@time_of(other)) }
      or every other: Position { not moment.is_before(@time_of(other)) }
  }

  elapsed = moment.minus(@period_start).times(@timescale)
  whole = elapsed.floor()
  prove every other: Position {
    (other <= whole.value() + @offset) == not moment.is_before(@time_of(other))
  } by {
    floor_compares(elapsed.top(), elapsed.bottom(), whole.value(), other - @offset)

    // This turns a comparison of ticks into one of times.
    cross_multiply(
      moment.top(),
      moment.bottom(),
      @period_start.top(),
      @period_start.bottom(),
      @timescale,
      other - @offset,
    )
  }

  Position.of(try whole.add(Integer.from_i128(@offset)).to_i128())
}

// Times are in the same order as their ticks.
pub proof fn keeps_order(clock: MediaClock, ticks: Int, other: Int, moment: Fraction) {
  require clock.compare(ticks, moment) == 0
  claim (clock.compare(other, moment) < 0) == (other < ticks)
  claim (clock.compare(other, moment) > 0) == (other > ticks)
}

proof fn floor_compares(top: Int, bottom: Int, floor: Int, whole: Int) {
  require bottom > 0, floor * bottom <= top < (floor + 1) * bottom
  claim (whole <= floor) == (whole * bottom <= top)
}

// Comparing top / bottom with a tick's time is comparing the ticks that have elapsed with the tick.
proof fn cross_multiply(
  top: Int,
  bottom: Int,
  start_top: Int,
  start_bottom: Int,
  rate: Int,
  ticks: Int,
) {
  claim top * (start_bottom * rate) - (start_top * rate + ticks * start_bottom) * bottom
    == (top * start_bottom - start_top * bottom) * rate - ticks * (bottom * start_bottom)
}

// Returns the first tick that isn't before `moment`, or none if that's outside 64 bits.
pub fn MediaClock.next_tick(self, moment: Fraction) -> Position? {
  elapsed = @period_start.minus(moment).times(@timescale).floor().neg()
  Position.of(try elapsed.add(Integer.from_i128(@offset)).to_i128())
}

// Why a run ends where it does. Only a `listed` run's end is a promise. The others are forecasts,
// which a later manifest may cut short by ending the Period.
pub type Extent = listed | until_period_end | endless

// Segments of one length that follow each other, from the tick `start` up to `end`. `number` is
// the first one's.
pub data Run { number: Position, start: Position, end: Position, length: Length, extent: Extent }
  where start < end

pub fn Run.count(self) -> i128 { (@end - @start) / @length }

pub data Segment { number: i128, start: Position, end: Position }

pub fn Run.segment_at(self, tick: Position) -> Segment? {
  claim (result is not none) == (@start <= tick < @end)
  claim if result is some(segment) {
    segment.start <= tick < segment.end
      and segment.start == @start + (segment.number - @number) * @length
      and segment.end == segment.start + @length
  }

  if not (@start <= tick < @end) { return none }
  index = (tick - @start) / @length
  start = @start + index * @length
  Segment { number: @number + index, start, end: start + @length }
}

// An S element. A negative `repeats` repeats it until the next entry, or the end of the Period.
pub data Entry {
  line: Int = 0,
  start: Position? = none,
  number: Position? = none,
  length: Length,
  repeats: Int = 0,
}

// What the rest of the manifest says about a timeline's ends.
pub data Bounds {
  first_number: Position = 1,
  last_number: Position? = none,
  period_end: Position? = none,
}

pub table Flaw   | message: Str {
  no_next_start  | "an S that follows a negative r needs a t"
  number_reused  | "S@n is below the number of the segment before it"
  beyond_64_bits | "the segments' times or numbers don't fit in 64 bits"
}

pub data BadEntry { line: Int, flaw: Flaw }

fn count_to_reach(start: Position, end: Position, length: Length) -> i128 {
  claim if start < end { (result - 1) * length < end - start <= result * length }
  claim if start >= end { result == 0 }

  if start < end { (end - start + length - 1) / length } else { 0 }
}

// Returns how many segments an entry stands for. `room` is the most that would fit in 64 bits.
fn Entry.count(
  self,
  start: Position,
  next: read Entry?,
  period_end: Position?,
  room: i128,
) -> (i128, Extent) {
  if @repeats >= 0 { return (i128(@repeats) + 1, :listed) }

  if next is some(following) {
    end = following.start else fail BadEntry { line: following.line, flaw: :no_next_start }
    return (max(count_to_reach(start, end, @length), 1), :listed)
  }

  end = period_end else return (room, :endless)
  (count_to_reach(start, end, @length), :until_period_end)
}

pub spec fn Run.next_number(self) -> Int { @number + (@end - @start) / @length }

// Without a `t` or an `n`, an entry carries on from the run before it.
spec fn Entry.first_tick(self, previous: Run?) -> Int { @start else previous?.end else 0 }

spec fn Entry.first_number(self, previous: Run?, bounds: Bounds) -> Int {
  if @number is some(number) { return number }
  if previous is some(run) { run.next_number() } else { bounds.first_number }
}

// Whether the run has as many segments as the entry asks for, or stops at the last number.
spec fn Entry.ends_with(self, run: Run, next: Entry?, bounds: Bounds) -> Bool {
  if bounds.last_number is some(last) and run.next_number() > last + 1 { return false }
  is_cut = bounds.last_number is some(last) and run.next_number() == last + 1

  if @repeats >= 0 {
    end = run.start + (@repeats + 1) * @length
    return run.extent is :listed and (run.end == end or (is_cut and run.end < end))
  }

  last_start = run.end - @length
  if next is some(following) {
    end = following.start else return false
    return run.extent is :listed
      and (last_start < end or last_start == run.start)
      and (end <= run.end or is_cut)
  }

  if bounds.period_end is some(end) {
    if end <= run.end { return last_start < end and run.extent is :until_period_end }
  } else if run.end + @length > limit or run.next_number() == limit {
    return run.extent is :endless
  }

  is_cut and run.extent is :listed
}

spec fn Entry.describes(self, run: Run, previous: Run?, next: Entry?, bounds: Bounds) -> Bool {
  run.start == @first_tick(previous)
    and run.number == @first_number(previous, bounds)
    and run.length == @length
    and (run.end - run.start) % @length == 0
    and @ends_with(run, next, bounds)
}

// Whether the entry is past the last number, or would repeat until an end that has already come.
spec fn Entry.is_out_of_bounds(self, previous: Run?, next: Entry?, bounds: Bounds) -> Bool {
  if bounds.last_number is some(last) and @first_number(previous, bounds) > last { return true }
  @repeats < 0 and next is none and bounds.period_end is some(end) and end <= @first_tick(previous)
}

// Gives each entry its times and numbers. Numbers always rise, but times may jump either way.
pub fn expand(entries: [Entry], bounds: Bounds) -> List<Run> {
  // Each run is the one that its entry describes.
  claim if succeeds {
    result.size <= entries.size and every i, run in result {
      entries[i].describes(run, result.get(i - 1), entries.get(i + 1), bounds)
    }
  }

  // Entries are only left out from the first that has no segments.
  claim if succeeds and entries.get(result.size) is some(entry) {
    entry.is_out_of_bounds(result.last(), entries.get(result.size + 1), bounds)
  }

  var runs = List<Run>(), next_start: Position = 0, next_number = bounds.first_number
  for index, entry in entries {
    invariant runs.size == index
    invariant next_start == (runs.last()?.end else 0)
    invariant next_number
      == if runs.last() is some(run) { run.next_number() } else { bounds.first_number }
    invariant every i, run in runs {
      entries[i].describes(run, runs.get(i - 1), entries.get(i + 1), bounds)
    }

    start = entry.start else next_start
    number = entry.number else next_number
    if index > 0 and number < next_number {
      fail BadEntry { line: entry.line, flaw: :number_reused }
    }

    room = min((limit - start) / entry.length, limit - number)
    (stated, extent) = entry.count(start, entries.get(index + 1), bounds.period_end, room)
    count = if bounds.last_number is some(last) { min(stated, last - number + 1) } else { stated }
    if count > room or room == 0 { fail BadEntry { line: entry.line, flaw: :beyond_64_bits } }
    if count <= 0 { break }

    next_start = start + count * entry.length
    next_number = number + count
    runs.push(Run {
      number,
      start,
      end: next_start,
      length: entry.length,
      extent: if count < stated { :listed } else { extent },
    })
  }

  runs
}
