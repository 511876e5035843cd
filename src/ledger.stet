// Follows one level's segments from each manifest to the next.
import ./finding { Finding, Kind }
import ./fraction { Fraction }
import ./gaps
import ./outages
import ./promises { Edition, Fate, Listing, Promise, Restart }
import ./spans { Key, Meeting, Span }

// The range of keys that a manifest listed, and that manifest's name and position. `reached` is
// the latest time at which a segment ended, in that manifest or an earlier one.
data Window {
  name: Text,
  index: Size,
  from: Key,
  to: Key,
  restarts: Set<Restart>,
  reached: Fraction,
}

// Returns the key from which the timeline has stepped back over the window's segments, in `next` or
// earlier. That's reported as an overlap, and they may then leave the front despite their keys.
fn Window.superseded_from(self, next: Edition) -> Key {
  var first = @to
  for restart in next.restarts {
    if not @restarts.has(restart) { first = min(first, restart.resumed) }
  }

  first
}

// It has the latest promise for every segment that was ever listed, in order of key. So a segment
// that leaves the window and comes back at another time is still noticed.
pub type Ledger { is_by_time: Bool, pub readonly promised: Listing = [], previous: Window? = none }
  claim spans.is_ordered(@promised)

pub fn Ledger.new(is_by_time: Bool) -> Ledger { Ledger { is_by_time } }

// Neighboring segments that share a finding. `detail` describes the first of them, and `last`
// is none if they never end. `size` is the greatest of theirs, if each has one.
type Stretch { kind: Kind, first: Key, last: Key?, to: Key, detail: Text, size: Fraction? = none }
  claim @first < @to and @first <= (@last else @first) < @to

// Whether it reports a change to a range of segments that has this key.
spec fn Stretch.flags(self, key: Int) -> Bool {
  (@kind is :moved | :resized | :changed)
    and @first <= key < @to
    and (if @last is some(last) { key <= last } else { true })
}

fn Stretch.new(span: Span<Promise>, from: Key, to: Key, kind: Kind, take detail: Text) -> Stretch {
  proved require span.has(from) and from < to <= span.to
  claim result.kind == kind and result.first == from and result.to == to and result.size is none
  claim result.last is some(last) and every key: Key {
    if span.has(key) and key < to { key <= last }
  }

  Stretch { kind, first: from, last: span.key_at(to - 1), to, detail }
}

spec fn is_flagged(stretches: [Stretch], key: Int) -> Bool {
  any stretch in stretches { stretch.flags(key) }
}

// Whether it's flagged by a stretch that has no size, which no tolerance can hide.
spec fn is_always_flagged(stretches: [Stretch], key: Int) -> Bool {
  any stretch in stretches { stretch.flags(key) and stretch.size is none }
}

// Whether each segment of `before` that starts at another time in `listed` is flagged.
spec fn flags_moves(stretches: [Stretch], before: Span<Promise>, listed: [Span<Promise>]) -> Bool {
  every after in listed {
    every key: Key {
      if promises.has_moved(before, after, key) { is_always_flagged(stretches, key) }
    }
  }
}

// Whether nothing before the key `front` is called missing.
spec fn spares(stretches: [Stretch], front: Int) -> Bool {
  every stretch in stretches { stretch.kind is not :missing or front <= stretch.first }
}

spec fn Stretch.calls_missing(self, key: Int) -> Bool { @kind is :missing and @first <= key < @to }

spec fn is_called_missing(stretches: [Stretch], key: Int) -> Bool {
  any stretch in stretches { stretch.calls_missing(key) }
}

fn add_stretch(edit stretches: List<Stretch>, take next: Stretch) {
  claim every key: Key {
    if is_called_missing(stretches, key) {
      is_called_missing(old stretches, key) or next.calls_missing(key)
    }
  }

  claim every key: Key {
    if is_flagged(old stretches, key) or next.flags(key) { is_flagged(stretches, key) }
  }

  claim every key: Key {
    if is_always_flagged(old stretches, key) or (next.flags(key) and next.size is none) {
      is_always_flagged(stretches, key)
    }
  }

  claim every front: Key {
    if spares(old stretches, front) and (next.kind is not :missing or front <= next.first) {
      spares(stretches, front)
    }
  }

  if edit stretches.last() is some(last) and last.kind == next.kind and last.to == next.first {
    last.last = next.last
    last.to = next.to
    last.size = if (last.size, next.size) is (some(a), some(b)) { a.later(b) } else { none }
  } else {
    stretches.push(next)
  }
}

fn Stretch.finding(self, subject: Str, is_by_time: Bool) -> Finding {
  claim result.kind == @kind and result.subject == subject and result.size == @size

  prefix = if is_by_time { "t=" } else { "" }
  segments = match @last {
    none => "segments {prefix}{@first} onward"
    some(last) if last == @first => "segment {prefix}{last}"
    some(last) => "segments {prefix}{@first} to {prefix}{last}"
  }

  Finding { kind: @kind, subject, detail: "{segments}: {@detail}", size: @size }
}

fn change(before: Span<Promise>, from: Key, to: Key, listed: Listing, index: Size) -> Stretch {
  proved require before.has(from) and from < to <= before.to
  proved require spans.is_ordered(listed) and index < listed.size
  proved require promises.all_meet(before, from, to, listed[index])
  claim result.kind is not :missing
  claim every key: Key {
    if before.has(key) and from <= key < to { result.flags(key) }
  }

  claim every key: Key {
    if from <= key < to and promises.has_moved(before, listed[index], key) { result.size is none }
  }

  was = promises.timing(before, from)
  now = promises.closest_timing(listed, index, from)
  source = before.label.edition.name
  var stretch = if not was.start.equals(now.start) {
    Stretch(before, from, to, :moved, "starting at {now.start}, but at {was.start} in {source}")
  } else if not was.duration.equals(now.duration) {
    Stretch(before, from, to, :resized, "{now.duration} long, but {was.duration} in {source}")
  } else {
    Stretch(before, from, to, :changed, "counted in other ticks than in {source}")
  }

  if stretch.kind is :resized {
    stretch.size = promises.change_in_length(before, from, to, listed, index)
  }

  after = listed[index]
  if before.label.run.extent is :endless
      and after.label.run.extent is :endless
      and to >= min(before.to, after.to) {
    stretch.last = none
  }

  stretch
}

// Returns the segments that no manifest had, and that fall inside the previous one's window.
fn Ledger.insertions(self, listed: Listing, previous: Window) -> List<Stretch> {
  claim every front: Key { spares(result, front) }
  claim every key: Key { not is_called_missing(result, key) }

  var stretches = List<Stretch>()
  for span in listed {
    for Meeting { from, to, other } in spans.meet(span, @promised) {
      if other is not none or not (previous.from <= from < previous.to) { continue }
      detail = "starting at {promises.timing(span, from).start}, and not in {previous.name}"
      add_stretch(edit stretches, Stretch(span, from, to, :inserted, detail))
    }
  }

  stretches
}

fn Ledger.renumbering(self, subject: Str, listed: Listing, previous: Window) -> Finding? {
  if @is_by_time or previous.from < (try listed.last()).to { return none }
  detail = "numbers start at {listed[0].from}, but at {previous.from} in {previous.name}"
  Finding { kind: :changed, subject, detail }
}

// The promise that a window's front comes after by its key, if that key is a new one.
fn Ledger.predecessor(self, front: Span<Promise>, previous: Window) -> read Span<Promise>? {
  next = @promised.partition_point(span => span.to <= front.from)
  last = try @promised.get(next - 1)

  // After a restart, the ledger still has the higher keys from before it.
  if @promised.get(next) is some(later) and (later.from <= front.from or last.to != previous.to) {
    return none
  }

  last
}

// Checks how a listing follows on from the ones before it.
fn Ledger.jump(
  self,
  subject: Str,
  front: Span<Promise>,
  previous: Window,
  has_been_live: Bool,
  trusted_start: Fraction?,
) -> Finding? {
  claim if result is some(found) { found.kind is not :missing }

  resumed = promises.timing(front, front.from).start
  if @predecessor(front, previous) is some(last) {
    ended = promises.end_time(last, last.to)
    if front.from == last.to or not ended.is_before(resumed) {
      return gaps.discontinuity(subject, ended, resumed)
    }

    if last.to == previous.to or not has_been_live {
      return outages.describe(subject, ended, resumed, trusted_start)
    }
  }

  // The keys may have started again, so only times can say where a live level left off.
  if has_been_live {
    outages.describe(subject, previous.reached, resumed, trusted_start)
  } else {
    none
  }
}

// Whether the previous window had the front's key, for a segment with the same start.
spec fn Ledger.keeps_keys(self, front: Span<Promise>) -> Bool {
  any span in @promised {
    span.from <= front.from < span.to
      and span.label.edition.index == @previous?.index
      and promises.start_top(span, front.from) * promises.start_bottom(front)
        == promises.start_top(front, front.from) * promises.start_bottom(span)
  }
}

// Whether the segment with this key was promised for the time of the window's front, or later.
spec fn Ledger.is_due_since(self, key: Int, front: Span<Promise>) -> Bool {
  any span in @promised {
    span.from <= key < span.to
      and promises.start_top(span, key) * promises.start_bottom(front)
        >= promises.start_top(front, front.from) * promises.start_bottom(span)
  }
}

// Keys say which segments come before a window's front, as long as the previous window had the same
// segment under the front's key. If not, they may have started again, and this returns its time.
fn Ledger.restart_time(self, front: Span<Promise>) -> Fraction? {
  claim if result is some(time) {
    time.top() == promises.start_top(front, front.from)
      and time.bottom() == promises.start_bottom(front)
  } else {
    @keeps_keys(front)
  }

  start = promises.timing(front, front.from).start
  carries_on = @promised.get(@promised.partition_point(span => span.to <= front.from)) is some(span)
    and span.from <= front.from
    and span.label.edition.index == @previous?.index
    and promises.timing(span, front.from).start.equals(start)

  if carries_on { none } else { start }
}

// Whether the segment of `before` with this key is among the promises, with the same times.
pub spec fn remembers(promised: [Span<Promise>], before: Span<Promise>, key: Int) -> Bool {
  any span in promised {
    span.has(key) and span.step == before.step and span.label == before.label
  }
}

// Adds what `listed` breaks of one promise to `stretches`, and returns the parts that it leaves
// out. Whatever starts before `restart_time` has left the window's front, whatever its key.
// Nothing is missing from the key `superseded` on.
fn review(
  before: Span<Promise>,
  listed: Listing,
  previous: Size?,
  has_been_live: Bool,
  restart_time: Fraction?,
  superseded: Key,
  edit stretches: List<Stretch>,
) -> Listing {
  require listed.size > 0
  proved require spans.is_ordered(listed)

  claim spans.is_ordered(result)
  claim every span in result {
    before.from <= span.from and span.to <= before.to and spans.is_apart(span, listed)
  }

  claim every key: Key {
    if before.is_clear_of(key, listed) { remembers(result, before, key) }
  }

  claim flags_moves(stretches, before, listed)
  claim every key: Key {
    if is_flagged(old stretches, key) { is_flagged(stretches, key) }
  }

  claim every key: Key {
    if is_always_flagged(old stretches, key) { is_always_flagged(stretches, key) }
  }

  claim if has_been_live and spares(old stretches, listed[0].from) {
    spares(stretches, listed[0].from)
  }

  claim every key: Key {
    if restart_time is some(time)
        and is_called_missing(stretches, key)
        and not is_called_missing(old stretches, key) {
      before.from <= key < before.to and not promises.starts_before(before, key, time)
    }
  }

  source = before.label.edition
  var left_out = Listing()
  fates = promises.fates(before, listed)
  for done, Fate { from, to, outcome } in fates {
    invariant every span in left_out {
      every later in fates[done..] { span.to <= later.from }
    }

    invariant every fate in fates[..done] {
      every key: Key {
        if fate.outcome is :gone and fate.from <= key < fate.to and before.has(key) {
          remembers(left_out, before, key)
        }
      }
    }

    invariant every fate in fates[..done] {
      every key: Key {
        if fate.outcome is :changed(index)
            and fate.from <= key < fate.to
            and promises.has_moved(before, listed[index], key) {
          is_always_flagged(stretches, key)
        }
      }
    }

    if outcome is :changed(index) {
      add_stretch(edit stretches, change(before, from, to, listed, index))
      continue
    }

    left_out.push(before.part(from, to))
    if source.index != previous or from >= superseded { continue }
    first = if restart_time is some(time) {
      promises.first_key_since(before, from, to, time)
    } else {
      from
    }

    if first < to and promises.is_missing(before, first, listed, has_been_live) {
      detail = "starting at {promises.timing(before, first).start} in {source.name}, and now gone"
      add_stretch(edit stretches, Stretch(before, first, to, :missing, detail))
    }
  }

  left_out
}

// Whether `promised` has all of `listed`, and each earlier segment that `listed` didn't reach.
pub spec fn carries_over(
  promised: [Span<Promise>],
  earlier: [Span<Promise>],
  listed: [Span<Promise>],
) -> Bool {
  (every span in listed { promised.has(span) }) and every before in earlier {
    every key: Key {
      if before.is_clear_of(key, listed) { remembers(promised, before, key) }
    }
  }
}

// Replaces the promises that `listed` reaches, and returns those that it breaks.
fn Ledger.replace(edit self, take listed: Listing, has_been_live: Bool) -> List<Stretch> {
  require listed.size > 0
  proved require spans.is_ordered(listed)
  claim carries_over(@promised, old @promised, old listed)
  claim every before in old @promised { flags_moves(result, before, old listed) }
  claim if has_been_live { spares(result, (old listed)[0].from) }
  claim if has_been_live and not (old self).keeps_keys((old listed)[0]) {
    every key: Key {
      if is_called_missing(result, key) { (old self).is_due_since(key, (old listed)[0]) }
    }
  }

  // A live window may drop anything that's before it, so there's no need to look at that.
  untouched = if has_been_live {
    @promised.partition_point(span => span.to <= listed[0].from)
  } else {
    0
  }

  restart_time = if has_been_live { @restart_time(listed[0]) } else { none }
  superseded = @previous?.superseded_from(listed[0].label.edition) else 0
  var stretches = List<Stretch>(), remembered = Listing()
  reached = @promised.split_off(untouched)
  for done, before in reached {
    invariant every span in remembered {
      every later in reached[done..] { span.to <= later.from }
    }

    invariant every span in remembered {
      every older in @promised { older.to <= span.from }
    }

    invariant every each in reached[..done] {
      every key: Key {
        if each.is_clear_of(key, listed) { remembers(remembered, each, key) }
      }
    }

    remembered.append(
      review(
        before,
        listed,
        @previous?.index,
        has_been_live,
        restart_time,
        superseded,
        edit stretches,
      )
    )
  }

  @promised.append(spans.merge(remembered, listed))
  stretches
}

// Whether one of the findings reports a change to a range of segments that has this key, and has
// no size.
spec fn reports_key(findings: [Finding], subject: Str, is_by_time: Bool, key: Int) -> Bool {
  any stretch: Stretch {
    stretch.flags(key)
      and stretch.size is none
      and findings.has(stretch.finding(subject, is_by_time))
  }
}

// Whether the findings have every remembered segment that starts at another time in `listed`.
pub spec fn Ledger.has_reported(
  self,
  findings: [Finding],
  subject: Str,
  listed: [Span<Promise>],
) -> Bool {
  every before in @promised {
    every after in listed {
      every key: Key {
        if promises.has_moved(before, after, key) {
          reports_key(findings, subject, @is_by_time, key)
        }
      }
    }
  }
}

// Compares the level's next listing with what was promised, and then remembers it. `trusted_start`
// is its manifest's `trusted_window_start`.
pub fn Ledger.add(
  edit self,
  subject: Str,
  take listed: Listing,
  has_been_live: Bool,
  trusted_start: Fraction?,
) -> List<Finding> {
  proved require spans.is_ordered(listed)

  // No promise is forgotten until a newer one takes its place.
  claim carries_over(@promised, old @promised, old listed)

  // Every segment that has moved since it was last listed is in a finding.
  claim (old self).has_reported(result, subject, old listed)

  // In a live window, any range of missing segments begins at or after the window's front. If the
  // keys may have started again, none of its segments is from before the front's time either.
  claim every found in result {
    if has_been_live and found.kind is :missing {
      (old listed).first() is some(front) and any stretch: Stretch {
        found == stretch.finding(subject, @is_by_time)
          and front.from <= stretch.first
          and ((old self).keeps_keys(front) or every key: Key {
            if stretch.calls_missing(key) { (old self).is_due_since(key, front) }
          })
      }
    }
  }

  if listed.is_empty() { return [] }

  var findings = List<Finding>(), stretches = List<Stretch>()
  if @previous is some(previous) {
    if @renumbering(subject, listed, previous) is some(found) { findings.push(found) }
    if @jump(subject, listed[0], previous, has_been_live, trusted_start) is some(found) {
      findings.push(found)
    }

    stretches = @insertions(listed, previous)
  }

  Edition { name, index, end, restarts, clock } = listed[0].label.edition.value
  latest = listed.max_by(span => span.label.run.end) else panic("the listing isn't empty")
  ended = clock.time_of(latest.label.run.end)
  reached = @previous?.reached.later(ended) else ended
  window = Window {
    name,
    index,
    from: listed[0].from,
    to: end,
    restarts: Set.of(restarts),
    reached,
  }

  stretches.append(@replace(listed, has_been_live))
  @previous = window
  findings + stretches.map(each => each.finding(subject, @is_by_time))
}
