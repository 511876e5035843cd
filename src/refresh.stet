// Compares the Periods and levels of two successive manifests. ledger.stet compares the segments,
// offers.stet the rest of what a level has promised, and insertions.stet finds inserted Periods.
import ./finding { Finding, Kind }
import ./fraction { Fraction }
import ./manifest { Level, Manifest, Period }
import ./offers { Offers }
import ./pairing { pair_up }

// `name` is the earlier manifest's.
data Refresh {
  name: Str,
  before: read Manifest,
  after: read Manifest,
  offers: read Offers,
  findings: List<Finding> = [],
}

fn Refresh.report(edit self, kind: Kind, take subject: Text, take detail: Text) {
  @findings.push(Finding { kind, subject, detail })
}

// Whether all of the Period is before `moment`. An open one is judged by its segments.
spec fn is_behind(period: Period, moment: Fraction) -> Bool {
  if period.end is some(end) { return not moment.precedes(end) }
  period.start.precedes(moment) and every level in period.levels {
    if level.last_start() is some(last) { last.precedes(moment) }
  }
}

// Whether the Period is before everything that the manifest still plays, and before its last
// Period.
spec fn has_left_front(period: Period, manifest: Manifest) -> Bool {
  manifest.periods.last() is some(last)
    and is_behind(period, last.start)
    and every each in manifest.periods {
      not each.has_media_in_any_level()
        or manifest.has_expired(each)
        or is_behind(period, each.start)
    }
}

// Where the first Period that still plays starts, or failing that the last.
fn front_of(manifest: Manifest) -> Fraction? {
  claim every period: Period {
    if has_left_front(period, manifest) { result is some(front) and is_behind(period, front) }
  }

  playing = manifest.periods.first_where(
    each => each.has_media_in_any_level() and not manifest.has_expired(each)
  )
  playing?.start else manifest.periods.last()?.start
}

// Whether a Period that's no longer listed has left the front of a live window.
fn Refresh.has_aged_out(self, period: Period, window_front: Fraction?) -> Bool {
  proved require if has_left_front(period, @after) {
    window_front is some(start) and is_behind(period, start)
  }

  claim if @after.has_been_live and has_left_front(period, @after) { result }
  claim if not @after.has_been_live { not result }

  if not @after.has_been_live { return false }
  if @after.has_expired(period) { return true }

  front = window_front else return false
  if period.is_over_by(front) { return true }
  period.start.is_before(front) and period.levels.all(level => {
    last = level.last_start() else return true
    last.is_before(front) or period.is_over_by(last)
  })
}

spec fn adds_nothing_missing(earlier: [Finding], findings: [Finding]) -> Bool {
  every found in findings { found.kind is not :missing or earlier.has(found) }
}

// `level` had media, and in the Period at `index` it's now absent or empty. In a live window its
// segments may have aged out, so they aren't called missing.
fn Refresh.withdraw(edit self, index: Size, level: Level, is_offered: Bool) {
  require index < @after.periods.size
  claim if @after.has_been_live { adds_nothing_missing(old @findings, @findings) }

  // A level or a Period that's emptied at the front of a live window isn't reported at all, once a
  // later Period has media, and the live edge isn't known to be short of it.
  spec periods = (old @after).periods
  spec edge = (old @after).live_edge()
  spec has_successor = any each in periods[index + 1..] {
    each.has_media_in_any_level() and not (edge is some(now) and now.precedes(each.start))
  }

  spec is_at_front = has_successor and every each in periods[..index] {
    not each.has_media_in_any_level() or (old @after).has_expired(each)
  }

  claim if @after.has_been_live
      and is_at_front
      and (is_offered or not periods[index].has_media_in_any_level()) {
    @findings == old @findings
  }

  period = @after.periods[index]
  if @after.has_been_live {
    if @after.window_has_passed_level(period, level) { return }

    is_past = @after.has_moved_on(period, @after.periods[index + 1..])
      and not @after.still_plays_before(index, each => each.has_media_in_every_level(level.kind))
    has_peers = period.levels.any(each => each.kind == level.kind and each.has_media())
    if is_past and (is_offered or not has_peers) { return }
  }

  state = if is_offered { "has no segments" } else { "isn't offered" }
  @report(
    if @after.has_been_live { :changed } else { :missing },
    period.title_of(level),
    "{state}, unlike in {@name}",
  )
}

// A Period may be extended, and an open one may be closed after its last segment.
fn Refresh.compare_ends(edit self, before: Period, end: Fraction) {
  claim adds_nothing_missing(old @findings, @findings)

  if before.end is some(promised) {
    if end.is_before(promised) {
      @report(:changed, before.title(), "ending at {end}, but at {promised} in {@name}")
    }
  } else if before.levels.any(
    level => @before.last_promised(level) is some(last) and not last.is_before(end)
  ) {
    @report(:changed, before.title(), "ending at {end}, before segments that {@name} listed")
  }
}

// Checks each level of the Period at `index` once, along with those that it had `before`.
fn Refresh.compare_levels(edit self, before: [Level], index: Size) {
  claim if @after.has_been_live { adds_nothing_missing(old @findings, @findings) }

  period = @after.periods[index]
  for pair in pair_up(before.map(each => each.id[..]), period.levels.map(each => each.id[..])) {
    if pair.after is some(now) {
      level = period.levels[now]

      // A Period that's new, or was announced empty, may be filled in.
      if pair.before is none and not before.is_empty() {
        @report(:changed, period.title_of(level), "is offered, unlike in {@name}")
      }

      @findings.append(@offers.changes(period, level))
    }

    has_media = pair.after is some(now) and period.levels[now].has_media()
    if pair.before is some(was) and before[was].has_media() and not has_media {
      @withdraw(index, before[was], is_offered: pair.after is not none)
    }
  }
}

// A Period has left the front of the window. `unexpired` are the new manifest's Periods, from the
// first that hasn't expired.
fn Refresh.check_departure(edit self, period: Period, unexpired: [Period]) {
  claim adds_nothing_missing(old @findings, @findings)

  is_in_window = period.levels.any(
    level => level.has_media() and not @after.window_has_passed_level(period, level)
  )
  if is_in_window and not @after.has_moved_on(period, unexpired) {
    detail = "isn't offered, unlike in {@name}, and no later Period has begun"
    @report(:changed, period.title(), detail)
  } else if @after.next_start_after(period.start) is some(end) {
    @compare_ends(period, end)
  }
}

fn Refresh.compare_periods(edit self) {
  before = @before.periods[..]
  after = @after.periods[..]
  front = front_of(@after)
  unexpired = after[(after.find_where(period => not @after.has_expired(period)) else after.size)..]
  for pair in pair_up(before.map(each => each.id[..]), after.map(each => each.id[..])) {
    if pair.after is some(now) {
      if pair.before is some(was) and after[now].end is some(end) {
        @compare_ends(before[was], end)
      }

      @compare_levels(if pair.before is some(was) { before[was].levels[..] } else { [] }, now)
    } else if pair.before is some(was) {
      period = before[was]
      if @has_aged_out(period, front) {
        @check_departure(period, unexpired)
      } else {
        @report(:missing, period.title(), "starting at {period.start} in {@name}, and now gone")
      }
    }
  }
}

pub fn compare(name: Str, before: Manifest, after: Manifest, offers: Offers) -> List<Finding> {
  // In a live window, no level is called missing, and no Period that has left the front.
  claim every found in result {
    if after.has_been_live and found.kind is :missing {
      any period in before.periods {
        found.subject == period.title() and not has_left_front(period, after)
      }
    }
  }

  var refresh = Refresh { name, before, after, offers }
  if (before.published, after.published) is (some(was), some(now)) and now.is_before(was) {
    refresh.report(:changed, "presentation", "publishTime is {was.minus(now)} older than in {name}")
  }

  if after.is_live and not before.is_live {
    refresh.report(:changed, "presentation", "is dynamic, but static in {name}")
  }

  refresh.compare_periods()
  refresh.findings
}
