// Finds the gaps and overlaps in what a manifest lists, and the remote parts that could hide more.
// From earlier manifests, it knows which Periods have left from behind an expired one.
import ./finding { Finding, Hole }
import ./fraction { Fraction }
import ./manifest { Level, Manifest, Period }
import ./successors { Successors }
import ./timeline { Position, Run }

// A place where a segment doesn't start at the tick where the one before it ended.
data Seam { ended: Position, resumed: Position }

fn seams(runs: [Run]) -> List<Seam> {
  // Every seam is found, and no other is made up.
  claim every i in 1..runs.size {
    runs[i - 1].end == runs[i].start
      or result.has(Seam { ended: runs[i - 1].end, resumed: runs[i].start })
  }

  claim every seam in result {
    seam.ended != seam.resumed and any i in 1..runs.size {
      seam.ended == runs[i - 1].end and seam.resumed == runs[i].start
    }
  }

  // Without a seam, a player has something to play at every tick from the first to the last.
  claim if result.is_empty() and runs.size > 0 {
    every tick: Position {
      if runs[0].start <= tick < runs[runs.size - 1].end {
        runs.any(run => run.start <= tick < run.end)
      }
    }
  }

  var found = List<Seam>()
  for i in 1..runs.size {
    seam = Seam { ended: runs[i - 1].end, resumed: runs[i].start }
    if seam.ended != seam.resumed { found.push(seam) }
  }

  found
}

// Describes playback that reaches `ended`, and has to go on from `resumed`.
pub fn discontinuity(subject: Str, ended: Fraction, resumed: Fraction) -> Finding? {
  claim (result is none) == ended.equals(resumed)
  claim if result is some(found) {
    found.subject == subject
      and (found.kind is :gap) == ended.precedes(resumed)
      and (found.kind is :overlap) == resumed.precedes(ended)
  }

  // Its size is exactly the time between the two.
  claim if result is some(found) {
    found.size is some(size)
      and size.has_value(
        (ended.top() * resumed.bottom() - resumed.top() * ended.bottom()).abs(),
        ended.bottom() * resumed.bottom(),
      )
  }

  if ended.equals(resumed) { return none }

  // The audit knows a gap again by `==`, which needs the same size at any clock rate.
  size = ended.distance_to(resumed).in_lowest_terms()
  extent = "{size}, from {ended} to {resumed}"
  if ended.is_before(resumed) {
    Finding {
      kind: :gap,
      subject,
      detail: "nothing for {extent}",
      size,
      hole: Hole(ended, resumed),
    }
  } else {
    Finding { kind: :overlap, subject, detail: "goes back {extent}", size }
  }
}

// A late first segment is only a gap if playback can arrive there from an earlier Period. Otherwise
// it's just the front of the live window.
fn is_window_front(manifest: Manifest, index: Size, level: Level, start: Fraction) -> Bool {
  manifest.window_has_passed(start)
    or not manifest.still_plays_before(index, each => each.has_media_in_same_level(level))
}

// Whether the manifest says that its live edge hasn't got to the Period yet.
fn is_ahead(manifest: Manifest, period: Period) -> Bool {
  manifest.live_edge() is some(edge) and edge.is_before(period.start)
}

// A live timeline may still grow, until the stream has moved on to a later Period.
fn may_grow(manifest: Manifest, index: Size, level: Level) -> Bool {
  if not manifest.is_live { return false }
  next = manifest.periods[index + 1..].first_where(each => each.has_media_in_same_level(level))
    else return true
  is_ahead(manifest, next)
}

// Returns the stretches at either end of the Period that a level leaves empty. Segments may
// overhang a Period, since players trim them.
fn empty_ends(manifest: Manifest, index: Size, level: Level) -> List<(Fraction, Fraction)> {
  require index < manifest.periods.size

  // None of the level's segments plays in any of them.
  claim every (from, to) in result {
    every run in level.runs {
      level.clock.compare(run.start, to) >= 0 or level.clock.compare(run.end, from) <= 0
    }
  }

  // On demand, no late start is let off. Nor is an early end, once the manifest is static.
  spec opening = manifest.periods[index].start
  spec closing = manifest.periods[index].end
  claim if not manifest.has_been_live
      and level.start() is some(first)
      and opening.is_before(first) {
    result.has((opening, first))
  }

  claim if not manifest.is_live
      and closing is some(due)
      and level.end() is some(last)
      and last.is_before(due) {
    result.has((last, due))
  }

  // Once every earlier Period has expired, only what follows the level's last segment can be a gap.
  claim if manifest.has_been_live
      and every each in manifest.periods[..index] { manifest.has_expired(each) } {
    every (from, _) in result { level.end() == from }
  }

  // No other level can hide a late start, if this one still plays in an earlier Period.
  claim every each in manifest.periods[..index] {
    if each.has_media_in_every_match(level)
        and not manifest.has_expired(each)
        and level.start() is some(first)
        and opening.is_before(first)
        and not manifest.window_has_passed(first) {
      result.has((opening, first))
    }
  }

  period = manifest.periods[index]
  start = level.start() else period.end else return []
  is_front_due = not (manifest.has_been_live and is_window_front(manifest, index, level, start))
  is_back_due = not may_grow(manifest, index, level)

  var stretches = List<(Fraction, Fraction)>()
  if is_front_due and (is_back_due or not level.runs.is_empty()) {
    stretches.push((period.start, start))
  }

  if is_back_due and (level.end(), period.end) is (some(end), some(period_end)) {
    stretches.push((end, period_end))
  }

  stretches.filter(((from, to)) => from.is_before(to))
}

fn remote_part(period: Period) -> Finding? {
  if not period.is_remote { return none }
  detail = "it links to a remote part, which isn't fetched"
  Finding { kind: :unchecked, subject: period.title(), detail }
}

// A Period's levels may all be in its remote part. A live Period may also be filled in later, or
// emptied as it leaves the window.
fn absent_levels(manifest: Manifest, index: Size) -> Finding? {
  period = manifest.periods[index]
  if period.is_remote or not period.levels.is_empty() or period.is_over_by(period.start) {
    return none
  }

  if manifest.is_live {
    next = try manifest.periods[index + 1..].first_where(each => each.has_media_in_any_level())
    if is_ahead(manifest, next) { return none }
  }

  if manifest.has_been_live {
    if manifest.has_expired(period) { return none }
    if not manifest.still_plays_before(index, each => each.has_media_in_any_level()) { return none }
  }

  Finding { kind: :gap, subject: period.title(), detail: "it has no Representations" }
}

// A Period with no duration lasts until the next one, unless that starts even earlier.
fn broken_join(period: Period, next: Period) -> Finding? {
  ended = period.stated_end else period.start.later(next.start)
  discontinuity("between periods {period.id} and {next.id}", ended, next.start)
}

// While a stream is live, another Period may yet fill the rest of the presentation.
fn unfilled_end(manifest: Manifest) -> Finding? {
  last = try manifest.periods.last()
  (ended, due) = (try last.stated_end, try manifest.end)
  if manifest.is_live or not ended.is_before(due) { return none }
  discontinuity("after {last.title()}", ended, due)
}

fn Seam.finding(self, period: Period, level: Level) -> Finding? {
  claim (result is none) == (@ended == @resumed)
  claim if result is some(found) {
    found.kind == if @ended < @resumed { :gap } else { :overlap }
  }

  (ended, resumed) = (level.clock.time_of(@ended), level.clock.time_of(@resumed))
  proof timeline.keeps_order(level.clock, @ended, @resumed, ended)
  prove ended.precedes(resumed) == (@ended < @resumed)
  prove resumed.precedes(ended) == (@resumed < @ended)
  discontinuity(period.title_of(level), ended, resumed)
}

// Whether each place where the level's timeline doesn't carry on has its gap or overlap.
spec fn reports_seams(findings: [Finding], period: Period, level: Level) -> Bool {
  every i in 1..level.runs.size {
    seam = Seam { ended: level.runs[i - 1].end, resumed: level.runs[i].start }
    seam.ended == seam.resumed
      or (seam.finding(period, level) is some(found) and findings.has(found))
  }
}

fn inner_gaps(period: Period, level: Level) -> List<Finding> {
  claim reports_seams(result, period, level)
  claim if every i in 1..level.runs.size { level.runs[i - 1].end == level.runs[i].start } {
    result.is_empty()
  }

  seams(level.runs).filter_map(seam => seam.finding(period, level))
}

// Checks the levels of the Period at `index`, which needn't fill any time after the `cutoff`.
fn level_gaps(manifest: Manifest, index: Size, cutoff: Fraction?) -> List<Finding> {
  require index < manifest.periods.size
  claim every level in manifest.periods[index].levels {
    reports_seams(result, manifest.periods[index], level)
  }

  period = manifest.periods[index]
  var findings = List<Finding>()
  for level in period.levels {
    findings.append(inner_gaps(period, level))
    if level.addresses is :whole_file(_) { continue }
    findings.append(empty_ends(manifest, index, level).filter_map(((from, to)) => {
      due = if cutoff is some(moment) { to.earlier(moment) } else { to }
      if from.is_before(due) { discontinuity(period.title_of(level), from, due) } else { none }
    }))
  }

  findings
}

// Checks the time from the start of the Period at `index` to the start of the next.
fn gaps_until_next(manifest: Manifest, index: Size, successors: Successors) -> List<Finding> {
  require index < manifest.periods.size
  claim every level in manifest.periods[index].levels {
    reports_seams(result, manifest.periods[index], level)
  }

  // Periods that have left from behind an expired one took their time with them, so it needn't meet
  // the next that's listed. With no duration it now seems to last until then, but its levels only
  // ever had to reach the first that left.
  if successors.vacated_from(manifest, index) is some(vacated) {
    return level_gaps(manifest, index, cutoff: vacated)
  }

  var findings = level_gaps(manifest, index, cutoff: none)
  if manifest.periods[index..] is [period, next, ..] and broken_join(period, next) is some(found) {
    findings.push(found)
  }

  findings
}

pub fn find(manifest: Manifest, successors: Successors) -> List<Finding> {
  claim every period in manifest.periods {
    every level in period.levels { reports_seams(result, period, level) }
  }

  var findings = List<Finding>()
  for index, period in manifest.periods {
    invariant every each in manifest.periods[..index] {
      every level in each.levels { reports_seams(findings, each, level) }
    }

    if remote_part(period) is some(found) { findings.push(found) }
    if absent_levels(manifest, index) is some(found) { findings.push(found) }
    findings.append(gaps_until_next(manifest, index, successors))
  }

  if unfilled_end(manifest) is some(found) { findings.push(found) }
  findings
}
