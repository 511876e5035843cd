// Compares each manifest with those before it.
import ./finding { Finding }
import ./fraction { Fraction }
import ./ledger { Ledger }
import ./manifest { Manifest, Period }
import ./promises
import ./refresh

// Numbers and ticks can't be compared, so a level that switches between them has two ledgers.
data LedgerKey { period: Text, level: Text, is_by_time: Bool }

// A time, and the manifest that last gave it.
data Stated { time: Fraction, name: Text }

pub type History {
  count: Size = 0,
  previous: (Text, Manifest)? = none,
  available_from: Stated? = none,
  period_starts: Map<Text, Stated> = Map(),
  ledgers: Map<LedgerKey, Ledger> = Map(),
}

pub fn History.new() -> History { History {} }

// Segments are timed from availabilityStartTime, so they all move with it.
fn History.follow_time_zero(edit self, name: Str, manifest: Manifest) -> Finding? {
  time = try manifest.available_from
  before = try replace(edit @available_from, Stated { time, name })
  if time.equals(before.time) { return none }

  detail =
    "availabilityStartTime moves every segment by {time.minus(before.time)} since {before.name}"
  Finding { kind: :moved, subject: "presentation", detail }
}

fn History.follow_start(edit self, name: Str, period: Period) -> Finding? {
  latest = Stated { time: period.start, name }
  stated = replace(edit @period_starts.get_or_insert(period.id, latest), latest)
  if period.start.equals(stated.time) { return none }

  detail = "starting at {period.start}, but at {stated.time} in {stated.name}"
  Finding { kind: :moved, subject: period.title(), detail }
}

// `is_window` is true of a live stream's manifests, which may drop their oldest segments.
pub fn History.add(edit self, name: Str, manifest: Manifest, is_window: Bool) -> List<Finding> {
  var findings = List<Finding>()
  if @follow_time_zero(name, manifest) is some(found) { findings.push(found) }
  if @previous is some((previous_name, previous)) {
    findings.append(refresh.compare(previous_name, previous, manifest, is_window))
  }

  for period in manifest.periods {
    if @follow_start(name, period) is some(found) { findings.push(found) }
    for level in period.levels {
      key = LedgerKey { period: period.id, level: level.id, is_by_time: level.is_by_time() }
      edit ledger = @ledgers.get_or_insert(key, Ledger(level.is_by_time()))
      listed = promises.listing(level, name, @count)
      findings.append(ledger.add(period.title_of(level), listed, is_window))
    }
  }

  @count += 1
  @previous = (name, manifest)
  findings
}
