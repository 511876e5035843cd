// Compares each manifest with those before it.
import ./finding { Finding }
import ./fraction { Fraction }
import ./insertions { Insertions }
import ./ledger { Ledger }
import ./manifest { Level, Manifest, Period }
import ./offers { Offers }
import ./promises { Listing, Promise }
import ./refresh
import ./spans { Span }

// Numbers and ticks can't be compared, so a level that switches between them has two ledgers.
data LedgerKey { period: Text, level: Text, is_by_time: Bool }

fn LedgerKey.new(period: Period, level: Level) -> LedgerKey {
  LedgerKey { period: period.id, level: level.id, is_by_time: level.is_by_time() }
}

type Ledgers = Map<LedgerKey, Ledger>

// A time, and the manifest that last gave it.
data Stated { time: Fraction, name: Text }

pub type History {
  count: Size = 0,
  previous: (Text, Manifest)? = none,
  available_from: Stated? = none,
  period_starts: Map<Text, Stated> = Map(),
  insertions: Insertions = Insertions(),
  offers: Offers = Offers(),
  ledgers: Ledgers = Map(),
}

pub fn History.new() -> History { History {} }

// The time from which the next manifest is trusted to list all that the stream has.
pub fn History.trusted_window_start(self, next: Manifest) -> Fraction? {
  (_, previous) = try @previous
  next.trusted_window_start(previous)
}

// Segments are timed from availabilityStartTime, so they all move with it.
fn History.follow_time_zero(edit self, name: Str, manifest: Manifest) -> Finding? {
  time = try manifest.available_from
  before = try replace(edit @available_from, Stated { time, name })
  if time.equals(before.time) { return none }

  detail =
    "availabilityStartTime moves every segment by {time.minus(before.time)} since {before.name}"
  Finding { kind: :moved, subject: "presentation", detail }
}

fn History.follow_start(edit self, name: Str, period: Period) -> Finding? {
  latest = Stated { time: period.start, name }
  stated = replace(edit @period_starts.get_or_insert(period.id, latest), latest)
  if period.start.equals(stated.time) { return none }

  detail = "starting at {period.start}, but at {stated.time} in {stated.name}"
  Finding { kind: :moved, subject: period.title(), detail }
}

// Whether the findings have each segment that has moved since the ledger `before`, and the ledger
// `after` has both the new listing and the promises that it didn't replace.
spec fn is_followed(
  findings: [Finding],
  subject: Str,
  listed: [Span<Promise>],
  before: Ledger?,
  after: Ledger?,
) -> Bool {
  now = after else return false
  was = before else return ledger.carries_over(now.promised, [], listed)
  was.has_reported(findings, subject, listed)
    and ledger.carries_over(now.promised, was.promised, listed)
}

// The same, for each of these levels of the manifest with this name and position.
spec fn follows(
  findings: [Finding],
  period: Period,
  levels: [Level],
  name: Str,
  index: Size,
  before: Ledgers,
  after: Ledgers,
) -> Bool {
  every level in levels {
    key = LedgerKey(period, level)
    listed = promises.listing(level, name, index)
    is_followed(findings, period.title_of(level), listed, before.get(key), after.get(key))
  }
}

spec fn LedgerKey.is_among(self, period: Period, levels: [Level]) -> Bool {
  @period == period.id and any level in levels { @level == level.id }
}

fn follow_level(
  edit ledgers: Ledgers,
  key: LedgerKey,
  subject: Str,
  take listed: Listing,
  has_been_live: Bool,
  trusted_start: Fraction?,
) -> List<Finding> {
  proved require spans.is_ordered(listed)
  claim is_followed(result, subject, old listed, (old ledgers).get(key), ledgers.get(key))
  claim every other: LedgerKey {
    other == key or identical(ledgers.get(other), (old ledgers).get(other))
  }

  ledgers.get_or_insert(key, Ledger(key.is_by_time))
    .add(subject, listed, has_been_live, trusted_start)
}

fn follow_levels(
  edit ledgers: Ledgers,
  period: Period,
  name: Str,
  index: Size,
  has_been_live: Bool,
  trusted_start: Fraction?,
) -> List<Finding> {
  claim if period.has_unique_ids() {
    follows(result, period, period.levels, name, index, old ledgers, ledgers)
  }

  claim every key: LedgerKey {
    key.is_among(period, period.levels) or identical(ledgers.get(key), (old ledgers).get(key))
  }

  var findings = List<Finding>()
  for at, level in period.levels {
    invariant every key: LedgerKey {
      key.is_among(period, period.levels[..at])
        or identical(ledgers.get(key), (old ledgers).get(key))
    }

    invariant if period.has_unique_ids() {
      follows(findings, period, period.levels[..at], name, index, old ledgers, ledgers)
    }

    key = LedgerKey(period, level)
    listed = promises.listing(level, name, index)
    subject = period.title_of(level)
    findings.append(follow_level(edit ledgers, key, subject, listed, has_been_live, trusted_start))
  }

  findings
}

// Returns what the next manifest changes.
pub fn History.add(edit self, name: Str, manifest: Manifest) -> List<Finding> {
  // Every level is compared with its own ledger, which then remembers it.
  claim if manifest.has_unique_ids() {
    every period in manifest.periods {
      follows(result, period, period.levels, name, old @count, old @ledgers, @ledgers)
    }
  }

  // The ledger of a level that's absent is kept, in case it comes back.
  claim every key: LedgerKey {
    identical(@ledgers.get(key), (old @ledgers).get(key))
      or any period in manifest.periods { key.is_among(period, period.levels) }
  }

  var findings = List<Finding>()
  if @follow_time_zero(name, manifest) is some(found) { findings.push(found) }
  if @previous is some((previous_name, previous)) {
    findings.append(refresh.compare(previous_name, previous, manifest, @offers))
  }

  findings.append(@insertions.add(name, manifest))

  trusted_start = @trusted_window_start(manifest)
  for at, period in manifest.periods {
    invariant every key: LedgerKey {
      identical(@ledgers.get(key), (old @ledgers).get(key))
        or any each in manifest.periods[..at] { key.is_among(each, each.levels) }
    }

    invariant if manifest.has_unique_ids() {
      every each in manifest.periods[..at] {
        follows(findings, each, each.levels, name, old @count, old @ledgers, @ledgers)
      }
    }

    if @follow_start(name, period) is some(found) { findings.push(found) }
    findings.append(
      follow_levels(edit @ledgers, period, name, @count, manifest.has_been_live, trusted_start)
    )
  }

  @count += 1
  @offers.remember(name, manifest)
  @previous = (name, manifest)
  findings
}
