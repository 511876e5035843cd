// Compares each manifest with those before it.
import ./finding { Finding }
import ./ledger { Ledger }
import ./manifest { Manifest }
import ./promises

// Numbers and ticks can't be compared, so a level that switches between them has two ledgers.
data LedgerKey { period: Text, level: Text, is_by_time: Bool }

pub type History { count: Size = 0, ledgers: Map<LedgerKey, Ledger> = Map() }

pub fn History.new() -> History { History {} }

// `is_window` is true of a live stream's manifests, which may drop their oldest segments.
pub fn History.add(edit self, name: Str, manifest: Manifest, is_window: Bool) -> List<Finding> {
  var findings = List<Finding>()
  for period in manifest.periods {
    for level in period.levels {
      key = LedgerKey { period: period.id, level: level.id, is_by_time: level.is_by_time() }
      edit ledger = @ledgers.get_or_insert(key, Ledger(level.is_by_time()))
      listed = promises.listing(level, name, @count)
      findings.append(ledger.add(period.title_of(level), listed, is_window))
    }
  }

  @count += 1
  findings
}
