// Finds the Periods that have been added to the past. ledger.stet does that for segments.
import ./finding { Finding }
import ./fraction { Fraction }
import ./manifest { Manifest, Period }
import ./witnesses { Witnesses }

// A manifest's name, the ids of its Periods and the earliest of their starts.
data Outline { name: Text, ids: Set<Text>, front: Fraction? }

pub type Insertions {
  previous: Outline? = none,
  seen: Set<Text> = Set(),  // the ids of all the Periods so far
  witnesses: Witnesses = Witnesses(),
}

pub fn Insertions.new() -> Insertions { Insertions {} }

// Describes a Period that the manifest with this name should have listed.
fn insertion(period: Period, name: Str) -> Finding {
  detail = "starting at {period.start}, and not in {name}"
  Finding { kind: :inserted, subject: period.title(), detail }
}

// A Period that starts before all of the previous manifest's may have come back, or be from before
// the capture began. So it's only inserted if it's new, and some manifest would have listed it.
fn Insertions.early_among(self, periods: [Period], previous: Outline) -> List<Finding> {
  front = previous.front else return []
  periods.filter_map(period => {
    if @seen.has(period.id) or not period.start.is_before(front) { return none }
    insertion(period, try @witnesses.latest(period.start))
  })
}

// Any Period that turns up between two of the previous manifest's is inserted. Only those on either
// side are left to be early.
fn Insertions.find(self, periods: [Period], previous: Outline) -> List<Finding> {
  first = periods.find_where(period => previous.ids.has(period.id)) else 0
  last = periods.find_last_where(period => previous.ids.has(period.id)) else 0
  between = periods[first..last].filter_map(period => {
    if previous.ids.has(period.id) { return none }
    insertion(period, previous.name)
  })

  between + @early_among(periods[..first], previous) + @early_among(periods[last..], previous)
}

// Returns the Periods that the next manifest inserts.
pub fn Insertions.add(edit self, name: Str, manifest: Manifest) -> List<Finding> {
  claim every found in result { found.kind is :inserted }

  findings = if @previous is some(previous) { @find(manifest.periods, previous) } else { [] }
  ids = Set.of(manifest.periods.map(period => period.id))
  @seen.add_all(ids)
  @witnesses.add(name, manifest)
  @previous = Outline { name, ids, front: fraction.earliest(manifest.period_starts()) }
  findings
}
