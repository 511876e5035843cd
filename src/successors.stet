// Remembers which Period came next after each. If a packager keeps listing an expired Period, the
// ones that leave the window from behind it would otherwise look like a gap.
import ./fraction { Fraction }
import ./manifest { Manifest }

data Successor { id: Text, start: Fraction }

// The earliest Period that has been listed right after each, by that one's id.
pub type Successors { earliest: Map<Text, Successor> = Map() }

pub fn Successors.new() -> Successors { Successors {} }

// If the Period at `index` has expired and its successor has left, returns where that one started.
pub fn Successors.vacated_from(self, manifest: Manifest, index: Size) -> Fraction? {
  if not manifest.has_been_live { return none }
  (period, next) = (try manifest.periods.get(index), try manifest.periods.get(index + 1))
  known = try @earliest.get(period.id)
  has_left = known.id != next.id and known.start.is_before(next.start)
  if has_left and manifest.has_expired(period) { known.start } else { none }
}

pub fn Successors.remember(edit self, manifest: Manifest) {
  for index, next in manifest.periods {
    period = manifest.periods.get(index - 1) else continue
    listed = Successor { id: next.id, start: next.start }
    edit known = @earliest.get_or_insert(period.id, listed)
    if known.id == next.id or not known.start.is_before(next.start) { known = listed }
  }
}
