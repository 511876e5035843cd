// Remembers which manifest would have listed a Period, had one started at some time.
import ./fraction { Fraction }
import ./manifest { Manifest }

// The manifest with this name reached back to `from` or further, and had a Period from `to` or
// later.
data Testimony { from: Fraction, to: Fraction, name: Text }

// They're in order and don't overlap, since each manifest takes over its times from earlier ones.
pub type Witnesses { testimonies: List<Testimony> = [] }

pub fn Witnesses.new() -> Witnesses { Witnesses {} }

// Returns the position of the first testimony that ends after `moment`.
fn Witnesses.find(self, moment: Fraction) -> Size {
  @testimonies.partition_point(each => not moment.is_before(each.to))
}

// Names the latest manifest that reached back to `start`, and listed a Period that starts later.
pub fn Witnesses.latest(self, start: Fraction) -> Str? {
  found = try @testimonies.get(@find(start))
  if start.is_before(found.from) { none } else { found.name }
}

// If the stream has never been live, nothing has left the manifest, so it reaches back to 0.
pub fn Witnesses.add(edit self, name: Str, manifest: Manifest) {
  starts = manifest.period_starts()
  (some(first), some(to)) = (fraction.earliest(starts), fraction.latest(starts)) else return
  from = if manifest.has_been_live {
    first.earlier(manifest.declared_window_start() else first)
  } else {
    Fraction(0)
  }

  if not from.is_before(to) { return }

  (low, high) = (@find(from), @testimonies.partition_point(each => each.from.is_before(to)))
  var pieces: List<Testimony> = [Testimony { from, to, name }]
  if @testimonies[low..high].first() is some(older) and older.from.is_before(from) {
    pieces.insert(0, Testimony { ..older, to: from })
  }

  if @testimonies[low..high].last() is some(older) and to.is_before(older.to) {
    pieces.push(Testimony { ..older, from: to })
  }

  @testimonies.replace_range(low, high, pieces)
}
