// Decides which manifests are judged for stalls, and where a live player is in each.
import ./fraction { Fraction }
import ./manifest { Manifest, Period }

pub data Place { published: Fraction, edge: Fraction, delay: Fraction }

pub fn Place.position(self) -> Fraction { @edge.minus(@delay) }

pub type Player {
  delay: Fraction?,             // in place of each manifest's own
  published: Fraction? = none,  // the latest publishTime so far
  opening: Fraction? = none,    // the earliest start of any Period so far
}

pub fn Player.new(take delay: Fraction?) -> Player { Player { delay } }

fn Player.delay_in(self, manifest: Manifest) -> Fraction? { @delay else manifest.suggested_delay }

// Whether there's a player to follow in this manifest, but no live edge to place it by.
pub fn Player.lacks_dates(self, manifest: Manifest) -> Bool {
  manifest.is_live and @delay_in(manifest) is not none and manifest.live_edge() is none
}

fn Player.remember(edit self, manifest: Manifest) {
  if manifest.published is some(date) { @published = date.later(@published else date) }
  for Period { start, .. } in manifest.periods { @opening = start.earlier(@opening else start) }
}

// Returns the player's place in the next manifest, or none if that isn't judged.
pub fn Player.add(edit self, manifest: Manifest) -> Place? {
  is_stale = (@published, manifest.published) is (some(was), some(now)) and not was.is_before(now)
  @remember(manifest)
  if is_stale or not manifest.is_live { return none }

  place = Place {
    published: try manifest.published,
    edge: try manifest.live_edge(),
    delay: try @delay_in(manifest),
  }

  position = place.position()
  has_ended = manifest.end is some(end) and not position.is_before(end)
  if has_ended or position.is_before(try @opening) { none } else { place }
}
