// Decides which manifests are judged for stalls, and where a live player is in each.
import ./fraction { Fraction }
import ./manifest { Manifest, Period }

pub data Place { published: Fraction, edge: Fraction, delay: Fraction }

pub fn Place.position(self) -> Fraction { @edge.minus(@delay) }

pub type Player {
  delay: Fraction?,             // in place of each manifest's own
  published: Fraction? = none,  // the latest publishTime so far
  opening: Fraction? = none,    // the earliest start of any Period so far
}

pub fn Player.new(take delay: Fraction?) -> Player { Player { delay } }

fn Player.delay_in(self, manifest: Manifest) -> Fraction? { @delay else manifest.suggested_delay }

// Whether there's a player to follow in this manifest, but no live edge to place it by.
pub fn Player.lacks_dates(self, manifest: Manifest) -> Bool {
  manifest.is_live and @delay_in(manifest) is not none and manifest.live_edge() is none
}

// Whether the date is later than every publishTime so far.
pub spec fn Player.is_new(self, date: Fraction) -> Bool {
  if @published is some(latest) { latest.precedes(date) } else { true }
}

// Whether the position is before every Period so far.
pub spec fn Player.is_early(self, position: Fraction) -> Bool {
  if @opening is some(start) { position.precedes(start) } else { true }
}

// Whether it knows of this manifest's publishTime and Periods, as well as all that it did `before`.
pub spec fn Player.has_added(self, before: Player, manifest: Manifest) -> Bool {
  every time: Fraction {
    is_later = if manifest.published is some(date) { date.precedes(time) } else { true }
    is_sooner = every period in manifest.periods { time.precedes(period.start) }
    @is_new(time) == (before.is_new(time) and is_later)
      and @is_early(time) == (before.is_early(time) and is_sooner)
  }
}

fn Player.remember(edit self, manifest: Manifest) {
  claim @has_added(old self, manifest)

  if manifest.published is some(date) { @published = date.later(@published else date) }
  for Period { start, .. } in manifest.periods { @opening = start.earlier(@opening else start) }
}

// Returns the player's place in the next manifest, or none if that isn't judged.
pub fn Player.add(edit self, manifest: Manifest) -> Place? {
  claim @has_added(old self, manifest) and @delay == old @delay

  // It's judged just when it's live and new, and its player is inside the presentation.
  claim if (manifest.published, manifest.available_from, @delay else manifest.suggested_delay)
      is (some(date), some(origin), some(delay)) {
    moment = date.minus(origin).minus(delay)
    is_judged = manifest.is_live
      and (old self).is_new(date)
      and not @is_early(moment)
      and not (manifest.end is some(end) and not moment.precedes(end))
    if result is some(found) {
      is_judged and found.edge == date.minus(origin) and found.position() == moment
    } else {
      not is_judged
    }
  } else {
    result is none
  }

  is_stale = (@published, manifest.published) is (some(was), some(now)) and not was.is_before(now)
  @remember(manifest)
  if is_stale or not manifest.is_live { return none }

  place = Place {
    published: try manifest.published,
    edge: try manifest.live_edge(),
    delay: try @delay_in(manifest),
  }

  position = place.position()
  has_ended = manifest.end is some(end) and not position.is_before(end)
  if has_ended or position.is_before(try @opening) { none } else { place }
}
