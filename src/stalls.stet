// Follows a live player through the manifests, and reports where each stall begins and ends.
import ./finding { Finding }
import ./fraction { Fraction }
import ./manifest { Manifest }
import ./player { Place, Player }
import ./starvation { Shortfall, Supplies, Supply, Track }

// `since` names the manifest where it began.
data Stall { subject: Text, since: Text, worst: Fraction }

fn beginning(shortfall: Shortfall, place: Place) -> Finding {
  Shortfall { subject, cause, time, levels } = shortfall
  detail = "a player {place.delay} behind is at {place.position()}, "
    + "but media {cause.verb} at {time} in {levels.join(", ")}"
  Finding { kind: :stall, subject, detail }
}

fn Stall.ending(self) -> Finding {
  detail = "the stall since {@since} is over, at worst {@worst} short"
  Finding { kind: :note, subject: @subject, detail }
}

// Takes one track through a judged manifest.
fn follow(edit open: Stall?, name: Str, place: Place, starved: Shortfall?) -> Finding? {
  shortfall = starved else return open.take()?.ending()
  distance = shortfall.distance(place.position())
  if edit open is some(stall) {
    stall.worst = stall.worst.later(distance)
    return none
  }

  open = Stall { subject: shortfall.subject, since: name, worst: distance }
  beginning(shortfall, place)
}

// A judged manifest, with the Period that the late rule chose in it.
data Judged { name: Text, published: Fraction, newest: Supply, was_repeated: Bool = false }

fn Judged.notice(edit self, next: Manifest) {
  if next.published is some(date) and date.equals(@published) { @was_repeated = true }
}

// A frozen packager's manifests don't say how far the player got before it thawed.
fn Judged.suspicion(self, track: Track, next_position: Fraction) -> Finding? {
  if not @was_repeated { return none }
  end = try @newest.earliest_end(track)
  if not end.is_before(next_position) { return none }

  detail = "may have stalled at {end}, while {@name} was repeated"
  Finding { kind: :note, subject: @newest.subject(track), detail }
}

pub type Stalls {
  player: Player,
  supplies: Supplies = Supplies(),
  open: [Stall?; 2] = [none, none],  // by Track
  last_judged: Judged? = none,
  has_asked_for_dates: Bool = false,
}

pub fn Stalls.new(delay: Fraction?) -> Stalls { Stalls { player: Player(delay) } }

fn Stalls.ask_for_dates(edit self, manifest: Manifest) -> List<Finding> {
  if @has_asked_for_dates or not @player.lacks_dates(manifest) { return [] }
  @has_asked_for_dates = true
  detail = "stalls need publishTime and availabilityStartTime"
  [Finding { kind: :unchecked, subject: "presentation", detail }]
}

// Returns the stalls that begin or end in the next manifest.
pub fn Stalls.add(edit self, name: Str, manifest: Manifest) -> List<Finding> {
  periods = manifest.periods.map(period => @supplies.add(period))
  if edit @last_judged is some(last) { last.notice(manifest) }
  place = @player.add(manifest) else return @ask_for_dates(manifest)

  var findings = List<Finding>()
  for track in Track.all {
    starved = starvation.find(periods, track, place.edge, place.position())
    found = if starved is none and @open[Int(track)] is none {
      @last_judged?.suspicion(track, place.position())
    } else {
      follow(edit @open[Int(track)], name, place, starved)
    }

    if found is some(finding) { findings.push(finding) }
  }

  @last_judged = starvation.newest(periods, place.edge)
    .map(newest => { Judged { name, published: place.published, newest } })

  findings
}
