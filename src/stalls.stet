// Follows a live player through the manifests, and reports where each stall begins and ends.
import ./finding { Finding }
import ./fraction { Fraction }
import ./manifest { Manifest }
import ./player { Place, Player }
import ./starvation { Shortfall, Supplies, Supply }
import ./tracks { Track }

// `since` names the manifest where it began.
data Stall { subject: Text, since: Text, worst: Fraction }

fn beginning(shortfall: Shortfall, place: Place) -> Finding {
  Shortfall { subject, cause, time, levels } = shortfall
  detail = "a player {place.delay} behind is at {place.position()}, "
    + "but media {cause.verb} at {time} in {levels.join(", ")}"
  Finding { kind: :stall, subject, detail }
}

fn Stall.ending(self) -> Finding {
  detail = "the stall since {@since} is over, at worst {@worst} short"
  Finding { kind: :note, subject: @subject, detail }
}

// Takes one track through a judged manifest.
fn follow(edit open: Stall?, name: Str, place: Place, starved: Shortfall?) -> Finding? {
  shortfall = starved else return open.take()?.ending()
  distance = shortfall.distance(place.position())
  if edit open is some(stall) {
    stall.worst = stall.worst.later(distance)
    return none
  }

  open = Stall { subject: shortfall.subject, since: name, worst: distance }
  beginning(shortfall, place)
}

// A judged manifest, with the Period that the late rule chose in it.
data Judged { name: Text, published: Fraction, newest: Supply, was_repeated: Bool = false }

fn Judged.notice(edit self, next: Manifest) {
  if next.published is some(date) and date.equals(@published) { @was_repeated = true }
}

// A frozen packager's manifests don't say how far the player got before it thawed.
fn Judged.suspicion(self, track: Track, next_position: Fraction) -> Finding? {
  if not @was_repeated { return none }
  end = try @newest.earliest_end(track)
  if not end.is_before(next_position) { return none }

  detail = "may have stalled at {end}, while {@name} was repeated"
  Finding { kind: :note, subject: @newest.subject(track), detail }
}

pub type Stalls {
  player: Player,
  supplies: Supplies = Supplies(),
  open: [Stall?; 2] = [none, none],  // by Track
  last_judged: Judged? = none,
  has_asked_for_dates: Bool = false,
}

pub fn Stalls.new(delay: Fraction?) -> Stalls { Stalls { player: Player(delay) } }

fn Stalls.ask_for_dates(edit self, manifest: Manifest) -> List<Finding> {
  if @has_asked_for_dates or not @player.lacks_dates(manifest) { return [] }
  @has_asked_for_dates = true
  detail = "stalls need publishTime and availabilityStartTime"
  [Finding { kind: :unchecked, subject: "presentation", detail }]
}

pub spec fn Stalls.is_open(self, track: Track) -> Bool { @open[Int(track)] is not none }

// How many of the findings begin a stall of this track.
spec fn stall_count(findings: [Finding], track: Track) -> Int {
  findings.count(found => found.kind is :stall and track.is_named_in(found.subject))
}

// Whether the track's stall is open just if it's starved, and is reported once if it wasn't open.
spec fn is_reported(
  findings: [Finding],
  track: Track,
  is_starved: Bool,
  before: Stalls,
  after: Stalls,
) -> Bool {
  after.is_open(track) == is_starved
    and stall_count(findings, track) == if is_starved and not before.is_open(track) { 1 } else { 0 }
}

fn Stalls.judge(edit self, name: Str, periods: [Supply], place: Place, track: Track) -> Finding? {
  claim @is_open(track) == starvation.is_starved(periods, track, place.edge, place.position())
  claim every other: Track {
    other == track or @is_open(other) == (old self).is_open(other)
  }

  claim (result?.kind == :stall) == (@is_open(track) and not (old self).is_open(track))
  claim if result is some(found) and found.kind is :stall { track.is_named_in(found.subject) }

  starved = starvation.find(periods, track, place.edge, place.position())
  if starved is none and @open[Int(track)] is none {
    return @last_judged?.suspicion(track, place.position())
  }

  follow(edit @open[Int(track)], name, place, starved)
}

// Returns the next manifest's lines about stalls.
pub fn Stalls.add(edit self, name: Str, manifest: Manifest) -> List<Finding> {
  claim any Supplies.add(manifest: checked) returned _ { identical(checked, manifest) }
  claim any Player.add(manifest: checked) returned _ { identical(checked, manifest) }

  // If it's judged and has a starved level, a stall of that kind is reported or is still open.
  // No stall is reported otherwise.
  claim every Player.add returned judged {
    every Supplies.add returned offered {
      every each: Track {
        if judged is some(at) {
          is_starved = starvation.is_starved(offered, each, at.edge, at.position())
          is_reported(result, each, is_starved, old self, self)
        } else {
          stall_count(result, each) == 0 and @is_open(each) == (old self).is_open(each)
        }
      }
    }
  }

  periods = @supplies.add(manifest)
  if edit @last_judged is some(last) { last.notice(manifest) }
  place = @player.add(manifest) else return @ask_for_dates(manifest)

  var findings = List<Finding>()
  for track in Track.all {
    if @judge(name, periods, place, track) is some(found) { findings.push(found) }
  }

  @last_judged = starvation.newest(periods, place.edge)
    .map(newest => Judged { name, published: place.published, newest })
  findings
}
