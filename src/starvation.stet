// Finds the levels that have nothing for a live player, as their media comes too late or has gone.
import ./fraction { Fraction }
import ./level_media { Media, first_to_start, last_to_end, media_of }
import ./manifest { Level, Manifest, Period }
import ./tracks { Track }

// How far a level's media reaches inside its Period.
pub data Reach {
  track: Track,
  id: Text,
  start: Fraction?,  // none if the level is empty
  end: Fraction?,    // none if it goes on forever
}

spec fn Reach.is_late(self, track: Track, position: Fraction) -> Bool {
  @track == track and @end is some(end) and end.precedes(position)
}

spec fn Reach.is_gone(self, track: Track, position: Fraction) -> Bool {
  @track == track and @start is some(start) and position.precedes(start)
}

// What one Period offers a player.
pub data Supply { title: Text, start: Fraction, has_had_media: Bool, levels: List<Reach> }

pub fn Supply.subject(self, track: Track) -> Text {
  claim every other: Track { other.is_named_in(result) == (other == track) }

  "{@title}, {track.name}"
}

// When the first of a track's levels runs out, if any does.
pub fn Supply.earliest_end(self, track: Track) -> Fraction? {
  fraction.earliest(@levels.filter(level => level.track == track).filter_map(level => level.end))
}

// What the manifests so far have offered.
pub type Supplies {
  played: Set<Text> = Set(),                     // the ids of the Periods that have had media
  last_media: Map<(Text, Text), Media> = Map(),  // by the ids of the Period and the level
}

pub fn Supplies.new() -> Supplies { Supplies {} }

fn Supplies.measure(edit self, period: Period, level: Level, track: Track) -> Reach {
  // A level is never starved while it has media at the player's position.
  claim every each in media_of(period, level) {
    every position: Fraction {
      position.precedes(each.start)
        or (each.end is some(end) and end.precedes(position))
        or not (result.is_late(track, position) or result.is_gone(track, position))
    }
  }

  // Its reach is no wider than its media.
  spec filled = media_of(period, level)
  claim result.track == track and (result.start is none) == filled.is_empty()
  claim if result.start is some(start) {
    filled.any(each => each.start == start) and filled.any(each => each.end == result.end)
  }

  media = media_of(period, level)
  if media.is_empty() {
    return Reach { track, id: level.id, start: none, end: @last_end(period, level) }
  }

  last = last_to_end(media)
  @played.add(period.id)
  @last_media[(period.id, level.id)] = last
  Reach { track, id: level.id, start: first_to_start(media).start, end: last.end }
}

fn Supplies.last_end(self, period: Period, level: Level) -> Fraction? {
  var last = copy @last_media.get((period.id, level.id)) else return period.start
  last.cut(period.end)
  last.end
}

fn Supplies.add_period(edit self, period: Period) -> Supply {
  var levels = List<Reach>()
  for level in period.levels {
    track = Track.of(level) else continue
    levels.push(@measure(period, level, track))
  }

  Supply {
    title: period.title(),
    start: period.start,
    has_had_media: @played.has(period.id),
    levels,
  }
}

// Measures the next manifest's Periods, and remembers their media.
pub fn Supplies.add(edit self, manifest: Manifest) -> List<Supply> {
  manifest.periods.map(period => @add_period(period))
}

spec fn Supply.has_begun(self, edge: Fraction) -> Bool {
  @has_had_media and not edge.precedes(@start)
}

// Whether it's the last Period that has begun, or failing that the first.
spec fn is_newest(periods: [Supply], index: Int, edge: Fraction) -> Bool {
  (index == 0 or periods[index].has_begun(edge))
    and every later in index + 1..periods.size { not periods[later].has_begun(edge) }
}

// The Period whose media may be late. One that has only been announced doesn't count.
pub fn newest(periods: [Supply], edge: Fraction) -> read Supply? {
  periods.last_where(period => period.has_had_media and not edge.is_before(period.start))
    else periods.first()
}

spec fn Supply.is_empty(self) -> Bool {
  every level in @levels { level.start is none }
}

// The Period whose media may have gone.
fn oldest(periods: [Supply]) -> read Supply? {
  periods.first_where(period => period.levels.any(level => level.start is not none))
}

pub table Cause | verb: Str {
  late          | "ends"
  gone          | "starts"
}

// The ids of some starved levels. `time` is their earliest end, or if they've gone, latest start.
pub data Shortfall { subject: Text, cause: Cause, time: Fraction, levels: List<Text> }

pub fn Shortfall.distance(self, position: Fraction) -> Fraction {
  match @cause {
    :late => position.minus(@time)
    :gone => @time.minus(position)
  }
}

fn Supply.late(self, track: Track, position: Fraction) -> Shortfall? {
  claim (result is not none) == any level in @levels { level.is_late(track, position) }
  claim if result is some(found) {
    found.subject == @subject(track) and found.distance(position).top() > 0
  }

  starved = @levels.filter(level => {
    level.track == track and level.end is some(end) and end.is_before(position)
  })

  time = try fraction.earliest(starved.filter_map(level => level.end))
  Shortfall { subject: @subject(track), cause: :late, time, levels: starved.map(each => each.id) }
}

fn Supply.gone(self, track: Track, position: Fraction) -> Shortfall? {
  claim (result is not none) == any level in @levels { level.is_gone(track, position) }
  claim if result is some(found) {
    found.subject == @subject(track) and found.distance(position).top() > 0
  }

  starved = @levels.filter(level => {
    level.track == track and level.start is some(start) and position.is_before(start)
  })

  time = try fraction.latest(starved.filter_map(level => level.start))
  Shortfall { subject: @subject(track), cause: :gone, time, levels: starved.map(each => each.id) }
}

// Whether one of a track's levels is late in the newest Period, or gone from the first with media.
pub spec fn is_starved(
  periods: [Supply],
  track: Track,
  edge: Fraction,
  position: Fraction,
) -> Bool {
  any index, period in periods {
    is_oldest = every earlier in 0..index { periods[earlier].is_empty() }
    any level in period.levels {
      (is_newest(periods, index, edge) and level.is_late(track, position))
        or (is_oldest and level.is_gone(track, position))
    }
  }
}

// Returns a track's late levels, or if there are none, those that have gone.
pub fn find(periods: [Supply], track: Track, edge: Fraction, position: Fraction) -> Shortfall? {
  claim (result is not none) == is_starved(periods, track, edge, position)
  claim if result is some(found) {
    track.is_named_in(found.subject) and found.distance(position).top() > 0
  }

  newest(periods, edge)?.late(track, position) else oldest(periods)?.gone(track, position)
}
