// Finds the levels that have nothing for a live player, as their media comes too late or has gone.
import ./fraction { Fraction }
import ./level_media { Media, first_to_start, last_to_end, media_of }
import ./manifest { Level, Period }

// The kinds of level that a player can't do without, in the order that they're reported.
pub type Track = video | audio

// How far a level's media reaches inside its Period.
pub data Reach {
  track: Track,
  id: Text,
  start: Fraction?,  // none if the level is empty
  end: Fraction?,    // none if it goes on forever
}

// What one Period offers a player.
pub data Supply { title: Text, start: Fraction, has_had_media: Bool, levels: List<Reach> }

pub fn Supply.subject(self, track: Track) -> Text { "{@title}, {track.name}" }

// When the first of a track's levels runs out, if any does.
pub fn Supply.earliest_end(self, track: Track) -> Fraction? {
  fraction.earliest(@levels.filter(level => level.track == track).filter_map(level => level.end))
}

// What the manifests so far have offered.
pub type Supplies {
  played: Set<Text> = Set(),                     // the ids of the Periods that have had media
  last_media: Map<(Text, Text), Media> = Map(),  // by the ids of the Period and the level
}

pub fn Supplies.new() -> Supplies { Supplies {} }

fn Supplies.measure(edit self, period: Period, level: Level, track: Track) -> Reach {
  media = media_of(period, level)
  if media.is_empty() {
    return Reach { track, id: level.id, start: none, end: @last_end(period, level) }
  }

  last = last_to_end(media)
  @played.add(period.id)
  @last_media[(period.id, level.id)] = last
  Reach { track, id: level.id, start: first_to_start(media).start, end: last.end }
}

fn Supplies.last_end(self, period: Period, level: Level) -> Fraction? {
  var last = copy @last_media.get((period.id, level.id)) else return period.start
  last.cut(period.end)
  last.end
}

// Measures a Period of the next manifest, and remembers its media.
pub fn Supplies.add(edit self, period: Period) -> Supply {
  var levels = List<Reach>()
  for level in period.levels {
    track = Track.from_name(level.kind) else continue
    levels.push(@measure(period, level, track))
  }

  Supply {
    title: period.title(),
    start: period.start,
    has_had_media: @played.has(period.id),
    levels,
  }
}

// The Period whose media may be late. One that has only been announced doesn't count.
pub fn newest(periods: [Supply], edge: Fraction) -> read Supply? {
  periods.last_where(period => period.has_had_media and not edge.is_before(period.start))
    else periods.first()
}

// The Period whose media may have gone.
fn oldest(periods: [Supply]) -> read Supply? {
  periods.first_where(period => period.levels.any(level => level.start is not none))
}

pub table Cause | verb: Str {
  late          | "ends"
  gone          | "starts"
}

// The ids of some starved levels. `time` is their earliest end, or if they've gone, latest start.
pub data Shortfall { subject: Text, cause: Cause, time: Fraction, levels: List<Text> }

pub fn Shortfall.distance(self, position: Fraction) -> Fraction {
  match @cause {
    :late => position.minus(@time)
    :gone => @time.minus(position)
  }
}

fn Supply.late(self, track: Track, position: Fraction) -> Shortfall? {
  starved = @levels.filter(level => {
    level.track == track and level.end is some(end) and end.is_before(position)
  })

  time = try fraction.earliest(starved.filter_map(level => level.end))
  Shortfall { subject: @subject(track), cause: :late, time, levels: starved.map(each => each.id) }
}

fn Supply.gone(self, track: Track, position: Fraction) -> Shortfall? {
  starved = @levels.filter(level => {
    level.track == track and level.start is some(start) and position.is_before(start)
  })

  time = try fraction.latest(starved.filter_map(level => level.start))
  Shortfall { subject: @subject(track), cause: :gone, time, levels: starved.map(each => each.id) }
}

// Returns a track's late levels, or if there are none, those that have gone.
pub fn find(periods: [Supply], track: Track, edge: Fraction, position: Fraction) -> Shortfall? {
  newest(periods, edge)?.late(track, position) else oldest(periods)?.gone(track, position)
}
