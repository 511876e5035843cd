// Works out what time a level fills, counting only what is inside its Period.
import ./fraction { Fraction }
import ./manifest { Level, Period }
import ./timeline { Extent, Position, Run }

// Time that a level fills inside its Period. `end` is none if it goes on forever.
pub data Media {
  title: Text,  // the level's
  period: Text,
  period_start: Fraction,
  start: Fraction,
  end: Fraction?,
  is_forecast: Bool,
}

fn Media.new(
  period: Period,
  level: Level,
  start: Fraction,
  take end: Fraction?,
  is_forecast: Bool,
) -> Media {
  var media = Media {
    title: period.title_of(level),
    period: period.id,
    period_start: period.start,
    start: start.later(period.start),
    end,
    is_forecast,
  }

  media.cut(period.end)
  media
}

pub fn Media.cut(edit self, cutoff: Fraction?) {
  if cutoff is some(moment) and not @is_over_by(moment) { @end = moment }
}

pub fn Media.is_over_by(self, moment: Fraction) -> Bool {
  @end is some(end) and not moment.is_before(end)
}

data Ticks { start: Position, end: Position, extent: Extent }

// Joins the runs that follow on, since ticks cost much less to compare than times.
fn unbroken(runs: [Run]) -> List<Ticks> {
  var joined = List<Ticks>()
  for Run { start, end, extent, .. } in runs {
    if edit joined.last() is some(last) and last.end == start and last.extent == extent {
      last.end = end
    } else {
      joined.push(Ticks { start, end, extent })
    }
  }

  joined
}

pub fn media_of(period: Period, level: Level) -> List<Media> {
  var found = unbroken(level.runs).map(ticks => {
    start = level.clock.time_of(ticks.start)
    end = if ticks.extent is :endless { none } else { some(level.clock.time_of(ticks.end)) }
    Media(period, level, start, end, is_forecast: ticks.extent is not :listed)
  })

  if level.addresses is :whole_file(_) {
    found.push(Media(period, level, period.start, none, is_forecast: true))
  }

  found.retain(media => not media.is_over_by(media.start))
  found
}

pub fn first_to_start(media: [Media]) -> read Media {
  require media.size > 0
  claim media.has(result) and every each in media { not each.start.precedes(result.start) }

  var first: Size = 0
  for index, each in media {
    if each.start.is_before(media[first].start) { first = index }
  }

  media[first]
}

pub spec fn all_end_by(media: [Media], moment: Fraction) -> Bool {
  every each in media { each.end is some(end) and not moment.precedes(end) }
}

pub fn last_to_end(media: [Media]) -> read Media {
  require media.size > 0
  claim media.has(result)
  claim if result.end is some(end) { all_end_by(media, end) }

  var last: Size = 0
  for index, each in media {
    invariant if media[last].end is some(end) { all_end_by(media[..index], end) }

    end = each.end else return each
    if media[last].is_over_by(end) { last = index }
  }

  media[last]
}
