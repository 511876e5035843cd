// What one manifest schedules, with everything that it inherits or implies filled in. Times are
// seconds from the start of the presentation, and dates are seconds since 1970.
import ./address { Resource, Template }
import ./fraction { Fraction }
import ./timeline { MediaClock, Position, Run, Segment }

pub data Manifest {
  is_live: Bool,              // whether it's dynamic
  has_been_live: Bool,        // whether it or an earlier one is, so that it may drop old segments
  available_from: Fraction?,  // the date of time 0
  published: Fraction?,       // a date
  window_depth: Fraction?,
  suggested_delay: Fraction?,
  end: Fraction?,  // by the presentation's own duration
  periods: List<Period>,
}

// Whether the Periods have different ids, and so do the levels of each.
pub spec fn Manifest.has_unique_ids(self) -> Bool {
  every j, period in @periods {
    period.has_unique_ids() and every i in 0..j { @periods[i].id != period.id }
  }
}

// How far the presentation had got when the manifest was published.
pub fn Manifest.live_edge(self) -> Fraction? { (try @published).minus(try @available_from) }

// How far back the manifest says that it lists everything.
pub fn Manifest.declared_window_start(self) -> Fraction? {
  (try @live_edge()).minus(try @window_depth)
}

// The same, if that can be trusted. A publishTime that hasn't moved on says nothing of the window.
pub fn Manifest.trusted_window_start(self, previous: Manifest) -> Fraction? {
  if (try previous.published).is_before(try @published) { @declared_window_start() } else { none }
}

// Whether the manifest itself says that its window has moved past this moment.
pub fn Manifest.window_has_passed(self, moment: Fraction) -> Bool {
  @declared_window_start() is some(start) and not start.is_before(moment)
}

// The same, for all of a level's media inside its Period.
pub fn Manifest.window_has_passed_level(self, period: Period, level: Level) -> Bool {
  end = level.end() else period.end else return false
  @window_has_passed(end.earlier(period.end else end))
}

// A Period that has expired no longer plays, whatever it still lists.
pub fn Manifest.has_expired(self, period: Period) -> Bool {
  period.end is some(end) and @window_has_passed(end)
}

// Whether a Period before the one at `index` hasn't expired, and has the media that's asked for.
pub fn Manifest.still_plays_before(self, index: Size, has_media: fn(Period) -> Bool) -> Bool {
  @periods[..index].last_where(each => has_media(each) and not @has_expired(each)) is not none
}

// Whether the stream has left `period` for one of the `later` ones. A Period has only been
// announced if it has nothing to play, or if the live edge hasn't got there from `period`.
pub fn Manifest.has_moved_on(self, period: Period, later: [Period]) -> Bool {
  later.any(
    next => (next.has_media_in_any_level() or next.is_remote)
      and not @has_edge_in(period.start, next.start)
  )
}

fn Manifest.has_edge_in(self, from: Fraction, to: Fraction) -> Bool {
  @is_live and @live_edge() is some(edge) and not edge.is_before(from) and edge.is_before(to)
}

pub fn Manifest.period_starts(self) -> List<Fraction> { @periods.map(period => period.start) }

// Where a Period from `start` would have to end, if the manifest still listed it.
pub fn Manifest.next_start_after(self, start: Fraction) -> Fraction? {
  @periods.first_where(period => start.is_before(period.start))?.start
}

// When the latest segment of a level's forecast starts, of those that had ended by the live edge.
pub fn Manifest.last_aired(self, level: Level) -> Fraction? {
  run = try level.runs.last()
  if not @is_live or run.extent is :listed { return none }

  edge = try level.clock.tick_at(try @live_edge())
  segment = try run.segment_at(try Position.of(min(edge, run.end) - run.length))
  level.clock.time_of(segment.start)
}

// When the latest segment starts that a refresh may not take back.
pub fn Manifest.last_promised(self, level: Level) -> Fraction? {
  @last_aired(level) else level.last_start()
}

pub data Period {
  id: Text,
  start: Fraction,
  end: Fraction?,         // where playback leaves it, or none while it's open
  stated_end: Fraction?,  // by its own duration, which the next Period may contradict
  levels: List<Level>,
  is_remote: Bool,  // whether a player has to fetch some of it by xlink:href
}

pub spec fn Period.has_unique_ids(self) -> Bool {
  every j, level in @levels {
    every i in 0..j { @levels[i].id != level.id }
  }
}

pub fn Period.is_over_by(self, moment: Fraction) -> Bool {
  @end is some(end) and not moment.is_before(end)
}

pub fn Period.has(self, moment: Fraction) -> Bool {
  not moment.is_before(@start) and not @is_over_by(moment)
}

pub fn Period.has_media_in_any_level(self) -> Bool { @levels.any(level => level.has_media()) }

// Whether it has levels of this kind, and all of them have media.
pub fn Period.has_media_in_every_level(self, kind: Str) -> Bool {
  @levels.any(level => level.kind == kind)
    and @levels.all(level => level.kind != kind or level.has_media())
}

// Whether it has a level of this one's kind and id, and any that could be taken for it has media.
pub spec fn Period.has_media_in_every_match(self, level: Level) -> Bool {
  (any each in @levels { each.kind == level.kind and each.id == level.id })
    and every each in @levels {
      if each.id == level.id or each.origin == level.origin { each.has_media() }
    }
}

// Whether it has media for another Period's level. It goes by its own level with that id, or
// failing that by every level of that kind. Where sets share an id, which of them keeps the plain
// one can differ between Periods.
pub fn Period.has_media_in_same_level(self, level: Level) -> Bool {
  claim if @has_media_in_every_match(level) { result }

  same = @levels.first_where(each => each.kind == level.kind and each.origin == level.origin)
    else @levels.first_where(each => each.kind == level.kind and each.id == level.id)
    else return @has_media_in_every_level(level.kind)

  same.has_media()
}

pub fn Period.title(self) -> Text { "period {@id}" }

// How a report names one of the Period's levels.
pub fn Period.title_of(self, level: Level) -> Text { "{@title()}, {level.kind} {level.id}" }

// A Representation's own id, and a label that tells its AdaptationSet from the Period's others.
pub data Origin { set: Text, id: Text }

// A quality level, which DASH calls a Representation.
pub data Level {
  id: Text,  // unique in its Period
  origin: Origin,
  kind: Text,  // such as video or audio
  set: Size,   // A player may switch between the levels of one AdaptationSet.
  base: Text,
  initialization: Resource?,
  addresses: Addresses,
  clock: MediaClock,
  runs: List<Run>,
  terms: Map<Text, Text>,  // the attributes that a refresh mustn't change
}

// A `whole_file` lasts as long as its Period. Any index is inside the media, so it has no runs.
pub type Addresses = template(Template) | list(ResourceList) | whole_file(Resource)

pub data ResourceList { first_number: Position, resources: List<Resource> }

pub fn ResourceList.at(self, number: i128) -> read Resource {
  @resources[Int(number - @first_number)]
}

pub fn Level.is_by_time(self) -> Bool { @addresses is :template(media) and media.is_by_time() }

pub fn Level.has_media(self) -> Bool { @addresses is :whole_file(_) or not @runs.is_empty() }

// When the earliest segment starts, or none if there are no runs.
pub fn Level.start(self) -> Fraction? {
  claim (result is none) == @runs.is_empty()
  claim if result is some(start) {
    (any run in @runs { @clock.compare(run.start, start) == 0 })
      and every run in @runs { @clock.compare(run.start, start) >= 0 }
  }

  @clock.time_of((try @runs.min_by(run => run.start)).start)
}

// When the latest segment ends.
pub fn Level.end(self) -> Fraction? {
  claim (result is none) == @runs.is_empty()
  claim if result is some(end) {
    (any run in @runs { @clock.compare(run.end, end) == 0 })
      and every run in @runs { @clock.compare(run.end, end) <= 0 }
  }

  @clock.time_of((try @runs.max_by(run => run.end)).end)
}

// When the latest segment that's certain starts. Of a forecast, only the first is.
pub fn Level.last_start(self) -> Fraction? {
  starts = @runs.map(run => if run.extent is :listed { run.end - run.length } else { run.start })
  @clock.time_of(try starts.max())
}

// There's more than one where the timeline overlaps itself.
pub fn Level.segments_at(self, moment: Fraction) -> List<Segment> {
  // Each of them plays at the moment, by exact times.
  claim every segment in result {
    not moment.is_before(@clock.time_of(segment.start))
      and moment.is_before(@clock.time_of(segment.end))
  }

  // Every run that plays at the moment has its segment among them.
  claim every run in @runs {
    if not moment.is_before(@clock.time_of(run.start))
        and moment.is_before(@clock.time_of(run.end)) {
      any segment in result {
        segment.start == run.start + (segment.number - run.number) * run.length
          and segment.end == segment.start + run.length
          and run.start <= segment.start < run.end
      }
    }
  }

  tick = @clock.tick_at(moment) else return []
  @runs.filter_map(run => run.segment_at(tick))
}

// The segment's address, before it's resolved against `base`.
pub fn Level.address_of(self, segment: Segment) -> Resource {
  match @addresses {
    :template(media) => Resource { address: media.fill(segment.number, segment.start) }
    :list(list) => list.at(segment.number)
    :whole_file(file) => file
  }
}
