// Lists the segments that play at one moment, according to each manifest in turn.
import ./fraction { Fraction }
import ./manifest { Level, Manifest, Period }
import ./xml_time

pub type When = elapsed(Fraction) | date(Fraction)

pub fn When.parse(text: Str) -> When? {
  if xml_time.parse_date(text) is some(date) { return :date(date) }
  :elapsed(try xml_time.parse_length(text))
}

// A file that an unbroken series of manifests asks for. `last` is a position in `Lookup.names`.
data Sighting { file: Text, first: Size, last: Size }

// A level that some manifest would play at the moment, with its Period's id and start. `reach` is
// the latest time at which that Period was certain to be playing.
data Candidate { period: Text, start: Fraction, reach: Fraction, sightings: List<Sighting> = [] }

fn Candidate.new(period: Period) -> Candidate {
  Candidate { period: period.id, start: period.start, reach: period.start }
}

fn Candidate.add(edit self, file: Str, index: Size) {
  if edit @sightings.last_where(each => each.file == file and each.last >= index - 1)
      is some(seen) {
    seen.last = index
  } else {
    @sightings.push(Sighting { file, first: index, last: index })
  }
}

// When the manifest has the level's Period end, or the next one start.
fn Candidate.end_in(self, manifest: Manifest) -> Fraction? {
  if manifest.periods.first_where(period => period.id == @period) is some(own) { return own.end }
  manifest.next_start_after(@start)
}

// An open Period covers every later moment, until a manifest shows that it doesn't have this one.
// A segment that was promised is still worth showing then.
fn Candidate.is_ruled_out(self, manifest: Manifest, moment: Fraction) -> Bool {
  if @end_in(manifest) is some(end) and not moment.is_before(end) {
    return @sightings.is_empty() or @reach.is_before(end)
  }

  @sightings.is_empty()
    and manifest.periods.any(period => period.id != @period and period.has(moment))
}

fn reach(manifest: Manifest, period: Period, level: Level, moment: Fraction) -> Fraction {
  if period.end is none { manifest.last_promised(level) else period.start } else { moment }
}

pub type Lookup {
  when: When,
  available_from: Fraction? = none,  // The manifest that ends a live stream may leave this out.
  names: List<Text> = [],
  by_level: Map<Text, Candidate> = Map(),
}

pub fn Lookup.new(take when: When) -> Lookup { Lookup { when } }

// Describes each file that a player needs for the moment. That's none if the level has a hole.
fn needed_files(level: Level, moment: Fraction) -> List<Text> {
  var files = if level.addresses is :whole_file(file) {
    ["whole file: {file.against(level.base)}"]
  } else {
    level.segments_at(moment).map(segment => {
      file = level.address_of(segment).against(level.base)
      "{level.clock.time_of(segment.start)} to {level.clock.time_of(segment.end)}: {file}"
    })
  }

  if not files.is_empty() and level.initialization is some(file) {
    files.insert(0, "init: {file.against(level.base)}")
  }

  files
}

fn Lookup.moment(self) -> Fraction? {
  match @when {
    :elapsed(seconds) => seconds
    :date(date) => date.minus(try @available_from)
  }
}

// It's shown like a level with no segment, until a manifest has the whole Period.
fn Lookup.follow_remote_part(edit self, period: Period) {
  title = "{period.title()}, remote part"
  if period.is_remote {
    @by_level[title] = Candidate(period)
  } else {
    @by_level.retain((each, _) => each != title)
  }
}

pub fn Lookup.add(edit self, name: Str, manifest: Manifest) {
  index = @names.size
  @names.push(name)
  @available_from = manifest.available_from else @available_from
  moment = @moment() else return

  @by_level.retain((_, candidate) => not candidate.is_ruled_out(manifest, moment))
  for period in manifest.periods {
    if not period.has(moment) { continue }
    for level in period.levels {
      edit candidate = @by_level.get_or_insert(period.title_of(level), Candidate(period))
      for file in needed_files(level, moment) {
        candidate.add(file, index)
        candidate.reach = candidate.reach.later(reach(manifest, period, level, moment))
      }
    }

    @follow_remote_part(period)
  }
}

// Whether the moment falls in a Period, and every level has a segment for it in some manifest.
pub fn Lookup.is_playable(self) -> Bool {
  not @by_level.is_empty() and @by_level.all((_, each) => not each.sightings.is_empty())
}

pub fn Lookup.report(self) -> List<Text> {
  if @moment() is none {
    return ["no manifest has an availabilityStartTime to place that date"]
  }

  if @by_level.is_empty() { return ["no manifest schedules anything at that moment"] }

  var lines = List<Text>()
  for title, Candidate { sightings, .. } in @by_level {
    lines.push(title)
    if sightings.is_empty() { lines.push("  no manifest lists a segment at that moment") }
    for each in sightings {
      until = if each.last == each.first { "" } else { " to {@names[each.last]}" }
      lines.push("  {each.file} (in {@names[each.first]}{until})")
    }
  }

  lines
}
