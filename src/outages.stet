// Finds where a whole stream resumes later than it left off, whatever its Periods and levels are
// called, and decides which line that gets. ledger.stet finds the outages of each level that
// carries on, and has them described here.
import ./finding { Finding, Hole }
import ./fraction { Fraction }
import ./gap_tally { Tally, copies }
import ./gaps
import ./level_media { Media, all_end_by, first_to_start, last_to_end, media_of }
import ./manifest { Manifest, Period }
import ./tracks { Track }

// The stream left off in the Period `from`, and resumed in the Period `to`. `carried_on` has the
// titles of that Period's levels that have media, and had some before.
pub data Outage { from: Text, ended: Fraction, to: Text, resumed: Fraction, carried_on: Set<Text> }

pub fn Outage.subject(self) -> Text {
  if @from == @to { "period {@to}" } else { "between periods {@from} and {@to}" }
}

fn find(earlier: [Media], shown: [Media], played: Set<Text>) -> Outage? {
  // There's an outage whenever all of the new media starts after all of the old has ended.
  spec is_apart = every before in earlier {
    every after in shown { before.end is some(end) and end.precedes(after.start) }
  }

  claim if earlier.size > 0 and shown.size > 0 and is_apart { result is not none }

  // It takes some time, and none of the media plays in it.
  claim if result is some(outage) {
    outage.ended.precedes(outage.resumed)
      and all_end_by(earlier, outage.ended)
      and every after in shown { not after.start.precedes(outage.resumed) }
  }

  if earlier.is_empty() or shown.is_empty() { return none }
  last = last_to_end(earlier)
  first = first_to_start(shown)
  ended = try last.end
  if not ended.is_before(first.start) { return none }

  titles = shown.filter(each => each.period == first.period).map(each => each.title)
  carried_on = Set.of(titles.filter(title => played.has(title)))
  Outage { from: last.period, ended, to: first.period, resumed: first.start, carried_on }
}

// How far the manifests so far have taken the stream.
pub type Coverage {
  has_had_track: Bool = false,  // Once it has had video or audio, nothing else counts.
  played: Set<Text> = Set(),    // the titles of the levels that have had media
  recent: List<Media> = [],     // what the next manifest may still cut short
  past: List<Media> = [],       // the last media of the Periods that have left
}

pub fn Coverage.new() -> Coverage { Coverage {} }

// A Period's media stops where the manifest now has it end. Once it has left, that's settled.
fn Coverage.close_periods(edit self, manifest: Manifest) {
  ends = Map.of(manifest.periods, period => (period.id, period.end))
  open = replace(edit @recent, [])
  for each in take open {
    var media = each
    if ends.get(media.period) is some(end) {
      media.cut(end)
    } else if media.is_forecast {
      media.cut(manifest.next_start_after(media.period_start))
    }

    if media.is_over_by(media.period_start) { continue }
    if ends.has(media.period) or media.end is none {
      @recent.push(media)
    } else {
      @past.push(media)
    }
  }
}

// A forecast stands until its Period has other media, and an endless one until any Period has.
fn Coverage.remember(edit self, take shown: List<Media>) {
  if shown.is_empty() { return }
  periods = Set.of(shown.map(media => media.period))
  @played.extend(shown.map(media => media.title))
  @recent.retain(
    media => media.end is not none and not (media.is_forecast and periods.has(media.period))
  )
  @recent.append(shown)

  // Only the last of each kind can matter again.
  kinds = @recent.group_by(media => (media.period, media.is_forecast))
  @recent = kinds.map((_, media) => copy last_to_end(media))
  if @past.size > 1 { @past = [copy last_to_end(@past)] }
}

fn has_track(period: Period) -> Bool {
  period.levels.any(level => Track.of(level) is not none and not media_of(period, level).is_empty())
}

// Divides a manifest's media where the stream may have resumed: at each Period that has expired,
// and at those that still play. gaps.stet finds the holes between the latter.
fn Coverage.stages(self, manifest: Manifest) -> List<List<Media>> {
  var found = List<List<Media>>(), playing = List<Media>()
  for period in manifest.periods {
    media = period.levels.flat_map(level => {
      if Track.of(level) is not none or not @has_had_track { media_of(period, level) } else { [] }
    })

    if manifest.has_expired(period) { found.push(media) } else { playing.append(media) }
  }

  found.push(playing)
  found
}

// Returns the outages that come before the next manifest's media, or behind its expired Periods.
pub fn Coverage.add(edit self, manifest: Manifest) -> List<Outage> {
  claim every outage in result { outage.ended.precedes(outage.resumed) }

  // Other media only stood in for video and audio. If it were kept, the first of those could seem
  // to resume from it, and thumbnails that reach far ahead would hide an outage.
  if not @has_had_track and manifest.periods.any(period => has_track(period)) {
    self = Coverage { has_had_track: true }
  }

  @close_periods(manifest)
  var outages = List<Outage>(), earlier = @past + @recent, shown = List<Media>()
  for stage in take @stages(manifest) {
    if find(earlier, stage, @played) is some(outage) { outages.push(outage) }

    // The stream hasn't left off anywhere until an earlier manifest has had media.
    if not earlier.is_empty() { earlier = [copy last_to_end(earlier + stage)] }
    shown.append(stage)
  }

  @remember(shown)
  outages
}

// Describes time that no manifest shows. Segments may have come and gone between two captures, so
// it's only a gap if the later one's window reaches back to it.
pub fn describe(
  subject: Str,
  ended: Fraction,
  resumed: Fraction,
  trusted_start: Fraction?,
) -> Finding? {
  claim (result is not none) == ended.precedes(resumed)
  claim if result is some(found) {
    found.kind
      == if trusted_start is some(start) and not ended.precedes(start) { :gap } else { :note }
  }

  if not ended.is_before(resumed) { return none }
  if trusted_start is some(start) and not ended.is_before(start) {
    return gaps.discontinuity(subject, ended, resumed)
  }

  detail = "no manifest shows {ended} to {resumed}"
  Finding { kind: :note, subject, detail, hole: Hole(ended, resumed) }
}

// Describes an outage, unless it has been reported as a gap or is among the levels' `changes`.
fn describe_if_new(
  outage: Outage,
  trusted_start: Fraction?,
  reported: Tally,
  changes: [Finding],
) -> Finding? {
  proved require outage.ended.precedes(outage.resumed)
  claim if result is some(found) {
    found.kind is :gap | :note
  } else {
    (any each in changes { each.kind is :gap | :note })
      or any known: Finding { copies(reported, known) > 0 }
  }

  Outage { ended, resumed, carried_on, .. } = outage
  found = try describe(outage.subject(), ended, resumed, trusted_start)
  hole = Hole(ended, resumed)
  is_in_levels = changes.any(each => {
    (each.kind is :gap | :note) and (each.hole == hole or carried_on.has(each.subject))
  })

  if is_in_levels or reported.has_hole(hole) { none } else { found }
}

fn add_outages(
  edit changes: List<Finding>,
  outages: [Outage],
  trusted_start: Fraction?,
  reported: Tally,
) {
  proved require every outage in outages { outage.ended.precedes(outage.resumed) }
  claim every each in old changes { changes.has(each) }
  claim outages.is_empty()
    or (any each in changes { each.kind is :gap | :note })
    or any known: Finding { copies(reported, known) > 0 }

  for outage in outages {
    if describe_if_new(outage, trusted_start, reported, changes) is some(found) {
      changes.push(found)
    }
  }
}

// Adds the next manifest's outages to its other `changes`, unless they've been reported.
pub fn Coverage.report_outages(
  edit self,
  edit changes: List<Finding>,
  manifest: Manifest,
  trusted_start: Fraction?,
  reported: Tally,
) {
  // A stream that's on demand has no outages, but its media counts if it goes live later.
  outages = @add(manifest)
  if manifest.has_been_live { add_outages(edit changes, outages, trusted_start, reported) }
}
