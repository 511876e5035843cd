# Notes

## Open questions
- **Should an expired Period count for stalls?** It no longer plays, for gaps and outages, but a
  level is still only "gone" in the first Period that has media. So an expired ad that stays listed
  hides a player who has fallen behind the next Period's first segment.
- **Does an expired Period with no `duration` stay expired when its successor is dropped?** Its
  manifest then has it last until the next listed Period, and that's the end that counts. So if the
  successor is dropped before the window has passed all of it, it's missing, and its time is a gap.

## Rules that must always hold
1. Times are compared without rounding, whatever their clock rates. One tick is a difference, and
   the same instant at two rates is not.
2. Old segments that leave the front of a live window are never called missing or a gap, even when
   the numbers start again, or an expired Period is still listed.
3. A segment whose start time changes between manifests is always reported, whatever the tolerance.
4. No gap or overlap in a timeline goes unreported, and none is made up. One that's larger than the
   tolerance is always printed, even if it's larger by one tick. The rest are counted as tolerated.
5. The segments listed for a moment are the ones that play at that moment.
6. A capture with a patch, or a manifest that couldn't be read, never passes for a clean one.
7. No media is opened, and nothing is fetched or written.
8. When live video and audio resume later than they left off, the audit says so, as a gap or a note,
   whatever other media does. So it does for a stream that has never had either. A gap within the
   tolerance is only counted.
9. Whenever a judged manifest has a starved level, a stall of its kind is reported there or is still
   open. No stall is reported otherwise. One tick short is a stall.
10. The problems and the tolerated add up to the problems of the same audit without `--tolerance`.
11. A changed address is reported, however many manifests lie between its two listings.

## Other rules
The owner has settled these, along with the limits in README.md but the two on expired Periods:
- Manifests go by file name and not by `publishTime`, which would hide a cache that served an old
  one.
- Two segments are the same one if they have the same Period, Representation and number. If the
  template has `$Time$` and no `$Number$`, the media time takes the number's place.
- Without `--tolerance`, even a tiny gap is reported.
- `--tolerance` never covers a segment that has moved.
- AdaptationSets may share a Representation id, though DASH forbids it. Their levels are told apart
  by the sets' ids, or else by kind and language.
- Time before the first Period isn't reported.
- For an outage, a stream has left off at the end of all that it showed, even media that was still
  to come. So none is seen after a fixed `duration` or a whole file in an open Period, or before the
  end of an announced Period's media, unless a level carries on. Once the stream has had video or
  audio, that's only true of them.
- A forecast is never late inside its Period. A player past that Period's end, with no later Period
  to play, stalls.

The rest:
- A folder's manifests are its files with `.mpd` in their names or `.xml` at the end, unless they're
  hidden or have a common media extension, such as `.m4s`. Subfolders aren't searched. All the paths
  on one command line are one stream.
- `.mpp` in a name, in either case, makes it a patch even if `.mpd` is there too. A folder's hidden
  files and media are never patches.
- Of the changed addresses in a level's SegmentList, each manifest's line names only the first.
- A Period that leaves and comes back isn't held to its old end, or to having the same levels.
- Segments are read from a SegmentTemplate or a SegmentList. A level with a SegmentBase is one file
  that lasts as long as its Period, since its index is inside the media.
- A template with no timeline or duration is one file too. But from the first dynamic manifest on,
  one with `$Number$` or `$Time$` has no segments.
- A repeat count has no limit, but times and numbers have to fit DASH's 64 bits.
- A fixed `duration`, or a last entry with a negative `r`, is a forecast that lasts until the
  Period's end, or forever. It mustn't move. It may be cut short, but that's a change if it loses a
  segment that had ended by its manifest's `publishTime`. `at` uses a forecast even for a moment
  outside the manifest's live window.
- `at` leaves out a level once a later manifest shows that its Period doesn't have the moment,
  unless that takes back a segment or an end that was promised. It shows a Period's remote part as a
  level with no segment.
- Once a manifest has been dynamic, the later ones may drop their oldest segments, even if they're
  static. If the numbers start again, segments from before the new first one's time aren't missing.
- A Period has expired if it ends at or before the start of its manifest's window. It then no longer
  plays, whatever it lists, but its own gaps are still reported.
- Once an expired Period's successor has left, the time from that one's start to the next listed
  Period is no gap.
- A stream may resume in each expired Period and in those that still play, so one manifest can have
  several outages. The first manifest with media has none.
- A stream has had video or audio from the first manifest that gives either some media in its
  Period. Other media is forgotten there, so no outage runs from it to the first video or audio.
- For how far back a manifest reaches, its first Period is the one that starts earliest, and a
  static one reaches 0 if no manifest before it was dynamic, whatever comes after.
- A live level may be emptied, or its Period dropped, once the manifest's window has passed it, or
  once a later Period has begun and no earlier one still plays. Otherwise that's reported. A Period
  hasn't begun if it has no media, or if `publishTime` puts the live edge short of it.
- In a live manifest, a level that starts late in its Period only has a gap if an earlier Period
  still plays its kind of media, and one that ends early only if a later one has begun to. A Period
  with no levels is a gap once both are true of any media.
- For that late start or early end, the other Period's level with the same id decides, if it's of
  the same kind. Of several that share the id, it's the one in the same set. Whether a level may be
  emptied or dropped still goes by all of an earlier Period's levels of its kind.
- A live level that resumes after all of its earlier segments have ended has an outage, even if its
  numbers repeat or start again. Between consecutive numbers it's a gap, whatever the window.
- If a stream resumes in a Period that has had media, but no level's outage says so, as when the
  levels are all new, it's reported once for the Period.
- An outage of the whole stream is left out if a gap with the same times has been reported. One that
  only shares some time with a gap is reported in full.
- For an outage, a Period's earlier media stops at any sooner end that it's given while it's listed.
  A forecast or a whole file also stops where the next Period starts, and stands until its Period
  has other media, or if it's endless, until any Period has.
- A gap or an overlap that goes and comes back isn't reported again. If several read the same, as in
  a timeline that loops, there's a line for each that one manifest has at once.
- A segment may overhang its Period. Where Periods overlap, the later one plays.
- Where a `$Time$` timeline steps back, that's an overlap. The earlier segments from that time on
  are never called missing, and are followed until the later ones reach them.
- Levels are compared within each AdaptationSet, whatever its `segmentAlignment` says, and only
  inside their Period. Of levels with the same timeline, only the first is named as cut differently.
  After a step back, a level's lag still goes by its highest time.
- A refresh may change a BaseURL or extend a Period. It may not shorten a Period, add or drop a
  level, or change a level's type, codecs, bandwidth, size, sampling rate or addresses.
- The first BaseURL of several is used. An address stays relative if the manifest gives no host.
- A date with no zone is in UTC. A first Period with no `start` starts at 0. In a live manifest, a
  later one whose start can't be worked out is ignored until it has one.
- A manifest is refused if it's live and has several Periods but not an id for each, if a duration
  counts months or years, or if it uses `S@k`, `S@p`, `$SubNumber$`, or `S@n` in a SegmentList.
- `eptDelta` shifts the segments of a fixed `duration`, but not the `$Time$` in their addresses.
- `availabilityTimeOffset` and events aren't read.
- A malformed `suggestedPresentationDelay` makes a manifest unreadable for either command, even if
  it's static or `--delay` is given.
- For stalls, every readable manifest counts as an earlier one, even if it's static or isn't judged.
  Its `publishTime` has to be passed and can be a repeat, and its Periods and media are remembered.
- A Period has media, for stalls, if any video or audio does, so both kinds are judged in the same
  Periods. A level that's no longer listed isn't starved, and an empty one is never gone.
- An empty level ends where it did in the last manifest that gave it media, or at its Period's end
  if that's now sooner.
- If `--delay` or `--tolerance` is given more than once, only the last is read.
- A `resized` line isn't tolerated if any segment that it names has also moved.
- The number tolerated has commas from 1,000 on, as the numbers of problems and manifests do.
