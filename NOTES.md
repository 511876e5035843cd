# Notes

## Rules that must always hold
1. Times are compared without rounding, whatever their clock rates. One tick is a difference, and
   the same instant at two rates is not.
2. Old segments that leave the front of a live window are never called missing or a gap, even when
   the numbers start again, or an expired Period is still listed.
3. A segment whose start time changes between manifests is always reported, whatever the tolerance.
4. No gap or overlap in a timeline goes unreported, and none is made up. One that's larger than the
   tolerance is always printed, even if it's larger by one tick. The rest are counted as tolerated.
5. The segments listed for a moment are the ones that play at that moment.
6. A capture with a patch, or a manifest that couldn't be read, never passes for a clean one.
7. No media is opened, and nothing is fetched or written.
8. When live video and audio resume later than they left off, the audit says so, as a gap or a note,
   whatever other media does. So it does for a stream that has never had either. A gap within the
   tolerance is only counted.
9. Whenever a judged manifest has a starved level, a stall of its kind is reported there or is still
   open. No stall is reported otherwise. One tick short is a stall.
10. The problems and the tolerated add up to the problems of the same audit without `--tolerance`.
11. A changed address is reported, however many manifests lie between its two listings.

## Other rules
These are the rules that neither SPEC.md nor README.md gives.

### The command line
- All the paths on one command line are one stream. Its manifests are never put in order of
  `publishTime`, which would hide a cache that served an old one.
- A folder's manifests are its files with `.mpd` in their names or `.xml` at the end. `.mpp`, in
  either case, makes a file a patch even if `.mpd` is there too. A folder's hidden files and those
  with a common media extension, such as `.m4s`, are neither. Subfolders aren't searched.
- If `--delay` or `--tolerance` is given more than once, only the last is read.
- The numbers of problems, manifests and tolerated lines have commas from 1,000 on.

### Reading a manifest
- Segments are read from a SegmentTemplate or a SegmentList. A level with a SegmentBase is one file
  that lasts as long as its Period, since its index is inside the media. So is a template with no
  timeline or duration, but from the first dynamic manifest on, one with `$Number$` or `$Time$` has
  no segments.
- AdaptationSets may share a Representation id, though DASH forbids it. Their levels are told apart
  by the sets' ids, or else by kind and language.
- The first BaseURL of several is used. An address stays relative if the manifest gives no host.
- A date with no zone is in UTC.
- A first Period with no `start` starts at 0. In a live manifest, a later one whose start can't be
  worked out is ignored until it has one.
- A segment may overhang its Period. Where Periods overlap, the later one plays.
- `eptDelta` shifts the segments of a fixed `duration`, but not the `$Time$` in their addresses.
- `availabilityTimeOffset` and events aren't read.
- A repeat count has no limit, but times and numbers have to fit DASH's 64 bits.
- Either command refuses a manifest if it's live and has several Periods but not an id for each, if
  a duration counts months or years, or if it uses `S@k`, `S@p`, `$SubNumber$`, or `S@n` in a
  SegmentList. So it does for a malformed `suggestedPresentationDelay`, even if the manifest is
  static or `--delay` is given.

### Gaps, overlaps and levels that don't line up
- Time before the first Period isn't reported.
- A gap or an overlap that goes and comes back isn't reported again. If several read the same, as in
  a timeline that loops, there's a line for each that one manifest has at once.
- **Late starts and early ends.** In a live manifest, a level that starts late in its Period only
  has a gap if an earlier Period still plays it, and one that ends early only if a later Period has
  begun to. That goes by the other Period's level of the same kind and id, and of several, by the
  one in the same set. A Period with no levels is a gap once both are true of any media.
- **Expired Periods.** An expired Period no longer plays, whatever it lists, though it still counts
  for stalls and its own gaps are still reported. Once its successor has left, the time from that
  one's start to the next listed Period is no gap.
- Where a `$Time$` timeline steps back, that's an overlap. The earlier segments from that time on
  are never called missing, and are followed until the later ones reach them.
- Levels are compared within each AdaptationSet, whatever its `segmentAlignment` says, and only
  inside their Period. Of levels with the same timeline, only the first is named as cut differently.
  After a step back, a level's lag still goes by its highest time.

### Outages
- **Where a stream leaves off.** It leaves off at the end of all that it showed, even media that was
  still to come, such as an announced Period's. A Period's media stops at any sooner end that the
  Period is given while it's listed. A forecast or a whole file also stops where the next Period
  starts, and stands until its Period has other media, or if it's endless, until any Period has.
- **Where it resumes.** It may resume in each expired Period and in those that still play, so one
  manifest can have several outages. The first manifest with media has none. Nor has the first that
  gives video or audio some media inside its Period, since other media is forgotten there.
- **Which lines it gets.** A live level that resumes after all of its earlier segments have ended
  has its own line, even if its numbers repeat or start again. Between consecutive numbers that's a
  gap, whatever the window. If no level's line says so, as when a Period's levels are all new, the
  stream has one line, unless a gap with the same times has been reported. An outage that only
  shares some time with a gap is reported in full.

### Stalls
- Every readable manifest counts as an earlier one, even if it's static or isn't judged. Its
  `publishTime` has to be passed and can be a repeat, and its Periods and media are remembered.
- A Period has media if any video or audio does, so both kinds are judged in the same Periods.
- A level that's no longer listed isn't starved. An empty one is never gone, and ends where it did
  in the last manifest that gave it media, or at its Period's end if that's now sooner.

### What a refresh may change
- Two segments are the same one if they have the same Period, Representation and number. If the
  template has `$Time$` and no `$Number$`, the media time takes the number's place.
- A refresh may extend a Period. It may not shorten one, add or drop a level, or change a level's
  type, codecs, bandwidth, size, sampling rate or addresses. A Period that leaves and comes back
  isn't held to its old end, or to having the same levels.
- Of the changed addresses in a level's SegmentList, each manifest's line names only the first.
- **Leaving the window.** Once a manifest has been dynamic, the later ones may drop their oldest
  segments, even if they're static. If the numbers start again, segments from before the new first
  one's time aren't missing. A level may be emptied, or its Period dropped, once the window has
  passed it, or once a later Period has begun and no earlier one still plays all of its levels of
  that kind. Otherwise that's reported. A Period hasn't begun if it has no media, or if
  `publishTime` puts the live edge short of it.
- **Forecasts.** A forecast mustn't move. It may be cut short, but that's a change if it loses a
  segment that had ended by its manifest's `publishTime`.

### Finding a moment's segments
- `at` uses a forecast even for a moment outside the manifest's live window.
- It leaves out a level once a later manifest shows that its Period doesn't have the moment, unless
  that takes back a segment or an end that was promised.
- It shows a Period's remote part as a level with no segment.
