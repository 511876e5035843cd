# Reviews

## 2027-01-08, at 2dd7407
All of this was seen in the built program. I tried the edges and spellings of `--tolerance`, empty
and cut files, links, pipes, odd names, day-long captures, 3,000 Periods in a manifest, and the gaps
that README.md and NOTES.md name. I also sampled 2,500 random streams, with slips of a few
milliseconds and sometimes a 2s hole, through sliding windows. Their problems and tolerated always
added up, and their only false finding was bug 2. Nothing panicked.

Unless it says otherwise, each case is dynamic, with one Period `p` and one video level `v` that has
`timescale="1000"` and 2s segments.

### Bugs, worst first
1. **A changed address passes as clean if the manifest just before didn't list that segment.**
   - Input: a SegmentList with a timeline. 1.mpd has segments 1 to 3, as `a b c`. 2.mpd has 2 to 4,
     as `b c d`. 3.mpd is static, closes the stream, and has 1 to 4, as `X b c d`.
   - Right: `changed: … segment 1 is X, but a in 1.mpd`, as it prints without 2.mpd. NOTES.md says
     that a segment is compared with the latest manifest that listed it, however long ago.
   - Seen: `0 problems in 3 manifests` and exit 0, though `at 1` shows both `a` and `X`.
   - Templates do the same. 1.mpd has Periods p (0s to 10s) and q (10s to 20s), 2.mpd has only q,
     and a static 3.mpd has both, with p's `media` changed from `a/$Time$.m4s` to `b/$Time$.m4s`.
2. **Under `$Time$`, an overlap between two manifests is called a move, and can't be tolerated.**
   - Input: `timeShiftBufferDepth="PT6S"`. 1.mpd, with its edge at 6s, has `<S t="0" d="2000" r="2"/>`.
     2.mpd, with its edge at 12s, has `<S t="5995" d="2000" r="2"/>`.
   - Right: `overlap: … goes back 0.005s, from 6s to 5.995s`, which `--tolerance 0.01` leaves out.
     The ticket gives an overlap a size "whether within one manifest or between two", and the
     segment at 4s has only left the window. That's the answer under `$Number$`, or with a manifest
     between the two. With `t="6005"` it's a tolerated gap.
   - Seen: `moved: … segment t=4000: starting at 5.995s, but at 4s in 1.mpd` and exit 1, with or
     without the tolerance.
3. **An audit takes minutes once the segment numbers have started again.**
   - Input: a day's capture, of 43,200 manifests. Each has five segments in each of five `$Number$`
     levels, and slides by one. `startNumber` rises from 500000, and halfway it starts again at 1,
     as after an encoder restart. The times carry on.
   - Right: about 5 s, which the same capture takes with no restart.
   - Seen: 236 s. It takes 1.6 s for 3,600 manifests, 5.8 s for 7,200 and 22 s for 14,400.
4. **`at` takes minutes if the BaseURL changes with each refresh,** which NOTES.md allows.
   - Input: `at 100` on 43,200 manifests with five levels, whose template has `duration="2"` at
     timescale 1 and an `initialization`. Each BaseURL is `https://cdn.example/token=N/`, where N is
     the manifest's number in 32 digits.
   - Right: seconds. It takes 2.4 s with one BaseURL, and `audit` takes 2.7 s on this capture.
   - Seen: 207 s. It takes 1.1 s for 5,400 manifests, 3.9 s for 10,800 and 29 s for 21,600.
5. **One overlap is reported and counted twice.**
   - Input: `$Number$`. 1.mpd has segments 1 to 3 from `t="0"`. 2.mpd has 4 to 6 from `t="5995"`.
     3.mpd is static, and has all six at those times.
   - Right: one problem, since README.md says that each is reported once. With `t="6005"` the gap is.
   - Seen: `overlap: … goes back 0.005s, from 6s to 5.995s` under both 2.mpd and 3.mpd, and
     `2 problems`.

### For the owner to decide
These look deliberate, or no rule covers them. Each of these gives `0 problems` and exit 0:
- **A packager is still frozen when the capture ends.** Fifty copies of one manifest, with
  `--delay 6`, don't even get a note.
- **One kind of media has a hole at a Period's edge, and no manifest lists both Periods.** 1.mpd has
  p to 30s, and 2.mpd has only q, from 30s, with a window that reaches back that far. Video is whole,
  but audio starts at 36s in q, or ends at 24s in p.
- **A Period's audio is emptied under the player.** With `--delay 8` and the edge at 34s, p still has
  video from 22s to 30s but no audio, and q has both from 30s. A Period with no audio set, between
  two that have one, passes too.
- **A Representation has a SegmentBase and then a SegmentList,** which DASH forbids. The list is
  ignored, even with a 2s gap in it, and `at` says `whole file`. In the other order the gap is found.
- **Small changes pile up.** A segment that grows by 9 ms in each of 99 refreshes ends up 0.891s
  longer, under `--tolerance 0.01`.
- **A Period is shortened in two steps,** from a `duration` of 30s to none, and then to 20s.
- **A later Period that has no start yet** isn't checked or mentioned, even with a gap in it.
- The limits that are already settled behave as README.md says. The likeliest to mislead is that with
  no delay nothing says that stalls weren't judged, even with media 294s behind the edge.

These give a misleading line, or refuse fair input:
- `audit c/*` takes the shell's order, with 10.mpd before 2.mpd, and finds `changed` and `missing`
  in a capture that `audit c` calls clean.
- A trick-play set with 10s segments counts as video, and stalls a player who is 6s behind.
- A gap may run past its Period. A 30s Period whose level starts at `t="1000000"` has
  `nothing for 1000s, from 0s to 1000s`, though the next Period plays from 30s.
- A folder's links to manifests outside it are refused, with exit 2 and advice to edit package.stet.

## 2027-01-08, a second review, at 0c80e9c
The code hasn't changed since the review above, so I looked elsewhere, again in the built program. I
tried Periods that stay listed or come back, empty levels, levels that slide apart or change order,
odd BaseURLs, dates and namespaces, one manifest inside or after another, an 88 MB manifest and
20,000 pauses in a capture. Both commands also had 50,000 random manifests with extreme numbers.
Nothing panicked, and no run took over 14 s. The cases have the same defaults as above.

### Bugs, worst first
1. **One empty level hides another level's gap at a Period's edge.**
   - Input: one manifest, with its edge at 50s and `timeShiftBufferDepth="PT60S"`. Periods p (from
     0s) and q (from 30s) each have whole video, and two audio sets. `en` fills p, but in q has
     `<S t="6000" d="2000" r="6"/>`. `fr` has an empty timeline in p, and fills q to 50s.
   - Right: `gap: period q, audio en: nothing for 6s, from 30s to 36s`. An English listener plays all
     of p and then has no sound. NOTES.md only excuses that if no earlier Period still plays audio.
   - Seen: `0 problems in 1 manifest` and exit 0, even with `--delay 6`.
   - An early end is hidden too. Let `en` also end at 24s in p, and `fr` be empty in both Periods.
     With no delay, the 12s hole passes as clean. Remove `fr`, and both gaps are printed.
2. **Segments that have left the front of a live window are called a gap, anew in each refresh,** if
   an expired Period is still listed.
   - Input: `timeShiftBufferDepth="PT21S"`. Three manifests, with edges at 50s, 60s and 70s, each
     list all of a Period `ad`, from 0s to 30s. Period q starts at 30s, and has ten segments from
     `t="0"`, `t="10000"` and `t="20000"` in turn.
   - Right: no gap from 30s. SPEC.md says that old segments leaving the front are never called
     missing. 1.mpd listed all of 30s to 50s, and 3.mpd's window starts at 49s, long after `ad`.
     The capture is clean with a depth of 20s, or if the later two leave `ad` out.
   - Seen: `2.mpd: gap: period q, video v: nothing for 10s, from 30s to 40s`, then
     `3.mpd: gap: … nothing for 20s, from 30s to 50s`, and exit 1. With a depth of 20s, publishing
     10 ms early is enough: thirty refreshes, 2s apart, give 24 such gaps.
3. **A Period that's added to the past passes as clean, if it's before all of the previous
   manifest's Periods.** So does one that replaces a Period that has aired.
   - Input: 1.mpd has Periods o (0s to 10s), a (10s to 20s) and p (from 20s), with its edge at 24s
     and a depth of 24s. 2.mpd, at 44s, has only p. 3.mpd is static, and has o, x and p, where x has
     two 5s segments in a's place.
   - Right: `inserted: period x: starting at 10s, …`, as it prints without 2.mpd. README.md has
     `inserted` for "a segment or a Period" that "has been added to the past".
   - Seen: `0 problems in 3 manifests` and exit 0, though `at 15` shows both a and x.
   - Two manifests are enough: 1.mpd has only p, from 10s, with its edge at 16s and a depth of 60s,
     and 2.mpd puts a new o before it. That's clean too, and so is a static pair.
4. **One misalignment is reported and counted again and again.**
   - Input: 100 manifests with a 20s window that slides by 4s. In one set, `hi` and `mid` have 2s
     segments, and `lo` has 4s ones. In every second manifest, `mid` has already dropped its oldest.
   - Right: one problem, or at most one for each pair of levels. README.md says that each is reported
     once, and `mid` and `lo` never line up in between.
   - Seen: `51 problems`, of which fifty are `video mid and lo: cut differently`, at times that overlap.
   - A change of order does it too. Three manifests that differ only in listing `hi lo`, `lo hi` and
     `hi lo` give `3 problems`.

### For the owner to decide
Each of these gives `0 problems` and exit 0:
- **An expired Period that's still listed hides a stall.** With `--delay 30`, the edge at 100s and
  q's media starting at 80s, the player at 70s has nothing. That's a stall, unless the manifest
  still lists an ad from 0s to 30s. README.md's rule for "gone" does say "the first Period".
- **Thumbnails hide an outage.** Video ends at 40s in an open p, and the next manifest has only q,
  from 46s. If p has an image set with a fixed `duration`, there's no gap and no note.
- **Numbers skip between two manifests.** Segments 1 to 3 end at 6s, and 10 to 12 start there, so a
  player that counts on would ask for a segment 4 that's never listed.
- **A Period in another namespace is dropped without a word,** gaps and all, as when a spliced ad
  spells it `urn:mpeg:DASH:schema:MPD:2011`. `at` then answers from the Period before it.
- **A level with no way to find its segments counts as a whole file.** That's a Representation with
  no template, list or BaseURL, for which `at` prints an empty address, or a static `$Number$`
  template with no timeline or duration, beside a level that has five segments.
- **A SegmentBase level's file is swapped,** from `a.mp4` to `bb.mp4` with a new `indexRange`, since
  its whole address is a BaseURL.
- **A live SegmentList has fewer addresses than its timeline has segments.** The rest are ignored.
- **A stream ends but stays dynamic, and its audio stops early.** The presentation lasts 20s, audio
  ends at 10s, and the edge is at 60s.

These give a misleading line, and exit 1:
- An ad that's listed ahead makes ordinary encoder lag a gap. At an edge of 31s, p has media to 28s
  and the ad starts at 30s. The next refresh fills it, well before a player 10s behind gets there.
- A 5 ms overlap of two Periods can't be wholly tolerated in a live capture. If p, with a `duration`
  of 30.005s, is first listed alone, q's start at 30s also prints `changed: period p: ending at 30s`.
- Names with decimal timestamps sort wrongly within a second, as `…0.5.mpd` before `…0.25.mpd`, and a
  healthy capture then has `changed` and `missing`.
- If the last manifest is a stale copy, from when p was still open, `at` a moment in q also lists p
  with `no manifest lists a segment at that moment`.
