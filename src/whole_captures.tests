// Runs the real main on captures that several checks have a part in, and expects all that it
// prints, in order.
import server/scenarios { CommandResult, run_command, write_file }
import ./main
import ./samples { by_number, by_time, level, live, on_demand, period, timed_period, window_at }

// Saves the documents as c/1.mpd, c/2.mpd and so on, and runs the command on that folder.
fn check(command: Str, documents: [Text], exit_code: u8, lines: [Str]) {
  scenarios.run(main.main, autostart: false, () => {
    for index, document in documents { write_file("c/{index + 1}.mpd", document) }
    expect run_command("{command} c") == CommandResult { exit_code, stdout: "{lines.join("\n")}\n" }
  })
}

fn numbered(first: Int, entries: Str) -> Text {
  period(level("v", entries, "{by_number} timescale='1000' startNumber='{first}'"))
}

test "a moved segment is printed, though the gap before it is tolerated" with scenarios {
  documents = [
    live(numbered(1, "d=2000 r=2"), window_at(6, 30)),
    live(numbered(1, "d=2000 r=1, t=4001 d=2000 r=1"), window_at(9, 30)),
  ]

  check("audit --tolerance 1", documents, exit_code: 1, [
    "2.mpd: moved: period p, video v: segment 3: starting at 4.001s, but at 4s in 1.mpd",
    "1 problem in 2 manifests (1 tolerated)",
  ])
}

test "a stale copy is older than the manifest before it, and lacks its last segments"
    with scenarios {
  stale = live(numbered(1, "d=2000 r=4"), window_at(10, 10))
  fresh = live(numbered(3, "t=4000 d=2000 r=4"), window_at(14, 10))
  check("audit", [stale, fresh, stale], exit_code: 1, [
    "3.mpd: changed: presentation: publishTime is 4s older than in 2.mpd",
    "3.mpd: missing: period p, video v: segments 6 to 7: starting at 10s in 2.mpd, and now gone",
    "2 problems in 3 manifests",
  ])
}

fn rated(id: Str, bandwidth: Int) -> Text {
  level(id, "d=2 r=4", by_time, "bandwidth='{bandwidth}'")
}

test "changed levels come first, then Periods inserted between others, and then early ones"
    with scenarios {
  p = "id='p' start='PT10S' duration='PT10S'"
  (o, q, r) =
    (timed_period("o", 0, "r=4"), timed_period("q", 20, "r=4"), timed_period("r", 30, "r=4"))
  documents = [
    live(period(rated("lo", 1) + rated("hi", 1), p) + r, window_at(40, 60)),
    live(o + period(rated("mid", 1) + rated("hi", 2), p) + q + r, window_at(41, 60)),
  ]

  check("audit", documents, exit_code: 1, [
    "1.mpd: gap: between periods p and r: nothing for 10s, from 20s to 30s",
    "2.mpd: changed: period p, video lo: isn't offered, unlike in 1.mpd",
    "2.mpd: changed: period p, video hi: bandwidth is 2, but 1 in 1.mpd",
    "2.mpd: changed: period p, video mid: is offered, unlike in 1.mpd",
    "2.mpd: inserted: period q: starting at 20s, and not in 1.mpd",
    "2.mpd: inserted: period o: starting at 0s, and not in 1.mpd",
    "6 problems in 2 manifests",
  ])
}

test "an expired Period's gap doesn't grow when the next Period leaves" with scenarios {
  ad = timed_period("ad", 0, "r=11")
  documents = [
    live(ad + timed_period("q", 30, "t=20 r=4") + timed_period("r", 60, "r=4"), window_at(70, 20)),
    live(ad + timed_period("r", 60, "r=9"), window_at(80, 20)),
    live(ad + timed_period("r", 60, "t=10 r=9"), window_at(90, 20)),
  ]

  check("audit", documents, exit_code: 1, [
    "1.mpd: gap: period ad, video v: nothing for 6s, from 24s to 30s",
    "1 problem in 3 manifests",
  ])
}

test "the notes on either side of an expired Period leave the audit clean" with scenarios {
  documents = [
    live(timed_period("p", 0, "r=4"), window_at(10, 20)),
    live(timed_period("ad", 20, "r=4") + timed_period("q", 30, "t=16 r=6"), window_at(60, 20)),
  ]

  check("audit", documents, exit_code: 0, [
    "2.mpd: note: between periods p and ad: no manifest shows 10s to 20s",
    "2.mpd: note: between periods ad and q: no manifest shows 30s to 46s",
    "0 problems in 2 manifests",
  ])
}

test "an outage isn't counted again when the closing manifest lists both sides" with scenarios {
  closed = timed_period("p", 0, "t=10 r=14", "duration='PT40S'")
  documents = [
    live(timed_period("p", 0, "t=10 r=14"), window_at(40, 30)),
    live(timed_period("q", 46, "t=0"), window_at(48, 30)),
    on_demand(closed + timed_period("q", 46, "r=1"), "mediaPresentationDuration='PT50S'"),
  ]

  check("audit", documents, exit_code: 1, [
    "2.mpd: gap: between periods p and q: nothing for 6s, from 40s to 46s",
    "1 problem in 3 manifests",
  ])
}

test "on demand, a remote Period is named once, and a lost front is missing" with scenarios {
  ad = period("", "id='ad' start='PT10S' xmlns:x='http://www.w3.org/1999/xlink' x:href='ad.xml'")
  documents = [numbered(1, "d=2000 r=4"), numbered(3, "t=4000 d=2000 r=2")].map(p => {
    on_demand(p + ad, "mediaPresentationDuration='PT20S'")
  })

  check("audit", documents, exit_code: 1, [
    "1.mpd: unchecked: period ad: it links to a remote part, which isn't fetched",
    "2.mpd: gap: period p, video v: nothing for 4s, from 0s to 4s",
    "2.mpd: missing: period p, video v: segments 1 to 2: starting at 0s in 1.mpd, and now gone",
    "3 problems in 2 manifests",
  ])
}

test "at finds a date's segments in inherited templates and in byte ranges" with scenarios {
  document = """
    <MPD type='dynamic' availabilityStartTime='2027-01-07T00:00:00Z'
        publishTime='2027-01-07T00:00:17Z' timeShiftBufferDepth='PT30S'>
      <Period id='p' start='PT10S'>
        <AdaptationSet mimeType='video/mp4'>
          <SegmentTemplate timescale='30000' duration='60060'
            initialization='$RepresentationID$/i.mp4' media='$RepresentationID$/$Number%03d$.m4s'/>
          <Representation id='hi'/>
          <Representation id='lo'><SegmentTemplate startNumber='11'/></Representation>
        </AdaptationSet>
        <AdaptationSet mimeType='audio/mp4' lang='en'>
          <Representation id='en'>
            <BaseURL>en.mp4</BaseURL>
            <SegmentList duration='3'>
              <SegmentURL mediaRange='0-99'/><SegmentURL mediaRange='100-199'/>
            </SegmentList>
          </Representation>
        </AdaptationSet>
      </Period>
    </MPD>
    """

  check("at 2027-01-07T00:00:14.004Z", [document], exit_code: 0, [
    "period p, video hi",
    "  init: hi/i.mp4 (in 1.mpd)",
    "  14.004s to 16.006s: hi/003.m4s (in 1.mpd)",
    "period p, video lo",
    "  init: lo/i.mp4 (in 1.mpd)",
    "  14.004s to 16.006s: lo/013.m4s (in 1.mpd)",
    "period p, audio en",
    "  13s to 16s: en.mp4, bytes 100-199 (in 1.mpd)",
  ])
}
