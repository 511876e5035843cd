import ./mpd
import ./samples { by_number, level, live, on_demand, period, steady_level }

fn gaps_in(document: Str) -> List<Text> {
  manifest = mpd.read(document)
  find(manifest, manifest.is_live).map(finding => "{finding}")
}

test "one tick of gap or overlap is reported, far from time 0" {
  entries = "t=18000000000000000 d=20000000, t=18000000020000001 d=9, t=18000000020000009 d=9"
  expect gaps_in(live(period(level("a", entries, "{by_number} timescale='10000000'")))) == [
    "gap: period p, video a: nothing for 0.0000001s, from 1800000002s to 1800000002.0000001s",
    "overlap: period p, video a: goes back 0.0000001s, from 1800000002.000001s to 1800000002.0000009s",
  ]
}

test "Periods have to meet" {
  file = "<Representation id='a'/>"
  expect gaps_in(
    on_demand(
      period(file, "duration='PT4S'")
        + period(file, "start='PT5S' duration='PT4S'")
        + period(file, "start='PT8S'")
        + period(file, "start='PT7S'")
    )
  )
    == [
      "gap: between periods #1 and #2: nothing for 1s, from 4s to 5s",
      "overlap: between periods #2 and #3: goes back 1s, from 9s to 8s",
      "overlap: between periods #3 and #4: goes back 1s, from 8s to 7s",
    ]
}

test "on demand, a level has to fill its Period, and may overhang it" {
  levels = level("late", "t=1 d=9")
    + level("short", "d=9")
    + level("empty", "")
    + level("long", "d=7 r=1", "{by_number} presentationTimeOffset='1'")
    + steady_level("steady", "duration='3'")

  expect gaps_in(on_demand(period(levels, "id='p' duration='PT10S'"))) == [
    "gap: period p, video late: nothing for 1s, from 0s to 1s",
    "gap: period p, video short: nothing for 1s, from 9s to 10s",
    "gap: period p, video empty: nothing for 10s, from 0s to 10s",
  ]
  expect gaps_in(live(period(levels, "id='p' duration='PT10S'"))) == []
}

fn two_periods(first: Str, second: Str, attributes: Str = "") -> List<Text> {
  gaps_in(
    live(period(level("a", first)) + period(level("a", second), "id='q' start='PT10S'"), attributes)
  )
}

test "live, the join between two Periods has to be filled" {
  expect two_periods("t=6 d=3", "t=1 d=2") == [
    "gap: period p, video a: nothing for 1s, from 9s to 10s",
    "gap: period q, video a: nothing for 1s, from 10s to 11s",
  ]
}

test "the front of a live window and its growing end aren't gaps" {
  expect two_periods("", "t=4 d=2") == []
  expect two_periods("t=6 d=2", "") == []

  published = "availabilityStartTime='2027-01-07T00:00:00Z' publishTime='2027-01-07T00:00:"
  expect two_periods("t=6 d=2", "d=2 r=-1", "{published}08Z'") == []
  expect two_periods("t=8 d=2", "t=4 d=2", "{published}20Z' timeShiftBufferDepth='PT6S'") == []
  expect two_periods("t=8 d=2", "t=4 d=2", "{published}20Z' timeShiftBufferDepth='PT7S'").size == 1
}

test "a Period that's empty or remote doesn't pass for a sound one" {
  expect gaps_in(on_demand(period(""))) == ["gap: period p: it has no Representations"]
  expect gaps_in(live(period(""))) == []
  expect gaps_in(live(period("", "id='ad' xmlns:x='http://www.w3.org/1999/xlink' x:href='ad.xml'")))
    == ["unchecked: period ad: it links to a remote part, which isn't fetched"]
}
