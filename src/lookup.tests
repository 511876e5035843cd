import ./mpd
import ./samples { by_number, by_time, level, live, on_demand, period, steady_level }

fn look_up(when: Str, documents: [Text]) -> Lookup {
  var lookup = Lookup(When.parse(when) else panic("the test's moment is valid"))
  for index, document in documents { lookup.add("m{index + 1}", mpd.read(document)) }
  lookup
}

test "a boundary belongs to the later segment, and the instant before it to the earlier" {
  document = live(period(level("a", "t=0 d=1001 r=9", "{by_time} timescale='30'")))
  expect look_up("1001/30", [document]).report()
    == ["period p, video a", "  1001/30s (~33.366667) to 1001/15s (~66.733333): a/1001 (in m1)"]
  expect look_up("33.36666666666666666666666", [document]).report()
    == ["period p, video a", "  0s to 1001/30s (~33.366667): a/0 (in m1)"]
}

test "each manifest's answer is shown once" {
  documents = ["t=0 d=2 r=1", "t=0 d=2 r=2", "t=0 d=3 r=2", "t=6 d=3"].map(entries => {
    live(period(level("a", entries, "{by_number} initialization='a/init'")))
  })

  expect look_up("PT2.5S", documents).report() == [
    "period p, video a",
    "  init: a/init (in m1 to m3)",
    "  2s to 4s: a/2 (in m1 to m2)",
    "  0s to 3s: a/1 (in m3)",
  ]
}

test "a hole has no segment, and an overlap has two" {
  lookup = look_up("3", [live(period(level("a", "d=2, t=4 d=2") + level("b", "d=4, t=2 d=2")))])
  expect not lookup.is_playable()
  expect lookup.report() == [
    "period p, video a",
    "  no manifest lists a segment at that moment",
    "period p, video b",
    "  0s to 4s: b/1 (in m1)",
    "  2s to 4s: b/2 (in m1)",
  ]
}

test "a segment that overhangs its Period isn't needed in the next one" {
  file = "<Representation id='b'><BaseURL>ad.mp4</BaseURL></Representation>"
  document =
    on_demand(period(level("a", "d=6"), "duration='PT5S'") + period(file, "duration='PT5S'"))
  expect look_up("5", [document]).report() == ["period #2, video b", "  whole file: ad.mp4 (in m1)"]
  expect look_up("10", [document]).report() == ["no manifest schedules anything at that moment"]
}

test "a date is counted from availabilityStartTime" {
  periods = period(steady_level("a", "duration='2' startNumber='0'"))
  lookup =
    look_up("2027-01-07T12:00:01Z", [live(periods, "availabilityStartTime='1970-01-01T00:00:00Z'")])
  expect lookup.is_playable()
  expect lookup.report()[1] == "  1799323200s to 1799323202s: a/899661600 (in m1)"
  expect look_up("2027-01-07T12:00:01Z", [live(periods)]).report()
    == ["no manifest has an availabilityStartTime to place that date"]
}
