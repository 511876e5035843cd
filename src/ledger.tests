import ./history { History }
import ./mpd
import ./samples { by_number, by_time, level, live, on_demand, period, steady_level }

// Follows a level through manifests m1, m2 and so on.
fn follow(levels: [Text], is_live: Bool = true) -> List<Text> {
  var history = History(), lines = List<Text>()
  for index, each in levels {
    name = "m{index + 1}"
    document = if is_live { live(period(each)) } else { on_demand(period(each)) }
    for found in history.add(name, mpd.read(document)) {
      lines.push("{name} {found.kind.name} {found.detail}")
    }
  }

  lines
}

fn numbered(first: Int, entries: Str, timescale: Int = 1) -> Text {
  level("a", entries, "{by_number} startNumber='{first}' timescale='{timescale}'")
}

fn timed(entries: Str) -> Text { level("a", entries, "{by_time} timescale='10'") }

test "a window that slides and is written another way has no findings" {
  expect follow([
    numbered(1, "d=2 r=2"),
    numbered(2, "t=2 d=2, d=2, d=3"),
    numbered(3, "t=360000 d=180000, d=270000 r=1", timescale: 90_000),
  ]) == []
  expect follow([timed("d=20 r=2"), timed("t=20 d=20, d=20, d=30")]) == []
}

test "a start that moves by one tick is reported, once" {
  moved = numbered(2, "t=180000 d=180000, t=360001 d=180000, d=180000 r=5", timescale: 90_000)
  expect follow([numbered(1, "d=2 r=4"), moved, moved])
    == ["m2 moved segments 3 to 5: starting at 360001/90000s (~4.000011), but at 4s in m1"]
}

test "a new length moves the segments after it" {
  expect follow([numbered(1, "d=2 r=3"), numbered(1, "d=2, d=3 r=2")]) == [
    "m2 resized segment 2: 3s long, but 2s in m1",
    "m2 moved segments 3 to 4: starting at 5s, but at 4s in m1",
  ]
}

test "a window that slides without its startNumber moves every segment" {
  expect follow([numbered(1, "d=2 r=2"), numbered(1, "t=2 d=2 r=2")])
    == ["m2 moved segments 1 to 3: starting at 2s, but at 0s in m1"]
}

test "a segment that comes back at another time is reported" {
  expect follow([
    numbered(1, "d=2 r=1"),
    numbered(3, "t=4 d=2 r=1"),
    numbered(2, "t=3 d=1, d=2 r=1"),
  ]) == ["m3 moved segment 2: starting at 3s, but at 2s in m1"]
}

test "with $Time$, a moved segment is matched with the closest one" {
  expect follow([timed("d=20 r=2"), timed("t=1 d=20 r=2")])
    == ["m2 moved segments t=0 to t=40: starting at 0.1s, but at 0s in m1"]
  expect follow([timed("d=20 r=2"), timed("d=21, d=19, d=20")]) == [
    "m2 resized segment t=0: 2.1s long, but 2s in m1",
    "m2 moved segment t=20: starting at 2.1s, but at 2s in m1",
  ]
}

test "with $Time$, a segment that keeps its time under a new address isn't kept" {
  expect follow([
    level("a", "t=9 d=12 r=1", "{by_time} presentationTimeOffset='9'"),
    level("a", "t=10 d=12", "{by_time} presentationTimeOffset='10'"),
  ])
    == [
      "m2 changed presentationTimeOffset is 10, but 9 in m1",
      "m2 changed segments t=9 to t=21: counted in other ticks than in m1",
    ]
}

test "with $Time$, an overlap at either end of the window moves nothing" {
  expect follow([timed("d=21"), timed("d=21, t=20 d=20"), timed("t=20 d=20 r=1")]) == []
}

test "billions of segments are compared without listing them" {
  expect follow([numbered(1, "d=2 r=8999999999"), numbered(1, "t=1 d=2 r=8999999999")])
    == ["m2 moved segments 1 to 9000000000: starting at 1s, but at 0s in m1"]
  expect follow([
    steady_level("a", "duration='2'"),
    steady_level("a", "duration='2' startNumber='5'"),
  ]) == ["m2 moved segments 5 onward: starting at 0s, but at 8s in m1"]
}

test "segments that leave the front of a live window aren't missing" {
  expect follow([numbered(1, "d=2 r=9"), numbered(10, "t=18 d=2"), numbered(11, "t=20 d=2")]) == []
  expect follow([timed("d=20 r=9"), timed("t=180 d=20"), timed("t=200 d=20")]) == []
}

test "on demand, they are" {
  expect follow([numbered(1, "d=2, d=3 r=1"), numbered(3, "t=5 d=3")], is_live: false)
    == ["m2 missing segments 1 to 2: starting at 0s in m1, and now gone"]
}

test "segments that leave the middle or the end are missing, once" {
  short = numbered(1, "d=2 r=1")
  expect follow([numbered(1, "d=2 r=3"), short, short, numbered(1, "d=2 r=4")])
    == ["m2 missing segments 3 to 4: starting at 4s in m1, and now gone"]
  expect follow([timed("d=20 r=2"), timed("d=20, t=40 d=20")])
    == ["m2 missing segment t=20: starting at 2s in m1, and now gone"]
}

test "a forecast may be cut short" {
  expect follow([numbered(1, "d=2 r=-1"), numbered(1, "d=2 r=3")]) == []
}

test "a segment that's added to the past is reported" {
  expect follow([timed("d=20, t=40 d=20"), timed("d=20 r=3")])
    == ["m2 inserted segment t=20: starting at 2s, and not in m1"]
}

test "numbers that start again are reported, and the old ones aren't called missing" {
  expect follow([numbered(50, "t=100 d=2"), numbered(1, "t=102 d=2"), numbered(2, "t=104 d=2")])
    == ["m2 changed numbers start at 1, but at 50 in m1"]
}

test "windows that share no segment still have to follow on" {
  expect follow([numbered(1, "d=2"), numbered(2, "t=3 d=2"), numbered(5, "t=4 d=2")])
    == ["m2 gap nothing for 1s, from 2s to 3s", "m3 overlap goes back 1s, from 5s to 4s"]
  expect follow([numbered(1, "d=2"), numbered(5, "t=8 d=2")])
    == ["m2 note no manifest shows 2s to 8s"]
}

test "with $Time$, an encoder that restarts hasn't lost the segments before it" {
  expect follow([
    timed("t=1000 d=20 r=2"),
    timed("t=1020 d=20 r=1, t=0 d=20"),
    timed("t=1040 d=20, t=0 d=20 r=1"),
    timed("t=1040 d=20, t=0 d=20"),
  ]) == ["m4 missing segment t=20: starting at 2s in m3, and now gone"]
}

test "nor has one that restarts from the same time again" {
  expect follow([timed("t=1040 d=20, t=0 d=20 r=2"), timed("t=40 d=20, t=0 d=20")]) == []
}

test "windows have to follow on after a restart too" {
  expect follow([numbered(50, "t=100 d=2"), numbered(1, "t=102 d=2"), numbered(2, "t=105 d=2")])
    == [
      "m2 changed numbers start at 1, but at 50 in m1",
      "m3 gap nothing for 1s, from 104s to 105s",
    ]
}

test "when numbers start again, only the part of an entry that's before the window is old" {
  expect follow([numbered(50, "t=100 d=2 r=4"), numbered(1, "t=104 d=2")]) == [
    "m2 changed numbers start at 1, but at 50 in m1",
    "m2 missing segments 52 to 54: starting at 104s in m1, and now gone",
  ]
}

test "the newest segments aren't old just because time has stepped back" {
  expect follow([numbered(1, "t=100 d=2, t=0 d=2 r=2"), numbered(1, "t=100 d=2, t=0 d=2")])
    == ["m2 missing segments 3 to 4: starting at 2s in m1, and now gone"]
}

test "with $Time$, a segment that moves is reported after time has stepped back over it" {
  before = timed(each("t=1000 d=20 r=2", "t=1000 d=20 r=2, t=0 d=20"))
  expect follow([before, timed("t=1000 d=21, d=19, d=20, t=0 d=20")]) == [
    "m2 resized segment t=1000: 2.1s long, but 2s in m1",
    "m2 moved segment t=1020: starting at 102.1s, but at 102s in m1",
  ]
}

test "a new eptDelta moves every segment of a fixed duration" {
  expect follow(
    [0, -5].map(delta => steady_level("a", "duration='20' timescale='10' eptDelta='{delta}'"))
  ) == ["m2 moved segments 1 onward: starting at -0.5s, but at 0s in m1"]
}

test "with $Time$, an old lap may leave as the new one reaches it, or after two restarts" {
  expect follow([timed("t=40 d=20, t=0 d=20 r=1"), timed("t=0 d=20 r=1")]) == []
  expect follow([timed("t=100 d=20 r=1"), timed("t=120 d=20, t=0 d=20, t=500 d=20, t=400 d=20")])
    == []
}

test "a stale manifest doesn't set back where the level left off" {
  (stale, fresh) = (timed("d=20"), timed("d=20 r=4"))
  expect follow([fresh, stale, timed("t=60 d=20 r=1")]).filter(line => line.starts_with("m3")) == []
  expect follow([fresh, stale, timed("t=120 d=20")]).has("m3 note no manifest shows 10s to 12s")
}
