import ./history { History }
import ./mpd
import ./samples { by_number, by_time, level, live, on_demand, period, steady_level, window_at }

// What the last of these manifests changes.
fn changes(documents: [Text]) -> List<Text> {
  var reader = mpd.Reader(), history = History(), findings = List<Finding>()
  for index, document in documents {
    findings = history.add("m{index + 1}", reader.read_next(document))
  }

  findings.map(found => "{found}")
}

// Unless it's given other levels, it has one with 10s of media.
fn period_at(id: Str, start: Int, levels: Str = "") -> Text {
  period(if levels == "" { level("a", "d=5 r=1") } else { levels }, "id='{id}' start='PT{start}S'")
}

test "a new availabilityStartTime is reported, even after a manifest that had none" {
  dated = ["00.5Z", "00Z"].map(
    seconds => live(period_at("p", 0), "availabilityStartTime='2027-01-07T00:00:{seconds}'")
  )
  expect changes([dated[0], live(period_at("p", 0)), dated[1]])
    == ["moved: presentation: availabilityStartTime moves every segment by -0.5s since m1"]
}

test "a Period that moves takes its segments along" {
  expect changes([live(period_at("p", 0)), live(period_at("p", 1))]) == [
    "moved: period p: starting at 1s, but at 0s in m1",
    "moved: period p, video a: segments 1 to 2: starting at 1s, but at 0s in m1",
  ]
}

test "a stale manifest is reported" {
  expect changes([
    on_demand(period_at("p", 0), "publishTime='2027-01-07T00:00:04Z'"),
    live(period_at("p", 0), "publishTime='2027-01-07T00:00:02Z'"),
  ])
    == [
      "changed: presentation: publishTime is 2s older than in m1",
      "changed: presentation: is dynamic, but static in m1",
    ]
}

test "a Period may leave the front of a live window, and nowhere else" {
  (p, q, r) = (period_at("p", 0), period_at("q", 10), period_at("r", 20))
  expect changes([live(p + q), live(q + r)]) == []
  expect changes([live(p), live(r)]) == []
  expect changes([live(period_at("p", 0, steady_level("a", "duration='2'"))), live(r)]) == []
  expect changes([live(p + q + r), live(p + r)])
    == ["missing: period q: starting at 10s in m1, and now gone"]
  expect changes([live(p), live(period_at("renamed", 1))])
    == ["missing: period p: starting at 0s in m1, and now gone"]
  expect changes([on_demand(p + q), on_demand(q)])
    == ["missing: period p: starting at 0s in m1, and now gone"]
}

test "a Period or a level may go from anywhere once the manifest says that it has expired" {
  (p, q, r) = (period_at("p", 0), period_at("q", 10), period_at("r", 20))
  expect changes([live(p + q + r), live(p + r, window_at(25, 5))]) == []
  expect changes([live(p + q + r), live(p + r, window_at(25, 6))])
    == ["missing: period q: starting at 10s in m1, and now gone"]

  emptied = period_at("p", 0, level("a", ""))
  expect changes([live(p), live(emptied, window_at(15, 5))]) == []
  expect changes([live(p), live(emptied, window_at(15, 6))])
    == ["changed: period p, video a: has no segments, unlike in m1"]
}

test "a Period that goes is missing just when it's on demand, last or after one that still plays" {
  is_live = each(true, false)
  var before = "", after = "", expected = List<Text>(), is_front = is_live
  states = List.filled_by(4, _ => each("kept", "emptied", "gone"))
  for index, state in states {
    before += period_at("{index}", 10 * index)
    match state {
      "kept" => {
        after += period_at("{index}", 10 * index)
        is_front = false
      }
      "emptied" => after += period_at("{index}", 10 * index, level("a", ""))
      else => if not is_front or states[index..].all(later => later == "gone") {
        expected.push("missing: period {index}: starting at {10 * index}s in m1, and now gone")
      }
    }
  }

  if after.is_empty() { return }
  documents =
    [before, after].map(periods => if is_live { live(periods) } else { on_demand(periods) })
  expect changes(documents).filter(line => line.ends_with("now gone")) == expected
}

test "a Period of no length may leave the front too" {
  expect changes([
    live(period_at("cue", 10, level("a", "")) + period_at("q", 10)),
    live(period_at("q", 10)),
  ]) == []
}

test "a Period may not be added to the past, or cut short" {
  (p, q, r) = (period_at("p", 0), period_at("q", 10), period_at("r", 20))
  expect changes([live(p + r), live(p + q + r)]) == [
    "changed: period p: ending at 10s, but at 20s in m1",
    "inserted: period q: starting at 10s, and not in m1",
  ]
  expect changes([live(p), live(p + q)]) == []
  expect changes([live(p), live(p + period_at("q", 5))])
    == ["changed: period p: ending at 5s, before segments that m1 listed"]
}

test "a level may not come or go, unless its segments have aged out" {
  (a, b) = (level("a", "d=5 r=1"), level("b", "d=5 r=1"))
  expect changes([live(period(a)), live(period(b))]) == [
    "changed: period p, video a: isn't offered, unlike in m1",
    "changed: period p, video b: is offered, unlike in m1",
  ]
  expect changes([on_demand(period(a)), on_demand(period(level("a", "")))])
    == ["missing: period p, video a: has no segments, unlike in m1"]

  q = period_at("q", 10)
  expect changes([live(period(a + b) + q), live(period(each("", level("a", "") + b)) + q)]) == []
}

test "a level that's emptied behind a Period that still plays hasn't aged out" {
  (p, announced) = (period_at("p", 0), period_at("r", 20, level("a", "")))
  expect changes([
    live(p + period_at("q", 10) + announced),
    live(p + period_at("q", 10, level("a", "")) + announced),
  ]) == ["changed: period q, video a: has no segments, unlike in m1"]
}

test "a Period may go before the next has begun, if all of its media has expired" {
  (p, announced) = (period_at("p", 0), period_at("r", 100, level("a", "")))
  expect changes([live(p), live(announced, window_at(15, 5))]) == []
  expect changes([live(p), live(announced, window_at(15, 6))])
    == ["changed: period p: isn't offered, unlike in m1, and no later Period has begun"]
}

test "a level has to keep its terms" {
  before = level("a", "d=2", attributes: "codecs='avc1'")
  expect changes([live(period(before)), live(period(level("a", "d=2", "media='new/$Number$'")))])
    == [
      "changed: period p, video a: codecs is absent, but avc1 in m1",
      "changed: period p, video a: media is new/$Number$, but $RepresentationID$/$Number$ in m1",
    ]
}

test "with $Time$, a new offset moves every segment" {
  expect changes([0, 1].map(offset => {
    live(period(level("a", "t=4 d=2 r=1", "{by_time} presentationTimeOffset='{offset}'")))
  }))
    == [
      "changed: period p, video a: presentationTimeOffset is 1, but 0 in m1",
      "moved: period p, video a: segments t=4 to t=6: starting at 3s, but at 4s in m1",
    ]
}

fn listed(first_number: Int, start: Int, files: Str) -> Text {
  urls = files.words().map(file => "<SegmentURL media='{file}'/>").join("")
  timeline = "<SegmentTimeline><S t='{start}' d='2' r='-1'/></SegmentTimeline>"
  live(
    period(
      "<Representation id='a'><SegmentList startNumber='{first_number}'>{timeline}{urls}</SegmentList></Representation>"
    )
  )
}

test "a SegmentList is followed by number, and each number keeps its address" {
  expect changes([listed(1, 0, "x y"), listed(2, 2, "y z")]) == []
  expect changes([listed(1, 0, "x y"), listed(1, 0, "y z")])
    == ["changed: period p, video a: segment 1 is y, but x in m1"]
  expect changes([listed(1, 0, "x y"), listed(1, 0, "x")])
    == ["missing: period p, video a: segment 2: starting at 2s in m1, and now gone"]
}

test "a number keeps its address after it has left the window" {
  expect changes([listed(1, 0, "a b c"), listed(2, 2, "b c d"), listed(1, 0, "X b c d")])
    == ["changed: period p, video a: segment 1 is X, but a in m1"]
}

test "a level keeps its template while its Period is away" {
  p = ["a", "b"].map(folder => period_at("p", 0, level("a", "d=2 r=4", "media='{folder}/$Time$'")))
  q = period_at("q", 10)
  expect changes([live(p[0] + q), live(q), on_demand(p[1] + q)])
    == ["changed: period p, video a: media is b/$Time$, but a/$Time$ in m1"]
}

test "a forecast may not take back what was out before its Period went away" {
  (forecast, short) =
    (period_at("p", 0, level("a", "d=2 r=-1")), period_at("p", 0, level("a", "d=2 r=2")))
  q = period_at("q", 10)
  expect changes([live(forecast + q, window_at(20, 20)), live(q), live(short + q)])
    == ["changed: period p, video a: ending at 6s, but a segment at 8s was out in m1"]
}

fn one_level(segments: Str, kind: Str = "video") -> Text {
  live(period("<Representation id='a'>{segments}</Representation>", kind: kind))
}

test "a file's offset is compared as a time, and not as ticks" {
  files = [(1000, 1000), (100, 100), (1000, 100)].map(((offset, rate)) => {
    one_level("<SegmentBase presentationTimeOffset='{offset}' timescale='{rate}'/>")
  })

  expect changes([files[0], files[2]])
    == ["changed: period p, video a: presentationTimeOffset is 10s, but 1s in m1"]
  expect changes([files[0], files[1]]) == []
}

test "a level may not change its addresses, however they're made" {
  both = "media='$Number$-$Time$'"
  expect changes([
    live(period(level("a", "d=2 r=1", both))),
    live(period(level("a", "d=20 r=1", "{both} timescale='10'"))),
  ]) == ["changed: period p, video a: timescale is 10, but 1 in m1"]

  expect changes(
    ["x", "y"].map(file => one_level("<SegmentList><SegmentURL media='{file}'/></SegmentList>"))
  ) == ["changed: period p, video a: file is y, but x in m1"]
}

test "a level may not change its type" {
  expect changes(["video", "audio"].map(kind => live(period(level("a", "d=5 r=1"), kind: kind))))
    == ["changed: period p, audio a: type is audio, but video in m1"]
}

type Addressing = number | time | number_and_time | list_of_one | base
type OneOrTwo = Int where 1 <= it <= 2

// A level whose segments play at the same times, whatever its rate and its offset in seconds.
data Offer { is_audio: Bool, name: OneOrTwo, rate: OneOrTwo, offset: OneOrTwo }

fn Offer.xml(self, addressing: Addressing) -> Text {
  clock = "timescale='{@rate}' presentationTimeOffset='{@offset * @rate}'"
  timeline = "<SegmentTimeline><S t='{@offset * @rate}' d='{5 * @rate}' r='1'/></SegmentTimeline>"
  segments = match addressing {
    :number => "<SegmentTemplate {clock} media='{@name}/$Number$'>{timeline}</SegmentTemplate>"
    :time => "<SegmentTemplate {clock} media='{@name}/$Time$'>{timeline}</SegmentTemplate>"
    :number_and_time =>
      "<SegmentTemplate {clock} media='{@name}/$Number$-$Time$'>{timeline}</SegmentTemplate>"
    :list_of_one => "<SegmentList {clock}><SegmentURL media='{@name}'/></SegmentList>"
    :base => "<SegmentBase {clock}/>"
  }

  one_level(segments, if @is_audio { "audio" } else { "video" })
}

// The files that a player fetches, and how far into one it starts.
fn Offer.fetches(self, addressing: Addressing) -> Text {
  match addressing {
    :number => "{@name}"
    :time | :number_and_time => "{@name}/{@offset * @rate}, {@name}/{(@offset + 5) * @rate}"
    :list_of_one => "{@name} from {@offset}s"
    :base => "from {@offset}s"
  }
}

test "a level has changed just when a player would get something else from it" (
  addressing: Addressing,
  before: Offer,
  after: Offer,
) {
  is_same =
    before.is_audio == after.is_audio and before.fetches(addressing) == after.fetches(addressing)
  expect changes([before.xml(addressing), after.xml(addressing)]).is_empty() == is_same
}

fn steady_list(count: Int) -> Text {
  urls = List.filled_by(count, index => "<SegmentURL media='{index}'/>").join("")
  "<Representation id='a'><SegmentList duration='2'>{urls}</SegmentList></Representation>"
}

test "a SegmentList that fills its Period may not lose its last segments" {
  expect changes([3, 1].map(count => live(period(steady_list(count), "id='p' duration='PT6S'"))))
    == ["missing: period p, video a: segments 2 to 3: starting at 2s in m1, and now gone"]
}

test "a list is missing segments just when it has fewer inside its Period than it had" {
  (before, after) = (each(1..=4), each(1..=4))
  length = each(1..=9)
  found = changes([before, after].map(count => {
    live(period(steady_list(count), "id='p' duration='PT{length}S'"))
  }))

  expect found.any(line => line.starts_with("missing")) == (after < before and 2 * after < length)
}

test "a forecast may not take back the segments that were out when it was published" {
  steady = steady_level("a", "duration='2'")
  expect changes([
    live(period_at("p", 0, steady), window_at(100, 300)),
    live(period_at("p", 0, steady) + period_at("q", 10, steady), window_at(102, 300)),
  ]) == ["changed: period p: ending at 10s, before segments that m1 listed"]

  expect changes(["-1", "3"].map(r => live(period(level("a", "d=2 r={r}")), window_at(100, 300))))
    == ["changed: period p, video a: ending at 8s, but a segment at 98s was out in m1"]
}

type Ending = next_period | duration | presentation | end_number | timeline

// A level of 2s segments that `ending` stops at this second.
fn ended_at(end: Int, ending: Ending) -> Text {
  (steady, count) = (steady_level("a", "duration='2'"), end.ceil_div(2))
  match ending {
    :next_period => live(period(steady) + period_at("q", end))
    :duration => live(period(steady, "id='p' duration='PT{end}S'"))
    :presentation => live(period(steady), "mediaPresentationDuration='PT{end}S'")
    :end_number => live(period(steady_level("a", "duration='2' endNumber='{count}'")))
    :timeline => live(period(level("a", "d=2 r={count - 1}")))
  }
}

type Second = Int where 1 <= it <= 9

test "however a forecast ends, that's reported just when a player could have had a later segment" (
  edge: Second,
  end: Second,
  ending: Ending,
) {
  forecast = live(period(steady_level("a", "duration='2'")), window_at(edge, 30))
  is_taken_back = [0, 2, 4, 6].any(start => start + 2 <= edge and start >= end)
  expect changes([forecast, ended_at(end, ending)]).size == if is_taken_back { 1 } else { 0 }
}

test "a Period may not be cut short as it leaves the front" {
  first = period(level("a", "d=2 r=4"), "id='p' duration='PT10S'")
  expect changes([live(first), live(period_at("q", 9))])
    == ["changed: period p: ending at 9s, but at 10s in m1"]
}

test "whether a Period is cut short doesn't depend on whether it's still listed" (
  duration: Second?,
  is_steady: Bool,
  edge: Second,
  next: Second,
) {
  first = period(
    if is_steady { steady_level("a", "duration='2'") } else { level("a", "d=2 r=1") },
    "id='p' {duration.map(seconds => "duration='PT{seconds}S'") else ""}",
  )

  before = live(first, window_at(edge, 30))
  expect changes([before, live(period_at("q", next))]).is_empty()
    == changes([before, live(first + period_at("q", next))]).is_empty()
}

test "all of a forecast is out once the edge has passed its Period, and a static one has no edge" {
  documents = ["", "endNumber='2'"].map(last => {
    live(
      period(steady_level("a", "duration='2' {last}"), "id='p' duration='PT6S'"),
      window_at(20, 30),
    )
  })

  expect changes(documents)
    == ["changed: period p, video a: ending at 4s, but a segment at 4s was out in m1"]
  expect changes(documents.map(each => samples.as_static(each))) == []
}
