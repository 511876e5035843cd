import ./mpd
import ./samples { adaptation_set, by_number, level, live, period, period_of_sets, steady_level }

// Describes the starved levels of the last manifest. Each is given by its Periods.
fn starved(manifests: [Text], position: Int, edge: Int = 100) -> List<Text> {
  var supplies = Supplies(), periods = List<Supply>()
  for each in manifests { periods = supplies.add(mpd.read(live(each))) }

  Track.all.filter_map(track => {
    found = try find(periods, track, Fraction(edge), Fraction(position))
    "{found.subject} {found.levels.join(" ")} {found.cause.verb} at {found.time}"
  })
}

fn first(entries: Str) -> Text { period(level("a", entries)) }
fn second(entries: Str) -> Text { period(level("a", entries), "id='q' start='PT20S'") }

test "a level is starved outside its media, but not at its ends or in a hole" {
  manifests = [first("t=10 d=2, t=16 d=2")]
  expect starved(manifests, 9) == ["period p, video a starts at 10s"]
  expect starved(manifests, each(10..=18)) == []
  expect starved(manifests, 19) == ["period p, video a ends at 18s"]
}

test "a timeline that steps back reaches from its lowest time to its highest" {
  expect starved([first("t=16 d=2, t=10 d=2")], each(10, 18)) == []
}

test "the late levels are named with their earliest end, or else the gone with their latest start" {
  manifests = [period(level("c", "t=4 d=4") + level("b", "t=10 d=2") + level("a", "t=2 d=4"))]
  expect starved(manifests, 9) == ["period p, video c a ends at 6s"]
  expect starved(manifests, 3) == ["period p, video c b starts at 10s"]
}

test "only video and audio count" {
  sets = ["text", "audio", "image"].map(kind => adaptation_set(kind, level(kind, "d=2")))
  subtitled = period_of_sets(sets[0], "id='q' start='PT20S'")
  expect starved([period_of_sets(sets.join("")) + subtitled], 21)
    == ["period p, audio audio ends at 2s"]
}

test "media only counts inside its Period" {
  template = "{by_number} presentationTimeOffset='4'"
  bounds = "id='p' start='PT10S' duration='PT10S'"
  overhanging = [period(level("a", "d=30", template), bounds)]
  expect starved(overhanging, 9) == ["period p, video a starts at 10s"]
  expect starved(overhanging, 21) == ["period p, video a ends at 20s"]
  expect starved([period(level("a", "d=4, t=14 d=2", template), bounds)], 15)
    == ["period p, video a ends at 10s"]
}

test "a forecast or a whole file lasts to its Period's end, or forever" {
  lasting =
    each(steady_level("a", "duration='3'"), level("a", "d=3 r=-1"), "<Representation id='a'/>")
  expect starved([period(lasting)], Int.max_value()) == []

  closed = [period(lasting, "id='p' duration='PT10S'")]
  expect starved(closed, 10) == []
  expect starved(closed, 11) == ["period p, video a ends at 10s"]
}

test "a later Period takes over once the edge has reached it and it has had media" {
  (announced, begun) = (first("d=10") + second(""), first("d=10") + second("d=2"))
  expect starved([announced], 15) == ["period p, video a ends at 10s"]
  expect starved([begun], 15, edge: 19) == ["period p, video a ends at 10s"]
  expect starved([begun], 15, edge: 20) == []
  expect starved([begun, announced], 23) == ["period q, video a ends at 22s"]
}

test "an empty level ends where it last did, or else at its Period's start" {
  expect starved([second("")], 21) == ["period q, video a ends at 20s"]
  expect starved([first("d=8"), first("d=6"), first(""), first("")], 7)
    == ["period p, video a ends at 6s"]
  expect starved([first("d=30"), first("") + second("")], 21) == ["period p, video a ends at 20s"]
}

test "media has gone if the first Period with any starts too late" {
  expect starved([first("") + second("d=2")], 19) == ["period q, video a starts at 20s"]
  expect starved([first("d=20") + second("t=2 d=2")], 21) == []
}
