import ./audit_runs { report }
import ./samples {
  adaptation_set, as_static, by_time, level, live, period_of_sets, steady_level, window_at,
}

const six_behind = "suggestedPresentationDelay='PT6S'"

// A manifest with a 30s window, published at the second `edge`.
fn live_at(edge: Int, periods: Str, attributes: Str = six_behind) -> Text {
  live(periods, "{window_at(edge, 30)} {attributes}")
}

fn p(sets: Str) -> Text { period_of_sets(sets, "id='p' start='PT0S'") }
fn q(sets: Str) -> Text { period_of_sets(sets, "id='q' start='PT60S'") }

// A set whose levels have two-second segments between these times in their Period.
fn filled(kind: Str, ids: Str, from: Int, to: Int) -> Text {
  entries = if from < to { "t={from} d=2 r={(to - from) / 2 - 1}" } else { "" }
  adaptation_set(kind, ids.words().map(id => level(id, entries, by_time)).join(""))
}

fn video(from: Int, to: Int) -> Text { filled("video", "v", from, to) }
fn audio(from: Int, to: Int) -> Text { filled("audio", "en", from, to) }

test "a frozen encoder is one stall of each kind, with a note where it ends" {
  documents = [(40, 40), (46, 40), (48, 40), (60, 40), (62, 62)].map(((edge, end)) => {
    live_at(edge, p(audio(edge - 30, end) + filled("video", "hi lo", edge - 30, end)))
  })

  expect report(documents) == [
    "m3: stall: period p, video: a player 6s behind is at 42s, but media ends at 40s in hi, lo",
    "m3: stall: period p, audio: a player 6s behind is at 42s, but media ends at 40s in en",
    "m5: note: period p, video: the stall since m3 is over, at worst 14s short",
    "m5: note: period p, audio: the stall since m3 is over, at worst 14s short",
  ]
}

test "a window that collapses is a stall, and its segments aren't missing" {
  expect report([
    live_at(40, p(video(10, 40))),
    live_at(42, p(video(40, 42))),
    live_at(46, p(video(40, 46))),
  ])
    == [
      "m2: stall: period p, video: a player 6s behind is at 36s, but media starts at 40s in v",
      "m3: note: period p, video: the stall since m2 is over, at worst 4s short",
    ]
}

test "a stall lasts across Periods, and its note follows the other findings" {
  expect report([
    live_at(50, p(video(20, 50))),
    live_at(58, p(video(28, 50))),
    live_at(64, p(video(34, 50)) + q(video(0, 0))),
    live_at(66, p(video(36, 50)) + q(video(0, 6))),
  ])
    == [
      "m2: stall: period p, video: a player 6s behind is at 52s, but media ends at 50s in v",
      "m4: gap: period p, video v: nothing for 10s, from 50s to 60s",
      "m4: note: period p, video: the stall since m2 is over, at worst 8s short",
    ]
}

test "audio stalls by itself, and may stall again" {
  documents = [(20, 8), (22, 14), (24, 18), (26, 18), (28, 28)].map(((edge, end)) => {
    live_at(edge, p(video(0, edge) + audio(0, end)))
  })

  expect report(documents) == [
    "m1: stall: period p, audio: a player 6s behind is at 14s, but media ends at 8s in en",
    "m3: note: period p, audio: the stall since m1 is over, at worst 6s short",
    "m4: stall: period p, audio: a player 6s behind is at 20s, but media ends at 18s in en",
    "m5: note: period p, audio: the stall since m4 is over, at worst 2s short",
  ]
}

test "a player that hasn't begun, or has finished, isn't judged" {
  steady = adaptation_set("audio", steady_level("en", "duration='2'"))
  closing = "{six_behind} mediaPresentationDuration='PT20S'"
  expect report([
    live_at(4, p(video(0, 4) + steady)),
    live_at(20, p(video(0, 20) + steady)),
    live_at(each(26, 28), p(video(0, 20) + steady), closing),
  ]) == []
}

test "a player is judged in a Period that's no longer listed" {
  later = live_at(62, q(video(0, 2)))
  expect report([later]) == []
  expect report([live_at(60, p(video(30, 60))), later])
    == ["m2: stall: period q, video: a player 6s behind is at 56s, but media starts at 60s in v"]
}

test "a manifest that's static, has no delay or isn't the newest neither begins nor ends a stall" {
  (short, full) = (p(video(0, 10)), p(video(0, 20)))
  for (first, second, lines) in [(full, short, 0), (short, full, 1)] {
    unjudged: List<List<Text>> = [
      [as_static(live_at(22, second)), live_at(21, second)],
      [live_at(22, second, ""), live_at(22, second)],
      [live_at(20, second), live_at(18, second), live_at(19, second)],
    ]

    for rest in unjudged {
      expect report([live_at(20, first)] + rest).count(line => line.contains("stall")) == lines
    }
  }
}

test "media is remembered from a manifest that isn't judged" {
  expect report([live_at(10, p(video(0, 10)), ""), live_at(40, p(video(0, 0)))])
    == ["m2: stall: period p, video: a player 6s behind is at 34s, but media ends at 10s in v"]
}

test "the first dynamic manifest with a delay but not both dates is unchecked" {
  date = each("availabilityStartTime", "publishTime")
  documents = [10, 12].map(from => {
    live(p(video(from, from + 30)), "{date}='2027-01-07T12:00:00Z' {six_behind}")
  })

  unchecked = "unchecked: presentation: stalls need publishTime and availabilityStartTime"
  expect report(documents) == ["m1: {unchecked}"]

  undelayed = documents[0].replace(six_behind, "")
  expect report([undelayed, as_static(documents[1])]) == []
  expect report([undelayed, documents[1]]) == ["m2: {unchecked}"]
  expect report([undelayed], delay: Fraction(0)) == ["m1: {unchecked}"]
}

fn healthy(edge: Int) -> Text { live_at(edge, p(video(edge - 30, edge))) }

test "a player may have stalled while a manifest was repeated" {
  expect report([40, 40, 62, 84].map(edge => healthy(edge)))
    == ["m3: note: period p, video: may have stalled at 40s, while m1 was repeated"]
}

test "a repeat is harmless if the next player hasn't passed its media" {
  expect report([40, 40, 46, 62].map(edge => healthy(edge))) == []
}

test "a repeat is only noted for a kind that's starved on neither side of it" {
  frozen = live_at(40, p(audio(10, 40) + video(10, 38)))
  expect report([frozen, frozen, live_at(50, p(audio(20, 40) + video(20, 50)))]) == [
    "m3: note: period p, video: may have stalled at 38s, while m1 was repeated",
    "m3: stall: period p, audio: a player 6s behind is at 44s, but media ends at 40s in en",
  ]

  stalled = live_at(40, p(video(10, 30)))
  expect report([stalled, stalled, healthy(50)])[1..]
    == ["m3: note: period p, video: the stall since m1 is over, at worst 4s short"]
}
