// These tests run the real main, and the real Go library, on a simulated machine.
import server/scenarios { CommandResult, run_command, write_file }
import ./samples {
  adaptation_set, as_static, by_number, by_time, level, live, period, period_of_sets, window_at,
}

fn window(entries: Str) -> Text { live(period(level("a", entries))) }

// Runs a test's commands on a machine that has a folder of two manifests.
fn with_captures(scene: fn()) {
  files: List<(Text, Text)> = [
    ("live/9.mpd", window("d=2")),
    ("live/10.mpd", window("d=2 r=1")),
    ("live/1.m4s", "media"),
    ("empty/notes.txt", ""),
  ]

  scenarios.run(
    main,
    autostart: false,
    files: files.map(((name, text)) => (name[..], text[..])),
    scene,
  )
}

test "audit exits with 0 if all is well, 1 for a problem and 2 if it missed a manifest"
    with scenarios {
  with_captures(() => {
    expect run_command("audit live") == CommandResult { stdout: "0 problems in 2 manifests\n" }

    write_file("live/11.mpd", window("d=2 r=1, t=5 d=2"))
    gap = "11.mpd: gap: period p, video a: nothing for 1s, from 4s to 5s\n"
    expect run_command("audit live")
      == CommandResult { exit_code: 1, stdout: "{gap}1 problem in 3 manifests\n" }

    write_file("live/12.mpd", "")
    expect run_command("audit live") == CommandResult {
      exit_code: 2,
      stdout: "{gap}1 problem in 3 manifests, and 1 more that couldn't be read\n",
      stderr: "continuity: 12.mpd:1: bad XML: there is no root element\n",
    }
  })
}

test "at reads a folder in order, and files as they're given" with scenarios {
  with_captures(() => {
    expect run_command("at 1 live")
      == CommandResult { stdout: "period p, video a\n  0s to 2s: a/1 (in 9.mpd to 10.mpd)\n" }
    expect run_command("at 1 live/10.mpd live/9.mpd").stdout.contains("live/10.mpd to live/9.mpd")
  })
}

test "at exits with 1 if a level has no segment, and 2 for a bad moment" with scenarios {
  with_captures(() => {
    expect run_command("at 4 live").exit_code == 1
    result = run_command("at noon live")
    expect result.exit_code == 2 and result.stderr.contains("the moment isn't")
  })
}

test "what can't be read is named, and the rest is still used" with scenarios {
  with_captures(() => {
    write_file("live/5.mpd", "<MPD>\n<Per")
    expect run_command("at 3 gone empty live") == CommandResult {
      exit_code: 2,
      stdout: "period p, video a\n  2s to 4s: a/2 (in live/10.mpd)\n",
      stderr: "continuity: gone: no such file or folder\n"
        + "continuity: empty: it has no .mpd or .xml files\n"
        + "continuity: live/5.mpd:2: bad XML: unexpected EOF\n",
    }
  })
}

test "a manifest can't add lines to the report" with scenarios {
  with_captures(() => {
    write_file("odd.mpd", live(period(level("a&#10;b", "d=2"))))
    expect run_command("at 1 odd.mpd").stdout.lines().size == 2
  })
}

test "one capture that can't be read spoils a clean audit, wherever it is" with scenarios {
  name = each("1.mpd", "9a.mpd", "11.mpd")
  (suffix, contents) = each(("", "<html/>"), ("", window("d=0")), ("/inside", window("d=2")))
  with_captures(() => {
    write_file("live/{name}{suffix}", contents)
    result = run_command("audit live")
    expect result.exit_code == 2 and result.stderr.contains(name)
    expect result.stdout == "0 problems in 2 manifests, and 1 more that couldn't be read\n"
  })
}

test "a bad command line exits with 2" with scenarios {
  line = each("", "audit", "at 1", "check live", "audit live --delay", "at --delay 6 1 live")
  with_captures(() => {
    result = run_command(line)
    expect result.exit_code == 2 and result.stdout == ""
  })
}

// A set whose only level has the id 1.
fn track(attributes: Str, entries: Str) -> Text {
  "<AdaptationSet {attributes}>{level("1", entries)}</AdaptationSet>"
}

fn tracks(sets: [Text]) -> Text { live(period_of_sets(sets.join(""))) }

test "sets that reuse a Representation id aren't mistaken for each other" with scenarios {
  (en, fr) = ("contentType='audio' lang='en'", "contentType='audio' lang='fr'")
  with_captures(() => {
    write_file("1.mpd", tracks([track(en, "d=2 r=1"), track(fr, "d=3 r=1")]))
    write_file("2.mpd", tracks([track(fr, "d=3 r=1"), track(en, "d=2 r=1")]))
    expect run_command("audit 1.mpd 2.mpd").stdout == "0 problems in 2 manifests\n"

    write_file("2.mpd", tracks([track(fr, "d=2 r=1"), track(en, "d=3 r=1")]))
    expect run_command("audit 1.mpd 2.mpd").stdout.count("moved") == 2
  })
}

const labels = [
  "contentType='video'",
  "contentType='audio' lang='en'",
  "contentType='text' lang='en'",
  "contentType='audio' id='8'",
  "contentType='audio' id='9'",
]

type Label = Int where 0 <= it < 5

// Each manifest has the set that's `kept`, and any others, in any order. Every set has a segment of
// its own length, and the kept one's moves in the last manifest.
test "a level is followed wherever its set goes, and whichever sets come and go" (
  orders: [List<Label>; 3],
  kept: Label,
) with scenarios {
  with_captures(() => {
    for index, order in orders {
      var chosen = Set.of(order)
      chosen.add(kept)
      write_file("{index}.mpd", tracks(chosen.map(label => {
        track(labels[label], "t={if index == 2 and label == kept { 100 } else { 0 }} d={1 + label}")
      })))
    }

    lines =
      run_command("audit 0.mpd 1.mpd 2.mpd").stdout.lines().filter(line => line.contains("segment"))
    expect lines.size == 1 and lines[0].ends_with("starting at 100s, but at 0s in 1.mpd")
  })
}

test "a level whose id is its own is followed into a set with another label" with scenarios {
  with_captures(() => {
    write_file("1.mpd", tracks([track("id='8'", "d=2")]))
    write_file("2.mpd", tracks([track("id='9'", "t=1 d=2")]))
    expect run_command("audit 1.mpd 2.mpd").stdout.lines() == [
      "2.mpd: moved: period p, media 1: segment 1: starting at 1s, but at 0s in 1.mpd",
      "1 problem in 2 manifests",
    ]
  })
}

test "a patch spoils a clean audit" with scenarios {
  with_captures(() => {
    write_file("c/1.mpd", window("t=10 d=2 r=14"))
    write_file("c/2.mpp", "<Patch><replace sel='/MPD/Period/@start'>PT1S</replace></Patch>")
    expect run_command("audit c") == CommandResult {
      exit_code: 2,
      stdout: "0 problems in 1 manifest, and 1 more that couldn't be read\n",
      stderr: "continuity: 2.mpp: patches aren't applied\n",
    }
  })
}

test "either command refuses a patch by its own name, and uses the manifests around it"
    with scenarios {
  command = each("audit", "at 3")
  name = each("1.mpp", "9a.MPP", "main.mpp.1", "main.mpp?at=a.mp4", "9.mpp.xml", "11.mpd.mpp")
  with_captures(() => {
    clean = run_command("{command} live").stdout.trim_end()

    // It's refused even if it reads as a manifest.
    write_file("live/{name}", window("d=2 r=1"))
    result = run_command("{command} live")
    expect result.exit_code == 2 and result.stdout.starts_with(clean)
    expect result.stderr == "continuity: {name}: patches aren't applied\n"

    write_file("empty/{name}", window("d=2 r=1"))
    for operand in ["empty", "empty/{name}"] {
      beside = run_command("{command} {operand} live/10.mpd")
      expect beside.exit_code == 2
      expect beside.stderr == "continuity: empty/{name}: patches aren't applied\n"
    }
  })
}

test "hidden files, media and a folder's own name aren't taken for patches" with scenarios {
  with_captures(() => {
    for name in ["1.mpd", ".2.mpp", "live.mpp_1.m4s", "1.m4s?from=live.mpp"] {
      write_file("c.mpp/{name}", window("d=2"))
    }

    for operand in ["c.mpp", "c.mpp/1.mpd"] {
      expect run_command("audit {operand}")
        == CommandResult { stdout: "0 problems in 1 manifest\n" }
    }
  })
}

test "the manifest that ends a live stream invents no file for a level with no segments"
    with scenarios {
  bare = "<Representation id='s'><SegmentTemplate media='s$Number$.vtt'/></Representation>"
  sets = adaptation_set("video", level("v", "d=2 r=2")) + adaptation_set("text", bare)
  periods = period_of_sets(sets)
  with_captures(() => {
    write_file("c/1.mpd", live(periods, window_at(6, 30)))
    write_file("c/2.mpd", as_static(live(periods, "mediaPresentationDuration='PT6S'")))
    expect run_command("audit c") == CommandResult { stdout: "0 problems in 2 manifests\n" }
    expect run_command("at 1 c") == CommandResult {
      exit_code: 1,
      stdout: "period p, video v\n  0s to 2s: v/1 (in 1.mpd to 2.mpd)\n"
        + "period p, text s\n  no manifest lists a segment at that moment\n",
    }

    // By itself, it's a stream that was never live.
    expect run_command("at 1 c/2.mpd").stdout.contains("whole file: s1.vtt")
  })
}

// Whether a manifest is dynamic, and which of its two levels have a segment.
data Filling { is_live: Bool, is_filled: [Bool; 2] }

test "from the first dynamic manifest on, an empty timeline and none at all read the same" (
  manifests: [Filling; 3],
  is_by_time: Bool,
) with scenarios {
  media = if is_by_time { by_time } else { by_number }
  with_captures(() => {
    var results = List<(CommandResult, CommandResult)>()
    empty = "<SegmentTimeline></SegmentTimeline>"
    for written in [empty, ""] {
      for index, Filling { is_live, is_filled } in manifests {
        levels =
          List.filled_by(2, id => level("{id}", if is_filled[id] { "d=2" } else { "" }, media))
        document = live(period(levels.join(""))).replace(empty, written)
        write_file(
          "c/{index}.mpd",
          if is_live or index == 0 { document } else { as_static(document) },
        )
      }

      results.push((run_command("audit c"), run_command("at 1 c/0.mpd c/1.mpd c/2.mpd")))
    }

    expect results[0] == results[1]
  })
}

test "--delay takes the place of the manifest's delay, and one tick short is a stall"
    with scenarios {
  delay = each("PT4S", "4", "4.0s", "12/3")
  suggested = each("suggestedPresentationDelay='PT6S'", "")
  audio = level("en", "t=480000 d=96000 r=11, d=95999", "{by_time} timescale='48000'")
  sets = adaptation_set("video", level("v", "t=10 d=2 r=12", by_time))
    + adaptation_set("audio", audio)
    + adaptation_set("text", level("s", "t=10 d=2 r=4", by_time))
  with_captures(() => {
    write_file("c/1.mpd", live(period_of_sets(sets), "{window_at(40, 30)} {suggested}"))
    expect run_command("audit c") == CommandResult { stdout: "0 problems in 1 manifest\n" }
    expect run_command("audit --delay {delay} c") == CommandResult {
      exit_code: 1,
      stdout: "1.mpd: stall: period p, audio: a player 4s behind is at 36s, "
        + "but media ends at 1727999/48000s (~35.999979) in en\n1 problem in 1 manifest\n",
    }
  })
}

test "a delay that isn't seconds or a duration is a bad command line" with scenarios {
  option =
    each("--delay 2027-01-07T12:00:06Z", "--delay -1", "--delay 1/0", "--delay P1M", "--delay=")
  with_captures(() => {
    result = run_command("audit {option} live")
    expect result.exit_code == 2 and result.stdout == "" and result.stderr.contains("delay")
  })
}

// Two Periods, of which the first has two audio levels that end 2/375s early.
fn short_audio(repeats: Int) -> Text {
  periods = [
    ("id='p'", "t=26 d=2 r=1", "t=1247232 d=96256 r=1"),
    ("id='q' start='PT30S'", "d=2 r={repeats}", "d=96256 r={repeats}"),
  ].map(((attributes, video, audio)) => {
    languages = ["en", "es"].map(id => level(id, audio, "{by_time} timescale='48000'"))
    sets = adaptation_set("video", level("v", video, by_time))
      + adaptation_set("audio", languages.join(""))
    period_of_sets(sets, attributes)
  })

  live(periods.join(""))
}

test "what's tolerated is only counted, and doesn't affect the exit code" with scenarios {
  command = "audit --tolerance {each("0.01", "PT0.01S", "2/375", "tiny --tolerance 0.01s")} c"
  with_captures(() => {
    write_file("c/1.mpd", short_audio(0))
    write_file("c/2.mpd", short_audio(1))
    expect run_command("audit c").stdout.ends_with("\n2 problems in 2 manifests\n")
    expect run_command("audit --tolerance 0.005 c") == run_command("audit c")
    expect run_command(command)
      == CommandResult { stdout: "0 problems in 2 manifests (2 tolerated)\n" }

    write_file("c/2.mpd", "<html>503</html>")
    result = run_command(command)
    expect result.exit_code == 2 and result.stderr.contains("2.mpd")
    expect result.stdout
      == "0 problems in 1 manifest (2 tolerated), and 1 more that couldn't be read\n"
  })
}

test "--tolerance and --delay work together in either order" with scenarios {
  options = each("--tolerance 1 --delay 4", "--delay 4 --tolerance 1")
  with_captures(() => {
    write_file("c/1.mpd", live(period(level("a", "d=2, t=3 d=2")), window_at(10, 30)))
    expect run_command("audit {options} c") == CommandResult {
      exit_code: 1,
      stdout: "1.mpd: stall: period p, video: a player 4s behind is at 6s, "
        + "but media ends at 5s in a\n1 problem in 1 manifest (1 tolerated)\n",
    }
  })
}

test "a bad tolerance is named, and at takes none" with scenarios {
  line = each(
    "audit --tolerance tiny live",
    "audit --delay 6 --tolerance -1 live",
    "audit --tolerance 1/0 live",
    "audit --tolerance= live",
    "audit live --tolerance",
    "at --tolerance 1 1 live",
  )

  with_captures(() => {
    result = run_command(line)
    expect result.exit_code == 2 and result.stdout == ""
    expect result.stderr.lines()[0].contains("tolerance")
  })
}
