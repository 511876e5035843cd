import ./mpd

fn levels(period: Str) -> List<Level> {
  mpd.read(
    "<MPD><BaseURL>https://cdn.example/</BaseURL><Period start='PT10S' duration='PT5S'>{period}</Period></MPD>"
  ).periods[0].levels
}

// The level's first address, and then each run's times.
fn outline(level: Level) -> Text {
  first = if level.addresses is :whole_file(file) {
    file
  } else {
    level.address_of(level.runs[0].segment_at(level.runs[0].start) else panic("a run has a start"))
  }

  times = level.runs.map(run => " {level.clock.time_of(run.start)}-{level.clock.time_of(run.end)}")
  "{level.kind} {first.against(level.base)}{times.join("")}"
}

test "each attribute of a template comes from the innermost element that has it" {
  found = levels("""
    <SegmentTemplate timescale='10' startNumber='5' initialization='$RepresentationID$.init'/>
    <AdaptationSet mimeType='video/mp4'>
      <BaseURL>video/</BaseURL>
      <SegmentTemplate media='$RepresentationID$/$Number$' presentationTimeOffset='100'>
        <SegmentTimeline><S t='100' d='20' r='1'/><S d='10'/></SegmentTimeline>
      </SegmentTemplate>
      <Representation id='a'/>
      <Representation id='b'><SegmentTemplate timescale='20' startNumber='9'/></Representation>
      <Representation id='c' bandwidth='8'>
        <BaseURL>../other/</BaseURL>
        <SegmentTemplate media='$Bandwidth$/$Time$' duration='30'/>
      </Representation>
    </AdaptationSet>
    """)

  expect found.map(outline) == [
    "video https://cdn.example/video/a/5 10s-14s 14s-15s",
    "video https://cdn.example/video/b/9 10s-12s 12s-12.5s",
    "video https://cdn.example/other/8/100 10s-16s",
  ]
  expect found[1].initialization == Resource { address: "b.init" }
}

test "a level with no list of segments is one file" {
  found = levels("""
    <SegmentTemplate media='$RepresentationID$.vtt'/>
    <AdaptationSet contentType='text' mimeType='application/mp4'>
      <Representation id='en'/>
      <Representation id='fr'><BaseURL>fr.mp4</BaseURL><SegmentBase/></Representation>
    </AdaptationSet>
    """)

  expect found.map(outline)
    == ["text https://cdn.example/en.vtt", "text https://cdn.example/fr.mp4"]
}

test "an id that two sets use is told apart, and one that a set repeats is refused" {
  set = "<AdaptationSet><Representation id='1'/></AdaptationSet>"
  expect levels(set + set).map(level => level.id) == ["1", "1 (set media #2)"]
  expect levels(
    "<AdaptationSet>{"<Representation id='1'/>".repeat(2)}</AdaptationSet>"
  ) fails Invalid { line: 1, message: "two Representations have the id 1" }
}

test "a template that would give wrong times is refused" {
  (template, entries, message) = each(
    ("", "", "SegmentTemplate has no media"),
    ("media='$Index$'", "", "$Index$ can't be filled in"),
    ("timescale='0'", "", `SegmentTemplate@timescale is "0", which isn't from 1 to 4294967295`),
    ("media='a'", "<S/>", "S has no d"),
    ("media='a'", "<S d='0'/>", `S@d is "0", which isn't a positive number of ticks`),
    ("media='a'", "<S t='-1'/>", `S@t is "-1", which isn't a whole number that fits in 64 bits`),
    ("media='a'", "<S d='1' r='x'/>", `S@r is "x", which isn't an integer that fits in 64 bits`),
    ("media='a'", "<S d='8' k='4'/>", "S@k and S@p aren't supported"),
    ("media='a'", "<S d='1' r='-1'/><S d='1'/>", "an S that follows a negative r needs a t"),
  )

  expect levels("""
    <SegmentTemplate {template}><SegmentTimeline>{entries}</SegmentTimeline></SegmentTemplate>
    <AdaptationSet><Representation id='a'/></AdaptationSet>
    """) fails Invalid { line: 1, message }
}

test "a SegmentList has a segment for each address" {
  found = levels("""
    <AdaptationSet contentType='audio'>
      <SegmentList duration='2' startNumber='7'><Initialization range='0-9'/></SegmentList>
      <Representation id='a'>
        <BaseURL>a.mp4</BaseURL>
        <SegmentList><SegmentURL mediaRange='10-19'/><SegmentURL mediaRange='20-29'/></SegmentList>
      </Representation>
      <Representation id='b'><SegmentList>
        <SegmentTimeline><S d='1'/><S d='3' r='5'/></SegmentTimeline>
        <SegmentURL media='b1'/><SegmentURL media='b2'/>
      </SegmentList></Representation>
      <Representation id='empty'/>
    </AdaptationSet>
    """)

  expect found[..2].map(outline) == [
    "audio https://cdn.example/a.mp4, bytes 10-19 10s-14s",
    "audio https://cdn.example/b1 10s-11s 11s-14s",
  ]
  expect found[0].initialization == Resource { address: "", range: "0-9" }
  expect not found[2].has_media()
}

fn only_level(segments: Str) -> Level {
  levels("<AdaptationSet><Representation id='a'>{segments}</Representation></AdaptationSet>")[0]
}

test "endNumber cuts short a template or a list" {
  segments = each(
    "<SegmentTemplate media='$Number$' duration='1' startNumber='7' endNumber='8'/>",
    "<SegmentList duration='1' endNumber='2'>{"<SegmentURL media='7'/>".repeat(3)}</SegmentList>",
  )

  expect outline(only_level(segments)) == "media https://cdn.example/7 10s-12s"
}

test "a SegmentList is refused if its segments' times or numbers are unclear" {
  url = "<SegmentURL media='x'/>"
  expect outline(only_level("<SegmentList>{url}</SegmentList>")) == "media https://cdn.example/x"
  expect only_level("<SegmentList>{url}{url}</SegmentList>") fails Invalid {
    line: 1,
    message: "SegmentList has no duration or SegmentTimeline",
  }

  numbered = "<SegmentTimeline><S n='5' d='1'/></SegmentTimeline>"
  expect only_level("<SegmentList>{numbered}{url}</SegmentList>") fails Invalid {
    line: 1,
    message: "S@n isn't supported in a SegmentList",
  }
}

test "a level with no id is refused, since it couldn't be followed" {
  expect levels("<AdaptationSet><Representation/></AdaptationSet>") fails Invalid {
    line: 1,
    message: "Representation has no id",
  }
}

test "an inner Initialization element overrides an outer template" {
  found = levels("""
    <SegmentTemplate media='$Number$' duration='1' initialization='outer'/>
    <AdaptationSet><Representation id='a'>
      <SegmentTemplate><Initialization sourceURL='inner'/></SegmentTemplate>
    </Representation></AdaptationSet>
    """)

  expect found[0].initialization == Resource { address: "inner" }
}

test "the innermost initialization counts, whichever way each is written" {
  var templates = List<Text>(), expected: Resource? = none
  for name in ["period", "set", "level"] {
    (attribute, child) =
      each(("", ""), ("initialization='{name}'", ""), ("", "<Initialization sourceURL='{name}'/>"))
    templates.push("<SegmentTemplate media='m' {attribute}>{child}</SegmentTemplate>")
    if attribute != "" or child != "" { expected = Resource { address: name } }
  }

  level = "<Representation id='a'>{templates[2]}</Representation>"
  found = levels("{templates[0]}<AdaptationSet>{templates[1]}{level}</AdaptationSet>")
  expect found[0].initialization == expected
}

test "a template with no timeline is one file, unless it's live and numbers its segments" {
  (kind, media) = (each("static", "dynamic"), each("1", "$Number$"))
  set = "<AdaptationSet><SegmentTemplate media='{media}'/><Representation id='a'/></AdaptationSet>"
  manifest = mpd.read("<MPD type='{kind}'><Period>{set}</Period></MPD>")
  expect manifest.periods[0].has_media_in_any_level() == (kind == "static" or media == "1")
}
