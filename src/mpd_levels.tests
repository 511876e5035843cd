import ./mpd

fn levels(period: Str) -> List<Level> {
  mpd.read(
    "<MPD><BaseURL>https://cdn.example/</BaseURL><Period start='PT10S' duration='PT5S'>{period}</Period></MPD>"
  ).periods[0].levels
}

// The level's first address, and then each run's times.
fn outline(level: Level) -> Text {
  first = match level.addresses {
    :template(media) => media.fill(level.runs[0].number, level.runs[0].start)
    :whole_file(file) => file
  }

  times = level.runs.map(run => " {level.clock.time_of(run.start)}-{level.clock.time_of(run.end)}")
  "{level.kind} {address.resolve(level.base, first)}{times.join("")}"
}

test "each attribute of a template comes from the innermost element that has it" {
  found = levels("""
    <SegmentTemplate timescale='10' startNumber='5' initialization='$RepresentationID$.init'/>
    <AdaptationSet mimeType='video/mp4'>
      <BaseURL>video/</BaseURL>
      <SegmentTemplate media='$RepresentationID$/$Number$' presentationTimeOffset='100'>
        <SegmentTimeline><S t='100' d='20' r='1'/><S d='10'/></SegmentTimeline>
      </SegmentTemplate>
      <Representation id='a'/>
      <Representation id='b'><SegmentTemplate timescale='20' startNumber='9'/></Representation>
      <Representation id='c' bandwidth='8'>
        <BaseURL>../other/</BaseURL>
        <SegmentTemplate media='$Bandwidth$/$Time$' duration='30'/>
      </Representation>
    </AdaptationSet>
    """)

  expect found.map(outline) == [
    "video https://cdn.example/video/a/5 10s-14s 14s-15s",
    "video https://cdn.example/video/b/9 10s-12s 12s-12.5s",
    "video https://cdn.example/other/8/100 10s-16s",
  ]
  expect found[1].initialization == "b.init"
}

test "a level with no list of segments is one file" {
  found = levels("""
    <SegmentTemplate media='$RepresentationID$.vtt'/>
    <AdaptationSet contentType='text' mimeType='application/mp4'>
      <Representation id='en'/>
      <Representation id='fr'><BaseURL>fr.mp4</BaseURL><SegmentBase/></Representation>
    </AdaptationSet>
    """)

  expect found.map(outline)
    == ["text https://cdn.example/en.vtt", "text https://cdn.example/fr.mp4"]
}

test "an id that two sets use is told apart, and one that a set repeats is refused" {
  set = "<AdaptationSet><Representation id='1'/></AdaptationSet>"
  expect levels(set + set).map(level => level.id) == ["1", "1 (set #2)"]
  expect levels(
    "<AdaptationSet>{"<Representation id='1'/>".repeat(2)}</AdaptationSet>"
  ) fails Invalid { line: 1, message: "two Representations have the id 1" }
}

test "a template that would give wrong times is refused" {
  (template, entries, message) = each(
    ("", "", "SegmentTemplate has no media"),
    ("media='$Index$'", "", "$Index$ can't be filled in"),
    ("timescale='0'", "", `SegmentTemplate@timescale is "0", which isn't from 1 to 4294967295`),
    ("media='a'", "<S/>", "S has no d"),
    ("media='a'", "<S d='0'/>", `S@d is "0", which isn't a positive number of ticks`),
    ("media='a'", "<S t='-1'/>", `S@t is "-1", which isn't a whole number that fits in 64 bits`),
    ("media='a'", "<S d='1' r='x'/>", `S@r is "x", which isn't an integer that fits in 64 bits`),
    ("media='a'", "<S d='8' k='4'/>", "S@k and S@p aren't supported"),
    ("media='a'", "<S d='1' r='-1'/><S d='1'/>", "an S that follows a negative r needs a t"),
  )

  expect levels("""
    <SegmentTemplate {template}><SegmentTimeline>{entries}</SegmentTimeline></SegmentTemplate>
    <AdaptationSet><Representation id='a'/></AdaptationSet>
    """) fails Invalid { line: 1, message }
}
