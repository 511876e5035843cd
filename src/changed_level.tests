// Compares the audit with a model that looks back through every manifest for a level or a segment.
import ./audit { Audit }
import ./mpd
import ./samples { level, live, period }

type Few = Int where 0 <= it <= 3
type Letter = x | y

// Level 0 has a SegmentList of `files` from the number `first`, and level 1 has a template.
data Drawn { codecs: Letter, base: Letter, folder: Letter, first: Few, files: List<Letter> }
  where files.size <= 3

// Two Periods, each with two levels, any of which may be absent.
data Capture { periods: [[Drawn?; 2]?; 2] }

fn Drawn.xml(self, id: Int) -> Text {
  segments = if id == 1 {
    timeline = "<SegmentTimeline><S d='1'/></SegmentTimeline>"
    "<SegmentTemplate media='{@folder.name}/$Number$'>{timeline}</SegmentTemplate>"
  } else {
    timeline = "<SegmentTimeline><S t='{@first}' d='1' r='-1'/></SegmentTimeline>"
    urls = @files.map(file => "<SegmentURL media='{file.name}'/>").join("")
    "<SegmentList startNumber='{@first}'>{timeline}{urls}</SegmentList>"
  }

  "<Representation id='{id}' codecs='{@codecs.name}'><BaseURL>{@base.name}/</BaseURL>{segments}"
    + "</Representation>"
}

fn Capture.xml(self) -> Text {
  var periods = ""
  for index, listed in @periods {
    offered = listed else continue
    var levels = ""
    for id, drawn in offered { levels += drawn?.xml(id) else "" }
    periods += period(levels, "id='{index}' start='PT{10 * index}S'")
  }

  live(periods)
}

// What the last of a level's listings changes. There's one for each manifest that has been read.
fn changes_in(listings: [Drawn?], id: Int) -> List<Text> {
  now = listings[listings.size - 1] else return []
  var earlier = List<(Text, Drawn)>(), details = List<Text>()
  for index, listing in listings[..listings.size - 1] {
    if listing is some(drawn) { earlier.push(("m{index}", drawn)) }
  }

  (name, was) = earlier.last() else return []
  if was.codecs != now.codecs {
    details.push("codecs is {now.codecs.name}, but {was.codecs.name} in {name}")
  }

  if id == 1 {
    if was.folder == now.folder { return details }
    details.push("media is {now.folder.name}/$Number$, but {was.folder.name}/$Number$ in {name}")
    return details
  }

  for offset, file in now.files {
    number = now.first + offset
    (source, latest) =
      earlier.last_where(((_, each)) => each.file(number) is not none) else continue
    if latest.file(number) is some(promised) and promised != file {
      details.push("segment {number} is {file.name}, but {promised.name} in {source}")
      break
    }
  }

  details
}

fn Drawn.file(self, number: Int) -> Letter? { @files.get(number - @first) }

test "each address and term is compared with the latest manifest that listed it" (
  drawn: List<Capture>,
) {
  captures = drawn.first_items(10).filter(each => each.periods.any(listed => listed is not none))
  var audit = Audit()
  for count, capture in captures {
    findings = audit.add("m{count}", mpd.read(capture.xml())).filter(found => {
      found.kind is :changed and found.detail.cut(' ').0 is "codecs" | "media" | "segment"
    })

    for index in 0..2 {
      for id in 0..2 {
        listings = captures[..=count].map(each => (try each.periods[index])[id])
        own = findings.filter(found => found.subject == "period {index}, video {id}")
        expect own.map(found => found.detail) == changes_in(listings, id)
      }
    }
  }
}
