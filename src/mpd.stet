// Reads an MPD document into a Manifest.
import ./attributes { Invalid }
import ./fraction { Fraction }
import ./level_names { LevelNames }
import ./manifest { Manifest, Period }
import ./mpd_levels
import ./xml { Element, Xml }

// MPD, Period, AdaptationSet, Representation, SegmentTemplate, SegmentTimeline and S.
const element_depth = 7

// Reads one stream's manifests in order, since how each is read depends on those before it.
pub type Reader { names: LevelNames = LevelNames(), pub readonly has_been_live: Bool = false }

pub fn Reader.new() -> Reader { Reader {} }

pub fn Reader.read_next(edit self, document: [u8]) -> Manifest {
  // A stream has been live from its first dynamic manifest on.
  claim if succeeds {
    @has_been_live == (old @has_been_live or result.is_live)
      and result.has_been_live == @has_been_live
  } else {
    @has_been_live == old @has_been_live
  }

  manifest = read(document, self)
  @names.remember(manifest)
  @has_been_live = manifest.has_been_live
  manifest
}

// Reads the manifest that follows those that `earlier` has read, or else the first of a stream.
pub fn read(document: [u8], earlier: Reader = Reader()) -> Manifest {
  claim if succeeds { result.has_unique_ids() }
  claim if succeeds {
    result.has_been_live == (earlier.has_been_live or result.is_live)
  }

  root = Xml.parse(document, element_depth) catch e {
    fail Invalid { line: e.line, message: "bad XML: {e.message}" }
  }

  if root.name != "MPD" {
    fail Invalid { line: root.line, message: "the root element is {root.name}, and not MPD" }
  }

  is_live = match root.attribute("type") else "static" {
    "static" => false
    "dynamic" => true
    else => fail Invalid { line: root.line, message: "MPD@type isn't static or dynamic" }
  }

  has_been_live = earlier.has_been_live or is_live
  end = attributes.duration(root, "mediaPresentationDuration")
  Manifest {
    is_live,
    has_been_live,
    available_from: attributes.date(root, "availabilityStartTime"),
    published: attributes.date(root, "publishTime"),
    window_depth: attributes.duration(root, "timeShiftBufferDepth"),
    suggested_delay: attributes.duration(root, "suggestedPresentationDelay"),
    end,
    periods: read_periods(root, is_live, has_been_live, end, earlier.names),
  }
}

// A Period whose start is known. Its end may depend on the next one.
data Placed { element: read Element, id: Text, start: Fraction, stated_end: Fraction? }

fn place_periods(root: Element, is_live: Bool) -> List<Placed> {
  claim if succeeds {
    every j, each in result {
      every i in 0..j { result[i].id != each.id }
    }
  }

  count = root.children.count(child => child.name == "Period")
  if count == 0 { fail attributes.missing(root, "Period") }

  var placed = List<Placed>(), ids = Set<Text>(), next_start: Fraction? = Fraction(0)
  for element in root.children {
    invariant every each in placed { ids.has(each.id) }

    if element.name != "Period" { continue }

    // As a live window slides, only an id can tell one of several Periods from the others.
    if is_live and count > 1 and element.attribute("id") is none {
      fail attributes.missing(element, "id, which a live manifest needs")
    }

    id = if element.attribute("id") is some(given) { "{given}" } else { "#{placed.size + 1}" }
    if ids.has(id) {
      fail Invalid { line: element.line, message: "two Periods have the id {id}" }
    }

    ids.add(id)

    start = attributes.duration(element, "start") else next_start else {
      if is_live { continue }  // It has been announced early, and schedules nothing yet.
      fail attributes.missing(element, "start, and the one before it has no duration")
    }

    stated_end =
      attributes.duration(element, "duration").map(length => start.plus(length).in_lowest_terms())
    next_start = stated_end
    placed.push(Placed { element, id, start, stated_end })
  }

  placed
}

fn is_remote(element: Element) -> Bool {
  link = element.attribute("href", space: "http://www.w3.org/1999/xlink")
  (link is not none and element.name is "Period" | "AdaptationSet" | "SegmentList")
    or element.children.any(child => is_remote(child))
}

// For each Period, the earliest start from it on. Any later Period cuts short the ones before it.
fn earliest_starts(placed: [Placed]) -> List<Fraction> {
  var starts = placed.map(each => each.start)
  for i in reverse 1..starts.size { starts[i - 1] = starts[i - 1].earlier(starts[i]) }
  starts
}

fn read_periods(
  root: Element,
  is_live: Bool,
  has_been_live: Bool,
  presentation_end: Fraction?,
  names: LevelNames,
) -> List<Period> {
  claim if succeeds {
    every j, each in result {
      each.has_unique_ids() and every i in 0..j { result[i].id != each.id }
    }
  }

  placed = place_periods(root, is_live)
  cutoffs = earliest_starts(placed)
  var periods = List<Period>()
  for index, each in placed {
    invariant periods.size == index and every i, period in periods { period.id == placed[i].id }

    cutoff = cutoffs.get(index + 1) else presentation_end
    end = if (each.stated_end, cutoff) is (some(stated), some(cut)) {
      some(stated.earlier(cut))
    } else {
      each.stated_end else cutoff
    }

    schedule = mpd_levels.Schedule { start: each.start, end: copy end, has_been_live }
    levels = mpd_levels.read(root, each.element, each.id, schedule, names)
    periods.push(Period {
      id: each.id,
      start: each.start,
      end,
      stated_end: each.stated_end,
      levels,
      is_remote: is_remote(each.element),
    })
  }

  periods
}
