// Reads a Period's Representations, each with what it inherits from the elements around it.
import ./address { Resource, Template }
import ./attributes { Invalid }
import ./fraction { Fraction }
import ./level_names { LevelNames }
import ./manifest { Addresses, Level, Origin, ResourceList }
import ./timeline { Bounds, Entry, MediaClock, Run }
import ./xml { Element }

// When a Period plays, and whether its stream has been live.
pub data Schedule { start: Fraction, end: Fraction?, has_been_live: Bool }

// Elements that inherit from each other, with the innermost first.
data Scope { elements: List<read Element> } where elements.size > 0

// Returns the element that decides an attribute. If none has it, that's the innermost.
fn Scope.owner(self, name: Str) -> read Element {
  @elements.first_where(element => element.attribute(name) is not none) else @elements[0]
}

fn Scope.text(self, name: Str) -> Str? { @owner(name).attribute(name) }
fn Scope.unsigned(self, name: Str) -> u64? { attributes.unsigned(@owner(name), name) }

const schemes = ["SegmentTemplate", "SegmentList", "SegmentBase"]

// Returns the elements that describe a level's segments. The innermost one chooses the scheme, and
// inherits only from others of its kind.
fn Scope.segments(self) -> Scope? {
  for element in @elements {
    chosen = element.children.first_where(child => schemes.has(child.name)) else continue
    var elements = List<read Element>()
    for each in @elements {
      if each.child(chosen.name) is some(found) { elements.push(found) }
    }

    return Scope { elements }
  }

  none
}

fn read_entry(element: Element) -> Entry {
  // These attributes change what the others mean, so ignoring them would give wrong times.
  if (attributes.unsigned(element, "k") else 1) != 1 or element.attribute("p") is not none {
    fail Invalid { line: element.line, message: "S@k and S@p aren't supported" }
  }

  Entry {
    line: element.line,
    start: attributes.unsigned(element, "t"),
    number: attributes.unsigned(element, "n"),
    length: attributes.length(element, "d") else fail attributes.missing(element, "d"),
    repeats: attributes.signed(element, "r") else 0,
  }
}

// Returns the innermost element that has a timeline or a fixed duration.
fn Scope.timing(self) -> read Element? {
  @elements.first_where(element => {
    element.child("SegmentTimeline") is not none or element.attribute("duration") is not none
  })
}

fn Scope.offset(self) -> u64 { @unsigned("presentationTimeOffset") else 0 }

// eptDelta shifts the segments of a fixed duration, but not the ticks in their addresses.
fn read_clock(segments: Scope, period_start: Fraction) -> MediaClock {
  is_fixed = segments.timing() is some(element) and element.child("SegmentTimeline") is none
  delta = attributes.signed(segments.owner("eptDelta"), "eptDelta") else 0
  MediaClock {
    period_start,
    offset: i128(segments.offset()) - if is_fixed { delta } else { 0 },
    timescale: attributes.timescale(segments.owner("timescale"), "timescale") else 1,
  }
}

// Returns the timeline, or a fixed duration as a timeline of one entry. Returns none if there's
// neither, which means a single segment.
fn read_entries(segments: Scope) -> List<Entry>? {
  element = try segments.timing()
  list = element.child("SegmentTimeline") else {
    length = try attributes.length(element, "duration")
    return [Entry { line: element.line, start: segments.offset(), length, repeats: -1 }]
  }

  var entries = List<Entry>()
  for child in list.children {
    if child.name == "S" { entries.push(read_entry(child)) }
  }

  entries
}

fn read_bounds(segments: Scope, clock: MediaClock, end: Fraction?) -> Bounds {
  var bounds = Bounds {
    first_number: segments.unsigned("startNumber") else 1,
    last_number: segments.unsigned("endNumber"),
  }

  if end is some(moment) {
    earliest = clock.period_start.later(clock.time_of(0))
    bounds.period_end = clock.next_tick(moment.later(earliest)) else fail Invalid {
      line: segments.elements[0].line,
      message: "the Period's end doesn't fit in 64 bits at this timescale",
    }
  }

  bounds
}

fn expand(entries: [Entry], bounds: Bounds) -> List<Run> {
  timeline.expand(entries, bounds) catch e {
    fail Invalid { line: e.line, message: e.flaw.message }
  }
}

fn read_templated(
  segments: Scope,
  take media: Template,
  bounds: Bounds,
  has_been_live: Bool,
) -> (Addresses, List<Run>) {
  if read_entries(segments) is some(entries) { return (:template(media), expand(entries, bounds)) }

  // A live level may leave out its timeline while it has no segments, even as the stream ends.
  if has_been_live and media.is_series() { return (:template(media), []) }
  (:whole_file(Resource { address: media.fill(bounds.first_number, segments.offset()) }), [])
}

fn read_resource(element: Element, address_name: Str, range_name: Str) -> Resource {
  Resource {
    address: element.attribute(address_name) else "",
    range: element.attribute(range_name),
  }
}

// A segment needs both an address and a time, so the shorter of the two lists decides.
fn read_listed(segments: Scope, bounds: Bounds) -> (Addresses, List<Run>) {
  first_number = bounds.first_number
  owner = segments.elements.first_where(element => element.child("SegmentURL") is not none)
    else return (:list(ResourceList { first_number, resources: [] }), [])

  resources = owner.children.filter_map(child => {
    if child.name == "SegmentURL" { read_resource(child, "media", "mediaRange") } else { none }
  })

  entries = read_entries(segments) else {
    [file] = resources else fail attributes.missing(owner, "duration or SegmentTimeline")
    return (:whole_file(file), [])
  }

  if entries.find_where(entry => entry.number is not none) is some(index) {
    fail Invalid { line: entries[index].line, message: "S@n isn't supported in a SegmentList" }
  }

  last_number = min(first_number + resources.size - 1, bounds.last_number else timeline.limit)

  // Each address is a promise, even if a fixed duration gives its time.
  runs =
    expand(entries, Bounds { ..bounds, last_number }).map(run => Run { ..run, extent: :listed })
  (:list(ResourceList { first_number, resources }), runs)
}

fn read_template(segments: Scope, name: Str, id: Str, bandwidth: u64?) -> Template? {
  Template.parse(try segments.text(name), id, bandwidth) catch e {
    fail Invalid { line: segments.owner(name).line, message: "{e.identifier} can't be filled in" }
  }
}

fn read_initialization(segments: Scope, id: Str, bandwidth: u64?) -> Resource? {
  for element in segments.elements {
    if read_template(Scope { elements: [element] }, "initialization", id, bandwidth)
        is some(template) {
      return Resource { address: template.fill(0, 0) }
    }

    child = element.child("Initialization") else continue
    return read_resource(child, "sourceURL", "range")
  }

  none
}

fn Scope.pick(self, names: [Str]) -> List<(Text, Text)> {
  names.filter_map(name => ("{name}", "{try @text(name)}"))
}

// Returns what a player relies on once it has chosen a level. A BaseURL isn't among them, since
// moving to a mirror is allowed.
fn read_terms(scope: Scope, level: Level) -> Map<Text, Text> {
  var terms = Map.of_pairs(scope.pick([
    "mimeType", "codecs", "bandwidth", "width", "height", "audioSamplingRate",
  ]))

  terms["type"] = level.kind
  if level.initialization is some(file) { terms["initialization"] = "{file}" }
  if scope.segments()?.text("media") is some(media) { terms["media"] = media }

  // A level may be counted in other ticks, as long as its times and its addresses stay the same.
  MediaClock { offset, timescale, .. } = level.clock
  match level.addresses {
    :template(media) => if media.has_time() {
      terms["timescale"] = "{timescale}"
      terms["presentationTimeOffset"] = "{scope.segments()?.offset() else 0}"
    }
    :whole_file(file) => {
      if file != Resource { address: "" } { terms["file"] = "{file}" }
      terms["presentationTimeOffset"] = "{Fraction(offset, timescale)}"
    }
    :list(_) => {}
  }

  terms
}

// Where there are several BaseURLs, they're mirrors, and the first is used.
fn rebase(base: Str, element: Element) -> Text {
  address.resolve(base, element.child("BaseURL")?.text else "")
}

fn Scope.kind(self) -> Str {
  @text("contentType") else (@text("mimeType") else "media").cut('/').0
}

fn read_level(scope: Scope, set: Size, set_label: Str, base: Str, schedule: Schedule) -> Level {
  element = scope.elements[0]
  id = element.attribute("id") else fail attributes.missing(element, "id")
  var level = Level {
    id,
    origin: Origin { set: set_label, id },
    kind: scope.kind(),
    set,
    base: rebase(base, element),
    initialization: none,
    addresses: :whole_file(Resource { address: "" }),
    clock: MediaClock { period_start: schedule.start, offset: 0, timescale: 1 },
    runs: [],
    terms: Map(),
  }

  segments = scope.segments() else return level
  bandwidth = scope.unsigned("bandwidth")
  level.initialization = read_initialization(segments, id, bandwidth)
  level.clock = read_clock(segments, schedule.start)

  scheme = segments.elements[0]
  if scheme.name == "SegmentBase" { return level }

  bounds = read_bounds(segments, level.clock, schedule.end)
  (addresses, runs) = if scheme.name == "SegmentList" {
    read_listed(segments, bounds)
  } else {
    media =
      read_template(segments, "media", id, bandwidth) else fail attributes.missing(scheme, "media")
    read_templated(segments, media, bounds, schedule.has_been_live)
  }

  Level { ..level, addresses, runs }
}

// Labels a set by its id, or else by what it holds. Only sets that look alike go by their order.
fn label_set(set: Element, kind: Str, edit counts: Map<Text, Int>) -> Text {
  label = set.attribute("id").map(id => "{id}")
    else set.attribute("lang").map(language => "{kind} {language}")
    else "{kind}"

  counts.increment(label)
  if counts[label] == 1 { label } else { "{label} #{counts[label]}" }
}

// Returns each level with its line. Their ids may not be unique yet.
fn read_sets(root: Element, period: Element, schedule: Schedule) -> List<(Int, Level)> {
  period_base = rebase(rebase("", root), period)
  var levels = List<(Int, Level)>(), labels = Map<Text, Int>()
  for position, set in period.children {
    if set.name != "AdaptationSet" { continue }
    first = set.child("Representation") else continue
    label = label_set(set, Scope { elements: [first, set, period] }.kind(), edit labels)
    for element in set.children {
      if element.name != "Representation" { continue }
      scope = Scope { elements: [element, set, period] }
      var level = read_level(scope, position, label, rebase(period_base, set), schedule)
      level.terms = read_terms(scope, level)
      levels.push((element.line, level))
    }
  }

  levels
}

pub fn read(
  root: Element,
  period: Element,
  period_id: Str,
  schedule: Schedule,
  names: LevelNames,
) -> List<Level> {
  claim if succeeds {
    every j, level in result {
      every i in 0..j { result[i].id != level.id }
    }
  }

  found = read_sets(root, period, schedule)
  var sets_by_id = Map<Text, List<Text>>()
  for (_, level) in found {
    sets_by_id.get_or_insert(level.id, []).push(level.origin.set)
  }

  var levels = List<Level>(), ids = Set<Text>()
  for (line, level) in take found {
    invariant every each in levels { ids.has(each.id) }

    id = names.name(period_id, level.origin, sets_by_id[level.id])
    if ids.has(id) {
      fail Invalid { line, message: "two Representations have the id {id}" }
    }

    ids.add(id)
    levels.push(Level { ..level, id })
  }

  levels
}
