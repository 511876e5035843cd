// Builds small manifests for the other tests.

pub const by_number = "media='$RepresentationID$/$Number$'"
pub const by_time = "media='$RepresentationID$/$Time$'"

pub fn live(periods: Str, attributes: Str = "") -> Text {
  "<MPD type='dynamic' {attributes}>{periods}</MPD>"
}

pub fn on_demand(periods: Str, attributes: Str = "") -> Text { "<MPD {attributes}>{periods}</MPD>" }

// Turns a live manifest into the one that ends its stream.
pub fn as_static(document: Str) -> Text { document.replace("type='dynamic'", "type='static'") }

// The attributes of a live manifest that's published `edge` seconds in, and keeps the last `depth`.
pub fn window_at(edge: Int, depth: Int) -> Text {
  "availabilityStartTime='{Moment.epoch()}' publishTime='{Moment.from_seconds(edge)}' "
    + "timeShiftBufferDepth='PT{depth}S'"
}

pub fn adaptation_set(kind: Str, levels: Str, attributes: Str = "") -> Text {
  "<AdaptationSet contentType='{kind}' {attributes}>{levels}</AdaptationSet>"
}

pub fn period_of_sets(sets: Str, attributes: Str = "id='p'") -> Text {
  "<Period {attributes}>{sets}</Period>"
}

// A Period with one set of levels.
pub fn period(levels: Str, attributes: Str = "id='p'", kind: Str = "video") -> Text {
  period_of_sets(adaptation_set(kind, levels), attributes)
}

// `entries` has the attributes of each S element, with commas between elements.
pub fn level(id: Str, entries: Str, template: Str = by_number, attributes: Str = "") -> Text {
  timeline = entries.split(',').filter(entry => not entry.is_blank()).map(entry => {
    "<S {entry.words().map(word => "{word.replace("=", "='")}'").join(" ")}/>"
  })

  "<Representation id='{id}' {attributes}><SegmentTemplate {template}>"
    + "<SegmentTimeline>{timeline.join("")}</SegmentTimeline></SegmentTemplate></Representation>"
}

// A level whose template has a fixed duration in place of a timeline.
pub fn steady_level(id: Str, template: Str) -> Text {
  "<Representation id='{id}'><SegmentTemplate {by_number} {template}/></Representation>"
}

// A Period whose only level, v, has one entry of 2s segments under $Time$, or is empty.
pub fn timed_period(id: Str, start: Int, entry: Str, attributes: Str = "") -> Text {
  segments = level("v", if entry == "" { "" } else { "d=2 {entry}" }, by_time)
  period(segments, "id='{id}' start='PT{start}S' {attributes}")
}
