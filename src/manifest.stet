// What one manifest schedules, with everything that it inherits or implies filled in. Times are
// seconds from the start of the presentation, and dates are seconds since 1970.
import ./address { Template }
import ./fraction { Fraction }
import ./timeline { MediaClock, Run }

pub data Manifest {
  is_live: Bool,
  available_from: Fraction?,  // the date of time 0
  published: Fraction?,       // a date
  window_depth: Fraction?,
  periods: List<Period>,
}

pub data Period {
  id: Text,
  start: Fraction,
  end: Fraction?,         // where playback leaves it, or none while it's open
  stated_end: Fraction?,  // by its own duration, which the next Period may contradict
  levels: List<Level>,
}

// A quality level, which DASH calls a Representation.
pub data Level {
  id: Text,    // unique in its Period
  kind: Text,  // such as video or audio
  set: Size,   // A player may switch between the levels of one AdaptationSet.
  base: Text,
  initialization: Text?,
  addresses: Addresses,
  clock: MediaClock,
  runs: List<Run>,
}

// A `whole_file` lasts as long as its Period. Any index is inside the media, so it has no runs.
pub type Addresses = template(Template) | whole_file(Text)
