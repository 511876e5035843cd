// What one manifest schedules, with everything that it inherits or implies filled in. Times are
// seconds from the start of the presentation, and dates are seconds since 1970.
import ./fraction { Fraction }

pub data Manifest {
  is_live: Bool,
  available_from: Fraction?,  // the date of time 0
  published: Fraction?,       // a date
  window_depth: Fraction?,
  periods: List<Period>,
}

pub data Period {
  id: Text,
  start: Fraction,
  end: Fraction?,         // where playback leaves it, or none while it's open
  stated_end: Fraction?,  // by its own duration, which the next Period may contradict
}
