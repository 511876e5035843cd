// XML Schema's durations and dates, as exact seconds. std's parsers round to a microsecond or a
// nanosecond, and packagers write more places than that.
import time
import ./fraction { Fraction }

const digits = ascii_set("0123456789")
const decimal = ascii_set("0123456789.")

// The units of each half of a duration, in the order that they're written, with their seconds.
// Years and months have no fixed length, so only a count of zero is accepted for them.
const date_units: [(u8, Int?); 3] = [('Y', none), ('M', none), ('D', 86_400)]
const time_units: [(u8, Int?); 3] = [('H', 3600), ('M', 60), ('S', 1)]

fn add_up_units(text: Str, units: [(u8, Int?)]) -> Fraction? {
  var total = Fraction(0), rest = text
  for (letter, seconds) in units {
    size = rest.skip(0, decimal)
    if rest.get(size) != letter { continue }

    count = try Fraction.parse_decimal(rest[..size])
    if not count.numerator.is_zero() { total = total.plus(count.times(try seconds)) }
    rest = rest[size + 1..]
  }

  if rest.is_empty() { total } else { none }
}

// Reads a duration such as PT1M30.5S.
pub fn parse_duration(text: Str) -> Fraction? {
  if text == "P" or text.ends_with("T") { return none }
  (date, clock) = (try text.strip_prefix("P")).cut('T')
  (try add_up_units(date, date_units)).plus(try add_up_units(clock else "", time_units))
}

// Reads a length of time from the command line: a duration, or seconds such as 12.5 or 1001/30.
pub fn parse_length(text: Str) -> Fraction? { parse_duration(text) else Fraction.parse(text) }

// Reads a date such as 2027-01-07T12:00:00.5Z, as seconds since 1970. With no zone, it's in UTC.
pub fn parse_date(text: Str) -> Fraction? {
  size = "2027-01-07T12:00:00".size
  if not text.is_ascii() or text.size < size { return none }

  zone_at = if text.get(size) == '.' { text.skip(size + 1, digits) } else { size }
  zone = if zone_at == text.size { "Z" } else { text[zone_at..] }
  if zone.starts_with(".") { return none }

  whole = try time.parse("{text[..size]}{zone}")
  Fraction(whole.seconds()).plus(try Fraction.parse_decimal("0{text[size..zone_at]}"))
}
