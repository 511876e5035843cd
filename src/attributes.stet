// Typed values from a manifest's attributes. Each is none if the attribute is absent, and fails if
// it's there but malformed, so that a typo never turns into a default.
import ./fraction { Fraction }
import ./timeline { Length, Timescale }
import ./xml { Element }
import ./xml_time

pub data Invalid { line: Int, message: Text }

pub fn missing(element: Element, name: Str) -> Invalid {
  Invalid { line: element.line, message: "{element.name} has no {name}" }
}

fn parse<T: Owned>(element: Element, name: Str, expected: Str, parser: fn(Str) -> T?) -> T? {
  text = try element.attribute(name)
  parser(text.trim()) else fail Invalid {
    line: element.line,
    message: "{element.name}@{name} is \"{text}\", which isn't {expected}",
  }
}

pub fn duration(element: Element, name: Str) -> Fraction? {
  parse(element, name, "a duration of fixed length", text => xml_time.parse_duration(text))
}

pub fn date(element: Element, name: Str) -> Fraction? {
  parse(element, name, "a date and time", text => xml_time.parse_date(text))
}

pub fn unsigned(element: Element, name: Str) -> u64? {
  parse(element, name, "a whole number that fits in 64 bits", text => text.to_u64())
}

pub fn signed(element: Element, name: Str) -> Int? {
  parse(element, name, "an integer that fits in 64 bits", text => text.to_int())
}

pub fn length(element: Element, name: Str) -> Length? {
  parse(element, name, "a positive number of ticks", text => Length.of(try text.to_u64()))
}

pub fn timescale(element: Element, name: Str) -> Timescale? {
  parse(element, name, "from 1 to 4294967295", text => Timescale.of(try text.to_int()))
}
