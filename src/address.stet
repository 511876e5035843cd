// The addresses that a player would fetch. They're only ever printed and compared.
import url

// A file, or a range of its bytes.
pub data Resource { address: Text, range: Text? = none }

pub Resource is Shown {
  fn text(self) -> Text {
    if @range is some(range) { "{@address}, bytes {range}" } else { @address }
  }
}

pub fn Resource.against(self, base: Str) -> Resource {
  Resource { address: resolve(base, @address), range: @range }
}

// `number` and `time` hold the width that they're padded to.
type Part = literal(Text) | number(u8) | time(u8)

// An address such as `720p/$Number%05d$.m4s`, with the level's own identifiers already filled in.
pub type Template { parts: List<Part> }

pub data BadIdentifier { identifier: Text }

// Reads what follows the % in `%05d`.
fn parse_width(format: Str) -> u8? {
  digits = try format.strip_suffix("d")
  if digits.is_empty() { 0 } else { u8.of(try digits.parse_digits(10)) }
}

fn parse_identifier(identifier: Str, level_id: Str, bandwidth: u64?) -> Part? {
  if identifier == "" { return :literal("$") }
  if identifier == "RepresentationID" { return :literal(level_id) }

  (name, format) = identifier.cut('%')
  width = try parse_width(format else "d")
  match name {
    "Number" => :number(width)
    "Time" => :time(width)
    "Bandwidth" => :literal(padded(try bandwidth, width))
    else => none
  }
}

fn padded(value: i128, width: u8) -> Text { "{value}".pad_start(width, '0') }

pub fn Template.parse(pattern: Str, level_id: Str, bandwidth: u64?) -> Template {
  pieces = pattern.split('$').list()
  var parts = List<Part>()
  for index, piece in pieces {
    if index % 2 == 0 {
      parts.push(:literal(piece))
      continue
    }

    if index == pieces.size - 1 { fail BadIdentifier { identifier: "${piece}" } }
    parts.push(parse_identifier(piece, level_id, bandwidth)
      else fail BadIdentifier { identifier: "${piece}$" })
  }

  Template { parts }
}

// Whether each segment gets an address of its own.
pub fn Template.is_series(self) -> Bool { @parts.any(part => part is not :literal(_)) }

pub fn Template.has_time(self) -> Bool { @parts.any(part => part is :time(_)) }

// Whether a segment's address depends on its time, and not on its number.
pub fn Template.is_by_time(self) -> Bool {
  @has_time() and not @parts.any(part => part is :number(_))
}

pub fn Template.fill(self, number: i128, time: i128) -> Text {
  @parts
    .map(part => match part {
      :literal(text) => text
      :number(width) => padded(number, width)
      :time(width) => padded(time, width)
    })
    .join("")
}

const scheme_bytes = ascii_set_where(c => c.is_letter() or c.is_digit() or c is '+' | '-' | '.')

fn has_scheme(address: Str) -> Bool {
  address.get(0) is some(first)
    and first.is_letter()
    and address.get(address.skip(0, scheme_bytes)) == ':'
}

// Resolves `reference` against a BaseURL. A saved manifest doesn't say where it came from, so
// `base` may be relative too, and then so is the result.
pub fn resolve(base: Str, reference: Str) -> Text {
  if reference.is_empty() { return base }
  if has_scheme(reference) { return reference }
  if base.starts_with("//") {
    return resolve("https:{base}", reference).trim_prefix("https:")
  }

  document = base.cut('#').0
  path = document.cut('?').0
  if reference.starts_with("#") { return "{document}{reference}" }
  if reference.starts_with("?") { return "{path}{reference}" }

  file = path.cut_last('/').1 else path
  if file is "." | ".." { return resolve("{path}/", reference) }

  absolute = url.resolve_as_written(base, reference) else url.resolve(base, reference)
  if absolute is some(address) { return address }
  if reference.starts_with("/") { reference } else { "{path.trim_suffix(file)}{reference}" }
}
