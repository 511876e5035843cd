fn shown(seconds: Fraction?) -> Text {
  if seconds is some(value) { "{value}" } else { "refused" }
}

expect shown(parse_duration("PT0S")) == "0s"
expect shown(parse_duration("P2D")) == "172800s"
expect shown(parse_duration("P1DT2H3M4.5S")) == "93784.5s"
expect shown(parse_duration("P0Y0M0DT0H3M30.000S")) == "210s"
expect shown(parse_duration("PT10.010000000000002S")) == "10.010000000000002s"

test "a duration that's malformed, negative or of no fixed length is refused" {
  text = each("", "P", "PT", "P1DT", "PTS", "PT5", "5S", "-PT5S", "PT1S1M", "P1M", "P1Y", "PT1é")
  expect parse_duration(text) is none
}

expect shown(parse_date("1970-01-01T00:00:00Z")) == "0s"
expect shown(parse_date("1970-01-01T00:01:00")) == "60s"
expect shown(parse_date("1970-01-01T00:00:00.25+01:00")) == "-3599.75s"
expect shown(parse_date("2027-01-07T12:00:00.000000000001Z")) == "1799323200.000000000001s"

test "a date that's malformed or impossible is refused" {
  text = each(
    "",
    "2027-01-07",
    "2027-02-30T00:00:00Z",
    "2027-01-07T12:00:00.1.2Z",
    "2027-01-07T12:00:0é",
  )
  expect parse_date(text) is none
}

test "no text makes either parser panic" (text: Text) {
  _ = parse_duration("P{text}")
  _ = parse_date("2027-01-07T12:00:00{text}")
}
