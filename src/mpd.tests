fn periods(document: Str) -> Text {
  read(document).periods
    .map(period => {
      "{period.id} {period.start}-{period.end.map(end => "{end}") else "open"}"
    })
    .join(", ")
}

test "a Period starts where the one before it ends, and ends where the next one starts" {
  expect periods(
    "<MPD mediaPresentationDuration='PT1M'><Period duration='PT10.5S'/><Period/>"
      + "<Period id='ad' start='PT30S'/></MPD>"
  ) == "#1 0s-10.5s, #2 10.5s-30s, ad 30s-60s"
}

test "the next Period cuts short one that would overlap it" {
  expect periods("<MPD><Period duration='PT10S'/><Period start='PT9S' duration='PT1S'/></MPD>")
    == "#1 0s-9s, #2 9s-10s"
}

test "a live Period is open until the next one has a start" {
  expect periods("<MPD type='dynamic'><Period id='a' start='PT5S'/><Period id='b'/></MPD>")
    == "a 5s-open"
}

test "a manifest that makes no sense is refused, with its line" {
  (document, line, message) = each(
    ("<MPD>\n<Period>", 2, "bad XML: unexpected EOF"),
    ("<html/>", 1, "the root element is html, and not MPD"),
    ("<MPD type='live'/>", 1, "MPD@type isn't static or dynamic"),
    ("<MPD/>", 1, "MPD has no Period"),
    ("<MPD publishTime='now'/>", 1, `MPD@publishTime is "now", which isn't a date and time`),
    (
      "<MPD suggestedPresentationDelay='6'/>",
      1,
      `MPD@suggestedPresentationDelay is "6", which isn't a duration of fixed length`,
    ),
    ("<MPD><Period id='a'/>\n<Period id='a'/></MPD>", 2, "two Periods have the id a"),
    (
      "<MPD><Period/>\n<Period/></MPD>",
      2,
      "Period has no start, and the one before it has no duration",
    ),
    (
      "<MPD type='dynamic'><Period/><Period/></MPD>",
      1,
      "Period has no id, which a live manifest needs",
    ),
  )

  expect read(document) fails Invalid { line, message }
}
