fn filled(pattern: Str) -> Text { Template.parse(pattern, "720p", 3000).fill(7, 180_000) }

expect filled("$RepresentationID$/$Number$.m4s") == "720p/7.m4s"
expect filled("$Bandwidth%06d$-$Number%03d$-$Time%02d$-$Time%d$") == "003000-007-180000-180000"
expect filled("a$$b$$$Number$") == "a$b$7"

test "an identifier that can't be filled in is refused" {
  identifier = each("$Number", "$number$", "$SubNumber$", "$Number%05x$", "$Time%0999999999d$")
  expect filled("a{identifier}") fails BadIdentifier { identifier }
  expect Template.parse("$Bandwidth$", "720p", none) fails BadIdentifier { .. }
}

expect Template.parse("$Time$", "", none).is_by_time()
expect not Template.parse("$Number$-$Time$", "", none).is_by_time()
expect not Template.parse("$$Time$$", "", none).is_by_time()

expect resolve("https://cdn.example/live/main.mpd?k=1", "../v/1.m4s")
  == "https://cdn.example/v/1.m4s"

expect resolve("https://cdn.example/live/", "https://ads.example/") == "https://ads.example/"
expect resolve("https://cdn.example", "my file.mp4") == "https://cdn.example/my%20file.mp4"
expect resolve("//cdn.example/live/", "/v/1.m4s") == "//cdn.example/v/1.m4s"
expect resolve("", "../v/1.m4s") == "../v/1.m4s"
expect resolve("dash/", "v/1.m4s?t=12:00") == "dash/v/1.m4s?t=12:00"
expect resolve("dash/main.mpd?to=a/b", "1.m4s") == "dash/1.m4s"
expect resolve("dash/", "/1.m4s") == "/1.m4s"
expect resolve("dash/a.vtt", "") == "dash/a.vtt"
expect resolve("..", "1.m4s") == "../1.m4s"
expect resolve("dash/a.mp4", "?part=1") == "dash/a.mp4?part=1"
expect resolve("dash/#a/b", "1.m4s") == "dash/1.m4s"
expect resolve("https://cdn.example/v/", "v_1:2.m4s") == "https://cdn.example/v/v_1:2.m4s"

test "a resolved address leads where its two parts would, wherever the manifest came from" {
  base = each("", "/", "a/", "/a/", "../", "//other.example/", "https://other.example/a/")
    + each("", "b", ".", "..", "b.mp4?to=c/d", "#e/f")
  reference = each(
    "1.m4s",
    "v/1.m4s",
    "../1.m4s",
    "/1.m4s",
    "?n=1",
    "#t=1",
    "//third.example/1",
    "http://x/1",
  )

  home = "https://cdn.example/one/two/three/main.mpd"
  expected = url.resolve(url.resolve(home, base) else panic("it's valid"), reference)
  expect expected is not none and url.resolve(home, resolve(base, reference)) == expected
}
