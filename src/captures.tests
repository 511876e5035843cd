test "names are in the order that a person would number them" {
  names = each(
    ["2.mpd", "09.mpd", "10.mpd"],
    ["main.mpd", "main.mpd.2", "main.mpd.10"],
    ["main.mpd", "main (2).mpd", "main (10).mpd"],
    ["9.mpd", "99999999999999999999998.mpd", "99999999999999999999999.mpd"],
  )

  expect names.reversed().sorted_by(name => order_key(name)) == names
}

expect ["a.mpd", "A.MPD", "a.xml", "a.mpd?token=1"].all(name => is_manifest_name(name))
expect not ["1.m4s", "notes.txt", "._a.mpd"].any(name => is_manifest_name(name))
expect not is_manifest_name("live.mpd_1.m4s")

test "a file is told by its extension, whatever is in its stem or its query" {
  stem = each("1", "live.mpd_1", "live.mp4_1", "live.mpd", "live.xml")
  extension = each("mpd", "MPD", "m4s", "mp4", "M4A", "m4v", "cmfv", "webm", "ts", "vtt", "jpg")
  ending = each("", ".1", "?from=live.mpd", "?file=a.mp4")
  expect is_manifest_name("{stem}.{extension}{ending}") == (extension is "mpd" | "MPD")
}
