test "names are in the order that a person would number them" {
  names = each(
    ["2.mpd", "09.mpd", "10.mpd"],
    ["main.mpd", "main.mpd.2", "main.mpd.10"],
    ["main.mpd", "main (2).mpd", "main (10).mpd"],
    ["9.mpd", "99999999999999999999998.mpd", "99999999999999999999999.mpd"],
  )

  expect names.reversed().sorted_by(name => order_key(name)) == names
}

expect ["a.mpd", "A.MPD", "a.xml", "a.mpd?token=1"].all(name => is_manifest_name(name))
expect not ["1.m4s", "notes.txt", "._a.mpd"].any(name => is_manifest_name(name))
expect not is_manifest_name("live.mpd_1.m4s")
