#!/bin/sh
# Audits a long capture, and manifests that stand for more segments than memory could hold.
set -eu

# Each refresh has a two-hour window. The audio alternates lengths, so it can't use repeat counts.
mkdir live
awk -v refreshes="${REFRESHES:-200}" 'BEGIN {
  for (first = 0; first < refreshes; first++) {
    file = "live/" first ".mpd"
    print "<MPD type=\"dynamic\"><Period id=\"p\"><AdaptationSet contentType=\"video\">" > file
    printf "<SegmentTemplate timescale=\"90000\" startNumber=\"%d\" media=\"$Number$\">", first > file
    printf "<SegmentTimeline><S t=\"%.0f\" d=\"180000\" r=\"3599\"/>", first * 180000 > file
    print "</SegmentTimeline></SegmentTemplate>" > file
    for (level = 0; level < 6; level++) print "<Representation id=\"v" level "\"/>" > file
    print "</AdaptationSet><AdaptationSet contentType=\"audio\">" > file
    print "<SegmentTemplate timescale=\"48000\" media=\"$Time$\"><SegmentTimeline>" > file
    for (n = first; n < first + 3600; n++) {
      odd = n % 2
      printf "<S t=\"%.0f\" d=\"%d\"/>\n", n * 96000 + odd * 256, odd ? 95744 : 96256 > file
    }
    print "</SegmentTimeline></SegmentTemplate>" > file
    print "<Representation id=\"a0\"/><Representation id=\"a1\"/></AdaptationSet></Period></MPD>" > file
    close(file)
  }
}'

test "$("$PROGRAM" audit live | tr -d ,)" = "0 problems in ${REFRESHES:-200} manifests"
"$PROGRAM" at 7201 live | grep -qF '7200s to 7202s: 3600 (in 1.mpd to '

mkdir huge
for start in 0 1; do
  cat > "huge/$start.mpd" <<END
<MPD type="dynamic"><Period id="p"><AdaptationSet contentType="video">
  <SegmentTemplate media="\$Number\$"/>
  <Representation id="a"><SegmentTemplate><SegmentTimeline>
    <S t="$start" d="2" r="999999999999999"/>
  </SegmentTimeline></SegmentTemplate></Representation>
</AdaptationSet></Period></MPD>
END
done

code=0
"$PROGRAM" audit huge > out || code=$?
test "$code" = 1
grep -qF 'segments 1 to 1000000000000000: starting at 1s, but at 0s in 0.mpd' out
"$PROGRAM" at 1999999999999999.5 huge | grep -qF ': 1000000000000000 (in 1.mpd)'

# Writes a timeline that lists every second segment twice, given its identifier, its first tick and
# its number of pairs.
stutter() {
  awk -v identifier="$1" -v first="$2" -v pairs="$3" 'BEGIN {
    print "<MPD type=\"dynamic\"><Period id=\"p\"><AdaptationSet><Representation id=\"a\">"
    print "<SegmentTemplate media=\"$" identifier "$\"><SegmentTimeline>"
    for (t = first; t < first + 4 * pairs; t += 4) {
      printf "<S t=\"%d\" d=\"2\" r=\"1\"/><S t=\"%d\" d=\"2\"/>\n", t, t + 2
    }
    print "</SegmentTimeline></SegmentTemplate></Representation></AdaptationSet></Period></MPD>"
  }'
}

# Each of these takes well under a second, unless the time grows faster than the timeline.
audit_stutter() {
  stutter "$1" 0 20000 > before.mpd
  stutter "$@" > after.mpd
  code=0
  timeout 20 "$PROGRAM" audit before.mpd after.mpd > out || code=$?
  test "$code" = 1 || { echo "$*: exit code $code"; exit 1; }
}

audit_stutter Time 0 10000
grep -qF 'missing: period p, media a: segments t=40000 to t=79998' out

# The refresh is the same, slides, moves by a tick or skips ahead, and may lose half its length.
for identifier in Number Time; do
  for first in 0 4000 1 100000; do
    audit_stutter "$identifier" "$first" 20000
    audit_stutter "$identifier" "$first" 10000
  done
done

# Each refresh has a new Period, a second after the one before it has ended.
mkdir restarts
awk 'BEGIN {
  for (n = 0; n < 20000; n++) {
    file = "restarts/" n ".mpd"
    printf "<MPD type=\"dynamic\"><Period id=\"%d\" start=\"PT%dS\" duration=\"PT2S\">", n, 3 * n > file
    print "<AdaptationSet><Representation id=\"a\"/></AdaptationSet></Period></MPD>" > file
    close(file)
  }
}'

timeout 60 "$PROGRAM" audit restarts > out
test "$(grep -c 'note: between periods' out)" = 19999

# Each refresh has a new Period, and every other one ends a second short of the player.
mkdir stalls
awk 'BEGIN {
  for (n = 0; n < 20000; n++) {
    file = "stalls/" n ".mpd"
    edge = 2 * n + 3
    print "<MPD type=\"dynamic\" availabilityStartTime=\"2027-01-07T00:00:00Z\"" > file
    printf "publishTime=\"2027-01-07T%02d:%02d:%02dZ\">", edge / 3600, edge / 60 % 60, edge % 60 > file
    printf "<Period id=\"%d\" start=\"PT%dS\" duration=\"PT%dS\">", n, 2 * n, 1 + n % 2 > file
    print "<AdaptationSet contentType=\"video\"><Representation id=\"a\"/></AdaptationSet>" > file
    print "</Period></MPD>" > file
    close(file)
  }
}'

code=0
timeout 60 "$PROGRAM" audit --delay 1 stalls > out || code=$?
test "$code" = 1
test "$(grep -c ': stall: ' out)" = 10000
test "$(grep -c 'is over, at worst 1s short' out)" = 10000

# A tolerance hides no moved segment, and counts each overlap once.
code=0
timeout 60 "$PROGRAM" audit --tolerance 1 huge > out || code=$?
test "$code" = 1
grep -qF 'segments 1 to 1000000000000000: starting at 1s' out

stutter Number 0 20000 > overlaps.mpd
timeout 20 "$PROGRAM" audit --tolerance 2 overlaps.mpd overlaps.mpd > out
test "$(cat out)" = "0 problems in 2 manifests (20,000 tolerated)"

# A day's capture has a new Period of 30 listed segments each minute, behind an ad that stays listed.
# The closing manifest has all of the day, with one address changed and one Period replaced.
mkdir day
awk 'function period(id, start, first, end,   n) {
  printf "<Period id=\"%s\" start=\"PT%dS\" duration=\"PT60S\">", id, start > file
  print "<AdaptationSet contentType=\"video\"><Representation id=\"v\">" > file
  printf "<SegmentList startNumber=\"%d\"><SegmentTimeline>", first > file
  printf "<S t=\"%d\" d=\"2\" r=\"-1\"/></SegmentTimeline>\n", 2 * first - start > file
  for (n = first; n < end; n++) printf "<SegmentURL media=\"%s\"/>\n", (n == changed ? "X" : n) > file
  print "</SegmentList></Representation></AdaptationSet></Period>" > file
}
BEGIN {
  changed = -1
  for (end = 31; end <= 43230; end++) {
    file = "day/" end ".mpd"
    edge = 2 * end
    print "<MPD type=\"dynamic\" availabilityStartTime=\"2027-01-07T00:00:00Z\"" > file
    printf "publishTime=\"2027-01-%02dT%02d:%02d:%02dZ\"", 7 + edge / 86400, edge / 3600 % 24, edge / 60 % 60, edge % 60 > file
    print " timeShiftBufferDepth=\"PT11S\">" > file
    if (end < 43230) period("ad", 0, 0, 30)
    first = end < 36 ? 30 : end - 5
    for (p = int(first / 30); 30 * p < end; p++) {
      period(p, 60 * p, first > 30 * p ? first : 30 * p, end < 30 * p + 30 ? end : 30 * p + 30)
    }
    print "</MPD>" > file
    close(file)
  }

  file = "day/99999.mpd"
  changed = 40
  print "<MPD>" > file
  period("ad", 0, 0, 30)
  for (p = 1; p <= 1440; p++) period(p == 2 ? "x" : p, 60 * p, 30 * p, 30 * p + 30)
  print "</MPD>" > file
}'

cat > expected <<'END'
99999.mpd: changed: period 1, video v: segment 40 is X, but 40 in 45.mpd
99999.mpd: inserted: period x: starting at 120s, and not in 43229.mpd
2 problems in 43,201 manifests
END
code=0
timeout 120 "$PROGRAM" audit day > out || code=$?
test "$code" = 1
diff expected out
