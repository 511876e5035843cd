#!/bin/sh
# Audits a long capture, and manifests that stand for more segments than memory could hold.
set -eu

# Each refresh has a two-hour window. The audio alternates lengths, so it can't use repeat counts.
mkdir live
awk -v refreshes="${REFRESHES:-200}" 'BEGIN {
  for (first = 0; first < refreshes; first++) {
    file = "live/" first ".mpd"
    print "<MPD type=\"dynamic\"><Period id=\"p\"><AdaptationSet contentType=\"video\">" > file
    printf "<SegmentTemplate timescale=\"90000\" startNumber=\"%d\" media=\"$Number$\">", first > file
    printf "<SegmentTimeline><S t=\"%.0f\" d=\"180000\" r=\"3599\"/>", first * 180000 > file
    print "</SegmentTimeline></SegmentTemplate>" > file
    for (level = 0; level < 6; level++) print "<Representation id=\"v" level "\"/>" > file
    print "</AdaptationSet><AdaptationSet contentType=\"audio\">" > file
    print "<SegmentTemplate timescale=\"48000\" media=\"$Time$\"><SegmentTimeline>" > file
    for (n = first; n < first + 3600; n++) {
      odd = n % 2
      printf "<S t=\"%.0f\" d=\"%d\"/>\n", n * 96000 + odd * 256, odd ? 95744 : 96256 > file
    }
    print "</SegmentTimeline></SegmentTemplate>" > file
    print "<Representation id=\"a0\"/><Representation id=\"a1\"/></AdaptationSet></Period></MPD>" > file
    close(file)
  }
}'

test "$("$PROGRAM" audit live | tr -d ,)" = "0 problems in ${REFRESHES:-200} manifests"
"$PROGRAM" at 7201 live | grep -qF '7200s to 7202s: 3600 (in 1.mpd to '

mkdir huge
for start in 0 1; do
  cat > "huge/$start.mpd" <<END
<MPD type="dynamic"><Period id="p"><AdaptationSet contentType="video">
  <SegmentTemplate media="\$Number\$"/>
  <Representation id="a"><SegmentTemplate><SegmentTimeline>
    <S t="$start" d="2" r="999999999999999"/>
  </SegmentTimeline></SegmentTemplate></Representation>
</AdaptationSet></Period></MPD>
END
done

code=0
"$PROGRAM" audit huge > out || code=$?
test "$code" = 1
grep -qF 'segments 1 to 1000000000000000: starting at 1s, but at 0s in 0.mpd' out
"$PROGRAM" at 1999999999999999.5 huge | grep -qF ': 1000000000000000 (in 1.mpd)'

# Writes a timeline that lists every second segment twice, given its identifier, its first tick and
# its number of pairs.
stutter() {
  awk -v identifier="$1" -v first="$2" -v pairs="$3" 'BEGIN {
    print "<MPD type=\"dynamic\"><Period id=\"p\"><AdaptationSet><Representation id=\"a\">"
    print "<SegmentTemplate media=\"$" identifier "$\"><SegmentTimeline>"
    for (t = first; t < first + 4 * pairs; t += 4) {
      printf "<S t=\"%d\" d=\"2\" r=\"1\"/><S t=\"%d\" d=\"2\"/>\n", t, t + 2
    }
    print "</SegmentTimeline></SegmentTemplate></Representation></AdaptationSet></Period></MPD>"
  }'
}

# Each of these takes well under a second, unless the time grows faster than the timeline.
audit_stutter() {
  stutter "$1" 0 20000 > before.mpd
  stutter "$@" > after.mpd
  code=0
  timeout 20 "$PROGRAM" audit before.mpd after.mpd > out || code=$?
  test "$code" = 1 || { echo "$*: exit code $code"; exit 1; }
}

audit_stutter Time 0 10000
grep -qF 'missing: period p, media a: segments t=40000 to t=79998' out

# The refresh is the same, slides, moves by a tick or skips ahead, and may lose half its length.
for identifier in Number Time; do
  for first in 0 4000 1 100000; do
    audit_stutter "$identifier" "$first" 20000
    audit_stutter "$identifier" "$first" 10000
  done
done

# Each refresh has a new Period, a second after the one before it has ended.
mkdir restarts
awk 'BEGIN {
  for (n = 0; n < 20000; n++) {
    file = "restarts/" n ".mpd"
    printf "<MPD type=\"dynamic\"><Period id=\"%d\" start=\"PT%dS\" duration=\"PT2S\">", n, 3 * n > file
    print "<AdaptationSet><Representation id=\"a\"/></AdaptationSet></Period></MPD>" > file
    close(file)
  }
}'

timeout 60 "$PROGRAM" audit restarts > out
test "$(grep -c 'note: between periods' out)" = 19999

# Each refresh has a new Period, and every other one ends a second short of the player.
mkdir stalls
awk 'BEGIN {
  for (n = 0; n < 20000; n++) {
    file = "stalls/" n ".mpd"
    edge = 2 * n + 3
    print "<MPD type=\"dynamic\" availabilityStartTime=\"2027-01-07T00:00:00Z\"" > file
    printf "publishTime=\"2027-01-07T%02d:%02d:%02dZ\">", edge / 3600, edge / 60 % 60, edge % 60 > file
    printf "<Period id=\"%d\" start=\"PT%dS\" duration=\"PT%dS\">", n, 2 * n, 1 + n % 2 > file
    print "<AdaptationSet contentType=\"video\"><Representation id=\"a\"/></AdaptationSet>" > file
    print "</Period></MPD>" > file
    close(file)
  }
}'

code=0
timeout 60 "$PROGRAM" audit --delay 1 stalls > out || code=$?
test "$code" = 1
test "$(grep -c ': stall: ' out)" = 10000
test "$(grep -c 'is over, at worst 1s short' out)" = 10000

# A tolerance hides no moved segment, and counts each overlap once.
code=0
timeout 60 "$PROGRAM" audit --tolerance 1 huge > out || code=$?
test "$code" = 1
grep -qF 'segments 1 to 1000000000000000: starting at 1s' out

stutter Number 0 20000 > overlaps.mpd
timeout 20 "$PROGRAM" audit --tolerance 2 overlaps.mpd overlaps.mpd > out
test "$(cat out)" = "0 problems in 2 manifests (20,000 tolerated)"
