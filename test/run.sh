#!/bin/sh
# Tests the output and exit codes of the built program, $PROGRAM. It runs in an empty folder.
set -eu

# Runs a command, saves what it prints in the files out and err, and checks its exit code.
expect_exit() {
  expected_code=$1
  shift
  code=0
  "$@" > out 2> err || code=$?
  if [ "$code" != "$expected_code" ]; then
    echo "$*: expected exit code $expected_code, but got $code: $(cat err)"
    exit 1
  fi
}

expect_text() {
  grep -qF -- "$2" "$1" || { echo "expected '$2' in $1, but got: $(cat "$1")"; exit 1; }
}

mkdir live
cat > live/1.mpd <<'END'
<MPD xmlns="urn:mpeg:dash:schema:mpd:2011" type="dynamic"><Period id="p"><AdaptationSet>
  <SegmentTemplate media="$Number$.m4s"><SegmentTimeline><S d="2" r="2"/></SegmentTimeline></SegmentTemplate>
  <Representation id="a"/>
</AdaptationSet></Period></MPD>
END

expect_exit 0 "$PROGRAM" audit live
expect_text out '0 problems in 1 manifest'

expect_exit 0 "$PROGRAM" at 3 live
expect_text out '2s to 4s: 2.m4s (in 1.mpd)'

expect_exit 2 "$PROGRAM" at 3 missing
expect_text err 'no such file or folder'

expect_exit 0 "$PROGRAM" --help
expect_text out usage

# The example in README.md.
stall=$(dirname "$0")/../examples/stall
cat > expected <<'END'
2.mpd: gap: period main, audio en: nothing for 8/375s (~0.021333), from 6s to 2258/375s (~6.021333)
3.mpd: misaligned: period main, video 720p and 360p: cut differently from 4s to 8s: 720p has 4s to 6s, where 360p has 4s to 6.1s
3.mpd: resized: period main, video 360p: segment 3: 2.1s long, but 2s in 2.mpd
3.mpd: moved: period main, video 360p: segment 4: starting at 6.1s, but at 6s in 2.mpd
4 problems in 3 manifests
END
expect_exit 1 "$PROGRAM" audit "$stall"
diff expected out

expect_exit 1 "$PROGRAM" at 2027-01-07T12:00:06.01Z "$stall"
expect_text out '4s to 6.1s: https://cdn.example/live/360p/0003.m4s (in 3.mpd)'
expect_text out 'no manifest lists a segment at that moment'
