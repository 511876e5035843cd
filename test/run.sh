#!/bin/sh
# Tests the output and exit codes of the built program, $PROGRAM. It runs in an empty folder.
set -eu

# Runs a command, saves what it prints in the files out and err, and checks its exit code.
expect_exit() {
  expected_code=$1
  shift
  code=0
  "$@" > out 2> err || code=$?
  if [ "$code" != "$expected_code" ]; then
    echo "$*: expected exit code $expected_code, but got $code: $(cat err)"
    exit 1
  fi
}

expect_text() {
  grep -qF -- "$2" "$1" || { echo "expected '$2' in $1, but got: $(cat "$1")"; exit 1; }
}

mkdir live
cat > live/1.mpd <<'END'
<MPD xmlns="urn:mpeg:dash:schema:mpd:2011" type="dynamic"><Period id="p"><AdaptationSet>
  <SegmentTemplate media="$Number$.m4s"><SegmentTimeline><S d="2" r="2"/></SegmentTimeline></SegmentTemplate>
  <Representation id="a"/>
</AdaptationSet></Period></MPD>
END

expect_exit 0 "$PROGRAM" audit live
expect_text out '0 problems in 1 manifest'

expect_exit 0 "$PROGRAM" at 3 live
expect_text out '2s to 4s: 2.m4s (in 1.mpd)'

expect_exit 2 "$PROGRAM" at 3 missing
expect_text err 'no such file or folder'

expect_exit 0 "$PROGRAM" --help
expect_text out usage
