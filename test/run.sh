#!/bin/sh
# Tests the output and exit codes of the built program, $PROGRAM. It runs in an empty folder.
set -e
set -u

# Runs a command, saves what it prints in the files out and err, and checks its exit code.
expect_exit() {
  expected_code=$1
  shift
  code=0
  "$@" > out 2> err || code=$?
  if [ "$code" != "$expected_code" ]; then
    echo "$*: expected exit code $expected_code, but got $code: $(cat err)"
    exit 1
  fi
}

expect_text() {
  grep -qF -- "$2" "$1" || { echo "expected '$2' in $1, but got: $(cat "$1")"; exit 1; }
}

effects='--drift 5 --edge 2 --tolerance 5'

expect_exit 0 "$PROGRAM" --plate 96 --controls B3,B10,G3,G10 $effects
expect_text out 'PASS: every residual on 1,000 plates'

expect_exit 1 "$PROGRAM" --plate 96 --controls A1:B2 $effects
expect_text out FAIL

expect_exit 2 "$PROGRAM" --plate 96 --controls A1:H1 $effects
expect_text err 'all in one line'

# A picture is alone on standard output, even when that's named by its path.
expect_exit 0 "$PROGRAM" --plate 96 --controls B3,B10,G3,G10 $effects --out maps.svg
expect_exit 0 "$PROGRAM" --plate 96 --controls B3,B10,G3,G10 $effects --out /dev/stdout
cmp maps.svg out
expect_text err PASS

# The verdict goes to standard error here, and that's on a full disk.
expect_exit 3 sh -c '"$@" 2> /dev/full' sh "$PROGRAM" --plate 96 --controls A1:B2 $effects --out -

# A plate far larger than any that's sold.
expect_exit 1 "$PROGRAM" --plate 300x400 --controls A1:B2 $effects --plates 10 --out large.svg
expect_text large.svg '<title>KN400 '

# Other colours change no word of the report. These two have barely enough contrast.
mv out usual
expect_exit 1 "$PROGRAM" --plate 300x400 --controls A1:B2 $effects --plates 10 --out large.svg \
  --colours '#06FFFF, 91f300'
cmp usual out
expect_text large.svg "<rect x='254' width='2' height='20' fill='#91f300'/>"

# On such a plate too, the list from --trim can be given back to --unused.
large='--plate 300x400 --controls B2,B399,KM2 --unused rim --drift 5 --edge 2 --tolerance 1 --plates 10'
expect_exit 1 "$PROGRAM" $large --trim
expect_text out ' of 118601): '
expect_exit 0 "$PROGRAM" $large --trim --unused "$(sed -n '$s/.*): //p' out)" --out large.svg
expect_text out 'Sample wells to give up: none'
expect_text large.svg '<title>KN400 unused<'
python3 -c 'from xml.etree import ElementTree; ElementTree.parse("large.svg")'

# The exact figures hold up with a million controls, and with three that are barely out of line.
still='--plate 1000x1000 --drift 0 --edge 100 --tolerance 5 --plates 1'
expect_exit 1 "$PROGRAM" $still --controls A1:ALL1000
expect_text out '-99.60% in A1 '
expect_exit 1 "$PROGRAM" $still --controls A1,ALK998,ALL999
expect_text out 'magnifies noise in the controls up to 1410680.7 times'

expect_exit 0 "$PROGRAM" --help
expect_text out usage
