#!/bin/sh
# Tries outputs that are links, devices and pipes.
set -e
python3 "$(dirname "$0")/../demo/drums.py" drums.wav 0.5
"$PROGRAM" encode drums.wav -o drums.drum
cp drums.wav original
ln -s drums.wav link
ln drums.wav "Ìyàwó"

for output in drums.wav link "Ìyàwó"; do
  status=0
  "$PROGRAM" decode drums.drum -o "$output" 2>message || status=$?
  cmp drums.wav original
  test "$status $(cat message)" = "1 drumcode: \"$output\": it's a WAV file, and is only replaced with --replace"
done

"$PROGRAM" decode drums.drum -o link --replace
test -L link
"$PROGRAM" decode drums.drum -o - | cmp - drums.wav

# Only ordinary files that aren't empty are protected.
mkfifo pipe
: >empty
timeout 20 cat pipe >piped &
for output in /dev/null empty pipe /dev/stdout; do
  timeout 20 "$PROGRAM" decode - -o "$output" <drums.drum >printed
done
wait
for written in empty piped printed; do cmp "$written" drums.wav; done
