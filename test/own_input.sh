#!/bin/sh
# Only the built program can have its standard input redirected from a file.
set -e
refusal="the output would replace the input, which even --replace doesn't allow"
python3 "$(dirname "$0")/../demo/drums.py" encode.in 0.5
"$PROGRAM" encode encode.in -o cut.in
cp cut.in decode.in

for command in encode "cut -s 23" decode; do
  input=${command%% *}.in
  cp "$input" kept
  ln -sf "$input" link
  for output in "$input" link; do
    for option in "" --replace; do
      status=0
      "$PROGRAM" $command - -o "$output" $option <"$input" 2>message || status=$?
      cmp "$input" kept
      test "$status $(cat message)" = "1 drumcode: \"$output\": $refusal"
    done
  done

  # Another file is replaced, even if it has the same bytes.
  "$PROGRAM" $command - -o kept --replace <"$input"
  "$PROGRAM" $command "$input" -o - | cmp - kept
done

# A list of songs is an input too.
printf '0 0.2 Welcome\n' >songs.txt
cp songs.txt kept
status=0
"$PROGRAM" encode encode.in --songs - -o songs.txt <songs.txt 2>message || status=$?
cmp songs.txt kept
test "$status $(cat message)" = "1 drumcode: \"songs.txt\": $refusal"

# split only learns its files' names from the stream, after it has read it.
mkdir songs
printf '0 0.2 A\n0.2 0.4 B\n' | "$PROGRAM" encode encode.in --songs - -o day.drum
cp day.drum "songs/02 B.drum"
ln -sf "songs/02 B.drum" link
for input in - link /dev/stdin; do
  status=0
  "$PROGRAM" split "$input" -o songs --replace <link >names 2>message || status=$?
  cmp day.drum "songs/02 B.drum"
  test "$status $(cat names message)" = "1 01 A.drum
drumcode: \"songs/02 B.drum\": $refusal"
done

"$PROGRAM" split - -o songs --replace <day.drum
"$PROGRAM" cut day.drum --song 2 -o - | cmp - "songs/02 B.drum"

# In each of these, the command can't see which file it's reading.
is_kept() {
  cp "$1" kept
  status=0
  sh -c "$2 -o $1" 2>message || status=$?
  cmp "$1" kept
  test "$status $(cat message)" = "1 drumcode: \"$1\": it may be the input, and is only replaced with --replace"
}

printf 'start end name\n0 0.2 Welcome\n' >list.txt
is_kept list.txt 'exec <list.txt; read -r heading; "$PROGRAM" encode encode.in --songs -'
is_kept cut.in 'cat cut.in | "$PROGRAM" cut - -s 23'
is_kept cut.in '"$PROGRAM" cut - -s 23 <>cut.in'

# A pipe hides it just as well when it has a name.
is_kept cut.in 'cat cut.in | "$PROGRAM" cut /dev/stdin -s 23'
is_kept list.txt 'tail -n 1 list.txt | "$PROGRAM" encode encode.in --songs /dev/fd/3 3<&0'
