# Reviews

## 2027-01-09, of commit 248d13d
One bug was found. It loses data, but it takes an unusual shell line and a mistaken `-o`.

### Bug: a file that comes by `<` is replaced if the shell has read the start of it
With drums.wav from README.md, skip the heading of a list of songs, and name the list as the output:

    printf 'start end name\n0 9.5 Welcome\n' > list.txt
    { read -r heading; drumcode encode drums.wav --songs - -o list.txt; } < list.txt

- **The right answer** is to exit with 1, say "the output would replace the input" and leave list.txt
  alone, as it does when no line is skipped. NOTES.md's rule 6 says that a command never writes over
  its input. An output is "refused if it's the input, whether that's named or comes by `<`", and the
  only exceptions given are a pipe and `<>`. README.md called this proved.
- **The program** exits with 0 and its usual report, and list.txt is now a stream. The list is gone.

A recording is lost in the same way, and so is a stream that's given to `cut`:

    { printf junk; cat drums.wav; } > rec.wav
    { head -c 4 >/dev/null; drumcode encode - -o rec.wav; } < rec.wav

### For the owner to decide
Each of these is as NOTES.md or the ticket says, but could hurt a user.
1. **Should a pipe be able to lose the recording?** `cat a.wav | drumcode encode - -o a.wav` replaces
   the WAV file with its stream, and exits with 0. `cut - -o a.drum <>a.drum` replaces its input too.
2. **Should a float recording that goes past full scale get a warning?** 32-bit float recorders make
   these on purpose, to be turned down later. Two seconds of the demo, peaking at four times full
   scale, were clipped with no warning. The report said that the error was 27 dB below the sound, but
   against the file it's 12 dB, at the best volume. At the other end, with a peak of 0.00001, the
   report is "0 tones in 12 bytes, with no error".
3. **Should one bad sample lose all of an unfinished float recording?** Two good seconds with a stated
   size of 0, followed by 512 bytes of 0xFF as on an erased memory card, are refused with 1.
4. **Should a download that's padded with zeros get a warning?** Some downloaders make the file at its
   full size first. With 500 of 9,998 tones arrived and zeros for the rest, `list` counts 9,998 tones,
   and `decode` plays the 500 with a click at the start. Neither warns.
5. **Should `split` replace a song with less of it, unasked?** Splitting the first 182 bytes of a
   download into a folder of whole songs left files of 34 to 56 bytes. There was no warning, because
   the download happened to stop at the end of a tone.
6. **Should idle channels count as channels that cancel?** A 16-channel file with one microphone and 15
   silent channels is told that "the channels cancel each other", though it's only made softer.

The two open questions in NOTES.md behave as it says. With a symbolic link, the user first gets a line
about package.stet, and then just "access is denied". The limits that the owner has already accepted
are as described: ten seconds of a constant 32,600 took three minutes, and one flipped bit in a header
made 30 seconds into nearly seven hours.

### What was tried, and found right
- **`split`:** 300 generated streams of 1 to 255 songs, with awkward names, sizes and damage, against a
  model in Python and `cut --song`. Oddly named folders, a folder or a link in a file's place, a save
  that fails partway, a full or closed output, six runs at once, and a stream joined to itself.
- **The search:** some 3,300 generated recordings of up to 740,000 samples, about a third with songs.
  None crashed, each decoded to its length, and each report matched the measured error. Also 33 hard
  signals such as offsets, clicks and square waves, 20 minutes of hum and of a metronome, sizes up to
  3 MB, and a recording of over 2^30 samples, with and without songs.
- **WAV files:** 16, 24 and 32-bit integers and both floats, with 1, 2 and 6 channels and four kinds of
  stated size. Tags, chunks that look like sound, two files joined, and a pipe that gives single bytes.
- **Lists of songs:** line endings, a byte order mark, times at a sample's edge, a million decimal
  places, and odd names.
- **The rest:** the longest stream that a header allows, the commands piped into each other, other
  spellings of the input's path as the output, and README.md's table of sizes.
