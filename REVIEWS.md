# Reviews

## 2027-01-09, of commit 248d13d
One bug was found. It loses data, but it takes an unusual shell line and a mistaken `-o`.

### Bug: a file that comes by `<` is replaced if the shell has read the start of it
With drums.wav from README.md, skip the heading of a list of songs, and name the list as the output:

    printf 'start end name\n0 9.5 Welcome\n' > list.txt
    { read -r heading; drumcode encode drums.wav --songs - -o list.txt; } < list.txt

- **The right answer** is to exit with 1, say "the output would replace the input" and leave list.txt
  alone, as it does when no line is skipped. NOTES.md's rule 6 says that a command never writes over
  its input. An output is "refused if it's the input, whether that's named or comes by `<`", and the
  only exceptions given are a pipe and `<>`. README.md called this proved.
- **The program** exits with 0 and its usual report, and list.txt is now a stream. The list is gone.

A recording is lost in the same way, and so is a stream that's given to `cut`:

    { printf junk; cat drums.wav; } > rec.wav
    { head -c 4 >/dev/null; drumcode encode - -o rec.wav; } < rec.wav

### For the owner to decide
Each of these is as NOTES.md or the ticket says, but could hurt a user.
1. **Should a pipe be able to lose the recording?** `cat a.wav | drumcode encode - -o a.wav` replaces
   the WAV file with its stream, and exits with 0. `cut - -o a.drum <>a.drum` replaces its input too.
2. **Should a float recording that goes past full scale get a warning?** 32-bit float recorders make
   these on purpose, to be turned down later. Two seconds of the demo, peaking at four times full
   scale, were clipped with no warning. The report said that the error was 27 dB below the sound, but
   against the file it's 12 dB, at the best volume. At the other end, with a peak of 0.00001, the
   report is "0 tones in 12 bytes, with no error".
3. **Should one bad sample lose all of an unfinished float recording?** Two good seconds with a stated
   size of 0, followed by 512 bytes of 0xFF as on an erased memory card, are refused with 1.
4. **Should a download that's padded with zeros get a warning?** Some downloaders make the file at its
   full size first. With 500 of 9,998 tones arrived and zeros for the rest, `list` counts 9,998 tones,
   and `decode` plays the 500 with a click at the start. Neither warns.
5. **Should `split` replace a song with less of it, unasked?** Splitting the first 182 bytes of a
   download into a folder of whole songs left files of 34 to 56 bytes. There was no warning, because
   the download happened to stop at the end of a tone.
6. **Should idle channels count as channels that cancel?** A 16-channel file with one microphone and 15
   silent channels is told that "the channels cancel each other", though it's only made softer.

The two open questions in NOTES.md behave as it says. With a symbolic link, the user first gets a line
about package.stet, and then just "access is denied". The limits that the owner has already accepted
are as described: ten seconds of a constant 32,600 took three minutes, and one flipped bit in a header
made 30 seconds into nearly seven hours.

### What was tried, and found right
- **`split`:** 300 generated streams of 1 to 255 songs, with awkward names, sizes and damage, against a
  model in Python and `cut --song`. Oddly named folders, a folder or a link in a file's place, a save
  that fails partway, a full or closed output, six runs at once, and a stream joined to itself.
- **The search:** some 3,300 generated recordings of up to 740,000 samples, about a third with songs.
  None crashed, each decoded to its length, and each report matched the measured error. Also 33 hard
  signals such as offsets, clicks and square waves, 20 minutes of hum and of a metronome, sizes up to
  3 MB, and a recording of over 2^30 samples, with and without songs.
- **WAV files:** 16, 24 and 32-bit integers and both floats, with 1, 2 and 6 channels and four kinds of
  stated size. Tags, chunks that look like sound, two files joined, and a pipe that gives single bytes.
- **Lists of songs:** line endings, a byte order mark, times at a sample's edge, a million decimal
  places, and odd names.
- **The rest:** the longest stream that a header allows, the commands piped into each other, other
  spellings of the input's path as the output, and README.md's table of sizes.

## 2027-01-09, a second review, of commit b398d74
No new bug was found. The code hasn't changed since the review above, and **its bug is still there**.

### For the owner to decide
None of these breaks a rule in NOTES.md, but each could hurt a user. drums.wav is README.md's.
1. **Should `decode` replace the original recording, unasked?** `decode drums.drum -o drums.wav` is the
   obvious thing to type. It swaps the only full copy for the lossy one, with no message and exit 0.
   For a 16-bit mono file, even the size stays the same, so the loss is easy to miss.
2. **Should there be a click where two songs touch?** Every tone fades out inside its song, so a stroke
   that rings across the join drops out and jumps back. With the songs `0 9 One` and `9 30 Two`, the
   decoded sound jumps by 7,103 in one sample at 9 s, which is over a fifth of full scale. The recording
   moves by 21 there, and by 10 when it's encoded without songs. At ten times the size, it's still 2,635.
3. **Should silence count toward the default size?** A recorder that loses power may leave zeros in the
   space that it had set aside. drums.wav with a stated size of 0 and 300 MB of zeros after it took
   113 seconds, nearly all on one core, and gave 3.8 MB. Alone, it takes under a second and gives 33 KB.
4. **Should RF64 files be read?** That's the form of WAV file that's used past 4 GB, which is about two
   hours of 24-bit stereo at 96 kHz. One is refused with "it isn't a WAV file", however short it is.
5. **Should sound in a second `data` chunk get a warning?** It's skipped as a tag. An empty `data` chunk
   followed by a full one gives "0 tones in 12 bytes, with no error". I made that file by hand, and know
   of no recorder that does.
6. **Should minutes that are written with a point get a warning?** `3.45 7.20 The bride arrives` is under
   four seconds of a ten-minute recording, and the rest plays as silence. `encode` doesn't say how much
   it kept.
7. **Should there be a way to say "to the end"?** `list` rounds the length, so it says 30.000 s for
   drums.wav less its last ten samples. A song that ends at `30.000` is then refused, and the message
   doesn't give the true length.

### What was tried, and found right
- **The same bytes everywhere:** 879 generated recordings of up to 3.4 million samples, with loops, ties,
  dropouts and clipping, against the plain encoder, on one to four cores. And 44 short ones in the
  release, ordinary and development builds, and under valgrind, which has no AVX-512.
- **Known answers:** 2,500 sounds decoded from one to five random tones, and encoded again. None crashed,
  and the median error was 61 dB down. The worst were clicks in the last few samples, as NOTES.md warns.
- **Time:** 1,376 ten-second mixes of drums, hum, buzz, wind, offsets and faint hiss, of which the slowest
  took four seconds on one core. Rates from 8 to 384 kHz. Ten minutes as 1 to 255 songs of very uneven
  lengths, which took as long as README.md says.
- **WAV files:** 1,500 generated ones, with 8-bit and extensible formats and up to eight channels, against
  a model in Python of the mix and the warnings. Broadcast chunks, and one WAV file inside another.
- **Files in use:** an input that grows, shrinks or is replaced while it's read, and a save that's
  interrupted, killed or over a size limit. Closed, full and non-blocking standard streams, a terminal,
  named pipes, hard links, `/dev/fd`, a 255-byte name, and odd spellings of sizes and options.
