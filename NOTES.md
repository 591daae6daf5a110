# Notes

## Open questions about the spec
- **Does the rule for `-` cover a pipe that has a name?** The ticket only gives it for `-`, but
  `cat a.drum | drumcode cut /dev/stdin -s 1K -o a.drum` would break rule 6, and so would `<(cat a.drum)`.
  So an input that's any kind of pipe is taken like `-`, and needs `--replace` to replace a file.

## Rules that must always hold
1. A longer piece of a stream is always closer to the recording: each tone, as it's rounded and
   saved, lowers the squared error of what's played.
2. A stream that's cut anywhere after its header plays, and lasts exactly as long as the recording.
3. No tone starts before the recording or ends after it. With songs, a tone that isn't wholly inside
   one of them counts as outside the recording, so everything between songs is silent.
4. A sum that's too loud stays at full scale. It never wraps around to the other sign.
5. The most useful tones come first, as far as the search can tell, and cutting a stream gives the
   same bytes as encoding to that size. With songs, that order holds within each song.
6. A damaged file never crashes the command. Without `--replace`, a command never writes over its own
   input, which includes a list of songs. With it, an input that's named or comes by a plain `<` is
   still kept.
7. A WAV file that's accepted with no warning about its size has exactly the sound that it states,
   unless it states 0xFFFFFFFF.
8. No tone outside the recording is ever played, listed or saved, and no good tone before the first
   that's outside or hasn't arrived is lost.
9. Reading unfinished files and damaged streams changes no bytes that were given without a warning,
   except from a tone whose last byte is zero. Every stream that `encode` has written reads back whole,
   and every recording that it has accepted gives the same bytes.
10. A song that's taken out is exactly what encoding it alone gives for that many tones, and plays
    exactly as it does in the whole.
11. At every size, songs share the tones by length, however soft they are, until one has no more.
    Each next tone comes from the song with the fewest so far per sample, the earliest on a tie.
12. Each file that `split` saves has exactly the bytes that `cut --song N` gives at the same size.
13. Whatever the songs are called, no two share a file, and each file is directly in the folder.
14. Without `--replace`, no command replaces a WAV file, which is any that begins with `RIFF` or `RF64`.
15. A download that's padded with zeros from anywhere after its header gives exactly the tones that
    arrived whole.

## Other rules
- Channels are averaged into one 16-bit channel, so that every byte goes to the drum. Sound that's in
  opposite phase in two channels cancels.
- If the average has less than a tenth of the energy that a channel has on average, over the whole
  recording, `encode` warns, after any warning about the file's size and before its report. The
  energies are those of the file's own samples, before they're rounded to 16 bits or held at full
  scale. They're added up in floating point, so a long or 32-bit recording that's within a rounding
  error of a tenth may go either way. Silence and a single channel never get this warning.
- That warning measures the whole recording even when only its songs are encoded. So loud talk can
  hide a lead that was wired backwards for one song.
- If the average of any frame's channels is above 1 or below -1, anywhere in the recording, `encode` warns
  once that the sound is clipped, after its other warnings and before its report. Exactly 1, and integer
  files, never get that. The channels are added up in floating point, so an average that's within a
  rounding error of 1 may go either way.
- A tone must fit whole in the recording. A stroke that the recording cuts off is described by
  several shorter tones.
- The error that has to fall is that of what's played: between the 16-bit recording and the 16-bit
  samples that are decoded, after loud sums have been held at full scale.
- A rough order is enough. The search only tries long tones at low pitches, so it underrates a high
  bell: one at 6 kHz that was third in use came 55th.
- Tones overshoot where a recording sits flat just under full scale, as after a hard limiter. That's
  an accepted limit, and so is the time that it takes. On the demo, made ten times as loud and held
  at 32,000, it's 3% of the error at the default size, and half of it at ten times that. Ten seconds
  of a constant 32,600 take over two minutes to encode.
- A size counts the whole header, and is rounded down to a whole tone. K is 1,000 bytes and Ki is
  1,024. A size under 12 is a wrong command line. One of 12 or more that can't hold a header's songs
  exits with 1, giving the bytes needed. Cutting to more than a stream has keeps all of it.
- `encode` stops short of the size when it finds no tone that helps, so silence is just a header. It
  reports its tones, bytes and error on standard error. With songs, it measures only the songs.
- A recording gives the same stream on any number of cores, with or without vector instructions.
- It's never meant to be lossless. In particular, every tone fades out inside the recording, so
  sound in the last two or three samples is mostly lost. And where a tone overshoots a loud sample,
  that sample can stay at full scale, and the sound just around it may get no more tones.
- Part of a tone at the end of a stream is left out, with a warning, and the command still succeeds.
- A stream ends just before its first tone that lies outside the recording, or whose last byte is zero.
  The command succeeds, and its one warning gives that tone's offset, even if `cut` wouldn't have kept it.
  If that byte is zero, it says that the tone hasn't arrived, even if it also lies outside. A header
  that's cut short or impossible is refused, as is one whose songs break the rules for a list.
- This format gets no checksum, so other damage changes the sound without a message. One flipped bit
  in the header can turn three seconds into a WAV file of 2 GB.
- A WAV file is unfinished if it states a size of 0 and anything but whole chunks follows, if it ends
  before its stated size, or if it states 0xFFFFFFFF, as a pipe does, and ends partway through a frame.
  It's encoded as a correct file of all its whole frames would be, with one warning about its size.
  If a frame has a sample that isn't finite, even one that's part of a tag, the file ends just before the
  first such frame, and that warning says so. Only the earlier frames count for the other warnings.
  What follows a size of 0 is kept in memory for as long as it may be tags, which can be all of it.
- A last tag that's one byte short counts as a whole chunk, even if its size is even.
- A file that stops right after the header of its sound is unfinished, if it states any sound. It
  gives the warning and an empty stream.
- If any other WAV file goes on after its stated size with anything but whole chunks, such as tags,
  the rest is left out, with a warning, and the command still succeeds. That includes a header that
  counts only the first part of the sound, such as a pipe's that states 0x7FFFF000 and goes on past
  2 GiB. That one is refused if its size isn't whole frames, as with 24 bits.
- A WAV file is refused if it ends before its sound begins, or if it has all of a stated size that
  isn't whole frames. So is one with a sample that isn't finite, unless it's unfinished. Finite samples
  past full scale are held there, however large they are.
- A recording can have up to 2,147,483,629 samples, which is all that the decoded WAV file can hold.
  A longer one is refused as soon as that many have been read.
- A time in a list of songs is seconds, M:SS or H:MM:SS. Its first number and its fraction can have
  any number of digits, so `90:00` is an hour and a half. It's rounded exactly to the nearest sample,
  halves up, and songs are judged after that rounding. A song stops just before its end sample.
- A time's fraction has digits on both sides of its point, so `.5` and `5.` aren't times.
- There are 1 to 255 songs, in order, inside the recording, none empty or overlapping. A name has 1 to
  255 bytes of UTF-8 and no control characters, which are U+0000 to U+001F and U+007F to U+009F. So a
  tab inside a name is refused. Two songs can have the same name.
- A list that's refused exits with 1, naming its first bad line. Blank lines are counted. Giving `-`
  for both the list and the recording exits with 2.
- `--song` takes digits alone. A song that the stream doesn't have exits with 1, however large its
  number is. One whose tones haven't arrived yet is taken out as silence of its length.
- `split` calls a file by the song's number, a space, its name and `.drum`. The number has two digits,
  or three if the stream has 100 songs or more. Each of `/ \ : * ? " < > |` becomes `_`, and the name is
  shortened to the whole code points in its first 100 bytes. Nothing else in it changes.
- `split` saves the songs in order, even those with no tones yet, and prints each file's name once it's
  saved. It replaces a file of that name, unless that's protected, and leaves all others alone. A partial
  or damaged stream gets its warning once.
- `split` exits with 1 and saves nothing if the stream has no songs or the folder doesn't exist. It
  stops with 1 at the first file that it can't save, or name that it can't print. Leaving out `-o`, or
  giving `-o -`, exits with 2.
- `split` can't save over the stream that it's splitting, or at a symbolic link, even with `--replace`.
  It names the file and says which it is.
- An output file is written whole or not at all, and replaces a file of that name unless that's
  protected. With `-o -`, the command doesn't check where the shell sends standard output. With
  `-o /dev/stdout`, it takes that as a link to the file.
- A protected file is left alone, and the command names it and exits with 1. `encode`, `cut` and `decode`
  look before they read any input, and again before they save. `split` looks before each save. A file
  that can't be read may be a WAV file, so it's only replaced with `--replace`.
- A command that's killed while it saves leaves a hidden file beside the output, until the next save
  to that name.
- The exit code is 1 if a file can't be read, understood or written, and 2 for a wrong command line.
