# Notes

## Rules that must always hold
1. A longer piece of a stream is always closer to the recording. Each tone, as it's rounded and saved,
   lowers the squared error between the 16-bit recording and the 16-bit samples that are decoded.
2. A stream that's cut anywhere after its header plays, and lasts exactly as long as the recording. It
   gives exactly the tones that arrived whole, even if it's padded with zeros from there on.
3. No tone outside the recording is ever played, listed or saved, and no good tone before the first
   that's outside or hasn't arrived is lost. With songs, a tone that isn't wholly inside one of them
   counts as outside, so everything between songs is silent.
4. A sum that's too loud stays at full scale. It never wraps around to the other sign.
5. The most useful tones come first, as far as the search can tell, and cutting a stream gives the
   same bytes as encoding to that size. With songs, that order holds within each song.
6. Every stream that `encode` has written reads back whole. Every recording that it has accepted gives
   the same bytes, on any number of cores, with or without vector instructions.
7. A damaged file never crashes the command.
8. A command leaves a protected file alone, names it and exits with 1.
   - An input that's named or comes by a plain `<` is always protected. A list of songs is an input too.
   - Without `--replace`, so is a WAV file, which is any that begins with `RIFF` or `RF64`, and a file
     that can't be read, since it may be one.
   - Without `--replace`, if an input is `-` or any kind of pipe, so is every ordinary file that isn't
     empty. So a command never writes over its own input unless it's told to.
   - `encode`, `cut` and `decode` look before they read any input, and again before they save. `split`
     looks before each save. `-o /dev/stdout` counts as a link to wherever the shell sends standard
     output, and `-o -` isn't checked.
9. A WAV file that's accepted with no warning about its size has exactly the sound that it states,
   unless it states 0xFFFFFFFF.
10. At every size, songs share the tones by length, however soft they are, until one has no more.
    Each next tone comes from the song with the fewest so far per sample, the earliest on a tie.
11. A song that's taken out is exactly what encoding it alone gives for that many tones, and plays
    exactly as it does in the whole. `split` and `cut --song N` give it the same bytes at the same size.
12. Whatever the songs are called, no two share a file, and each file is directly in the folder.

## Other rules

### Reading a WAV file
- A file is unfinished in three cases: it states a size of 0 and anything but whole chunks follows, it
  ends before its stated size, or it states 0xFFFFFFFF, as a pipe does, and ends partway through a
  frame. It's encoded as a correct file of all its whole frames would be, even if it has none.
- If an unfinished file has a sample that isn't finite, even one that's part of a tag, it ends just
  before that frame, and its one warning about its size says so. Only the earlier frames count for the
  other warnings.
- What follows a size of 0 is kept in memory for as long as it may be tags, which can be all of it.
- Any other file gets the warning that it goes on if anything but whole chunks follows its stated size.
  That includes a header that counts only the first part of the sound, such as a pipe's that states
  0x7FFFF000 and goes on past 2 GiB.
- A last tag that's one byte short counts as a whole chunk, even if its size is even.
- A file is refused if it ends before its sound begins, or if it has all of a stated size that isn't
  whole frames, as 0x7FFFF000 isn't with 24 bits. So is one with a sample that isn't finite, unless
  it's unfinished. Finite samples past full scale are held there, however large they are.
- A recording can have up to 2,147,483,629 samples, which is all that the decoded WAV file can hold.
  A longer one is refused as soon as that many have been read.

### What `encode` prints
- On standard error come any warning about the file's size, then the one that channels cancel, then the
  one that the sound is clipped, and last the report of its tones, bytes and error. Each comes at most once.
- Channels cancel if their average has less than a tenth of the energy that a channel has on average.
  The energies are those of the file's own samples, before they're rounded to 16 bits or held at full
  scale. Silence and a single channel never get this warning.
- The sound is clipped if the average of any frame's channels is above 1 or below -1. Exactly 1, and
  integer files, never get this warning.
- Both are worked out in floating point, so a recording that's within a rounding error of either line
  may go either way.
- Both measure the whole recording even when only its songs are encoded. So loud talk can hide a lead
  that was wired backwards for one song.

### The tones that `encode` finds
- It stops short of the size when it finds no tone that helps, so silence is just a header.
- It's never meant to be lossless. Every tone fades out inside the recording, so a stroke that the
  recording cuts off takes several shorter tones, and sound in the last two or three samples is mostly lost.
- A rough order is enough. The search only tries long tones at low pitches, so it underrates a high
  bell: one at 6 kHz that was third in use came 55th.
- Where a tone overshoots a loud sample, that sample can stay at full scale, and the sound just around
  it may get no more tones.
- Tones overshoot where a recording sits flat just under full scale, as after a hard limiter. That's
  an accepted limit, and so is the time that it takes. On the demo, made ten times as loud and held
  at 32,000, it's 3% of the error at the default size, and half of it at ten times that. Ten seconds
  of a constant 32,600 take over two minutes to encode.

### Streams and sizes
- A size counts the whole header, and is rounded down to a whole tone. K is 1,000 bytes and Ki is
  1,024. A size under 12 is a wrong command line. One of 12 or more that can't hold a header's songs
  exits with 1, giving the bytes needed. Cutting to more than a stream has keeps all of it.
- When a stream ends early at a bad tone, the warning gives that tone's offset, even if `cut` wouldn't
  have kept it. If the tone's last byte is zero, the warning says that it hasn't arrived, even if it
  also lies outside the recording.
- A header that's cut short or impossible is refused, as is one whose songs break the rules for a list.
  But one flipped bit in a header can still turn three seconds into a WAV file of 2 GB.

### Songs
- A time's first number and its fraction can have any number of digits, so `90:00` is an hour and a
  half. A fraction has digits on both sides of its point, so `.5` and `5.` aren't times.
- Songs are judged after their times are rounded to samples. A song stops just before its end sample.
- A name is UTF-8. The control characters that it can't have are U+0000 to U+001F and U+007F to U+009F,
  so a tab inside a name is refused. Two songs can have the same name.
- A list that's refused exits with 1, naming its first bad line. Blank lines are counted. Giving `-`
  for both the list and the recording exits with 2.
- `--song` takes digits alone. A song that the stream doesn't have exits with 1, however large its
  number is. One whose tones haven't arrived yet is taken out as silence of its length.

### `split`
- The number in a file's name has two digits, or three if the stream has 100 songs or more. A song's
  name is shortened by whole code points, and only changes as README.md says.
- It saves every song, even one with no tones yet. A partial or damaged stream gets its warning once.
- It exits with 1 and saves nothing if the stream has no songs or the folder doesn't exist. It stops
  with 1 at the first file that it can't save, or name that it can't print. Leaving out `-o`, or giving
  `-o -`, exits with 2.
- It can't save at a symbolic link, even with `--replace`. It names the file and says that it's a link.

### Every command
- An output file is written whole or not at all. It replaces a file of that name unless that's
  protected, and all other files are left alone.
- A command that's killed while it saves leaves a hidden file beside the output, until the next save
  to that name.
- The exit code is 1 if a file can't be read, understood or written, and 2 for a wrong command line.
