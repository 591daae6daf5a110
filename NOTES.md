# Notes

## Open questions about the spec
- **Is one channel enough?** The spec doesn't say. Channels are averaged into one 16-bit channel, so
  that every byte goes to the drum. Sound that's in opposite phase in two channels cancels.
- **May a tone begin inside the recording and ring past its end?** Taken as no: the whole tone has
  to fit. A stroke that the recording cuts off is described by several shorter tones.
- **Which error has to fall?** The one that a listener gets: between the 16-bit recording and the
  16-bit samples that are decoded, after loud sums have been held at full scale.

## Rules that must always hold
1. A longer piece of a stream is always closer to the recording: each tone, as it's rounded and
   saved, lowers the squared error of what's played.
2. A stream that's cut after any whole tone plays, and lasts exactly as long as the recording.
3. No tone starts before the recording or ends after it.
4. A sum that's too loud stays at full scale. It never wraps around to the other sign.
5. The most useful tones come first, and cutting a stream gives the same bytes as encoding to that
   size.
6. A damaged file never crashes the command, and a command never writes over its own input.
