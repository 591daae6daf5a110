// Reads a list of songs, which has a line such as "12:30 15:02.5 The bride arrives" for each.
import ./header { Header }
import ./song { Misfit, Song, next_song, songs_fit }
import ./tone { SampleCount, SampleRate, max_samples }

const blanks = ascii_set(" \t")

// Later than the end of any recording, in seconds or in samples.
const too_late = max_samples + 1

// Lines count from 1.
pub type BadList = no_songs | bad_line(number: Int, reason: LogLine)

BadList is Shown {
  fn text(self) -> LogLine {
    match self {
      :no_songs => "it has no songs"
      :bad_line(number, reason) => "line {number}: {reason}"
    }
  }
}

table Malformed | message: LogLine {
  not_utf8      | "it isn't UTF-8"
  incomplete    | "a song needs a start, an end and a name"
  bad_time      | "a time has to be seconds, M:SS or H:MM:SS, with an optional decimal fraction"
}

// The header of a recording that has these songs.
pub fn parse(list: [u8], rate: SampleRate, sample_count: SampleCount) -> Header fails BadList {
  claim never panics
  claim if succeeds {
    result.rate == rate and result.sample_count == sample_count and result.songs.size > 0
  }

  var songs = List<Song>()
  text = (list.strip_prefix("\u{feff}") else list).replace("\r\n", "\n")
  for index, untrimmed in text.split('\n') {
    line = untrimmed.trim_chars(blanks)
    if line.is_empty() { continue }
    next = parse_song(line, songs, rate, sample_count) catch e {
      reason = match e {
        Malformed(fault) => fault.message
        Misfit(fault) => fault.message
      }

      fail :bad_line(index + 1, reason)
    }

    songs.push(next)
  }

  if songs.is_empty() { fail :no_songs }
  Header { rate, sample_count, songs }
}

fn parse_song(line: [u8], earlier: [Song], rate: SampleRate, sample_count: SampleCount) -> Song {
  proved require songs_fit(earlier, sample_count)

  claim if succeeds { songs_fit(earlier + [result], sample_count) }

  text = line.utf8() else fail Malformed.not_utf8
  (start, after_start) = split_field(text)
  (end, name) = split_field(after_start)
  next_song(earlier, sample_count, sample_at(start, rate), sample_at(end, rate), name)
}

// The first field, and what follows the blanks after it.
fn split_field(text: Str) -> (Str, Str) {
  (field, some(rest)) = text.cut_in(blanks) else fail Malformed.incomplete
  (field, rest.trim_start_chars(blanks))
}

// The nearest sample to a time, with halves rounded up.
fn sample_at(time: Str, rate: SampleRate) -> Size {
  (clock, fraction) = time.cut('.')
  seconds = match clock.split(':').list() {
    [s] => number_in(s)
    [m, ss] => number_in(m) * 60 + sixtieths_in(ss)
    [h, mm, ss] => number_in(h) * 3600 + sixtieths_in(mm) * 60 + sixtieths_in(ss)
    else => fail Malformed.bad_time
  }

  whole = min(seconds, too_late) * rate
  min(whole + rounded_share(digits_in(fraction else "0"), rate), too_late)
}

type Digit = Int where 0 <= it <= 9

fn digits_in(text: Str) -> List<Digit> {
  if text.is_empty() { fail Malformed.bad_time }
  text.bytes.map(byte => Digit.of(Int(byte) - '0') else fail Malformed.bad_time)
}

fn number_in(text: Str) -> Size {
  claim if succeeds { result <= too_late }

  var number = 0
  for digit in digits_in(text) { number = min(10 * number + digit, too_late) }
  number
}

fn sixtieths_in(text: Str) -> Size {
  number = number_in(text)
  if text.size != 2 or number >= 60 { fail Malformed.bad_time }
  number
}

// The fraction whose decimal places these are, as a numerator over 10 to the power of their count.
spec fn numerator_of(places: [Digit]) -> Int {
  if places.size == 0 {
    0
  } else {
    places[0] * 10.power(places.size - 1) + numerator_of(places[1..])
  }
}

// Whether `whole` is that fraction times `factor`, rounded down.
spec fn is_floor(whole: Int, factor: Int, places: [Digit]) -> Bool {
  one = 10.power(places.size)
  whole * one <= factor * numerator_of(places) < (whole + 1) * one
}

// Multiplies a fraction by the rate, from its last place to its first, so that every place counts.
fn rounded_share(places: [Digit], rate: SampleRate) -> Size {
  // It's exactly the nearest whole number, and the higher of two that are as near.
  spec one = 10.power(places.size)
  claim (2 * result - 1) * one <= 2 * rate * numerator_of(places) < (2 * result + 1) * one

  var halves = 0
  for at, digit in reverse places {
    // `halves` is the places so far, times twice the rate, rounded down.
    invariant 0 <= halves < 2 * rate and is_floor(halves, 2 * rate, places[at..])

    halves = (2 * rate * digit + halves) / 10
  }

  (halves + 1) / 2
}
