// The command. Only this module reads or writes files.
import cli
import error
import file_details
import io
import system
import ./command_line { Command, SongNumber, StreamSize }
import ./encoder
import ./file_name { file_name }
import ./header { Header }
import ./listing
import ./player
import ./song_list
import ./stream { Stream, tones_within }
import ./tile { Tiled, Tiler }
import ./tone { SampleRate, Tone }
import ./wav

// Nothing is saved over the input, whether that's named or is redirected to standard input.
claim before io.save_or_print(to, _) {
  if to is some(output) { differs_from_inputs(output) }
}

claim before io.save(output, _, _) { differs_from_inputs(output) }

spec fn differs_from_inputs(output: Path) -> Bool {
  every io.reader_or_stdin(from) returned _ {
    match from {
      some(input) => io.is_same_file(input, output) returned false
      none => differs_from_stdin(output)
    }
  }
}

spec fn differs_from_stdin(output: Path) -> Bool {
  any Stdin.stat_file() returned source {
    if source is :ok(input) {
      any io.stat(path) returned found {
        path == output and not (found is some(file) and file.is_same_file(input))
      }
    }
  }
}

// That only tells which file standard input is while none of it has been read.
claim before Stdin.stat_file() {
  every io.reader_or_stdin(from) returned _ { from is not none }
}

// Without --replace, nothing is saved over a WAV file, or over any file that may be behind an
// input.
claim before io.save_or_print(to, _) {
  if to is some(output) { is_told_to_replace() or loses_nothing(output) }
}

claim before io.save(output, _, _) { is_told_to_replace() or loses_nothing(output) }

spec fn is_told_to_replace() -> Bool {
  any cli.read<Command>(_, _, _, _, _) returned command {
    match command {
      :encode(_, options) => options.may_replace
      :cut(_, options) => options.may_replace
      :split(_, options) => options.may_replace
      :decode(_, options) => options.may_replace
      :list(_) => false
    }
  }
}

spec fn loses_nothing(output: Path) -> Bool {
  holds_nothing(output) or (is_not_wav(output) and knows_every_input())
}

spec fn knows_every_input() -> Bool {
  every io.reader_or_stdin(from) returned _ {
    from is some(input) and any io.stat(path) returned found {
      path == input and not (found is some(file) and file.kind is :pipe)
    }
  }
}

spec fn holds_nothing(output: Path) -> Bool {
  any io.stat(path) returned found {
    path == output and not (found is some(file) and file.kind is :file and file.size > 0)
  }
}

spec fn is_not_wav(output: Path) -> Bool {
  any io.File.read_exact(file, at, size) returned start {
    file.name == output.display()
      and (at, size) == (0, 4)
      and not (start is some(mark) and (mark == "RIFF".bytes or mark == "RF64".bytes))
  }
}

claim never uses files except [files.read, io.save, io.save_or_print]

const default_tones_per_second = 100

fn read_all(from: Path?) -> List<u8> { io.reader_or_stdin(from).read_all() }

// Where an input comes from.
type Origin = named(Path) | redirected(system.Stat) | piped

// Ask this before reading, since standard input always looks like a pipe once it's been read.
fn origin_of(from: Path?) -> Origin {
  if from is some(path) { return :named(path) }
  if Stdin.stat_file() is :ok(file) { :redirected(file) } else { :piped }
}

// Says which files a command may not save over.
type Protection { input: Origin, list: Origin? = none, may_replace: Bool }

// Commands check before they start work, and again just before they save, since a file may have
// come in the meantime.
fn Protection.check(self, to: Path?) {
  output = to else return
  if is_input(output, @input) or (@list is some(list) and is_input(output, list)) {
    fail error.other(
      "{output}: the output would replace the input, which even --replace doesn't allow"
    )
  }

  if @may_replace { return }
  found = io.stat(output) else return
  if found.kind is not :file or found.size <= 0 { return }
  if io.open(output).read_exact(0, 4) is some(mark) and wav.is_mark(mark) {
    fail error.other("{output}: it's a WAV file, and is only replaced with --replace")
  }

  if may_be_any_file(@input) or (@list is some(list) and may_be_any_file(list)) {
    fail error.other("{output}: it may be the input, and is only replaced with --replace")
  }
}

// Standard input always counts, so that the rule doesn't depend on how the shell set it up.
fn may_be_any_file(origin: Origin) -> Bool {
  :named(path) = origin else return true
  io.stat(path) is some(file) and file.kind is :pipe
}

fn is_input(path: Path, origin: Origin) -> Bool {
  match origin {
    :named(input) => io.is_same_file(input, path)
    :redirected(input) => io.stat(path) is some(file) and file.is_same_file(input)
    :piped => false
  }
}

// A stream that's damaged after its header, or stops partway through a tone, still plays.
fn read_stream(from: Path?) -> Stream {
  // There's one warning if any bytes are left out, and otherwise none.
  claim if succeeds {
    any read_all(_) returned bytes {
      io.print_error.calls.size == if result.size() < bytes.size { 1 } else { 0 }
    }
  }

  bytes = read_all(from)
  parsed = stream.parse(bytes) catch e { fail error.other("can't read the stream: {e}") }
  if parsed.tones.size < tones_within(parsed.header, bytes.size) {
    has_arrived = stream.has_arrived(bytes, parsed.header.size(), parsed.tones.size)
    fault = if has_arrived { "lies outside the recording" } else { "hasn't arrived" }
    io.print_error(
      "drumcode: the tone at byte {parsed.size()} {fault}, and the stream is read only up to it"
    )
  } else if bytes.size > parsed.size() {
    io.print_error("drumcode: the stream ends partway through a tone, which is left out")
  }

  parsed
}

// The whole stream, or the one song that was asked for.
fn read_part(from: Path?, number: SongNumber?) -> Stream {
  whole = read_stream(from)
  wanted = number else return whole
  songs = whole.header.songs
  if wanted.digits.to_int() is some(n) and 1 <= n <= songs.size {
    return whole.take_out(songs[n - 1])
  }

  fail error.other("there's no song {wanted}: the stream has {songs.size}")
}

fn read_recording(from: Path?) -> (Tiled, SampleRate) {
  claim never panics
  claim if succeeds {
    any wav.Reader.finish(reader) returned ending {
      result.0.samples.size == reader.sample_count + ending.last_samples.size
        and result.1 == ending.rate
        and io.print_error.calls.size
          == Int(ending.size_fault is not none)
            + Int(ending.channels_cancel)
            + Int(ending.is_clipped)
    }
  }

  var input = io.reader_or_stdin(from), reader = wav.Reader.new(), tiler = Tiler.new()
  while input.next() is some(bytes) {
    invariant tiler.samples.size == reader.sample_count

    tiler.add(reader.add(bytes))
  }

  ending = reader.finish()
  tiler.add(ending.last_samples)
  if ending.size_fault is some(fault) { io.print_error("drumcode: {fault.warning}") }
  if ending.channels_cancel {
    io.print_error("drumcode: the channels cancel each other, so most of the sound is lost")
  }

  if ending.is_clipped {
    io.print_error("drumcode: the sound goes past full scale, and is clipped")
  }

  (tiler.finish(), ending.rate)
}

fn encode(from: Path?, to: Path?, size: StreamSize?, songs: cli.FileOrDash?, may_replace: Bool) {
  protection = Protection {
    input: origin_of(from),
    list: songs.map(file => origin_of(file.path())),
    may_replace,
  }

  protection.check(to)

  // The list is read first, since a recording can take a while.
  list_bytes = songs.map(file => read_all(file.path()))
  (recording, rate) = read_recording(from) catch wav.Problem(problem) {
    fail error.other("can't read the recording: {problem}")
  }

  header = if list_bytes is some(bytes) {
    song_list.parse(bytes, rate, recording.sample_count()) catch e {
      fail error.other("can't read the list of songs: {e}")
    }
  } else {
    Header { rate, sample_count: recording.sample_count() }
  }

  max_tones = if size is some(limit) {
    limit.tones_after(header)
  } else {
    (header.coded_samples() * default_tones_per_second).ceil_div(rate)
  }

  encoded = if header.songs.is_empty() {
    encoder.encode_tiles(recording, rate, max_tones)
  } else {
    encoder.encode_songs(recording, header, max_tones)
  }

  protection.check(to)
  io.save_or_print(to, add => add(encoded.stream.bytes()))
  io.print_error(listing.summarize(encoded))
}

// What `cut` and `split` both save of a stream.
fn bytes_within(take kept: Stream, size: StreamSize?) -> List<u8> {
  claim if succeeds { is_cut(result, (old kept).header, (old kept).tones, size) }

  if size is some(limit) { kept.truncate(limit.tones_after(kept.header)) }
  kept.bytes()
}

// Whether the bytes are just this header and as many of these tones as fit in the size.
spec fn is_cut(bytes: [u8], header: Header, tones: [Tone], size: StreamSize?) -> Bool {
  count = if size is some(limit) {
    ((limit.bytes - header.size()) / 11).clamp(0, tones.size)
  } else {
    tones.size
  }

  bytes.size == header.size() + 11 * count and stream.holds(bytes, header, tones[..count])
}

fn cut(from: Path?, to: Path?, size: StreamSize?, song: SongNumber?, may_replace: Bool) {
  claim never panics

  protection = Protection { input: origin_of(from), may_replace }
  protection.check(to)
  bytes = bytes_within(read_part(from, song), size)
  protection.check(to)
  io.save_or_print(to, add => add(bytes))
}

// Without decoding, a Path would take some private-use characters as escapes for other bytes.
fn path_in(folder: Path, name: Str) -> Path { "{folder}/{system.decode_file_name(name.bytes)}" }

fn split(from: Path?, folder: Path, size: StreamSize?, may_replace: Bool) {
  claim never panics

  // Each save is of the next song, taken out and cut to the size, under its name in the folder.
  claim before io.save(to, bytes, _) {
    any read_stream(source) returned whole {
      (songs, index) = (whole.header.songs, io.save.calls.size)
      source == from
        and index < songs.size
        and to == path_in(folder, file_name(songs, index))
        and is_cut(
          bytes,
          Header { rate: whole.header.rate, sample_count: songs[index].length() },
          songs[index].part_of(whole.tones),
          size,
        )
    }
  }

  // It only succeeds once it has saved every song.
  claim if succeeds {
    any read_stream(_) returned whole {
      io.save.calls.size == whole.header.songs.size > 0 and io.save never failed
    }
  }

  found = io.stat(folder) else fail io.error(folder, :missing)
  if found.kind is not :folder { fail io.error(folder, :not_folder) }
  protection = Protection { input: origin_of(from), may_replace }
  whole = read_stream(from)
  songs = whole.header.songs
  if songs.is_empty() { fail error.other("the stream has no songs") }
  for index, song in songs {
    name = file_name(songs, index)
    to = path_in(folder, name)
    if file_details.metadata(to, follow: false)?.kind == :link { fail io.error(to, :link) }
    protection.check(to)
    io.save(to, bytes_within(whole.take_out(song), size))
    io.write_stdout("{name}\n")
  }
}

fn decode(from: Path?, to: Path?, song: SongNumber?, may_replace: Bool) {
  claim never panics

  protection = Protection { input: origin_of(from), may_replace }
  protection.check(to)
  coded = read_part(from, song)
  protection.check(to)
  io.save_or_print(to, add => {
    add(wav.header(coded.header.rate, coded.header.sample_count))
    player.play(coded, block => add(wav.sample_bytes(block)))
  })
}

fn list(from: Path?) {
  claim never panics

  io.with_stdout(add => add(listing.describe(read_stream(from))))
}

fn run(command: Command) {
  match command {
    :encode(input, options) =>
      encode(input.path(), options.out.path(), options.size, options.songs, options.may_replace)
    :cut(input, options) =>
      cut(input.path(), options.out.path(), options.size, options.song, options.may_replace)
    :split(input, options) =>
      split(input.path(), options.out.path(), options.size, options.may_replace)
    :decode(input, options) =>
      decode(input.path(), options.out.path(), options.song, options.may_replace)
    :list(input) => list(input.path())
  }
}

fn main() -> u8 {
  command = cli.read<Command>("drumcode") catch e { return cli.report(e) }
  if command.reads_stdin_twice() {
    return cli.report(cli.invalid("drumcode", "the recording and the songs can't both be -"))
  }

  run(command) catch e { return io.report(1, "drumcode: {e}") }
  0
}
