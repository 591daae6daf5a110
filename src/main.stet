// Runs a command, and decides which files it may save over. Only this module, with its parts, reads
// or writes files. The rules for saving are here because their claims cover the whole program.
part command/encode, command/cut, command/split, command/decode, command/list
part command/read_recording, command/read_stream

import cli
import error
import file_details
import io
import system
import ./command_line { Command, Cut, Decode, Encode, SongNumber, Split, StreamSize }
import ./encoder
import ./file_name { file_name }
import ./header { Header }
import ./listing
import ./player
import ./song_list
import ./stream { Stream }
import ./tile { Tiled, Tiler }
import ./tone { SampleRate, Tone }
import ./wav

fn main() -> u8 {
  command = cli.read<Command>("drumcode") catch e { return cli.report(e) }
  if command.reads_stdin_twice() {
    return cli.report(cli.invalid("drumcode", "the recording and the songs can't both be -"))
  }

  run(command) catch e { return io.report(1, "drumcode: {e}") }
  0
}

fn run(command: Command) {
  match command {
    :encode(input, options) => encode(input.path(), options)
    :cut(input, options) => cut(input.path(), options)
    :split(input, options) => split(input.path(), options)
    :decode(input, options) => decode(input.path(), options)
    :list(input) => list(input.path())
  }
}

fn read_all(from: Path?) -> List<u8> { io.reader_or_stdin(from).read_all() }

// Where a command's one result goes, which is standard output if there's no path.
type Output { path: Path?, protection: Protection }

// A command starts with this, so that a protected file is refused before any work is done.
fn Output.new(take path: Path?, take protection: Protection) -> Output {
  if path is some(file) { protection.check(file) }
  Output { path, protection }
}

// Checks again, since a file may have come in the meantime.
fn Output.save(self, fill: fn(fn([u8]) fails io.Error) fails io.Error) {
  if @path is some(file) { @protection.check(file) }
  io.save_or_print(@path, add => fill(add))
}

// Where an input comes from.
type Origin = named(Path) | redirected(system.Stat) | piped

// Ask this before reading, since standard input always looks like a pipe once it's been read.
fn origin_of(from: Path?) -> Origin {
  if from is some(path) { return :named(path) }
  if Stdin.stat_file() is :ok(file) { :redirected(file) } else { :piped }
}

claim before Stdin.stat_file() {
  every io.reader_or_stdin(from) returned _ { from is not none }
}

// Says which files a command may not save over.
type Protection { inputs: List<Origin>, may_replace: Bool }

table Refusal    | reason: LogLine {
  input          | "the output would replace the input, which even --replace doesn't allow"
  wav_file       | "it's a WAV file, and is only replaced with --replace"
  possible_input | "it may be the input, and is only replaced with --replace"
}

fn Protection.new(inputs: [Path?], may_replace: Bool) -> Protection {
  Protection { inputs: inputs.map(from => origin_of(from)), may_replace }
}

fn Protection.check(self, output: Path) {
  if @refusal(output) is some(refusal) { fail error.other("{output}: {refusal.reason}") }
}

fn Protection.refusal(self, output: Path) -> Refusal? {
  if @is_input(output) { return :input }
  if @may_replace or not has_contents(output) { return none }
  if is_wav_file(output) { return :wav_file }
  if @has_hidden_input() { :possible_input } else { none }
}

fn Protection.is_input(self, output: Path) -> Bool {
  @inputs.any(origin => match origin {
    :named(input) => io.is_same_file(input, output)
    :redirected(input) => io.stat(output) is some(file) and file.is_same_file(input)
    :piped => false
  })
}

// Whether an input could be coming from any file. Standard input always counts, so that the rule
// doesn't depend on how the shell set it up.
fn Protection.has_hidden_input(self) -> Bool {
  @inputs.any(origin => match origin {
    :named(input) => io.stat(input) is some(file) and file.kind is :pipe
    :redirected(_) | :piped => true
  })
}

// Whether it's an ordinary file that isn't empty.
fn has_contents(path: Path) -> Bool {
  io.stat(path) is some(file) and file.kind is :file and file.size > 0
}

fn is_wav_file(path: Path) -> Bool {
  io.open(path).read_exact(0, 4) is some(mark) and wav.is_mark(mark)
}

// Nothing is saved over an input that's named. The same goes for the file behind standard input,
// but only if the system says which that is. It doesn't for a pipe, for `<>`, or for a `<` whose
// start something else has read, so those are left to the next rule.
claim before io.save_or_print(to, _) {
  if to is some(output) { differs_from_inputs(output) }
}

claim before io.save(output, _, _) { differs_from_inputs(output) }

spec fn differs_from_inputs(output: Path) -> Bool {
  every io.reader_or_stdin(from) returned _ {
    match from {
      some(input) => io.is_same_file(input, output) returned false
      none => differs_from_stdin(output)
    }
  }
}

spec fn differs_from_stdin(output: Path) -> Bool {
  any Stdin.stat_file() returned source {
    if source is :ok(input) {
      any io.stat(path) returned found {
        path == output and not (found is some(file) and file.is_same_file(input))
      }
    }
  }
}

// Without --replace, nothing is saved over a WAV file, or over any file that may be behind an
// input.
claim before io.save_or_print(to, _) {
  if to is some(output) { is_told_to_replace() or loses_nothing(output) }
}

claim before io.save(output, _, _) { is_told_to_replace() or loses_nothing(output) }

spec fn is_told_to_replace() -> Bool {
  any cli.read<Command>(_, _, _, _, _) returned command {
    match command {
      :encode(_, options) => options.may_replace
      :cut(_, options) => options.may_replace
      :split(_, options) => options.may_replace
      :decode(_, options) => options.may_replace
      :list(_) => false
    }
  }
}

spec fn loses_nothing(output: Path) -> Bool {
  holds_nothing(output) or (is_not_wav(output) and knows_every_input())
}

spec fn knows_every_input() -> Bool {
  every io.reader_or_stdin(from) returned _ {
    from is some(input) and any io.stat(path) returned found {
      path == input and not (found is some(file) and file.kind is :pipe)
    }
  }
}

spec fn holds_nothing(output: Path) -> Bool {
  any io.stat(path) returned found {
    path == output and not (found is some(file) and file.kind is :file and file.size > 0)
  }
}

spec fn is_not_wav(output: Path) -> Bool {
  any io.File.read_exact(file, at, size) returned start {
    file.name == output.display()
      and (at, size) == (0, 4)
      and not (start is some(mark) and (mark == "RIFF".bytes or mark == "RF64".bytes))
  }
}

// There's no other way to change a file.
claim never uses files except [files.read, io.save, io.save_or_print]
