// These tests run the real main on a simulated machine. This file has the helpers that they share,
// and then the tests of which files are saved over. Each part in command/ has the rest beside it.
import server/scenarios {
  CommandResult, check_all_or_nothing, read_file, read_file_bytes, run_command, start_command,
  write_file,
}
import ./stream_files { short_stream, stream_with, three_tones, wedding }
import ./wav_files { day_recording, short_take }

fn with_tool(scene: fn()) {
  scenarios.run(main, autostart: false, files: [("in.drum", short_stream())], scene)
}

// The songs of `day_recording()`.
const day_songs =
  "0\t0.015625\tWelcome\n0.019531\t0.027344\tThe bride arrives\n0.027344\t0.031250\tA pause\n"

fn with_day(scene: fn()) {
  with_tool(() => {
    write_file("day.wav", day_recording())
    write_file("songs.txt", day_songs)
    scene()
  })
}

// The files that `split` makes of `wedding()`.
const welcome = "01 Welcome.drum"
const bride = "02 The bride arrives.drum"

// The folder songs/ has one file of its own.
fn with_folder(scene: fn()) {
  with_tool(() => {
    write_file("day.drum", wedding())
    write_file("songs/other", "left alone")
    scene()
    expect read_file("songs/other") == "left alone"
  })
}

fn saved(path: Str) -> List<u8> { read_file_bytes(path) else panic("it wasn't written") }

// What a command gives for `-o -`. The tests only print streams whose bytes are all ASCII.
fn printed(stream_bytes: [u8], stderr: Str = "") -> CommandResult {
  CommandResult { stdout: stream_bytes.utf8() else panic("it isn't text"), stderr }
}

fn failure(message: Str) -> CommandResult {
  CommandResult { exit_code: 1, stderr: "drumcode: {message}\n" }
}

fn wrong_usage(message: Str) -> CommandResult {
  CommandResult { exit_code: 2, stderr: "drumcode: {message} (see --help)\n" }
}

fn too_small(needed: Int) -> CommandResult {
  failure("the size is too small: the header with its songs needs {needed} bytes")
}

fn own_input(path: Str) -> CommandResult {
  failure("\"{path}\": the output would replace the input, which even --replace doesn't allow")
}

fn kept_as_wav(path: Str) -> CommandResult {
  failure("\"{path}\": it's a WAV file, and is only replaced with --replace")
}

fn kept_as_possible_input(path: Str) -> CommandResult {
  failure("\"{path}\": it may be the input, and is only replaced with --replace")
}

const partway = "drumcode: the stream ends partway through a tone, which is left out\n"

fn not_arrived_at(offset: Int) -> Text {
  "drumcode: the tone at byte {offset} hasn't arrived, and the stream is read only up to it\n"
}

test "mistakes are reported, and nothing is written" with scenarios {
  with_tool(() => {
    write_file("text", "some other file")
    expect run_command("decode text -o out")
      == failure("can't read the stream: it isn't a drum stream")
    expect run_command("encode text -o out")
      == failure("can't read the recording: it isn't a WAV file")
    expect run_command("decode nothing -o out") == failure("\"nothing\": no such file or folder")
    expect run_command("cut in.drum -s 11 -o out").exit_code == 2
    expect read_file_bytes("out") is none
  })
}

test "whatever fails, the output is whole or absent" with scenarios {
  with_tool(() => check_all_or_nothing("decode in.drum -o out"))
}

test "an input is never replaced" with scenarios {
  with_tool(() => {
    for command in ["encode", "cut -s 12", "decode"] {
      expect run_command("{command} in.drum -o ./in.drum {each("", "--replace")}")
        == own_input("./in.drum")
    }

    expect saved("in.drum") == short_stream()
  })
}

test "decode keeps the original recording" with scenarios {
  with_tool(() => {
    write_file("drums.drum", three_tones())
    write_file("drums.wav", short_take())
    outcome = run_command("decode drums.drum -o drums.wav")
    expect saved("drums.wav") == short_take() and outcome == kept_as_wav("drums.wav")
    expect run_command("decode drums.drum -o drums.wav --replace") == CommandResult {}
    expect wav.parse(saved("drums.wav")).samples.size == 96
  })
}

test "a file is kept just when it begins like a WAV file" (rest: List<u8>) with scenarios {
  path = "songs/{welcome}"
  command = each(
    "encode take.wav -s 12 -o '{path}'",
    "cut day.drum -s 1K -o '{path}'",
    "decode day.drum -o '{path}'",
    "split day.drum -o songs",
  )

  with_folder(() => {
    write_file("take.wav", short_take())
    success = run_command(command)
    expected = saved(path)
    for start in ["RIFF", "RF64", "RIF", "riff", " RIFF", "GDS1", ""] {
      older = concat([start, rest])
      write_file(path, older)
      if older.starts_with("RIFF") or older.starts_with("RF64") {
        expect run_command(command) == kept_as_wav(path) and saved(path) == older
        expect run_command("{command} --replace") == success
      } else {
        expect run_command(command) == success
      }

      expect success.exit_code == 0 and saved(path) == expected
    }
  })
}

test "a WAV file is kept before any input is read, and also if it comes later" with scenarios {
  (command, input) = each(
    ("encode - -s 12", short_take()),
    ("cut - -s 1K", three_tones()),
    ("decode -", three_tones()),
  )

  with_tool(() => {
    slow = start_command("{command} -o out")
    expect slow.wait_for_exit(1s) is none
    expect run_command("decode in.drum -o out") == CommandResult {}
    other = saved("out")

    waiting = start_command("{command} -o out")
    expect waiting.wait_for_exit(1s) == 1

    slow.type_bytes(input)
    slow.close_input()
    expect slow.wait_for_exit(1s) == 1 and slow.stderr() == kept_as_wav("out").stderr
    expect saved("out") == other
  })
}

test "a stream that's piped in isn't replaced" with scenarios {
  with_tool(() => {
    write_file("a.drum", three_tones())
    outcome = run_command("cut - --size 23 -o a.drum", input: three_tones())
    expect saved("a.drum") == three_tones() and outcome == kept_as_possible_input("a.drum")
  })
}

test "with --replace, a stream that's piped in is saved over an older file" with scenarios {
  with_tool(() => {
    write_file("a.drum", "an older file")
    expect run_command("cut - --size 33 -o a.drum --replace", input: three_tones())
      == CommandResult {}
    expect run_command("cut a.drum --size 1K -o -") == printed(three_tones()[..23])
  })
}

test "with - for any input, a file is kept just when it isn't empty" (older: List<u8>)
    with scenarios {
  path = "songs/{welcome}"
  (command, input) = each(
    ("encode - -s 12 -o '{path}'", day_recording()),
    ("encode - --songs songs.txt -s 71 -o '{path}'", day_recording()),
    ("encode day.wav --songs - -s 71 -o '{path}'", concat([day_songs])),
    ("cut - -s 1K -o '{path}'", wedding()),
    ("decode - -o '{path}'", wedding()),
    ("split - -o songs", stream_with([(0, 112, "Welcome")])),
  )

  with_day(() => {
    write_file(path, "")
    success = run_command(command, input: input)
    expected = saved(path)
    expect success.exit_code == 0 and not expected.is_empty()

    for contents in [input, concat(["-", older])] {
      write_file(path, contents)
      refusal = if contents.starts_with("RIFF") {
        kept_as_wav(path)
      } else {
        kept_as_possible_input(path)
      }

      expect run_command(command, input: input) == refusal and saved(path) == contents
      expect run_command("{command} --replace", input: input) == success and saved(path) == expected
    }
  })
}
