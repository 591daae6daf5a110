// These tests run the real main on a simulated machine.
import server/scenarios {
  CommandResult, check_all_or_nothing, main_host, read_file, read_file_bytes, run_command,
  start_command, write_file,
}
import ./song { Song }
import ./stream { packed }
import ./stream_files {
  blessing, day_stream, from_hex, header_bytes, short_stream, stream_with, three_tones, tone_bytes,
  wedding,
}
import ./tone { Tone }
import ./wav_files { short_take }

fn with_tool(scene: fn()) {
  scenarios.run(main, autostart: false, files: [("in.drum", short_stream())], scene)
}

fn saved(path: Str) -> List<u8> { read_file_bytes(path) else panic("it wasn't written") }

fn failure(message: Str) -> CommandResult {
  CommandResult { exit_code: 1, stderr: "drumcode: {message}\n" }
}

fn own_input(path: Str) -> CommandResult {
  failure("\"{path}\": the output would replace the input, which even --replace doesn't allow")
}

fn wrong_usage(message: Str) -> CommandResult {
  CommandResult { exit_code: 2, stderr: "drumcode: {message} (see --help)\n" }
}

test "encoding to a size gives the same bytes as cutting to it" with scenarios {
  with_tool(() => {
    expect run_command("decode in.drum -o in.wav") == CommandResult {}
    expect run_command("encode in.wav -o whole").stderr.starts_with("25 tones in 287 bytes, with")
    expect run_command("encode in.wav -s 60 -o small").exit_code == 0
    expect run_command("cut whole -s 60 -o cut") == CommandResult {}
    expect saved("small").size == 56 and saved("small") == saved("cut")
  })
}

test "silence needs no tones" with scenarios {
  with_tool(() => {
    count = each(0, 500)
    silence = wav.header(8000, count) + List.filled(2 * count, u8(0))
    expect run_command("encode - -o out", input: silence)
      == CommandResult { stderr: "0 tones in 12 bytes, with no error\n" }
    expect run_command("decode out -o out.wav") == CommandResult {}
    expect saved("out.wav") == silence
  })
}

test "list shows each tone" with scenarios {
  expected = """
    2 tones, 0.250 s at 8000 Hz
    rank  bytes  start s  length s  from Hz  halfway Hz  peak dB
       1     23   0.0500    0.1280    250.0       312.5     -6.0
       2     34   0.0000    0.1280    250.0       203.1    -12.0

    """

  with_tool(() => {
    expect run_command("list in.drum") == CommandResult { stdout: expected }
  })
}

test "cut keeps the whole tones that fit" with scenarios {
  with_tool(() => {
    for (size, kept) in [("12", 12), ("22", 12), ("23", 23), ("33", 23), ("1K", 34)] {
      expect run_command("cut in.drum -s {size} -o out") == CommandResult {}
      expect saved("out") == short_stream()[..kept]
    }
  })
}

const partway = "drumcode: the stream ends partway through a tone, which is left out\n"

fn not_arrived_at(offset: Int) -> Text {
  "drumcode: the tone at byte {offset} hasn't arrived, and the stream is read only up to it\n"
}

fn too_small(needed: Int) -> CommandResult {
  failure("the size is too small: the header with its songs needs {needed} bytes")
}

test "cut keeps a header's songs, and counts them in the size" with scenarios {
  with_tool(() => {
    write_file("day.drum", day_stream())
    for size in [12, 45] {
      expect run_command("cut day.drum --size {size} -o out") == too_small(46)
      expect read_file_bytes("out") is none
    }

    for (size, kept) in [("46", 46), ("56", 46), ("57", 57), ("100", 90), ("1K", 101)] {
      expect run_command("cut day.drum --size {size} -o out") == CommandResult {}
      expect saved("out") == day_stream()[..kept]
    }
  })
}

test "list shows each song, with the tones that it has so far" with scenarios {
  with_tool(() => {
    lines = run_command("list -", input: day_stream()[..79]).stdout.lines().map(line => Text(line))
    expect lines[..3] == [
      "3 tones, 0.029 s at 4096 Hz",
      "song 1, 0.000 s to 0.012 s, 1 tone: Welcome",
      "song 2, 0.012 s to 0.027 s, 2 tones: Blessing",
    ]

    expect lines.size == 7 and lines[4].starts_with("   1     57 ")
  })
}

test "cut takes out one song, and a size then limits the new stream" with scenarios {
  with_tool(() => {
    write_file("day.drum", day_stream())
    for (options, kept) in [("2", 45), ("02", 45), ("2 --size 44", 34), ("2 --size 12", 12)] {
      expect run_command("cut day.drum --song {options} -o out") == CommandResult {}
      expect saved("out") == blessing()[..kept]
    }
  })
}

test "decode plays one song of a partial download" with scenarios {
  click = Tone { start: 42, span: 4, attack: 0, pitch: 0, glide: 5, curve: -4, phase: 0, level: 44 }
  partial = concat([
    header_bytes(60, [(0, 32, "Welcome"), (40, 52, "Blessing")]),
    tone_bytes(0, 32, level: 60),
    packed(click),
    tone_bytes(44, 52, level: 60)[..7],
  ])

  with_tool(() => {
    expect run_command("decode - --song 2 -o out", input: partial)
      == CommandResult { stderr: partway }
    expect saved("out")
      == wav.header(4096, 12) + wav.sample_bytes([0, 0, 37, 22, 11, 5, 3, 3, 0, 0, 0, 0])
  })
}

test "a song plays as it does in the whole, wherever the download stopped" with scenarios {
  with_tool(() => {
    for size in [46, 56, 57, 68, 80, 101] {
      write_file("got.drum", day_stream()[..size])
      outcome = run_command("decode got.drum -o whole.wav --replace")
      for (number, start, end) in [(1, 0, 48), (2, 48, 112)] {
        expect run_command("decode got.drum --song {number} -o song.wav --replace") == outcome
        expect wav.parse(saved("song.wav")).samples
          == wav.parse(saved("whole.wav")).samples[start..end]
        expect run_command("cut got.drum --song {number} -o song.drum") == outcome
        expect run_command("decode song.drum -o again.wav --replace") == CommandResult {}
        expect saved("again.wav") == saved("song.wav")
      }
    }
  })
}

test "a missing song exits with 1, and what isn't a song's number with 2" with scenarios {
  with_tool(() => {
    write_file("day.drum", day_stream())
    for command in ["cut", "decode"] {
      expect run_command("{command} in.drum --song 1 -o out")
        == failure("there's no song 1: the stream has 0")
      for number in ["3", "256", "99999999999999999999"] {
        expect run_command("{command} day.drum --song {number} -o out")
          == failure("there's no song {number}: the stream has 2")
      }

      for number in ["0", "00", "-1", "1.5", "two", "1K"] {
        expect run_command("{command} day.drum --song {number} -o out")
          == wrong_usage("--song must be a whole number from 1 up")
      }
    }

    expect run_command("cut day.drum -o out") == wrong_usage("--size is needed")
    expect read_file_bytes("out") is none
  })
}

const welcome = "01 Welcome.drum"
const bride = "02 The bride arrives.drum"

// The folder songs/ has one file of its own.
fn with_folder(scene: fn()) {
  with_tool(() => {
    write_file("day.drum", wedding())
    write_file("songs/other", "left alone")
    scene()
    expect read_file("songs/other") == "left alone"
  })
}

// The files that have come into songs/, at any depth.
fn new_files() -> List<Text> {
  paths = main_host().edit_disk(disk => disk.files.keys())
  paths
    .filter_map(path => Text(try path.strip_prefix("songs/")))
    .filter(name => name != "other")
    .sorted()
}

test "split saves each song, and replaces a file of its name" with scenarios {
  with_folder(() => {
    write_file("songs/{bride}", "an older file")
    for (option, kept) in [("", 45), ("--size 44", 34), ("-s 12", 12), ("--size 1K", 45)] {
      expect run_command("split day.drum -o songs {option}")
        == CommandResult { stdout: "{welcome}\n{bride}\n" }
      expect saved("songs/{bride}") == blessing()[..kept]
      expect new_files() == [welcome, bride]
    }
  })
}

test "split gives awkward names a file each" with scenarios {
  long = "drum ".repeat(19) + "fina"
  header = header_bytes(120, [
    (0, 48, "../Ìyàwó dé"),
    (48, 64, `Who: "Ade"?`),
    (64, 80, `Who: "Ade"?`),
    (80, 96, `a\b*<c>|d`),
    (96, 112, "{long}é!"),
  ])

  tones = concat([
    tone_bytes(0, 32, level: 60),
    tone_bytes(48, 64, level: 60),
    tone_bytes(16, 48, level: 52),
    tone_bytes(8, 24, level: 44),
    tone_bytes(96, 112, level: 48),
  ])

  names: List<Text> = [
    "01 .._Ìyàwó dé.drum",
    "02 Who_ _Ade__.drum",
    "03 Who_ _Ade__.drum",
    "04 a_b__c__d.drum",
    "05 {long}.drum",
  ]

  with_tool(() => {
    expect run_command("split - --size 44 -o .", input: header + tones)
      == CommandResult { stdout: names.join("\n") + "\n" }
    expect saved(names[0]) == concat([header_bytes(48), tones[..11], tones[22..33]])
    expect names.map(name => saved(name).size) == [34, 23, 12, 12, 23]
  })
}

test "split warns once of a partial download, and saves songs with no tones" with scenarios {
  with_folder(() => {
    expect run_command("split - -o songs", input: wedding()[..71])
      == CommandResult { stdout: "{welcome}\n{bride}\n", stderr: partway }
    expect saved("songs/{bride}") == header_bytes(64)
  })
}

test "split warns once of a padded download" with scenarios {
  with_folder(() => {
    expect run_command("split - -o songs", input: concat([wedding()[..87], List.filled(23, u8(0))]))
      == CommandResult { stdout: "{welcome}\n{bride}\n", stderr: not_arrived_at(77) }
    expect saved("songs/{bride}") == blessing()[..23]
  })
}

test "split saves just what cut gives, whatever the names, the size and the damage" (
  songs: [Song; 3],
  lost: u8,
  added: List<u8>,
  size: u8?,
) with scenarios {
  whole = stream_with([(0, 48, songs[0].name), (48, 112, songs[1].name), (115, 120, songs[2].name)])
  input = whole[..whole.size - lost % 56] + added
  option = if size is some(bytes) { "--size {12 + bytes % 40}" } else { "" }
  with_folder(() => {
    outcome = run_command("split - -o songs {option}", input: input)
    names = outcome.stdout.lines().map(line => system.decode_file_name(line.bytes))
    expect outcome.exit_code == 0 and names.size == 3 and new_files() == names
    for index, name in names {
      expect run_command("cut - --song {index + 1} -o out --replace {option}", input: input)
        == CommandResult { stderr: outcome.stderr }
      expect saved("songs/{name}") == saved("out") and not name.has('/')
    }
  })
}

test "split saves nothing without songs or a folder" with scenarios {
  with_folder(() => {
    expect run_command("split in.drum -o songs") == failure("the stream has no songs")
    expect run_command("split - -o songs", input: wedding()[..54])
      == failure("can't read the stream: it ends inside its header")
    expect run_command("split day.drum -o songs/missing")
      == failure("\"songs/missing\": no such file or folder")
    expect run_command("split day.drum -o songs/other")
      == failure("\"songs/other\": it isn't a folder")
    expect run_command("split day.drum") == wrong_usage("--out is needed")
    expect run_command("split day.drum -o -") == wrong_usage(
      "--out: - isn't accepted in place of a file. For a file with that name, write ./-"
    )
    expect run_command("split day.drum -o songs -s 11")
      == wrong_usage("--size must be a size of at least 12 bytes, such as 5000 or 20K")
    expect new_files().is_empty()
  })
}

test "split stops at a file that it can't save, such as its own input" with scenarios {
  three = stream_with([(0, 48, "A"), (48, 112, "B"), (112, 120, "C")])
  (input, refusal) = each(
    ("02 B.drum", own_input("songs/02 B.drum")),
    ("02 B.drum/inside", failure("\"songs/02 B.drum\": it's a folder")),
  )

  with_folder(() => {
    write_file("songs/{input}", three)
    expect run_command("split './songs/{input}' -o songs {each("", "--replace")}")
      == CommandResult { ..refusal, stdout: "01 A.drum\n" }
    expect new_files() == ["01 A.drum", input] and saved("songs/{input}") == three
  })
}

test "whatever fails, split leaves whole files, and prints only those it saved" with scenarios {
  with_folder(() => {
    write_file("songs/{bride}", "an older file")
    expect run_command("cut day.drum --song 1 -o first") == CommandResult {}
    failing = each(0..20)
    main_host().edit_disk(disk => { disk.failing_changes = [failing] })
    outcome = run_command("split day.drum -o songs")
    (first, second) = (read_file_bytes("songs/{welcome}"), saved("songs/{bride}"))
    expect first is none or first == saved("first")
    expect second == "an older file".bytes or second == blessing()
    match outcome.stdout.lines().size {
      0 => expect outcome.exit_code == 1 and second != blessing()
      1 => expect outcome.exit_code == 1 and first is not none
      else => expect outcome.exit_code == 0 and first is not none and second == blessing()
    }
  })
}

// A loud song, talk, a soft song and silence.
fn day_recording() -> List<u8> {
  wav.header(4096, 128) + concat([
    from_hex("50467f3e3f2d7e187f07190070044c127f237f317f3673307f21401075033b00"),
    from_hex("68074e1557237f2a7f287f1d7f0e4b032b0076067f12051e7f227f1e6c134b07"),
    from_hex("6c0020027f0a7f157f1b3e1a7f117f067c007f0170097f1239177f14350c7f03"),
    from_hex("000079034c0b7f117f12630d660557007f017f07270e07107f0b08055d004401"),
    from_hex("00000070".repeat(8)),
    from_hex("78005d002a000500050025004900550041001d00030004001b0034003c002d00"),
    from_hex("140002000300130025002a0020000e00010002000e001a001e00160009000100"),
    from_hex("00".repeat(32)),
  ])
}

const day_songs =
  "0\t0.015625\tWelcome\n0.019531\t0.027344\tThe bride arrives\n0.027344\t0.031250\tA pause\n"

fn with_day(scene: fn()) {
  with_tool(() => {
    write_file("day.wav", day_recording())
    write_file("songs.txt", day_songs)
    scene()
  })
}

test "a soft song gets its share, and a silent one drops out" with scenarios {
  expected = """
    6 tones, 0.031 s at 4096 Hz
    song 1, 0.000 s to 0.016 s, 4 tones: Welcome
    song 2, 0.020 s to 0.027 s, 2 tones: The bride arrives
    song 3, 0.027 s to 0.031 s, 0 tones: A pause
    rank  bytes  start s  length s  from Hz  halfway Hz  peak dB
       1     82   0.0000    0.0156     28.5        12.5     -2.5
       2     93   0.0195    0.0078     12.7        12.7    -43.3
       3    104   0.0000    0.0156    380.4       492.4    -10.1
       4    115   0.0000    0.0156    206.9        46.9    -15.3
       5    126   0.0195    0.0078    574.2       574.2    -52.2
       6    137   0.0078    0.0078      0.0         0.0    -22.1

    """

  with_day(() => {
    outcome = run_command("encode day.wav --songs songs.txt -o day.drum --size 147")
    expect run_command("list day.drum") == CommandResult { stdout: expected }

    // The report leaves out the talk, which plays as silence.
    expect run_command("decode day.drum -o played.wav") == CommandResult {}
    (wanted, played) = (wav.parse(day_recording()).samples, wav.parse(saved("played.wav")).samples)
    expect played[64..80].all(sample => sample == 0)
    sung = List.filled_by(128, at => at).filter(at => not (64 <= at < 80))
    energy = sung.sum(at => F64(wanted[at]).powi(2))
    missing = sung.sum(at => (F64(wanted[at]) - F64(played[at])).powi(2))
    ratio = (10.0 * (energy / missing).log10()).to_fixed(1)
    expect outcome == CommandResult {
      stderr: "6 tones in 137 bytes, with the error {ratio} dB below the sound\n",
    }
  })
}

test "the default size counts just the songs, and is rounded up once" with scenarios {
  with_day(() => {
    // They have 2.7 hundredths of a second, where rounding each song or counting it all gives 4.
    expect run_command("encode day.wav --songs songs.txt -o out").stderr
      .starts_with("3 tones in 104 bytes")
    expect run_command("encode day.wav --songs songs.txt -s 70 -o small") == too_small(71)
    expect read_file_bytes("small") is none
  })
}

// 80 seconds, with a sample for each.
fn slow_recording() -> List<u8> {
  wav.header(1, 80) + wav.sample_bytes(List.filled_by(80, n => i16(-16_128 + n % 2 * 4096)))
}

test "a list can come from standard input" with scenarios {
  songs = "\u{feff}2.5 0:09.49  Ìyàwó dé \r\n\r\n  0:00:09\t1:10.5\tThe 2 families"
  with_tool(() => {
    write_file("slow.wav", slow_recording())
    outcome = run_command("encode slow.wav --songs - -o out --size 57", input: songs)
    expect outcome.exit_code == 0 and outcome.stderr.starts_with("0 tones in 57 bytes")
    expect saved("out") == concat([
      from_hex("47445332010000005000000002"),
      from_hex("03000000090000000c"),
      "Ìyàwó dé",
      from_hex("09000000470000000e"),
      "The 2 families",
    ])
  })
}

test "a bad list is refused, and a list is never replaced" with scenarios {
  with_day(() => {
    write_file("bad.txt", "0 30 Welcome\n\n0:29 1:00 Blessing\n")
    expect run_command("encode - --songs bad.txt -o out", input: slow_recording()) == failure(
      "can't read the list of songs: line 3: the song starts before the one before it ends"
    )
    expect run_command("encode day.wav --songs - -o out", input: "")
      == failure("can't read the list of songs: it has no songs")
    expect run_command("encode - --songs - -o out")
      == wrong_usage("the recording and the songs can't both be -")
    option = each("", "--replace")
    for output in ["./songs.txt", "day.wav"] {
      expect run_command("encode day.wav --songs songs.txt -o {output} {option}")
        == own_input(output)
    }

    expect run_command("encode - --songs songs.txt -o songs.txt {option}") == own_input("songs.txt")

    expect saved("songs.txt") == day_songs.bytes and read_file_bytes("out") is none
  })
}

test "mistakes are reported, and nothing is written" with scenarios {
  with_tool(() => {
    write_file("text", "some other file")
    expect run_command("decode text -o out")
      == failure("can't read the stream: it isn't a drum stream")
    expect run_command("encode text -o out")
      == failure("can't read the recording: it isn't a WAV file")
    expect run_command("decode nothing -o out") == failure("\"nothing\": no such file or folder")
    expect run_command("cut in.drum -s 11 -o out").exit_code == 2
    expect read_file_bytes("out") is none
  })
}

test "an input is never replaced" with scenarios {
  with_tool(() => {
    for command in ["encode", "cut -s 12", "decode"] {
      expect run_command("{command} in.drum -o ./in.drum {each("", "--replace")}")
        == own_input("./in.drum")
    }

    expect saved("in.drum") == short_stream()
  })
}

fn kept_as_wav(path: Str) -> CommandResult {
  failure("\"{path}\": it's a WAV file, and is only replaced with --replace")
}

test "decode keeps the original recording" with scenarios {
  with_tool(() => {
    write_file("drums.drum", three_tones())
    write_file("drums.wav", short_take())
    outcome = run_command("decode drums.drum -o drums.wav")
    expect saved("drums.wav") == short_take() and outcome == kept_as_wav("drums.wav")
    expect run_command("decode drums.drum -o drums.wav --replace") == CommandResult {}
    expect wav.parse(saved("drums.wav")).samples.size == 96
  })
}

test "a file is kept just when it begins like a WAV file" (rest: List<u8>) with scenarios {
  path = "songs/{welcome}"
  command = each(
    "encode take.wav -s 12 -o '{path}'",
    "cut day.drum -s 1K -o '{path}'",
    "decode day.drum -o '{path}'",
    "split day.drum -o songs",
  )

  with_folder(() => {
    write_file("take.wav", short_take())
    success = run_command(command)
    expected = saved(path)
    for start in ["RIFF", "RF64", "RIF", "riff", " RIFF", "GDS1", ""] {
      older = concat([start, rest])
      write_file(path, older)
      if older.starts_with("RIFF") or older.starts_with("RF64") {
        expect run_command(command) == kept_as_wav(path) and saved(path) == older
        expect run_command("{command} --replace") == success
      } else {
        expect run_command(command) == success
      }

      expect success.exit_code == 0 and saved(path) == expected
    }
  })
}

test "a WAV file is kept before any input is read, and also if it comes later" with scenarios {
  (command, input) = each(
    ("encode - -s 12", short_take()),
    ("cut - -s 1K", three_tones()),
    ("decode -", three_tones()),
  )

  with_tool(() => {
    slow = start_command("{command} -o out")
    expect slow.wait_for_exit(1s) is none
    expect run_command("decode in.drum -o out") == CommandResult {}
    other = saved("out")

    waiting = start_command("{command} -o out")
    expect waiting.wait_for_exit(1s) == 1

    slow.type_bytes(input)
    slow.close_input()
    expect slow.wait_for_exit(1s) == 1 and slow.stderr() == kept_as_wav("out").stderr
    expect saved("out") == other
  })
}

test "split stops at a WAV file, with the earlier songs saved" with scenarios {
  with_folder(() => {
    write_file("songs/{bride}", short_take())
    expect run_command("split day.drum -o songs")
      == CommandResult { ..kept_as_wav("songs/{bride}"), stdout: "{welcome}\n" }
    expect new_files() == [welcome, bride] and saved("songs/{bride}") == short_take()
  })
}

fn kept_as_possible_input(path: Str) -> CommandResult {
  failure("\"{path}\": it may be the input, and is only replaced with --replace")
}

test "a stream that's piped in isn't replaced" with scenarios {
  with_tool(() => {
    write_file("a.drum", three_tones())
    outcome = run_command("cut - --size 23 -o a.drum", input: three_tones())
    expect saved("a.drum") == three_tones() and outcome == kept_as_possible_input("a.drum")
  })
}

test "with - for any input, a file is kept just when it isn't empty" (older: List<u8>)
    with scenarios {
  path = "songs/{welcome}"
  (command, input) = each(
    ("encode - -s 12 -o '{path}'", day_recording()),
    ("encode - --songs songs.txt -s 71 -o '{path}'", day_recording()),
    ("encode day.wav --songs - -s 71 -o '{path}'", concat([day_songs])),
    ("cut - -s 1K -o '{path}'", wedding()),
    ("decode - -o '{path}'", wedding()),
    ("split - -o songs", stream_with([(0, 112, "Welcome")])),
  )

  with_day(() => {
    write_file(path, "")
    success = run_command(command, input: input)
    expected = saved(path)
    expect success.exit_code == 0 and not expected.is_empty()

    for contents in [input, concat(["-", older])] {
      write_file(path, contents)
      refusal = if contents.starts_with("RIFF") {
        kept_as_wav(path)
      } else {
        kept_as_possible_input(path)
      }

      expect run_command(command, input: input) == refusal and saved(path) == contents
      expect run_command("{command} --replace", input: input) == success and saved(path) == expected
    }
  })
}

test "whatever fails, the output is whole or absent" with scenarios {
  with_tool(() => check_all_or_nothing("decode in.drum -o out"))
}
