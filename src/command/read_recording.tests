// What `encode` makes of a WAV file that's unfinished, has channels that cancel or is too loud.
import server/scenarios { CommandResult, run_command, write_file }
import ../stream_files { header_bytes }
import ../wav_files { chunk, float_file, short_take, stereo_file, unknown_size, wav_header_size }

const unfinished = "drumcode: the WAV file is unfinished, and is read to its end\n"
const stopped = "drumcode: the WAV file is unfinished, and reading it stopped at a bad sample\n"
const left_out = "drumcode: the WAV file goes on after the sound that its header counts, and the rest is left out\n"
const cancels = "drumcode: the channels cancel each other, so most of the sound is lost\n"
const clipped = "drumcode: the sound goes past full scale, and is clipped\n"

const bad_sample = F32.from_bits(0x7f80_c200)

test "an unfinished recording gives the stream of a correct one" with scenarios {
  with_tool(() => {
    write_file("correct.wav", short_take())
    report = run_command("encode correct.wav -s 45 -o expected").stderr
    expect saved("expected").size == 45

    for file in [
      short_take(0),            // The recorder lost power.
      short_take(50),           // The copy stopped.
      short_take(0x7fff_f000),  // A converter wrote it to a pipe.
      concat([short_take(0x7f7f_7f7f), [1]]),
      concat([short_take(unknown_size), [1]]),
    ] {
      write_file("take.wav", file)
      for source in ["take.wav", "-"] {
        expect run_command("encode {source} -s 45 -o out --replace", input: file)
          == CommandResult { stderr: "{unfinished}{report}" }
        expect saved("out") == saved("expected")
      }
    }
  })
}

test "an empty recording's tags aren't sound, and half a header isn't a recording" with scenarios {
  tagged = concat([wav.header(4096, 0), chunk("LIST", "INFO")])
  with_tool(() => {
    expect run_command("encode - -s 12 -o out", input: tagged)
      == CommandResult { stderr: "0 tones in 12 bytes, with no error\n" }
    expect stream.parse(saved("out")).stream.header == Header { rate: 4096, sample_count: 0 }
    expect run_command("encode - -s 12 -o -", input: short_take()[..30])
      == failure("can't read the recording: it ends before its sound does")
  })
}

// The samples are multiples of 256, so they never spell a chunk's name.
test "wherever a recording stops, all of its whole frames are encoded" (
  levels: List<i8>,
  lost: u8,
  never_recorded: u16,
) with scenarios {
  frames = levels.map(level => (i16(level) * 256, i16(level) * 256))
  size = 4 * levels.size - Int(lost) % (4 * levels.size + 1)
  stated = each(0, 4 * levels.size, size + never_recorded + 1, unknown_size)
  file = copy stereo_file(frames, stated)[..wav_header_size + size]
  is_finished = stated == size or (stated == unknown_size and size % 4 == 0)

  with_tool(() => {
    report =
      run_command("encode - -s 34 -o expected", input: stereo_file(frames[..size / 4])).stderr
    expect run_command("encode - -s 34 -o out", input: file)
      == CommandResult { stderr: if is_finished { report } else { "{unfinished}{report}" } }
    expect saved("out") == saved("expected")
  })
}

// The samples are multiples of 256, so they never spell a chunk's name.
test "encode warns just when a file has more sound than it states" (
  levels: List<i8>,
  missed: u8,
  tags: List<List<u8>>,
) with scenarios {
  samples = levels.map(level => i16(level) * 256)
  counted = each(samples.size, max(samples.size - missed, 0), 0)
  var file = wav.header(8000, counted) + wav.sample_bytes(samples)
  for tag in tags { file.extend(chunk("LIST", tag)) }

  with_tool(() => {
    outcome = run_command("encode - -s 12 -o out", input: file)
    expect outcome.exit_code == 0
    (warning, kept) = if counted == samples.size {
      ("", counted)
    } else if counted == 0 {
      (unfinished, (file.size - wav_header_size) / 2)  // Its tags are taken as sound too.
    } else {
      (left_out, counted)
    }

    expect outcome.stderr.starts_with("{warning}0 tones")
    expect stream.parse(saved("out")).stream.header.sample_count == kept
  })
}

test "a header that counts only the first ten samples gives just those" with scenarios {
  with_tool(() => {
    write_file("take.wav", short_take(stated_size: 20))
    report = "0 tones in 12 bytes, with the error 0.0 dB below the sound\n"
    expect run_command("encode take.wav --size 12 -o -")
      == printed(header_bytes(10), stderr: "{left_out}{report}")
  })
}

test "a finished float recording is refused for a bad sample" with scenarios {
  with_tool(() => {
    write_file("take.wav", float_file(1, [0.0, 0.125, 0.5, bad_sample, 0.5]))
    expect run_command("encode take.wav --size 12 -o -")
      == failure("can't read the recording: one of its samples isn't a finite number")
  })
}

test "an unfinished float recording is kept up to a bad sample" with scenarios {
  file = float_file(1, [0.0, 0.125, 0.5, 0.125, 0.0, 0.5, bad_sample, 0.5, 0.125], stated_size: 0)
  with_tool(() => {
    write_file("take.wav", file)
    expect run_command("encode take.wav -o out --size 12").stderr.starts_with("{stopped}0 tones")
    expect saved("out") == header_bytes(6)
  })
}

// The samples are multiples of a 64th, so they never spell a chunk's name.
test "whatever follows a bad sample, an unfinished recording gives its earlier frames" (
  levels: List<(i8, i8)>,
  later: List<u8>,
) with scenarios {
  good = levels.flat_map(((left, right)) => copy [F32(left) / 64.0, F32(right) / 64.0][..])
  bad = each([F32.from_bits(0xffff_ffff), F32.nan()], [9.0, -F32.infinity()])
  size = 4 * (good.size + bad.size) + later.size

  with_tool(() => {
    correct = run_command("encode - -s 34 -o expected", input: float_file(2, good))
    for (stated, is_unfinished) in [
      (0, true),
      (size + 1, true),
      (unknown_size, size % 8 != 0),
      (size - size % 8, false),
    ] {
      file = concat([float_file(2, good + bad, stated), later])
      outcome = run_command("encode - -s 34 -o {stated}.drum", input: file)
      if is_unfinished {
        expect outcome == CommandResult { stderr: "{stopped}{correct.stderr}" }
        expect saved("{stated}.drum") == saved("expected")
      } else {
        expect outcome
          == failure("can't read the recording: one of its samples isn't a finite number")
      }
    }
  })
}

test "a lead that's wired backwards gets a warning, after any about the size" with scenarios {
  frames = List.filled(12, (i16(24_382), i16(-24_382)))
  with_tool(() => {
    for (input, warning) in [
      (stereo_file(frames), ""),
      (concat([stereo_file(frames), "more"]), left_out),
      (stereo_file(frames, stated_size: 0), unfinished),
    ] {
      expect run_command("encode - -o out --replace", input: input)
        == CommandResult { stderr: "{warning}{cancels}0 tones in 12 bytes, with no error\n" }
      expect saved("out") == header_bytes(12)
    }
  })
}

test "encode warns just when mixing keeps under a tenth of the channels' energy" (
  sounds: List<(i8, i8)>,
) with scenarios {
  // The right channel is the left one, times some eighths, with or without a sound of its own.
  (eighths, own) = (each(-8, -5, -4, -3, 0, 8), each(0, 20))
  frames = sounds.map(((a, b)) => (i16(a) * 128, i16(eighths * 16 * a + own * b)))
  mixed = frames.sum(((left, right)) => ((F64(left) + F64(right)) / 2.0).powi(2))
  apart = frames.sum(((left, right)) => (F64(left).powi(2) + F64(right).powi(2)) / 2.0)

  with_tool(() => {
    outcome = run_command("encode - -s 12 -o out", input: stereo_file(frames))
    expect outcome.exit_code == 0
    expect outcome.stderr.starts_with("{if 10.0 * mixed < apart { cancels } else { "" }}0 tones")
  })
}

test "a loud float recording gets a warning" with scenarios {
  with_tool(() => {
    write_file("loud.wav", float_file(1, [0.0, 0.5, 2.0, 8.0, 2.0, 0.5, 0.0, 0.125]))
    expect run_command("encode loud.wav -o out --size 12").stderr.starts_with("{clipped}0 tones")
    expect saved("out") == header_bytes(8)
  })
}

test "encode warns just when a frame's average is past full scale, and holds it there" (
  levels: List<(i8, i8, i8)>,
) with scenarios {
  (channels, full_scale) = (each(1, 2, 3), each(16, 64, 128))
  frames = levels.map(((a, b, c)) => copy [Int(a), Int(b), Int(c)][..channels])
  samples = frames.flat_map(frame => frame.map(level => F32(level) / F32(full_scale)))
  most = channels * full_scale
  held = frames.map(frame => F32(frame.sum().clamp(-most, most)) / F32(most))
  warning = if frames.any(frame => frame.sum().abs() > most) { clipped } else { "" }

  with_tool(() => {
    report = run_command("encode - -s 34 -o expected", input: float_file(1, held)).stderr
    expect not report.contains("drumcode")

    outcome = run_command("encode - -s 34 -o out", input: float_file(u16(channels), samples))
    expect outcome.exit_code == 0 and outcome.stderr.trim_prefix(cancels) == "{warning}{report}"
    expect saved("out") == saved("expected")
  })
}

test "the warning of clipping comes last, and counts what's between songs" with scenarios {
  // Only the last frame is too loud, and the song is the eight before it.
  file = concat([float_file(2, List.filled(16, F32(0)) + [90.0, -80.0]), "more"])
  with_tool(() => {
    write_file("songs.txt", "0 0.002 A")
    expect run_command("encode - --songs songs.txt -o out", input: file) == CommandResult {
      stderr: "{left_out}{cancels}{clipped}0 tones in 23 bytes, with no error\n",
    }
  })
}
