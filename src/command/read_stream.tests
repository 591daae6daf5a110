// What the commands make of a stream that's partial, padded or damaged.
import server/scenarios { CommandResult, run_command, write_file }
import ../stream_files {
  day_stream, good_start, header_bytes, late_tone, short_stream, third_tone, tone_bytes,
}
import ../wav_files { wav_header_size }

fn outside_at(offset: Int) -> Text {
  "drumcode: the tone at byte {offset} lies outside the recording, and the stream is read only up to it\n"
}

// Goes by the format's description, and not by the reader.
fn first_bad_tone(bytes: [u8]) -> Int? {
  for at in 12..bytes.size - 10 by 11 {
    if bytes[at + 10] == 0 { return at }
    (start, span) = (Int(bytes.load_le64(at) & 0x7fff_ffff), Int((bytes.load_le64(at) >> 31) & 63))
    if start + ((4 + span % 4) << (span / 4)) > bytes.load_le32(8) { return at }
  }

  none
}

test "a stream that stops anywhere after its header plays in full" with scenarios {
  with_tool(() => {
    for size in 12..=34 {
      expect run_command("decode - -o out --replace", input: short_stream()[..size])
        == CommandResult { stderr: if size is 12 | 23 | 34 { "" } else { partway } }

      recording = wav.parse(saved("out"))
      expect recording.rate == 8000 and recording.samples.size == 2000
      expect recording.samples.any(sample => sample != 0) == (size >= 23)
    }
  })
}

test "a stream with songs plays in full from the end of its header on" with scenarios {
  with_tool(() => {
    for size in 0..=101 {
      outcome = run_command("decode - -o out --replace", input: day_stream()[..size])
      if size < 46 {
        expect outcome == failure("can't read the stream: it ends inside its header")
        continue
      }

      expect outcome == CommandResult { stderr: if (size - 46) % 11 == 0 { "" } else { partway } }
      without_songs = concat(["GDS1", day_stream()[4..12], day_stream()[46..size]])
      expect run_command("decode - -o expected --replace", input: without_songs) == outcome
      expect saved("out") == saved("expected") and saved("out").size == wav_header_size + 2 * 120
    }
  })
}

test "cut leaves out the zeros that pad a download" with scenarios {
  padded = concat([good_start(), third_tone()[..9], List.filled(24, u8(0))])
  with_tool(() => {
    write_file("got.drum", padded)
    outcome = run_command("cut got.drum --size 1K -o out")
    expect saved("out") == good_start() and outcome == CommandResult { stderr: not_arrived_at(34) }
  })
}

test "cut keeps the tones before one that ends a sample too late" with scenarios {
  damaged = good_start() + late_tone() + third_tone()
  with_tool(() => {
    write_file("got.drum", damaged)
    for (size, kept) in [("1K", 34), ("23", 23)] {
      expect run_command("cut got.drum -s {size} -o out")
        == CommandResult { stderr: outside_at(34) }
      expect saved("out") == good_start()[..kept]
    }
  })
}

test "a tone that lies across two songs is outside the recording" with scenarios {
  damaged = concat([day_stream()[..68], tone_bytes(32, 64, level: 60), day_stream()[68..]])
  with_tool(() => {
    expect run_command("cut - --size 1K -o out", input: damaged)
      == CommandResult { stderr: outside_at(68) }
    expect saved("out") == day_stream()[..68]
  })
}

test "list shows the tones before an error page" with scenarios {
  expected = """
    2 tones, 0.023 s at 4096 Hz
    rank  bytes  start s  length s  from Hz  halfway Hz  peak dB
       1     23   0.0000    0.0156     32.0       160.0    -44.6
       2     34   0.0156    0.0078     32.0       352.0    -50.7

    """

  with_tool(() => {
    expect run_command("list -", input: concat([good_start(), "<html>502 Bad Gateway</html>"]))
      == CommandResult { stdout: expected, stderr: outside_at(34) }
  })
}

test "decode gives silence if the first tone lies outside" with scenarios {
  damaged = concat([header_bytes(8), tone_bytes(5, 9, level: 60), tone_bytes(0, 4, level: 60)])
  with_tool(() => {
    expect run_command("decode - -o out", input: damaged)
      == CommandResult { stderr: outside_at(12) }
    expect saved("out") == wav.header(4096, 8) + List.filled(16, u8(0))
  })
}

test "the first bad tone gets the warning, and one that hasn't arrived isn't called outside"
    with scenarios {
  (late, zeros) = (late_tone(), List.filled(11, u8(0)))
  with_tool(() => {
    for (rest, warning) in [
      (late + zeros, outside_at(34)),
      (zeros + late, not_arrived_at(34)),
      (concat([late[..10], zeros]), not_arrived_at(34)),
      (concat([zeros[..10]]), partway),
    ] {
      expect run_command("cut - -s 1K -o out --replace", input: good_start() + rest)
        == CommandResult { stderr: warning }
      expect saved("out") == good_start()
    }
  })
}

test "a damaged stream gives what the bytes before its first bad tone give" (
  flips: List<(u8, u8)>,
  added: List<u8>,
) with scenarios {
  var damaged = concat([short_stream(), short_stream()[12..], added])
  for (position, bit) in flips.first_items(2) { damaged[12 + position % 44] ^= u8(1 << (bit % 8)) }
  bad = first_bad_tone(damaged)
  good = damaged[..bad else damaged.size - (damaged.size - 12) % 11]
  warning = match bad {
    some(offset) => if damaged[offset + 10] == 0 {
      not_arrived_at(offset)
    } else {
      outside_at(offset)
    }
    none => if good.size < damaged.size { partway } else { "" }
  }

  with_tool(() => {
    for command in ["decode - --replace", "cut - -s 1K --replace", "cut - -s 23 --replace"] {
      expect run_command("{command} -o expected", input: good) == CommandResult {}
      expect run_command("{command} -o out", input: damaged) == CommandResult { stderr: warning }
      expect saved("out") == saved("expected")
    }

    expect run_command("list -", input: damaged)
      == CommandResult { ..run_command("list -", input: good), stderr: warning }
  })
}
