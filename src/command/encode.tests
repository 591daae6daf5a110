import server/scenarios { CommandResult, read_file_bytes, run_command, write_file }
import ../stream_files { from_hex }
import ../wav_files { day_recording }

// 80 seconds, with a sample for each.
fn slow_recording() -> List<u8> {
  wav.header(1, 80) + wav.sample_bytes(List.filled_by(80, n => i16(-16_128 + n % 2 * 4096)))
}

test "encoding to a size gives the same bytes as cutting to it" with scenarios {
  with_tool(() => {
    expect run_command("decode in.drum -o in.wav") == CommandResult {}
    expect run_command("encode in.wav -o whole").stderr.starts_with("25 tones in 287 bytes, with")
    expect run_command("encode in.wav -s 60 -o small").exit_code == 0
    expect run_command("cut whole -s 60 -o cut") == CommandResult {}
    expect saved("small").size == 56 and saved("small") == saved("cut")
  })
}

test "silence needs no tones" with scenarios {
  with_tool(() => {
    count = each(0, 500)
    silence = wav.header(8000, count) + List.filled(2 * count, u8(0))
    expect run_command("encode - -o out", input: silence)
      == CommandResult { stderr: "0 tones in 12 bytes, with no error\n" }
    expect run_command("decode out -o out.wav") == CommandResult {}
    expect saved("out.wav") == silence
  })
}

test "a soft song gets its share, and a silent one drops out" with scenarios {
  expected = """
    6 tones, 0.031 s at 4096 Hz
    song 1, 0.000 s to 0.016 s, 4 tones: Welcome
    song 2, 0.020 s to 0.027 s, 2 tones: The bride arrives
    song 3, 0.027 s to 0.031 s, 0 tones: A pause
    rank  bytes  start s  length s  from Hz  halfway Hz  peak dB
       1     82   0.0000    0.0156     28.5        12.5     -2.5
       2     93   0.0195    0.0078     12.7        12.7    -43.3
       3    104   0.0000    0.0156    380.4       492.4    -10.1
       4    115   0.0000    0.0156    206.9        46.9    -15.3
       5    126   0.0195    0.0078    574.2       574.2    -52.2
       6    137   0.0078    0.0078      0.0         0.0    -22.1

    """

  with_day(() => {
    outcome = run_command("encode day.wav --songs songs.txt -o day.drum --size 147")
    expect run_command("list day.drum") == CommandResult { stdout: expected }

    // The report leaves out the talk, which plays as silence.
    expect run_command("decode day.drum -o played.wav") == CommandResult {}
    (wanted, played) = (wav.parse(day_recording()).samples, wav.parse(saved("played.wav")).samples)
    expect played[64..80].all(sample => sample == 0)
    sung = List.filled_by(128, at => at).filter(at => not (64 <= at < 80))
    energy = sung.sum(at => F64(wanted[at]).powi(2))
    missing = sung.sum(at => (F64(wanted[at]) - F64(played[at])).powi(2))
    ratio = (10.0 * (energy / missing).log10()).to_fixed(1)
    expect outcome == CommandResult {
      stderr: "6 tones in 137 bytes, with the error {ratio} dB below the sound\n",
    }
  })
}

test "the default size counts just the songs, and is rounded up once" with scenarios {
  with_day(() => {
    // They have 2.7 hundredths of a second, where rounding each song or counting it all gives 4.
    expect run_command("encode day.wav --songs songs.txt -o out").stderr
      .starts_with("3 tones in 104 bytes")
    expect run_command("encode day.wav --songs songs.txt -s 70 -o small") == too_small(71)
    expect read_file_bytes("small") is none
  })
}

test "a list can come from standard input" with scenarios {
  songs = "\u{feff}2.5 0:09.49  Ìyàwó dé \r\n\r\n  0:00:09\t1:10.5\tThe 2 families"
  with_tool(() => {
    write_file("slow.wav", slow_recording())
    outcome = run_command("encode slow.wav --songs - -o out --size 57", input: songs)
    expect outcome.exit_code == 0 and outcome.stderr.starts_with("0 tones in 57 bytes")
    expect saved("out") == concat([
      from_hex("47445332010000005000000002"),
      from_hex("03000000090000000c"),
      "Ìyàwó dé",
      from_hex("09000000470000000e"),
      "The 2 families",
    ])
  })
}

test "a bad list is refused, and a list is never replaced" with scenarios {
  with_day(() => {
    write_file("bad.txt", "0 30 Welcome\n\n0:29 1:00 Blessing\n")
    expect run_command("encode - --songs bad.txt -o out", input: slow_recording()) == failure(
      "can't read the list of songs: line 3: the song starts before the one before it ends"
    )
    expect run_command("encode day.wav --songs - -o out", input: "")
      == failure("can't read the list of songs: it has no songs")
    for output in ["out", "-"] {
      expect run_command("encode - --songs - -o {output}", input: "0 1 Welcome\n")
        == wrong_usage("the recording and the songs can't both be -")
    }

    option = each("", "--replace")
    for output in ["./songs.txt", "day.wav"] {
      expect run_command("encode day.wav --songs songs.txt -o {output} {option}")
        == own_input(output)
    }

    expect run_command("encode - --songs songs.txt -o songs.txt {option}") == own_input("songs.txt")

    expect saved("songs.txt") == day_songs.bytes and read_file_bytes("out") is none
  })
}
