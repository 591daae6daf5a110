import server/scenarios { CommandResult, run_command, write_file }
import ../stream { packed }
import ../stream_files { day_stream, header_bytes, tone_bytes }

test "decode plays one song of a partial download" with scenarios {
  click = Tone { start: 42, span: 4, attack: 0, pitch: 0, glide: 5, curve: -4, phase: 0, level: 44 }
  partial = concat([
    header_bytes(60, [(0, 32, "Welcome"), (40, 52, "Blessing")]),
    tone_bytes(0, 32, level: 60),
    packed(click),
    tone_bytes(44, 52, level: 60)[..7],
  ])

  with_tool(() => {
    expect run_command("decode - --song 2 -o out", input: partial)
      == CommandResult { stderr: partway }
    expect saved("out")
      == wav.header(4096, 12) + wav.sample_bytes([0, 0, 37, 22, 11, 5, 3, 3, 0, 0, 0, 0])
  })
}

test "a song plays as it does in the whole, wherever the download stopped" with scenarios {
  with_tool(() => {
    for size in [46, 56, 57, 68, 80, 101] {
      write_file("got.drum", day_stream()[..size])
      outcome = run_command("decode got.drum -o whole.wav --replace")
      for (number, start, end) in [(1, 0, 48), (2, 48, 112)] {
        expect run_command("decode got.drum --song {number} -o song.wav --replace") == outcome
        expect wav.parse(saved("song.wav")).samples
          == wav.parse(saved("whole.wav")).samples[start..end]
        expect run_command("cut got.drum --song {number} -o song.drum") == outcome
        expect run_command("decode song.drum -o again.wav --replace") == CommandResult {}
        expect saved("again.wav") == saved("song.wav")
      }
    }
  })
}
