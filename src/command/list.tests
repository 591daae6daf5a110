import server/scenarios { CommandResult, run_command }
import ../stream_files { day_stream }

test "list shows each tone" with scenarios {
  expected = """
    2 tones, 0.250 s at 8000 Hz
    rank  bytes  start s  length s  from Hz  halfway Hz  peak dB
       1     23   0.0500    0.1280    250.0       312.5     -6.0
       2     34   0.0000    0.1280    250.0       203.1    -12.0

    """

  with_tool(() => {
    expect run_command("list in.drum") == CommandResult { stdout: expected }
  })
}

test "list shows each song, with the tones that it has so far" with scenarios {
  with_tool(() => {
    lines = run_command("list -", input: day_stream()[..79]).stdout.lines().map(line => Text(line))
    expect lines[..3] == [
      "3 tones, 0.029 s at 4096 Hz",
      "song 1, 0.000 s to 0.012 s, 1 tone: Welcome",
      "song 2, 0.012 s to 0.027 s, 2 tones: Blessing",
    ]

    expect lines.size == 7 and lines[4].starts_with("   1     57 ")
  })
}
