import server/scenarios { CommandResult, read_file_bytes, run_command, write_file }
import ../stream_files { blessing, day_stream, short_stream, tone_bytes }

test "cut keeps the whole tones that fit" with scenarios {
  with_tool(() => {
    for (size, kept) in [("12", 12), ("22", 12), ("23", 23), ("33", 23), ("1K", 34)] {
      expect run_command("cut in.drum -s {size} -o out") == CommandResult {}
      expect saved("out") == short_stream()[..kept]
    }
  })
}

test "cut keeps a header's songs, and counts them in the size" with scenarios {
  with_tool(() => {
    write_file("day.drum", day_stream())
    for size in [12, 45] {
      expect run_command("cut day.drum --size {size} -o out") == too_small(46)
      expect read_file_bytes("out") is none
    }

    for (size, kept) in [("46", 46), ("56", 46), ("57", 57), ("100", 90), ("1K", 101)] {
      expect run_command("cut day.drum --size {size} -o out") == CommandResult {}
      expect saved("out") == day_stream()[..kept]
    }
  })
}

test "cut takes out one song, and a size then limits the new stream" with scenarios {
  with_tool(() => {
    write_file("day.drum", day_stream())
    for (options, kept) in [("2", 45), ("02", 45), ("2 --size 44", 34), ("2 --size 12", 12)] {
      expect run_command("cut day.drum --song {options} -o out") == CommandResult {}
      expect saved("out") == blessing()[..kept]
    }
  })
}

test "cut takes a song out of a padded download" with scenarios {
  unfinished_tone = tone_bytes(112, 144, level: 44)[..10]
  padded = concat([day_stream()[..79], unfinished_tone, List.filled(12, u8(0))])
  with_tool(() => {
    expect run_command("cut - --song 2 -o -", input: padded)
      == printed(blessing()[..34], stderr: not_arrived_at(79))
  })
}

test "a missing song exits with 1, and what isn't a song's number with 2" with scenarios {
  with_tool(() => {
    write_file("day.drum", day_stream())
    for command in ["cut", "decode"] {
      expect run_command("{command} in.drum --song 1 -o out")
        == failure("there's no song 1: the stream has 0")
      for number in ["3", "256", "99999999999999999999"] {
        expect run_command("{command} day.drum --song {number} -o out")
          == failure("there's no song {number}: the stream has 2")
      }

      for number in ["0", "00", "-1", "1.5", "two", "1K"] {
        expect run_command("{command} day.drum --song {number} -o out")
          == wrong_usage("--song must be a whole number from 1 up")
      }
    }

    expect run_command("decode day.drum --song 3 -o -")
      == failure("there's no song 3: the stream has 2")
    expect run_command("cut day.drum -o out") == wrong_usage("--size is needed")
    expect read_file_bytes("out") is none
  })
}
