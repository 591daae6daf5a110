import server/scenarios { CommandResult, main_host, read_file_bytes, run_command, write_file }
import ../song { Song }
import ../stream_files { blessing, header_bytes, stream_with, tone_bytes, wedding }
import ../wav_files { short_take }

// The files that have come into songs/, at any depth.
fn new_files() -> List<Text> {
  paths = main_host().edit_disk(disk => disk.files.keys())
  paths
    .filter_map(path => Text(try path.strip_prefix("songs/")))
    .filter(name => name != "other")
    .sorted()
}

test "split saves each song, and replaces a file of its name" with scenarios {
  with_folder(() => {
    write_file("songs/{bride}", "an older file")
    for (option, kept) in [("", 45), ("--size 44", 34), ("-s 12", 12), ("--size 1K", 45)] {
      expect run_command("split day.drum -o songs {option}")
        == CommandResult { stdout: "{welcome}\n{bride}\n" }
      expect saved("songs/{bride}") == blessing()[..kept]
      expect new_files() == [welcome, bride]
    }
  })
}

test "split gives awkward names a file each" with scenarios {
  long = "drum ".repeat(19) + "fina"
  header = header_bytes(120, [
    (0, 48, "../Ìyàwó dé"),
    (48, 64, `Who: "Ade"?`),
    (64, 80, `Who: "Ade"?`),
    (80, 96, `a\b*<c>|d`),
    (96, 112, "{long}é!"),
  ])

  tones = concat([
    tone_bytes(0, 32, level: 60),
    tone_bytes(48, 64, level: 60),
    tone_bytes(16, 48, level: 52),
    tone_bytes(8, 24, level: 44),
    tone_bytes(96, 112, level: 48),
  ])

  names: List<Text> = [
    "01 .._Ìyàwó dé.drum",
    "02 Who_ _Ade__.drum",
    "03 Who_ _Ade__.drum",
    "04 a_b__c__d.drum",
    "05 {long}.drum",
  ]

  with_tool(() => {
    expect run_command("split - --size 44 -o .", input: header + tones)
      == CommandResult { stdout: names.join("\n") + "\n" }
    expect saved(names[0]) == concat([header_bytes(48), tones[..11], tones[22..33]])
    expect names.map(name => saved(name).size) == [34, 23, 12, 12, 23]
  })
}

test "split warns once of a partial download, and saves songs with no tones" with scenarios {
  with_folder(() => {
    expect run_command("split - -o songs", input: wedding()[..71])
      == CommandResult { stdout: "{welcome}\n{bride}\n", stderr: partway }
    expect saved("songs/{bride}") == header_bytes(64)
  })
}

test "split warns once of a padded download" with scenarios {
  with_folder(() => {
    expect run_command("split - -o songs", input: concat([wedding()[..87], List.filled(23, u8(0))]))
      == CommandResult { stdout: "{welcome}\n{bride}\n", stderr: not_arrived_at(77) }
    expect saved("songs/{bride}") == blessing()[..23]
  })
}

test "split saves just what cut gives, whatever the names, the size and the damage" (
  songs: [Song; 3],
  lost: u8,
  added: List<u8>,
  size: u8?,
) with scenarios {
  whole = stream_with([(0, 48, songs[0].name), (48, 112, songs[1].name), (115, 120, songs[2].name)])
  input = whole[..whole.size - lost % 56] + added
  option = if size is some(bytes) { "--size {12 + bytes % 40}" } else { "" }
  with_folder(() => {
    outcome = run_command("split - -o songs {option}", input: input)
    names = outcome.stdout.lines().map(line => system.decode_file_name(line.bytes))
    expect outcome.exit_code == 0 and names.size == 3 and new_files() == names
    for index, name in names {
      expect run_command("cut - --song {index + 1} -o out --replace {option}", input: input)
        == CommandResult { stderr: outcome.stderr }
      expect saved("songs/{name}") == saved("out") and not name.has('/')
    }
  })
}

test "split saves nothing without songs or a folder" with scenarios {
  with_folder(() => {
    expect run_command("split in.drum -o songs") == failure("the stream has no songs")
    expect run_command("split - -o songs", input: wedding()[..54])
      == failure("can't read the stream: it ends inside its header")
    expect run_command("split day.drum -o songs/missing")
      == failure("\"songs/missing\": no such file or folder")
    expect run_command("split day.drum -o songs/other")
      == failure("\"songs/other\": it isn't a folder")
    expect run_command("split day.drum") == wrong_usage("--out is needed")
    expect run_command("split day.drum -o -") == wrong_usage(
      "--out: - isn't accepted in place of a file. For a file with that name, write ./-"
    )
    expect run_command("split day.drum -o songs -s 11")
      == wrong_usage("--size must be a size of at least 12 bytes, such as 5000 or 20K")
    expect new_files().is_empty()
  })
}

test "split stops at a file that it can't save, such as its own input" with scenarios {
  three = stream_with([(0, 48, "A"), (48, 112, "B"), (112, 120, "C")])
  (input, refusal) = each(
    ("02 B.drum", own_input("songs/02 B.drum")),
    ("02 B.drum/inside", failure("\"songs/02 B.drum\": it's a folder")),
  )

  with_folder(() => {
    write_file("songs/{input}", three)
    expect run_command("split './songs/{input}' -o songs {each("", "--replace")}")
      == CommandResult { ..refusal, stdout: "01 A.drum\n" }
    expect new_files() == ["01 A.drum", input] and saved("songs/{input}") == three
  })
}

test "split stops at a WAV file, with the earlier songs saved" with scenarios {
  original = each(short_take(), concat(["RF64 a long original"]))
  with_folder(() => {
    write_file("songs/{bride}", original)
    expect run_command("split day.drum -o songs")
      == CommandResult { ..kept_as_wav("songs/{bride}"), stdout: "{welcome}\n" }
    expect new_files() == [welcome, bride] and saved("songs/{bride}") == original
  })
}

test "whatever fails, split leaves whole files, and prints only those it saved" with scenarios {
  with_folder(() => {
    write_file("songs/{bride}", "an older file")
    expect run_command("cut day.drum --song 1 -o first") == CommandResult {}
    failing = each(0..20)
    main_host().edit_disk(disk => { disk.failing_changes = [failing] })
    outcome = run_command("split day.drum -o songs")
    (first, second) = (read_file_bytes("songs/{welcome}"), saved("songs/{bride}"))
    expect first is none or first == saved("first")
    expect second == "an older file".bytes or second == blessing()
    match outcome.stdout.lines().size {
      0 => expect outcome.exit_code == 1 and second != blessing()
      1 => expect outcome.exit_code == 1 and first is not none
      else => expect outcome.exit_code == 0 and first is not none and second == blessing()
    }
  })
}
