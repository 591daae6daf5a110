// The songs of a recording of 80 seconds, with a sample for each.
fn songs_in(list: [u8]) -> List<Song> { parse(list, 1, 80).songs }

fn refusal(list: [u8], sample_count: SampleCount = 80) -> Text {
  _ = parse(list, 1, sample_count) catch e { return "{e}" }
  "accepted"
}

test "blanks, blank lines, CRLF and a byte order mark are allowed" {
  expect songs_in("\u{feff}2.5 0:09.49  Ìyàwó dé \r\n\r\n \t\n  0:00:09\t1:10.5\tThe 2  families\t")
    == [
      Song { start: 3, end: 9, name: "Ìyàwó dé" },
      Song { start: 9, end: 71, name: "The 2  families" },
    ]
}

test "times of each kind" {
  expect sample_at("75", 100) == 7500 and sample_at("007.25", 100) == 725
  expect sample_at("15:02.5", 48_000) == 43_320_000 and sample_at("90:00", 1) == 5400
  expect sample_at("1:02:03.004", 1000) == 3_723_004 and sample_at("100:59:59", 1) == 363_599
  expect sample_at("0".repeat(40) + "1", 8000) == 8000
}

test "anything else isn't a time" {
  time = each(
    "",
    ".5",
    "5.",
    "1.2.3",
    "-1",
    "+1",
    "1e3",
    "1,5",
    "1_0",
    "1:5",
    "1:60",
    "1:005",
    ":30",
    "1:",
    "1:2:03",
    "1:60:00",
    "1:00:60",
    "1:00:00:00",
    "1.5:00",
    "٣",
    "inf",
  )

  expect sample_at(time, 8000) fails Malformed.bad_time
}

test "the last of many decimal places can decide the rounding" {
  // Half a sample is a sixth of a second.
  sixes = "6".repeat(400)
  expect sample_at("0.1{sixes}", 3) == 0 and sample_at("0.1{sixes}7", 3) == 1
  expect sample_at("0.4{"9".repeat(400)}", 1) == 0 and sample_at("0.5", 1) == 1
  expect sample_at("0.{"9".repeat(400)}", 2_000_000_000) == 2_000_000_000
}

test "a time is rounded as an exact fraction would be" (millis: u32, drawn: u16) {
  rate = Int(drawn) + 1
  (seconds, fraction) = (Int(millis) / 1000 % 30_000, (Int(millis) % 1000).zero_pad(3))
  expected = ((1000 * seconds + millis % 1000) * rate * 2 + 1000) / 2000
  (mm, ss) = ((seconds / 60 % 60).zero_pad(2), (seconds % 60).zero_pad(2))
  for clock in ["{seconds}", "{seconds / 60}:{ss}", "{seconds / 3600}:{mm}:{ss}"] {
    expect sample_at("{clock}.{fraction}", rate) == expected
  }
}

test "a time of any size is outside the recording, and doesn't wrap" {
  end = each("2147483630", "4294967297", "18446744073709551617", "9999999999999999999999:00:00")
  rate = each(1, (1 << 31) - 1)
  expect parse("0 {end} a", rate, max_samples) fails :bad_line(1, _)
  expect parse("0 2147483629 a", 1, max_samples).songs[0].end == max_samples
}

test "a refusal names the first bad line, and says why" {
  expect refusal("") == "it has no songs" and refusal("\u{feff} \r\n\n") == "it has no songs"
  for (line, reason) in [
    ("30", Malformed.incomplete.message),
    ("30 40 \t", Malformed.incomplete.message),
    ("30 4o Blessing", Malformed.bad_time.message),
    ("30\u{a0}40 50 Blessing", Malformed.bad_time.message),
    ("\u{feff}30 40 Blessing", Malformed.bad_time.message),
    ("0:29 1:00 Blessing", Misfit.too_early.message),
    ("0 5 Blessing", Misfit.too_early.message),
    ("40 30 Blessing", Misfit.empty.message),
    ("40.5 41.4 Blessing", Misfit.empty.message),
    ("40 80.5 Blessing", Misfit.outside.message),
    ("40 50 {"é".repeat(128)}", Misfit.name_size.message),
    ("40 50 a\tb", Misfit.control.message),
    ("40 50 a\u{85}", Misfit.control.message),
    ("40 50 a\r\r", Misfit.control.message),
  ] {
    expect refusal("10 30 Welcome\n\n{line}\nworse") == "line 3: {reason}"
  }

  expect refusal(concat(["0 1 a\n1 2 ", [0xe9], "\n"])) == "line 2: it isn't UTF-8"
  expect refusal("0 1 a\r") == "line 1: the name has a control character"
}

test "255 songs with names of 255 bytes are the most" {
  lines = List.filled_by(256, k => "{k} {k + 1} {"n".repeat(255)}\n")
  expect refusal(lines[..255].join(""), 256) == "accepted"
  expect refusal(lines.join(""), 256) == "line 256: there are more than 255 songs"
}
