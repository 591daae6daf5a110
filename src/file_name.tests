fn songs_called(name: Str, count: Size) -> List<Song> {
  List.filled_by(count, k => Song { start: k, end: k + 1, name })
}

fn only_name(name: Str) -> Text { file_name(songs_called(name, 1), 0) }

test "a number has three digits from 100 songs on" {
  for (count, index, expected) in [
    (1, 0, "01 A.drum"),
    (99, 8, "09 A.drum"),
    (99, 98, "99 A.drum"),
    (100, 0, "001 A.drum"),
    (100, 98, "099 A.drum"),
    (100, 99, "100 A.drum"),
    (255, 254, "255 A.drum"),
  ] {
    expect file_name(songs_called("A", count), index) == expected
  }
}

test "just the characters that phones refuse are replaced" {
  expect only_name(`a/b\c:d*e?f"g<h>i|j`) == "01 a_b_c_d_e_f_g_h_i_j.drum"
  expect only_name("../Ìyàwó dé") == "01 .._Ìyàwó dé.drum"
  for name in [".", "..", " a ", "a.drum", "!#$%&'()+,-.;=@[]^_`\{}~", "\u{ff0f}", "\u{10fe80}"] {
    expect only_name(name) == "01 {name}.drum"
  }
}

test "a name is shortened to the whole characters in its first 100 bytes" {
  (size, last) = (each(95..=101), each("b", "é", "ọ", "🥁", "\u{301}"))
  kept = "a".repeat(min(size, 100)) + if size + last.size <= 100 { last } else { "" }
  expect only_name("a".repeat(size) + last) == "01 {kept}.drum"
  expect only_name("?".repeat(255)) == "01 {"_".repeat(100)}.drum"
}

test "any name is what a plain version gives, byte by byte" (song: Song) {
  var kept = song.name.bytes.first_items(100)
    .map(byte => if `/\:*?"<>|`.bytes.has(byte) { u8('_') } else { byte })
  while kept.utf8() is none { _ = kept.pop() }
  expect file_name([song], 0).bytes == concat(["01 ", kept, ".drum"])
}
