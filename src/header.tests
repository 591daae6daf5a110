// Goes by the format's description, so it can write what the rules don't allow.
fn written(sample_count: u32, songs: [(u32, u32, List<u8>)]) -> List<u8> {
  var bytes = concat(["GDS2", u32(8000).le_bytes(), sample_count.le_bytes(), [u8(songs.size)]])
  for (start, end, name) in songs {
    bytes.extend(concat([start.le_bytes(), end.le_bytes(), [u8(name.size)], name]))
  }

  bytes
}

test "a header with songs, worked by hand" {
  header = Header {
    rate: 8000,
    sample_count: 300,
    songs: [Song { start: 1, end: 2, name: "dé" }, Song { start: 2, end: 300, name: "A" }],
  }

  bytes = concat([
    "GDS2",
    [0x40, 0x1f, 0, 0, 44, 1, 0, 0, 2],
    [1, 0, 0, 0, 2, 0, 0, 0, 3, 'd', 0xc3, 0xa9],
    [2, 0, 0, 0, 44, 1, 0, 0, 1, 'A'],
  ])

  expect header.bytes() == bytes and header.size() == 35 and parse_header(bytes) == header
  for size in 0..35 { expect parse_header(bytes[..size]) fails :short_header }
}

test "the largest header reads back" {
  bytes = written(255, List.filled_by(255, k => (u32(k), u32(k + 1), List.filled(255, u8('n')))))
  expect parse_header(bytes).size() == 67_333 and parse_header(bytes).bytes() == bytes
}

test "a header needs a song, and a name that can be printed" {
  expect parse_header(written(9, [])) fails :bad_songs

  names: List<List<u8>> = [[], [0], ['a', '\t', 'b'], [0x1b], [0x7f], [0xc2, 0x9f], [0xff], [0xc3]]
  for name in names {
    expect parse_header(written(9, [(0, 9, name)])) fails :bad_songs
  }
}

test "two songs are accepted just when they're in order, apart and inside the recording" {
  places: List<u32> = [0, 1, 2, 3, 4, 0xffff_ffff]
  (a, b, c, d) = (each(places), each(places), each(places), each(places))
  bytes = written(3, [(a, b, ['x']), (c, d, ['x'])])
  if a < b <= c < d <= 3 {
    expect parse_header(bytes).bytes() == bytes
  } else {
    expect parse_header(bytes) fails :bad_songs
  }
}
