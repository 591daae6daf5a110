// `split` saves each song in a file of its own.
part of main

fn split(from: Path?, options: Split) {
  claim never panics

  // Each save is of the next song, taken out and cut to the size, under its name in the folder.
  claim before io.save(to, bytes, _) {
    any read_stream(source) returned whole {
      (songs, index) = (whole.header.songs, io.save.calls.size)
      source == from
        and index < songs.size
        and to == path_in(options.out.path(), file_name(songs, index))
        and is_cut(
          bytes,
          Header { rate: whole.header.rate, sample_count: songs[index].length() },
          songs[index].part_of(whole.tones),
          options.size,
        )
    }
  }

  // It only succeeds once it has saved every song.
  claim if succeeds {
    any read_stream(_) returned whole {
      io.save.calls.size == whole.header.songs.size > 0 and io.save never failed
    }
  }

  folder = options.out.path()
  found = io.stat(folder) else fail io.error(folder, :missing)
  if found.kind is not :folder { fail io.error(folder, :not_folder) }
  protection = Protection([from], options.may_replace)
  whole = read_stream(from)
  songs = whole.header.songs
  if songs.is_empty() { fail error.other("the stream has no songs") }
  for index, song in songs {
    name = file_name(songs, index)
    to = path_in(folder, name)
    if file_details.metadata(to, follow: false)?.kind == :link { fail io.error(to, :link) }
    protection.check(to)
    io.save(to, bytes_within(whole.take_out(song), options.size))
    io.write_stdout("{name}\n")
  }
}

// Without decoding, a Path would take some private-use characters as escapes for other bytes.
fn path_in(folder: Path, name: Str) -> Path { "{folder}/{system.decode_file_name(name.bytes)}" }
