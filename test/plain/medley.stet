// Encodes each song alone, to the full size, and then deals the tones out one at a time.
import /src/song { Song }
import /src/tone { Tone }
import /src/wav { Recording }
import ./encoder

pub fn tones_of(recording: Recording, songs: [Song], max_tones: Size) -> List<Tone> {
  alone = songs.map(song => {
    samples = copy recording.samples[song.start..song.end]
    encoder.encode(Recording { rate: recording.rate, samples }, max_tones).stream.tones
  })

  var tones = List<Tone>(), counts = List.filled(songs.size, 0)
  while tones.size < max_tones {
    with_more = List.filled_by(songs.size, k => k).filter(k => counts[k] < alone[k].size)

    // Equal fractions divide to the same float, and small unequal ones never do.
    next =
      with_more.min_by(k => (F64(counts[k]) / F64(songs[k].end - songs[k].start), k)) else break
    tone = alone[next][counts[next]]
    tones.push(Tone { ..tone, start: songs[next].start + tone.start })
    counts[next] += 1
  }

  tones
}
