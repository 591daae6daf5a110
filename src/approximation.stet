// The search only proposes tones. This module decides, in exact integers, whether one would help
// the listener.
import ./page { page_size }
import ./player { add_tone }
import ./tile { Tile, each_piece, pages_per_tile, tiles_near }
import ./tone { Tone }

// Each says how far the tone lowers the error, if at all.
pub type Verdict = added(Size) | declined(Size)

// How the last tone changed what's played, from the position `from` on.
pub type Wave { pub readonly from: Size = 0, pub readonly samples: List<i32> = [] }

pub fn Wave.new() -> Wave { Wave {} }

// A wave is padded with zeros, so that it starts and ends at a multiple of this.
pub const strip_size = 256

fn Wave.play(edit self, tone: Tone) {
  @from = tone.start - tone.start % strip_size
  @samples.clear()
  @samples.grow_to(tone.end().round_up(strip_size) - @from, 0)
  add_tone(edit @samples, @from, tone)
}

fn Wave.end(self) -> Int { @from + @samples.size }

// Adds the tone if it lies inside the recording and lowers the error by more than `least_gain`.
pub fn offer(edit tiles: [Tile], tone: Tone, least_gain: Size, edit wave: Wave) -> Verdict {
  if not tone.fits(tiles[0].sample_count) { return :declined(0) }
  wave.play(tone)
  gain = gain_of(edit tiles, wave)
  if gain <= least_gain { return :declined(max(gain, 0)) }

  add(edit tiles, edit wave)
  (first, end) = tiles_near(tone)
  for index in first..end { tiles[index - tiles[0].index].tones.push(tone) }
  :added(gain)
}

// Takes back the last tone that was added to these tiles.
pub fn withdraw(edit tiles: [Tile], tone: Tone, edit wave: Wave) {
  wave.play(tone)
  for edit sample in wave.samples { sample = -sample }
  add(edit tiles, edit wave)
  (first, end) = tiles_near(tone)
  offset = tiles[0].index
  for edit tile in tiles[first - offset..end - offset] {
    _ = tile.tones.pop()
    tile.floors.truncate(tile.tones.size)
  }
}

fn gain_of(edit tiles: [Tile], wave: Wave) -> Int {
  first = tiles[0].index
  var gain = 0
  each_piece(wave.from, wave.end(), page_size, (index, at, done, count) => {
    edit tile = tiles[index / pages_per_tile - first]
    edit page = tile.pages[index % pages_per_tile]
    piece = wave.samples[done..done + count]
    gain += (page.gain_of(at, piece) else {
      var sums = List.filled(page_size, i32(0))
      for tone in tile.tones { add_tone(edit sums, index * page_size, tone) }
      page.widen(sums)
      page.gain_of(at, piece) else panic("a wide page takes any wave")
    })
  })

  gain
}

fn add(edit tiles: [Tile], edit wave: Wave) {
  first = tiles[0].index
  each_piece(wave.from, wave.end(), page_size, (index, at, done, count) => {
    edit page = tiles[index / pages_per_tile - first].pages[index % pages_per_tile]
    page.add(at, edit wave.samples[done..done + count])
  })
}
