// The search only proposes tones. This module decides, in exact integers, whether one would help
// the listener.
part proofs/approximation

import ./page { Page, page_size }
import ./player { add_tone, exact_sum, sample_of, sums_between }
import ./residual { Residual, squared_miss }
import ./tile {
  Tile, hold, is_near, near, pages_per_tile, same_lists, sum_of_near, surround, tile_size,
  tiles_near,
}
import ./tone { Tone }

// Each says how far the tone lowers the error, if at all.
pub type Verdict = added(Size) | declined(Size)

// How the last tone changed what's played, from the position `from` on.
pub type Wave { pub readonly from: Size = 0, pub readonly samples: List<i32> = [] }

pub fn Wave.new() -> Wave { Wave {} }

// A wave is padded with zeros, so that it starts and ends at a multiple of this.
pub const strip_size = 256

fn Wave.play(edit self, tone: Tone) {
  claim @covers(tone) and every n, sample in @samples { sample == sample_of(tone, @from + n) }

  @from = tone.start - tone.start % strip_size
  @samples.clear()
  @samples.grow_to(tone.end().round_up(strip_size) - @from, 0)
  add_tone(edit @samples, @from, tone)
}

fn Wave.end(self) -> Int { @from + @samples.size }

// Pages are numbered from the start of the recording.
fn Wave.first_page(self) -> Size { @from / page_size }
fn Wave.end_page(self) -> Int { @end().ceil_div(page_size) }

// The positions where its part in a page begins and ends.
fn Wave.part_in(self, page: Int) -> (Int, Int) {
  (max(page * page_size, @from), min((page + 1) * page_size, @end()))
}

// Adds the tone if it lies inside the recording and lowers the error by more than `least_gain`.
pub fn offer(
  edit tiles: [Tile],
  tone: Tone,
  least_gain: Size,
  edit wave: Wave,
  residual: ProofOnly<Residual>,
) -> Verdict {
  proved require hold(tiles, residual)

  claim (result is :added(_))
    == (tone.end() <= residual.recording.size and residual.gain_of(tone) > least_gain)
  claim match result {
    :added(gain) =>
      gain == residual.gain_of(tone) and hold(tiles, residual.plus(tone)) and surround(tiles, tone)
    :declined(_) => hold(tiles, residual)
  }

  claim tiles[0].index == (old tiles)[0].index

  if not tone.fits(tiles[0].sample_count) { return :declined(0) }
  change: ProofOnly<Change> = proof_only(Change { without: residual, tone, is_undo: false })
  wave.play(tone)
  gain = measure(edit tiles, wave, change)
  proof gain_is_local(residual, tone, wave.from, wave.end())
  if gain <= least_gain { return :declined(max(gain, 0)) }

  add(edit tiles, edit wave, change)
  list(edit tiles, tone)
  :added(gain)
}

// Takes back the last tone that was added to these tiles, which leaves them holding `residual`.
pub fn withdraw(edit tiles: [Tile], tone: Tone, edit wave: Wave, residual: ProofOnly<Residual>) {
  proved require hold(tiles, residual.plus(tone))

  claim hold(tiles, residual) and tiles[0].index == (old tiles)[0].index

  change: ProofOnly<Change> = proof_only(Change { without: residual, tone, is_undo: true })
  wave.play(tone)
  for edit sample in wave.samples { sample = -sample }
  _ = measure(edit tiles, wave, change)  // This makes room for it.
  add(edit tiles, edit wave, change)
  unlist(edit tiles, tone)
}

// Adds a tone to the lists of the tiles that are near it.
fn list(edit tiles: [Tile], tone: Tone) {
  claim surround(tiles, tone)
  claim every k in 0..tiles.size {
    before = (old tiles)[k]
    identical(tiles[k].pages, before.pages)
      and tiles[k].index == before.index
      and tiles[k].sample_count == before.sample_count
      and tiles[k].tones
        == if is_near(tone, (old tiles)[0].index + k) {
          before.tones + [tone]
        } else {
          before.tones
        }
  }

  (first, end) = tiles_near(tone)
  offset = tiles[0].index
  for edit tile in tiles[first - offset..end - offset] { tile.tones.push(tone) }
}

fn unlist(edit tiles: [Tile], tone: Tone) {
  claim every k in 0..tiles.size {
    before = (old tiles)[k]
    identical(tiles[k].pages, before.pages)
      and tiles[k].index == before.index
      and tiles[k].sample_count == before.sample_count
      and tiles[k].tones
        == if is_near(tone, (old tiles)[0].index + k) {
          before.tones[..max(before.tones.size - 1, 0)]
        } else {
          before.tones
        }
  }

  (first, end) = tiles_near(tone)
  offset = tiles[0].index
  for edit tile in tiles[first - offset..end - offset] {
    _ = tile.tones.pop()
    tile.floors.truncate(tile.tones.size)
  }
}

// Returns how far the wave would lower the error, and widens the pages that have no room for it.
fn measure(edit tiles: [Tile], wave: Wave, change: ProofOnly<Change>) -> Int {
  proved require hold(tiles, change.before()) and wave.makes(change)

  claim result == change.gain_before(wave.end()) - change.gain_before(wave.from)
  claim hold(tiles, change.before()) and tiles[0].index == (old tiles)[0].index
  claim have_room(tiles, change, wave.first_page(), wave.end_page())

  first = tiles[0].index
  var gain = 0
  for number in wave.first_page()..wave.end_page() {
    spec reached = max(wave.from, min(number * page_size, wave.end()))

    // The pages' gains add up to the fall in the error so far.
    invariant gain == change.gain_before(reached) - change.gain_before(wave.from)
    invariant hold(tiles, change.before()) and tiles[0].index == first
    invariant have_room(tiles, change, wave.first_page(), number)

    (start, (from, to)) = (number * page_size, wave.part_in(number))
    edit tile = tiles[number / pages_per_tile - first]
    piece = wave.samples[from - wave.from..to - wave.from]
    prove tile.page_start(number % pages_per_tile) == start
    prove every n in 0..page_size {
      exact_sum(tile.tones, start + n) == change.before().sum(start + n)
    } by {
      sum_of_near(change.before().tones, tile.index, start + n)
    }

    gain += measure_piece(
      edit tile.pages[number % pages_per_tile],
      start,
      from - start,
      piece,
      tile.tones,
      change,
    )
  }

  gain
}

// The same, for the page that begins at `start`, given the tones that its tile lists.
fn measure_piece(
  edit page: Page,
  start: Size,
  at: Size,
  piece: [i32],
  tones: [Tone],
  change: ProofOnly<Change>,
) -> Int {
  proved require page.holds(change.before(), start) and change.is_piece(piece, start, at)
  proved require every n in 0..page_size {
    exact_sum(tones, start + n) == change.before().sum(start + n)
  }

  claim result == change.gain_before(start + at + piece.size) - change.gain_before(start + at)
  claim page.holds(change.before(), start) and has_room(page, change, start)

  gain = page.gain_of(at, piece) else {
    page.widen(sums_between(tones, start, start + page_size))
    page.gain_of(at, piece) else panic("a wide page takes any wave")
  }

  proof page_gain_is_exact(page, change, start, at, piece, piece.size)
  gain
}

// Adds a wave that has been measured, and leaves it as the change in what's played.
fn add(edit tiles: [Tile], edit wave: Wave, change: ProofOnly<Change>) {
  proved require hold(tiles, change.before()) and wave.makes(change)
  proved require have_room(tiles, change, wave.first_page(), wave.end_page())

  claim same_lists(tiles, old tiles)
  claim every k in 0..tiles.size {
    every p in 0..pages_per_tile {
      tiles[k].pages[p].holds(change.after(), tiles[k].page_start(p))
    }
  }

  prove every k in 0..tiles.size {
    every p in 0..pages_per_tile {
      if not (wave.first_page() <= tiles[k].index * pages_per_tile + p < wave.end_page()) {
        tiles[k].pages[p].holds(change.after(), tiles[k].page_start(p))
      }
    }
  } by {
    untouched(tiles[k].pages[p], change, tiles[k].page_start(p))
  }

  first = tiles[0].index
  for number in wave.first_page()..wave.end_page() {
    invariant every n in max(number * page_size - wave.from, 0)..wave.samples.size {
      wave.samples[n] == (old wave).samples[n]
    }

    invariant every k in 0..tiles.size {
      every p in 0..pages_per_tile {
        if number <= (first + k) * pages_per_tile + p < wave.end_page() {
          identical(tiles[k].pages[p], (old tiles)[k].pages[p])
        } else {
          tiles[k].pages[p].holds(change.after(), tiles[k].page_start(p))
        }
      }
    }

    (start, (from, to)) = (number * page_size, wave.part_in(number))
    edit page = tiles[number / pages_per_tile - first].pages[number % pages_per_tile]
    add_piece(
      edit page,
      start,
      from - start,
      edit wave.samples[from - wave.from..to - wave.from],
      change,
    )
  }
}

inline fn add_piece(
  edit page: Page,
  start: Size,
  at: Size,
  edit piece: [i32],
  change: ProofOnly<Change>,
) {
  proved require page.holds(change.before(), start)
    and change.is_piece(piece, start, at)
    and has_room(page, change, start)

  claim page.holds(change.after(), start)

  page.add(at, edit piece)
}
