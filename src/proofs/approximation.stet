// Why a tone's gain can be measured, and the tone added or taken back, a page at a time.
part of approximation

// A tone that's being added to the residual `without`, or taken back to leave it.
spec data Change { without: Residual, tone: Tone, is_undo: Bool }

spec fn Change.before(self) -> Residual {
  if @is_undo { @without.plus(@tone) } else { @without }
}

spec fn Change.after(self) -> Residual {
  if @is_undo { @without } else { @without.plus(@tone) }
}

// What it adds to the sum at a position.
spec fn Change.step(self, at: Int) -> Int {
  claim @after().sum(at) == @before().sum(at) + result

  if @is_undo { -sample_of(@tone, at) } else { sample_of(@tone, at) }
}

spec fn Change.gain_before(self, end: Int) -> Int {
  @before().error_before(end) - @after().error_before(end)
}

spec fn Wave.covers(self, tone: Tone) -> Bool {
  @from <= tone.start and tone.end() <= @from + @samples.size
}

spec fn Wave.makes(self, change: Change) -> Bool {
  @covers(change.tone) and every n, sample in @samples { sample == change.step(@from + n) }
}

// Whether a piece that's put at `at` makes all of the change to the page that begins at `start`.
spec fn Change.is_piece(self, piece: [i32], start: Int, at: Int) -> Bool {
  0 <= at
    and at + piece.size <= page_size
    and (at == 0 or start + at <= @tone.start)
    and (at + piece.size == page_size or @tone.end() <= start + at + piece.size)
    and every n, sample in piece { sample == @step(start + at + n) }
}

spec fn has_room(page: Page, change: Change, start: Int) -> Bool {
  opaque

  every n in 0..page_size {
    if change.step(start + n) != 0 { page.has_room(n, change.after().sum(start + n)) }
  }
}

// The same, of the pages whose numbers are from `first` up to `end`.
spec fn have_room(tiles: [Tile], change: Change, first: Int, end: Int) -> Bool {
  every k in 0..tiles.size {
    every p in 0..tiles[k].pages.size {
      if first <= tiles[k].index * pages_per_tile + p < end {
        has_room(tiles[k].pages[p], change, tiles[k].page_start(p))
      }
    }
  }
}

proof fn untouched(page: Page, change: Change, start: Int) {
  claim if page.holds(change.before(), start)
      and (change.tone.end() <= start or start + page_size <= change.tone.start) {
    page.holds(change.after(), start)
  }
}

proof fn page_gain_is_exact(
  page: Page,
  change: Change,
  start: Int,
  at: Int,
  piece: [i32],
  count: Int,
) {
  require start >= 0,
    page.holds(change.before(), start),
    change.is_piece(piece, start, at),
    0 <= count <= piece.size

  claim page.exact_gain(at, piece, count)
    == change.gain_before(start + at + count) - change.gain_before(start + at)

  if count > 0 {
    page_gain_is_exact(page, change, start, at, piece, count - 1)
  }
}

// A tone changes the error only at its own samples.
proof fn gain_is_local(residual: Residual, tone: Tone, from: Int, to: Int) {
  require from <= tone.start, tone.end() <= to, tone.end() <= residual.recording.size

  spec change = Change { without: residual, tone, is_undo: false }

  claim residual.gain_of(tone) == change.gain_before(to) - change.gain_before(from)

  gain_stays(change, from)
  gain_stays(change, to)
  gain_stays(change, residual.recording.size)
}

proof fn gain_stays(change: Change, end: Int) {
  claim if end <= change.tone.start { change.gain_before(end) == 0 }
  claim if end >= change.tone.end() {
    change.gain_before(end) == change.gain_before(change.tone.end())
  }

  if end > 0 {
    gain_stays(change, end - 1)
    prove change.after().sum(end - 1) == change.before().sum(end - 1) + change.step(end - 1)
  }
}
