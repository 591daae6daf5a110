// Why a search that stops and goes on again finds the steps that `encode` would.
part of encoder

// Only proofs call these three. To them, a call that doesn't return gives none.
fn plain_tiles(samples: [i16]) -> Tiled? { tile.tiles_of(samples) }

fn first_progress(excerpt: Tiled) -> Progress? { Progress.new(excerpt) }

fn next_round(progress: Progress) -> (Progress, Bool)? {
  var next = copy progress
  has_more = next.take_round(usual_caution)
  (next, has_more)
}

// A proof-only Int has 64 bits, so a proof would have to show that counting rounds can't overflow
// it. A spec type's Int has no limit.
spec data RoundCount { count: Int }

// A search after this many rounds, if it has that many.
spec fn progress_after(excerpt: Tiled, count: Int) -> Progress? {
  if count <= 0 { return first_progress(excerpt) }
  (next, has_more) = try next_round(try progress_after(excerpt, count - 1))
  if has_more { next } else { none }
}

// Whether a search has come just this far.
spec fn has_reached(excerpt: Tiled, count: Int, progress: Progress, is_finished: Bool) -> Bool {
  count >= 0
    and progress_after(excerpt, count) is some(reached)
    and if is_finished {
      reached.steps == progress.steps and next_round(reached) is some((_, false))
    } else {
      identical(reached, progress)
    }
}

proof fn rounds_only_add(excerpt: Tiled, fewer: Int, more: Int) {
  require 0 <= fewer <= more

  claim if progress_after(excerpt, more) is some(later) {
    progress_after(excerpt, fewer) is some(earlier) and earlier.steps.is_prefix_of(later.steps)
  }

  if fewer < more { rounds_only_add(excerpt, fewer, more - 1) }
}

proof fn takes_those_rounds(excerpt: Tiled, count: Size, n: Int) {
  require n >= 0, find_steps.given(excerpt, count, usual_caution).reaches(n)

  claim progress_after(excerpt, n) is some(reached)
    and identical(reached, find_steps.given(excerpt, count, usual_caution).after(n).progress)

  if n > 0 { takes_those_rounds(excerpt, count, n - 1) }
}

proof fn finds_the_same(
  excerpt: Tiled,
  n: Int,
  progress: Progress,
  is_finished: Bool,
  count: Size,
) {
  require has_reached(excerpt, n, progress, is_finished),
    count <= progress.steps.size or is_finished

  claim if find_steps(excerpt, count, usual_caution) returns steps {
    steps.first_items(count) == progress.steps.first_items(count)
  }

  if find_steps(excerpt, count, usual_caution) returns _ {
    passes = find_steps.given(excerpt, count, usual_caution).passes()
    takes_those_rounds(excerpt, count, passes)

    // `find_steps` stops no later than the search did, and any further rounds only add steps.
    if passes < n { rounds_only_add(excerpt, passes + 1, n) }
  }
}

proof fn search_is_alone(search: SongSearch, count: Int) {
  require count == search.taken or (count > search.taken and search.has_dropped_out())

  claim encodes_to(search.progress.start.recording, count, search.tones())

  prove every alone: Recording {
    every limit: Size {
      if alone.samples == search.progress.start.recording
          and limit == count
          and encode(alone, limit) returns encoded {
        encoded.stream.tones == search.tones()
      }
    }
  } by {
    finds_the_same(search.excerpt, search.rounds.count, search.progress, search.is_finished, limit)
  }
}

// Whether these are the tiles that `encode` makes of their samples.
spec fn is_plainly_tiled(excerpt: Tiled) -> Bool {
  excerpt.samples.size <= max_samples
    and plain_tiles(excerpt.samples) is some(tiled)
    and identical(tiled, excerpt)
}
