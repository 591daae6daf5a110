// Finds the frame of the dictionary that best matches the remaining sound.
//
// Every frame is scored once. After that, a change to the sound only touches the frames that it
// overlaps. Even those aren't scored again right away: each is marked as stale and raised by a
// share of what it could have gained, and is only scored if that brings it to the top.
import ./bands { Bands, Change, block_size }
import ./bank { Spectrum }
import ./dictionary { Scale, hops_per_frame }
import ./draft { Draft }
import ./tournament { Tournament }

type Frames { scale: Scale, scores: Tournament, is_stale: List<Bool> }

pub type Search {
  pub readonly residual: Bands,
  by_scale: List<Frames>,
  spectrum: Spectrum,
  caution: F32,
}

// A frame, the best tone in it, and about how far that tone would lower the squared error.
pub type Match {
  scale: Size,
  frame: Size,
  pub readonly draft: Draft,
  pub readonly depth: bands.Depth,
  pub readonly gain: F64,
}

// `caution` is that share. At 1, the search always finds the very best frame. But subtracting a
// good match lowers nearly every score around it, so far less will do.
pub fn Search.new(take residual: Bands, sample_count: Size, caution: F32) -> Search {
  by_scale = dictionary.scales.map(scale => {
    var scores = List.filled(scale.frame_count(sample_count), F32(0))
    scores.parallel_chunks(256, (first, edit chunk) => {
      var spectrum = Spectrum.new()
      for k, edit score in chunk { score = scale.score(residual, first + k, edit spectrum) }
    })

    Frames { scale, is_stale: List.filled(scores.size, false), scores: Tournament.new(scores) }
  })

  Search { residual, by_scale, spectrum: Spectrum.new(), caution }
}

// Returns none if no frame could lower the squared error by even 1.
pub fn Search.best(edit self) -> Match? {
  loop {
    index = try @by_scale.find_max_by(frames => frames.scores.highest)
    edit frames = @by_scale[index]
    score = frames.scores.highest
    if score < 1.0 { return none }
    frame = frames.scores.winner()
    if not frames.is_stale[frame] {
      draft = frames.scale.best_match(@residual, frame, edit @spectrum)
      return Match {
        scale: index,
        frame,
        draft,
        depth: frames.scale.depth,
        gain: F64(score).powi(2),
      }
    }

    frames.scores.set(frame, frames.scale.score(@residual, frame, edit @spectrum))
    frames.is_stale[frame] = false
  }
}

// Ranks a match by what it turned out to be worth, until the sound in its frame changes.
pub fn Search.demote(edit self, found: Match, gain: Size) {
  @by_scale[found.scale].scores.set(found.frame, F32(gain).sqrt())
}

// Replaces the remaining sound from the position `from` on.
pub fn Search.write(edit self, from: Size, sound: [F32]) {
  changes = @residual.write(from, sound)
  for edit frames in @by_scale { frames.mark_stale(changes[frames.scale.depth], @caution) }
}

// By Cauchy-Schwarz, a score can't rise by more than the sum, over the frame's hops, of the norm of
// the change times the norm of the tone.
fn Frames.mark_stale(edit self, change: Change, caution: F32) {
  blocks_per_hop = @scale.hop() / block_size

  // Frame k starts at hop k, counting from the one before the recording.
  first_block = change.first_block + blocks_per_hop
  first_hop = first_block / blocks_per_hop
  end_hop = (first_block + change.energies.size).ceil_div(blocks_per_hop)
  first = max(first_hop - hops_per_frame + 1, 0)
  end = min(end_hop, @is_stale.size)

  var norms = List.filled(end_hop + hops_per_frame - first, F32(0))
  for k, energy in change.energies { norms[(first_block + k) / blocks_per_hop - first] += energy }

  for edit norm in norms { norm = caution * (norm * F32(2 << @scale.depth)).sqrt() }

  var rises = List.filled(end - first, F32(0))
  for hop, share in @scale.hop_norms {
    for k in 0..end - first { rises[k] += share * norms[k + hop] }
  }

  @scores.raise(first, rises)
  @is_stale[first..end].fill(true)
}
