// Matching pursuit in one run of tiles: find the best match to the remaining sound, round it,
// subtract it, and repeat.
import ./approximation { Wave }
import ./bands
import ./fit
import ./frames { Rank }
import ./residual { Residual }
import ./search { Journal, Search }
import ./tile { OutOfReach, Tile, check_reach, hold, surround }
import ./tone { Tone }

// A tone that delivers less than this share of what its frame promised waits for a later turn.
const least_share = 0.5

// Subtracting a tone touches no band or frame further from it than this.
const reach_before = 9 * 4096
const reach_after = 5 * 4096

// A pursuit takes every frame that scores at least `bar`.
pub data Goal { bar: F32, caution: F32 }

// `turn` is the lowest rank that had been taken when the tone was. One pursuit of the whole
// recording would take the tones of separate runs in that order.
pub data Step { tone: Tone, gain: Size, turn: Rank }

// What's left once these steps have been taken.
pub spec fn after(start: Residual, steps: [Step]) -> Residual {
  Residual { recording: start.recording, tones: start.tones + steps.map(step => step.tone) }
}

// Whether each step lowers the error that the ones before it left, by just its `gain`.
pub spec fn all_gain(start: Residual, steps: [Step]) -> Bool {
  every k, step in steps {
    step.gain > 0 and step.gain == after(start, steps[..k]).gain_of(step.tone)
  }
}

pub proof fn one_more(start: Residual, steps: [Step], step: Step) {
  claim after(start, steps + [step]) == after(start, steps).plus(step.tone)
  claim if all_gain(start, steps)
      and step.gain > 0
      and step.gain == after(start, steps).gain_of(step.tone) {
    all_gain(start, steps + [step])
  }
}

// Neighboring tiles, and what a pursuit has done in them. It's blocked when its next step needs a
// tile that it doesn't have.
pub type Run {
  pub readonly tiles: List<Tile>,
  pub readonly steps: List<Step> = [],
  pub readonly is_blocked: Bool = false,
  journal: Journal = Journal.new(),
  pub readonly start: ProofOnly<Residual>,  // What the tiles held before the first step.
}
  claim hold(@tiles, after(@start, @steps)) and all_gain(@start, @steps)
  claim every step in @steps { surround(@tiles, step.tone) }

pub fn Run.new(take tiles: List<Tile>, start: ProofOnly<Residual>) -> Run {
  proved require hold(tiles, start)

  claim result.start == start

  Run { tiles, start }
}

// The index of its first tile, and of the one after its last.
pub fn Run.first(self) -> Size { @tiles[0].index }
pub fn Run.end(self) -> Int { @first() + @tiles.size }

pub fn Run.pursue(edit self, goal: Goal) {
  require @steps.is_empty()

  claim @start == old @start

  var finder = Search.new(@tiles, goal.caution, goal.bar)
  take_steps(edit @tiles, edit finder, edit @steps, @start) catch OutOfReach(_) {
    @is_blocked = true
  }

  @journal = finder.finish(edit @tiles)
}

fn take_steps(
  edit tiles: [Tile],
  edit finder: Search,
  edit steps: List<Step>,
  start: ProofOnly<Residual>,
) {
  proved require hold(tiles, start) and steps.is_empty()

  claim hold(tiles, after(start, steps)) and all_gain(start, steps)
  claim every step in steps { surround(tiles, step.tone) }

  var wave = Wave.new()
  while finder.best(edit tiles) is some(found) {
    invariant hold(tiles, after(start, steps)) and all_gain(start, steps)

    tone = fit.tuned_tone(found.draft, tiles, found.depth, tiles[0].sample_count) else {
      finder.demote(edit tiles, found, 0)
      continue
    }

    check_reach(tiles, tone.start - reach_before, tone.end() + reach_after)
    least_gain = (least_share * found.gain).to_int() else panic("gains are finite")
    match approximation.offer(
      edit tiles,
      tone,
      least_gain,
      edit wave,
      proof_only(after(start, steps)),
    ) {
      :added(gain) => {
        changes = bands.refresh(edit tiles, tone, wave)
        finder.mark_stale(edit tiles, tone, changes)
        step = Step { tone, gain, turn: finder.lowest }
        proof one_more(start, steps, step)
        steps.push(step)
      }
      :declined(gain) => finder.demote(edit tiles, found, gain)
    }
  }
}

// Returns the tiles as the pursuit left them.
pub fn Run.keep(take self) -> List<Tile> { take @tiles }

// Returns the tiles as the pursuit found them.
pub fn Run.undo(take self) -> List<Tile> {
  claim hold(result, @start)

  Run { tiles: pursued, steps, journal, start, .. } = take self
  var tiles = pursued, wave = Wave.new()
  for k, step in reverse steps {
    invariant hold(tiles, after(start, steps[..k]))

    proof one_more(start, steps[..k], step)
    approximation.withdraw(edit tiles, step.tone, edit wave, proof_only(after(start, steps[..k])))
    _ = bands.refresh(edit tiles, step.tone, wave)
  }

  journal.undo(edit tiles)
  tiles
}
