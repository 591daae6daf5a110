// Matching pursuit in one run of tiles: find the best match to the remaining sound, round it,
// subtract it, and repeat.
import ./approximation { Wave }
import ./bands
import ./fit
import ./frames { Rank }
import ./search { Journal, Search }
import ./tile { OutOfReach, Tile, check_reach }
import ./tone { Tone }

// A tone that delivers less than this share of what its frame promised waits for a later turn.
const least_share = 0.5

// Subtracting a tone touches no band or frame further from it than this.
const reach_before = 9 * 4096
const reach_after = 5 * 4096

// A pursuit takes every frame that scores at least `bar`.
pub data Goal { bar: F32, caution: F32 }

// `turn` is the lowest rank that had been taken when the tone was. One pursuit of the whole
// recording would take the tones of separate runs in that order.
pub data Step { tone: Tone, gain: Size, turn: Rank }

// Neighboring tiles, and what a pursuit has done in them. It's blocked when its next step needs a
// tile that it doesn't have.
pub type Run {
  pub readonly tiles: List<Tile>,
  pub readonly steps: List<Step> = [],
  pub readonly is_blocked: Bool = false,
  journal: Journal = Journal.new(),
}

pub fn Run.new(take tiles: List<Tile>) -> Run { Run { tiles } }

pub fn Run.pursue(edit self, goal: Goal) {
  require @steps.is_empty()

  var finder = Search.new(@tiles, goal.caution, goal.bar)
  take_steps(edit @tiles, edit finder, edit @steps) catch OutOfReach(_) { @is_blocked = true }
  @journal = finder.finish(edit @tiles)
}

fn take_steps(edit tiles: [Tile], edit finder: Search, edit steps: List<Step>) {
  var wave = Wave.new()
  while finder.best(edit tiles) is some(found) {
    tone = fit.tuned_tone(found.draft, tiles, found.depth, tiles[0].sample_count) else {
      finder.demote(edit tiles, found, 0)
      continue
    }

    check_reach(tiles, tone.start - reach_before, tone.end() + reach_after)
    least_gain = (least_share * found.gain).to_int() else panic("gains are finite")
    match approximation.offer(edit tiles, tone, least_gain, edit wave) {
      :added(gain) => {
        changes = bands.refresh(edit tiles, tone, wave)
        finder.mark_stale(edit tiles, tone, changes)
        steps.push(Step { tone, gain, turn: finder.lowest })
      }
      :declined(gain) => finder.demote(edit tiles, found, gain)
    }
  }
}

// Returns the tiles as the pursuit left them.
pub fn Run.keep(take self) -> List<Tile> { take @tiles }

// Returns the tiles as the pursuit found them.
pub fn Run.undo(take self) -> List<Tile> {
  Run { tiles: pursued, steps, journal, .. } = take self
  var tiles = pursued, wave = Wave.new()
  for step in reverse steps {
    approximation.withdraw(edit tiles, step.tone, edit wave)
    _ = bands.refresh(edit tiles, step.tone, wave)
  }

  journal.undo(edit tiles)
  tiles
}
