// Shares the pursuit among the cores, without changing a tone or its place in the order.
//
// A round takes every frame above a bar. Steps that are far apart don't affect each other, so it
// cuts the recording where it expects no step, and pursues the runs between the cuts side by side.
// That's only a guess. A run that turns out to need its neighbor is undone, and joined to it.
part proofs/rounds

import parallel
import ./player { sample_of }
import ./pursuit { Goal, Run, Step, after, all_gain, one_more }
import ./frames { Rank }
import ./residual { Residual }
import ./search
import ./tile { Tile, hold, is_near, near, sum_of_near, surround, tile_size, tiles_near }
import ./tone { Tone }

// A round aims for a step in one of this many tiles. More would leave too few places to cut.
const tiles_per_step = 14

// A cut needs this many idle tiles on each side. Tuning mostly makes a tone end later.
const idle_before = 5
const idle_after = 2

// With fewer cuts than this, cores would be left over. So every idle tile is scored in advance.
const few_cuts = 4

// Returns the round's steps in order, or none if no frame could lower the squared error by even 1.
pub fn next(edit tiles: List<Tile>, caution: F32, start: ProofOnly<Residual>) -> List<Step>? {
  proved require hold(tiles, start)

  claim if result is some(steps) { all_gain(start, steps) and hold(tiles, after(start, steps)) }
  claim if result is none {
    hold(tiles, start) and not tiles.any(tile => tile.frames.scores.highest >= 1.0)
  }

  bar = try choose_bar(tiles)
  cuts = confirm(edit tiles, likely_cuts(tiles, bar), bar)
  if cuts.size < few_cuts {
    idle = List.filled_by(tiles.size, k => k).filter(k => tiles[k].frames.best_known < bar)
    preview(edit tiles, idle, bar)
  }

  pursue_runs(edit tiles, cuts, Goal { bar, caution }, start)
}

fn choose_bar(tiles: [Tile]) -> F32? {
  top = (try tiles.max_by(tile => tile.frames.scores.highest)).frames.scores.highest
  if top < 1.0 { return none }
  var scores = tiles.map(tile => tile.frames.best_known)
  scores.sort_by_int(score => -Int(score.bits()))

  // Frames that are stale or asleep may be better than any that's known.
  bar = scores[tiles.size / tiles_per_step].clamp(0.8 * top, top)
  bar.max_ignoring_nan(1.0)
}

// A cut is the index of the tile after it. There's one in each long enough gap between busy tiles.
fn likely_cuts(tiles: [Tile], bar: F32) -> List<Size> {
  var cuts = List<Size>(), gap_start: Size? = none
  for index, tile in tiles {
    if tile.frames.best_known < bar { continue }
    if gap_start is some(start) and index - start >= idle_before + idle_after {
      cuts.push(index - (index - start) * idle_after / (idle_before + idle_after))
    }

    gap_start = index + 1
  }

  cuts
}

// This many tiles on each side of a cut have their frames scored in advance. That finds the steps
// that weren't expected there, and means that a frame can lie across the cut.
const previewed = 2

// Keeps the cuts that have no step beside them.
fn confirm(edit tiles: [Tile], cuts: [Size], bar: F32) -> List<Size> {
  nearby = cuts.flat_map(cut => List.filled_by(2 * previewed, k => cut - previewed + k))
  preview(edit tiles, nearby, bar)
  cuts.filter(cut => tiles[cut - previewed..cut + previewed].all(tile => {
    tile.frames.foreseen.all(revision => revision.score < bar)
  }))
}

// Scores the frames that the round will come to in these tiles, on all cores.
fn preview(edit tiles: [Tile], indexes: [Int], bar: F32) {
  due = indexes.filter(index => {
    tiles[index].frames.scores.highest >= bar and tiles[index].frames.foreseen.is_empty()
  })

  previews = parallel.map(due, index => search.preview(tiles, index, bar))
  for k, revisions in take previews { tiles[due[k]].frames.foreseen = revisions }
}

// The steps are the same wherever the cuts are.
fn pursue_runs(
  edit tiles: List<Tile>,
  cuts: [Size],
  goal: Goal,
  start: ProofOnly<Residual>,
) -> List<Step> {
  proved require hold(tiles, start)

  claim all_gain(start, result) and hold(tiles, after(start, result))

  var runs = cut_up(replace(edit tiles, []), cuts, start)
  pursue_each(edit runs, goal, start)
  while runs.find_where(run => run.is_blocked) is some(blocked) {
    rejoin(edit runs, blocked, goal, start)
  }

  steps = merged_steps(runs, start)
  prove every run in runs { hold(run.tiles, after(start, steps)) } by { run_holds_all(run, steps) }
  tiles = joined_tiles(runs, proof_only(after(start, steps)))
  for edit each_tile in tiles { each_tile.frames.foreseen.clear() }
  steps
}

// Returns the runs from the last to the first.
fn cut_up(take tiles: List<Tile>, cuts: [Size], start: ProofOnly<Residual>) -> List<Run> {
  proved require hold(tiles, start)

  claim all_from(result, start)

  var runs = List<Run>()
  for cut in reverse cuts {
    invariant hold(tiles, start) and every run in runs { run.start == start }

    if not (0 < cut < tiles.size) { panic("cuts are in order, and between tiles") }
    runs.push(Run.new(tiles.split_off(cut), start))
  }

  runs.push(Run.new(tiles, start))
  runs
}

fn joined_tiles(take runs: List<Run>, residual: ProofOnly<Residual>) -> List<Tile> {
  proved require runs.size > 0 and every run in runs { hold(run.tiles, residual) }

  claim hold(result, residual)

  var tiles = List<Tile>()
  for run in take runs { tile.join(edit tiles, run.keep()) }

  tiles
}

// The busiest runs go first, so that the cores finish together. Then they're put in order.
fn pursue_each(edit runs: [Run], goal: Goal, start: ProofOnly<Residual>) {
  proved require all_from(runs, start)

  claim all_from(runs, start)

  runs.sort_by_int(run => -expected_work(run, goal.bar))
  runs.parallel_each((_, edit run) => run.pursue(goal))
  runs.sort_by_int(run => run.first())
}

fn expected_work(run: Run, bar: F32) -> Int {
  run.tiles.sum(tile => if tile.frames.best_known < bar { 1 } else { tiles_per_step })
}

// Undoes a blocked run and its neighbors, and pursues their tiles as one run.
fn rejoin(edit runs: List<Run>, blocked: Size, goal: Goal, start: ProofOnly<Residual>) {
  require blocked < runs.size

  proved require all_from(runs, start)

  claim all_from(runs, start)

  if runs.size == 1 {
    panic("the whole recording has every tile that a step needs")
  }

  (first, end) = (max(blocked - 1, 0), min(blocked + 2, runs.size))
  var tiles = List<Tile>()
  for done in first..end {
    invariant if done == first { tiles.is_empty() } else { hold(tiles, start) }
    invariant every run in runs { run.start == start }

    tile.join(edit tiles, runs.remove(first).undo())
  }

  var joined = Run.new(tiles, start)
  joined.pursue(goal)
  runs.insert(first, joined)
}

// The turns only choose which run goes next, so each run's steps stay in their order.
fn merged_steps(runs: [Run], start: ProofOnly<Residual>) -> List<Step> {
  require every r in 1..runs.size { runs[r - 1].end() <= runs[r].first() }

  proved require all_from(runs, start)

  claim all_gain(start, result) and every run in runs { has_steps_of(result, run, run.steps.size) }

  order = order_of_turns(runs)
  var steps = List<Step>(), taken = List.filled(runs.size, 0)
  for done, index in order {
    // Each step gains as much in the merged order as it did in its own run.
    invariant all_gain(start, steps)
    invariant every r in 0..runs.size { taken[r] == order[..done].count_of(r) }
    invariant every r in 0..runs.size { has_steps_of(steps, runs[r], taken[r]) }

    step = runs[index].steps[taken[index]]
    proof {
      gain_is_the_runs(steps, runs[index], taken[index])
      one_more(start, steps, step)
    }

    prove every r in 0..runs.size {
      has_steps_of(steps + [step], runs[r], if r == index { taken[r] + 1 } else { taken[r] })
    } by {
      if r != index {
        are_apart(runs, min(r, index), max(r, index))
        distant_step(steps, runs[r], taken[r], step)
      }
    }

    steps.push(step)
    taken[index] += 1
  }

  steps
}

// For each of the round's steps in turn, the index of its run.
fn order_of_turns(runs: [Run]) -> List<Int> {
  claim every r in 0..runs.size { result.count_of(r) == runs[r].steps.size }

  var turns = List<(Rank, Int)>()
  for index, run in runs {
    for done, step in run.steps {
      invariant every r in 0..runs.size {
        turns.count(turn => turn.1 == r)
          == if r < index { runs[r].steps.size } else if r == index { done } else { 0 }
      }

      turns.push((step.turn, index))
    }
  }

  turns.sort_by(turn => ~turn.0)
  turns.map(turn => turn.1)
}
