// Shares the pursuit among the cores, without changing a tone or its place in the order.
//
// A round takes every frame above a bar. Steps that are far apart don't affect each other, so it
// cuts the recording where it expects no step, and pursues the runs between the cuts side by side.
// That's only a guess. A run that turns out to need its neighbor is undone, and joined to it.
import parallel
import ./pursuit { Goal, Run, Step }
import ./frames { Rank }
import ./search
import ./tile { Tile }

// A round aims for a step in one of this many tiles. More would leave too few places to cut.
const tiles_per_step = 14

// A cut needs this many idle tiles on each side. Tuning mostly makes a tone end later.
const idle_before = 5
const idle_after = 2

// With fewer cuts than this, cores would be left over. So every idle tile is scored in advance.
const few_cuts = 4

// Returns the round's steps in order, or none if no frame could lower the squared error by even 1.
pub fn next(edit tiles: List<Tile>, caution: F32) -> List<Step>? {
  bar = try choose_bar(tiles)
  cuts = confirm(edit tiles, likely_cuts(tiles, bar), bar)
  if cuts.size < few_cuts {
    idle = List.filled_by(tiles.size, k => k).filter(k => tiles[k].frames.best_known < bar)
    preview(edit tiles, idle, bar)
  }

  pursue_runs(edit tiles, cuts, Goal { bar, caution })
}

fn choose_bar(tiles: [Tile]) -> F32? {
  top = (try tiles.max_by(tile => tile.frames.scores.highest)).frames.scores.highest
  if top < 1.0 { return none }
  var scores = tiles.map(tile => tile.frames.best_known)
  scores.sort_by_int(score => -Int(score.bits()))

  // Frames that are stale or asleep may be better than any that's known.
  bar = scores[tiles.size / tiles_per_step].clamp(0.8 * top, top)
  bar.max_ignoring_nan(1.0)
}

// A cut is the index of the tile after it. There's one in each long enough gap between busy tiles.
fn likely_cuts(tiles: [Tile], bar: F32) -> List<Size> {
  var cuts = List<Size>(), gap_start: Size? = none
  for index, tile in tiles {
    if tile.frames.best_known < bar { continue }
    if gap_start is some(start) and index - start >= idle_before + idle_after {
      cuts.push(index - (index - start) * idle_after / (idle_before + idle_after))
    }

    gap_start = index + 1
  }

  cuts
}

// This many tiles on each side of a cut have their frames scored in advance. That finds the steps
// that weren't expected there, and means that a frame can lie across the cut.
const previewed = 2

// Keeps the cuts that have no step beside them.
fn confirm(edit tiles: [Tile], cuts: [Size], bar: F32) -> List<Size> {
  nearby = cuts.flat_map(cut => List.filled_by(2 * previewed, k => cut - previewed + k))
  preview(edit tiles, nearby, bar)
  cuts.filter(cut => tiles[cut - previewed..cut + previewed].all(tile => {
    tile.frames.foreseen.all(revision => revision.score < bar)
  }))
}

// Scores the frames that the round will come to in these tiles, on all cores.
fn preview(edit tiles: [Tile], indexes: [Int], bar: F32) {
  due = indexes.filter(index => {
    tiles[index].frames.scores.highest >= bar and tiles[index].frames.foreseen.is_empty()
  })

  previews = parallel.map(due, index => search.preview(tiles, index, bar))
  for k, revisions in take previews { tiles[due[k]].frames.foreseen = revisions }
}

// The steps are the same wherever the cuts are.
fn pursue_runs(edit tiles: List<Tile>, cuts: [Size], goal: Goal) -> List<Step> {
  var runs = List<Run>()
  for cut in reverse cuts { runs.push(Run.new(tiles.split_off(cut))) }
  runs.push(Run.new(replace(edit tiles, [])))
  pursue_each(edit runs, goal)
  while runs.find_where(run => run.is_blocked) is some(blocked) { rejoin(edit runs, blocked, goal) }

  steps = merged_steps(runs)
  for run in take runs { tile.join(edit tiles, run.keep()) }
  for edit each_tile in tiles { each_tile.frames.foreseen.clear() }
  steps
}

// The busiest runs go first, so that the cores finish together. They end up in the recording's
// order.
fn pursue_each(edit runs: [Run], goal: Goal) {
  runs.sort_by_int(run => -expected_work(run, goal.bar))
  runs.parallel_each((_, edit run) => run.pursue(goal))
  runs.sort_by_int(run => run.tiles[0].index)
}

fn expected_work(run: Run, bar: F32) -> Int {
  run.tiles.sum(tile => if tile.frames.best_known < bar { 1 } else { tiles_per_step })
}

// Undoes a blocked run and its neighbors, and pursues their tiles as one run.
fn rejoin(edit runs: List<Run>, blocked: Size, goal: Goal) {
  if runs.size == 1 {
    panic("the whole recording has every tile that a step needs")
  }

  (first, end) = (max(blocked - 1, 0), min(blocked + 2, runs.size))
  var tiles = List<Tile>()
  for _ in first..end { tile.join(edit tiles, runs.remove(first).undo()) }
  var joined = Run.new(tiles)
  joined.pursue(goal)
  runs.insert(first, joined)
}

// The turns only choose which run goes next, so each run's steps stay in their order.
fn merged_steps(runs: [Run]) -> List<Step> {
  var turns = List<(Rank, Size)>()
  for index, run in runs { turns.append(run.steps.map(step => (step.turn, index))) }
  turns.sort_by(((turn, _)) => ~turn)

  var steps = List<Step>(), taken = List.filled(runs.size, 0)
  for (_, index) in turns {
    steps.push(runs[index].steps[taken[index]])
    taken[index] += 1
  }

  steps
}
