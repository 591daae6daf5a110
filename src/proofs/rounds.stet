// Why the steps of separate runs can be merged. A tone's gain depends only on the tones that its
// own tiles list, and those are the same in the merged steps as in its run's.
part of rounds

spec fn all_from(runs: [Run], start: Residual) -> Bool {
  runs.size > 0 and every run in runs { run.start == start }
}

// Whether the run's tiles would list the same tones after these steps as after the first `count` of
// its own.
spec fn has_steps_of(steps: [Step], run: Run, count: Int) -> Bool {
  0 <= count <= run.steps.size and every index in run.first()..run.end() {
    near(after(run.start, steps).tones, index)
      == near(after(run.start, run.steps[..count]).tones, index)
  }
}

proof fn are_apart(runs: [Run], a: Int, b: Int) {
  require 0 <= a < b < runs.size, every r in 1..runs.size { runs[r - 1].end() <= runs[r].first() }

  claim runs[a].end() <= runs[b].first()

  if a < b - 1 { are_apart(runs, a, b - 1) }
}

proof fn distant_step(steps: [Step], run: Run, count: Int, step: Step) {
  require has_steps_of(steps, run, count)
  require tiles_near(step.tone).1 <= run.first() or run.end() <= tiles_near(step.tone).0

  claim has_steps_of(steps + [step], run, count)
}

proof fn same_sum(steps: [Step], run: Run, count: Int, at: Int) {
  require has_steps_of(steps, run, count), run.first() * tile_size <= at < run.end() * tile_size

  claim after(run.start, steps).sum(at) == after(run.start, run.steps[..count]).sum(at)

  sum_of_near(after(run.start, steps).tones, at / tile_size, at)
  sum_of_near(after(run.start, run.steps[..count]).tones, at / tile_size, at)
}

proof fn gain_is_the_runs(steps: [Step], run: Run, count: Int) {
  require has_steps_of(steps, run, count), count < run.steps.size

  spec step = run.steps[count]

  claim step.gain > 0 and step.gain == after(run.start, steps).gain_of(step.tone)

  (merged, own) = (after(run.start, steps), after(run.start, run.steps[..count]))
  prove every at in step.tone.start..step.tone.end() { merged.sum(at) == own.sum(at) } by {
    same_sum(steps, run, count, at)
  }

  same_gain(merged, own, step.tone, run.start.recording.size)
}

proof fn same_gain(a: Residual, b: Residual, tone: Tone, end: Int) {
  require a.recording == b.recording, every at in tone.start..tone.end() { a.sum(at) == b.sum(at) }

  claim a.error_before(end) - a.plus(tone).error_before(end)
    == b.error_before(end) - b.plus(tone).error_before(end)

  if end > 0 {
    same_gain(a, b, tone, end - 1)
    prove a.plus(tone).sum(end - 1) == a.sum(end - 1) + sample_of(tone, end - 1)
    prove b.plus(tone).sum(end - 1) == b.sum(end - 1) + sample_of(tone, end - 1)
    prove a.plus(tone).recorded(end - 1)
      == a.recorded(end - 1)
      == b.recorded(end - 1)
      == b.plus(tone).recorded(end - 1)
  }
}

proof fn run_holds_all(run: Run, steps: [Step]) {
  require has_steps_of(steps, run, run.steps.size)

  claim hold(run.tiles, after(run.start, steps))

  prove every k in 0..run.tiles.size { run.tiles[k].holds(after(run.start, steps)) } by {
    tile.holds_alike(run.tiles[k], after(run.start, run.steps), after(run.start, steps))
  }
}
