// The warnings that follow a command's output, each with its rule. README.md explains them.
import ./detector { Ticks }
import ./sweep { Misses, Run }

// There's no jitter if the triggers came from a file, and no `enough` without --misses.
pub fn messages(run: Run, is_sweep: Bool, jitter: Ticks?, enough: Misses?) -> List<Text> {
  var found = List<Text>()
  if is_sweep and jitter is some(ticks) { found += too_short(run, ticks) }
  if enough is some(misses) { found += ran_out(run, misses) }
  found
}

// A random run misses too few while it's starting up: its links start idle, and its first decisions
// are mostly the quick ones.
fn too_short(run: Run, jitter: Ticks) -> List<Text> {
  last = run.handled.last() else panic("a run handles at least one trigger")
  run.trials.filter_map(trial => {
    if last.decision >= 100 * (trial.depth + jitter) { return none }
    "the run is too short for depth {trial.depth}, so its fraction may be too low"
  })
}

fn ran_out(run: Run, enough: Misses) -> List<Text> {
  run.trials.filter_map(trial => {
    if trial.tally.missed >= enough { return none }
    "the triggers ran out before depth {trial.depth} had enough misses"
  })
}
