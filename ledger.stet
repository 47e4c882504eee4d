// Keeps an account for each build, and charges each step to one of them.

must only panic explicitly

// Costs are fitted to this many builds. More would smooth out noise, but follow a change later.
pub const builds_kept = 24

// A step is taken to include a pause if it takes this many times as long as the build and a usual
// step together. But if more than one step in so many is that slow, it's the work that's uneven.
const pause_ratio = 10
const steps_per_pause = 8

// Why to rebuild. The first six are demands, which stand until a build is recorded.
pub type Reason =
  | no_list  // No build has been recorded, or the last one was refused.
  | item_added
  | item_removed
  | moved          // The two largest movements together exceeded the margin.
  | box_shrank     // They fit in the margin, but not in what a smaller box has left of it.
  | cutoff_raised  // They fit in that too, but not in what a higher cutoff has left.
  | too_wide       // The list is still right, but a narrower one would pay for its build.

// Whether this demand came from using a margin up, so that a wider one would have put it off.
pub fn is_used_up(demand: Reason?) -> Bool {
  demand == :moved or demand == :box_shrank or demand == :cutoff_raised
}

// One list, with what it cost to build and to use.
pub data Build {
  reason: Reason?,  // This is none if the build wasn't demanded.
  cutoff: F64,
  margin: F64,
  items: Size,
  list_size: Size,
  build_time: Duration,
  steps: Size = 0,
  step_time: Duration = 0s,  // This is the total for all its steps.

  // The part of `steps` and `step_time` that's put down to pauses, and isn't used for tuning.
  paused_steps: Size = 0,
  paused_time: Duration = 0s,
}

// A list's first step is never taken for a pause, so there's always a step to compare with.
fn Build.is_pause(self, elapsed: Duration) -> Bool {
  if @paused_steps >= @steps.ceil_div(steps_per_pause) { return false }
  usual = (@step_time - @paused_time) / (@steps - @paused_steps)

  // A time of 0 may be anything up to the clock's tick.
  elapsed > (@build_time + usual + 1us) * pause_ratio
}

pub type Ledger {
  // The latest builds, oldest first. The last one is open, and is the only one that's charged.
  pub readonly recent: List<Build> = [],

  // These count from the start.
  pub readonly builds: Size = 0,
  pub readonly steps: Size = 0,

  // The steps of the builds that are no longer in `recent`.
  pub readonly earlier_steps: Size = 0,
}
  // No step is lost or counted twice.
  claim @steps == @earlier_steps + @recent.sum(build => build.steps)
  claim @recent.size == min(@builds, builds_kept)

internal fn Ledger.new() -> Ledger { Ledger {} }

// Returns how many steps the latest build has been charged.
internal fn Ledger.open_steps(self) -> Size {
  require @builds > 0

  @recent[@recent.size - 1].steps
}

// Closes the open account, and opens one for a new build.
internal fn Ledger.open(edit self, build: Build) {
  require build.steps == 0, build.step_time == 0s

  claim is_opened(old self, self, build)
  claim identical(@recent, (old @recent)[max(0, old @recent.size + 1 - builds_kept)..] + [build])

  if @recent.size == builds_kept { @earlier_steps += @recent.remove(0).steps }
  @recent.push(build)
  @builds += 1
}

// Returns whether the step was counted as paused.
internal fn Ledger.charge_step(edit self, elapsed: Duration) -> Bool {
  require @builds > 0

  claim is_charged_once(old self, self, elapsed)

  edit open = @recent[@recent.size - 1]
  is_pause = open.is_pause(elapsed)
  if is_pause {
    open.paused_steps += 1
    open.paused_time += elapsed
  }

  open.steps += 1
  open.step_time += elapsed
  @steps += 1
  is_pause
}

// Whether there's one new account, which is this build's with nothing charged to it, and those
// before it are as they were.
pub spec fn is_opened(before: Ledger, after: Ledger, build: Build) -> Bool {
  last = after.recent.size - 1
  0 <= last <= before.recent.size
    and after.builds == before.builds + 1
    and after.steps == before.steps
    and identical(after.recent[..last], before.recent[before.recent.size - last..])
    and identical(after.recent[last], build)
    and after.recent[last].steps == 0
    and after.recent[last].step_time == 0s
}

// Whether the open build has gained one step and its time, which may be counted as paused too, and
// all else is as it was.
pub spec fn is_charged_once(before: Ledger, after: Ledger, elapsed: Duration) -> Bool {
  last = before.recent.size - 1
  last >= 0
    and after.recent.size == before.recent.size
    and after.builds == before.builds
    and after.steps == before.steps + 1
    and after.earlier_steps == before.earlier_steps
    and identical(after.recent[..last], before.recent[..last])
    and after.recent[last].steps == before.recent[last].steps + 1
    and after.recent[last].step_time == before.recent[last].step_time + elapsed
    and is_paused_at_most_once(before.recent[last], after.recent[last], elapsed)
    and identical(uncharged(after.recent[last]), uncharged(before.recent[last]))
}

spec fn is_paused_at_most_once(before: Build, after: Build, elapsed: Duration) -> Bool {
  if after.paused_steps == before.paused_steps {
    after.paused_time == before.paused_time
  } else {
    after.paused_steps == before.paused_steps + 1
      and after.paused_time == before.paused_time + elapsed
  }
}

spec fn uncharged(build: Build) -> Build {
  Build { ..build, steps: 0, step_time: 0s, paused_steps: 0, paused_time: 0s }
}
