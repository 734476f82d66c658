// Keeps a run within its memory limit.
//
// Threads watch what the whole process holds, and end it if that's too much. So the limit
// covers every table on every core, and the solver never learns that memory is short.
import cores
import runtime
import tasks
import unix { Process }

pub type Megabytes = Int where 100 <= it <= 1_000_000, "takes a whole number from 100 to 1000000"

const bytes_per_megabyte = 1_000_000

// This has to be too short to fill 50 MB, which is as far as a run may go over the lowest limit.
const between_looks = 500us

// Why a run is stopped.
pub type Reason = over_limit | unwatched

// What's known of how many bytes the process holds.
pub type Held = exactly(Int) | at_most(Int) | unknown

// A run may only go on while it's known to be within its limit.
fn Held.reason_to_stop(self, max_bytes: Int) -> Reason? {
  claim (result is none) == (self is :exactly(bytes) | :at_most(bytes) and bytes <= max_bytes)

  match self {
    :exactly(bytes) | :at_most(bytes) if bytes <= max_bytes => none
    :exactly(_) => :over_limit
    :at_most(_) | :unknown => :unwatched
  }
}

// What the work and the watchers know of each other. A step is one that mustn't be interrupted.
pub type Progress {
  is_in_step: Bool = false,
  stopping: Reason? = none,
  has_explainer: Bool = false,
  is_done: Bool = false,
}
  // Once the run is stopping, it stays so for the same reason, and no step begins.
  claim every method {
    if old @stopping is not none {
      @stopping == old @stopping and (old @is_in_step or not @is_in_step)
    }
  }

fn Progress.try_begin_step(edit self) -> Bool {
  if @stopping is not none { return false }
  @is_in_step = true
  true
}

fn Progress.end_step(edit self) { @is_in_step = false }

// Refuses any more steps if there's a reason to. Returns the first reason that was given, if the
// process may end now.
fn Progress.try_stop(edit self, reason: Reason?) -> Reason? {
  if @stopping is none { @stopping = reason }
  if @is_in_step { none } else { @stopping }
}

// Returns true for just the first watcher that asks.
fn Progress.try_become_explainer(edit self) -> Bool { not replace(edit @has_explainer, true) }

fn Progress.finish(edit self) { @is_done = true }

fn Progress.is_finished(self) -> Bool { @is_done }

pub locked port Run = Progress {
  try_begin_step,
  end_step,
  try_stop,
  try_become_explainer,
  finish,
  is_finished,
}

default Run = Progress {}

// A guard stops the run at its limit. The scout starts more guards as the run nears that, and then
// becomes one itself.
type Watcher = scout | guard

// On a busy machine, one guard can wait for a core while the work fills 50 MB, but they're not all
// held up at once. The extra ones only start this far below the limit, so that an easy deck doesn't
// pay for them.
const extra_guards = 3
const margin_bytes = 75 * bytes_per_megabyte

// A backup ends the run at this size, even if the stop hasn't been explained yet.
const backup_percent_of_limit = 130

// Each watcher takes three files. With fewer than this, the extra ones could leave the work none.
const ample_files = 32

locked port Watchers = cores.Crew<Watcher>

// Does a program's work. If the process outgrows `limit` first, or there's no telling whether it
// has, this calls `explain` and exits.
pub fn within<E: Copy>(
  limit: Megabytes,
  exit_code: concurrent fn(Reason) -> u8,
  work: concurrent fn() fails E,
  explain: concurrent fn(Reason),
  measure: concurrent fn() -> Held = bytes_held,
) {
  max_bytes = limit * bytes_per_megabyte
  with Watchers = cores.Crew<Watcher>.new() {
    // `cores.each` would leave the work's parallel loops a core short.
    cores.with_threads(
      Watchers,
      () => {
        if not (Watchers.start(:scout) and Watchers.start(:guard)) {
          explain(:unwatched)
          tasks.quit(exit_code(:unwatched))
        }

        work()
        Run.finish()
      },
      watcher => {
        if watcher == :scout and not add_guards_near_limit(max_bytes, measure) { return }
        guard(max_bytes, exit_code, explain, measure)
      },
    )
  }
}

// Returns false if the work ends before it's near the limit.
fn add_guards_near_limit(max_bytes: Int, measure: fn() -> Held) -> Bool {
  if not wait_to_outgrow(max_bytes - margin_bytes, measure) { return false }
  is_short_of_files = runtime.read(:handles) is some(files) and files < ample_files
  if not is_short_of_files {
    for _ in 0..extra_guards { _ = Watchers.start(:guard) }
  }

  true
}

// The first guard to see that the run has to stop explains why, and the others back it up.
fn guard(max_bytes: Int, exit_code: fn(Reason) -> u8, explain: fn(Reason), measure: fn() -> Held) {
  reason = wait_to_stop(max_bytes, measure) else return
  if Run.try_become_explainer() {
    explain(reason)
    tasks.quit(exit_code(reason))
  } else {
    back_up(max_bytes, exit_code(reason), measure)
  }
}

// The work goes on while the stop is explained, which can take forever if standard error is a
// paused terminal or a full pipe.
fn back_up(max_bytes: Int, exit_code: u8, measure: fn() -> Held) {
  if wait_to_outgrow(max_bytes * backup_percent_of_limit / 100, measure) { tasks.quit(exit_code) }
}

// Runs a step of the work that mustn't be left half done, and that takes no more memory.
pub fn uninterrupted<E>(step: fn() fails E) {
  // If the run is stopping, this lasts until the process ends.
  while not Run.try_begin_step() { _ = Timer.sleep(1s) }
  step() catch e {
    Run.end_step()
    fail e
  }

  Run.end_step()
}

// Returns true once the process may have outgrown `max_bytes`, or false if the work ends first.
fn wait_to_outgrow(max_bytes: Int, measure: fn() -> Held) -> Bool {
  while wait_for_next_look() {
    if measure().reason_to_stop(max_bytes) is not none { return true }
  }

  false
}

// Returns once some watcher has a reason to stop the run, and it may be ended. It's none if the
// work ends first.
fn wait_to_stop(max_bytes: Int, measure: fn() -> Held) -> Reason? {
  while wait_for_next_look() {
    if Run.try_stop(measure().reason_to_stop(max_bytes)) is some(reason) { return reason }
  }

  none
}

// Work that fails cancels the sleep.
fn wait_for_next_look() -> Bool {
  not Run.is_finished() and Timer.sleep(between_looks) is :woke
}

// A look at the resident size takes a file, and there may be none to spare. The peak takes none,
// but it's only a bound, as it can be that of the program that started this one.
pub fn bytes_held() -> Held {
  if runtime.read(:resident) is some(bytes) { return :exactly(bytes) }
  if Process.resource_usage() is :ok(_, _, peak) { :at_most(peak) } else { :unknown }
}
