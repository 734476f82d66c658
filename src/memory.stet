// Keeps a run within its memory limit.
//
// A thread watches what the whole process holds, and ends it if that's too much. So the limit
// covers every table on every core, and the solver never learns that memory is short.
import cores
import runtime
import tasks

pub type Megabytes = Int where 100 <= it <= 1_000_000, "takes a whole number from 100 to 1000000"

const bytes_per_megabyte = 1_000_000

// This has to be too short to fill 50 MB, which is as far as a run may go over the lowest limit.
const between_looks = 500us

// What the work and the watcher know of each other. A step is one that mustn't be interrupted.
pub type Progress { is_in_step: Bool = false, is_stopping: Bool = false, is_done: Bool = false }
  // Once the run is stopping, it stays so, and no step begins.
  claim every method {
    if old @is_stopping { @is_stopping and (old @is_in_step or not @is_in_step) }
  }

fn Progress.try_begin_step(edit self) -> Bool {
  if @is_stopping { return false }
  @is_in_step = true
  true
}

fn Progress.end_step(edit self) { @is_in_step = false }

// Refuses any more steps, and returns true if the process may end now.
fn Progress.try_stop(edit self) -> Bool {
  @is_stopping = true
  not @is_in_step
}

fn Progress.finish(edit self) { @is_done = true }

fn Progress.is_finished(self) -> Bool { @is_done }

pub locked port Run = Progress { try_begin_step, end_step, try_stop, finish, is_finished }

default Run = Progress {}

// The work goes on while the first watcher explains the stop, which can take forever if standard
// error is a paused terminal or a full pipe. So a backup ends the run if it grows much more.
table Watcher | percent_of_limit: Int {
  first       | 100
  backup      | 130
}

locked port Watchers = cores.Crew<Watcher>

// Does a program's work. If the process outgrows `limit` first, it calls `explain` and exits with
// `exit_code`.
pub fn within<E: Copy>(
  limit: Megabytes,
  exit_code: u8,
  work: concurrent fn() fails E,
  explain: concurrent fn(),
  measure: concurrent fn() -> Int? = resident_bytes,
) {
  with Watchers = cores.Crew<Watcher>.new() {
    // `cores.each` would leave the work's parallel loops a core short.
    cores.with_threads(
      Watchers,
      () => {
        if not Watchers.start(:first) { panic("the system refused a thread to watch the memory") }
        work()
        Run.finish()
      },
      watcher => {
        max_bytes = limit * bytes_per_megabyte * watcher.percent_of_limit / 100
        if not wait_to_stop(max_bytes, measure) { return }
        if watcher == :first {
          _ = Watchers.start(:backup)
          explain()
        }

        tasks.quit(exit_code)
      },
    )
  }
}

// Runs a step of the work that mustn't be left half done, and that takes no more memory.
pub fn uninterrupted<E>(step: fn() fails E) {
  // If the run is stopping, this lasts until the process ends.
  while not Run.try_begin_step() { _ = Timer.sleep(1s) }
  step() catch e {
    Run.end_step()
    fail e
  }

  Run.end_step()
}

// Returns true once the process has outgrown `max_bytes` and may be ended, or false if the work
// ends first. Work that fails cancels the sleep.
fn wait_to_stop(max_bytes: Int, measure: fn() -> Int?) -> Bool {
  var is_over = false
  while not Run.is_finished() and Timer.sleep(between_looks) is :woke {
    if measure() is some(bytes) and bytes > max_bytes { is_over = true }
    if is_over and Run.try_stop() { return true }
  }

  false
}

// This is none in a test. The peak from `Process.resource_usage` won't do, as it can be that of the
// program that started this one.
pub fn resident_bytes() -> Int? { runtime.read(:resident) }
