import io
import sim
import server/scenarios { CommandResult, run_command }

// The process holds just 100 MB until it's told to take a byte more.
locked port Heap = FakeHeap { grow, bytes }

type FakeHeap { size: Int = 100_000_000 }

fn FakeHeap.grow(edit self) { @size += 1 }

fn FakeHeap.bytes(self) -> Int { @size }

const parts: List<Text> = ["one", "two", "three"]

// Each part takes `pause` to work out, and is printed in two halves, as it is to a slow reader. The
// heap grows at the start of the step `grows_at`, where a part has a step for each of those jobs.
fn print_parts(grows_at: Int, pause: Duration) {
  for at, part in parts {
    if grows_at == 2 * at { Heap.grow() }
    _ = Timer.sleep(pause)
    uninterrupted(() => {
      if grows_at == 2 * at + 1 { Heap.grow() }
      io.write_stdout(part)
      _ = Timer.sleep(20ms)
      io.write_stdout(".")
    })
  }
}

// It may take a while to explain a stop, and the work goes on meanwhile.
fn explain(reason: Reason, is_slow: Bool) {
  if is_slow { _ = Timer.sleep(100ms) }
  if reason == :over_limit { Log.line("too much") } else { Log.line("can't tell") }
}

// What a look at the heap finds out.
type Sight = exact | bound | lost_as_it_grows

fn look(sight: Sight) -> Held {
  bytes = Heap.bytes()
  match sight {
    :bound => :at_most(bytes)
    :lost_as_it_grows if bytes > 100_000_000 => :unknown
    else => :exactly(bytes)
  }
}

fn program(grows_at: Int, pause: Duration, sight: Sight = :exact, is_slow: Bool = true) -> u8 {
  with Heap = FakeHeap {} {
    within(
      100,
      reason => if reason == :over_limit { 4 } else { 2 },
      () => print_parts(grows_at, pause),
      reason => explain(reason, is_slow),
      () => look(sight),
    ) catch _ {
      return 3
    }
  }

  0
}

const finished = CommandResult { stdout: "one.two.three." }

fn stopped_after(count: Int) -> CommandResult {
  stdout = parts[..count].map(part => "{part}.").join("")
  CommandResult { exit_code: 4, stdout, stderr: "too much\n" }
}

test "a run stops once it's over its limit, and finishes the part that it's printing"
    with scenarios {
  (grows_at, expected) = each(
    (0, stopped_after(0)),
    (1, stopped_after(1)),
    (2, stopped_after(1)),
    (3, stopped_after(2)),
    (4, stopped_after(2)),
    (-1, finished),
  )
  scenarios.run(() => program(grows_at, 20ms), autostart: false, () => {
    expect run_command("") == expected
  })
}

test "a run goes on only while it's known to be within its limit" with scenarios {
  (sight, grows_at) = (each(Sight.bound, Sight.lost_as_it_grows), each(-1, 0, 3))
  is_slow = each(false, true)
  scenarios.run(() => program(grows_at, 20ms, sight, is_slow), autostart: false, () => {
    stdout = stopped_after((grows_at + 1) / 2).stdout

    // With no idea of how fast it's growing, a run can't wait for a message that's held up.
    stderr: Text = if is_slow and sight == :lost_as_it_grows { "" } else { "can't tell\n" }
    stopped = CommandResult { exit_code: 2, stdout, stderr }
    expect run_command("") == if grows_at < 0 { finished } else { stopped }
  })
}

test "a part that races the watcher is printed whole or not at all" with scenarios {
  // A watcher that was held up for as long as a part takes to print could miss a second one.
  sim.set_max_delay(5ms)
  (part, pause) = (each(0, 1), each(0ms, 1ms, 2ms))
  scenarios.run(() => program(2 * part, pause), autostart: false, () => {
    result = simulate(only: [], () => run_command(""))
    expect result == stopped_after(part) or result == stopped_after(part + 1)
  })
}
