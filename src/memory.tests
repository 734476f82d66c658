import io
import sim
import server/scenarios { CommandResult, run_command }

// The process holds just 100 MB until it's told to take a byte more.
locked port Heap = FakeHeap { grow, bytes }

type FakeHeap { size: Int = 100_000_000 }

fn FakeHeap.grow(edit self) { @size += 1 }

fn FakeHeap.bytes(self) -> Int { @size }

const parts: List<Text> = ["one", "two", "three"]

// Each part takes `pause` to work out, and is printed in two halves, as it is to a slow reader. The
// heap grows at the start of the step `grows_at`, where a part has a step for each of those jobs.
fn print_parts(grows_at: Int, pause: Duration) {
  for at, part in parts {
    if grows_at == 2 * at { Heap.grow() }
    _ = Timer.sleep(pause)
    uninterrupted(() => {
      if grows_at == 2 * at + 1 { Heap.grow() }
      io.write_stdout(part)
      _ = Timer.sleep(20ms)
      io.write_stdout(".")
    })
  }
}

// It takes a while to explain a stop, and the work goes on meanwhile.
fn slow_explanation() {
  _ = Timer.sleep(100ms)
  Log.line("too much")
}

fn program(grows_at: Int, pause: Duration) -> u8 {
  with Heap = FakeHeap {} {
    within(
      100,
      4,
      () => print_parts(grows_at, pause),
      slow_explanation,
      () => Heap.bytes(),
    ) catch _ {
      return 3
    }
  }

  0
}

const finished = CommandResult { stdout: "one.two.three." }

fn stopped_after(count: Int) -> CommandResult {
  stdout = parts[..count].map(part => "{part}.").join("")
  CommandResult { exit_code: 4, stdout, stderr: "too much\n" }
}

test "a run stops once it's over its limit, and finishes the part that it's printing"
    with scenarios {
  (grows_at, expected) = each(
    (0, stopped_after(0)),
    (1, stopped_after(1)),
    (2, stopped_after(1)),
    (3, stopped_after(2)),
    (4, stopped_after(2)),
    (-1, finished),
  )
  scenarios.run(() => program(grows_at, 20ms), autostart: false, () => {
    expect run_command("") == expected
  })
}

test "a part that races the watcher is printed whole or not at all" with scenarios {
  // A watcher that was held up for as long as a part takes to print could miss a second one.
  sim.set_max_delay(5ms)
  (part, pause) = (each(0, 1), each(0ms, 1ms, 2ms))
  scenarios.run(() => program(2 * part, pause), autostart: false, () => {
    result = simulate(only: [], () => run_command(""))
    expect result == stopped_after(part) or result == stopped_after(part + 1)
  })
}
