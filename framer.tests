import sim
import tasks

// A character takes 1 ms on this line.
const test_line = Line { baud: 10_000 }

port Journal {
  note(entry: Text)
}

shared type Entries { entries: List<Text> = [] }

Entries is Journal {
  fn note(edit self, entry: Text) { @entries.push(entry) }
}

with Journal = Entries {}

fn note(name: Str, frame: Frame) { Journal.note("{name}:{frame.payload().utf8_lossy()}") }

// Good frames with these payloads, one every 100 ms.
fn sent(payloads: [Str], start: Duration = 0s) -> List<TimedByte> {
  var stream = List<TimedByte>()
  for n, payload in payloads {
    for i, value in with_checksum(payload) {
      stream.push(TimedByte { value, at: start + n * 100ms + i * 1ms })
    }
  }

  stream
}

test "each frame goes to every subscriber before the next frame does" {
  run(test_line, (edit framer) => {
    framer.subscribe("log", frame => note("log", frame))
    framer.subscribe("disk", frame => note("disk", frame))
    framer.push(sent(["a", "b", "c"]))
    expect Journal.entries == ["log:a", "disk:a", "log:b", "disk:b"]
    expect framer.open_size() == 3 and framer.deadline() == 206_501us

    framer.quiet_until(206_501us)
    expect Journal.entries[4..] == ["log:c", "disk:c"]
    expect framer.counts == Counts { delivered: 3 } and framer.open_size() == 0
  })
}

test "a subscriber gets the frames that end after it subscribed" {
  run(test_line, (edit framer) => {
    framer.push(sent(["a", "b"]))
    framer.subscribe("late", frame => note("late", frame))
    framer.finish()
    expect Journal.entries == ["late:b"] and framer.counts.delivered == 2
  })
}

type Trouble = disk_full

test "a subscriber that fails or panics stops nobody, itself included" {
  sim.allow_panics(1)
  run(test_line, (edit framer) => {
    framer.subscribe("fails", frame => {
      if frame.payload()[0] == 'a' { fail Trouble.disk_full }
      note("fails", frame)
    })

    framer.subscribe("panics", frame => Journal.note("panics:{Char(frame.payload()[1])}"))
    framer.subscribe("works", frame => note("works", frame))
    framer.push(sent(["a", "bc"]))
    framer.finish()
    expect Journal.entries == ["works:a", "fails:bc", "panics:c", "works:bc"]
    expect framer.reports() == [
      SubscriberReport { name: "fails", handled: 1, failed: 1, last_failure: "disk_full" },
      SubscriberReport { name: "panics", handled: 1, failed: 1, last_failure: "the work panicked" },
      SubscriberReport { name: "works", handled: 2 },
    ]
  })
}

test "frames that have ended are still delivered once the task is canceled" {
  run(test_line, (edit framer) => {
    framer.subscribe("slow", frame => {
      if tasks.sleep(400ms) is :woke { note("slow", frame) }
    })

    framer.subscribe("next", frame => note("next", frame))
    tasks.cancel_when(() => framer.push(sent(["a", "b", "c"])), () => { _ = tasks.sleep(100ms) })
    expect Journal.entries == ["slow:a", "next:a", "slow:b", "next:b"]
  })
}

test "a subscriber that uses up a canceled task's last seconds doesn't stop the next" {
  run(test_line, (edit framer) => {
    framer.subscribe("stuck", _ => { _ = tasks.sleep(1h) })
    framer.subscribe("next", frame => note("next", frame))
    tasks.cancel_when(() => framer.push(sent(["a", "b", "c"])), () => { _ = tasks.sleep(100ms) })
    expect Journal.entries == ["next:a", "next:b"]
  })
}
