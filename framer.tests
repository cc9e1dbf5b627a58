import shared_state { SharedState }
import sim
import tasks
import ./tests/helpers { spaced_frames }

// A character takes 1 ms on this line.
const test_line = Line { baud: 10_000 }

port Journal {
  note(entry: Text)
}

shared type Entries { entries: List<Text> = [] }

Entries is Journal {
  fn note(edit self, entry: Text) { @entries.push(entry) }
}

with Journal = Entries {}

fn note(name: Str, frame: Frame) { Journal.note("{name}:{frame.payload().utf8_lossy()}") }

test "each frame goes to every subscriber before the next frame does" {
  run(test_line, (edit framer) => {
    framer.subscribe("log", frame => note("log", frame))
    framer.subscribe("disk", frame => note("disk", frame))
    framer.push(spaced_frames(["a", "b", "c"]))
    expect Journal.entries == ["log:a", "disk:a", "log:b", "disk:b"]
    expect framer.open_size() == 3 and framer.deadline() == 206_501us

    framer.quiet_until(206_501us)
    expect Journal.entries[4..] == ["log:c", "disk:c"]
    expect framer.counts == Counts { delivered: 3 } and framer.open_size() == 0
  })
}

test "a subscriber gets the frames that end after it subscribed" {
  run(test_line, (edit framer) => {
    framer.push(spaced_frames(["a", "b"]))
    framer.subscribe("late", frame => note("late", frame))
    framer.finish()
    expect Journal.entries == ["late:b"] and framer.counts.delivered == 2
  })
}

test "a finish in the middle of a stream ends a stretch there, and loses no byte" {
  run(test_line, (edit framer) => {
    framer.subscribe("log", frame => note("log", frame))
    framer.push(spaced_frames(["a"]))
    framer.finish()
    framer.push(spaced_frames(["b"], start: 3ms))  // There's no silence before it.
    expect Journal.entries == ["log:a"] and framer.open_size() == 3

    framer.finish()
    framer.finish()
    expect Journal.entries == ["log:a", "log:b"] and framer.counts == Counts { delivered: 2 }
  })
}

test "a byte from before a report of quiet starts a stretch, if that report ended one" {
  run(test_line, (edit framer) => {
    bytes = spaced_frames(["abc"])
    framer.push(bytes[..1])
    framer.quiet_until(4ms)
    framer.push(bytes[1..3])
    expect framer.counts == Counts {} and framer.open_size() == 3

    framer.quiet_until(1h)
    framer.push(bytes[3..])
    expect framer.counts == Counts { bad_checksum: 1 } and framer.open_size() == 2
  })
}

type Trouble = disk_full | disk_missing

test "a subscriber that fails or panics stops nobody, itself included" {
  sim.allow_panics(1)
  run(test_line, (edit framer) => {
    framer.subscribe("fails", frame => {
      if frame.payload()[0] == 'a' { fail Trouble.disk_full }
      note("fails", frame)
    })

    framer.subscribe("panics", frame => Journal.note("panics:{Char(frame.payload()[1])}"))
    framer.subscribe("works", frame => note("works", frame))
    framer.push(spaced_frames(["a", "bc"]))
    framer.finish()
    expect Journal.entries == ["works:a", "fails:bc", "panics:c", "works:bc"]
    expect framer.reports() == [
      SubscriberReport { name: "fails", handled: 1, failed: 1, last_failure: "disk_full" },
      SubscriberReport { name: "panics", handled: 1, failed: 1, last_failure: "the work panicked" },
      SubscriberReport { name: "works", handled: 2 },
    ]
  })
}

test "a subscriber that keeps failing or panicking is still offered every frame" {
  sim.allow_panics(50)
  run(test_line, (edit framer) => {
    framer.subscribe("fails", frame => {
      if frame.payload().size == 1 { fail Trouble.disk_full }
      note("fails", frame)
    })

    framer.subscribe("panics", frame => Journal.note("panics:{Char(frame.payload()[1])}"))
    framer.push(spaced_frames(List.filled(50, "a") + ["bc"]))
    framer.finish()
    expect Journal.entries == ["fails:bc", "panics:c"]
    expect framer.reports().map(report => (report.handled, report.failed)) == [(1, 50), (1, 50)]
  })
}

shared port Total = SharedState<Int>

test "a subscriber that panics in a change to shared_state loses only that change" {
  sim.allow_panics(1)
  with Total = shared_state.new(0) {
    run(test_line, (edit framer) => {
      framer.subscribe("total", frame => shared_state.change(Total, (total, _) => {
        total += 1000
        total += frame.payload()[1]
      }))

      framer.subscribe("next", frame => note("next", frame))
      framer.push(spaced_frames(["a", "bc"]))
    })

    expect shared_state.read(Total, total => total) == 1000 + 'c'
    expect Journal.entries == ["next:a", "next:bc"]
  }
}

test "a report has the last failure, even after a success" {
  run(test_line, (edit framer) => {
    framer.subscribe("disk", frame => {
      if frame.payload()[0] == 'a' { fail Trouble.disk_full }
      if frame.payload()[0] == 'b' { fail Trouble.disk_missing }
    })

    framer.push(spaced_frames(["a", "b", "c"]))
    framer.finish()
    expect framer.reports()
      == [SubscriberReport { name: "disk", handled: 1, failed: 2, last_failure: "disk_missing" }]
  })
}

test "frames that have ended are still delivered once the task is canceled" {
  run(test_line, (edit framer) => {
    framer.subscribe("slow", frame => {
      if tasks.sleep(400ms) is :woke { note("slow", frame) }
    })

    framer.subscribe("next", frame => note("next", frame))
    tasks.cancel_when(
      () => framer.push(spaced_frames(["a", "b", "c"])),
      () => { _ = tasks.sleep(100ms) },
    )
    expect Journal.entries == ["slow:a", "next:a", "slow:b", "next:b"]
  })
}

test "a subscriber that uses up a canceled task's last seconds doesn't stop the next" {
  run(test_line, (edit framer) => {
    framer.subscribe("stuck", _ => { _ = tasks.sleep(1h) })
    framer.subscribe("next", frame => note("next", frame))
    tasks.cancel_when(
      () => framer.push(spaced_frames(["a", "b", "c"])),
      () => { _ = tasks.sleep(100ms) },
    )
    expect Journal.entries == ["next:a", "next:b"]
  })
}
