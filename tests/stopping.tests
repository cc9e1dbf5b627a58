// What happens to frames when tasks overlap, are canceled or run out of time.

import framer { Counts, Frame, Line, TimedByte }
import sim
import tasks
import ./helpers { spaced_frames }

const line = Line { baud: 10_000 }

port Inbox {
  add(name: Text, number: u8)
}

shared type Numbers { by_name: Map<Text, List<u8>> = Map() }

Numbers is Inbox {
  fn add(edit self, name: Text, number: u8) { @by_name.get_or_insert(name, []).push(number) }
}

with Inbox = Numbers {}

fn got(name: Str) -> List<u8> { Inbox.by_name.get(name) else [] }

fn numbers(count: Size) -> List<u8> { List.filled_by(count, n => u8.wrap(n)) }

// Good frames whose payloads begin with those numbers, one every 100 ms.
fn numbered_frames(count: Size) -> List<TimedByte> {
  payloads = numbers(count).map(number => [number, 3])
  spaced_frames(payloads.map(payload => payload[..]))
}

fn replay(name: Str, count: Size, wait: Duration) -> Counts {
  framer.run(line, (edit bus) => {
    bus.subscribe("slow", _ => { _ = tasks.sleep(wait) })
    bus.subscribe(name, frame => Inbox.add(name, frame.payload()[0]))
    bus.push(numbered_frames(count))
    bus.finish()
    bus.counts
  })
}

test "framers that run at once each deliver their own frames, whenever they're canceled" {
  simulate(only: [], () => {
    cancel_after = Sim.below(100) * 1ms
    counts = tasks.cancel_when(
      () => tasks.map(["a", "b", "c"], name => replay(name, 4, 20ms)),
      () => { _ = tasks.sleep(cancel_after + 1ms) },
    )

    expect counts == List.filled(3, Counts { delivered: 4 })
  })

  for name in ["a", "b", "c"] { expect got(name) == numbers(4) }
}

test "frames are still delivered after the task's deadline" {
  counts = tasks.limit_waits(each(0s, 30ms), () => replay("late", 4, each(20ms, 1h)))
  expect counts == Counts { delivered: 4 } and got("late") == numbers(4)
}

test "a canceled unit of work still delivers a long backlog" {
  counts = tasks.cancel_when(
    () => tasks.isolated(() => replay("late", 1500, 1h)),
    () => { _ = tasks.sleep(1ms) },
  )

  expect counts == Counts { delivered: 1500 } and got("late") == numbers(1500)
}

fn save(name: Str, frame: Frame) {
  if tasks.sleep(10ms) is not :woke { fail NoAnswer {} }
  Inbox.add(name, frame.payload()[0])
}

test "once a canceled task's last seconds are gone, a subscriber can only wait in uncanceled" {
  reports = tasks.limit_waits(100ms, () => framer.run(line, (edit bus) => {
    bus.subscribe("stuck", _ => { _ = tasks.sleep(1h) })
    bus.subscribe("plain", frame => save("plain", frame))
    bus.subscribe("own time", frame => tasks.uncanceled(1s, () => save("own time", frame)))
    bus.push(numbered_frames(3))
    bus.finish()
    bus.reports()
  }))

  expect got("plain") == [] and reports[1].failed == 3
  expect got("own time") == numbers(3)
}
