// Makes the same calls on a Framer and on a slow model of SPEC.md, and compares all that a user can
// see after each one. The model takes its limits from the numbers below, and not from the package.

import framer { Counts, Frame, Framer, Line, SubscriberReport, TimedByte, with_checksum }
import sim
import tasks

// A character takes 1 ms, so bytes that arrive over 2.5 ms apart break a frame, and over 4.5 ms
// apart end it.
const line = Line { baud: 10_000 }

data Offer { subscriber: Int, bytes: List<u8>, first_at: Duration, last_at: Duration }

port Journal {
  note(offer: Offer)
}

shared type Offers { all: List<Offer> = [] }

Offers is Journal {
  fn note(edit self, offer: Offer) { @all.push(offer) }
}

with Journal = Offers {}

type Temper = works | always_fails | fails_on_odd

fn Temper.refuses(self, first_byte: u8) -> Bool {
  self is :always_fails or self is :fails_on_odd and first_byte % 2 == 1
}

data Refused { at: Duration }

Refused is Shown {
  fn text(self) -> Text { "refused at {@at}" }
}

type Model {
  open: List<TimedByte> = [],
  counts: Counts = Counts {},
  tempers: List<Temper> = [],
  reports: List<SubscriberReport> = [],
  offers: List<Offer> = [],
}

fn Model.subscribe(edit self, temper: Temper) {
  @tempers.push(temper)
  @reports.push(SubscriberReport { name: temper.name })
}

fn Model.quiet_until(edit self, now: Duration) {
  if @open.last()?.at is some(last_at) and now - last_at > 4500us { @finish() }
}

fn Model.push(edit self, byte: TimedByte) {
  @quiet_until(byte.at)
  @open.push(byte)
}

fn Model.finish(edit self) {
  frame = replace(edit @open, [])
  if frame.is_empty() { return }

  bytes = frame.map(byte => byte.value)
  if any i in 1..frame.size { frame[i].at - frame[i - 1].at > 2500us } {
    @counts.broken += 1
  } else if bytes.size < 3 or bytes != with_checksum(bytes[..bytes.size - 2]) {
    @counts.bad_checksum += 1
  } else {
    @counts.delivered += 1
    (first_at, last_at) = (frame[0].at, frame[frame.size - 1].at)
    for subscriber, temper in @tempers {
      @offers.push(Offer { subscriber, bytes, first_at, last_at })
      if temper.refuses(bytes[0]) {
        @reports[subscriber].failed += 1
        @reports[subscriber].last_failure = "refused at {first_at}"
      } else {
        @reports[subscriber].handled += 1
      }
    }
  }
}

fn note(subscriber: Int, frame: Frame) {
  Journal.note(Offer {
    subscriber,
    bytes: frame.bytes,
    first_at: frame.first_at,
    last_at: frame.last_at,
  })
}

fn subscribe(edit bus: Framer, edit model: Model, temper: Temper) {
  // Two subscribers may share a name.
  subscriber = model.tempers.size
  model.subscribe(temper)
  bus.subscribe(temper.name, frame => {
    note(subscriber, frame)
    if temper.refuses(frame.bytes[0]) { fail Refused { at: frame.first_at } }
  })
}

// How long after the latest byte something happens. Most cases are at the edge of a limit.
table Spacing    | time: Duration {
  backward       | -9ms
  tied           | 0s
  back_to_back   | 1ms
  longest_pause  | 2500us
  shortest_break | 2501us
  longest_break  | 4500us
  shortest_end   | 4501us
  much_later     | 1h
}

// The first three put bytes on the wire, and the rest are calls. A report of quiet may be false,
// since bytes that are still on the wire, or are sent later, may have earlier times.
type Step =
  | good_frame(u8)
  | paused_frame(Spacing, u8, Spacing)
  | noise(Spacing, u8)
  | push_some
  | push_all
  | quiet_until(Spacing)
  | finish
  | subscribe(Temper)

// The bytes that haven't been pushed yet, and the time of the latest one that was sent.
type Wire { waiting: List<TimedByte> = [], now: Duration = 0s }

fn Wire.send(edit self, spacing: Spacing, bytes: [u8]) {
  for i, value in bytes {
    @now += if i == 0 { spacing.time } else { 1ms }
    @waiting.push(TimedByte { value, at: @now })
  }
}

fn Wire.push(edit self, size: Int, edit bus: Framer, edit model: Model) {
  bus.push(@waiting[..size])
  for byte in @waiting[..size] { model.push(byte) }
  @waiting.remove_range(0, size)
}

fn compare_with_model(steps: [Step]) -> Counts {
  framer.run(line, (edit bus) => {
    var model = Model {}, wire = Wire {}
    for step in steps {
      match step {
        :good_frame(address) => wire.send(:shortest_end, with_checksum([address]))
        :paused_frame(before, address, inside) => {
          bytes = with_checksum([address, 3])
          wire.send(before, bytes[..2])
          wire.send(inside, bytes[2..])
        }
        :noise(before, value) => wire.send(before, [value])
        :push_some => wire.push(Sim.below(wire.waiting.size + 1), edit bus, edit model)
        :push_all => wire.push(wire.waiting.size, edit bus, edit model)
        :quiet_until(spacing) => {
          now = (model.open.last()?.at else wire.now) + spacing.time
          bus.quiet_until(now)
          model.quiet_until(now)
        }
        :finish => {
          bus.finish()
          model.finish()
        }
        :subscribe(temper) => subscribe(edit bus, edit model, temper)
      }

      expect bus.counts == model.counts and bus.open_size() == model.open.size
      expect bus.deadline() == model.open.last().map(byte => byte.at + 4501us)
      expect bus.reports() == model.reports
      expect Journal.all == model.offers
    }

    bus.counts
  })
}

test "a framer agrees with the model" (tempers: (Temper, Temper), steps: List<Step>) {
  start: List<Step> = [:subscribe(tempers.0), :subscribe(tempers.1)]
  _ = compare_with_model(start + steps + [:push_all, :finish])
}

test "it agrees on a long run, in which subscribers fail hundreds of times" {
  var steps = Temper.all.map(temper => Step.subscribe(temper))
  for n in 0..600 {
    steps.push(:good_frame(u8.wrap(n)))
    if n == 400 or n > 590 { steps.push(:push_all) }
  }

  expect compare_with_model(steps + [:finish]) == Counts { delivered: 600 }
}

type Ending = returned | failed | timed_out

test "however run is left, the frames that were sent well have arrived" (
  addresses: List<u8>,
  ending: Ending,
) {
  var model = Model {}, wire = Wire {}
  for address in addresses { wire.send(:shortest_end, with_checksum([address])) }

  // The caller may stop partway through a frame.
  pushed = wire.waiting[..Sim.below(wire.waiting.size + 1)]
  model.subscribe(:works)
  for byte in pushed { model.push(byte) }
  model.finish()

  tasks.limit_waits(1m, () => framer.run(line, (edit bus) => {
    bus.subscribe("works", frame => note(0, frame))
    bus.push(pushed)
    if ending is :timed_out { _ = tasks.sleep(1h) }
    if ending is :failed { fail Refused { at: 0s } }
  })) catch _ {}

  expect Journal.all == model.offers
}
