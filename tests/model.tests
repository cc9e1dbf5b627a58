// Makes the same calls on a Framer and on a slow model of SPEC.md and NOTES.md, and compares all
// that a user can see after each one. The model takes its limits from the numbers below, and not
// from the package.

import framer { Counts, Frame, Framer, Latency, Line, SubscriberReport, TimedByte, with_checksum }
import sim
import tasks

// A character takes 1 ms, so bytes that arrive over 2.5 ms apart break a frame, and over 4.5 ms
// apart end it. A latency adds to both.
const line = Line { baud: 10_000 }

data Offer { subscriber: Int, bytes: List<u8>, first_at: Duration, last_at: Duration }

port Journal {
  note(offer: Offer)
}

shared type Offers { all: List<Offer> = [] }

Offers is Journal {
  fn note(edit self, offer: Offer) { @all.push(offer) }
}

with Journal = Offers {}

type Temper = works | always_fails | fails_on_odd

fn Temper.refuses(self, first_byte: u8) -> Bool {
  self is :always_fails or self is :fails_on_odd and first_byte % 2 == 1
}

data Refused { at: Duration }

Refused is Shown {
  fn text(self) -> Text { "refused at {@at}" }
}

type Model {
  latency: Duration = 0s,
  skips_stray_zero: Bool = false,
  open: List<TimedByte> = [],
  counts: Counts = Counts {},
  tempers: List<Temper> = [],
  reports: List<SubscriberReport> = [],
  offers: List<Offer> = [],
}

fn Model.subscribe(edit self, temper: Temper) {
  @tempers.push(temper)
  @reports.push(SubscriberReport { name: temper.name })
}

fn Model.quiet_until(edit self, now: Duration) {
  if @open.last()?.at is some(last_at) and now - last_at > 4500us + @latency { @finish() }
}

fn Model.push(edit self, byte: TimedByte) {
  @quiet_until(byte.at)
  @open.push(byte)
}

fn Model.is_broken(self, frame: [TimedByte]) -> Bool {
  any i in 1..frame.size { frame[i].at - frame[i - 1].at > 2500us + @latency }
}

fn Model.is_good(self, frame: [TimedByte]) -> Bool {
  bytes = frame.map(byte => byte.value)
  bytes.size >= 3
    and bytes == with_checksum(bytes[..bytes.size - 2])
    and not (bytes[..2] == [0xff, 0xff] and bytes[2..].all(byte => byte == 0))
    and not @is_broken(frame)
}

// Every way to cut the bytes into good frames, as the sizes of those frames.
fn Model.ways_to_cut(self, bytes: [TimedByte]) -> List<List<Int>> {
  var ways = List<List<Int>>()
  for size in 1..=min(bytes.size, 256) {
    if not @is_good(bytes[..size]) { continue }
    if size == bytes.size {
      ways.push([size])
    } else if bytes[size].at - bytes[size - 1].at + @latency > 4500us {
      for rest in @ways_to_cut(bytes[size..]) { ways.push([size] + rest) }
    }
  }

  ways
}

// Whether each of these frames is one of the other way's, or several of them joined.
fn only_joins(way: [Int], other: [Int]) -> Bool {
  way != other and every count in 0..way.size {
    any other_count in 0..other.size { way[..count].sum() == other[..other_count].sum() }
  }
}

fn Model.ways_left(self, bytes: [TimedByte]) -> List<List<Int>> {
  ways = @ways_to_cut(bytes)
  ways.filter(way => not ways.any(other => only_joins(way, other)))
}

fn Model.finish(edit self) {
  stretch = replace(edit @open, [])
  is_all_frames = @is_good(stretch) or not @ways_to_cut(stretch).is_empty()
  if @skips_stray_zero and stretch.first()?.value == 0 and not is_all_frames {
    @counts.bad_checksum += 1
    @judge(stretch[1..])
  } else {
    @judge(stretch)
  }
}

fn Model.judge(edit self, stretch: [TimedByte]) {
  if stretch.is_empty() { return }

  if @ways_left(stretch) is [sizes] {
    var start = 0
    for size in sizes {
      @deliver(stretch[start..start + size])
      start += size
    }
  } else if @is_good(stretch) {
    @deliver(stretch)
  } else if @is_broken(stretch) {
    @counts.broken += 1
  } else {
    @counts.bad_checksum += 1
  }
}

fn Model.deliver(edit self, frame: [TimedByte]) {
  @counts.delivered += 1
  bytes = frame.map(byte => byte.value)
  (first_at, last_at) = (frame[0].at, frame[frame.size - 1].at)
  for subscriber, temper in @tempers {
    @offers.push(Offer { subscriber, bytes, first_at, last_at })
    if temper.refuses(bytes[0]) {
      @reports[subscriber].failed += 1
      @reports[subscriber].last_failure = "refused at {first_at}"
    } else {
      @reports[subscriber].handled += 1
    }
  }
}

fn note(subscriber: Int, frame: Frame) {
  Journal.note(Offer {
    subscriber,
    bytes: frame.bytes,
    first_at: frame.first_at,
    last_at: frame.last_at,
  })
}

fn subscribe(edit bus: Framer, edit model: Model, temper: Temper) {
  // Two subscribers may share a name.
  subscriber = model.tempers.size
  model.subscribe(temper)
  bus.subscribe(temper.name, frame => {
    note(subscriber, frame)
    if temper.refuses(frame.bytes[0]) { fail Refused { at: frame.first_at } }
  })
}

// How long after the latest byte something happens. Most cases are at the edge of a limit.
table Spacing    | time: Duration | latencies: Int {
  backward       | -9ms           | 0
  tied           | 0s             | 0
  back_to_back   | 1ms            | 0
  longest_sure   | 4500us         | -1
  shortest_doubt | 4501us         | -1
  longest_pause  | 2500us         | 1
  shortest_break | 2501us         | 1
  longest_break  | 4500us         | 1
  shortest_end   | 4501us         | 1
  much_later     | 1h             | 0
}

fn Spacing.with_latency(self, latency: Duration) -> Duration { @time + @latencies * latency }

// Good frames that give a stretch more than one way. Those that join pass the checksum together
// with any good frame on each side, and those that overlap can be cut elsewhere after any good
// frame.
type Pattern =
  | eight_bytes
  | four_that_join
  | four_others_that_join
  | two_that_overlap
  | ends_in_zero
  | broadcast

fn Pattern.frames(self) -> List<List<u8>> {
  match self {
    :eight_bytes => of_sizes([8])
    :four_that_join => of_sizes([3, 13, 12, 5])
    :four_others_that_join => of_sizes([13, 3, 11, 4])
    :two_that_overlap => of_sizes([28]) + [with_checksum([0xa8, 0xea, 0x11, 7])]
    :ends_in_zero => [with_checksum([0x11]) + [0]]
    :broadcast => [with_checksum([0, 6])]
  }
}

fn of_sizes(sizes: [Size]) -> List<List<u8>> {
  sizes.map(size => with_checksum(List.filled(size - 2, 0x55)))
}

// The first four put bytes on the wire, and the rest are calls. A report of quiet may be false,
// since bytes that are still on the wire, or are sent later, may have earlier times.
type Step =
  | good_frame(u8)
  | paused_frame(Spacing, u8, Spacing)
  | pattern(Spacing, Pattern)
  | noise(Spacing, u8)
  | push_some
  | push_all
  | read_all(Spacing)
  | quiet_until(Spacing)
  | finish
  | subscribe(Temper)

// The bytes that haven't been pushed yet, and the time of the latest one that was sent.
type Wire { latency: Duration = 0s, waiting: List<TimedByte> = [], now: Duration = 0s }

fn Wire.send(edit self, spacing: Spacing, bytes: [u8]) {
  for i, value in bytes {
    @now += if i == 0 { spacing.with_latency(@latency) } else { 1ms }
    @waiting.push(TimedByte { value, at: @now })
  }
}

fn Wire.push(edit self, size: Int, edit bus: Framer, edit model: Model) {
  bus.push(@waiting[..size])
  for byte in @waiting[..size] { model.push(byte) }
  @waiting.remove_range(0, size)
}

// Hands over all the waiting bytes as one read.
fn Wire.read(edit self, spacing: Spacing, edit bus: Framer, edit model: Model) {
  @now = (model.open.last()?.at else @now) + spacing.with_latency(@latency)
  bytes = replace(edit @waiting, []).map(byte => byte.value)
  bus.push_read(bytes, @now)
  for value in bytes { model.push(TimedByte { value, at: @now }) }
}

fn compare_with_model(
  steps: [Step],
  latency: Latency = 0s,
  skips_stray_zero: Bool = false,
) -> Counts {
  framer.run(Line { ..line, latency, skips_stray_zero }, (edit bus) => {
    var model = Model { latency, skips_stray_zero }, wire = Wire { latency }
    for step in steps {
      match step {
        :good_frame(address) => wire.send(:shortest_end, with_checksum([address]))
        :paused_frame(before, address, inside) => {
          bytes = with_checksum([address, 3])
          wire.send(before, bytes[..2])
          wire.send(inside, bytes[2..])
        }
        :pattern(before, pattern) => {
          for frame in pattern.frames() { wire.send(before, frame) }
        }
        :noise(before, value) => wire.send(before, [value])
        :push_some => wire.push(Sim.below(wire.waiting.size + 1), edit bus, edit model)
        :push_all => wire.push(wire.waiting.size, edit bus, edit model)
        :read_all(spacing) => wire.read(spacing, edit bus, edit model)
        :quiet_until(spacing) => {
          now = (model.open.last()?.at else wire.now) + spacing.with_latency(latency)
          bus.quiet_until(now)
          model.quiet_until(now)
        }
        :finish => {
          bus.finish()
          model.finish()
        }
        :subscribe(temper) => subscribe(edit bus, edit model, temper)
      }

      expect bus.counts == model.counts and bus.open_size() == model.open.size
      expect bus.deadline() == model.open.last().map(byte => byte.at + 4501us + latency)
      expect bus.reports() == model.reports
      expect Journal.all == model.offers
    }

    bus.counts
  })
}

test "a framer agrees with the model" (tempers: (Temper, Temper), steps: List<Step>) {
  start: List<Step> = [:subscribe(tempers.0), :subscribe(tempers.1)]
  _ = compare_with_model(start + steps + [:push_all, :finish])
}

// From 1 ms, every pause that's too long is doubtful. Past 4.5 ms, so is each silence in a read.
const latencies: List<Latency> = [1us, 999us, 1001us, 3501us, 4500us, 4501us, 16ms, 1s]

test "it agrees on a line with a latency" (steps: List<Step>) {
  start: List<Step> = [:subscribe(:fails_on_odd)]
  _ = compare_with_model(start + steps + [:push_all, :finish], sim.one_of(latencies))
}

test "it agrees where good frames lie close together" (frames: List<(Spacing, u8, Bool)>) {
  var steps: List<Step> = [:subscribe(:works)]
  for (before, address, is_read) in frames {
    steps.push(:paused_frame(before, address, :back_to_back))
    if is_read { steps.push(:read_all(before)) }
  }

  _ = compare_with_model(steps + [:push_all, :finish], sim.one_of(latencies))
}

test "it agrees on stretches that have several ways" {
  var steps: List<Step> = [:subscribe(:works), :good_frame(1)]
  for _ in 0..3 { steps.push(:pattern(:shortest_doubt, each(Pattern.all))) }

  // With the smaller latency, a cut can only fall between the frames that were sent.
  _ = compare_with_model(
    steps + [:pattern(:shortest_doubt, :eight_bytes), :push_all, :finish],
    each(1001us, 16ms),
  )
}

test "it agrees on three frames, with any silences between them and in the second" {
  (before, inside, after) = (each(Spacing.all), each(Spacing.all), each(Spacing.all))
  steps: List<Step> = [
    :subscribe(:works),
    :good_frame(1),
    :paused_frame(before, 2, inside),
    :paused_frame(after, 3, :tied),
    :push_all,
    :finish,
  ]

  _ = compare_with_model(steps, each(999us, 4501us))
}

// Each step may have a 00 in front of it.
test "it agrees on a line that skips a stray 00" (noisy: List<(Spacing?, Step)>) {
  var steps: List<Step> = [:subscribe(:fails_on_odd)]
  for (zero, step) in noisy {
    if zero is some(before) { steps.push(:noise(before, 0)) }
    steps.push(step)
  }

  latency = if sim.one_of([true, false]) { 0s } else { sim.one_of(latencies) }
  _ = compare_with_model(steps + [:push_all, :finish], latency, skips_stray_zero: true)
}

test "it agrees on a 00 and two frames, with any silences after the 00 and in the first" {
  steps: List<Step> = [
    :subscribe(:works),
    :noise(:much_later, 0),
    :paused_frame(each(Spacing.all), each(0, 2), each(Spacing.all)),
    :paused_frame(each(:tied, :shortest_end), 3, :tied),
    :push_all,
    :finish,
  ]

  _ = compare_with_model(steps, each(0s, 4501us), skips_stray_zero: true)
}

test "it agrees on a long run, in which subscribers fail hundreds of times" {
  var steps = Temper.all.map(temper => Step.subscribe(temper))
  for n in 0..600 {
    steps.push(:good_frame(u8.wrap(n)))
    if n == 400 or n > 590 { steps.push(:push_all) }
  }

  // The two whose payload is ff are idle noise.
  expect compare_with_model(steps + [:finish]) == Counts { delivered: 598, bad_checksum: 2 }
}

type Ending = returned | failed | timed_out

test "however run is left, the frames that were sent well have arrived" (
  addresses: List<u8>,
  ending: Ending,
) {
  var model = Model {}, wire = Wire {}
  for address in addresses { wire.send(:shortest_end, with_checksum([address])) }

  // The caller may stop partway through a frame.
  pushed = wire.waiting[..Sim.below(wire.waiting.size + 1)]
  model.subscribe(:works)
  for byte in pushed { model.push(byte) }
  model.finish()

  tasks.limit_waits(1m, () => framer.run(line, (edit bus) => {
    bus.subscribe("works", frame => note(0, frame))
    bus.push(pushed)
    if ending is :timed_out { _ = tasks.sleep(1h) }
    if ending is :failed { fail Refused { at: 0s } }
  })) catch _ {}

  expect Journal.all == model.offers
}
