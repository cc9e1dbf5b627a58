// Keeps the subscribers' actions, and runs them so that one's failure can't stop another.

import tasks
import ./tally { Frame }

// How one subscriber has fared. Every frame that it was offered is either handled or failed.
pub data SubscriberReport {
  name: Text,
  handled: Int = 0,
  failed: Int = 0,
  last_failure: Text? = none,
}

// The frames that a subscriber has been offered, and its failures, for proofs. `missed` is how many
// frames were delivered before it subscribed.
internal spec data Offers { missed: Int, frames: List<Frame> = [], failures: List<Text> = [] }

spec fn Offers.then(self, frame: Frame, failure: Text?) -> Offers {
  failures = if failure is some(text) { @failures + [text] } else { @failures }
  Offers { missed: @missed, frames: @frames + [frame], failures }
}

internal spec fn Offers.are_reported_by(self, report: SubscriberReport) -> Bool {
  report.handled + report.failed == @frames.size
    and report.failed == @failures.size
    and report.last_failure == @failures.last()
}

// `action` returns the message of its failure, so that actions can fail with different types.
internal type Subscriber {
  pub readonly report: SubscriberReport,
  action: later fn(Frame) -> Text?,
  pub readonly offers: ProofOnly<Offers>,
}
  claim @offers.are_reported_by(@report)

internal type Subscribers {
  pub readonly all: List<Subscriber> = [],
  pub readonly delivered: ProofOnly<List<Frame>> = proof_only([]),
}
  // Each has been offered every frame since it subscribed, once and in order.
  claim every each in @all {
    0 <= each.offers.missed <= @delivered.size
      and each.offers.frames == @delivered[each.offers.missed..]
  }

// These are the `earlier` subscribers, and then a new one that's owed every frame from now on.
internal spec fn Subscribers.has_added(self, earlier: Subscribers, name: Str) -> Bool {
  @all.size == earlier.all.size + 1
    and @all[earlier.all.size].report == SubscriberReport { name }
    and @all[earlier.all.size].offers.missed == earlier.delivered.size
    and @keeps(earlier)
}

// Each of the `earlier` subscribers is still in its place, and is owed the same frames.
internal spec fn Subscribers.keeps(self, earlier: Subscribers) -> Bool {
  @all.size >= earlier.all.size and every i, each in earlier.all {
    @all[i].offers.missed == each.offers.missed and @all[i].report.name == each.report.name
  }
}

internal fn Subscribers.new() -> Subscribers { Subscribers {} }

internal fn Subscribers.add<E: Shown>(edit self, name: Str, action: concurrent fn(Frame) fails E) {
  from action
  claim @delivered == old @delivered and @has_added(old self, name)

  @all.push(Subscriber {
    report: SubscriberReport { name },
    action: frame => {
      action(frame) catch failure { return "{failure}" }
      none
    },
    offers: proof_only(Offers { missed: @delivered.size }),
  })
}

internal fn Subscribers.reports(self) -> List<SubscriberReport> { @all.map(each => each.report) }

// Offers each frame to every subscriber, in the order that they subscribed.
internal fn Subscribers.deliver(edit self, frames: [Frame]) {
  claim @delivered == old @delivered + frames
  claim @all.size == (old @all).size and @keeps(old self)

  for frame in frames {
    for edit subscriber in @all { subscriber.offer(frame) }
  }

  @delivered = proof_only(@delivered + frames)
}

// This is the `earlier` subscriber, once it's been offered these frames as well.
spec fn Subscriber.has_had(self, earlier: Subscriber, frames: [Frame]) -> Bool {
  @offers.frames == earlier.offers.frames + frames
    and @offers.missed == earlier.offers.missed
    and @report.name == earlier.report.name
}

fn Subscriber.offer(edit self, frame: Frame) {
  claim @has_had(old self, [frame])

  // What's recorded is what happened: one attempt, with this frame, and its failure if it had one.
  // The exception is for an action that runs a framer of its own.
  claim Subscriber.attempt.calls.size == 1 except [self]
  claim before Subscriber.attempt(_, given) { given == frame } except [self]
  claim every Subscriber.attempt returned failure {
    @offers == (old @offers).then(frame, failure)
  } except [self]

  claim if Subscriber.attempt failed _ {
    @offers.failures.size == (old @offers).failures.size + 1
  } except [self]

  failure = @attempt(frame) catch stop { some("{stop}") }
  @offers = proof_only(@offers.then(frame, failure))
  if failure is none {
    @report.handled += 1
  } else {
    @report.failed += 1
    @report.last_failure = failure
  }
}

// Runs the action, and returns its failure if it has one. Fails if it panicked or was stopped.
fn Subscriber.attempt(self, frame: Frame) -> Text? fails tasks.StopReport {
  claim Subscriber.call_action.calls.size <= 1 except [self]
  claim if succeeds { Subscriber.call_action(_, frame) returned result }

  // The action is isolated so that a panic ends only this call of it. An isolated call doesn't
  // start in a canceled task, except as a cleanup, and the frame is already counted as delivered.
  as_cleanup(() => tasks.isolated(() => @call_action(frame)))
}

// A claim can't name the calls of a stored action, so they all go through this.
fn Subscriber.call_action(self, frame: Frame) -> Text? { @action(frame) }
