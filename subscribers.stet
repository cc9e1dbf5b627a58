// Keeps the subscribers' actions, and runs them so that one's failure can't stop another.

import tasks
import ./tally { Frame }

// How one subscriber has fared. Every frame that it was offered is either handled or failed.
pub data SubscriberReport {
  name: Text,
  handled: Int = 0,
  failed: Int = 0,
  last_failure: Text? = none,
}

// `action` returns the message of its failure, so that actions can fail with different types.
type Subscriber { report: SubscriberReport, action: later fn(Frame) -> Text? }

internal type Subscribers { all: List<Subscriber> = [] }

internal fn Subscribers.new() -> Subscribers { Subscribers {} }

internal fn Subscribers.add<E: Shown>(edit self, name: Str, action: concurrent fn(Frame) fails E) {
  from action

  @all.push(Subscriber {
    report: SubscriberReport { name },
    action: frame => {
      action(frame) catch failure { return "{failure}" }
      none
    },
  })
}

internal fn Subscribers.reports(self) -> List<SubscriberReport> { @all.map(each => each.report) }

// Offers each frame to every subscriber, in the order that they subscribed.
internal fn Subscribers.deliver(edit self, frames: [Frame]) {
  for frame in frames {
    for edit subscriber in @all { subscriber.offer(frame) }
  }
}

fn Subscriber.offer(edit self, frame: Frame) {
  // The action is isolated so that a panic ends only this call of it. An isolated call doesn't
  // start in a canceled task, except as a cleanup, and the frame is already counted as delivered.
  failure = as_cleanup(() => tasks.isolated(() => @action(frame))) catch stop { some("{stop}") }
  if failure is none {
    @report.handled += 1
  } else {
    @report.failed += 1
    @report.last_failure = failure
  }
}
