// Runs an appeal. One task, the coordinator, owns all of its state. The others each wait on one
// thing outside, and talk to the coordinator through queues:
//
//     feed ──> Inbox ──> coordinator ──> Totals ──> screen
//                ^            ├────────> Checks ──> callers of the payment service ──┐
//                │            ├────────> Outbox ──> callers of the message service ──┤
//                │            └────────> Words ──────────┘                           │
//                └───────────────────────────────────────────────────────────────────┘
//
// Words carries the wording of an early thank-you to the caller that's about to try it for the
// first time. This module only joins the tasks together. Their code is in worker/.
import queue
import rate_limit
import semaphore
import tasks
import ./journal { History, Journal }
import ./thanks { ThankYou }
import ./time_account { Costs }
import ./waitlist
import ./worker/callers {
  Checks, CheckTurns, MessageGate, MessageTurns, NextSender, Outbox, Services, Words,
}
import ./worker/coordinator { Coordinator, Ending, Patience }
import ./worker/feed
import ./worker/gate { Gate }
import ./worker/inbox { Inbox }
import ./worker/jobs { Job, Message }
import ./worker/screen { Totals }

const unpaced = rate_limit.WindowLimit { n: 0x7fff_ffff, per: 1s }

// Works until the feed has ended, every payment has settled and every donor has been thanked, apart
// from those whose messages the service keeps refusing.
pub fn run(
  take record: Journal,
  take history: History,
  services: Services,
  patience: Patience?,
  started_at: MonotonicTime,
) -> Ending {
  var state = Coordinator.resume(record, history, patience, started_at)
  with Inbox = inbox.new(),
      Checks = waitlist.new<Job<Text>>(Costs {}),
      Outbox = waitlist.new<Job<Message>>(services.pace.costs(services.max_calls)),
      Words = queue.Queue<ThankYou>.new(1),
      Totals = screen.new(),
      CheckTurns = rate_limit.Limiter.new(unpaced),
      MessageTurns = services.pace.limiter(),
      NextSender = semaphore.Semaphore.new(1),
      MessageGate = Gate.new() {
    MessageTurns.pause(services.pace.interval)  // An earlier run may have sent a message just now.
    _ = tasks.all(
      () => tasks.cancel_when(() => state.run(), () => callers.run(services)),
      feed.run,
      screen.run,
    )
  }

  state.ending()
}
