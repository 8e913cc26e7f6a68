// The tasks that call the payment service and the message service.
import queue
import rate_limit
import semaphore
import tasks
import ../payments
import ../thanks { ThankYou }
import ../trouble { Trouble }
import ../waitlist { Start, Waitlist }
import ./gate { Gate }
import ./inbox { Event, tell_coordinator }
import ./jobs { Job, Message, Work }
import ./pace { Pace }

// How many calls each service may have at once.
pub type CallCount = Int where 1 <= it <= 256

pub data Services {
  payments: payments.Service,
  messages: thanks.Service,
  max_calls: CallCount,
  pace: Pace,
}

// The coordinator never waits for room in a queue, so a slow service holds up nothing else.
pub shared port Checks = Waitlist<Job<Text>>
pub shared port Outbox = Waitlist<Job<Message>>
pub shared port Words = queue.Queue<ThankYou> { handle }

// Each call to a service waits for a turn, so a pause that may be meant for them all holds back
// every task.
pub shared port CheckTurns = rate_limit.Limiter
pub shared port MessageTurns = rate_limit.Limiter

// One sender at a time has this, from before its turn until its try starts. So no other turn comes
// while it waits for a thank-you's words, and the words that come are its own.
pub shared port NextSender = semaphore.Semaphore

// The coordinator shuts this once the run may end. No more tries of messages start then, and it
// waits to hear of those that are under way, since their answers may mean that there's more to do.
pub shared port MessageGate = Gate { set_shut, try_enter, leave, is_empty }

fn words(take request: queue.Request<ThankYou>) -> queue.Response<ThankYou> {
  Words.handle(request)
}

pub fn add(take work: Work) {
  match take work {
    :check(job) => Checks.add(job, job.is_retry)
    :thank(job) => Outbox.add(job, job.is_retry)
  }
}

// Answers the sender that has told the coordinator of a `:first_try`.
pub fn give_words(take thank_you: ThankYou) {
  if not queue.try_put(words, thank_you) { panic("only one sender asks at a time") }
}

// The callers go on until they're canceled, which is also the only way that they fail. So the end
// of a run doesn't wait for the turn of a try that will never be made.
pub fn run(services: Services) {
  _ = tasks.all(
    () => tasks.each_index(services.max_calls, _ => check_payments(services.payments)),
    () => tasks.each_index(services.pace.senders(services.max_calls), _ => {
      send_thanks(services.messages, services.pace.turn_length(), services.pace.rest())
    }),
  ) catch _ {}
}

// Makes a call that a waitlist has handed out, and tells the waitlist how it ended. That pauses the
// retries if the service asked for a pause. One that may be meant for all calls pauses the turns
// too.
fn make_call<T: Owned, R: Owned>(
  calls: port Waitlist<T>,
  turns: port rate_limit.Limiter,
  start: Start,
  call: fn() -> R fails Trouble,
) -> R fails Trouble {
  answer = call() catch problem {
    calls.finish(start, problem, Clock.monotonic())
    if problem.may_concern_all(start.is_retry()) { turns.pause(problem.pause) }
    fail problem
  }

  calls.finish(start, none, Clock.monotonic())
  answer
}

// A payment that's still pending goes back to the coordinator, so slow ones can't fill every task.
fn check_payments(service: payments.Service) {
  loop {
    waitlist.wait_for_call(Checks)
    rate_limit.wait_for_turn(CheckTurns)
    (job, start) = Checks.start(Clock.monotonic()) else continue
    event: Event = match make_call(Checks, CheckTurns, start, () => service.status(job.subject)) {
      :pending => :put_off(:check(job), none)
      outcome => :settled(job.at, outcome)
    } catch problem {
      :put_off(:check(job), problem)
    }

    tell_coordinator(event)
  }
}

// The message is chosen only once its turn has come. A turn that comes while the gate is shut is
// passed up, since one that was kept for later could break the pace.
fn wait_for_message_turn() -> (Job<Message>, Start) {
  claim if succeeds { rate_limit.wait_for_turn returned _ }

  loop {
    waitlist.wait_for_call(Outbox)
    rate_limit.wait_for_turn(MessageTurns)
    now = Clock.monotonic()
    if Outbox.time_until_call(now) == 0s and MessageGate.try_enter() {
      return Outbox.start(now) else panic("it has a call")
    }
  }
}

fn words_for(job: Job<Message>, turn_length: Duration) -> ThankYou {
  if job.subject is :worded(known) { return known }

  tell_coordinator(:first_try(job.at))
  :ok(thank_you) = take queue.pop(words) else fail NoAnswer {}

  // Saving the words takes time, so the next turn is counted from when that's done.
  MessageTurns.pause(turn_length)
  thank_you
}

fn send_thanks(service: thanks.Service, turn_length: Duration, rest: Duration) {
  // Every try has a turn of its own, which comes after the try before it has ended.
  claim before thanks.Service.send(_, _) {
    wait_for_message_turn returned _
      and after thanks.Service.send(_, _) returned _ { wait_for_message_turn returned _ }
      and after thanks.Service.send(_, _) failed _ { wait_for_message_turn returned _ }
  }

  // However a try ends, the turns are paused for a whole rest before it waits for the next.
  claim before wait_for_message_turn {
    after thanks.Service.send(_, _) returned _ { has_paused_messages_for(rest) }
      and after thanks.Service.send(_, _) failed _ { has_paused_messages_for(rest) }
  }

  loop {
    (job, start, thank_you) = semaphore.with_permit(NextSender, () => {
      (next, started) = wait_for_message_turn()
      (next, started, words_for(next, turn_length))
    })

    event = Event.thanked(
      job.at,
      make_call(Outbox, MessageTurns, start, () => service.send(thank_you)),
    ) catch problem {
      :put_off(:thank(Job { ..job, subject: :worded(thank_you) }), problem)
    }

    MessageTurns.pause(rest)
    tell_coordinator(event)
  }
}

spec fn has_paused_messages_for(rest: Duration) -> Bool {
  any MessageTurns.pause(duration) returned _ { duration >= rest }
}
