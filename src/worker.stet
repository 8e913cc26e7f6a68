// Runs an appeal. One task, the coordinator, owns all of its state. The others each wait on one
// thing outside, and talk to the coordinator through queues:
//
//     the feed ── Inbox ──> coordinator ── Totals ──> the studio
//                   ^            └─ Checks ──> the payment service ─┐
//                   └───────────────────────────────────────────────┘
import backoff
import io
import json
import queue
import rate_limit
import system
import tasks
import ./appeals { Appeal }
import ./donations { Donation }
import ./payments
import ./pools { Outcome }
import ./studio { Total }
import ./timetable { Timetable }
import ./trouble { Trouble }

const inbox_size = 1024
const first_retry_delay = 1s
const longest_retry_delay = 30s
const studio_interval = 1s

// An outage fails every call, so only a sample of the failures is logged.
const warning_limit = rate_limit.WindowLimit { n: 5, per: 1m }

pub data Services { payments: payments.Service, max_calls: Size }

data Check { at: Size, gift_id: Text }

// Something to do at another service, and how often it has been tried.
data Job<T> { task: T, tries: Size = 0 }

type Event =
  | donated(line_number: Int, Donation)
  | unreadable(line_number: Int, json.Error)
  | feed_ended
  | settled(at: Size, Outcome)
  | unsettled(Job<Check>, Trouble?)

// The coordinator never waits for room in a queue, so a slow service holds up nothing else. A full
// Inbox holds up the feed.
shared port Inbox = queue.Queue<Event> { handle }
shared port Checks = queue.Queue<Job<Check>> { handle }
shared port Totals = queue.Queue<Total> { handle }

fn inbox(take request: queue.Request<Event>) -> queue.Response<Event> { Inbox.handle(request) }

fn checks(take request: queue.Request<Job<Check>>) -> queue.Response<Job<Check>> {
  Checks.handle(request)
}

fn totals(take request: queue.Request<Total>) -> queue.Response<Total> { Totals.handle(request) }

// Works until the feed has ended and every payment has settled. Returns the number of the feed's
// lines that were refused.
pub fn run(take appeal: Appeal, services: Services) -> Int {
  var coordinator = Coordinator { appeal }
  with Inbox = queue.Queue<Event>.new(inbox_size),
      Checks = queue.Queue<Job<Check>>.new(system.no_limit),
      Totals = queue.Queue<Total>.new(1) {
    _ = tasks.all(
      () => coordinator.run(),
      read_feed,
      () => tasks.each_index(services.max_calls, _ => check_payments(services.payments)),
      feed_studio,
    )
  }

  coordinator.refused_lines
}

// ## The tasks that wait on the outside

fn tell_coordinator(take event: Event) {
  if not queue.put(inbox, event) { fail NoAnswer {} }
}

fn read_feed() {
  var line_number = 0
  io.each_stdin_line(line => {
    line_number += 1
    if not line.trim().is_empty() { tell_coordinator(event_for(line_number, line)) }
  })

  tell_coordinator(:feed_ended)
}

fn event_for(line_number: Int, line: [u8]) -> Event {
  donation = donations.parse(line) catch e { return :unreadable(line_number, e) }
  :donated(line_number, donation)
}

// A payment that's still pending goes back to the coordinator, so slow ones can't fill every task.
fn check_payments(service: payments.Service) {
  while take queue.pop(checks) is :ok(job) {
    status = service.status(job.task.gift_id) catch problem {
      tell_coordinator(:unsettled(job, problem))
      _ = tasks.sleep(problem.pause)
      continue
    }

    tell_coordinator(
      if status is :pending { :unsettled(job, none) } else { :settled(job.task.at, status) }
    )
  }
}

fn feed_studio() {
  var shown: Total? = none
  while take queue.pop(totals) is :ok(total) {
    if shown == total { continue }
    io.write_stdout("{json.encode(total)}\n")
    shown = total
    _ = tasks.sleep(studio_interval)
  }
}

// ## The coordinator

type Coordinator {
  appeal: Appeal,
  retries: Timetable<Job<Check>> = Timetable.new(),
  warnings: rate_limit.Window = rate_limit.Window.new(),
  has_feed_ended: Bool = false,
  refused_lines: Int = 0,
}

fn Coordinator.run(edit self) {
  loop {
    @post_total()
    if @has_feed_ended and @appeal.pending.gifts == 0 { break }

    while @retries.take_due(Clock.monotonic()) is some(job) { start(job) }
    for event in take next_events(@retries.time_until_due(Clock.monotonic())) { @handle(event) }
  }

  queue.close(checks)
  queue.close(totals)
}

fn next_events(time_limit: Duration) -> List<Event> {
  next = tasks.limit_waits(time_limit, () => queue.pop_many(inbox, inbox_size))
  if tasks.cancel_reason() is some(reason) { fail reason }
  if take next is :ok(events) { events } else { [] }
}

fn Coordinator.handle(edit self, take event: Event) {
  match take event {
    :donated(line_number, donation) => match @appeal.add(donation) {
      :added(at) => start(Job { task: Check { at, gift_id: donation.id } })
      :repeated => {}
      :conflicting => @refuse(line_number, "a different gift has the id {donation.id}")
    }
    :unreadable(line_number, e) => @refuse(line_number, "{e}")
    :feed_ended => @has_feed_ended = true
    :settled(at, outcome) => _ = @appeal.settle(at, outcome)
    :unsettled(job, problem) => {
      if problem is some(cause) { @warn("can't check payment {job.task.gift_id}", cause) }
      @retries.add(Job { ..job, tries: job.tries + 1 }, retry_time(job.tries + 1))
    }
  }
}

fn start(take job: Job<Check>) {
  if not queue.try_put(checks, job) { panic("the queue has no limit, and is open") }
}

fn retry_time(tries: Int) -> MonotonicTime {
  Clock.monotonic() + backoff.delay_after(tries, first_retry_delay, longest_retry_delay)
}

// The studio only wants the latest total, so this replaces any that it hasn't taken.
fn Coordinator.post_total(self) {
  _ = queue.drain(totals)
  if not queue.try_put(totals, studio.total_of(@appeal)) { panic("the queue is empty, and open") }
}

fn Coordinator.refuse(edit self, line_number: Int, reason: LogLine) {
  @refused_lines += 1
  Log.line("matchgift: line {line_number} was refused: {reason}")
}

fn Coordinator.warn(edit self, what: LogLine, cause: Trouble) {
  if @warnings.try_take(warning_limit, Clock.monotonic()) is :allowed {
    Log.line("matchgift: {what}, and will try again: {system.unquoted_line(cause.reason)}")
  }
}
