// The task that owns the appeal and its journal, and decides what the other tasks do.
part coordinator_spec

import ../appeals { Appeal, Gift }
import ../donations { Donation }
import ../journal { History, Journal }
import ../pledges { Pledge }
import ../pools { Outcome }
import ../standings { Standing, Standings }
import ../studio
import ../thanks { Delivery, ThankYou }
import ../timetable { Timetable }
import ../trouble { Trouble }
import ./callers { MessageGate }
import ./inbox { Event }
import ./jobs { Job, Message, Work }
import ./screen
import ./warnings { Warnings }

// How long a cleared gift's thank-you may wait for its matches to become final.
pub type Patience = Duration where 1s <= it <= 24h

pub data Ending { refused_lines: Int, thanks_left: Size }

// Something to pass on, which waits until the journal has saved the entries that led to it.
type Notice =
  | work(Work)
  | words(ThankYou)   // Every try has to say the same, even after a crash.
  | refusal(LogLine)  // A refused pledge has to stay refused.

pub type Coordinator {
  appeal: Appeal,
  journal: Journal,
  patience: Patience?,
  standings: Standings = Standings.new(),
  notices: List<Notice> = [],
  next_tries: Timetable<Work> = Timetable.new(),  // These include checks of pending payments.
  deadlines: Timetable<Size> = Timetable.new(),   // These say when held-up gifts are overdue.
  warnings: Warnings = Warnings.new(),
  has_feed_ended: Bool = false,
  refused_lines: Int = 0,
}
  // The worker's appeal only moves on, so a thank-you stays true however late it's sent.
  claim every method { (old @appeal).could_become(@appeal) }

// Takes up whatever an earlier run left unfinished.
pub fn Coordinator.resume(
  take record: Journal,
  take history: History,
  patience: Patience?,
  started_at: MonotonicTime,
) -> Coordinator {
  claim identical(result.appeal, old history.appeal)
  claim every at, gift in result.appeal.gifts {
    checks_for(at, result.notices) == if gift.payment is :pending { 1 } else { 0 }
  }

  claim every at in 0..result.appeal.gifts.size {
    thanks_for(at, result.notices) == if is_left_over(old history, at) { 1 } else { 0 }
  }

  claim every at in 0..result.appeal.gifts.size {
    result.standings.of(at) == first_standing(old history, at)
  }

  claim result.has_planned_every_final_gift()

  History { appeal, deliveries, early_thanks: unsent, .. } = take history
  var early_thanks = unsent
  var coordinator = Coordinator { appeal, journal: record, patience }
  for at in 0..coordinator.appeal.gifts.size {
    invariant every other, gift in coordinator.appeal.gifts {
      checks_for(other, coordinator.notices)
        == if other < at and gift.payment is :pending { 1 } else { 0 }
    }

    invariant every other in 0..coordinator.appeal.gifts.size {
      thanks_for(other, coordinator.notices)
        == if other < at and is_left_over(old history, other) { 1 } else { 0 }
    }

    invariant every other in 0..coordinator.appeal.gifts.size {
      coordinator.standings.of(other)
        == if other < at { first_standing(old history, other) } else { :unplanned }
    }

    invariant every other in at..coordinator.appeal.gifts.size {
      early_thanks.has(other) == (old history.early_thanks).has(other)
    }

    if coordinator.appeal.gifts[at].payment is :pending {
      coordinator.plan_check(at)
    } else if deliveries.has(at) {
      coordinator.standings.begin(at, :dealt_with)
    } else if take early_thanks.swap_remove(at) is some(thank_you) {
      // The service may already have this one, so it isn't written anew.
      coordinator.plan_sending(at, :worded(thank_you))
    } else if coordinator.appeal.gifts[at].is_final {
      coordinator.plan_thanks(at)
    } else {
      coordinator.set_deadline(at, started_at)
    }
  }

  coordinator
}

pub fn Coordinator.run(edit self) {
  proved require @has_planned_every_final_gift()

  // It ends only when all that's left is thank-yous that were refused three times running.
  claim if succeeds {
    @has_feed_ended
      and @journal.is_saved()
      and (every gift in @appeal.gifts { gift.payment is :failed or gift.is_final })
      and @has_planned_every_final_gift()
      and @standings.are_all_stuck()
  }

  loop {
    // This comes first, so that nobody is told anything that a crash could undo.
    @journal.save()

    for notice in take replace(edit @notices, []) { @pass_on(notice) }
    @post_total()
    may_end = @has_feed_ended and @appeal.pending.gifts == 0 and @standings.has_only_stuck()
    MessageGate.set_shut(may_end)
    if may_end and MessageGate.is_empty() { break }

    while @next_tries.take_due(Clock.monotonic()) is some(work) { @pass_on(:work(work)) }
    now = Clock.monotonic()
    var events =
      inbox.next_events(min(@next_tries.time_until_due(now), @deadlines.time_until_due(now)))
    while @deadlines.take_due(Clock.monotonic()) is some(at) { events.push(:overdue(at)) }
    for event in take events {
      spec before = @appeal
      @handle(event)
      proof appeals.changes_chain(old @appeal, before, @appeal)
    }
  }

  proof appeals.settled_gifts_are_final(@appeal)
  screen.close()
}

pub fn Coordinator.ending(self) -> Ending {
  Ending { refused_lines: @refused_lines, thanks_left: @standings.count_left() }
}

fn Coordinator.pass_on(self, take notice: Notice) {
  proved require @journal.is_saved()

  match take notice {
    :work(work) => callers.add(work)
    :words(thank_you) => callers.give_words(thank_you)
    :refusal(line) => Log.line(line)
  }
}

fn Coordinator.post_total(self) {
  proved require @journal.is_saved()

  screen.post(studio.total_of(@appeal))
}

// ## Events

fn Coordinator.handle(edit self, take event: Event) {
  proved require @has_planned_every_final_gift()
  claim @has_planned_every_final_gift()
  claim gifts_follow(old event, old @appeal, @appeal)
  claim payments_follow(old event, old @appeal, @appeal)
  claim terms_follow(old event, old @appeal, @appeal)
  claim standings_follow(old event, old self, self)
  claim checks_each_new_gift_once(old self, self)
  claim sends_each_new_thank_you_once(old self, self)

  // Whatever changes the appeal has to be saved before any more is announced.
  claim identical(@appeal, old @appeal) or not @journal.is_saved()

  // Planning or wording an early thank-you changes no match and no total.
  claim if old event is :overdue(_) | :first_try(_) { identical(@appeal, old @appeal) }

  // It gets its words at its first try. They have to be saved too, unless the gift is final by
  // then, and so would get the same words in any later run.
  claim if old event is :first_try(at) {
    at < @appeal.gifts.size
      and @appeal.gifts[at].payment is :cleared
      and words_in(@notices) == words_in(old @notices) + [:words(thanks.write(@appeal, at))]
      and (@appeal.gifts[at].is_final or not @journal.is_saved())
  } else {
    words_in(@notices) == words_in(old @notices)
  }

  match take event {
    :donated(line_number, donation) => @add_gift(line_number, donation)
    :pledged(line_number, pledge) => @add_pledge(line_number, pledge)
    :unreadable(line_number, reason) => @refuse(line_number, reason)
    :feed_ended => @has_feed_ended = true
    :settled(at, outcome) => @settle(at, outcome)
    :overdue(at) => @plan_early_thanks(at)
    :first_try(at) => @word_for_first_try(at)
    :thanked(at, delivery) => @note_delivery(at, delivery)
    :put_off(work, problem) => @put_off(work, problem)
  }
}

fn Coordinator.add_gift(edit self, line_number: Int, take donation: Donation) {
  match @appeal.add(donation) {
    :added(at) => {
      @journal.note(:arrived(donation))
      @plan_check(at)
    }
    :repeated => {}
    :conflicting => @refuse(line_number, "a different gift has the id {donation.id}")
  }
}

fn Coordinator.add_pledge(edit self, line_number: Int, take pledge: Pledge) {
  match @appeal.pledge(pledge) {
    :accepted => @journal.note(:accepted(pledge))
    :repeated => {}
    :refused(reason) => {
      @journal.note(:refused(pledge))
      @refuse(line_number, "{reason}")
    }
    :refused_again(reason) => @refuse(line_number, "{reason}")
  }
}

fn Coordinator.refuse(edit self, line_number: Int, reason: LogLine) {
  @refused_lines += 1
  @notices.push(:refusal("matchgift: line {line_number} was refused: {reason}"))
}

fn Coordinator.settle(edit self, at: Size, outcome: Outcome) {
  @journal.note(:settled(at, outcome))
  finals = @appeal.settle(at, outcome)
  for done, final in finals {
    invariant every other in 0..@appeal.gifts.size {
      is_new = finals[..done].has(other) and (old @standings).of(other) is :unplanned
      @standings.of(other) == (if is_new { :worded(0) } else { (old @standings).of(other) })
        and thanks_for(other, @notices) - thanks_for(other, old @notices)
          == if is_new { 1 } else { 0 }
    }

    if @standings.of(final) is :unplanned { @plan_thanks(final) }
  }

  @set_deadline(at, Clock.monotonic())
}

fn Coordinator.plan_early_thanks(edit self, at: Size) {
  if @appeal.gifts[at].is_held_up() and @standings.of(at) is :unplanned {
    @plan_sending(at, :unworded)
  }
}

// The gift may have become final while its early thank-you waited for a turn.
fn Coordinator.word_for_first_try(edit self, at: Size) {
  require at < @appeal.gifts.size and @appeal.gifts[at].payment is :cleared

  if @appeal.gifts[at].is_held_up() { @journal.note(:written_early(at)) }
  @standings.note_words(at)
  @notices.push(:words(thanks.write(@appeal, at)))
}

fn Coordinator.note_delivery(edit self, at: Size, delivery: Delivery) {
  @journal.note(:thanked(at, delivery))
  MessageGate.leave()
  @standings.note_delivery(at)
  if delivery is :undeliverable {
    Log.line("matchgift: the thank-you for {@appeal.gifts[at].donation.id} can't be delivered")
  }
}

// Schedules another try of a call that went wrong, or of a check that found its payment pending.
fn Coordinator.put_off(edit self, take work: Work, problem: Trouble?) {
  if problem is some(cause) {
    @warnings.log(work, @appeal.gifts[work.at()].donation.id, cause)
  }

  if work is :thank(job) {
    MessageGate.leave()
    @standings.note_failed_try(job.at, problem is some(cause) and thanks.is_refusal(cause))
  }

  delay = work.count_try(went_wrong: problem is not none)
  @next_tries.add(work, Clock.monotonic() + delay)
}

// ## Planning, for a restart or an event

fn Coordinator.plan_check(edit self, at: Size) {
  claim @notices.last() is some(:work(:check(job)))
    and job.at == at
    and job.subject == @appeal.gifts[at].donation.id

  @notices.push(:work(:check(Job { at, subject: @appeal.gifts[at].donation.id })))
}

fn Coordinator.set_deadline(edit self, at: Size, since: MonotonicTime) {
  if @patience is some(limit) and @appeal.gifts[at].is_held_up() {
    @deadlines.add(at, since + limit)
  }
}

fn Coordinator.plan_thanks(edit self, at: Size) {
  proved require at < @appeal.gifts.size and @appeal.gifts[at].is_final
  claim @notices.size == old @notices.size + 1
    and @notices.last() is some(:work(:thank(job)))
    and job.at == at
    and job.subject == :worded(thanks.write(@appeal, at))

  claim @standings.has_moved(old @standings, at, :worded(0))

  @plan_sending(at, :worded(thanks.write(@appeal, at)))
}

fn Coordinator.plan_sending(edit self, at: Size, take message: Message) {
  @standings.begin(at, if message is :unworded { :unworded } else { :worded(0) })
  @notices.push(:work(:thank(Job { at, subject: message })))
}
