// The task that owns the appeal and its journal, and decides what the other tasks do.
import ../appeals { Appeal, Gift }
import ../backlog { Backlog }
import ../journal { History, Journal }
import ../studio
import ../thanks { ThankYou }
import ../timetable { Timetable }
import ../trouble { Trouble }
import ./callers { MessageGate }
import ./inbox { Event }
import ./jobs { Job, Work }
import ./screen
import ./warnings { Warnings }

// How long a cleared gift's thank-you may wait for its matches to become final.
pub type Patience = Duration where 1s <= it <= 24h

pub data Ending { refused_lines: Int, thanks_left: Size }

pub type Coordinator {
  appeal: Appeal,
  journal: Journal,
  patience: Patience?,
  new_work: List<Work> = [],         // This waits here until the entries that led to it are saved.
  new_refusals: List<LogLine> = [],  // So do these, since a refused pledge has to stay refused.
  new_words: ThankYou? = none,       // And so do these, since every try has to say the same.
  next_tries: Timetable<Work> = Timetable.new(),
  deadlines: Timetable<Size> = Timetable.new(),
  planned_early: Set<Size> = Set(),  // These gifts get no other thank-you when they become final.
  warnings: Warnings = Warnings.new(),
  unthanked: Backlog = Backlog.new(),
  has_feed_ended: Bool = false,
  refused_lines: Int = 0,
}
  // The worker's appeal only moves on, so a thank-you stays true however late it's sent.
  claim every method { (old @appeal).could_become(@appeal) }

spec fn checks_for(at: Int, planned: [Work]) -> Int {
  planned.count(work => work is :check(job) and job.at == at)
}

spec fn thanks_for(at: Int, planned: [Work]) -> Int {
  planned.count(work => work is :thank(job) and job.at == at)
}

// Whether an earlier run had a thank-you to send for a gift, and didn't deal with it.
spec fn is_left_over(history: History, at: Size) -> Bool {
  require at < history.appeal.gifts.size

  gift = history.appeal.gifts[at]
  (gift.is_final or (gift.payment is not :pending and history.early_thanks.has(at)))
    and not history.deliveries.has(at)
}

// Takes up whatever an earlier run left unfinished.
pub fn Coordinator.resume(
  take record: Journal,
  take history: History,
  patience: Patience?,
  started_at: MonotonicTime,
) -> Coordinator {
  claim identical(result.appeal, old history.appeal)
  claim every at, gift in result.appeal.gifts {
    checks_for(at, result.new_work) == if gift.payment is :pending { 1 } else { 0 }
  }

  claim every at in 0..result.appeal.gifts.size {
    thanks_for(at, result.new_work) == if is_left_over(old history, at) { 1 } else { 0 }
  }

  claim every at in 0..result.appeal.gifts.size {
    result.unthanked.refusals.get(at) == if is_left_over(old history, at) { 0 } else { none }
  }

  // A gift that's still held up counts as thanked early just if it was.
  claim every at, gift in result.appeal.gifts {
    if not gift.is_final {
      result.planned_early.has(at)
        == (gift.payment is not :pending
          and ((old history.deliveries).has(at) or (old history.early_thanks).has(at)))
    }
  }

  History { appeal, deliveries, early_thanks: unsent, .. } = take history
  var early_thanks = unsent
  var coordinator = Coordinator { appeal, journal: record, patience }
  for at in 0..coordinator.appeal.gifts.size {
    invariant every other, gift in coordinator.appeal.gifts {
      checks_for(other, coordinator.new_work)
        == if other < at and gift.payment is :pending { 1 } else { 0 }
    }

    invariant every other in 0..coordinator.appeal.gifts.size {
      thanks_for(other, coordinator.new_work)
        == if other < at and is_left_over(old history, other) { 1 } else { 0 }
    }

    invariant every other in 0..coordinator.appeal.gifts.size {
      coordinator.unthanked.refusals.get(other)
        == if other < at and is_left_over(old history, other) { 0 } else { none }
    }

    invariant every other, gift in coordinator.appeal.gifts {
      if not gift.is_final {
        coordinator.planned_early.has(other)
          == (other < at
            and gift.payment is not :pending
            and (deliveries.has(other) or (old history.early_thanks).has(other)))
      }
    }

    invariant every other in at..coordinator.appeal.gifts.size {
      early_thanks.has(other) == (old history.early_thanks).has(other)
    }

    if coordinator.appeal.gifts[at].payment is :pending {
      coordinator.plan_check(at)
    } else if deliveries.has(at) {
      if not coordinator.appeal.gifts[at].is_final { coordinator.planned_early.add(at) }
    } else if take early_thanks.swap_remove(at) is some(thank_you) {
      // The service may already have this one, so it isn't written anew.
      coordinator.planned_early.add(at)
      coordinator.plan_sending(at, thank_you)
    } else if coordinator.appeal.gifts[at].is_final {
      coordinator.plan_thanks(at)
    } else {
      coordinator.set_deadline(at, started_at)
    }
  }

  coordinator
}

pub fn Coordinator.run(edit self) {
  // It ends only when all that's left is thank-yous that were refused three times running.
  claim if succeeds {
    @has_feed_ended
      and @journal.is_saved()
      and (every gift in @appeal.gifts { gift.payment is :failed or gift.is_final })
      and every _, count in @unthanked.refusals { count >= 3 }
  }

  loop {
    // This comes first, so that nobody is told anything that a crash could undo.
    @journal.save()

    @log_refusals()
    @post_words()
    for work in take replace(edit @new_work, []) { @start(work) }
    @post_total()
    may_end = @has_feed_ended and @appeal.pending.gifts == 0 and @unthanked.has_only_stuck()
    MessageGate.set_shut(may_end)
    if may_end and MessageGate.is_empty() { break }

    while @next_tries.take_due(Clock.monotonic()) is some(work) { @start(work) }
    now = Clock.monotonic()
    var events =
      inbox.next_events(min(@next_tries.time_until_due(now), @deadlines.time_until_due(now)))
    while @deadlines.take_due(Clock.monotonic()) is some(at) { events.push(:overdue(at)) }
    for event in take events {
      spec before = @appeal
      @handle(event)
      proof appeals.changes_chain(old @appeal, before, @appeal)
    }
  }

  proof appeals.settled_gifts_are_final(@appeal)
  screen.close()
}

pub fn Coordinator.ending(self) -> Ending {
  Ending { refused_lines: @refused_lines, thanks_left: @unthanked.refusals.size }
}

// Whether a gift's thank-you has been planned, in this run or an earlier one.
spec fn Coordinator.has_planned(self, at: Size) -> Bool {
  @appeal.gifts.get(at)?.is_final == true or @planned_early.has(at)
}

fn Coordinator.handle(edit self, take event: Event) {
  // Whatever changes the appeal has to be saved before any more is announced.
  claim identical(@appeal, old @appeal) or not @journal.is_saved()

  // An early thank-you gets its words at its first try. They have to be saved too, unless the gift
  // is final by then, and so would get the same words in any later run.
  claim if old event is :first_try(at) {
    at < @appeal.gifts.size
      and @appeal.gifts[at].payment is :cleared
      and @new_words == thanks.write(@appeal, at)
      and (@appeal.gifts[at].is_final or not @journal.is_saved())
  } else {
    @new_words == old @new_words
  }

  // There's one just when a gift that's held up is overdue, and it changes no match and no total.
  claim every at, gift in @appeal.gifts {
    is_overdue = old event is :overdue(position) and position == at
    @planned_early.has(at)
      == ((old @planned_early).has(at)
        or (is_overdue and gift.payment is :cleared and not gift.is_final))
  }

  claim if old event is :overdue(_) | :first_try(_) { identical(@appeal, old @appeal) }

  // A gift with a new id joins the queue, and a payment ends just as it was reported to.
  claim if old event is :donated(_, donation)
      and not (old @appeal.gifts).any(gift => gift.donation.id == donation.id) {
    @appeal.gifts == old @appeal.gifts + [Gift { donation }]
  }

  claim every at, gift in old @appeal.gifts {
    @appeal.gifts[at].payment
      == if old event is :settled(position, outcome) and position == at {
        outcome
      } else {
        gift.payment
      }
  }

  // A pledge takes effect at once if it can, and nothing else changes any sponsor's terms.
  claim if old event is :pledged(_, pledge) and (old @appeal).can_accept(pledge) {
    @appeal.has_taken_in(pledge, old @appeal)
  } else {
    @appeal.funds.size == old @appeal.funds.size
      and every index, fund in old @appeal.funds { @appeal.funds[index].terms == fund.terms }
  }

  // A gift gets one check when it arrives, and one thank-you when it becomes final or is thanked
  // early, whichever comes first.
  claim every at in 0..@appeal.gifts.size {
    checks_for(at, @new_work) - checks_for(at, old @new_work)
      == if at >= old @appeal.gifts.size { 1 } else { 0 }
  }

  claim every at in 0..@appeal.gifts.size {
    thanks_for(at, @new_work) - thanks_for(at, old @new_work)
      == if @has_planned(at) and not (old self).has_planned(at) { 1 } else { 0 }
  }

  // A thank-you counts as left from then until it has been dealt with.
  claim every at in 0..@appeal.gifts.size {
    is_dealt_with = old event is :thanked(position, _) and position == at
    @unthanked.refusals.has(at)
      == (((old @unthanked.refusals).has(at) and not is_dealt_with)
        or (@has_planned(at) and not (old self).has_planned(at)))
  }

  match take event {
    :donated(line_number, donation) => match @appeal.add(donation) {
      :added(at) => {
        @journal.note(:arrived(donation))
        @plan_check(at)
      }
      :repeated => {}
      :conflicting => @refuse(line_number, "a different gift has the id {donation.id}")
    }
    :pledged(line_number, pledge) => match @appeal.pledge(pledge) {
      :accepted => @journal.note(:accepted(pledge))
      :repeated => {}
      :refused(reason) => {
        @journal.note(:refused(pledge))
        @refuse(line_number, "{reason}")
      }
      :refused_again(reason) => @refuse(line_number, "{reason}")
    }
    :unreadable(line_number, reason) => @refuse(line_number, reason)
    :feed_ended => @has_feed_ended = true
    :settled(at, outcome) => {
      @journal.note(:settled(at, outcome))
      finals = @appeal.settle(at, outcome)
      for done, final in finals {
        invariant every other in 0..@appeal.gifts.size {
          thanks_for(other, @new_work)
            == thanks_for(other, old @new_work)
              + if @planned_early.has(other) { 0 } else { finals[..done].count_of(other) }
        }

        invariant every other in 0..@appeal.gifts.size {
          @unthanked.refusals.has(other)
            == ((old @unthanked.refusals).has(other)
              or (finals[..done].has(other) and not @planned_early.has(other)))
        }

        if not @planned_early.has(final) { @plan_thanks(final) }
      }

      @set_deadline(at, Clock.monotonic())
    }
    :overdue(at) => if @appeal.gifts[at].is_held_up() and not @planned_early.has(at) {
      @planned_early.add(at)
      @plan_sending(at, none)
    }
    :first_try(at) => @word_for_first_try(at)
    :thanked(at, delivery) => {
      @journal.note(:thanked(at, delivery))
      MessageGate.leave()
      @unthanked.remove(at)
      if delivery is :undeliverable {
        Log.line("matchgift: the thank-you for {@appeal.gifts[at].donation.id} can't be delivered")
      }
    }
    :put_off(work, problem) => @put_off(work, problem)
  }
}

fn Coordinator.plan_check(edit self, at: Size) {
  claim @new_work.last() is some(:check(job))
    and job.at == at
    and job.subject == @appeal.gifts[at].donation.id

  @new_work.push(:check(Job { at, subject: @appeal.gifts[at].donation.id }))
}

fn Coordinator.set_deadline(edit self, at: Size, since: MonotonicTime) {
  if @patience is some(limit) and @appeal.gifts[at].is_held_up() {
    @deadlines.add(at, since + limit)
  }
}

fn Coordinator.plan_thanks(edit self, at: Size) {
  proved require at < @appeal.gifts.size and @appeal.gifts[at].is_final
  claim @new_work.size == old @new_work.size + 1
    and @new_work.last() is some(:thank(job))
    and job.at == at
    and job.subject == thanks.write(@appeal, at)

  claim every other: Size {
    @unthanked.refusals.has(other) == (other == at or (old @unthanked.refusals).has(other))
  }

  @plan_sending(at, thanks.write(@appeal, at))
}

fn Coordinator.plan_sending(edit self, at: Size, take thank_you: ThankYou?) {
  @unthanked.add(at)
  @new_work.push(:thank(Job { at, subject: thank_you }))
}

fn Coordinator.word_for_first_try(edit self, at: Size) {
  require at < @appeal.gifts.size and @appeal.gifts[at].payment is :cleared

  if @appeal.gifts[at].is_held_up() { @journal.note(:written_early(at)) }
  @new_words = thanks.write(@appeal, at)
}

fn Coordinator.post_words(edit self) {
  proved require @journal.is_saved()

  if take @new_words.take() is some(thank_you) { callers.give_words(thank_you) }
}

fn Coordinator.start(self, take work: Work) {
  proved require @journal.is_saved()

  callers.add(work)
}

// Schedules another try of a call that went wrong, or of a check that found its payment pending.
fn Coordinator.put_off(edit self, take work: Work, problem: Trouble?) {
  if problem is some(cause) {
    @warnings.log(work, @appeal.gifts[work.at()].donation.id, cause)
  }

  if work is :thank(job) {
    MessageGate.leave()
    @unthanked.note_failed_try(job.at, problem is some(cause) and thanks.is_refusal(cause))
  }

  delay = work.count_try(went_wrong: problem is not none)
  @next_tries.add(work, Clock.monotonic() + delay)
}

fn Coordinator.post_total(self) {
  proved require @journal.is_saved()

  screen.post(studio.total_of(@appeal))
}

fn Coordinator.refuse(edit self, line_number: Int, reason: LogLine) {
  @refused_lines += 1
  @new_refusals.push("matchgift: line {line_number} was refused: {reason}")
}

fn Coordinator.log_refusals(edit self) {
  proved require @journal.is_saved()

  for refusal in @new_refusals { Log.line(refusal) }
  @new_refusals.clear()
}
