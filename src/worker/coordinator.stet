// The task that owns the appeal and its journal, and decides what the other tasks do.
import ../appeals { Appeal, Gift }
import ../journal { History, Journal }
import ../standings { Standing, Standings }
import ../studio
import ../thanks { ThankYou }
import ../timetable { Timetable }
import ../trouble { Trouble }
import ./callers { MessageGate }
import ./inbox { Event }
import ./jobs { Job, Message, Work }
import ./screen
import ./warnings { Warnings }

// How long a cleared gift's thank-you may wait for its matches to become final.
pub type Patience = Duration where 1s <= it <= 24h

pub data Ending { refused_lines: Int, thanks_left: Size }

pub type Coordinator {
  appeal: Appeal,
  journal: Journal,
  patience: Patience?,
  standings: Standings = Standings.new(),
  new_work: List<Work> = [],         // This waits here until the entries that led to it are saved.
  new_refusals: List<LogLine> = [],  // So do these, since a refused pledge has to stay refused.
  new_words: ThankYou? = none,       // And so do these, since every try has to say the same.
  next_tries: Timetable<Work> = Timetable.new(),
  deadlines: Timetable<Size> = Timetable.new(),
  warnings: Warnings = Warnings.new(),
  has_feed_ended: Bool = false,
  refused_lines: Int = 0,
}
  // The worker's appeal only moves on, so a thank-you stays true however late it's sent.
  claim every method { (old @appeal).could_become(@appeal) }

spec fn checks_for(at: Int, planned: [Work]) -> Int {
  planned.count(work => work is :check(job) and job.at == at)
}

spec fn thanks_for(at: Int, planned: [Work]) -> Int {
  planned.count(work => work is :thank(job) and job.at == at)
}

// Whether an earlier run had a thank-you to send for a gift, and didn't deal with it.
spec fn is_left_over(history: History, at: Size) -> Bool {
  require at < history.appeal.gifts.size

  gift = history.appeal.gifts[at]
  (gift.is_final or (gift.payment is not :pending and history.early_thanks.has(at)))
    and not history.deliveries.has(at)
}

// Where a thank-you stands as a run starts. One that was dealt with isn't planned again, even if
// its gift is still held up.
spec fn first_standing(history: History, at: Size) -> Standing {
  require at < history.appeal.gifts.size

  if is_left_over(history, at) { return :worded(0) }
  has_settled = history.appeal.gifts[at].payment is not :pending
  if has_settled and history.deliveries.has(at) { :dealt_with } else { :unplanned }
}

spec fn Coordinator.has_planned_every_final_gift(self) -> Bool {
  every at, gift in @appeal.gifts { not gift.is_final or @standings.of(at) is not :unplanned }
}

// Takes up whatever an earlier run left unfinished.
pub fn Coordinator.resume(
  take record: Journal,
  take history: History,
  patience: Patience?,
  started_at: MonotonicTime,
) -> Coordinator {
  claim identical(result.appeal, old history.appeal)
  claim every at, gift in result.appeal.gifts {
    checks_for(at, result.new_work) == if gift.payment is :pending { 1 } else { 0 }
  }

  claim every at in 0..result.appeal.gifts.size {
    thanks_for(at, result.new_work) == if is_left_over(old history, at) { 1 } else { 0 }
  }

  claim every at in 0..result.appeal.gifts.size {
    result.standings.of(at) == first_standing(old history, at)
  }

  claim result.has_planned_every_final_gift()

  History { appeal, deliveries, early_thanks: unsent, .. } = take history
  var early_thanks = unsent
  var coordinator = Coordinator { appeal, journal: record, patience }
  for at in 0..coordinator.appeal.gifts.size {
    invariant every other, gift in coordinator.appeal.gifts {
      checks_for(other, coordinator.new_work)
        == if other < at and gift.payment is :pending { 1 } else { 0 }
    }

    invariant every other in 0..coordinator.appeal.gifts.size {
      thanks_for(other, coordinator.new_work)
        == if other < at and is_left_over(old history, other) { 1 } else { 0 }
    }

    invariant every other in 0..coordinator.appeal.gifts.size {
      coordinator.standings.of(other)
        == if other < at { first_standing(old history, other) } else { :unplanned }
    }

    invariant every other in at..coordinator.appeal.gifts.size {
      early_thanks.has(other) == (old history.early_thanks).has(other)
    }

    if coordinator.appeal.gifts[at].payment is :pending {
      coordinator.plan_check(at)
    } else if deliveries.has(at) {
      coordinator.standings.begin(at, :dealt_with)
    } else if take early_thanks.swap_remove(at) is some(thank_you) {
      // The service may already have this one, so it isn't written anew.
      coordinator.plan_sending(at, :worded(thank_you))
    } else if coordinator.appeal.gifts[at].is_final {
      coordinator.plan_thanks(at)
    } else {
      coordinator.set_deadline(at, started_at)
    }
  }

  coordinator
}

pub fn Coordinator.run(edit self) {
  proved require @has_planned_every_final_gift()

  // It ends only when all that's left is thank-yous that were refused three times running.
  claim if succeeds {
    @has_feed_ended
      and @journal.is_saved()
      and (every gift in @appeal.gifts { gift.payment is :failed or gift.is_final })
      and @has_planned_every_final_gift()
      and @standings.are_all_stuck()
  }

  loop {
    // This comes first, so that nobody is told anything that a crash could undo.
    @journal.save()

    @log_refusals()
    @post_words()
    for work in take replace(edit @new_work, []) { @start(work) }
    @post_total()
    may_end = @has_feed_ended and @appeal.pending.gifts == 0 and @standings.has_only_stuck()
    MessageGate.set_shut(may_end)
    if may_end and MessageGate.is_empty() { break }

    while @next_tries.take_due(Clock.monotonic()) is some(work) { @start(work) }
    now = Clock.monotonic()
    var events =
      inbox.next_events(min(@next_tries.time_until_due(now), @deadlines.time_until_due(now)))
    while @deadlines.take_due(Clock.monotonic()) is some(at) { events.push(:overdue(at)) }
    for event in take events {
      spec before = @appeal
      @handle(event)
      proof appeals.changes_chain(old @appeal, before, @appeal)
    }
  }

  proof appeals.settled_gifts_are_final(@appeal)
  screen.close()
}

pub fn Coordinator.ending(self) -> Ending {
  Ending { refused_lines: @refused_lines, thanks_left: @standings.count_left() }
}

// Whether a thank-you has moved on just as an event calls for. `gift` is as the event left it.
spec fn is_next_standing(
  before: Standing,
  after: Standing,
  event: Event,
  at: Size,
  gift: Gift,
) -> Bool {
  match before {
    :unplanned if gift.is_final => after == :worded(0)
    :unplanned if event is :overdue(position) and position == at and gift.payment is :cleared =>
      after is :unworded
    :unworded if event is :first_try(position) and position == at => after == :worded(0)
    :worded(_) if event is :thanked(position, _) and position == at => after is :dealt_with
    :worded(_) if event is :put_off(:thank(job), _) and job.at == at => after is :worded(_)
    else => after == before
  }
}

fn Coordinator.handle(edit self, take event: Event) {
  proved require @has_planned_every_final_gift()
  claim @has_planned_every_final_gift()

  // Whatever changes the appeal has to be saved before any more is announced.
  claim identical(@appeal, old @appeal) or not @journal.is_saved()

  // An early thank-you gets its words at its first try. They have to be saved too, unless the gift
  // is final by then, and so would get the same words in any later run.
  claim if old event is :first_try(at) {
    at < @appeal.gifts.size
      and @appeal.gifts[at].payment is :cleared
      and @new_words == thanks.write(@appeal, at)
      and (@appeal.gifts[at].is_final or not @journal.is_saved())
  } else {
    @new_words == old @new_words
  }

  // Planning or wording one changes no match and no total.
  claim if old event is :overdue(_) | :first_try(_) { identical(@appeal, old @appeal) }

  // A gift with a new id joins the queue, and a payment ends just as it was reported to.
  claim if old event is :donated(_, donation)
      and not (old @appeal.gifts).any(gift => gift.donation.id == donation.id) {
    @appeal.gifts == old @appeal.gifts + [Gift { donation }]
  }

  claim every at, gift in old @appeal.gifts {
    @appeal.gifts[at].payment
      == if old event is :settled(position, outcome) and position == at {
        outcome
      } else {
        gift.payment
      }
  }

  // A pledge takes effect at once if it can, and nothing else changes any sponsor's terms.
  claim if old event is :pledged(_, pledge) and (old @appeal).can_accept(pledge) {
    @appeal.has_taken_in(pledge, old @appeal)
  } else {
    @appeal.funds.size == old @appeal.funds.size
      and every index, fund in old @appeal.funds { @appeal.funds[index].terms == fund.terms }
  }

  // A gift gets one check when it arrives, and one thank-you when it becomes final or is thanked
  // early, whichever comes first.
  claim every at in 0..@appeal.gifts.size {
    checks_for(at, @new_work) - checks_for(at, old @new_work)
      == if at >= old @appeal.gifts.size { 1 } else { 0 }
  }

  claim every at in 0..@appeal.gifts.size {
    is_new = (old @standings).of(at) is :unplanned and @standings.of(at) is not :unplanned
    thanks_for(at, @new_work) - thanks_for(at, old @new_work) == if is_new { 1 } else { 0 }
  }

  claim every at, gift in @appeal.gifts {
    is_next_standing((old @standings).of(at), @standings.of(at), old event, at, gift)
  }

  match take event {
    :donated(line_number, donation) => match @appeal.add(donation) {
      :added(at) => {
        @journal.note(:arrived(donation))
        @plan_check(at)
      }
      :repeated => {}
      :conflicting => @refuse(line_number, "a different gift has the id {donation.id}")
    }
    :pledged(line_number, pledge) => match @appeal.pledge(pledge) {
      :accepted => @journal.note(:accepted(pledge))
      :repeated => {}
      :refused(reason) => {
        @journal.note(:refused(pledge))
        @refuse(line_number, "{reason}")
      }
      :refused_again(reason) => @refuse(line_number, "{reason}")
    }
    :unreadable(line_number, reason) => @refuse(line_number, reason)
    :feed_ended => @has_feed_ended = true
    :settled(at, outcome) => {
      @journal.note(:settled(at, outcome))
      finals = @appeal.settle(at, outcome)
      for final in finals {
        if @standings.of(final) is :unplanned { @plan_thanks(final) }
      }

      @set_deadline(at, Clock.monotonic())
    }
    :overdue(at) => if @appeal.gifts[at].is_held_up() and @standings.of(at) is :unplanned {
      @plan_sending(at, :unworded)
    }
    :first_try(at) => @word_for_first_try(at)
    :thanked(at, delivery) => {
      @journal.note(:thanked(at, delivery))
      MessageGate.leave()
      @standings.note_delivery(at)
      if delivery is :undeliverable {
        Log.line("matchgift: the thank-you for {@appeal.gifts[at].donation.id} can't be delivered")
      }
    }
    :put_off(work, problem) => @put_off(work, problem)
  }
}

fn Coordinator.plan_check(edit self, at: Size) {
  claim @new_work.last() is some(:check(job))
    and job.at == at
    and job.subject == @appeal.gifts[at].donation.id

  @new_work.push(:check(Job { at, subject: @appeal.gifts[at].donation.id }))
}

fn Coordinator.set_deadline(edit self, at: Size, since: MonotonicTime) {
  if @patience is some(limit) and @appeal.gifts[at].is_held_up() {
    @deadlines.add(at, since + limit)
  }
}

fn Coordinator.plan_thanks(edit self, at: Size) {
  proved require at < @appeal.gifts.size and @appeal.gifts[at].is_final
  claim @new_work.size == old @new_work.size + 1
    and @new_work.last() is some(:thank(job))
    and job.at == at
    and job.subject == :worded(thanks.write(@appeal, at))

  claim @standings.has_moved(old @standings, at, :worded(0))

  @plan_sending(at, :worded(thanks.write(@appeal, at)))
}

fn Coordinator.plan_sending(edit self, at: Size, take message: Message) {
  @standings.begin(at, if message is :unworded { :unworded } else { :worded(0) })
  @new_work.push(:thank(Job { at, subject: message }))
}

fn Coordinator.word_for_first_try(edit self, at: Size) {
  require at < @appeal.gifts.size and @appeal.gifts[at].payment is :cleared

  if @appeal.gifts[at].is_held_up() { @journal.note(:written_early(at)) }
  @standings.note_words(at)
  @new_words = thanks.write(@appeal, at)
}

fn Coordinator.post_words(edit self) {
  proved require @journal.is_saved()

  if take @new_words.take() is some(thank_you) { callers.give_words(thank_you) }
}

fn Coordinator.start(self, take work: Work) {
  proved require @journal.is_saved()

  callers.add(work)
}

// Schedules another try of a call that went wrong, or of a check that found its payment pending.
fn Coordinator.put_off(edit self, take work: Work, problem: Trouble?) {
  if problem is some(cause) {
    @warnings.log(work, @appeal.gifts[work.at()].donation.id, cause)
  }

  if work is :thank(job) {
    MessageGate.leave()
    @standings.note_failed_try(job.at, problem is some(cause) and thanks.is_refusal(cause))
  }

  delay = work.count_try(went_wrong: problem is not none)
  @next_tries.add(work, Clock.monotonic() + delay)
}

fn Coordinator.post_total(self) {
  proved require @journal.is_saved()

  screen.post(studio.total_of(@appeal))
}

fn Coordinator.refuse(edit self, line_number: Int, reason: LogLine) {
  @refused_lines += 1
  @new_refusals.push("matchgift: line {line_number} was refused: {reason}")
}

fn Coordinator.log_refusals(edit self) {
  proved require @journal.is_saved()

  for refusal in @new_refusals { Log.line(refusal) }
  @new_refusals.clear()
}
