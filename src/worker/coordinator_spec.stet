part of coordinator

// The terms that the coordinator's claims use. They say what has to happen, and none of them runs.

// ## What's planned

spec fn checks_for(at: Int, notices: [Notice]) -> Int {
  notices.count(notice => notice is :work(:check(job)) and job.at == at)
}

spec fn thanks_for(at: Int, notices: [Notice]) -> Int {
  notices.count(notice => notice is :work(:thank(job)) and job.at == at)
}

spec fn words_in(notices: [Notice]) -> [Notice] { notices.filter(notice => notice is :words(_)) }

spec fn Coordinator.has_planned_every_final_gift(self) -> Bool {
  every at, gift in @appeal.gifts { not gift.is_final or @standings.of(at) is not :unplanned }
}

// ## As a run starts

// Whether an earlier run had a thank-you to send for a gift, and didn't deal with it.
spec fn is_left_over(history: History, at: Size) -> Bool {
  require at < history.appeal.gifts.size

  gift = history.appeal.gifts[at]
  (gift.is_final or (gift.payment is not :pending and history.early_thanks.has(at)))
    and not history.deliveries.has(at)
}

// A thank-you that was dealt with isn't planned again, even if its gift is still held up.
spec fn first_standing(history: History, at: Size) -> Standing {
  require at < history.appeal.gifts.size

  if is_left_over(history, at) { return :worded(0) }
  has_settled = history.appeal.gifts[at].payment is not :pending
  if has_settled and history.deliveries.has(at) { :dealt_with } else { :unplanned }
}

// ## After an event

// A gift with a new id joins the back of the queue.
spec fn gifts_follow(event: Event, before: Appeal, after: Appeal) -> Bool {
  :donated(_, donation) = event else return true
  before.gifts.any(gift => gift.donation.id == donation.id)
    or after.gifts == before.gifts + [Gift { donation }]
}

// A payment ends just as it was reported to, and nothing else changes one.
spec fn payments_follow(event: Event, before: Appeal, after: Appeal) -> Bool {
  before.gifts.size <= after.gifts.size and every at, gift in before.gifts {
    after.gifts[at].payment
      == if event is :settled(position, outcome) and position == at {
        outcome
      } else {
        gift.payment
      }
  }
}

// A pledge takes effect at once if it can, and nothing else changes any sponsor's terms.
spec fn terms_follow(event: Event, before: Appeal, after: Appeal) -> Bool {
  if event is :pledged(_, pledge) and before.can_accept(pledge) {
    after.has_taken_in(pledge, before)
  } else {
    after.funds.size == before.funds.size
      and every index, fund in before.funds { after.funds[index].terms == fund.terms }
  }
}

// A thank-you is planned when its gift becomes final or is overdue, whichever comes first, and is
// left from then until it has been dealt with.
spec fn standings_follow(event: Event, before: Coordinator, after: Coordinator) -> Bool {
  every at, gift in after.appeal.gifts {
    next = after.standings.of(at)
    match before.standings.of(at) {
      :unplanned if gift.is_final => next == :worded(0)
      :unplanned if event is :overdue(position) and position == at and gift.payment is :cleared =>
        next is :unworded
      :unworded if event is :first_try(position) and position == at => next == :worded(0)
      :worded(_) if event is :thanked(position, _) and position == at => next is :dealt_with
      :worded(_) if event is :put_off(:thank(job), _) and job.at == at => next is :worded(_)
      same => next == same
    }
  }
}

// A gift gets one check, when it arrives.
spec fn checks_each_new_gift_once(before: Coordinator, after: Coordinator) -> Bool {
  every at in 0..after.appeal.gifts.size {
    checks_for(at, after.notices) - checks_for(at, before.notices)
      == if at >= before.appeal.gifts.size { 1 } else { 0 }
  }
}

// It gets one message, when its thank-you is planned.
spec fn sends_each_new_thank_you_once(before: Coordinator, after: Coordinator) -> Bool {
  every at in 0..after.appeal.gifts.size {
    is_new = before.standings.of(at) is :unplanned and after.standings.of(at) is not :unplanned
    thanks_for(at, after.notices) - thanks_for(at, before.notices) == if is_new { 1 } else { 0 }
  }
}
