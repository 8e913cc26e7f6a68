// One sponsor's money, shared among gifts in the order that they arrived.
//
// A gift's share depends on every gift before it, but a pool doesn't go over them again when a
// payment settles. It keeps two marks in the queue, and each passes a gift at most once each way:
//
//     | met in full | waiting for freed money | out of reach, whatever fails |
//                   ^ covered                 ^ reach
//
// A failed payment moves `covered` to the right, and a cleared one moves `reach` to the left.
import ./donations { Cents }

pub type Payment = pending | cleared | failed
pub type Outcome = Payment where it is not :pending

// What one gift would take from the pool if there were no cap.
pub data Request { cents: Cents, payment: Payment }

pub spec fn unless_failed(request: Request) -> Int {
  match request.payment {
    :pending | :cleared => request.cents
    :failed => 0
  }
}

pub spec fn if_cleared(request: Request) -> Int {
  match request.payment {
    :cleared => request.cents
    :pending | :failed => 0
  }
}

// The rule of the appeal: a gift that hasn't failed gets what it asks for, as far as the earlier
// gifts that haven't failed leave enough.
pub spec fn fair_share(cap: Int, requests: [Request], at: Int) -> Int {
  require 0 <= at < requests.size

  min(unless_failed(requests[at]), max(cap - requests[..at].sum(unless_failed), 0))
}

// A cleared gift's share is final if it would be no larger even if every pending payment failed.
pub spec fn is_final(cap: Int, requests: [Request], at: Int) -> Bool {
  require 0 <= at < requests.size

  best_share = min(requests[at].cents, max(cap - requests[..at].sum(if_cleared), 0))
  requests[at].payment is :cleared and fair_share(cap, requests, at) == best_share
}

// Whether a queue could come to look like `later`, as payments settle and more gifts arrive.
pub spec fn could_become(requests: [Request], later: [Request]) -> Bool {
  requests.size <= later.size and every at, request in requests {
    later[at].cents == request.cents
      and (request.payment is :pending or later[at].payment == request.payment)
  }
}

fn live_cents(request: Request) -> Cents {
  claim result == unless_failed(request)

  if request.payment is :failed { 0 } else { request.cents }
}

fn cleared_cents(request: Request) -> Cents {
  claim result == if_cleared(request)

  if request.payment is :cleared { request.cents } else { 0 }
}

// A number of requests from the front of the queue, and their totals.
data Mark { size: Size = 0, live: Cents = 0, cleared: Cents = 0 }

spec fn Mark.is_true_of(self, requests: [Request]) -> Bool {
  @size <= requests.size
    and @live == requests[..@size].sum(unless_failed)
    and @cleared == requests[..@size].sum(if_cleared)
}

fn Mark.step_forward(edit self, request: Request) {
  @size += 1
  @live += live_cents(request)
  @cleared += cleared_cents(request)
}

fn Mark.step_back(edit self, request: Request) {
  @size -= 1
  @live -= live_cents(request)
  @cleared -= cleared_cents(request)
}

fn Mark.note_settled(edit self, at: Size, cents: Cents, outcome: Outcome) {
  if at >= @size { return }
  if outcome is :cleared { @cleared += cents } else { @live -= cents }
}

pub type Pool {
  pub readonly cap: Cents,
  pub readonly requests: List<Request> = [],
  covered: Mark = Mark {},
  reach: Mark = Mark {},
}
  claim @covered.is_true_of(@requests) and @reach.is_true_of(@requests)

  // `covered` is as far on as the cap allows.
  claim @covered.live <= @cap
  claim @covered.size == @requests.size
    or @covered.live + live_cents(@requests[@covered.size]) > @cap

  // `reach` is the first place where cleared gifts have used up the cap, or else the end.
  claim @reach.size == @requests.size or @reach.cleared >= @cap
  claim @reach.size == 0 or @reach.cleared - cleared_cents(@requests[@reach.size - 1]) < @cap

pub fn Pool.new(cap: Cents) -> Pool {
  claim result.cap == cap and result.requests.is_empty()

  Pool { cap }
}

// Puts a new gift at the back of the queue.
pub fn Pool.add(edit self, cents: Cents) {
  claim @cap == old @cap
  claim @requests == old @requests + [Request { cents, payment: :pending }]

  request = Request { cents, payment: :pending }
  @requests.push(request)
  if @reach.cleared < @cap { @reach.step_forward(request) }
  cover_more(edit @covered, @requests, @cap)
}

// Returns the positions of the gifts whose shares this may have made final.
pub fn Pool.settle(edit self, at: Size, outcome: Outcome) -> List<Size> {
  require at < @requests.size and @requests[at].payment is :pending
  claim @cap == old @cap
  claim @requests == (old @requests).with_item_at(at, Request {
    cents: old @requests[at].cents,
    payment: outcome,
  })

  claim every position in result { position < @requests.size }
  claim every position in 0..@requests.size {
    if is_final(@cap, old @requests, position) {
      is_final(@cap, @requests, position)
    } else {
      result.has(position) or not is_final(@cap, @requests, position)
    }
  }

  proof marks_show_finality(self)
  (covered_before, reach_before) = (@covered.size, @reach.size)
  @requests[at].payment = outcome
  @covered.note_settled(at, @requests[at].cents, outcome)
  @reach.note_settled(at, @requests[at].cents, outcome)
  cover_more(edit @covered, @requests, @cap)
  shorten_reach(edit @reach, @requests, @cap)
  proof marks_show_finality(self)

  [at]
    + positions(covered_before, min(@covered.size + 1, @requests.size))
    + positions(@reach.size, reach_before)
}

fn positions(from: Size, to: Size) -> List<Size> {
  proved require from <= to
  claim every position in result { from <= position < to }
  claim every position in from..to { result.has(position) }

  List.filled_by(to - from, offset => from + offset)
}

// Gives the money that's free to the next requests, for as long as it meets them in full.
fn cover_more(edit covered: Mark, requests: [Request], cap: Cents) {
  proved require covered.is_true_of(requests) and covered.live <= cap
  claim covered.is_true_of(requests) and covered.live <= cap and covered.size >= old covered.size
  claim covered.size == requests.size or covered.live + live_cents(requests[covered.size]) > cap

  while requests.get(covered.size) is some(next) and live_cents(next) <= cap - covered.live {
    covered.step_forward(next)
  }
}

// Leaves out the last requests, for as long as the cleared gifts before them use up the cap.
fn shorten_reach(edit reach: Mark, requests: [Request], cap: Cents) {
  proved require reach.is_true_of(requests)
  claim reach.is_true_of(requests) and reach.size <= old reach.size
  claim reach == old reach or reach.cleared >= cap
  claim reach.size == 0 or reach.cleared - cleared_cents(requests[reach.size - 1]) < cap

  while requests.get(reach.size - 1) is some(last) and reach.cleared - cleared_cents(last) >= cap {
    reach.step_back(last)
  }
}

// Returns the money that's set aside for a gift. It grows if an earlier payment fails.
pub fn Pool.share(self, at: Size) -> Cents {
  require at < @requests.size
  claim result == fair_share(@cap, @requests, at)

  if at < @covered.size { return live_cents(@requests[at]) }
  if at == @covered.size { @cap - @covered.live } else { 0 }
}

// Returns true if a gift has cleared, and no pending payment can change its share.
pub fn Pool.has_final_share(self, at: Size) -> Bool {
  require at < @requests.size
  claim result == is_final(@cap, @requests, at)

  request = @requests[at]
  if request.payment is not :cleared { return false }
  if request.cents == 0 or at < @covered.size or at >= @reach.size { return true }

  // The gift that takes the last of the money gets more if anything before it can still fail.
  at == @covered.size and @covered.live == @covered.cleared
}

// Returns what the sponsor pays even if every pending payment fails. That can be more than the
// final shares come to, since it may not be known yet which gifts the money will go to.
pub fn Pool.certain(self) -> Cents {
  claim result == certain_total(@cap, @requests)

  min(@reach.cleared, @cap)
}

// Returns all the money that's set aside, which is what the sponsor pays if nothing else fails.
pub fn Pool.committed(self) -> Cents {
  claim result == total_of_shares(@cap, @requests)
  claim result <= @cap

  proof shares_add_up(@cap, @requests, @requests.size)
  if @covered.size == @requests.size { @covered.live } else { @cap }
}

pub spec fn total_of_shares(cap: Int, requests: [Request]) -> Int {
  range_list(0, requests.size).sum(at => fair_share(cap, requests, at))
}

pub spec fn certain_total(cap: Int, requests: [Request]) -> Int {
  min(cap, requests.sum(if_cleared))
}

// The shares never come to more than the cap, and none of it is held back while a gift goes short.
pub proof fn shares_add_up(cap: Int, requests: [Request], count: Int) {
  require cap >= 0 and 0 <= count <= requests.size
  claim range_list(0, count).sum(at => fair_share(cap, requests, at))
    == min(cap, requests[..count].sum(unless_failed))

  if count > 0 { shares_add_up(cap, requests, count - 1) }
}

// A share that's final stays just as it is, however the pending payments turn out.
pub proof fn final_share_stands(cap: Int, requests: [Request], later: [Request], at: Int) {
  require 0 <= at < requests.size and is_final(cap, requests, at) and could_become(requests, later)
  claim fair_share(cap, later, at) == fair_share(cap, requests, at)
  claim is_final(cap, later, at)

  totals_close_in(requests, later, at)
}

// Certain money is paid however the pending payments turn out, and its total never goes down.
pub proof fn certain_money_stands(cap: Int, requests: [Request], later: [Request]) {
  require cap >= 0 and could_become(requests, later)
  claim certain_total(cap, requests) <= certain_total(cap, later) <= total_of_shares(cap, later)

  totals_close_in(requests, later, requests.size)
  shares_add_up(cap, later, later.size)
}

proof fn totals_close_in(requests: [Request], later: [Request], count: Int) {
  require 0 <= count <= requests.size and could_become(requests, later)
  claim requests[..count].sum(if_cleared)
    <= later[..count].sum(if_cleared)
    <= later[..count].sum(unless_failed)
    <= requests[..count].sum(unless_failed)

  if count > 0 { totals_close_in(requests, later, count - 1) }
}

proof fn marks_show_finality(pool: Pool) {
  claim every at, request in pool.requests {
    is_final(pool.cap, pool.requests, at)
      == (request.payment is :cleared
        and (request.cents == 0
          or at < pool.covered.size
          or at >= pool.reach.size
          or (at == pool.covered.size and pool.covered.live == pool.covered.cleared)))
  }
}
