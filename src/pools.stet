// One sponsor's money, shared among gifts in the order that they arrived.
//
// A gift's share depends on every gift before it, but a pool doesn't go over them again when a
// payment settles. It keeps a mark where the money runs out, which a failure moves forward.
import ./donations { Cents }

pub type Payment = pending | cleared | failed
pub type Outcome = Payment where it is not :pending

// What one gift would take from the pool if there were no cap.
pub data Request { cents: Cents, payment: Payment }

pub fn live_cents(request: Request) -> Cents {
  if request.payment is :failed { 0 } else { request.cents }
}

// The rule of the appeal: a gift that hasn't failed gets what it asks for, as far as the earlier
// gifts that haven't failed leave enough.
pub spec fn fair_share(cap: Int, requests: [Request], at: Int) -> Int {
  require 0 <= at < requests.size

  asked = if requests[at].payment is :failed { 0 } else { requests[at].cents }
  taken = requests[..at].sum(live_cents)
  min(asked, max(cap - taken, 0))
}

// A number of requests from the start of the list, and a total over them.
data Mark { size: Size = 0, cents: Cents = 0 }

pub type Pool {
  pub readonly cap: Cents,
  pub readonly requests: List<Request> = [],
  covered: Mark = Mark {},  // These requests are met in full, and the next one isn't.
}
  claim @covered.size <= @requests.size
  claim @covered.cents == @requests[..@covered.size].sum(live_cents) <= @cap
  claim @covered.size == @requests.size
    or @covered.cents + live_cents(@requests[@covered.size]) > @cap

pub fn Pool.new(cap: Cents) -> Pool {
  claim result.cap == cap and result.requests.is_empty()

  Pool { cap }
}

// Puts a new gift at the back of the queue.
pub fn Pool.add(edit self, cents: Cents) {
  claim @cap == old @cap
  claim @requests == old @requests + [Request { cents, payment: :pending }]

  @requests.push(Request { cents, payment: :pending })
  cover_more(edit @covered, @requests, @cap)
}

pub fn Pool.settle(edit self, at: Size, outcome: Outcome) {
  require at < @requests.size and @requests[at].payment is :pending
  claim @cap == old @cap
  claim @requests == (old @requests).with_item_at(at, Request {
    cents: old @requests[at].cents,
    payment: outcome,
  })

  @requests[at].payment = outcome
  if outcome is :failed and at < @covered.size { @covered.cents -= @requests[at].cents }
  cover_more(edit @covered, @requests, @cap)
}

// Gives the money that's free to the next requests, for as long as it meets them in full.
fn cover_more(edit covered: Mark, requests: [Request], cap: Cents) {
  proved require covered.size <= requests.size
  proved require covered.cents == requests[..covered.size].sum(live_cents) <= cap
  claim old covered.size <= covered.size <= requests.size
  claim covered.cents == requests[..covered.size].sum(live_cents) <= cap
  claim covered.size == requests.size or covered.cents + live_cents(requests[covered.size]) > cap

  while requests.get(covered.size) is some(next) and live_cents(next) <= cap - covered.cents {
    covered = Mark { size: covered.size + 1, cents: covered.cents + live_cents(next) }
  }
}

// Returns the money that's set aside for a gift. It grows if an earlier payment fails.
pub fn Pool.share(self, at: Size) -> Cents {
  require at < @requests.size
  claim result == fair_share(@cap, @requests, at)

  if at < @covered.size { return live_cents(@requests[at]) }
  if at == @covered.size { @cap - @covered.cents } else { 0 }
}

// Returns all the money that's set aside, which is what the sponsor pays if nothing else fails.
pub fn Pool.committed(self) -> Cents {
  claim result == total_of_shares(@cap, @requests)
  claim result <= @cap

  proof shares_add_up(@cap, @requests, @requests.size)
  if @covered.size == @requests.size { @covered.cents } else { @cap }
}

pub spec fn total_of_shares(cap: Int, requests: [Request]) -> Int {
  range_list(0, requests.size).sum(at => fair_share(cap, requests, at))
}

// The shares never come to more than the cap, and none of it is held back while a gift goes short.
pub proof fn shares_add_up(cap: Int, requests: [Request], count: Int) {
  require cap >= 0 and 0 <= count <= requests.size
  claim range_list(0, count).sum(at => fair_share(cap, requests, at))
    == min(cap, requests[..count].sum(live_cents))

  if count > 0 { shares_add_up(cap, requests, count - 1) }
}
