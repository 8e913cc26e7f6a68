// One sponsor's money, shared among gifts in the order that they arrived.
//
// Each rise in the cap begins a new tranche of the queue. That has the new money, and whatever the
// tranche before it leaves. So money flows forward only, and a payment that settles is passed on
// from one tranche to the next for as long as it makes a difference.
import ./appeals { Gift }
import ./donations { Cents }
import ./tranches { Room, Tranche }

pub type Payment = pending | cleared | failed
pub type Outcome = Payment where it is not :pending

// ## The rule of the appeal

// What one gift would take from the pool if there were no cap, and the cap when it arrived.
pub data Request { cents: Cents, payment: Payment, cap: Cents }

// An `ending` is how all of the pending payments are supposed to end.
pub spec fn Request.wants(self, ending: Outcome) -> Int {
  if @payment is :cleared or (@payment is :pending and ending is :cleared) { @cents } else { 0 }
}

// A gift that hasn't failed gets what it asks for, as far as the cap at its arrival allows, after
// the matches of the earlier gifts.
pub spec fn Request.gets(self, ending: Outcome, earlier_matches: Int) -> Int {
  min(@wants(ending), max(@cap - earlier_matches, 0))
}

// The matches of this many gifts from the front of the queue.
pub spec fn spent(requests: [Request], count: Int, ending: Outcome) -> Int {
  require 0 <= count <= requests.size
  claim result >= 0

  if count == 0 { return 0 }
  earlier = spent(requests, count - 1, ending)
  earlier + requests[count - 1].gets(ending, earlier)
}

pub spec fn share_if(requests: [Request], at: Int, ending: Outcome) -> Int {
  require 0 <= at < requests.size

  requests[at].gets(ending, spent(requests, at, ending))
}

// Money is set aside for a gift as if every pending payment will clear.
pub spec fn fair_share(requests: [Request], at: Int) -> Int {
  require 0 <= at < requests.size

  share_if(requests, at, :cleared)
}

// A cleared gift's share is final if it would be no larger even if every pending payment failed.
pub spec fn is_final(requests: [Request], at: Int) -> Bool {
  require 0 <= at < requests.size

  requests[at].payment is :cleared and fair_share(requests, at) == share_if(requests, at, :failed)
}

pub spec fn total_of_shares(requests: [Request], count: Int) -> Int {
  require 0 <= count <= requests.size

  range_list(0, count).sum(at => fair_share(requests, at))
}

pub spec fn certain_total(requests: [Request]) -> Int { spent(requests, requests.size, :failed) }

// Whether a queue could come to look like `later`, as payments settle and more gifts arrive.
pub spec fn could_become(requests: [Request], later: [Request]) -> Bool {
  requests.size <= later.size and every at, request in requests {
    later[at].cents == request.cents
      and later[at].cap == request.cap
      and (request.payment is :pending or later[at].payment == request.payment)
  }
}

// ## The pool

pub type Pool {
  pub readonly cap: Cents,
  pub readonly requests: ProofOnly<List<Request>> = proof_only([]),
  tranches: List<Tranche>,
}
  claim @tranches.size > 0
  claim @tranches[0].room.least == @tranches[0].cap and @tranches[0].room.most == @tranches[0].cap
  claim every index in 1..@tranches.size { follows(@tranches[index - 1], @tranches[index]) }
  claim @tranches[@tranches.size - 1].cap == @cap
  claim @tranches[@tranches.size - 1].end() == @requests.size
  claim every tranche in @tranches { is_part_of(tranche, @requests) }

  // The gifts from before the sponsor joined are in no tranche, and take up no memory.
  claim every at, request in @requests {
    at >= @tranches[0].first or (request.cents == 0 and request.cap == 0)
  }

spec fn follows(earlier: Tranche, tranche: Tranche) -> Bool {
  added = tranche.cap - earlier.cap
  tranche.first == earlier.first + earlier.asks.size
    and added >= 0
    and tranche.room.least == earlier.least_left(earlier.asks.size) + added
    and tranche.room.most == earlier.most_left(earlier.asks.size) + added
}

spec fn is_part_of(tranche: Tranche, requests: [Request]) -> Bool {
  tranche.first + tranche.asks.size <= requests.size
    and every at in tranche.first..tranche.first + tranche.asks.size {
      ask = tranche.asks[at - tranche.first]
      requests[at] == Request { cents: ask.cents, payment: ask.payment, cap: tranche.cap }
    }
}

// Begins a pool behind the gifts that have already arrived, which get nothing from it.
pub fn Pool.new(cap: Cents, earlier: [Gift] = []) -> Pool {
  claim result.cap == cap
  claim result.requests == earlier.map(gift => Request { cents: 0, payment: gift.payment, cap: 0 })

  Pool {
    cap,
    requests: proof_only(earlier.map(gift => Request { cents: 0, payment: gift.payment, cap: 0 })),
    tranches: [Tranche.new(earlier.size, cap, Room { least: cap, most: cap })],
  }
}

// Puts a new gift at the back of the queue.
pub fn Pool.add(edit self, cents: Cents) {
  claim @cap == old @cap
  claim @requests == old @requests + [Request { cents, payment: :pending, cap: @cap }]
  claim every at in 0..old @requests.size { is_final(@requests, at) == is_final(old @requests, at) }

  @tranches[@tranches.size - 1].add(cents)
  @requests = proof_only(@requests + [Request { cents, payment: :pending, cap: @cap }])
}

// Sets the cap for the gifts that arrive from now on.
pub fn Pool.raise(edit self, cap: Cents) {
  require cap >= @cap
  claim @cap == cap and @requests == old @requests

  if cap == @cap { return }
  last = @tranches[@tranches.size - 1]
  @tranches.push(Tranche.new(last.end(), cap, room_after(last, cap)))
  @cap = cap
}

fn room_after(earlier: Tranche, cap: Cents) -> Room {
  (left, added) = (earlier.left(), cap - earlier.cap)
  Room { least: left.least + added, most: left.most + added }
}

// Returns none for a gift from before the sponsor joined.
fn Pool.tranche_of(self, at: Size) -> Size? {
  proved require at < @requests.size
  claim if result is some(index) {
    index < @tranches.size and @tranches[index].first <= at < @tranches[index].end()
  } else {
    at < @tranches[0].first
  }

  Size.of(@tranches.partition_point(tranche => tranche.first <= at) - 1)
}

// Returns the positions of the other gifts whose shares this may have made final.
pub fn Pool.settle(edit self, at: Size, outcome: Outcome) -> List<Size> {
  proved require at < @requests.size and @requests[at].payment is :pending
  claim @cap == old @cap
  claim @requests
    == (old @requests).with_item_at(at, Request { ..(old @requests)[at], payment: outcome })

  claim every position in result { position < @requests.size }
  claim every position: Size {
    is_listed_if_new(old @requests, @requests, result, at, position)
  }

  found = @tranche_of(at)

  // The gift is in no other tranche.
  prove every other, tranche in @tranches {
    found == other or not (tranche.first <= at < tranche.first + tranche.asks.size)
  } by {
    if found is some(index) and other != index {
      tranches_are_in_order(self, min(index, other), max(index, other))
    }
  }

  @requests = proof_only(@requests.with_item_at(at, Request { ..@requests[at], payment: outcome }))
  index = found else return []
  var affected = @tranches[index].settle(at, outcome)
  for next in index + 1..@tranches.size {
    invariant every other in next..@tranches.size { @tranches[other] == (old @tranches)[other] }
    invariant every other, tranche in @tranches {
      is_part_of(tranche, @requests) and has_moved_on(tranche, (old @tranches)[other], affected, at)
    }

    invariant every other in 1..next { follows(@tranches[other - 1], @tranches[other]) }
    invariant @tranches[0].room == (old @tranches)[0].room
    invariant @tranches[next - 1].left().is_within((old @tranches)[next - 1].left())

    room = room_after(@tranches[next - 1], @tranches[next].cap)
    if room == @tranches[next].room { break }
    affected.append(@tranches[next].narrow(room))
  }

  prove every position: Size {
    is_listed_if_new(old @requests, @requests, affected, at, position)
  } by {
    if position < @requests.size { finality_moves_on(old self, self, affected, at, position) }
  }

  affected
}

// Whether a share that was final still is, and one that has become so is listed or has just
// settled.
pub spec fn is_listed_if_new(
  before: [Request],
  requests: [Request],
  listed: [Size],
  settled: Int,
  at: Size,
) -> Bool {
  if at >= before.size or at >= requests.size { return true }
  if is_final(before, at) {
    is_final(requests, at)
  } else {
    at == settled or listed.has(at) or not is_final(requests, at)
  }
}

spec fn has_moved_on(tranche: Tranche, before: Tranche, affected: [Size], settled: Int) -> Bool {
  tranche.first == before.first
    and tranche.cap == before.cap
    and tranche.asks.size == before.asks.size
    and tranche.lists_new_finals(before, affected, but: settled)
}

// Returns the money that's set aside for a gift. It grows if an earlier payment fails.
pub fn Pool.share(self, at: Size) -> Cents {
  proved require at < @requests.size
  claim result == fair_share(@requests, at)

  proof tranches_follow_rule(self, at)
  index = @tranche_of(at) else return 0
  @tranches[index].share(at)
}

// Returns true if no pending payment can change a cleared gift's share.
pub fn Pool.has_final_share(self, at: Size) -> Bool {
  proved require at < @requests.size
  claim if @requests[at].payment is :cleared { result == is_final(@requests, at) }

  proof tranches_follow_rule(self, at)
  index = @tranche_of(at) else return true
  @tranches[index].has_final_share(at)
}

// Returns what the sponsor pays even if every pending payment fails. That can be more than the
// final shares come to, since it may not be known yet which gifts the money will go to.
pub fn Pool.certain(self) -> Cents {
  claim result == certain_total(@requests)

  proof leaves_what_is_unspent(self, @tranches.size - 1, @requests.size)
  @cap - @tranches[@tranches.size - 1].left().most
}

// Returns all the money that's set aside, which is what the sponsor pays if nothing else fails.
pub fn Pool.committed(self) -> Cents {
  claim result == total_of_shares(@requests, @requests.size)
  claim @certain() <= result <= @cap

  proof shares_add_up(@requests, @requests.size)
  proof leaves_what_is_unspent(self, @tranches.size - 1, @requests.size)
  @cap - @tranches[@tranches.size - 1].left().least
}

// ## Why the tranches follow the rule

// At each place in a tranche, it has left just what the rule leaves of its cap.
proof fn leaves_what_is_unspent(pool: Pool, index: Int, count: Int) {
  require 0 <= index < pool.tranches.size

  spec tranche = pool.tranches[index]

  require tranche.first <= count <= tranche.first + tranche.asks.size
  decreases index + count

  claim tranche.least_left(count - tranche.first)
    == tranche.cap - spent(pool.requests, count, :cleared)
  claim tranche.most_left(count - tranche.first)
    == tranche.cap - spent(pool.requests, count, :failed)

  if count > tranche.first {
    leaves_what_is_unspent(pool, index, count - 1)
  } else if index > 0 {
    leaves_what_is_unspent(pool, index - 1, count)
  } else {
    nothing_is_spent_before_joining(pool, count)
  }
}

proof fn nothing_is_spent_before_joining(pool: Pool, count: Int) {
  require 0 <= count <= pool.tranches[0].first
  claim spent(pool.requests, count, :cleared) == 0 and spent(pool.requests, count, :failed) == 0

  if count > 0 { nothing_is_spent_before_joining(pool, count - 1) }
}

proof fn tranches_follow_rule(pool: Pool, at: Size) {
  require at < pool.requests.size
  claim every index, tranche in pool.tranches {
    if tranche.first <= at < tranche.first + tranche.asks.size {
      is_final(pool.requests, at) == tranche.is_final(at)
        and fair_share(pool.requests, at)
          == min(pool.requests[at].wants(:cleared), tranche.least_left(at - tranche.first))
    }
  } by {
    leaves_what_is_unspent(pool, index, at)
  }
}

proof fn finality_moves_on(before: Pool, pool: Pool, affected: [Size], settled: Int, at: Size) {
  require pool.tranches.size == before.tranches.size and at < before.requests.size
  require every index, tranche in pool.tranches {
    has_moved_on(tranche, before.tranches[index], affected, settled)
  }

  require at < pool.requests.size and could_become(before.requests, pool.requests)
  require at >= pool.tranches[0].first or at == settled or pool.requests[at] == before.requests[at]
  claim is_listed_if_new(before.requests, pool.requests, affected, settled, at)

  tranches_follow_rule(before, at)
  tranches_follow_rule(pool, at)
  if pool.tranche_of(at) is some(index) {
    prove has_moved_on(pool.tranches[index], before.tranches[index], affected, settled)
  }
}

proof fn tranches_are_in_order(pool: Pool, earlier: Int, later: Int) {
  require 0 <= earlier < later < pool.tranches.size
  claim pool.tranches[earlier].first + pool.tranches[earlier].asks.size
    <= pool.tranches[later].first

  if earlier < later - 1 { tranches_are_in_order(pool, earlier, later - 1) }
}

// ## What follows from the rule

pub proof fn shares_add_up(requests: [Request], count: Int) {
  require 0 <= count <= requests.size
  claim total_of_shares(requests, count) == spent(requests, count, :cleared)

  if count > 0 { shares_add_up(requests, count - 1) }
}

// The shares up to any gift never come to more than the cap at its arrival, and none of that cap is
// held back if the gift goes short.
pub proof fn shares_keep_to_caps(pool: Pool, at: Size) {
  require at < pool.requests.size

  spec request = pool.requests[at]
  claim total_of_shares(pool.requests, at + 1) <= request.cap <= pool.cap
  claim if request.payment is not :failed and fair_share(pool.requests, at) < request.cents {
    total_of_shares(pool.requests, at + 1) == request.cap
  }

  shares_add_up(pool.requests, at + 1)
  if pool.tranche_of(at) is some(index) { leaves_what_is_unspent(pool, index, at) }
}

// A share that's final stays just as it is, however the pending payments turn out.
pub proof fn final_share_stands(requests: [Request], later: [Request], at: Int) {
  require 0 <= at < requests.size and is_final(requests, at) and could_become(requests, later)
  claim fair_share(later, at) == fair_share(requests, at)
  claim is_final(later, at)

  totals_close_in(requests, later, at)
}

// Certain money is paid however the pending payments turn out, and its total never goes down.
pub proof fn certain_money_stands(requests: [Request], later: [Request]) {
  require could_become(requests, later)
  claim certain_total(requests) <= certain_total(later) <= total_of_shares(later, later.size)

  // Settling takes nothing from what's certain, and neither do the gifts that arrive later.
  totals_close_in(requests, later, requests.size)
  spending_only_grows(later, requests.size, later.size)
  totals_close_in(later, later, later.size)
  shares_add_up(later, later.size)
}

proof fn totals_close_in(requests: [Request], later: [Request], count: Int) {
  require 0 <= count <= requests.size and could_become(requests, later)
  claim spent(requests, count, :failed)
    <= spent(later, count, :failed)
    <= spent(later, count, :cleared)
    <= spent(requests, count, :cleared)

  if count > 0 { totals_close_in(requests, later, count - 1) }
}

proof fn spending_only_grows(requests: [Request], count: Int, more: Int) {
  require 0 <= count <= more <= requests.size
  claim spent(requests, count, :failed) <= spent(requests, more, :failed)

  if count < more { spending_only_grows(requests, count, more - 1) }
}
