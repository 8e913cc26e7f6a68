// The state of an appeal: its gifts in arrival order, and what each sponsor matches. It uses no
// ports, so the same donations, pledges and outcomes always give the same appeal.
import ./donations { Cents, Donation }
import ./keys { Keying }
import ./pledges { Pledge, Refusal }
import ./pools { Outcome, Payment, Pool, Request }
import ./regions { Comparison }
import ./sponsors { Sponsor, Terms, region_key_of }

pub data Gift {
  donation: Donation,
  payment: Payment = :pending,
  is_final: Bool = false,  // It has cleared, and no pending payment can change any of its matches.
  final_shares: Size = 0,  // Its shares of this many funds, from the first, are known to be final.
}

// Whether it has cleared, but a pending payment could still change one of its matches.
pub fn Gift.is_held_up(self) -> Bool { @payment is :cleared and not @is_final }

pub data Fund {
  terms: Terms,  // These are the terms as they now stand.
  pool: Pool,

  // The terms when each gift arrived, which are none if the sponsor hadn't joined yet.
  terms_on_arrival: ProofOnly<List<Terms?>>,
}

// Begins a sponsor's fund, behind the gifts that have already arrived.
fn Fund.new(sponsor: Sponsor, comparison: Comparison, earlier: [Gift]) -> Fund {
  claim result.terms.sponsor == sponsor and result.terms.comparison == comparison
  claim result.queues(earlier) and every terms in result.terms_on_arrival { terms is none }

  Fund {
    terms: Terms.new(sponsor, comparison),
    pool: Pool.new(sponsor.cap_cents, earlier),
    terms_on_arrival: proof_only(earlier.map(_ => none)),
  }
}

// Whether a fund has its sponsor's cap, and queues each gift by the terms at its arrival.
pub spec fn Fund.queues(self, gifts: [Gift]) -> Bool {
  @pool.cap == @terms.sponsor.cap_cents
    and @pool.requests.size == gifts.size
    and @terms_on_arrival.size == gifts.size
    and every at, gift in gifts {
      is_request_for(@pool.requests[at], gift.donation, @terms_on_arrival[at])
        and @pool.requests[at].payment == gift.payment
    }
}

pub spec fn is_request_for(request: Request, donation: Donation, on_arrival: Terms?) -> Bool {
  terms = on_arrival else return request.cents == 0 and request.cap == 0
  terms.promises(request.cents, donation) and request.cap == terms.sponsor.cap_cents
}

// Puts a gift at the back of the queue, under the terms as they now stand.
fn Fund.add(edit self, donation: Donation, region_key: Text?) {
  proved require sponsors.is_region_key(region_key, donation, @terms.comparison)
  claim @terms == old @terms and @pool.cap == old @pool.cap
  claim @terms_on_arrival == old @terms_on_arrival + [some(@terms)]
  claim @pool.requests.size == old @pool.requests.size + 1
  claim every at, request in old @pool.requests {
    @pool.requests[at] == request
      and pools.is_final(@pool.requests, at) == pools.is_final(old @pool.requests, at)
  }

  claim @pool.requests.last() is some(request)
    and @terms.promises(request.cents, donation)
    and request.payment is :pending
    and request.cap == @pool.cap

  @pool.add(@terms.promise(donation, region_key))
  @terms_on_arrival = proof_only(@terms_on_arrival + [some(@terms)])
}

pub spec fn Fund.share_of(self, at: Int) -> Int {
  require 0 <= at < @pool.requests.size

  pools.fair_share(@pool.requests, at)
}

pub spec fn is_final(funds: [Fund], gifts: [Gift], at: Int) -> Bool {
  require 0 <= at < gifts.size, every fund in funds { at < fund.pool.requests.size }

  gifts[at].payment is :cleared and every fund in funds { pools.is_final(fund.pool.requests, at) }
}

spec fn has_final_shares(funds: [Fund], count: Int, at: Int) -> Bool {
  require 0 <= at, every fund in funds { at < fund.pool.requests.size }

  count <= funds.size and every index in 0..count { pools.is_final(funds[index].pool.requests, at) }
}

// A number of gifts, and what their donors gave.
pub data Tally { gifts: Size = 0, cents: Cents = 0 }

fn Tally.add(edit self, cents: Cents) { self = Tally { gifts: @gifts + 1, cents: @cents + cents } }

fn Tally.remove(edit self, cents: Cents) {
  self = Tally { gifts: @gifts - 1, cents: @cents - cents }
}

pub spec fn given(gifts: [Gift], payment: Payment) -> Int {
  gifts.sum(gift => if gift.payment == payment { gift.donation.cents } else { 0 })
}

pub spec fn Tally.counts(self, all_gifts: [Gift], payment: Payment) -> Bool {
  @gifts == all_gifts.count(gift => gift.payment == payment) and @cents == given(all_gifts, payment)
}

// A pledge that was accepted, when it took effect, and its sponsor's cap just after it.
pub data Accepted { pledge: Pledge, gifts_before: Size, cap_cents: Cents }

pub type Appeal {
  pub readonly comparison: Comparison,
  pub readonly keying: Keying,
  pub readonly funds: List<Fund>,
  pub readonly gifts: List<Gift> = [],
  pub readonly cleared: Tally = Tally {},
  pub readonly pending: Tally = Tally {},
  pub readonly accepted: Map<Text, Accepted> = Map(),  // These are by their ids, in order.
  pub readonly refused: Map<Pledge, Refusal> = Map(),
  positions: Map<Text, Size> = Map(),
}
  claim every fund in @funds { fund.terms.comparison == @comparison }
  claim every fund in @funds { fund.queues(@gifts) }
  claim every at, gift in @gifts { gift.is_final == is_final(@funds, @gifts, at) }
  claim every at, gift in @gifts { has_final_shares(@funds, gift.final_shares, at) }
  claim @cleared.counts(@gifts, :cleared) and @pending.counts(@gifts, :pending)

  // No two gifts have the same id.
  claim every at, gift in @gifts { @positions.get(gift.donation.id) == at }
  claim every id, at in @positions { at < @gifts.size and @gifts[at].donation.id == id }

  // This goes for any method that's added later too, so the lemmas below cover it.
  claim every method { (old self).could_become(self) }

  // No pledge is ever forgotten or decided anew.
  claim every method {
    (every id, entry in old @accepted { @accepted.get(id) == entry })
      and every pledge, _ in old @refused { @refused.has(pledge) }
  }

// Whether an appeal could come to look like `later`, as payments settle, and more gifts and pledges
// arrive. Nothing changes the terms that a gift arrived under.
pub spec fn Appeal.could_become(self, later: Appeal) -> Bool {
  later.keying == @keying
    and @funds.size <= later.funds.size
    and @gifts.size <= later.gifts.size
    and (every index, fund in @funds {
      later.funds[index].terms.sponsor.name == fund.terms.sponsor.name
    })
    and (every index, fund in later.funds {
      every at in 0..@gifts.size { fund.terms_on_arrival[at] == @terms_for(index, at) }
    })
    and every at, gift in @gifts {
      later.gifts[at].donation == gift.donation
        and (gift.payment is :pending or later.gifts[at].payment == gift.payment)
    }
}

// The terms of the sponsor at this index when a gift arrived, even if they have yet to join.
pub spec fn Appeal.terms_for(self, index: Int, at: Int) -> Terms? {
  require 0 <= index and 0 <= at < @gifts.size

  if index < @funds.size { @funds[index].terms_on_arrival[at] } else { none }
}

// What that sponsor sets aside for the gift.
pub spec fn Appeal.match_for(self, index: Int, at: Int) -> Int {
  require 0 <= index and 0 <= at < @gifts.size

  if index < @funds.size { @funds[index].share_of(at) } else { 0 }
}

pub fn Appeal.new(backers: [Sponsor], comparison: Comparison, keying: Keying) -> Appeal {
  claim result.gifts.is_empty() and result.funds.map(fund => fund.terms.sponsor) == backers
  claim result.comparison == comparison and result.keying == keying

  Appeal { comparison, keying, funds: backers.map(sponsor => Fund.new(sponsor, comparison, [])) }
}

pub type Arrival =
  | added(at: Size)
  | repeated     // The same donation has arrived before.
  | conflicting  // Another donation has its id.

// Puts a new donation at the back of every sponsor's queue.
pub fn Appeal.add(edit self, donation: Donation) -> Arrival {
  claim (result is :added(_)) == not (old @gifts).any(gift => gift.donation.id == donation.id)
  claim (result is :repeated) == (old @gifts).any(gift => gift.donation == donation)
  claim if result is :added(at) {
    at == old @gifts.size and @gifts == old @gifts + [Gift { donation }]
  } else {
    identical(self, old self)
  }

  claim moves_on(old @funds, @funds)
  claim if result is :added(at) {
    every fund in @funds { fund.terms_on_arrival[at] == fund.terms }
  }

  if @positions.get(donation.id) is some(earlier) {
    return if @gifts[earlier].donation == donation { :repeated } else { :conflicting }
  }

  at = @gifts.size
  region_key = region_key_of(donation, @comparison)
  for edit fund in @funds { fund.add(donation, region_key) }
  @positions[donation.id] = at
  @gifts.push(Gift { donation })
  @pending.add(donation.cents)
  :added(at)
}

pub type Verdict =
  | accepted
  | repeated  // The same pledge has been accepted before.
  | refused(Refusal)
  | refused_again(Refusal)

// Changes a sponsor's terms for the gifts that arrive from now on, or lets a new sponsor join.
pub fn Appeal.pledge(edit self, pledge: Pledge) -> Verdict {
  claim (result is :accepted) == (old self).can_accept(pledge)
  claim (result is :repeated) == ((old @accepted).get(pledge.id)?.pledge == pledge)
  claim if result is :refused(_) | :refused_again(_) { @refused.has(pledge) }
  claim every other, _ in @refused { other == pledge or (old @refused).has(other) }
  claim if result is :repeated | :refused_again(_) { identical(self, old self) }
  claim @gifts == old @gifts
  claim if result is :accepted {
    @has_taken_in(pledge, old self)
  } else {
    identical(@funds, old @funds) and identical(@accepted, old @accepted)
  }

  if @accepted.get(pledge.id)?.pledge == pledge { return :repeated }
  if @refused.get(pledge) is some(reason) { return :refused_again(reason) }

  index = @index_of(pledge.sponsor)
  sponsor = @sponsor_after(pledge, index) catch reason {
    @refused[pledge] = reason
    return :refused(reason)
  }

  if index is some(known) {
    @funds[known].terms = Terms.new(sponsor, @comparison)
    @funds[known].pool.raise(sponsor.cap_cents)
  } else {
    @funds.push(Fund.new(sponsor, @comparison, @gifts))
  }

  @accepted[pledge.id] = Accepted {
    pledge,
    gifts_before: @gifts.size,
    cap_cents: sponsor.cap_cents,
  }

  :accepted
}

// When a pledge that's well written is accepted, as README.md has it.
pub spec fn Appeal.can_accept(self, pledge: Pledge) -> Bool {
  not @refused.has(pledge) and @has_room_for(pledge)
}

spec fn Appeal.has_room_for(self, pledge: Pledge) -> Bool {
  not @accepted.has(pledge.id)
    and if @index_of(pledge.sponsor) is some(index) {
      @funds[index].terms.sponsor.cap_cents + (pledge.add_cents else 0) <= 1_000_000_000_000
    } else {
      pledge.add_cents is not none and pledge.offers is not none and every fund in @funds {
        not Comparison.any_spelling.is_same(fund.terms.sponsor.name, pledge.sponsor)
      }
    }
}

// Whether a pledge is recorded in its place, and has changed just its own sponsor's terms.
pub spec fn Appeal.has_taken_in(self, pledge: Pledge, before: Appeal) -> Bool {
  index = before.index_of(pledge.sponsor) else before.funds.size
  if @funds.size != max(before.funds.size, index + 1) { return false }

  sponsor = @funds[index].terms.sponsor
  (if index < before.funds.size {
    pledge.leads_to(sponsor, before.funds[index].terms.sponsor)
  } else {
    pledge.introduces(sponsor)
  })
    and (every other, fund in before.funds { other == index or @funds[other].terms == fund.terms })
    and @accepted.size == before.accepted.size + 1
    and @accepted.get(pledge.id) is some(entry)
    and entry.pledge == pledge
    and entry.gifts_before == before.gifts.size
    and entry.cap_cents == sponsor.cap_cents
}

fn Appeal.index_of(self, name: Str) -> Size? {
  claim if result is some(index) {
    index < @funds.size and @funds[index].terms.sponsor.name == name
  } else {
    every fund in @funds { fund.terms.sponsor.name != name }
  }

  @funds.find_where(fund => fund.terms.sponsor.name == name)
}

// Returns the terms that a new pledge would give its sponsor, whose index is none if they're new.
fn Appeal.sponsor_after(self, pledge: Pledge, index: Size?) -> Sponsor fails Refusal {
  proved require index == @index_of(pledge.sponsor)
  claim succeeds == @has_room_for(pledge)
  claim if succeeds {
    if index is some(known) {
      pledge.leads_to(result, @funds[known].terms.sponsor)
    } else {
      pledge.introduces(result)
    }
  }

  if @accepted.has(pledge.id) { fail Refusal.id_taken }
  if index is some(known) { return pledge.amend(@funds[known].terms.sponsor) }

  // Names are compared in this way even in an appeal that compares its regions in another.
  key = Comparison.any_spelling.key(pledge.sponsor)
  for fund in @funds {
    name = fund.terms.sponsor.name
    if Comparison.any_spelling.key(name) == key { fail Refusal.misspelled(name) }
  }

  pledge.newcomer()
}

// Records how a payment ended, and returns the positions of the gifts that this made final.
pub fn Appeal.settle(edit self, at: Size, outcome: Outcome) -> List<Size> {
  require at < @gifts.size and @gifts[at].payment is :pending
  claim @gifts.size == old @gifts.size and every position, gift in @gifts {
    gift.donation == (old @gifts)[position].donation
      and gift.payment == if position == at { outcome } else { (old @gifts)[position].payment }
  }

  claim moves_on(old @funds, @funds)
  claim every position in result { position < @gifts.size }
  claim every position, gift in @gifts {
    result.count_of(position)
      == if gift.is_final and not (old @gifts)[position].is_final { 1 } else { 0 }
  }

  @pending.remove(@gifts[at].donation.cents)
  if outcome is :cleared { @cleared.add(@gifts[at].donation.cents) }
  @gifts[at].payment = outcome
  affected = settle_in_each(edit @funds, at, outcome)
  prove every fund in @funds { fund.queues(@gifts) }
  prove every position, gift in old @gifts {
    if gift.is_final { is_final(@funds, @gifts, position) }
  }

  prove every position, gift in old @gifts {
    if is_final(@funds, @gifts, position) { gift.is_final or affected.has(position) }
  }

  mark_final(edit @gifts, @funds, affected)
}

// Returns the positions of the gifts that may have become final, in order.
fn settle_in_each(edit funds: List<Fund>, at: Size, outcome: Outcome) -> List<Size> {
  proved require every fund in funds {
    at < fund.pool.requests.size and fund.pool.requests[at].payment is :pending
  }

  claim funds.size == old funds.size
  claim every index, fund in funds { fund.has_settled((old funds)[index], at, outcome, result) }
  claim result.has(at)
  claim every position in result {
    position == at or any fund in funds { position < fund.pool.requests.size }
  }

  var affected: List<Size> = [at]
  for index in 0..funds.size {
    invariant every done in 0..index {
      funds[done].has_settled((old funds)[done], at, outcome, affected)
    }

    affected.append(funds[index].pool.settle(at, outcome))
  }

  affected.sort()
  affected
}

// Marks those of the candidates that have become final, and returns them.
fn mark_final(edit gifts: List<Gift>, funds: [Fund], candidates: [Size]) -> List<Size> {
  proved require every fund in funds { fund.pool.requests.size == gifts.size }
  proved require every fund in funds {
    every at, gift in gifts { fund.pool.requests[at].payment == gift.payment }
  }

  proved require every at in candidates { at < gifts.size }
  proved require every at, gift in gifts { has_final_shares(funds, gift.final_shares, at) }
  claim gifts.size == old gifts.size and every at in result { at < gifts.size }
  claim every at, gift in gifts { has_final_shares(funds, gift.final_shares, at) }
  claim every at, gift in gifts {
    gift.donation == (old gifts)[at].donation and gift.payment == (old gifts)[at].payment
  }

  claim every at, gift in old gifts {
    gifts[at].is_final == (gift.is_final or (candidates.has(at) and is_final(funds, old gifts, at)))
  }

  claim every at, gift in gifts {
    result.count_of(at) == if gift.is_final and not (old gifts)[at].is_final { 1 } else { 0 }
  }

  var marked = List<Size>()
  for at in candidates {
    if gifts[at].is_final or gifts[at].payment is not :cleared { continue }
    gifts[at].final_shares = count_final_shares(funds, at, known: gifts[at].final_shares)
    if gifts[at].final_shares == funds.size {
      gifts[at].is_final = true
      marked.push(at)
    }
  }

  marked
}

// Returns how many funds, from the first, have a final share for a gift. It goes on from those that
// are known to, since every fund may propose the same gift, at every payment.
fn count_final_shares(funds: [Fund], at: Size, known: Size) -> Size {
  proved require every fund in funds { at < fund.pool.requests.size }
  proved require has_final_shares(funds, known, at)
  proved require every fund in funds { fund.pool.requests[at].payment is :cleared }
  claim has_final_shares(funds, result, at) and not has_final_shares(funds, result + 1, at)

  var count = known
  while count < funds.size and funds[count].pool.has_final_share(at) { count += 1 }
  count
}

spec fn Fund.has_settled(self, before: Fund, at: Int, outcome: Outcome, affected: [Size]) -> Bool {
  (now, earlier) = (@pool.requests, before.pool.requests)
  @terms == before.terms
    and @terms_on_arrival == before.terms_on_arrival
    and @pool.cap == before.pool.cap
    and 0 <= at < earlier.size
    and now == earlier.with_item_at(at, Request { ..earlier[at], payment: outcome })
    and every position: Size { pools.is_listed_if_new(earlier, now, affected, at, position) }
}

// Whether the sponsors are the same, and their queues have only grown or had payments settle. The
// lemmas in pools.stet say what such a change can't undo.
pub spec fn moves_on(funds: [Fund], later: [Fund]) -> Bool {
  funds.size == later.size and every index, fund in funds {
    later[index].terms == fund.terms
      and pools.could_become(fund.pool.requests, later[index].pool.requests)
  }
}

// Two appeals that have the same gifts up to some point, under the same terms and with the same
// outcomes, match them alike. So it doesn't matter in which order their payments settled.
pub proof fn only_outcomes_matter(first: Appeal, second: Appeal, index: Size, at: Size) {
  require at < first.gifts.size and at < second.gifts.size
  require every position in 0..at + 1 {
    first.gifts[position].donation == second.gifts[position].donation
      and first.gifts[position].payment == second.gifts[position].payment
      and first.terms_for(index, position) == second.terms_for(index, position)
  }

  claim first.match_for(index, at) == second.match_for(index, at)

  if index < first.funds.size and index < second.funds.size {
    spec (one, other) = (first.funds[index], second.funds[index])
    prove every position in 0..at + 1 {
      one.pool.requests[position] == other.pool.requests[position]
    } by {
      same_terms_ask_alike(
        one.pool.requests[position],
        other.pool.requests[position],
        first.gifts[position].donation,
        one.terms_on_arrival[position],
      )
    }
  }
}

proof fn same_terms_ask_alike(one: Request, other: Request, donation: Donation, terms: Terms?) {
  require is_request_for(one, donation, terms) and is_request_for(other, donation, terms)
  claim one.cents == other.cents and one.cap == other.cap
}

// Take an appeal two ways, with any pledges and gifts on either. If the payments of the gifts that
// it already has end alike, then so do their matches, from old sponsors and new.
pub proof fn pledges_change_no_earlier_gift(
  appeal: Appeal,
  first: Appeal,
  second: Appeal,
  index: Size,
  at: Size,
) {
  require appeal.could_become(first) and appeal.could_become(second) and at < appeal.gifts.size
  require every position in 0..at + 1 {
    first.gifts[position].payment == second.gifts[position].payment
  }

  claim first.match_for(index, at) == second.match_for(index, at)

  only_outcomes_matter(first, second, index, at)
}

// What's set aside for a gift is within its sponsor's terms at its arrival, and a failed gift holds
// nothing. The shares up to it are within the cap at its arrival.
pub proof fn shares_keep_to_terms(appeal: Appeal, index: Size, at: Size) {
  require index < appeal.funds.size and at < appeal.gifts.size

  spec fund = appeal.funds[index]
  claim if fund.terms_on_arrival[at] is some(terms) {
    terms.has_agreed_to(fund.share_of(at), appeal.gifts[at].donation)
      and pools.total_of_shares(fund.pool.requests, at + 1) <= terms.sponsor.cap_cents
  } else {
    pools.total_of_shares(fund.pool.requests, at + 1) == 0
  }

  claim if appeal.gifts[at].payment is :failed { fund.pool.share(at) == 0 }
  claim pools.total_of_shares(fund.pool.requests, at + 1) <= fund.terms.sponsor.cap_cents

  pools.shares_keep_to_caps(fund.pool, at)
  pools.shares_add_up(fund.pool.requests, at + 1)
}

// Once no payment is pending, every gift that has cleared is final, and so has a thank-you.
pub proof fn settled_gifts_are_final(appeal: Appeal) {
  require appeal.pending.gifts == 0
  claim every gift in appeal.gifts { gift.payment is :failed or gift.is_final }

  prove every gift in appeal.gifts { gift.payment is not :pending }
  prove every fund in appeal.funds {
    every at in 0..appeal.gifts.size {
      pools.spent(fund.pool.requests, at, :cleared) == pools.spent(fund.pool.requests, at, :failed)
    }
  }
}

// What holds after one change holds after any number of them.
pub proof fn changes_chain(first: Appeal, second: Appeal, third: Appeal) {
  require first.could_become(second) and second.could_become(third)
  claim first.could_become(third)
}

// A gift that's final stays final, and keeps its match from every sponsor to the cent.
pub proof fn final_gift_stands(appeal: Appeal, later: Appeal, at: Size) {
  require appeal.could_become(later) and at < appeal.gifts.size and appeal.gifts[at].is_final
  claim later.gifts[at].is_final
  claim every index, fund in later.funds { fund.share_of(at) == appeal.match_for(index, at) }

  prove every index, fund in later.funds {
    fund.share_of(at) == appeal.match_for(index, at) and pools.is_final(fund.pool.requests, at)
  } by {
    if index < appeal.funds.size {
      queues_move_on(appeal, later, index)
      pools.final_share_stands(appeal.funds[index].pool.requests, fund.pool.requests, at)
    }
  }
}

pub proof fn queues_move_on(appeal: Appeal, later: Appeal, index: Int) {
  require appeal.could_become(later) and 0 <= index < appeal.funds.size

  spec (before, after) = (appeal.funds[index], later.funds[index])
  claim pools.could_become(before.pool.requests, after.pool.requests)

  prove every at, request in before.pool.requests {
    after.pool.requests[at].cents == request.cents and after.pool.requests[at].cap == request.cap
  } by {
    same_terms_ask_alike(
      request,
      after.pool.requests[at],
      appeal.gifts[at].donation,
      before.terms_on_arrival[at],
    )
  }
}
