// The total that the studio puts on screen.
import json { Json }
import ./appeals { Appeal, Fund, Tally }
import ./pools

pub data Money { gifts: Int, given_cents: Int, matched_cents: Int, total_cents: Int }
pub data SponsorTotal { name: Text, cap_cents: Int, certain_cents: Int, pending_cents: Int }

// `certain` is raised even if every pending payment fails, and `pending` is what's added to that if
// they all clear.
pub data Total { certain: Money, pending: Money, sponsors: List<SponsorTotal> }

pub Total is Json

pub fn total_of(appeal: Appeal) -> Total {
  claim result.sponsors == appeal.funds.map(sponsor_total)
  claim result.certain.gifts == appeal.gifts.count(gift => gift.payment == :cleared)
  claim result.pending.gifts == appeal.gifts.count(gift => gift.payment == :pending)
  claim result.certain.given_cents == appeals.given(appeal.gifts, :cleared)
  claim result.pending.given_cents == appeals.given(appeal.gifts, :pending)
  claim result.certain.matched_cents == result.sponsors.sum(sponsor => sponsor.certain_cents)
  claim result.pending.matched_cents == result.sponsors.sum(sponsor => sponsor.pending_cents)
  claim every part in [result.certain, result.pending] {
    part.total_cents == part.given_cents + part.matched_cents
  }

  sponsors = appeal.funds.map(sponsor_total)
  Total {
    certain: money(appeal.cleared, sponsors.sum(sponsor => sponsor.certain_cents)),
    pending: money(appeal.pending, sponsors.sum(sponsor => sponsor.pending_cents)),
    sponsors,
  }
}

fn money(given: Tally, matched_cents: Int) -> Money {
  Money {
    gifts: given.gifts,
    given_cents: given.cents,
    matched_cents,
    total_cents: given.cents + matched_cents,
  }
}

fn sponsor_total(fund: Fund) -> SponsorTotal {
  claim result.name == fund.terms.sponsor.name and result.cap_cents == fund.pool.cap
  claim result.certain_cents == pools.certain_total(fund.pool.requests)
  claim result.certain_cents + result.pending_cents
    == pools.total_of_shares(fund.pool.requests, fund.pool.requests.size)

  // The studio is never shown a debt, or more than the sponsor's cap.
  claim result.certain_cents >= 0 and result.pending_cents >= 0
  claim result.certain_cents + result.pending_cents <= fund.pool.cap

  SponsorTotal {
    name: fund.terms.sponsor.name,
    cap_cents: fund.pool.cap,
    certain_cents: fund.pool.certain(),
    pending_cents: fund.pool.committed() - fund.pool.certain(),
  }
}

// No part of what the studio is told is certain ever goes down.
pub proof fn certain_total_stands(appeal: Appeal, later: Appeal) {
  require appeal.could_become(later)
  claim if total_of(appeal) returns shown and total_of(later) returns next {
    shown.certain.gifts <= next.certain.gifts
      and shown.certain.given_cents <= next.certain.given_cents
      and shown.certain.matched_cents <= next.certain.matched_cents
      and shown.certain.total_cents <= next.certain.total_cents
      and every index, sponsor in shown.sponsors {
        sponsor.certain_cents <= next.sponsors[index].certain_cents
      }
  }

  cleared_gifts_stand(appeal, later, appeal.gifts.size)
  prove every index, fund in appeal.funds {
    pools.certain_total(fund.pool.requests) <= pools.certain_total(later.funds[index].pool.requests)
  } by {
    appeals.queues_move_on(appeal, later, index)
    pools.certain_money_stands(fund.pool.requests, later.funds[index].pool.requests)
  }

  if total_of(appeal) returns shown and total_of(later) returns next {
    more_sponsors_add_no_less(shown.sponsors, next.sponsors, next.sponsors.size)
  }
}

proof fn more_sponsors_add_no_less(shown: [SponsorTotal], next: [SponsorTotal], count: Int) {
  require shown.size <= next.size and 0 <= count <= next.size
  require every index, sponsor in shown { sponsor.certain_cents <= next[index].certain_cents }
  require every sponsor in next { sponsor.certain_cents >= 0 }
  claim shown[..min(count, shown.size)].sum(sponsor => sponsor.certain_cents)
    <= next[..count].sum(sponsor => sponsor.certain_cents)

  if count > 0 { more_sponsors_add_no_less(shown, next, count - 1) }
}

proof fn cleared_gifts_stand(appeal: Appeal, later: Appeal, count: Int) {
  require appeal.could_become(later) and 0 <= count <= appeal.gifts.size
  claim appeal.gifts[..count].count(gift => gift.payment == :cleared)
    <= later.gifts[..count].count(gift => gift.payment == :cleared)
  claim appeals.given(appeal.gifts[..count], :cleared)
    <= appeals.given(later.gifts[..count], :cleared)

  if count > 0 { cleared_gifts_stand(appeal, later, count - 1) }
}
