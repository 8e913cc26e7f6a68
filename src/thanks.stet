// Thank-you messages, and the service that delivers them.
import json { Json }
import web
import ./appeals { Appeal, Fund }
import ./pools { fair_share }
import ./trouble { Trouble }

pub data Match { sponsor: Text, cents: Int }
pub data Letter { gift: Text, donor: Text, cents: Int, matches: List<Match> }

pub Letter is Json

// A letter that may be sent. Only `write` makes one, and only for a gift that has cleared.
pub type ThankYou { pub readonly letter: Letter, pub readonly key: Text }

// Lists the gift's matches that no pending payment can change, which is all of them once it's
// final.
pub fn write(appeal: Appeal, at: Size) -> ThankYou {
  proved require at < appeal.gifts.size and appeal.gifts[at].payment is :cleared
  claim result.key == appeal.keying.key(appeal.gifts[at].donation)
  claim result.letter.gift == appeal.gifts[at].donation.id
  claim result.letter.donor == appeal.gifts[at].donation.donor
  claim result.letter.cents == appeal.gifts[at].donation.cents
  claim result.letter.matches
    == appeal.funds.map(fund => final_match_from(fund, at)).filter(each => each.cents > 0)

  claim if appeal.gifts[at].is_final {
    result.letter.matches
      == appeal.funds
        .map(fund => Match { sponsor: fund.terms.sponsor.name, cents: fund.pool.share(at) })
        .filter(each => each.cents > 0)
  }

  donation = appeal.gifts[at].donation
  var matches = List<Match>()
  for fund in appeal.funds {
    if final_cents(fund, at) > 0 { matches.push(final_match_from(fund, at)) }
  }

  ThankYou {
    letter: Letter { gift: donation.id, donor: donation.donor, cents: donation.cents, matches },
    key: appeal.keying.key(donation),
  }
}

fn final_match_from(fund: Fund, at: Size) -> Match {
  proved require at < fund.pool.requests.size and fund.pool.requests[at].payment is :cleared
  claim result.sponsor == fund.terms.sponsor.name and result.cents == final_cents(fund, at)

  Match { sponsor: fund.terms.sponsor.name, cents: final_cents(fund, at) }
}

// Money that's set aside counts for nothing here while a failed payment could still add to it.
fn final_cents(fund: Fund, at: Size) -> Int {
  proved require at < fund.pool.requests.size and fund.pool.requests[at].payment is :cleared
  claim result
    == if pools.is_final(fund.pool.requests, at) { fair_share(fund.pool.requests, at) } else { 0 }

  if fund.pool.has_final_share(at) { fund.pool.share(at) } else { 0 }
}

// However early a donor is thanked, each sponsor who's named pays just what the donor was told.
pub proof fn told_matches_stand(appeal: Appeal, later: Appeal, at: Size) {
  require appeal.could_become(later)
  require at < appeal.gifts.size and appeal.gifts[at].payment is :cleared
  claim every told in write(appeal, at).letter.matches {
    any fund in later.funds {
      fund.terms.sponsor.name == told.sponsor and fund.share_of(at) == told.cents
    }
  }

  prove every index, fund in appeal.funds {
    if pools.is_final(fund.pool.requests, at) {
      later.funds[index].share_of(at) == fund.share_of(at)
    }
  } by {
    appeals.queues_move_on(appeal, later, index)
    if pools.is_final(fund.pool.requests, at) {
      pools.final_share_stands(fund.pool.requests, later.funds[index].pool.requests, at)
    }
  }
}

// No later payment, gift or pledge changes a word of a final gift's thank-you, or its key.
pub proof fn thank_you_stands(appeal: Appeal, later: Appeal, at: Size) {
  require appeal.could_become(later) and at < appeal.gifts.size and appeal.gifts[at].is_final
  claim later.gifts[at].is_final and write(later, at) == write(appeal, at)

  appeals.final_gift_stands(appeal, later, at)
  newcomers_are_left_out(
    appeal.funds.map(fund => final_match_from(fund, at)),
    later.funds.map(fund => final_match_from(fund, at)),
  )
}

proof fn newcomers_are_left_out(matches: [Match], later: [Match]) {
  require matches.size <= later.size
  require every index, each in later {
    if index < matches.size { each == matches[index] } else { each.cents == 0 }
  }

  claim later.filter(each => each.cents > 0) == matches.filter(each => each.cents > 0)

  if later.size > matches.size { newcomers_are_left_out(matches, later[..later.size - 1]) }
}

pub type Service { api: web.Client }
  claim @api.retry is none

pub fn from_env() -> Service {
  Service { api: web.from_env(url: "MESSAGES_URL", bearer: "MESSAGES_TOKEN") }
}

pub type Delivery = sent | undeliverable

// The key is the same at every try, so the service can drop a repeat. Only a 422 is blamed on the
// donor's address. Any other error may be one of setup, which would lose every donor's thanks.
pub fn Service.send(self, thank_you: ThankYou) -> Delivery fails Trouble {
  // The client makes no further try of its own, which wouldn't wait for a turn.
  claim web.Http.send.calls.size <= 1

  body = json.encode(thank_you.letter)
  call = web.Request {
    method: "POST",
    headers: [("idempotency-key", thank_you.key)],
    body: :json(body),
  }

  sent = @api.send("/messages", call)
  if sent.status() == 422 { return :undeliverable }
  _ = trouble.require_success(sent)
  :sent
}

// Whether the service turned down the message itself, so that it may well do so every time.
pub fn is_refusal(problem: Trouble) -> Bool { problem.status is some(400 | 409) }
