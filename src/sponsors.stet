// Sponsors' offers, and what they promise for one gift before the cap is taken into account.
import json { Json }
import ./donations { Cents, Donation, Name }

pub type Percent = Int where 1 <= it <= 10_000
pub type Cap = Int where 0 <= it <= 1_000_000_000_000
pub type Regions = List<Name> where it.size > 0, "needs at least one region"

// A gift has to meet every condition that's given.
pub data Offer {
  percent: Percent = 100,
  max_cents_per_gift: Cap? = none,
  regions: Regions? = none,
  first_time_only: Bool = false,
  from: Moment? = none,
  until: Moment? = none,
} where is_in_order(from, until), "until has to be later than from"

pub type Offers = List<Offer> where it.size > 0, "needs at least one offer"

// All of a sponsor's offers draw on the one cap.
pub data Sponsor { name: Name, cap_cents: Cap, offers: Offers }

pub Sponsor is Json

pub data ListedTwice { name: Text }

pub ListedTwice is Shown {
  fn text(self) -> LogLine { "the sponsor {@name} is listed twice" }
}

fn is_in_order(from: Moment?, until: Moment?) -> Bool {
  if from is some(start) and until is some(end) { start < end } else { true }
}

// Reads the sponsors' file. An unknown field is refused, because a misspelled condition would
// commit a sponsor to gifts that they never agreed to match.
pub fn parse(source: [u8]) -> List<Sponsor> {
  sponsors = json.decode_strict<List<Sponsor>>(source)
  var names = Set<Text>()
  for sponsor in sponsors {
    if not names.add(sponsor.name) { fail ListedTwice { name: sponsor.name } }
  }

  sponsors
}

fn Offer.covers_region(self, region: Str?) -> Bool {
  regions = @regions else return true
  given = region else return false
  regions.any(listed => listed.equals_no_case_ascii(given))
}

fn Offer.covers_time(self, time: Moment) -> Bool {
  if @from is some(start) and time < start { return false }
  if @until is some(end) and time >= end { return false }
  true
}

fn Offer.covers(self, donation: Donation) -> Bool {
  @covers_region(donation.region)
    and @covers_time(donation.given_at)
    and (donation.first_time or not @first_time_only)
}

// A fraction of a cent is dropped, so that a sponsor never pays more than they offered.
fn Offer.promise(self, donation: Donation) -> Cents {
  if not @covers(donation) { return 0 }
  cents = donation.cents * @percent / 100
  min(cents, @max_cents_per_gift else cents)
}

// Returns what the sponsor would add to this gift if there were no cap. If several of their offers
// cover it, the most generous one applies.
pub fn Sponsor.promise(self, donation: Donation) -> Cents {
  claim every offer in @offers {
    if offer.is_met_by(donation) { result >= offer.worth(donation) }
  }

  claim result == 0 or any offer in @offers {
    offer.is_met_by(donation) and result == offer.worth(donation)
  }

  claim @has_agreed_to(result, donation)

  var best: Cents = 0
  for offer in @offers { best = max(best, offer.promise(donation)) }
  best
}

// ## What an offer means, as README.md has it. These share nothing with the code above.

pub spec fn Offer.is_met_by(self, donation: Donation) -> Bool {
  in_region = match (@regions, donation.region) {
    (none, _) => true
    (some(_), none) => false
    (some(listed), some(given)) => any region in listed { given.equals_no_case_ascii(region) }
  }

  in_region
    and (if @first_time_only { donation.first_time })
    and (if @from is some(start) { start <= donation.given_at })
    and (if @until is some(end) { donation.given_at < end })
}

pub spec fn Offer.worth(self, donation: Donation) -> Int {
  at_its_rate = (@percent * donation.cents).floor_div(100)
  if @max_cents_per_gift is some(most) and most < at_its_rate { most } else { at_its_rate }
}

// A sponsor pays nothing for a gift outside their conditions, and never goes over their rate or
// their limit for one gift, even by a fraction of a cent.
pub spec fn Sponsor.has_agreed_to(self, cents: Int, donation: Donation) -> Bool {
  cents == 0 or any offer in @offers {
    offer.is_met_by(donation)
      and 100 * cents <= offer.percent * donation.cents
      and (if offer.max_cents_per_gift is some(most) { cents <= most })
  }
}
