// Sponsors' offers, and what they promise for one gift before the cap is taken into account.
import json { Json }
import ./donations { Cents, Donation, Name }
import ./regions { Comparison }

pub type Percent = Int where 1 <= it <= 10_000
pub type Cap = Int where 0 <= it <= 1_000_000_000_000
pub type Regions = List<Name> where it.size > 0, "needs at least one region"

// A gift has to meet every condition that's given.
pub data Offer {
  percent: Percent = 100,
  max_cents_per_gift: Cap? = none,
  regions: Regions? = none,
  first_time_only: Bool = false,
  from: Moment? = none,
  until: Moment? = none,
} where is_in_order(from, until), "until has to be later than from"

pub type Offers = List<Offer> where it.size > 0, "needs at least one offer"

// All of a sponsor's offers draw on the one cap.
pub data Sponsor { name: Name, cap_cents: Cap, offers: Offers }

pub Sponsor is Json

pub data ListedTwice { name: Text }

pub ListedTwice is Shown {
  fn text(self) -> LogLine { "the sponsor {@name} is listed twice" }
}

fn is_in_order(from: Moment?, until: Moment?) -> Bool {
  if from is some(start) and until is some(end) { start < end } else { true }
}

// Reads the sponsors' file. An unknown field is refused, because a misspelled condition would
// commit a sponsor to gifts that they never agreed to match.
pub fn parse(source: [u8]) -> List<Sponsor> {
  sponsors = json.decode_strict<List<Sponsor>>(source)
  var names = Set<Text>()
  for sponsor in sponsors {
    if not names.add(sponsor.name) { fail ListedTwice { name: sponsor.name } }
  }

  sponsors
}

// A sponsor's offers as one appeal applies them. The keys of each offer's regions are worked out
// once, and not for every gift.
pub type Terms {
  pub readonly sponsor: Sponsor,
  pub readonly comparison: Comparison,
  region_keys: List<List<Text>>,
}
  claim @region_keys.size == @sponsor.offers.size
  claim every at, offer in @sponsor.offers { offer.has_region_keys(@region_keys[at], @comparison) }

spec fn Offer.has_region_keys(self, keys: [Text], comparison: Comparison) -> Bool {
  listed = @regions else return true
  keys.size == listed.size and every at, region in listed { comparison.is_key(keys[at], region) }
}

pub fn Terms.new(sponsor: Sponsor, comparison: Comparison) -> Terms {
  claim result.sponsor == sponsor and result.comparison == comparison

  var region_keys = List<List<Text>>()
  for offer in sponsor.offers { region_keys.push(offer.region_keys(comparison)) }
  Terms { sponsor, comparison, region_keys }
}

fn Offer.region_keys(self, comparison: Comparison) -> List<Text> {
  claim @has_region_keys(result, comparison)

  listed = @regions else return []
  listed.map(region => comparison.key(region))
}

pub fn region_key_of(donation: Donation, comparison: Comparison) -> Text? {
  claim is_region_key(result, donation, comparison)

  comparison.key(try donation.region)
}

pub spec fn is_region_key(region_key: Text?, donation: Donation, comparison: Comparison) -> Bool {
  region = donation.region else return region_key is none
  region_key is some(key) and comparison.is_key(key, region)
}

fn Terms.covers_region(self, at: Size, donation: Donation, region_key: Text?) -> Bool {
  proved require at < @sponsor.offers.size and is_region_key(region_key, donation, @comparison)
  claim result == @sponsor.offers[at].is_in_region(donation, @comparison)

  listed = @sponsor.offers[at].regions else return true
  key = region_key else return false
  prove donation.region is some(given) and every index, region in listed {
    (@region_keys[at][index] == key) == @comparison.is_same(given, region)
  }

  @region_keys[at].has(key)
}

fn Offer.covers_time(self, time: Moment) -> Bool {
  if @from is some(start) and time < start { return false }
  if @until is some(end) and time >= end { return false }
  true
}

fn Offer.covers(self, donation: Donation, is_in_region: Bool) -> Bool {
  is_in_region and @covers_time(donation.given_at) and (donation.first_time or not @first_time_only)
}

// A fraction of a cent is dropped, so that a sponsor never pays more than they offered.
fn Offer.promise(self, donation: Donation, is_in_region: Bool) -> Cents {
  if not @covers(donation, is_in_region) { return 0 }
  cents = donation.cents * @percent / 100
  min(cents, @max_cents_per_gift else cents)
}

// Returns what the sponsor would add to this gift if there were no cap. If several of their offers
// cover it, the most generous one applies.
pub fn Terms.promise(self, donation: Donation, region_key: Text?) -> Cents {
  proved require is_region_key(region_key, donation, @comparison)
  claim @promises(result, donation)
  claim @has_agreed_to(result, donation)

  var best: Cents = 0
  for at, offer in @sponsor.offers {
    invariant is_best_of(@sponsor.offers[..at], best, donation, @comparison)

    best = max(best, offer.promise(donation, @covers_region(at, donation, region_key)))
  }

  best
}

// ## What an offer means, as README.md has it. These share nothing with the code above.

pub spec fn Offer.is_in_region(self, donation: Donation, comparison: Comparison) -> Bool {
  match (@regions, donation.region) {
    (none, _) => true
    (some(_), none) => false
    (some(listed), some(given)) => any region in listed { comparison.is_same(given, region) }
  }
}

pub spec fn Offer.is_met_by(self, donation: Donation, comparison: Comparison) -> Bool {
  @is_in_region(donation, comparison)
    and (if @first_time_only { donation.first_time })
    and (if @from is some(start) { start <= donation.given_at })
    and (if @until is some(end) { donation.given_at < end })
}

pub spec fn Offer.worth(self, donation: Donation) -> Int {
  at_its_rate = (@percent * donation.cents).floor_div(100)
  if @max_cents_per_gift is some(most) and most < at_its_rate { most } else { at_its_rate }
}

spec fn is_best_of(
  offers: [Offer],
  cents: Int,
  donation: Donation,
  comparison: Comparison,
) -> Bool {
  (every offer in offers {
    if offer.is_met_by(donation, comparison) { cents >= offer.worth(donation) }
  })
    and (cents == 0 or any offer in offers {
      offer.is_met_by(donation, comparison) and cents == offer.worth(donation)
    })
}

pub spec fn Terms.promises(self, cents: Int, donation: Donation) -> Bool {
  opaque
  is_best_of(@sponsor.offers, cents, donation, @comparison)
}

// A sponsor pays nothing for a gift outside their conditions, and never goes over their rate or
// their limit for one gift, even by a fraction of a cent.
pub spec fn Terms.has_agreed_to(self, cents: Int, donation: Donation) -> Bool {
  cents == 0 or any offer in @sponsor.offers {
    offer.is_met_by(donation, @comparison)
      and 100 * cents <= offer.percent * donation.cents
      and (if offer.max_cents_per_gift is some(most) { cents <= most })
  }
}
