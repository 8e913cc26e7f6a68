// A sponsor's pledge during the appeal, and what it does to their terms.
import json { Json }
import ./donations { GiftId, Name }
import ./sponsors { Cap, Offers, Sponsor }

pub type AddedCents = Int where 1 <= it <= 1_000_000_000_000

pub data Pledge {
  id: GiftId,  // It has the form of a gift's id, but the two never clash.
  sponsor: Name,
  add_cents: AddedCents? = none,
  offers: Offers? = none,  // These replace all of the sponsor's offers.
} where add_cents is not none or offers is not none, "needs add_cents or offers"

Pledge is Json { id as "pledge" }

// Whether a line of the feed is meant as a pledge, however badly it's written.
pub fn is_pledge(line: [u8]) -> Bool {
  lenient = json.Options { allow_duplicates: true, keep_deeper_raw: true }
  fields = json.parse_with(line, lenient) catch json.Error { .. } { return false }
  fields.root().get("pledge") is not none and fields.root().get("id") is none
}

// An unknown field is refused, as it is in the sponsors' file.
pub fn parse(line: [u8]) -> Pledge { json.decode_strict<Pledge>(line) }

// Why a pledge that's well written can't be accepted.
pub type Refusal =
  | id_taken
  | cap_too_high
  | incomplete_newcomer
  | misspelled(name: Text)  // This is the sponsor that it seems to mean.

pub Refusal is Shown {
  fn text(self) -> LogLine {
    match self {
      :id_taken => "a different pledge was accepted with its id"
      :cap_too_high => "it would take the sponsor's cap over 1,000,000,000,000 cents"
      :incomplete_newcomer => "a new sponsor needs both add_cents and offers"
      :misspelled(name) => "its sponsor's name looks like a slip for {name}"
    }
  }
}

// Returns the terms that a sponsor has after their pledge.
pub fn Pledge.amend(self, sponsor: Sponsor) -> Sponsor fails Refusal {
  claim fails == (sponsor.cap_cents + (@add_cents else 0) > 1_000_000_000_000)
  claim if succeeds { @leads_to(result, sponsor) }

  cap_cents = Cap.of(sponsor.cap_cents + (@add_cents else 0)) else fail Refusal.cap_too_high
  Sponsor { name: sponsor.name, cap_cents, offers: @offers else sponsor.offers }
}

pub spec fn Pledge.leads_to(self, after: Sponsor, before: Sponsor) -> Bool {
  after.name == before.name
    and after.cap_cents - before.cap_cents == (@add_cents else 0)
    and after.offers == if @offers is some(offers) { offers } else { before.offers }
}

// Returns the sponsor who joins by this pledge.
pub fn Pledge.newcomer(self) -> Sponsor fails Refusal {
  claim fails == (@add_cents is none or @offers is none)
  claim if succeeds { @introduces(result) }

  (some(cap_cents), some(offers)) = (@add_cents, @offers) else fail Refusal.incomplete_newcomer
  Sponsor { name: @sponsor, cap_cents, offers }
}

pub spec fn Pledge.introduces(self, sponsor: Sponsor) -> Bool {
  sponsor.name == @sponsor and @add_cents == sponsor.cap_cents and @offers == sponsor.offers
}
