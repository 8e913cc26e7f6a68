// A sponsor's pledge during the appeal, as the feed describes it.
import json { Json }
import ./donations { GiftId, Name }
import ./sponsors { Cap, Offers }

pub type AddedCents = Cap where it >= 1

pub data Pledge {
  id: GiftId,  // It has the form of a gift's id, but the two never clash.
  sponsor: Name,
  add_cents: AddedCents? = none,
  offers: Offers? = none,  // These replace all of the sponsor's offers.
} where add_cents is not none or offers is not none, "needs add_cents or offers"

Pledge is Json { id as "pledge" }

// Whether a line of the feed is meant as a pledge, however badly it's written.
pub fn is_pledge(line: [u8]) -> Bool {
  lenient = json.Options { allow_duplicates: true, keep_deeper_raw: true }
  fields = json.parse_with(line, lenient) catch json.Error { .. } { return false }
  fields.root().get("pledge") is not none and fields.root().get("id") is none
}

// An unknown field is refused, as it is in the sponsors' file.
pub fn parse(line: [u8]) -> Pledge { json.decode_strict<Pledge>(line) }
