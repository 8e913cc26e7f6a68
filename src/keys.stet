// The idempotency key of a gift's thank-you, by which the message service drops a repeat.
import codec
import sha256
import ./donations { Donation }

// A donor whose key changed could be thanked twice, so an appeal keeps the one that it began with.
// To change the rule, add a case, and leave these as they are.
pub type Keying =
  | by_id        // Another appeal's gift may have the same key.
  | by_donation  // Only the very same donation has it, in any appeal.

pub fn Keying.key(self, donation: Donation) -> Text {
  match self {
    :by_id => "thanks-{donation.id}"
    :by_donation => "thank-you-{codec.hex(sha256.sha256(spell_out(donation)))}"
  }
}

// No two donations have the same text. A donor may have spaces in it, so its size says where it
// ends.
fn spell_out(donation: Donation) -> Text {
  Donation { id, donor, cents, given_at, region, first_time } = donation
  text = "{id} {cents} {given_at.micros()} {first_time} {donor.size} {donor}"
  if region is some(name) { "{text} {name}" } else { text }
}

// These were worked out by another program, and have to stay the same in every release.
test "a donation's key never changes" {
  given_at = Moment.from_seconds(1_803_891_600)
  gift = Donation { id: "1001", donor: "ann@example.org", cents: 100, given_at }
  expect Keying.by_id.key(gift) == "thanks-1001"
  expect Keying.by_donation.key(gift)
    == "thank-you-74e6ec8e04a5713e1b873b218cbfb7bb353f21542a7c317d7a1ad2c648d42ebd"
  expect Keying.by_donation.key(Donation { ..gift, region: "Köln", first_time: true })
    == "thank-you-84170ca7d6ba5305fcb155b855eb75d41587ccd9548954897f3f80c37d95ef6f"
}
