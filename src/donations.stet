// A donation, as the charity's feed describes it.
import json { Json }

pub type Cents = Int where it >= 0

// The limit is far above any real gift, and keeps the totals from overflowing.
pub type GiftCents = Int where 1 <= it <= 10_000_000_000

// An id goes into URLs and headers, so it's kept to characters that mean nothing there.
pub type GiftId = Text
  where is_gift_id(it), "must be 1 to 200 letters, digits, hyphens or underscores"

pub type Name = Text where not it.is_blank(), "can't be blank"

pub data Donation {
  id: GiftId,
  donor: Name,  // This is whatever the message service needs to reach the donor.
  cents: GiftCents,
  given_at: Moment,
  region: Text? = none,
  first_time: Bool = false,
}

// A line of the feed, which writes null for whatever it doesn't know.
data FeedLine is Json {
  id: GiftId,
  donor: Name,
  cents: GiftCents,
  given_at: Moment,
  region: Text?,
  first_time: Bool?,
}

fn is_gift_id(text: Str) -> Bool {
  1 <= text.size <= 200
    and text.bytes.all(byte => byte.is_letter() or byte.is_digit() or byte is '-' | '_')
}

// Reads one line of the feed. Fields that matching doesn't need are skipped.
pub fn parse(line: [u8]) -> Donation {
  FeedLine { id, donor, cents, given_at, region, first_time } = json.decode<FeedLine>(line)
  Donation { id, donor, cents, given_at, region, first_time: first_time else false }
}
