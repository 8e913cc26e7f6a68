// The idempotency keys of thank-yous.
import json
import server/scenarios { FakeResponse, Peers, run_command }
import ../donations { Donation }
import ../main { run_appeal, with_appeal }
import ./fake_services { Services }
import ./inputs { anns_gift, cleared_gift }
import ./old_journals { write_appeal_with_keys_by_id }

with scenarios
with Peers = Services.new()

// Runs a new appeal on a line with this id, and returns the key of its thank-you.
fn key_in_new_appeal(id: Str, line: Str) -> Text {
  earlier = Peers.calls_to("messages").size
  Peers.end_payment(id, "cleared")
  Peers.script("messages", then: FakeResponse {}, gift: id)
  expect run_command("run sponsors.json appeal{earlier}", input: line).exit_code == 0
  [call] = Peers.calls_to("messages")[earlier..] else panic("the gift has one message")
  call.key else panic("a message has a key")
}

test "two appeals' gifts with one id have different keys, unless they're the same donation" {
  with_appeal(() => {
    key = key_in_new_appeal("1001", anns_gift)
    expect key_in_new_appeal("1001", anns_gift.replace("ann", "bob")) != key

    reordered = `{"given_at":"2027-03-01T10:00:00+01:00","region":null,"cents":100,"tv":2,`
      + `"donor":"ann@example.org","id":"1001"}`
    expect key_in_new_appeal("1001", reordered) == key
  })
}

test "an appeal that an earlier program began keeps its keys, for its later gifts too" {
  with_appeal(() => {
    write_appeal_with_keys_by_id()
    Peers.end_payment("1001", "cleared")
    var feed = anns_gift + "\n"
    for id in ["1002", "1003"] {
      feed += cleared_gift(id, 100)
      expect run_command(run_appeal, input: feed).exit_code == 0
    }

    expect Peers.letters.keys() == ["thanks-1001", "thanks-1002", "thanks-1003"]
  })
}

// Returns donations that are as near to this one as they can be.
fn near_misses(donation: Donation) -> List<Donation> {
  Donation { id, donor, cents, given_at, region, first_time } = donation
  [
    Donation { ..donation, id: if id.size < 200 { id + "1" } else { "1" } },
    Donation { ..donation, donor: donor + " " },
    Donation { ..donation, cents: if cents > 1 { cents - 1 } else { 2 } },
    Donation { ..donation, given_at: given_at + 1us },
    Donation { ..donation, region: (region else "") + " " },
    Donation { ..donation, region: if region is none { "" } else { none } },
    Donation { ..donation, first_time: not first_time },
    Donation { ..donation, donor: donor + (region else ""), region: "" },
  ]
}

fn line_for(donation: Donation) -> Text {
  json.object()
    .put("id", donation.id)
    .put("donor", donation.donor)
    .put("cents", donation.cents)
    .put("given_at", "{donation.given_at}")
    .put("region", donation.region)
    .put("first_time", donation.first_time)
    .finish()
}

test "in new appeals, two thank-yous have one key just if they're for the same donation" (
  donation: Donation,
) {
  set_time_limit(120s)
  with_appeal(() => {
    gifts = [donation] + near_misses(donation) + [donation]
    keys = gifts.map(each => key_in_new_appeal(each.id, line_for(each)))
    for n, key in keys {
      expect key.size <= 255
      expect key.bytes.all(byte => byte.is_letter() or byte.is_digit() or byte is '-' | '_')
      for other in 0..n { expect (keys[other] == key) == (gifts[other] == gifts[n]) }
    }
  })
}
