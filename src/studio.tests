import ./donations { Donation }
import ./sponsors { Offer, Sponsor }

fn appeal_with(gifts: [donations.GiftCents]) -> Appeal {
  var appeal = Appeal.new(
    [
      Sponsor { name: "Acme", cap_cents: 100, offers: [Offer {}] },
      Sponsor { name: "Borealis", cap_cents: 1000, offers: [Offer { percent: 50 }] },
    ],
    :any_spelling,
    :by_donation,
  )
  for at, cents in gifts {
    _ = appeal.add(Donation { id: "g{at}", donor: "ann", cents, given_at: Moment.epoch() })
  }

  appeal
}

test "the total keeps certain money apart from pending money, and leaves out failed gifts" {
  var appeal = appeal_with([500, 70, 60])
  _ = appeal.settle(0, :failed)
  _ = appeal.settle(2, :cleared)
  expect total_of(appeal) == Total {
    certain: Money { gifts: 1, given_cents: 60, matched_cents: 90, total_cents: 150 },
    pending: Money { gifts: 1, given_cents: 70, matched_cents: 75, total_cents: 145 },
    sponsors: [
      SponsorTotal { name: "Acme", cap_cents: 100, certain_cents: 60, pending_cents: 40 },
      SponsorTotal { name: "Borealis", cap_cents: 1000, certain_cents: 30, pending_cents: 35 },
    ],
  }
}

test "a total's JSON has the names that the studio reads" {
  var appeal = appeal_with([70, 60])
  _ = appeal.settle(1, :cleared)
  expect json.encode(total_of(appeal))
    == `{"certain":{"gifts":1,"given_cents":60,"matched_cents":90,"total_cents":150},`
      + `"pending":{"gifts":1,"given_cents":70,"matched_cents":75,"total_cents":145},"sponsors":[`
      + `{"name":"Acme","cap_cents":100,"certain_cents":60,"pending_cents":40},`
      + `{"name":"Borealis","cap_cents":1000,"certain_cents":30,"pending_cents":35}]}`
}
