import time

fn at(time_of_day: Str) -> Moment {
  time.parse("2027-03-01T{time_of_day}Z") else panic("that's a time")
}

fn gift() -> Donation {
  Donation { id: "g", donor: "ann", cents: 1001, given_at: at("20:30:00") }
}

fn promised(take offers: Offers, donation: Donation) -> Int {
  terms = Terms.new(Sponsor { name: "Acme", cap_cents: 1, offers }, :any_spelling)
  terms.promise(donation, region_key_of(donation, terms.comparison))
}

test "an offer's rate is rounded down, and limited for each gift" {
  expect promised([Offer {}], gift()) == 1001
  expect promised([Offer { percent: 50 }], gift()) == 500
  expect promised([Offer { percent: 200, max_cents_per_gift: 1500 }], gift()) == 1500
  expect promised([Offer { percent: 10_000 }], Donation { ..gift(), cents: 10_000_000_000 })
    == 1_000_000_000_000
}

test "a regional offer covers only gifts that are known to come from there" {
  offers: Offers = [Offer { regions: ["North", "Wales"] }]
  expect promised(offers, Donation { ..gift(), region: "wales" }) == 1001
  expect promised(offers, Donation { ..gift(), region: "South" }) == 0
  expect promised(offers, gift()) == 0
}

test "an hour includes its start and not its end" {
  offers: Offers = [Offer { from: at("20:00:00"), until: at("21:00:00") }]
  times = ["19:59:59.999", "20:00:00", "20:59:59.999", "21:00:00"]
  expect times.map(given => promised(offers, Donation { ..gift(), given_at: at(given) }))
    == [0, 1001, 1001, 0]
}

test "a gift has to meet all of an offer's conditions" {
  offers: Offers = [Offer { regions: ["North"], first_time_only: true }]
  expect promised(offers, Donation { ..gift(), region: "North", first_time: true }) == 1001
  expect promised(offers, Donation { ..gift(), region: "North" }) == 0
  expect promised(offers, Donation { ..gift(), first_time: true }) == 0
}

test "a sponsor's most generous offer applies, and they don't add up" {
  offers: Offers = [Offer {}, Offer { percent: 200, first_time_only: true }, Offer { percent: 50 }]
  expect promised(offers, gift()) == 1001
  expect promised(offers, Donation { ..gift(), first_time: true }) == 2002
}

const acme = `{"name":"Acme","cap_cents":500,"offers":[{"from":"2027-03-01T20:00:00Z"}]}`

test "a file of sponsors is read" {
  expect parse("[{acme}]")
    == [Sponsor { name: "Acme", cap_cents: 500, offers: [Offer { from: at("20:00:00") }] }]
}

test "a sponsor can't be given two caps" {
  expect parse("[{acme},{acme}]") fails ListedTwice { name: "Acme" }
}

test "a condition that's misspelled or can't be met is refused" {
  mistake = each(`"region":["North"]`, `"regions":[]`, `"until":"2027-03-01T20:00:00Z"`)
  expect parse("[{acme.replace(`"from"`, mistake + `,"from"`)}]") fails json.Error { .. }
}

test "a region can't be blank" {
  blank = each("", "  ", "\u{a0}")
  source = `[{"name":"Acme","cap_cents":1,"offers":[{"regions":["North","` + blank + `"]}]}]`
  expect parse(source) fails json.Error { path: "[0].offers[0].regions[1]", .. }
}

test "a null isn't taken for false among the sponsors" {
  source = `[{"name":"Acme","cap_cents":10000,"offers":[{"first_time_only":null}]}]`
  expect parse(source) fails json.Error { path: "[0].offers[0].first_time_only", .. }
}

fn is_accepted(cap_cents: Int, percent: Int) -> Bool {
  offer = json.object().put("percent", percent).finish()
  _ = parse(
    "[\{\"name\":\"Acme\",\"cap_cents\":{cap_cents},\"offers\":[{offer}]}]"
  ) catch json.Error { .. } {
    return false
  }

  true
}

test is_accepted {
  0, 1                      => true
  1_000_000_000_000, 10_000 => true
  -1, 100                   => false
  1_000_000_000_001, 100    => false
  500, 0                    => false
  500, 10_001               => false
}
