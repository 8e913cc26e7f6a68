const sample =
  `{"id":"g-1","donor":"ann","cents":2500,"given_at":"2027-03-01T21:00:00+01:00","tv":2}`

test "a donation needs no region or first_time, and may have other fields" {
  donation = parse(sample)
  expect donation.id == "g-1" and donation.donor == "ann" and donation.cents == 2500
  expect "{donation.given_at}" == "2027-03-01T20:00:00.000Z"
  expect donation.region is none and not donation.first_time
}

fn outcome_of(members: [Text]) -> Donation? {
  parse("\{{members.join(",")}}") catch json.Error { .. } { none }
}

test "a null says just what leaving the field out does, for any of the fields" (
  donation: Donation,
) {
  fields: List<(Text, Text)> = [
    ("id", json.quote(donation.id)),
    ("donor", json.quote(donation.donor)),
    ("cents", "{donation.cents}"),
    ("given_at", json.quote("{donation.given_at}")),
    ("region", json.encode(donation.region)),
    ("first_time", "{donation.first_time}"),
  ]
  members = fields.map(((name, value)) => "\"{name}\":{value}")
  expect outcome_of(members) == donation

  for at, (name, _) in fields {
    others = members[..at] + members[at + 1..]
    expect outcome_of(others + ["\"{name}\":null"]) == outcome_of(others)
  }
}

test "an amount has to be a whole number of cents, in range" {
  cents = each("0", "-5", "25.5", "10000000001", "9223372036854775808", `"25"`)
  expect parse(sample.replace("2500", cents)) fails json.Error { path: "cents", .. }
}

test "an id can't reach another path or header" {
  id = each("", "..", "a/b", "a b", `a\r\nb`, "é")
  expect parse(sample.replace("g-1", id)) fails json.Error { path: "id", .. }
}

test "an id has at most 200 characters" {
  expect parse(sample.replace("g-1", "g".repeat(200))).id.size == 200
  expect parse(sample.replace("g-1", "g".repeat(201))) fails json.Error { path: "id", .. }
}
