import ./sponsors { Offer }

const sample = `{"pledge":"p1","sponsor":"Acme","add_cents":500,"offers":[{"percent":200}]}`

test "a pledge is read" {
  expect parse(sample)
    == Pledge { id: "p1", sponsor: "Acme", add_cents: 500, offers: [Offer { percent: 200 }] }
}

test "its money or its offers may be left out or null, but not both" {
  (no_money, no_offers) = (each("", `,"add_cents":null`), each("", `,"offers":null`))
  start = `{"pledge":"p1","sponsor":"Acme"`
  expect parse(start + no_money + `,"offers":[{}]}`)
    == Pledge { id: "p1", sponsor: "Acme", offers: [Offer {}] }
  expect parse(start + no_offers + `,"add_cents":1}`)
    == Pledge { id: "p1", sponsor: "Acme", add_cents: 1 }
  expect parse(start + no_money + no_offers + "}") fails json.Error { .. }
}

test "a field that's wrong or unknown is named" {
  (right, wrong, path) = each(
    (`"p1"`, `"p 1"`, "pledge"),
    (`"p1"`, "null", "pledge"),
    (`"Acme"`, `" "`, "sponsor"),
    (`"sponsor":"Acme",`, "", "sponsor"),
    ("500", "0", "add_cents"),
    ("500", "-5", "add_cents"),
    ("500", "2.5", "add_cents"),
    ("500", "1000000000001", "add_cents"),
    ("500", `500,"add_cents":500`, "add_cents"),
    (`[{"percent":200}]`, "[]", "offers"),
    (`"offers"`, `"offer"`, "offer"),
    (`"percent"`, `"region"`, "offers[0].region"),
    (`"percent":200`, `"first_time_only":null`, "offers[0].first_time_only"),
  )
  line = sample.replace(right, wrong)
  expect is_pledge(line)
  expect parse(line) fails json.Error { path: refused_at, .. } and refused_at == path
}

test is_pledge {
  `{"pledge":"p1"}`           => true
  `{"pledge":"p1","id":"a"}`  => false
  `{"pledge":"p1","id":null}` => false
  `{"sponsor":"Acme"}`        => false
  `{"note":{"pledge":"p1"}}`  => false
  `["pledge"]`                => false
  `{"pledge":"p1"`            => false
}
