// The sponsors' files and the feeds that tests give the program.
import json
import server/scenarios { FakeResponse, Peers, write_file }
import ./fake_services { Services }

with Peers = Services.new()

// A drawn delay, in tenths of a second.
pub type Tenths = Int where 0 <= it <= 40

// ## Sponsors

pub fn write_acme(cap_cents: Int) {
  write_file("sponsors.json", `[{"name":"Acme","offers":[{}],"cap_cents":` + "{cap_cents}}]")
}

pub fn write_acme_for_munich() {
  write_file(
    "sponsors.json",
    `[{"name":"Acme","cap_cents":1500,"offers":[{"regions":["München"]}]}]`,
  )
}

// Acme matches every gift, and Borealis matches half of a first one.
pub fn two_sponsors(acme_cap: Int, borealis_cap: Int) -> Text {
  acme = `{"name":"Acme","offers":[{}],"cap_cents":`
  borealis = `{"name":"Borealis","offers":[{"percent":50,"first_time_only":true}],"cap_cents":`
  "[{acme}{acme_cap}},{borealis}{borealis_cap}}]"
}

// ## Lines of the feed

pub const anns_gift =
  `{"id":"1001","donor":"ann@example.org","cents":100,"given_at":"2027-03-01T09:00:00Z"}`

pub fn gift(id: Str, cents: Int, first_time: Bool = false) -> Text {
  json.object()
      .put("id", id)
      .put("donor", "{id}@example.org")
      .put("cents", cents)
      .put("first_time", first_time)
      .put("given_at", "2027-03-01T09:00:00Z")
      .finish()
    + "\n"
}

// The payment service says that this gift has cleared.
pub fn cleared_gift(id: Str, cents: Int) -> Text {
  Peers.end_payment(id, "cleared")
  gift(id, cents)
}

pub fn cleared_gifts(count: Int) -> Text {
  List.filled_by(count, n => cleared_gift("g{n}", 1)).join("")
}

pub fn cleared_gift_from(id: Str, cents: Int, region: Str) -> Text {
  Peers.end_payment(id, "cleared")
  gift(id, cents).replace(`"first_time":false`, "\"region\":{json.quote(region)}")
}

// Returns a gift whose calls to one service get the earlier answers, and then this one for ever.
pub fn gift_answered(
  id: Str,
  service: Str,
  answer: FakeResponse,
  earlier: [FakeResponse] = [],
) -> Text {
  Peers.script(service, earlier.map(each => some(each)), then: answer, gift: id)
  cleared_gift(id, 100)
}

pub fn gifts_answered(prefix: Str, count: Int, service: Str, answer: FakeResponse) -> Text {
  List.filled_by(count, n => gift_answered("{prefix}{n}", service, answer)).join("")
}

pub fn top_up(cents: Int) -> Text {
  `{"pledge":"p1","sponsor":"Acme","add_cents":` + "{cents}}\n"
}

// Sets up three gifts that ask for more than the cap, and one that comes late. Returns the three.
pub fn contested_feed() -> Text {
  Peers.end_payment("a", "failed", after: 2s)
  for id in ["b", "c", "late"] { Peers.end_payment(id, "cleared") }
  gift("a", 30) + gift("b", 60) + gift("c", 60)
}
