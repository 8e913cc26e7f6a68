// Fakes of the payment and message services, which a test reaches as `Peers`.
import json
import server/scenarios { Behavior, FakeResponse, PeerRequest, Peers }
import ../thanks { Letter }

// A payment is pending until its `ends_at`, and one that isn't listed is unknown.
data FakePayment { outcome: Text, ends_at: Moment }

// A call that reached a service, whatever its answer was.
pub data Call {
  service: Text,
  gift: Text,
  key: Text?,
  at: Moment,
  answered_at: Moment,
  status: Int,
}

// A call's 10 s began before it reached the service, by the time that the fake takes to connect.
pub fn Call.ended_at(self) -> Moment { min(@answered_at, @at + 10s - 1010us) }

// A fake counts its delays in whole milliseconds, so it may answer this long before `answered_at`.
pub const timing_error = 1ms

// Answers to give in place of the usual ones: these in turn, and `then` for ever after. A none
// leaves the call to be answered as usual.
data Script { answers: List<FakeResponse?>, then: FakeResponse? }

pub shared type Services {
  payments: Map<Text, FakePayment> = Map(),
  pub readonly letters: Map<Text, Letter> = Map(),  // These are kept by their idempotency keys.
  pub readonly calls: List<Call> = [],
  scripts: Map<(Text, Text?), Script> = Map(),  // Each is for a service, and one gift or any.
}

pub fn Services.new() -> Services { Services {} }

pub Services is Peers {
  fn respond(edit self, request: PeerRequest) -> FakeResponse {
    expect request.header("authorization") == "Bearer {request.peer}-token"
    (gift, response) = match request.route {
      ["GET", "payments", id] =>
        (copy id, @scripted_answer(request.peer, id) else @payment_status(id, request.at))
      ["POST", "messages"] => {
        id = request.text_at("gift")
        (id, @scripted_answer(request.peer, id) else @deliver(request))
      }
      else => return FakeResponse { status: 404 }
    }

    answered_at = request.at + Duration.from_ms(response.delay_ms)
    @calls.push(Call {
      service: request.peer,
      gift,
      key: request.header("idempotency-key"),
      at: request.at,
      answered_at,
      status: response.status,
    })

    response
  }
}

// Replaces the script for a service's calls about one gift, or else the one for its other calls.
pub fn Services.script(
  edit self,
  service: Str,
  take answers: List<FakeResponse?> = [],
  take then: FakeResponse? = none,
  take gift: Text? = none,
) {
  @scripts[(service, gift)] = Script { answers, then }
}

pub fn Services.clear_scripts(edit self) { @scripts.clear() }

fn Services.scripted_answer(edit self, service: Text, gift: Text) -> FakeResponse? {
  edit script = @scripts.get((service, gift)) else @scripts.get((service, none)) else return none
  if script.answers.is_empty() { script.then } else { script.answers.remove(0) }
}

pub fn Services.calls_to(self, service: Str) -> List<Call> {
  @calls.filter(call => call.service == service)
}

pub fn Services.tries_of(self, service: Str, gift_id: Str) -> List<Call> {
  @calls.filter(call => call.service == service and call.gift == gift_id)
}

// Returns when the last answer about a gift's payment was given.
pub fn Services.learned_at(self, gift_id: Str) -> Moment {
  @tries_of("payments", gift_id).last()?.answered_at else panic("it has been checked")
}

// Returns the time from the start of each call to the start of the next.
pub fn gaps_between(calls: [Call]) -> List<Duration> {
  List.filled_by(max(calls.size - 1, 0), n => calls[n + 1].at - calls[n].at)
}

// Returns the whole seconds from each answer to the next call.
pub fn rests_between(calls: [Call]) -> List<Int> {
  List.filled_by(max(calls.size - 1, 0), n => (calls[n + 1].at - calls[n].answered_at).seconds())
}

fn Services.payment_status(self, id: Str, now: Moment) -> FakeResponse {
  payment = @payments.get(id) else return FakeResponse { status: 404 }
  status = if now < payment.ends_at { "pending" } else { payment.outcome }
  FakeResponse { body: json.object().put("status", status).finish(), delay_ms: 100 }
}

fn Services.deliver(edit self, request: PeerRequest) -> FakeResponse {
  letter = json.try_decode<Letter>(request.body) else panic("a message is a letter")
  key = request.header("idempotency-key") else panic("a message has a key")

  // Nobody is thanked before their payment has cleared, thanked twice, or told two things.
  expect @payments.get(letter.gift) is some(paid)
    and paid.outcome == "cleared"
    and paid.ends_at <= request.at
  expect @letters.all((other_key, other) => (other_key == key) == (other.gift == letter.gift))
  expect (@letters.get(key) else letter) == letter

  // The donor of the gift with this id can't be reached.
  if letter.gift == "moved" { return FakeResponse { status: 422 } }
  @letters[key] = letter
  FakeResponse { status: 202, delay_ms: 500 }
}

// Returns each gift that has been thanked, and the match that its donor was told of.
pub fn Services.told(self) -> List<(Text, Int)> {
  @letters.map((_, letter) => (letter.gift, letter.matches.sum(each => each.cents))).sorted()
}

pub fn Services.letter_for(self, gift_id: Str) -> Letter {
  @letters.values().first_where(letter => letter.gift == gift_id) else panic("it has been thanked")
}

pub fn Services.end_payment(edit self, id: Str, outcome: Str, after: Duration = 0s) {
  @payments[id] = FakePayment { outcome, ends_at: Clock.now() + after }
}

pub const still_pending = FakeResponse { body: `{"status":"pending"}` }

pub fn asking_for_pause(status: Int, retry_after: Str) -> FakeResponse {
  FakeResponse { status, headers: [("retry-after", retry_after)] }
}

pub fn busy_for_a_minute() -> Behavior {
  Behavior { response: :status(429), headers: [("retry-after", "60")] }
}
