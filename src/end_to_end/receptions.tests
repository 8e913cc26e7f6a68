// Drawn ways for the message service to receive each thank-you, and what should come of them.
import server/scenarios { FakeResponse, Peers }
import ./fake_services { Services }
import ./inputs { cleared_gifts }

with Peers = Services.new()

// A call that takes 10 s has timed out, whatever the answer would have been.
table Reaction    | status: Int | delay_ms: Int {
  bad_request     | 400         | 0
  conflict        | 409         | 300
  slow_refusal    | 400         | 8000
  accepted        | 200         | 50
  slow_acceptance | 200         | 8000
  unreachable     | 422         | 0
  forbidden       | 403         | 0
  slow_error      | 500         | 8000
  hung_up         | 0           | 0
  too_late        | 400         | 12_000
}

fn Reaction.answer(self) -> FakeResponse { FakeResponse { status: @status, delay_ms: @delay_ms } }

type Reactions = List<Reaction> where it.size <= 5
type LastingReaction = Reaction where it is not :forbidden | :slow_error | :hung_up | :too_late
type Refusals = Int where 0 <= it <= 4

// How the service answers one gift's thank-you: with some refusals, then in any ways, and then in
// one way for ever.
type Reception { refusals: Refusals, then: Reactions, at_last: LastingReaction }
pub type Receptions = List<Reception> where 1 <= it.size <= 4

pub fn feed_with(receptions: [Reception]) -> Text {
  for n, reception in receptions {
    reactions = List.filled(reception.refusals, Reaction.conflict) + reception.then
    answers = reactions.map(reaction => some(reaction.answer()))
    Peers.script("messages", answers, then: reception.at_last.answer(), gift: "g{n}")
  }

  cleared_gifts(receptions.size)
}

// Returns what has become of a thank-you, from the tries that had ended by then.
pub fn standing_of(gift_id: Str, by: Moment) -> Text {
  statuses = Peers.tries_of("messages", gift_id)
    .filter(call => call.ended_at() <= by)
    .map(call => if call.answered_at == call.ended_at() { call.status } else { 0 })
  match statuses {
    [.., 200] => "sent"
    [.., 422] => "undeliverable"
    [.., 400 | 409, 400 | 409, 400 | 409] => "waiting"
    else => "unfinished"
  }
}
