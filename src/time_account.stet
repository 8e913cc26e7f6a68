// How one service's time is shared among the lanes of a waitlist. There are two rules.
//
// 1. Retries get half, and the other calls get half. Each call is charged what it cost once it has
//    ended, and a whole timeout while it's under way. The kind that has been charged less goes
//    next, and in a tie they take turns. A kind saves up no time while it has no call that may go.
//
// 2. Fresh calls that are waiting get at least two thirds of the other calls' half. One doubtful
//    call may use up all that's due to its kind, so each that starts gives the fresh ones the right
//    of way, even over retries, until they have cost two timeouts. That time is charged under the
//    first rule too, so the retries get it back later.

const call_time_limit = 10s  // This is the HTTP client's.

// A doubtful call costs one timeout at most. Two for the fresh calls are two thirds of their kind's
// half, which is a third of the service's time.
const timeouts_of_right_of_way = 2

// waitlist.stet says which calls are in each.
pub type Lane = fresh | doubtful | retries

// What a call takes of a service, counted as time in one of its slots for calls.
pub data Costs {
  least: Duration = 0s,  // A turn of the pace keeps every slot from starting another call.
  rest: Duration = 0s,   // The slot stays empty for this long after a call.
}

fn Costs.of(self, duration: Duration) -> Duration { max(duration + @rest, @least) }

pub type TimeAccount {
  costs: Costs,
  lead: Duration = 0s,  // The other calls that have ended cost this much more than the retries.
  surplus: Int = 0,     // This many more of them are under way.
  was_last_a_retry: Bool = true,
  right_of_way: Duration = 0s,  // This is what's left of it.
}

pub fn TimeAccount.new(costs: Costs) -> TimeAccount { TimeAccount { costs } }

// Which way a call in this lane moves `lead` and `surplus`.
fn Lane.sign(self) -> Int {
  if self is :retries { -1 } else { 1 }
}

pub fn TimeAccount.is_retry_owed(self) -> Bool {
  // If the calls under way counted for less, one kind could fill every slot before the first of
  // them ended.
  lead = @lead + @costs.of(call_time_limit) * @surplus
  lead > 0s or (lead == 0s and not @was_last_a_retry)
}

pub fn TimeAccount.has_right_of_way(self) -> Bool { @right_of_way > 0s }

pub fn TimeAccount.note_start(edit self, lane: Lane) {
  @surplus += lane.sign()
  @was_last_a_retry = lane is :retries
  if lane is :doubtful {
    @right_of_way = @costs.of(call_time_limit) * timeouts_of_right_of_way
  }
}

pub fn TimeAccount.note_end(edit self, lane: Lane, duration: Duration) {
  cost = @costs.of(duration)
  @surplus -= lane.sign()
  @lead += cost * lane.sign()
  if lane is :fresh { @right_of_way = max(@right_of_way - cost, 0s) }
}

pub fn TimeAccount.end_right_of_way(edit self) { @right_of_way = 0s }

// Writes off what's owed to a kind that has no call that may go. Once no other call is waiting, it
// writes off what those owe too, so that a lone one isn't made to pay for earlier ones.
pub fn TimeAccount.forgive(edit self, has_retry: Bool, has_other: Bool) {
  if not has_retry { @lead = min(@lead, 0s) }
  if not has_other {
    @lead = 0s
    @end_right_of_way()
  }
}
