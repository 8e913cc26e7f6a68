// How fast thank-you messages may go.
import rate_limit
import ../time_account { Costs }

// The least time between two messages.
pub type Interval = Duration where 1ms <= it <= 1h

pub data Pace {
  interval: Interval,
  is_strict: Bool,  // Messages go one at a time, and the interval counts from the end of each.
}

// The time from one message's turn to the next. One call may take longer than another to reach the
// service, so there's a margin, unless the interval counts from the end of each.
pub fn Pace.turn_length(self) -> Duration {
  if @is_strict { @interval } else { @interval + min(@interval / 10, 1s) }
}

// How long no message may start after a try has ended.
pub fn Pace.rest(self) -> Duration {
  if @is_strict { @interval } else { 0s }
}

// How many messages may be under way at once.
pub fn Pace.senders(self, max_calls: Size) -> Size {
  if @is_strict { 1 } else { max_calls }
}

pub fn Pace.limiter(self) -> rate_limit.Limiter {
  rate_limit.Limiter.new(rate_limit.WindowLimit { n: 1, per: @turn_length() }, margin: 0s)
}

pub fn Pace.costs(self, max_calls: Size) -> Costs {
  Costs { least: @turn_length() * @senders(max_calls), rest: @rest() }
}
