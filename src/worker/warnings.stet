// The log of calls that went wrong.
import rate_limit
import system
import ../trouble { Trouble }
import ./jobs { Work }

// An outage fails every call, so only a sample of the failures is logged. Each service has its own
// allowance, so that one's failures can't hide the other's.
const check_limit = rate_limit.WindowLimit { n: 3, per: 1m }
const message_limit = rate_limit.WindowLimit { n: 2, per: 1m }

pub type Warnings { checks: rate_limit.Window, messages: rate_limit.Window }

pub fn Warnings.new() -> Warnings {
  Warnings { checks: rate_limit.Window.new(), messages: rate_limit.Window.new() }
}

pub fn Warnings.log(edit self, work: Work, gift_id: Str, cause: Trouble) {
  decision = match work {
    :check(_) => @checks.try_take(check_limit, Clock.monotonic())
    :thank(_) => @messages.try_take(message_limit, Clock.monotonic())
  }

  if decision is not :allowed { return }
  action: LogLine = match work {
    :check(_) => "check payment {gift_id}"
    :thank(_) => "send the thank-you for {gift_id}"
  }

  Log.line("matchgift: can't {action}, and will try again: {system.unquoted_line(cause.reason)}")
}
