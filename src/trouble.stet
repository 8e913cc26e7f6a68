// A call to another service that didn't work this time, and will be made again.
import web

// A mistaken Retry-After mustn't stall the appeal for the rest of the night.
const longest_pause = 5m

pub data Trouble {
  reason: Text,
  status: u16? = none,   // This is none unless the service answered with an error.
  pause: Duration = 0s,  // This is how long the service asked to be left alone.
}

// Whether its pause may be meant for every call to the service. If it isn't, only retries wait, or
// one gift that always asks for a pause would keep all the others waiting.
pub fn Trouble.may_concern_all(self, was_retry: Bool) -> Bool {
  not was_retry and @status is not some(400 | 404 | 409)
}

pub fn require_success(take sent: web.SendResult) -> web.Response {
  match take sent {
    :response(response) if response.ok() => response
    :response(response) => fail Trouble {
      reason: "status {response.status}",
      status: response.status,
      pause: response.retry_after(Clock.now(), longest_pause) else 0s,
    }
    other => fail Trouble { reason: other.describe() }
  }
}
