// The calls that the coordinator plans, and the callers make.
import backoff
import ../thanks { ThankYou }

// The time between two tries, whether a call went wrong or found its payment pending.
const first_delay = 1s
const longest_delay = 30s

// A call to make about the gift at this position, and how often it has been tried.
pub data Job<T> {
  at: Size,
  subject: T,
  tries: Size = 0,
  is_retry: Bool = false,  // Its last try went wrong, which a payment that's pending doesn't.
}

// An early thank-you has no words until its first try.
pub type Message = unworded | worded(ThankYou)

// A check's subject is the gift's id.
pub type Work = check(Job<Text>) | thank(Job<Message>)

pub fn Work.at(self) -> Size {
  match self {
    :check(job) => job.at
    :thank(job) => job.at
  }
}

// Returns the time until the next try, which is longer the more tries there have been.
pub fn Work.count_try(edit self, went_wrong: Bool) -> Duration {
  match edit self {
    :check(job) => job.count_try(went_wrong)
    :thank(job) => job.count_try(went_wrong)
  }
}

fn Job.count_try(edit self, went_wrong: Bool) -> Duration {
  @is_retry = went_wrong
  @tries += 1
  backoff.delay_after(@tries, first_delay, longest_delay)
}
