// The calls that the coordinator plans, and the callers make.
import ../thanks { ThankYou }

// A call to make about the gift at this position, and how often it has been tried.
pub data Job<T> {
  at: Size,
  subject: T,
  tries: Size = 0,
  is_retry: Bool = false,  // Its last try went wrong, which a payment that's pending doesn't.
}

// An early thank-you has no words until its first try.
pub type Work = check(Job<Text>) | thank(Job<ThankYou?>)

pub fn Job.count_try(edit self, went_wrong: Bool) -> Size {
  @is_retry = went_wrong
  @tries += 1
  @tries
}
