// What the other tasks tell the coordinator.
import queue
import tasks
import ../donations { Donation }
import ../pledges { Pledge }
import ../pools { Outcome }
import ../thanks { Delivery }
import ../trouble { Trouble }
import ./jobs { Work }

const capacity = 1024

// `at` is a gift's position in the order of arrival.
pub type Event =
  | donated(line_number: Int, Donation)
  | pledged(line_number: Int, Pledge)
  | unreadable(line_number: Int, reason: LogLine)
  | feed_ended
  | settled(at: Size, Outcome)
  | overdue(at: Size)    // The gift has been cleared for as long as its thank-you may wait.
  | first_try(at: Size)  // Its early thank-you has a turn, and is waiting for its words.
  | thanked(at: Size, Delivery)
  | put_off(Work, Trouble?)

// A full Inbox holds up the feed.
pub shared port Inbox = queue.Queue<Event> { handle }

pub fn new() -> queue.Queue<Event> { queue.Queue<Event>.new(capacity) }

fn events(take request: queue.Request<Event>) -> queue.Response<Event> { Inbox.handle(request) }

pub fn tell_coordinator(take event: Event) {
  if not queue.put(events, event) { fail NoAnswer {} }
}

// Waits for at least one event, and returns an empty list if none comes in time.
pub fn next_events(time_limit: Duration) -> List<Event> {
  next = tasks.limit_waits(time_limit, () => queue.pop_many(events, capacity))
  if tasks.cancel_reason() is some(reason) { fail reason }
  if take next is :ok(batch) { batch } else { [] }
}
