// The calls that are due to one service, and which of them goes next. A retry is a call whose last
// try went wrong. While both are waiting, retries and other calls each get half of the service's
// time, so neither kind can starve the other.
import tasks

const call_time_limit = 10s  // This is the HTTP client's.

// What a call takes of a service, counted as time in one of its slots for calls.
pub data Costs {
  least: Duration = 0s,  // A turn of the pace keeps every slot from starting another call.
  rest: Duration = 0s,   // The slot stays empty for this long after a call.
}

fn Costs.of(self, duration: Duration) -> Duration { max(duration + @rest, @least) }

pub type Lane = others | retries

// A call that's under way.
pub data Start { lane: Lane, at: MonotonicTime }

pub port type Waitlist<T: Owned> {
  costs: Costs,
  added: tasks.Notify,
  others: Deque<T> = Deque(),
  retries: Deque<T> = Deque(),
  lead: Duration = 0s,  // The other calls that have ended cost this much more than the retries.
  surplus: Int = 0,     // This many more of them are under way.
  was_last_a_retry: Bool = true,
}

pub fn new<T: Owned>(costs: Costs) -> Waitlist<T> { Waitlist { costs, added: tasks.Notify.new() } }

pub fn Waitlist.add(edit self, take call: T, is_retry: Bool) {
  if is_retry { @retries.push_back(call) } else { @others.push_back(call) }
  @added.wake_all()
}

pub fn Waitlist.has_call(self) -> Bool { not @others.is_empty() or not @retries.is_empty() }

internal fn Waitlist.notify(self) -> tasks.Notify { @added }

// Another task may take the call first.
pub fn wait_for_call<T: Owned>(calls: port Waitlist<T>) {
  if not calls.notify().wait_until(() => calls.has_call()) { fail NoAnswer {} }
}

// Removes the call that should go next. Start it at once, and pass its Start to `finish`.
pub fn Waitlist.start(edit self, now: MonotonicTime) -> (T, Start)? {
  lane = @next_lane()
  call = try match lane {
    :others => @others.pop_front()
    :retries => @retries.pop_front()
  }

  @was_last_a_retry = lane is :retries
  @surplus += if lane is :retries { -1 } else { 1 }
  (call, Start { lane, at: now })
}

fn Waitlist.next_lane(self) -> Lane {
  if @retries.is_empty() { return :others }
  if @others.is_empty() { return :retries }

  // Any call that's under way may time out. If they counted for less, one kind could fill every
  // slot before the first of them ended.
  lead = @lead + @costs.of(call_time_limit) * @surplus
  if lead > 0s or (lead == 0s and not @was_last_a_retry) { :retries } else { :others }
}

pub fn Waitlist.finish(edit self, start: Start, now: MonotonicTime) {
  cost = @costs.of(now - start.at)
  @lead += if start.lane is :retries { -cost } else { cost }
  @surplus -= if start.lane is :retries { -1 } else { 1 }

  // A kind with no call waiting saves up no time. Nor is a lone call made to pay for earlier ones.
  if @retries.is_empty() { @lead = min(@lead, 0s) }
  if @others.is_empty() { @lead = 0s }
}
