// The calls that are due to one service, and which of them goes next. A retry is a call whose last
// try went wrong. While both are waiting, retries and other calls each get half of the service's
// time, so neither kind can starve the other.
//
// The other calls go in order, except that once one of them goes wrong, those that are waiting
// behind it are in doubt. Later ones may pass them, until one of the doubtful goes well.
import tasks
import ./trouble { Trouble }

const call_time_limit = 10s  // This is the HTTP client's.

// What a call takes of a service, counted as time in one of its slots for calls.
pub data Costs {
  least: Duration = 0s,  // A turn of the pace keeps every slot from starting another call.
  rest: Duration = 0s,   // The slot stays empty for this long after a call.
}

fn Costs.of(self, duration: Duration) -> Duration { max(duration + @rest, @least) }

type Lane = fresh | doubtful | retries

// A call that's under way.
pub type Start { lane: Lane, at: MonotonicTime }

pub fn Start.is_retry(self) -> Bool { @lane is :retries }

pub port type Waitlist<T: Owned> {
  costs: Costs,
  added: tasks.Notify,
  fresh: Deque<T> = Deque(),
  doubtful: Deque<T> = Deque(),
  retries: Deque<T> = Deque(),
  retries_resume_at: MonotonicTime = MonotonicTime.distant_past(),
  lead: Duration = 0s,  // The other calls that have ended cost this much more than the retries.
  surplus: Int = 0,     // This many more of them are under way.
  was_last_a_retry: Bool = true,
  right_of_way: Duration = 0s,  // Fresh calls go before any others until they have cost this much.
}

pub fn new<T: Owned>(costs: Costs) -> Waitlist<T> { Waitlist { costs, added: tasks.Notify.new() } }

spec fn Waitlist.size(self) -> Int { @fresh.size + @doubtful.size + @retries.size }

pub fn Waitlist.add(edit self, take call: T, is_retry: Bool) {
  claim @size() == (old self).size() + 1

  if is_retry { @retries.push_back(call) } else { @fresh.push_back(call) }
  @added.wake_all()
}

pub fn Waitlist.time_until_call(self, now: MonotonicTime) -> Duration {
  if @has_other() { return 0s }
  if @retries.is_empty() { forever } else { max(@retries_resume_at - now, 0s) }
}

fn Waitlist.has_other(self) -> Bool { not @fresh.is_empty() or not @doubtful.is_empty() }

fn Waitlist.has_retry(self, now: MonotonicTime) -> Bool {
  not @retries.is_empty() and now >= @retries_resume_at
}

internal fn Waitlist.notify(self) -> tasks.Notify { @added }

// Another task may take the call first.
pub fn wait_for_call<T: Owned>(calls: port Waitlist<T>) {
  loop {
    delay = calls.time_until_call(Clock.monotonic())
    if delay == 0s { return }
    _ = calls.notify().wait(delay)
    if tasks.cancel_reason() is some(reason) { fail reason }
  }
}

// Removes the call that should go next. Start it at once, and pass its Start to `finish`.
pub fn Waitlist.start(edit self, now: MonotonicTime) -> (T, Start)? {
  claim @size() == (old self).size() - if result is none { 0 } else { 1 }

  // A pause holds back every retry, and nothing else.
  claim (result is none) == ((old self).time_until_call(now) > 0s)
  claim if now < @retries_resume_at { @retries.size == old @retries.size }

  lane = @next_lane(now)
  call = try match lane {
    :fresh => @fresh.pop_front()
    :doubtful => @doubtful.pop_front()
    :retries => @retries.pop_front()
  }

  // A doubtful call may use up all the time that's due to its kind, so fresh ones get some on
  // credit.
  if lane is :doubtful { @right_of_way = @costs.of(call_time_limit) * 2 }
  @was_last_a_retry = lane is :retries
  @surplus += if lane is :retries { -1 } else { 1 }
  (call, Start { lane, at: now })
}

fn Waitlist.next_lane(self, now: MonotonicTime) -> Lane {
  if not @fresh.is_empty() and @right_of_way > 0s { return :fresh }
  if @has_retry(now) and (not @has_other() or @is_retry_owed()) { return :retries }
  if @doubtful.is_empty() { :fresh } else { :doubtful }
}

fn Waitlist.is_retry_owed(self) -> Bool {
  // Any call that's under way may time out. If they counted for less, one kind could fill every
  // slot before the first of them ended.
  lead = @lead + @costs.of(call_time_limit) * @surplus
  lead > 0s or (lead == 0s and not @was_last_a_retry)
}

pub fn Waitlist.finish(edit self, start: Start, problem: Trouble?, now: MonotonicTime) {
  claim @size() == (old self).size()
  claim @retries_resume_at >= old @retries_resume_at
  claim if problem is some(cause) { @retries_resume_at >= now + cause.pause }

  if problem is some(cause) {
    @retries_resume_at = max(@retries_resume_at, now + cause.pause)
  }

  cost = @costs.of(now - start.at)
  @lead += if start.lane is :retries { -cost } else { cost }
  @surplus -= if start.lane is :retries { -1 } else { 1 }
  if start.lane is :fresh { @right_of_way = max(@right_of_way - cost, 0s) }

  if start.lane is :fresh and problem is not none { @join_lanes() }
  if start.lane is :doubtful and problem is none {
    @join_lanes()
    swap(edit @fresh, edit @doubtful)
    @right_of_way = 0s
  }

  // A kind with no call that may go saves up no time. Nor is a lone call made to pay for earlier
  // ones.
  if not @has_retry(now) { @lead = min(@lead, 0s) }
  if not @has_other() {
    @lead = 0s
    @right_of_way = 0s
  }
}

// Moves the fresh calls to the back of the doubtful ones.
fn Waitlist.join_lanes(edit self) {
  if @doubtful.is_empty() { swap(edit @fresh, edit @doubtful) }
  while take @fresh.pop_front() is some(call) { @doubtful.push_back(call) }
}
