// The calls that are due to one service, and which of them goes next. They wait in three lanes,
// each in order, and time_account.stet shares the service's time so that none can starve another.
//
// - A retry is a call whose last try went wrong.
// - Any other call starts out fresh.
// - Once a fresh call goes wrong, those that are waiting behind it become doubtful, so that later
//   ones may pass them. They're fresh again, and back in front, as soon as one of them goes well.
import tasks
import ./time_account { Costs, Lane, TimeAccount }
import ./trouble { Trouble }

// A call that's under way.
pub type Start { lane: Lane, at: MonotonicTime }

pub fn Start.is_retry(self) -> Bool { @lane is :retries }

pub port type Waitlist<T: Owned> {
  account: TimeAccount,
  added: tasks.Notify,
  fresh: Deque<T> = Deque(),
  doubtful: Deque<T> = Deque(),
  retries: Deque<T> = Deque(),
  retries_resume_at: MonotonicTime = MonotonicTime.distant_past(),
}

pub fn new<T: Owned>(costs: Costs) -> Waitlist<T> {
  Waitlist { account: TimeAccount.new(costs), added: tasks.Notify.new() }
}

spec fn Waitlist.size(self) -> Int { @fresh.size + @doubtful.size + @retries.size }

pub fn Waitlist.add(edit self, take call: T, is_retry: Bool) {
  claim @size() == (old self).size() + 1

  if is_retry { @retries.push_back(call) } else { @fresh.push_back(call) }
  @added.wake_all()
}

pub fn Waitlist.time_until_call(self, now: MonotonicTime) -> Duration {
  if @has_other() { return 0s }
  if @retries.is_empty() { forever } else { max(@retries_resume_at - now, 0s) }
}

fn Waitlist.has_other(self) -> Bool { not @fresh.is_empty() or not @doubtful.is_empty() }

fn Waitlist.has_retry(self, now: MonotonicTime) -> Bool {
  not @retries.is_empty() and now >= @retries_resume_at
}

internal fn Waitlist.notify(self) -> tasks.Notify { @added }

// Another task may take the call first.
pub fn wait_for_call<T: Owned>(calls: port Waitlist<T>) {
  loop {
    delay = calls.time_until_call(Clock.monotonic())
    if delay == 0s { return }
    _ = calls.notify().wait(delay)
    if tasks.cancel_reason() is some(reason) { fail reason }
  }
}

// Removes the call that should go next. Start it at once, and pass its Start to `finish`.
pub fn Waitlist.start(edit self, now: MonotonicTime) -> (T, Start)? {
  claim @size() == (old self).size() - if result is none { 0 } else { 1 }

  // A pause holds back every retry, and nothing else.
  claim (result is none) == ((old self).time_until_call(now) > 0s)
  claim if now < @retries_resume_at { @retries.size == old @retries.size }

  lane = @next_lane(now)
  call = try match lane {
    :fresh => @fresh.pop_front()
    :doubtful => @doubtful.pop_front()
    :retries => @retries.pop_front()
  }

  @account.note_start(lane)
  (call, Start { lane, at: now })
}

fn Waitlist.next_lane(self, now: MonotonicTime) -> Lane {
  if not @fresh.is_empty() and @account.has_right_of_way() { return :fresh }
  if @has_retry(now) and (not @has_other() or @account.is_retry_owed()) { return :retries }
  if @doubtful.is_empty() { :fresh } else { :doubtful }
}

pub fn Waitlist.finish(edit self, start: Start, problem: Trouble?, now: MonotonicTime) {
  claim @size() == (old self).size()
  claim @retries_resume_at >= old @retries_resume_at
  claim if problem is some(cause) { @retries_resume_at >= now + cause.pause }

  if problem is some(cause) { @pause_retries(until: now + cause.pause) }
  @update_doubt(start.lane, went_well: problem is none)
  @account.note_end(start.lane, now - start.at)
  @account.forgive(has_retry: @has_retry(now), has_other: @has_other())
}

fn Waitlist.pause_retries(edit self, until: MonotonicTime) {
  @retries_resume_at = max(@retries_resume_at, until)
}

// Moves the waiting calls into doubt or out of it, now that a call from this lane has ended.
fn Waitlist.update_doubt(edit self, lane: Lane, went_well: Bool) {
  if lane is :fresh and not went_well {
    @doubtful = @take_others()
  } else if lane is :doubtful and went_well {
    @fresh = @take_others()
    @account.end_right_of_way()
  }
}

// Removes all the calls but the retries, and returns them in the order that they were added.
fn Waitlist.take_others(edit self) -> Deque<T> {
  // A long lane is handed over whole, since this may run after every call.
  if @doubtful.is_empty() { return replace(edit @fresh, Deque()) }

  while take @fresh.pop_front() is some(call) { @doubtful.push_back(call) }
  replace(edit @doubtful, Deque())
}
