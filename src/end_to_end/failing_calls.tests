// Calls that keep failing, and how little they may hold up the others.
import server/scenarios { becomes_true, FakeResponse, HostProcess, Peers, wait }
import ../main { kill_run, start_on_open_feed, start_on_whole_feed, with_appeal }
import ./fake_services {
  asking_for_pause, gaps_between, rests_between, Services, still_pending, timing_error,
}
import ./inputs { cleared_gift, cleared_gifts, gift_answered, gifts_answered, Tenths, write_acme }
import ./outputs { report_rows }

with scenarios
with Peers = Services.new()

const ample_cap = 1_000_000_000
const too_slow = FakeResponse { delay_ms: 11_000 }

// Feeds a healthy gift, and expects a service to hear of it within a limit.
fn expect_call_within(limit: Duration, process: HostProcess, service: Str, id: Str) {
  process.type_text(cleared_gift(id, 100))
  wait(limit)
  expect not Peers.tries_of(service, id).is_empty()
}

test "checks that time out hold up a new gift for one timeout at most" {
  with_appeal(() => {
    write_acme(ample_cap)
    process = start_on_open_feed(gifts_answered("h", 300, "payments", too_slow))
    wait(200s)
    expect_call_within(10.1s, process, "payments", "new")

    // This one is pending at its first check.
    process.type_text(gift_answered("later", "payments", good_answer(0), earlier: [still_pending]))
    wait(25s)
    expect Peers.told() == [("later", 100), ("new", 100)]
    kill_run(process)
  })
}

test "messages that keep failing hold up a new donor for one timeout at most" {
  set_time_limit(120s)
  (count, answer, options) = each(
    (20, too_slow, "--strict-pace"),
    (300, too_slow, ""),
    (1500, FakeResponse { status: 400 }, ""),
    (1500, FakeResponse { status: 503 }, ""),
  )
  with_appeal(() => {
    write_acme(ample_cap)
    process = start_on_open_feed(gifts_answered("h", count, "messages", answer), options)
    wait(220s)
    for n in 0..3 { expect_call_within(10.4s, process, "messages", "new{n}") }
    kill_run(process)
  })
}

test "with a strict pace, a hundred donors are thanked within a minute among messages that time out" {
  with_appeal(() => {
    write_acme(ample_cap)
    process = start_on_open_feed(gifts_answered("h", 20, "messages", too_slow), "--strict-pace")
    wait(each(220s, 230s, 600s))
    process.type_text(gifts_answered("g", 100, "messages", FakeResponse { delay_ms: 50 }))
    wait(60s)
    calls = Peers.calls_to("messages")
    expect calls.count(call => call.gift.starts_with("g")) == 100
    for n in 1..calls.size {
      expect calls[n].at - calls[n - 1].ended_at() > 100ms - timing_error
    }

    kill_run(process)
  })
}

test "a retry doesn't wait for a long line of first tries" {
  with_appeal(() => {
    Peers.script("messages", [FakeResponse { status: 503 }])
    write_acme(ample_cap)
    process = start_on_open_feed(cleared_gifts(600))
    wait(6s)
    calls = Peers.calls_to("messages")
    expect Peers.tries_of("messages", calls[0].gift) is [first, second]
      and second.at - first.at <= 5s
    expect calls.size < 100
    kill_run(process)
  })
}

type Slots = Int where 1 <= it <= 4
type Seconds = Int where 0 <= it <= 9

// A service and the options for it.
type Setup { is_for_messages: Bool, max_calls: Slots, is_strict: Bool, is_slow: Bool }

fn Setup.service(self) -> Text {
  if @is_for_messages { "messages" } else { "payments" }
}

fn Setup.pace(self) -> Duration {
  if @is_slow { 7s } else { 1s }
}

fn Setup.options(self) -> Text {
  "--max-calls {@max_calls} --pace {@pace()} {if @is_strict { "--strict-pace" } else { "" }}"
}

// Returns how much of the service's time a call takes, if it lasts this long.
fn Setup.time_for(self, duration: Duration) -> Duration {
  if not @is_for_messages { return duration / @max_calls }
  if @is_strict { duration + @pace() } else { max(duration / @max_calls, @pace()) }
}

// Either service takes this for a good answer.
fn good_answer(delay: Seconds) -> FakeResponse {
  FakeResponse { body: `{"status":"cleared"}`, delay_ms: 1000 * delay }
}

// An error that takes this long, or else a timeout.
fn bad_answer(delay: Seconds?) -> FakeResponse {
  FakeResponse { status: 503, delay_ms: 1000 * (delay else 11) }
}

type BadAnswers = List<Seconds?> where 1 <= it.size <= 6
type LoneCalls = List<(Tenths, Seconds)> where 1 <= it.size <= 4

test "however many retries there are, a lone other call waits for one timeout and two paces at most" (
  setup: Setup,
  failing: BadAnswers,
  lone_calls: LoneCalls,
) {
  set_time_limit(120s)
  with_appeal(() => {
    service = setup.service()
    feed =
      List.filled_by(failing.size, n => gifts_answered("h{n}-", 4, service, bad_answer(failing[n])))
    write_acme(ample_cap)
    process = start_on_open_feed(feed.join(""), setup.options())
    while Set.of(Peers.calls_to(service).map(call => call.gift)).size < 4 * failing.size {
      wait(10s)
    }

    wait(10s)

    // A message waits 100 ms for its payment, and a call takes a moment to arrive.
    limit = 10s + if setup.is_for_messages { setup.pace() * 2 + 150ms } else { 50ms }
    for n, (rest, delay) in lone_calls {
      process.type_text(gift_answered("g{n}", service, good_answer(delay)))
      expect becomes_true(limit, () => not Peers.tries_of(service, "g{n}").is_empty())
      wait(1s * delay + 100ms * rest + 10ms)
    }

    kill_run(process)
  })
}

test "while retries and other calls are both due, each get a third of the service's time" (
  setup: Setup,
  failure: Seconds?,
  delay: Seconds,
  do_others_fail: Bool,
) {
  set_time_limit(120s)
  with_appeal(() => {
    // A check takes at least a second here, so that few gifts can keep the service busy.
    (service, least) = (setup.service(), if setup.is_for_messages { 0 } else { 1 })
    bad = bad_answer(failure.map(seconds => max(seconds, least)))
    other = if do_others_fail {
      bad_answer(max(delay, least))
    } else {
      good_answer(max(delay, least))
    }

    count = 40s / setup.time_for(min(1ms * bad.delay_ms, 10s)) + 4
    write_acme(ample_cap)
    process = start_on_open_feed(gifts_answered("h", count, service, bad), setup.options())
    while Set.of(Peers.calls_to(service).map(call => call.gift)).size < count { wait(10s) }

    earlier = Peers.calls_to(service).size
    process.type_text(
      gifts_answered("g", 2m / setup.time_for(1ms * other.delay_ms) + 4, service, other)
    )
    wait(2m)

    calls = Peers.calls_to(service)
    var seen = Set.of(calls[..earlier].map(call => call.gift)), retries = 0s, others = 0s
    for call in calls[earlier..] {
      time = setup.time_for(call.ended_at() - call.at)
      if seen.add(call.gift) { others += time } else { retries += time }
    }

    expect retries >= 40s and others >= 40s
    kill_run(process)
  })
}

test "an unknown payment's Retry-After holds up no other gift" {
  with_appeal(() => {
    write_acme(ample_cap)
    process = start_on_open_feed(gift_answered("bad", "payments", asking_for_pause(404, "30")))
    wait(2s)
    expect_call_within(1s, process, "messages", "new")

    wait(1m)
    expect rests_between(Peers.tries_of("payments", "bad")) == [30, 30]
    kill_run(process)
  })
}

test "one message's Retry-After holds up other donors for one pause at most" {
  (seconds, pause) = each((30, 30s), (3600, 5m))
  with_appeal(() => {
    write_acme(ample_cap)
    process =
      start_on_open_feed(gift_answered("bad", "messages", asking_for_pause(429, "{seconds}")))
    wait(2s)
    expect_call_within(pause - 1s, process, "messages", "early")
    expect gaps_between(Peers.calls_to("messages"))[0] >= pause

    wait(9s)
    expect_call_within(1s, process, "messages", "late")

    wait(pause)
    expect rests_between(Peers.tries_of("messages", "bad")) == [pause.seconds(), pause.seconds()]
    kill_run(process)
  })
}

table Failing | status: Int | is_about_one_call: Bool {
  bad_request | 400         | true
  wrong_token | 401         | false
  unknown     | 404         | true
  conflict    | 409         | true
  too_many    | 429         | false
  broken      | 500         | false
  unavailable | 503         | false
}

type LastTry = no_try | pending | error | timeout
type PauseSeconds = Int where 5 <= it <= 400

test "a Retry-After pauses a service's retries, and its other calls just if it may be meant for all" (
  is_for_messages: Bool,
  is_strict: Bool,
  last_try: LastTry,
  failing: Failing,
  seconds: PauseSeconds,
) {
  set_time_limit(120s)
  with_appeal(() => {
    service = if is_for_messages and last_try is not :pending { "messages" } else { "payments" }
    earlier: List<FakeResponse> = match last_try {
      :no_try => []
      :pending => [FakeResponse { status: 500 }, still_pending]
      :error => [FakeResponse { status: 500 }]
      :timeout => [too_slow]
    }

    pause = asking_for_pause(failing.status, "{seconds}")
    feed = gift_answered("asker", service, good_answer(0), earlier: earlier + [pause])
    write_acme(ample_cap)
    process = start_on_open_feed(feed, if is_strict { "--strict-pace" } else { "" })
    while Peers.tries_of(service, "asker").size <= earlier.size { wait(100ms) }

    // The newcomer's first try goes wrong, so its second is a retry.
    wait(100ms)
    process.type_text(gift_answered("new", service, good_answer(0), earlier: [bad_answer(0)]))
    process.close_input()
    expect process.wait_for_exit(10m) == 0

    asked_at = Peers.tries_of(service, "asker")[earlier.size].at
    resumed_at = asked_at + min(1s * seconds, 5m)
    [first, retry] = Peers.tries_of(service, "new") else panic("it has two tries")
    for call in [retry, Peers.tries_of(service, "asker")[earlier.size + 1]] {
      expect resumed_at <= call.at <= resumed_at + 2s
    }

    is_for_all = last_try is :no_try | :pending and not failing.is_about_one_call
    due_at = if is_for_all { resumed_at } else { asked_at }
    expect due_at <= first.at <= due_at + 1s
  })
}

test "a Retry-After pauses nothing if its message has been dealt with" {
  (status, thanks) = each((200, "sent"), (422, "undeliverable"))
  with_appeal(() => {
    write_acme(1000)
    feed = ["a", "b"].map(id => gift_answered(id, "messages", asking_for_pause(status, "60")))
    expect start_on_whole_feed(feed.join("")).wait_for_exit(5s) == 0
    expect report_rows() == ["a,100,cleared,final,{thanks},100", "b,100,cleared,final,{thanks},100"]
  })
}
