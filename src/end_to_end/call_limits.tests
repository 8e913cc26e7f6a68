// The limits on calls: the pace, --max-calls, the delays between tries, and pauses.
import server/scenarios { becomes_true, FakeResponse, Peers, run_command, set_peer, wait }
import ../main { kill_run, run_appeal, start_on_whole_feed, with_appeal }
import ../worker/callers { CallCount }
import ./fake_services {
  asking_for_pause, Call, gaps_between, rests_between, Services, still_pending, timing_error,
}
import ./inputs { cleared_gifts, gift }
import ./outputs { on_screen }
import ./receptions { feed_with, Receptions, standing_of }

with scenarios
with Peers = Services.new()

test "the pace is 100 ms unless another is given" {
  with_appeal(() => {
    expect run_command(run_appeal, input: cleared_gifts(2)).exit_code == 0
    expect gaps_between(Peers.calls_to("messages")) is [gap] and 100ms <= gap <= 125ms
  })
}

fn most_at_once(calls: [Call]) -> Int? {
  calls.map(call => calls.count(other => other.at <= call.at < other.answered_at)).max()
}

test "each service has as many calls at once as --max-calls allows, and no more" {
  (option, limit) = each(("--max-calls 1", 1), ("--max-calls 3", 3), ("", 16))
  with_appeal(() => {
    // The retries fall due while first tries are still being made.
    slow_error = FakeResponse { status: 500, delay_ms: 3000 }
    for service in ["payments", "messages"] {
      Peers.script(service, List.filled_by(40, n => if n % 4 == 3 { none } else { slow_error }))
    }

    process = start_on_whole_feed(cleared_gifts(40), "--pace 1ms {option}")
    expect process.wait_for_exit(10m) == 0 and Peers.told().size == 40
    expect most_at_once(Peers.calls_to("payments")) == limit
    expect most_at_once(Peers.calls_to("messages")) == limit
  })
}

test "a strict pace holds when the service takes no connections at first, and payments don't wait" {
  with_appeal(() => {
    set_peer("messages", :down)
    for n in 0..20 {
      Peers.script("messages", then: FakeResponse { delay_ms: 50 }, gift: "g{n}")
    }

    process = start_on_whole_feed(cleared_gifts(20), "--pace 100ms --strict-pace")
    wait(3s)
    expect on_screen(process.stdout()) == [20, 20, 0, 0]
    expect most_at_once(Peers.calls_to("payments")) == 16

    set_peer("messages", :ok)
    expect process.wait_for_exit(1m) == 0
    calls = Peers.calls_to("messages")
    expect calls.size == 20
    for n in 1..calls.size {
      expect calls[n].at - calls[n - 1].answered_at > 100ms - timing_error
    }
  })
}

test "with a strict pace, a try starts a whole pace after the last one ended, however that was" (
  receptions: Receptions,
  max_calls: CallCount,
  is_slow: Bool,
) {
  set_time_limit(120s)
  with_appeal(() => {
    pace = if is_slow { 45s } else { 700ms }
    options = "--pace {pace} --max-calls {max_calls} --strict-pace"
    exit_code = start_on_whole_feed(feed_with(receptions), options).wait_for_exit(2h)

    standings =
      List.filled_by(receptions.size, n => standing_of("g{n}", by: Clock.now() + timing_error))
    expect not standings.has("unfinished")
    expect exit_code == if standings.has("waiting") { 4 } else { 0 }
    calls = Peers.calls_to("messages")
    for n in 1..calls.size {
      expect calls[n].at - calls[n - 1].ended_at() > pace - timing_error
    }

    expect gaps_between(calls).all(gap => gap >= pace)
  })
}

test "a strict pace waits for the longer of the pace and a pause" {
  (retry_after, seconds) = each(("2", 5), ("60", 60))
  with_appeal(() => {
    pause = FakeResponse { ..asking_for_pause(429, retry_after), delay_ms: 3000 }
    Peers.script("messages", [pause])
    expect start_on_whole_feed(cleared_gifts(2), "--pace 5s --strict-pace").wait_for_exit(2m) == 0
    expect rests_between(Peers.calls_to("messages")) == [seconds, 5]
  })
}

test "a strict pace holds from the last run's messages, and may be dropped in the next run" {
  with_appeal(() => {
    for (count, option) in [(2, ""), (4, "--strict-pace"), (6, "")] {
      run = run_command("{run_appeal} --pace 200ms {option}", input: cleared_gifts(count))
      expect run.exit_code == 0
    }

    calls = Peers.calls_to("messages")
    expect calls.size == 6 and most_at_once(calls[..2]) == 2 and most_at_once(calls[4..]) == 2
    for n in [2, 3] { expect calls[n].at - calls[n - 1].answered_at >= 200ms }
  })
}

test "a call is made again after 1 s, doubling up to 30 s, however many tries it takes" {
  (service, answer) = each(
    ("payments", still_pending),
    ("payments", FakeResponse { status: 500 }),
    ("messages", FakeResponse { status: 500 }),
  )
  with_appeal(() => {
    Peers.script(service, List.filled(100, answer))
    process = start_on_whole_feed(cleared_gifts(1))
    expect becomes_true(1h, () => process.exit_code() == 0) and Peers.told() == [("g0", 1)]
    expect rests_between(Peers.calls_to(service)) == [1, 2, 4, 8, 16] + List.filled(95, 30)
  })
}

test "a pause lasts as long as the service asks, up to five minutes" {
  service = each("payments", "messages")
  (retry_after, seconds) =
    each(("299", 299), ("301", 300), ("86400", 300), ("Fri, 01 Jan 2100 00:00:00 GMT", 300))
  with_appeal(() => {
    Peers.script(service, [asking_for_pause(503, retry_after)])
    expect start_on_whole_feed(cleared_gifts(1)).wait_for_exit(6m) == 0
    expect rests_between(Peers.calls_to(service)) == [seconds]
  })
}

test "a pause holds back calls that have been tried many times, whatever the error" {
  (service, status) = (each("payments", "messages"), each(404, 429, 500, 503))
  with_appeal(() => {
    pause = asking_for_pause(status, "120")
    Peers.script(
      service,
      List.filled_by(31, n => some(if n < 30 { FakeResponse { status } } else { pause })),
    )
    expect start_on_whole_feed(cleared_gifts(3), "--max-calls 1").wait_for_exit(10m) == 0
    expect rests_between(Peers.calls_to(service))[30] == 120
  })
}

test "one service's pause doesn't hold up the other" {
  (paused, other) = each(("payments", "messages"), ("messages", "payments"))
  with_appeal(() => {
    // The first gift keeps the message service busy, and the unknown one the payment service.
    Peers.script("messages", List.filled(100, FakeResponse { status: 500 }))
    process = start_on_whole_feed(cleared_gifts(1) + gift("unknown", 1))
    wait(5s)
    Peers.script(paused, [asking_for_pause(429, "120")])
    wait(4m)
    expect rests_between(Peers.calls_to(paused)).has(120)
    expect rests_between(Peers.calls_to(other)).max() == 30
    kill_run(process)
  })
}
