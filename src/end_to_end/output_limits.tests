// The limits on the studio's totals and on the log.
import server/scenarios { FakeResponse, Peers, set_peer, start_command, wait }
import ../main { kill_run, new_journal, run_appeal, start_on_whole_feed, with_appeal }
import ./fake_services { Services }
import ./inputs { cleared_gifts, gift }

with scenarios
with Peers = Services.new()

// Takes a step again and again, and returns the time at which each new line was first seen.
fn times_of_lines(steps: Int, output: fn() -> Text, step: fn(Int)) -> List<Moment> {
  var times = List<Moment>()
  for n in 0..steps {
    step(n)
    times.grow_to(output().lines().size, Clock.now())
  }

  times
}

test "the studio gets a total each second while it keeps changing, and no more often" {
  with_appeal(() => {
    feed = cleared_gifts(250).lines().map(line => "{line}\n")
    process = start_command(run_appeal)
    times = times_of_lines(
      feed.size,
      () => process.stdout(),
      n => {
        process.type_text(feed[n])
        wait(20ms)
      },
    )

    expect times.size == 5
    for n in 1..times.size { expect 1s <= times[n] - times[n - 1] <= 1040ms }
    kill_run(process)
  })
}

test "five failed calls a minute are logged, for the two services together" {
  with_appeal(() => {
    // Some payments clear, so both services go on failing, and a message fails every second.
    Peers.script("messages", List.filled(1000, FakeResponse { status: 500 }))
    var feed = cleared_gifts(60)
    for n in 0..10 { feed += gift("unknown{n}", 1) }

    process = start_on_whole_feed(feed, "--pace 500ms")
    warnings = times_of_lines(
      170,
      () => process.stderr().lines().filter(line => line != new_journal).join("\n"),
      _ => wait(1s),
    )
    expect warnings.size == 15
    for n in 5..warnings.size { expect warnings[n] - warnings[n - 5] >= 1m }
    kill_run(process)
  })
}

test "a wrong token for the messages is logged, even while some payments are unknown" {
  with_appeal(() => {
    set_peer("messages", :status(401))
    var feed = cleared_gifts(1)
    for n in 0..50 { feed += gift("unknown{n}", 1) }

    process = start_on_whole_feed(feed)
    wait(10m)
    expect process.stderr().contains("the thank-you for g0, and will try again: status 401")
    kill_run(process)
  })
}

type FailingCalls = Int where 1 <= it <= 30

test "a service that keeps failing keeps being logged, however often the other one fails" (
  checks: FailingCalls,
  messages: FailingCalls,
) {
  set_time_limit(120s)
  with_appeal(() => {
    set_peer("messages", :status(500))
    var feed = cleared_gifts(messages)
    for n in 0..checks { feed += gift("unknown{n}", 1) }

    // A service may have to wait a minute for room in the log, and then 30 s for its next try.
    process = start_on_whole_feed(feed)
    for _ in 0..3 {
      seen = process.stderr().size
      wait(100s)
      news = process.stderr()[seen..]
      expect news.contains("can't check payment") and news.contains("can't send the thank-you")
    }

    kill_run(process)
  })
}

test "it stops if the studio goes away" {
  with_appeal(() => {
    process = start_command(run_appeal)
    process.close_output()
    process.type_text(gift("a", 80))
    expect process.wait_for_exit(1m) == 3
  })
}
