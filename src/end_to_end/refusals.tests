// Thank-yous that the message service refuses, and how a run ends then.
import server/scenarios { FakeResponse, Peers, run_command }
import ../main { run_appeal, start_on_open_feed, start_on_whole_feed, with_appeal }
import ../worker/callers { CallCount }
import ./fake_services { asking_for_pause, rests_between, Services, timing_error }
import ./inputs { cleared_gifts, gift, write_acme }
import ./outputs { on_screen, report_rows }
import ./receptions { feed_with, Receptions, standing_of }

with scenarios
with Peers = Services.new()

test "a run ends with 4 when only refused thank-yous are left, and the next one sends them" {
  with_appeal(() => {
    write_acme(10_000)
    for id in ["a", "b", "c"] { Peers.end_payment(id, "cleared") }
    Peers.script("messages", then: FakeResponse { status: 400 }, gift: "a")
    Peers.script("messages", then: FakeResponse { status: 409 }, gift: "b")
    process = start_on_whole_feed(gift("a", 10) + gift("b", 10) + gift("c", 10) + "not JSON\n")
    expect process.wait_for_exit(10m) == 4 and on_screen(process.stdout()) == [30, 30, 0, 0]
    expect process.stderr().contains("matchgift: 2 thank-yous are left")
    expect Peers.calls_to("messages").map(call => call.gift).sorted()
      == ["a", "a", "a", "b", "b", "b", "c"]
    expect report_rows() == [
      "a,10,cleared,final,waiting,10",
      "b,10,cleared,final,waiting,10",
      "c,10,cleared,final,sent,10",
    ]

    Peers.clear_scripts()
    expect run_command(run_appeal).exit_code == 0
    calls = Peers.calls_to("messages")
    expect calls[7..].map(call => call.gift) == ["a", "b"]
    expect calls.all(
      call => calls.all(other => (other.key == call.key) == (other.gift == call.gift))
    )
  })
}

test "a run ends just when each thank-you is dealt with or was refused three times running" (
  receptions: Receptions,
  is_slow: Bool,
  max_calls: CallCount,
) {
  set_time_limit(120s)
  with_appeal(() => {
    ids = List.filled_by(receptions.size, n => "g{n}")
    options = "--pace {if is_slow { 45s } else { 100ms }} --max-calls {max_calls}"
    exit_code = start_on_whole_feed(feed_with(receptions), options).wait_for_exit(1h)

    exited_at = Clock.now() + timing_error

    standings = ids.map(id => standing_of(id, by: exited_at))
    expect not standings.has("unfinished")
    expect exit_code == if standings.has("waiting") { 4 } else { 0 }
    expect report_rows() == List.filled_by(ids.size, n => "g{n},1,cleared,final,{standings[n]},1")

    // It hears the answer to every try, and waits for nothing else.
    calls = Peers.calls_to("messages")
    expect calls.map(call => call.ended_at()).max() is some(last) and last <= exited_at <= last + 2s

    // No try starts once the end has come. A call or its answer takes a moment to arrive.
    for call in calls {
      expect ids.any(id => [call.at - 20ms, call.at].any(by => standing_of(id, by) == "unfinished"))
    }
  })
}

test "a refused thank-you is tried for as long as any other work remains" {
  other_work = each("input", "payment", "message")
  with_appeal(() => {
    Peers.script("messages", then: FakeResponse { status: 400 }, gift: "g0")
    if other_work == "message" {
      Peers.script("messages", then: FakeResponse { status: 500 }, gift: "b")
    }

    Peers.end_payment("b", "cleared", after: if other_work == "payment" { 5m } else { 0s })
    process = start_on_open_feed(cleared_gifts(1) + gift("b", 1))
    if other_work != "input" { process.close_input() }

    expect process.wait_for_exit(5m) is none
    expect rests_between(Peers.tries_of("messages", "g0")) == [1, 2, 4, 8, 16] + List.filled(8, 30)

    if other_work == "input" { process.close_input() }
    Peers.script("messages", then: FakeResponse { status: 200 }, gift: "b")
    expect process.wait_for_exit(1m) == 4
    expect process.stderr().contains("matchgift: 1 thank-you is left")
  })
}

test "each run gives a refused thank-you three tries, and doesn't sit out a pause after them" {
  with_appeal(() => {
    Peers.script("messages", then: asking_for_pause(409, "120"), gift: "g0")
    for runs in 1..=2 {
      expect start_on_whole_feed(cleared_gifts(1)).wait_for_exit(245s) == 4
      expect Peers.calls_to("messages").size == 3 * runs
    }
  })
}
