// Confirming payments.
import server/scenarios { Peers, set_peer, set_peer_behavior, wait }
import ../main { kill_run, new_journal, start_on_open_feed, start_on_whole_feed, with_appeal }
import ./fake_services { busy_for_a_minute, Services }
import ./inputs { cleared_gifts, gift }
import ./outputs { on_screen, totals_in }

with scenarios
with Peers = Services.new()

test "the studio's total follows the payments as they settle" {
  with_appeal(() => {
    Peers.end_payment("a", "failed", after: 1m)
    Peers.end_payment("b", "cleared")
    process = start_on_open_feed(gift("a", 80) + gift("b", 70))
    wait(10s)
    expect on_screen(process.stdout()) == [70, 70, 80, 30]

    wait(2m)
    expect on_screen(process.stdout()) == [70, 70, 0, 0]

    process.close_input()
    expect process.wait_for_exit(5s) == 0 and process.stderr().lines() == [new_journal]
  })
}

test "payments are checked several at a time, and slow ones hold up no others" {
  with_appeal(() => {
    var feed = ""
    for n in 0..40 {
      Peers.end_payment("g{n}", "cleared", after: if n < 20 { 1h } else { 0s })
      feed += gift("g{n}", 1)
    }

    // One at a time, these would take four seconds.
    process = start_on_whole_feed(feed, "--max-calls 10")
    wait(1.5s)
    expect on_screen(process.stdout()) == [20, 20, 20, 20]

    // The checks of a slow payment become rarer, and the studio only hears of changes.
    wait(2m)
    expect Peers.calls_to("payments").size <= 20 + 20 * 9 and totals_in(process.stdout()).size == 2
    kill_run(process)
  })
}

test "a payment stays pending while the service is down or hasn't heard of it" {
  with_appeal(() => {
    set_peer("payments", each(:down, :stall, :status(500), :ok))
    process = start_on_whole_feed(gift("a", 80))
    wait(5m)
    expect on_screen(process.stdout()) == [0, 0, 80, 80]
    expect process.stderr().contains("can't check payment a, and will try again")

    set_peer("payments", :ok)
    Peers.end_payment("a", "cleared")
    expect process.wait_for_exit(1m) == 0 and on_screen(process.stdout()) == [80, 80, 0, 0]
  })
}

test "every check waits when the service asks for a pause" {
  with_appeal(() => {
    set_peer_behavior("payments", busy_for_a_minute())
    process = start_on_whole_feed(cleared_gifts(3))
    wait(500ms)
    set_peer("payments", :ok)
    wait(55s)
    expect Peers.calls_to("payments").is_empty()
    expect process.wait_for_exit(10s) == 0 and on_screen(process.stdout()) == [3, 3, 0, 0]
  })
}
