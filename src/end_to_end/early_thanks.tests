// Thank-yous that --thank-within sends before all of their matches are final.
import server/scenarios {
  becomes_true, FakeResponse, Peers, run_command, set_disk_fault, wait, write_file,
}
import ../main { kill_run, run_appeal, start_on_whole_feed, with_appeal }
import ../thanks { Match }
import ./fake_services { gaps_between, rests_between, Services, timing_error }
import ./inputs { cleared_gift, cleared_gifts, gift, write_acme }
import ./old_journals { write_appeal_from_before_early_thanks, write_appeal_with_untried_words }
import ./outputs { report_rows, reported_matches }

with scenarios
with Peers = Services.new()

// Sets up a gift that stays pending, and holds up Acme's money for one that clears. Returns the
// two.
fn held_up_feed(pending_cents: Int = 1000) -> Text {
  write_file(
    "sponsors.json",
    `[{"name":"Acme","cap_cents":1000,"offers":[{}]},`
      + `{"name":"Borealis","cap_cents":10000,"offers":[{"percent":50}]}]`,
  )
  Peers.end_payment("a", "cleared", after: 1000h)
  gift("a", pending_cents) + cleared_gift("b", 600)
}

// Returns each try of a message that was answered as usual, by its gift and its matches.
fn messages_sent() -> List<Text> {
  Peers.calls_to("messages").filter(call => call.status == 202).map(call => {
    matches = Peers.letter_for(call.gift).matches
    "{call.gift}:{matches.map(each => " {each.sponsor} {each.cents}").join(",")}"
  })
}

test "a thank-you that's held up goes out when its time is up, and its gift can still gain" {
  (pending_cents, set_aside) = each((1000, 0), (700, 300))
  with_appeal(() => {
    feed = held_up_feed(pending_cents)

    // The time counts from the answer that b has cleared, and not from its arrival.
    Peers.end_payment("b", "cleared", after: each(0s, 20s))
    process = start_on_whole_feed(feed, "--thank-within 2s")
    wait(1m)
    waited = Peers.tries_of("messages", "b")[0].at - Peers.learned_at("b")
    expect 2s - timing_error <= waited <= 2050ms

    // What Acme has set aside could still change, so the donor isn't told of it.
    expect messages_sent() == ["b: Borealis 300"]
    expect report_rows() == [
      "a,{pending_cents},pending,provisional,waiting,{pending_cents},{pending_cents / 2}",
      "b,600,cleared,provisional,sent,{set_aside},300",
    ]

    Peers.end_payment("a", "failed")
    expect process.wait_for_exit(1m) == 0 and messages_sent() == ["b: Borealis 300"]
    expect report_rows()[1] == "b,600,cleared,final,sent,600,300"
  })
}

test "a thank-you that's ready sooner goes sooner, and the run doesn't wait for the time to pass" {
  with_appeal(() => {
    feed = held_up_feed()
    Peers.end_payment("a", "failed", after: 5s)
    began_at = Clock.now()
    expect start_on_whole_feed(feed, "--thank-within 1h").wait_for_exit(1m) == 0
    expect messages_sent() == ["b: Acme 600, Borealis 300"]
    expect Peers.calls_to("messages") is [call]
      and call.at >= began_at + 5s
      and Clock.now() <= call.answered_at + 1s
  })
}

test "a gift that was thanked in time, is pending or has failed gets nothing when the time is up" {
  with_appeal(() => {
    feed = held_up_feed() + gift("unknown", 10)
    Peers.end_payment("a", "failed", after: 5s)
    process = start_on_whole_feed(feed, "--thank-within 20s")
    expect process.wait_for_exit(5m) is none and messages_sent() == ["b: Acme 600, Borealis 300"]
    kill_run(process)
  })
}

test "a donor who was thanked early isn't thanked again by the next run, whatever its option" {
  with_appeal(() => {
    feed = held_up_feed()
    first = start_on_whole_feed(feed, "--thank-within 2s")
    wait(5s)
    expect report_rows()[1] == "b,600,cleared,provisional,sent,0,300"
    kill_run(first)

    Peers.end_payment("a", "cleared", after: 5s)
    expect start_on_whole_feed(feed, each("", "--thank-within 1s")).wait_for_exit(1m) == 0
    expect messages_sent() == ["b: Borealis 300", "a: Acme 1000, Borealis 500"]
    expect report_rows()[1] == "b,600,cleared,final,sent,0,300"
  })
}

test "gifts that cleared in an earlier run wait from the start of this one, and keep to the pace" {
  with_appeal(() => {
    write_appeal_from_before_early_thanks()
    Peers.end_payment("a", "cleared", after: 1000h)
    Peers.script("messages", then: FakeResponse { status: 422 }, gift: "c")
    feed = gift("a", 1000) + ["b", "c", "d"].map(id => cleared_gift(id, 200)).join("")
    began_at = Clock.now()
    process =
      start_on_whole_feed(feed, "--thank-within 3s --pace 500ms {each("", "--strict-pace")}")
    expect process.wait_for_exit(1m) is none

    calls = Peers.calls_to("messages")
    expect calls.map(call => call.gift) == ["b", "c", "d"] and messages_sent() == ["b:", "d:"]
    expect 3s <= calls[0].at - began_at <= 3100ms and gaps_between(calls).all(gap => gap >= 500ms)
    expect report_rows() == [
      "a,1000,pending,provisional,waiting,1000",
      "b,200,cleared,provisional,sent,0",
      "c,200,cleared,provisional,undeliverable,0",
      "d,200,cleared,provisional,sent,0",
    ]
    kill_run(process)
  })
}

test "an early thank-you lists a match that became final while it waited for its turn" {
  with_appeal(() => {
    write_acme(100_000)
    Peers.end_payment("large", "failed", after: 3s)
    var feed = gift("large", 100_000)
    for n in 0..300 { feed += cleared_gift("g{n}", 100) }
    expect start_on_whole_feed(feed, "--thank-within 1s").wait_for_exit(2m) == 0

    failed_at = Peers.learned_at("large")
    later = Peers.calls_to("messages").filter(call => call.at > failed_at + 20ms)
    expect later.size > 250
    for call in later {
      expect Peers.letter_for(call.gift).matches == [Match { sponsor: "Acme", cents: 100 }]
    }
  })
}

test "an early thank-you's words are settled by its first try, and not by another's" {
  with_appeal(() => {
    write_acme(1000)
    Peers.end_payment("a", "failed", after: 6s)
    Peers.script("messages", [FakeResponse { status: 503 }])
    feed = gift("a", 1000) + cleared_gift("b", 200) + cleared_gift("c", 200)
    expect start_on_whole_feed(feed, "--thank-within 1s --pace 5s").wait_for_exit(1m) == 0

    // The two clear at the same moment, so either may be the one that gets the 503.
    (first, other) = if Peers.calls_to("messages")[0].gift == "b" { ("b", "c") } else { ("c", "b") }
    expect messages_sent().sorted() == ["{first}:", "{other}: Acme 200"].sorted()
    expect report_rows()[1..] == ["b,200,cleared,final,sent,200", "c,200,cleared,final,sent,200"]
  })
}

test "the time that it takes to save a thank-you's words doesn't come out of the pace" {
  with_appeal(() => {
    process = start_on_whole_feed(held_up_feed() + cleared_gifts(5), "--thank-within 1s --pace 2s")
    wait(1s)
    for delay in [700ms, 1ms, 3s, 1ms] {
      set_disk_fault(:slow(delay))
      wait(4s)
    }

    set_disk_fault(:ok)
    expect becomes_true(1m, () => Peers.letters.size == 6)
    expect gaps_between(Peers.calls_to("messages")).all(gap => gap >= 2s)
    kill_run(process)
  })
}

test "an early thank-you that had no try before a stop is held up like any other in the next run" {
  (option, message) =
    each(("", "b: Acme 600, Borealis 300"), ("--thank-within 20s", "b: Borealis 300"))
  with_appeal(() => {
    feed = held_up_feed()
    first = start_on_whole_feed(feed, "--thank-within 1s --pace 1m")
    wait(30s)
    kill_run(first)

    second = start_on_whole_feed(feed, option)
    wait(19s)
    expect messages_sent() == []

    Peers.end_payment("a", "failed", after: 5s)
    expect second.wait_for_exit(1m) == 0 and messages_sent() == [message]
  })
}

test "an early thank-you that an earlier program worded keeps its words" {
  with_appeal(() => {
    write_appeal_with_untried_words()
    Peers.end_payment("a", "failed")
    feed = cleared_gift("b", 200) + cleared_gift("c", 200)
    expect start_on_whole_feed(feed, "--pace 5s").wait_for_exit(1m) == 0
      and messages_sent() == ["b:", "c:"]
    expect reported_matches() == ["0", "200", "200"]
  })
}

test "an early thank-you is tried again in the same words, though its gift has gained since" {
  with_appeal(() => {
    feed = held_up_feed()
    Peers.end_payment("a", "failed", after: 5s)
    Peers.script("messages", List.filled(5, FakeResponse { status: 500 }))
    expect start_on_whole_feed(feed, "--thank-within 1s").wait_for_exit(5m) == 0
    expect rests_between(Peers.calls_to("messages")) == [1, 2, 4, 8, 16]
    expect messages_sent() == ["b: Borealis 300"]
    expect report_rows()[1] == "b,600,cleared,final,sent,600,300"
  })
}

test "an early thank-you that keeps being refused is left for the next run, once all is settled" {
  with_appeal(() => {
    feed = held_up_feed()
    Peers.script("messages", then: FakeResponse { status: 400 }, gift: "b")
    process = start_on_whole_feed(feed, "--thank-within 1s")
    expect process.wait_for_exit(1m) is none and Peers.calls_to("messages").size > 3
    expect report_rows()[1] == "b,600,cleared,provisional,waiting,0,300"

    Peers.end_payment("a", "failed")
    expect process.wait_for_exit(1m) == 4 and process.stderr().contains("1 thank-you is left")

    Peers.clear_scripts()
    expect run_command(run_appeal).exit_code == 0 and messages_sent() == ["b: Borealis 300"]
  })
}

test "after a kill, an early thank-you that wasn't answered is sent again at once, and unchanged" {
  with_appeal(() => {
    feed = held_up_feed()
    first = start_on_whole_feed(feed, "--thank-within 1s")
    expect becomes_true(5s, () => Peers.letters.size == 1)
    kill_run(first)

    second = start_on_whole_feed(feed, each("", "--thank-within 1s", "--thank-within 1h"))
    wait(900ms)
    expect messages_sent() == ["b: Borealis 300", "b: Borealis 300"]

    Peers.end_payment("a", "failed", after: 5s)
    expect second.wait_for_exit(1m) == 0 and messages_sent().size == 2
  })
}

// The fake service objects if a key ever comes with other words.
test "whatever fails, a donor who is thanked early is told one thing" {
  set_time_limit(120s)
  with_appeal(() => {
    feed = held_up_feed()
    Peers.end_payment("a", "failed", after: 3s)
    _ = simulate(() => run_command("{run_appeal} --thank-within 1s", input: feed))
    expect run_command(run_appeal, input: feed).exit_code == 0
    expect Peers.told() is [("b", 300 | 900)]
    expect report_rows() == ["a,1000,failed,final,none,0,0", "b,600,cleared,final,sent,600,300"]
  })
}
