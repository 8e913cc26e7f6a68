// Thanking donors, once their matches are final.
import json
import server/scenarios {
  becomes_true, FakeResponse, Peers, run_command, set_peer, set_peer_behavior, wait,
}
import ../main { new_journal, run_appeal, start_on_whole_feed, with_appeal }
import ./fake_services { busy_for_a_minute, gaps_between, Services }
import ./inputs { cleared_gifts, gift }
import ./outputs { on_screen }

with scenarios
with Peers = Services.new()

test "a donor hears of a match only once no pending payment can change it" {
  with_appeal(() => {
    outcome = each("cleared", "failed")
    Peers.end_payment("slow", outcome, after: 10m)
    for id in ["a", "b", "c"] { Peers.end_payment(id, "cleared") }
    process = start_on_whole_feed(gift("slow", 50) + gift("a", 30) + gift("b", 90) + gift("c", 10))

    // Whatever happens to the first gift, a is matched in full and nothing is left for c.
    wait(9m)
    expect Peers.told() == [("a", 30), ("c", 0)]

    expect process.wait_for_exit(2m) == 0
    expect Peers.told()
      == if outcome == "failed" {
        [("a", 30), ("b", 70), ("c", 0)]
      } else {
        [("a", 30), ("b", 20), ("c", 0), ("slow", 50)]
      }

    expect json.encode(Peers.letters.values()).contains(
      `{"gift":"a","donor":"a@example.org","cents":30,"matches":[{"sponsor":"Acme","cents":30}]}`
    )
    expect json.encode(Peers.letters.values()).contains(`"cents":10,"matches":[]`)
  })
}

test "messages keep to the pace, even though each takes longer than that to answer" {
  with_appeal(() => {
    expect run_command("{run_appeal} --pace 200ms", input: cleared_gifts(12)).exit_code == 0
    calls = Peers.calls_to("messages")
    expect calls.size == 12 and gaps_between(calls).all(gap => 200ms <= gap <= 250ms)
  })
}

table Answer | status: Int {
  accepted   | 202
  hung_up    | 0
  too_many   | 429
  broken     | 500
}

type Answers = List<Answer> where it.size <= 20

// Thanks three donors, while the service gives these answers.
fn expect_every_try_to_keep_pace(pace: Duration, answers: [Answer]) {
  with_appeal(() => {
    Peers.script("messages", answers.map(answer => if answer is :accepted {
      none
    } else {
      FakeResponse { status: answer.status }
    }))

    process = start_on_whole_feed(cleared_gifts(3), "--pace {pace}")
    expect becomes_true(30m, () => process.exit_code() == 0)
    expect Peers.told() == [("g0", 1), ("g1", 1), ("g2", 1)]
    expect gaps_between(Peers.calls_to("messages")).all(gap => gap >= pace)
  })
}

// This pace is longer than any retry's delay, so a try that skipped its turn would come early.
test "a message keeps to the pace however often it has been tried" {
  expect_every_try_to_keep_pace(45s, List.filled(30, each(Answer.hung_up, :too_many, :broken)))
}

test "messages keep to the pace whatever the service answers" (is_slow: Bool, answers: Answers) {
  expect_every_try_to_keep_pace(if is_slow { 45s } else { 700ms }, answers)
}

test "every message waits when the service asks for a pause" {
  with_appeal(() => {
    set_peer_behavior("messages", busy_for_a_minute())
    process = start_on_whole_feed(cleared_gifts(3), "--pace 1s")
    wait(5s)
    set_peer("messages", :ok)
    wait(50s)
    expect Peers.told() == []
    expect process.wait_for_exit(20s) == 0 and Peers.told().size == 3
  })
}

test "a message is sent again until it's accepted, and the studio's total doesn't wait for it" {
  with_appeal(() => {
    set_peer("messages", each(:down, :slow(20s), :status(401), :status(500)))
    process = start_on_whole_feed(cleared_gifts(2))
    wait(2m)
    expect on_screen(process.stdout()) == [2, 2, 0, 0]
    expect process.stderr().contains("can't send the thank-you for g0, and will try again")

    set_peer("messages", :ok)
    expect process.wait_for_exit(1m) == 0 and Peers.told() == [("g0", 1), ("g1", 1)]
  })
}

test "a donor who can't be reached is reported, and keeps their match" {
  with_appeal(() => {
    for id in ["moved", "b"] { Peers.end_payment(id, "cleared") }
    run = run_command(run_appeal, input: gift("moved", 80) + gift("b", 80))
    expect run.exit_code == 0 and Peers.told() == [("b", 20)]
    expect run.stderr.lines()
      == [new_journal, "matchgift: the thank-you for moved can't be delivered"]
  })
}

test "only a 2xx counts as sent, and only a 422 as unreachable" {
  with_appeal(() => {
    statuses: List<Int> = [
      301, 303, 304, 307, 400, 401, 403, 404, 409, 410, 421, 423, 429, 500, 503,
    ]
    Peers.script("messages", statuses.map(status => some(FakeResponse { status })))
    expect start_on_whole_feed(cleared_gifts(1)).wait_for_exit(10m) == 0
      and Peers.told() == [("g0", 1)]
    expect Peers.calls_to("messages").size == statuses.size + 1
  })
}

test "a restart sends nothing again to a donor who was thanked or can't be reached" {
  with_appeal(() => {
    for id in ["moved", "b"] { Peers.end_payment(id, "cleared") }
    for _ in 0..2 {
      expect run_command(run_appeal, input: gift("moved", 80) + gift("b", 80)).exit_code == 0
    }

    expect Peers.calls.map(call => call.gift).sorted() == ["b", "b", "moved", "moved"]
  })
}
