// These tests run the real main against fake services, on a simulated network, disk and clock.
import json
import server/scenarios {
  CommandResult, FakeResponse, HostProcess, PeerRequest, Peers, peer_address, run_command, set_peer,
  start_command, wait, write_file,
}
import ./studio { Total }

with scenarios

// ## The fake services

// A payment is pending until its `ends_at`, and one that isn't listed is unknown.
data FakePayment { outcome: Text, ends_at: Moment }

shared type Services { payments: Map<Text, FakePayment> = Map(), checks: Int = 0 }

Services is Peers {
  fn respond(edit self, request: PeerRequest) -> FakeResponse {
    expect request.header("authorization") == "Bearer {request.peer}-token"
    match request.route {
      ["GET", "payments", id] => @payment_status(id, request.at)
      else => FakeResponse { status: 404 }
    }
  }
}

fn Services.payment_status(edit self, id: Str, now: Moment) -> FakeResponse {
  @checks += 1
  payment = @payments.get(id) else return FakeResponse { status: 404 }
  status = if now < payment.ends_at { "pending" } else { payment.outcome }
  FakeResponse { body: json.object().put("status", status).finish(), delay_ms: 100 }
}

fn Services.end_payment(edit self, id: Str, outcome: Str, after: Duration = 0s) {
  @payments[id] = FakePayment { outcome, ends_at: Clock.now() + after }
}

with Peers = Services {}

// ## Running the tool

const run_appeal = "run sponsors.json"

fn with_appeal(story: fn()) {
  variables: [Str] = ["PAYMENTS_URL={peer_address("payments")}", "PAYMENTS_TOKEN=payments-token"]
  acme = `[{"name":"Acme","cap_cents":100,"offers":[{}]}]`
  scenarios.run(
    main,
    autostart: false,
    settings: variables,
    files: [("sponsors.json", acme)],
    story,
  )
}

fn gift(id: Str, cents: Int) -> Text {
  json.object()
      .put("id", id)
      .put("donor", "{id}@example.org")
      .put("cents", cents)
      .put("given_at", "2027-03-01T09:00:00Z")
      .finish()
    + "\n"
}

fn totals_in(output: Str) -> List<Total> {
  output.lines().map(line => json.try_decode<Total>(line) else panic("each line is a total"))
}

// Returns the last total's certain gifts and matches, and then its pending ones, in cents.
fn on_screen(output: Str) -> List<Int> {
  totals = totals_in(output)
  Total { certain, pending, .. } = totals.last() else return []
  [certain.given_cents, certain.matched_cents, pending.given_cents, pending.matched_cents]
}

// Starts the worker on a feed that has these lines and then ends.
fn start_on(feed: Str, options: Str = "") -> HostProcess {
  process = start_command("{run_appeal} {options}")
  process.type_text(feed)
  process.close_input()
  process
}

// ## Confirming payments

test "the studio's total follows the payments as they settle" {
  with_appeal(() => {
    Peers.end_payment("a", "failed", after: 1m)
    Peers.end_payment("b", "cleared")
    process = start_command(run_appeal)
    process.type_text(gift("a", 80) + gift("b", 70))
    wait(10s)
    expect on_screen(process.stdout()) == [70, 70, 80, 30]

    wait(2m)
    expect on_screen(process.stdout()) == [70, 70, 0, 0]

    process.close_input()
    expect process.wait_for_exit(5s) == 0 and process.stderr() == ""
  })
}

test "payments are checked several at a time, and slow ones hold up no others" {
  with_appeal(() => {
    var feed = ""
    for n in 0..40 {
      Peers.end_payment("g{n}", "cleared", after: if n < 20 { 1h } else { 0s })
      feed += gift("g{n}", 1)
    }

    // One at a time, these would take four seconds.
    process = start_on(feed, "--max-calls 10")
    wait(1.5s)
    expect on_screen(process.stdout()) == [20, 20, 20, 20]

    // The checks of a slow payment become rarer, and the studio only hears of changes.
    wait(2m)
    expect Peers.checks <= 20 + 20 * 9 and totals_in(process.stdout()).size == 2
    process.signal(:kill)
  })
}

test "a payment stays pending while the service is down or hasn't heard of it" {
  with_appeal(() => {
    set_peer("payments", each(:down, :stall, :status(500), :ok))
    process = start_on(gift("a", 80))
    wait(5m)
    expect on_screen(process.stdout()) == [0, 0, 80, 80]
    expect process.stderr().contains("can't check payment a, and will try again")

    set_peer("payments", :ok)
    Peers.end_payment("a", "cleared")
    expect process.wait_for_exit(1m) == 0 and on_screen(process.stdout()) == [80, 80, 0, 0]
  })
}

// ## Mistakes in the input

test "a repeated line is counted once, and a bad one is reported and passed over" {
  with_appeal(() => {
    for id in ["a", "b"] { Peers.end_payment(id, "cleared") }
    feed = gift("a", 10) + gift("a", 10) + gift("a", 11) + "\n" + gift("c", 0) + gift("b", 5)
    run = run_command(run_appeal, input: feed)
    expect run.exit_code == 1 and on_screen(run.stdout) == [15, 15, 0, 0]
    expect run.stderr.lines() == [
      "matchgift: line 3 was refused: a different gift has the id a",
      `matchgift: line 5 was refused: "cents": must be 1 to 10000000000`,
    ]
  })
}

test "it doesn't start without valid sponsors and settings" {
  with_appeal(() => {
    expect run_command("run x")
      == CommandResult { exit_code: 2, stderr: "matchgift: \"x\": no such file or folder\n" }
    expect run_command("{run_appeal} --max-calls 0").exit_code == 2

    write_file("sponsors.json", `[{"name":"Acme","cap_cents":-1,"offers":[{}]}]`)
    run = run_command(run_appeal)
    expect run.exit_code == 2 and run.stderr.contains("cap_cents")
  })
}

test "it stops if the studio goes away" {
  with_appeal(() => {
    process = start_command(run_appeal)
    process.close_output()
    process.type_text(gift("a", 80))
    expect process.wait_for_exit(1m) == 3
  })
}
