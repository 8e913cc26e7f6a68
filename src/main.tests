// Runs the real main against fake services, on a simulated network, disk and clock. This file tests
// how a run starts, and those in end_to_end/ use its helpers to test the rest, by subject.
import server/scenarios {
  CommandResult, HostProcess, Peers, peer_address, run_command, start_command, write_file,
}
import ./end_to_end/fake_services { Services }
import ./end_to_end/inputs { gift }

with scenarios
with Peers = Services.new()

// ## Running the tool

pub const run_appeal = "run sponsors.json appeal"
pub const new_journal = "journal: journal wasn't in appeal, so a new empty one was created there"

pub fn with_appeal(story: fn()) {
  variables: [Str] = [
    "PAYMENTS_URL={peer_address("payments")}",
    "PAYMENTS_TOKEN=payments-token",
    "MESSAGES_URL={peer_address("messages")}",
    "MESSAGES_TOKEN=messages-token",
  ]
  acme = `[{"name":"Acme","cap_cents":100,"offers":[{}]}]`
  scenarios.run(
    main,
    autostart: false,
    settings: variables,
    files: [("sponsors.json", acme)],
    story,
  )
}

// Starts the worker on these lines, and leaves its input open for more.
pub fn start_on_open_feed(feed: Str, options: Str = "") -> HostProcess {
  process = start_command("{run_appeal} {options}")
  process.type_text(feed)
  process
}

// Starts the worker on a feed that has these lines and then ends.
pub fn start_on_whole_feed(feed: Str, options: Str = "") -> HostProcess {
  process = start_on_open_feed(feed, options)
  process.close_input()
  process
}

// Kills a worker, and waits until it has gone.
pub fn kill_run(process: HostProcess) {
  process.signal(:kill)
  _ = process.wait_for_exit(1s)
}

// ## Mistakes that keep a run from starting

pub fn expect_no_appeal(folder: Str) {
  for command in ["report", "pledges"] {
    run = run_command("{command} {folder}")
    expect run.exit_code == 2 and run.stdout == "" and run.stderr.contains("can't read the appeal")
  }
}

// Nothing in the feed makes up for the mistake, not even a pledge of money and offers.
fn expect_not_to_start(command: Str, complaint: Str) {
  for feed in [
    "",
    gift("a", 100),
    `{"pledge":"p1","sponsor":"Acme","add_cents":500,"offers":[{}]}`,
  ] {
    run = run_command(command, input: feed)
    expect run.exit_code == 2 and run.stdout == "" and run.stderr.contains(complaint)
    expect_no_appeal("appeal")
  }
}

const bad_options: [(Str, Str)] = [
  ("--max-calls", "0"),
  ("--max-calls", "257"),
  ("--pace", "0ms"),
  ("--pace", "61m"),
  ("--thank-within", "999ms"),
  ("--thank-within", "0s"),
  ("--thank-within", "-1s"),
  ("--thank-within", "86400001ms"),
  ("--thank-within", "25h"),
  ("--thank-within", "5"),
  ("--thank-within", "soon"),
  ("--thank-within", "forever"),
]

test "an option that's out of range is named, whatever else is given, and no appeal is begun" {
  (name, value) = each(bad_options)
  others = each(
    "",
    "--strict-pace",
    if name == "--thank-within" { "--pace 1s" } else { "--thank-within 1s" },
  )
  with_appeal(() => expect_not_to_start("{run_appeal} {others} {name} {value}", complaint: name))
}

test "--thank-within takes 1s to 24h" {
  limit = each("1s", "1.5s", "24h")
  with_appeal(() => {
    expect run_command("{run_appeal} --thank-within {limit}").exit_code == 0
  })
}

// Each is what the list of sponsors holds, and a word of the complaint about it.
const bad_sponsors: [(Str, Str)] = [
  (`{"name":"Acme","cap_cents":-1,"offers":[{}]}`, "cap_cents"),
  (`{"name":"Acme","cap_cents":1000000000001,"offers":[{}]}`, "cap_cents"),
  (`{"name":"Acme","cap_cents":1000,"add_cents":500,"offers":[{}]}`, "allowed"),
  (`{"name":"Acme","cap_cents":1000,"offers":[]}`, "offer"),
  (`{"name":"Acme","cap_cents":1000,"offers":[{"percent":10001}]}`, "percent"),
  (`{"name":"Acme","cap_cents":1000,"offers":[{"first_time_only":null}]}`, "first_time_only"),
  (`{"name":"Acme","cap_cents":1000,"offers":[{"regions":[]}]}`, "region"),
  (`{"name":"Acme","cap_cents":1000,"offers":[{"regions":["North","  "]}]}`, "blank"),
  (
    `{"name":"Acme","cap_cents":1000,`
      + `"offers":[{"from":"2027-03-01T20:00:00Z","until":"2027-03-01T21:00:00+01:00"}]}`,
    "until",
  ),
  (
    `{"name":"Acme","cap_cents":1000,"offers":[{}]},`
      + `{"name":"Acme","cap_cents":500,"offers":[{"percent":50}]}`,
    "twice",
  ),
]

test "a mistake in the sponsors' file is named, whatever the options, and no appeal is begun" {
  (listed, complaint) = each(bad_sponsors)
  options = each("", "--strict-pace", "--thank-within 24h")
  with_appeal(() => {
    write_file("sponsors.json", "[{listed}]\n")
    expect_not_to_start("{run_appeal} {options}", complaint)
  })
}

test "a sponsors' file that's missing is named" {
  file = each("x", "nowhere.json")
  with_appeal(() => {
    expect run_command("run {file} appeal")
      == CommandResult { exit_code: 2, stderr: "matchgift: \"{file}\": no such file or folder\n" }
  })
}
