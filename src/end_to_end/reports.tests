// The report and the record of pledges.
import server/scenarios { Peers, power_loss, run_command, start_command, wait }
import ../main {
  expect_no_appeal, kill_run, run_appeal, start_on_open_feed, start_on_whole_feed, with_appeal,
}
import ./fake_services { Services }
import ./inputs { cleared_gift, cleared_gifts, contested_feed, gift, top_up, write_acme }
import ./outputs { pledge_rows, report_rows }

with scenarios
with Peers = Services.new()

test "the report shows what's set aside while the worker runs, and then the final matches" {
  with_appeal(() => {
    Peers.end_payment("slow", "failed", after: 10m)
    for id in ["a", "b", "moved"] { Peers.end_payment(id, "cleared") }
    process =
      start_on_whole_feed(gift("slow", 50) + gift("a", 30) + gift("b", 90) + gift("moved", 10))
    wait(1m)
    expect run_command("report appeal").stdout.lines() == [
      "gift,cents,payment,match,thanks,Acme",
      "slow,50,pending,provisional,waiting,50",
      "a,30,cleared,final,sent,30",
      "b,90,cleared,provisional,waiting,20",
      "moved,10,cleared,final,undeliverable,0",
    ]

    expect process.wait_for_exit(15m) == 0
    expect run_command("report appeal").stdout.lines() == [
      "gift,cents,payment,match,thanks,Acme",
      "slow,50,failed,final,none,0",
      "a,30,cleared,final,sent,30",
      "b,90,cleared,final,sent,70",
      "moved,10,cleared,final,undeliverable,0",
    ]
  })
}

test "a power cut doesn't undo a report on what a killed worker hadn't synced" {
  with_appeal(() => {
    feed = contested_feed()
    _ = simulate(replay: "crash(Disk.sync, 4)", () => run_command(run_appeal, input: feed))
    before = run_command("report appeal").stdout
    power_loss()
    expect before.lines().size == 4 and run_command("report appeal").stdout == before
  })
}

test "a report that can't be written out isn't taken for a success" {
  with_appeal(() => {
    expect run_command(run_appeal, input: cleared_gifts(1)).exit_code == 0
    process = start_command(each("report appeal", "pledges appeal"))
    process.close_output()
    expect process.wait_for_exit(5s) == 3
  })
}

test "there's no report or record of pledges for an appeal that isn't there" {
  with_appeal(() => expect_no_appeal(each("appeal", "nowhere")))
}

test "the record of pledges can be read while the worker runs, and counts failed gifts" {
  with_appeal(() => {
    Peers.end_payment("a", "failed")
    process =
      start_on_open_feed(gift("a", 10) + gift("unknown", 10) + gift("a", 10) + gift("bad", 0))
    wait(5s)
    expect pledge_rows() == []

    process.type_text(top_up(5) + top_up(7).replace("p1", "p0"))
    wait(1s)
    expect pledge_rows() == ["p1,Acme,2,5,105", "p0,Acme,2,7,112"]
    kill_run(process)
  })
}

test "an id that could run as a formula is marked in the report, and nowhere else" {
  with_appeal(() => {
    write_acme(1000)
    expect run_command(run_appeal, input: cleared_gift("-abc", 100)).exit_code == 0
    expect Peers.calls.map(call => "{call.service} {call.gift}")
      == ["payments -abc", "messages -abc"]
    expect report_rows() == [`"'-abc","100","cleared","final","sent","100"`]
  })
}

test "a pledge can't put a formula or a column into a spreadsheet" {
  with_appeal(() => {
    line = `{"pledge":"-p","sponsor":"=SUM(A1,A2)","add_cents":5,"offers":[{}]}`
    expect run_command(run_appeal, input: line).exit_code == 0

    // The CSV writer quotes every cell of a row that has such a sign.
    expect pledge_rows() == [`"'-p","'=SUM(A1,A2)","0","5","5"`]
    expect run_command("report appeal").stdout.ends_with(`,"Acme","'=SUM(A1,A2)"` + "\n")
  })
}
