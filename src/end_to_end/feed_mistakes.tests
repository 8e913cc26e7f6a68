// Lines of the feed that are repeated, odd or wrong.
import server/scenarios { Peers, run_command, write_file }
import ../main { new_journal, run_appeal, with_appeal }
import ./fake_services { Services }
import ./inputs { cleared_gifts, gift, top_up, two_sponsors }
import ./outputs { on_screen, pledge_rows, report_rows }

with scenarios
with Peers = Services.new()

test "a repeated line is counted once, and a bad one is reported and passed over" {
  with_appeal(() => {
    for id in ["a", "b"] { Peers.end_payment(id, "cleared") }
    feed = gift("a", 10) + gift("a", 10) + gift("a", 11) + "\n" + gift("c", 0) + gift("b", 5)
    run = run_command(run_appeal, input: feed)
    expect run.exit_code == 1 and on_screen(run.stdout) == [15, 15, 0, 0]
    expect run.stderr.lines() == [
      new_journal,
      "matchgift: line 3 was refused: a different gift has the id a",
      `matchgift: line 5 was refused: "cents": must be 1 to 10000000000`,
    ]
  })
}

test "a line with a pledge and a null id is refused as a bad donation" {
  with_appeal(() => {
    run = run_command(run_appeal, input: top_up(5).replace(`"sponsor"`, `"id":null,"sponsor"`))
    expect run.exit_code == 1 and run.stderr.contains("line 1 was refused") and pledge_rows() == []
  })
}

test "a null first_time is the same gift as a false one or none, also in a replay" {
  with_appeal(() => {
    write_file("sponsors.json", two_sponsors(100, 100))
    Peers.end_payment("a", "cleared")
    with_false = gift("a", 10)
    with_null = with_false.replace("false", "null")
    without = with_false.replace(`"first_time":false,`, "")
    for feed in [with_null, with_false + without + with_null] {
      expect run_command(run_appeal, input: feed).exit_code == 0
      expect report_rows() == ["a,10,cleared,final,sent,10,0"]
    }

    expect Peers.calls_to("messages").size == 1
  })
}

test "one bad line of any kind shows in the exit code, and a blank one doesn't" {
  (line, exit_code) = each(("\{\n", 1), (gift("g0", 2), 1), (gift("g0", 1), 0), (" \t\r\n", 0))
  with_appeal(() => {
    run = run_command(run_appeal, input: cleared_gifts(1) + line)
    expect run.exit_code == exit_code and Peers.told() == [("g0", 1)]
  })
}
