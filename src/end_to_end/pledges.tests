// Pledges, by which sponsors join, add money and change their offers.
import server/scenarios { Peers, run_command, start_command, wait, write_file }
import ../main { kill_run, new_journal, run_appeal, start_on_whole_feed, with_appeal }
import ../studio { SponsorTotal }
import ../thanks { Match }
import ./fake_services { Services }
import ./inputs { cleared_gift, cleared_gift_from, gift, top_up, write_acme }
import ./old_journals { write_appeal_from_before_pledges, write_appeal_with_ascii_regions }
import ./outputs { pledge_rows, report_rows, reported_matches, sponsors_on_screen, totals_in }

with scenarios
with Peers = Services.new()

fn topped_up_feed() -> Text {
  cleared_gift("a", 600)
    + cleared_gift("b", 600)
    + top_up(500)
    + cleared_gift("c", 400)
    + cleared_gift("d", 400)
}

test "added money goes only to later gifts, and freed money to the earliest that can take it" {
  (failing, matches) =
    each(("no gift", "600 400 400 100"), ("a", "0 600 400 400"), ("c", "600 400 0 400"))
  with_appeal(() => {
    write_acme(1000)
    feed = topped_up_feed()
    Peers.end_payment(failing, "failed", after: each(0s, 1m))
    expect start_on_whole_feed(feed).wait_for_exit(5m) == 0
      and reported_matches().join(" ") == matches
  })
}

test "a payment from before a pledge holds up just the thank-yous that it could change" {
  with_appeal(() => {
    write_acme(1000)
    feed = topped_up_feed()
    Peers.end_payment("a", "cleared", after: 10m)
    process = start_on_whole_feed(feed)
    wait(9m)
    expect Peers.told() == [("c", 400)]
    expect sponsors_on_screen(process.stdout())
      == [SponsorTotal { name: "Acme", cap_cents: 1500, certain_cents: 1400, pending_cents: 100 }]

    expect process.wait_for_exit(2m) == 0
    expect Peers.told() == [("a", 600), ("b", 400), ("c", 400), ("d", 100)]
  })
}

test "a sponsor joins and another changes their offers, for the gifts that arrive afterwards" {
  with_appeal(() => {
    write_acme(10_000)
    feed = cleared_gift_from("a", 1000, "North")
      + `{"pledge":"p1","sponsor":"Borealis","add_cents":700,`
      + `"offers":[{"regions":["north"],"percent":50}]}`
      + "\n"
      + cleared_gift_from("b", 1000, "North").replace("09:00:00Z", "08:00:00Z")
      + `{"pledge":"a","sponsor":"Acme","offers":[{"first_time_only":true,"percent":200}]}`
      + "\n"
      + cleared_gift_from("c", 1000, "North").replace(`"region"`, `"first_time":true,"region"`)
      + cleared_gift_from("d", 1000, "North")
    run = run_command(run_appeal, input: feed)
    expect run.exit_code == 0 and reported_matches() == ["1000,0", "1000,500", "2000,200", "0,0"]
    expect run_command("report appeal").stdout.lines()[0].ends_with(",Acme,Borealis")
    expect sponsors_on_screen(run.stdout).map(each => each.name) == ["Acme", "Borealis"]
    expect Peers.letter_for("c").matches
      == [Match { sponsor: "Acme", cents: 2000 }, Match { sponsor: "Borealis", cents: 200 }]
    expect pledge_rows() == ["p1,Borealis,1,700,700", "a,Acme,2,0,10000"]
  })
}

const troubled_pledges: [Str] = [
  `{"pledge":"p1","sponsor":"Zed","add_cents":50}`,
  `{"pledge":"p2","sponsor":"Zed","add_cents":30,"offers":[{}]}`,
  `{"pledge":"p2","sponsor":"Zed","add_cents":30,"offers":[{}]}`,
  `{"pledge":"p2","sponsor":"Zed","add_cents":31,"offers":[{}]}`,
  `{"pledge":"p3","sponsor":"acme ","add_cents":5,"offers":[{}]}`,
  `{"pledge":"p4","sponsor":"Acme","add_cents":999999999901}`,
  `{"pledge":"p5","sponsor":"Acme","add_cents":5,"offer":[{}]}`,
]

test "bad pledges are refused with their reasons, and again after a restart" {
  with_appeal(() => {
    feed = troubled_pledges.join("\n")
      + "\n"
      + cleared_gift("a", 200).replace(`"id"`, `"pledge":"p9","id"`)
    for more in ["", cleared_gift("b", 200)] {
      run = run_command(run_appeal, input: feed + more)
      expect run.exit_code == 1
      expect run.stderr.lines().filter(line => line != new_journal) == [
        "matchgift: line 1 was refused: a new sponsor needs both add_cents and offers",
        "matchgift: line 4 was refused: a different pledge was accepted with its id",
        "matchgift: line 5 was refused: its sponsor's name looks like a slip for Acme",
        "matchgift: line 6 was refused: it would take the sponsor's cap over 1,000,000,000,000 cents",
        "matchgift: line 7 was refused: offer isn't allowed here. Did you mean offers?",
      ]
    }

    expect reported_matches() == ["100,30", "0,0"] and pledge_rows() == ["p2,Zed,0,30,30"]
  })
}

test "whatever fails, a pledge that was reported as refused stays refused" {
  set_time_limit(120s)
  with_appeal(() => {
    (incomplete, joining) = (troubled_pledges[0], troubled_pledges[1])
    first = simulate(() => run_command(run_appeal, input: incomplete))
    second = run_command(run_appeal, input: "{joining}\n{incomplete}")
    if first.stderr.contains("line 1 was refused") {
      expect second.exit_code == 1 and sponsors_on_screen(second.stdout)[1].cap_cents == 30
    }
  })
}

test "whatever fails, a pledge counts once, in its place" {
  set_time_limit(120s)
  with_appeal(() => {
    feed = cleared_gift("a", 120) + top_up(50) + cleared_gift("b", 70)
    first = simulate(() => run_command(run_appeal, input: feed))

    // If the first run lost a pledge that the studio had seen, the late gift would come before it.
    second = run_command(run_appeal, input: cleared_gift("late", 1) + feed)
    place = report_rows().find_where(row => row.starts_with("late,")) else panic("it has a row")
    rows = pledge_rows()
    expect second.exit_code == 0
    if rows == ["p1,Acme,1,50,150"] {
      expect reported_matches() == if place == 1 { ["100", "1", "49"] } else { ["100", "50", "0"] }
    } else {
      expect rows == ["p1,Acme,2,50,150"]
      expect totals_in(first.stdout).all(total => total.sponsors[0].cap_cents == 100)
      expect reported_matches() == if place == 0 { ["1", "99", "50"] } else { ["100", "0", "50"] }
    }
  })
}

test "an appeal may begin with no sponsors, and its file stays the one that it began with" {
  with_appeal(() => {
    write_file("sponsors.json", "[]")
    feed = cleared_gift("a", 20) + troubled_pledges[1] + "\n" + cleared_gift("b", 20)
    for _ in 0..2 { expect run_command(run_appeal, input: feed).exit_code == 0 }
    expect Peers.told() == [("a", 0), ("b", 20)] and reported_matches() == ["0", "20"]

    write_file("sponsors.json", `[{"name":"Zed","cap_cents":30,"offers":[{}]}]`)
    run = run_command(run_appeal)
    expect run.exit_code == 2 and run.stderr.contains("other sponsors or terms")
  })
}

test "an earlier program's appeal takes a pledge, which the studio sees at once and a kill can't undo" {
  with_appeal(() => {
    write_appeal_from_before_pledges()
    process = start_command(run_appeal)
    wait(5s)
    process.type_text(top_up(800))
    wait(1s)
    expect sponsors_on_screen(process.stdout())
      == [SponsorTotal { name: "Acme", cap_cents: 1800, certain_cents: 1000, pending_cents: 0 }]
    kill_run(process)

    feed = gift("a", 1500) + top_up(800) + cleared_gift("b", 500) + cleared_gift("c", 500)
    run = run_command(run_appeal, input: feed)
    expect run.exit_code == 0 and run.stderr == "" and reported_matches() == ["1000", "500", "300"]
    expect Peers.calls_to("messages").map(call => call.gift) == ["b", "c"]
    expect pledge_rows() == ["p1,Acme,1,800,1800"]
  })
}

test "a pledge's offers compare regions as its appeal always has" {
  with_appeal(() => {
    write_appeal_with_ascii_regions()
    offers = `"offers":[{"regions":["Köln"]}]}` + "\n"
    feed = `{"pledge":"p1","sponsor":"Acme",`
      + offers
      + `{"pledge":"p2","sponsor":"Zed","add_cents":50,`
      + offers
      + cleared_gift_from("c", 10, "KÖLN")
      + cleared_gift_from("d", 10, "köLN")
    expect run_command(run_appeal, input: feed).exit_code == 0
    expect reported_matches() == ["0,0", "1000,0", "0,0", "10,10"]
  })
}
