// Crashes and restarts.
import server/scenarios {
  CommandResult, Peers, power_loss, read_file_bytes, run_command, set_disk_fault, start_command,
  wait, write_file,
}
import ../main { run_appeal, start_on_whole_feed, with_appeal }
import ./fake_services { gaps_between, Services }
import ./inputs { cleared_gift, cleared_gifts, contested_feed, gift, write_acme }
import ./outputs { on_screen, report_rows, totals_in }

with scenarios
with Peers = Services.new()

test "after a power cut it carries on, with the order of arrival that it had" {
  with_appeal(() => {
    Peers.end_payment("slow", "cleared", after: 10m)
    for id in ["a", "b", "c"] { Peers.end_payment(id, "cleared") }
    _ = start_on_whole_feed(gift("a", 30) + gift("slow", 50) + gift("b", 90))
    wait(1m)
    power_loss()

    // This time the feed starts with a new gift, and leaves out the slow one.
    run = run_command(run_appeal, input: gift("c", 100) + gift("b", 90) + gift("a", 30))
    expect run.exit_code == 0 and on_screen(run.stdout) == [270, 100, 0, 0]
    expect Peers.told() == [("a", 30), ("b", 20), ("c", 0), ("slow", 50)]
    expect Peers.calls_to("messages").size == 4
  })
}

// If the first run lost a gift that it had announced, the late one would take its money.
fn expect_restart_to_stand_by(first: CommandResult, feed: Str) {
  second = run_command(run_appeal, input: gift("late", 100) + feed)
  expect second.exit_code == 0 and on_screen(second.stdout) == [220, 100, 0, 0]

  // The late gift takes its place behind those that were saved, which include all that were shown.
  rows = run_command("report appeal").stdout.lines()
  saved_gifts = rows[1..].find_where(row => row.starts_with("late,")) else panic("it has a row")
  expect totals_in(first.stdout)
    .all(total => total.certain.gifts + total.pending.gifts <= saved_gifts)
  expect Peers.told() == match saved_gifts {
    0 | 1 => [("b", 0), ("c", 0), ("late", 100)]
    2 => [("b", 60), ("c", 0), ("late", 40)]
    else => [("b", 60), ("c", 40), ("late", 0)]
  }

  certain = totals_in(first.stdout + second.stdout).map(total => total.certain.total_cents)
  expect certain.is_sorted()
}

test "whatever fails, nothing that a donor or the studio was told is taken back" {
  set_time_limit(120s)
  with_appeal(() => {
    feed = contested_feed()
    expect_restart_to_stand_by(simulate(() => run_command(run_appeal, input: feed)), feed)
  })
}

test "a run that saved only the start of the feed keeps those gifts' places" {
  with_appeal(() => {
    feed = contested_feed()
    start = feed.lines()[..each(1, 2)].join("\n")
    expect_restart_to_stand_by(run_command(run_appeal, input: start), feed)
  })
}

test "an old copy of the journal spends no cap twice if the whole feed is replayed in order" {
  with_appeal(() => {
    write_acme(1000)
    expect run_command(run_appeal).exit_code == 0
    backup = ["appeal/journal.0", "appeal/journal.1"].map(path => {
      (path, read_file_bytes(path) else panic("the journal has two files"))
    })

    feed = cleared_gift("b", 1000)
    expect run_command(run_appeal, input: feed).exit_code == 0 and Peers.told() == [("b", 1000)]

    // The fake service objects if b's message comes with another key or other words.
    for (path, contents) in backup { write_file(path, contents) }
    expect run_command(run_appeal, input: feed + cleared_gift("c", 1000)).exit_code == 0
    expect Peers.tries_of("messages", "b") is [first, second] and first.key == second.key
    expect Peers.letter_for("c").matches == []
    expect report_rows() == ["b,1000,cleared,final,sent,1000", "c,1000,cleared,final,sent,0"]
  })
}

test "a restart doesn't break the pace" {
  with_appeal(() => {
    for count in [1, 2] {
      expect run_command("{run_appeal} --pace 1m", input: cleared_gifts(count)).exit_code == 0
    }

    expect gaps_between(Peers.calls_to("messages")) is [gap] and gap >= 1m
  })
}

test "a restart recognizes terms and gifts whose times are finer than a millisecond" {
  with_appeal(() => {
    offer = `{"from":"2027-03-01T08:00:00.123456789Z"}`
    write_file("sponsors.json", `[{"name":"Acme","cap_cents":9,"offers":[` + offer + "]}]")
    feed = cleared_gifts(1).replace("09:00:00Z", "09:00:00.123456789Z")
    for _ in 0..2 { expect run_command(run_appeal, input: feed).exit_code == 0 }
    expect Peers.told() == [("g0", 1)]
  })
}

test "if the disk fills up, it stops before it announces what it couldn't save" {
  with_appeal(() => {
    process = start_command(run_appeal)
    wait(5s)
    set_disk_fault(:full)
    process.type_text(cleared_gifts(1))
    expect process.wait_for_exit(1m) == 3
    expect on_screen(process.stdout()) == [0, 0, 0, 0] and Peers.told() == []
    set_disk_fault(:ok)
  })
}

test "a second worker can't run the same appeal" {
  with_appeal(() => {
    first = start_command(run_appeal)
    wait(1s)
    second = run_command(run_appeal, input: cleared_gifts(1))
    expect second.exit_code == 2 and second.stdout == "" and Peers.calls_to("payments").is_empty()

    first.close_input()
    expect first.wait_for_exit(5s) == 0
  })
}

test "an appeal can't be carried on under other terms" {
  with_appeal(() => {
    expect run_command(run_appeal, input: cleared_gifts(1)).exit_code == 0
    write_acme(0)
    run = run_command(run_appeal)
    expect run.exit_code == 2 and run.stderr.contains("other sponsors or terms")
  })
}

test "any change to the terms is noticed, even one that leaves the caps alone" {
  (acme, zed) =
    (`{"name":"Acme","cap_cents":9,"offers":[{}]}`, `{"name":"Zed","cap_cents":9,"offers":[{}]}`)
  changed = each(
    "[{acme}]",
    "[{zed},{acme}]",
    "[{acme},{zed},{zed.replace("Zed", "New")}]",
    "[{acme},{zed.replace("Zed", "New")}]",
    "[{acme},{zed.replace("\{}", `{"percent":101}`)}]",
    "[{acme},{zed.replace("\{}", `{"regions":["North"]}`)}]",
  )
  with_appeal(() => {
    write_file("sponsors.json", "[{acme},{zed}]")
    expect run_command(run_appeal).exit_code == 0
    write_file("sponsors.json", changed)
    run = run_command(run_appeal)
    expect run.exit_code == 2 and run.stderr.contains("other sponsors or terms")
  })
}
