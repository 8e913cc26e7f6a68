// A whole appeal, against a plain pass over its gifts.
import server/scenarios { Peers, power_loss, run_command, wait, write_file }
import ../main { kill_run, run_appeal, start_on_open_feed, start_on_whole_feed, with_appeal }
import ../thanks { Letter, Match }
import ./fake_services { gaps_between, Services, timing_error }
import ./inputs { gift, Tenths, top_up, two_sponsors }
import ./outputs { on_screen, pledge_rows, totals_in }

with scenarios
with Peers = Services.new()

type SmallCents = Int where 1 <= it <= 9
type SmallCap = Int where 0 <= it <= 25

// A gift, and what Acme and Newco pledge just before it. Newco joins with its first pledge.
type DrawnGift {
  cents: SmallCents,
  is_first: Bool,
  clears: Bool,
  delay: Tenths,
  acme_adds: SmallCents?,
  newco_adds: SmallCents?,
}

type DrawnGifts = List<DrawnGift> where it.size <= 6
type Stop { after: Tenths, is_power_cut: Bool }
type Stops = List<Stop> where it.size <= 3

fn drawn_pledges(n: Int, drawn: DrawnGift) -> Text {
  var lines = ""
  if drawn.acme_adds is some(cents) { lines += top_up(cents).replace("p1", "a{n}") }
  if drawn.newco_adds is some(cents) {
    lines += top_up(cents).replace("p1", "n{n}").replace(`"Acme"`, `"Newco","offers":[{}]`)
  }

  lines
}

fn drawn_feed(gifts: [DrawnGift]) -> Text {
  var feed = ""
  for n, drawn in gifts {
    Peers.end_payment(
      "g{n}",
      if drawn.clears { "cleared" } else { "failed" },
      after: 100ms * drawn.delay,
    )
    feed += drawn_pledges(n, drawn) + gift("g{n}", drawn.cents, drawn.is_first)
  }

  feed
}

// A slow first gift holds up many of the others.
fn slow_gift(clears: Bool) -> DrawnGift {
  DrawnGift { cents: 9, is_first: true, clears, delay: 40, acme_adds: none, newco_adds: none }
}

// The letters that should be sent, and what `report` and `pledges` should end with.
data Expected { letters: List<Letter> = [], rows: List<Text>, pledge_rows: List<Text> = [] }

fn plain_pass(acme_cap: Int, borealis_cap: Int, gifts: [DrawnGift]) -> Expected {
  count = if gifts.any(drawn => drawn.newco_adds is not none) { 3 } else { 2 }
  names: List<Text> = ["Acme", "Borealis", "Newco"]
  var caps = [acme_cap, borealis_cap, 0], matched = [0, 0, 0]
  var expected = Expected { rows: ["gift,cents,payment,match,thanks,{names[..count].join(",")}"] }
  for n, drawn in gifts {
    for (index, id, added) in [(0, "a", drawn.acme_adds), (2, "n", drawn.newco_adds)] {
      cents = added else continue
      caps[index] += cents
      expected.pledge_rows.push("{id}{n},{names[index]},{n},{cents},{caps[index]}")
    }

    if not drawn.clears {
      expected.rows.push("g{n},{drawn.cents},failed,final,none{",0".repeat(count)}")
      continue
    }

    promised: [Int] = [drawn.cents, if drawn.is_first { drawn.cents / 2 } else { 0 }, drawn.cents]
    var row = "g{n},{drawn.cents},cleared,final,sent", matches = List<Match>()
    for index in 0..count {
      cents = min(promised[index], caps[index] - matched[index])
      matched[index] += cents
      row += ",{cents}"
      if cents > 0 { matches.push(Match { sponsor: names[index], cents }) }
    }

    expected.rows.push(row)
    expected.letters.push(Letter {
      gift: "g{n}",
      donor: "g{n}@example.org",
      cents: drawn.cents,
      matches,
    })
  }

  expected
}

// Bit n of `impatient_runs` says whether run n has --thank-within.
fn expect_plain_pass(
  acme_cap: Int,
  borealis_cap: Int,
  gifts: [DrawnGift],
  stops: Stops,
  impatient_runs: u8,
) {
  options: List<Str> = List.filled_by(stops.size + 1, n => {
    if ((impatient_runs >> n) & 1) == 1 { "--thank-within 1s" } else { "" }
  })

  with_appeal(() => {
    write_file("sponsors.json", two_sponsors(acme_cap, borealis_cap))
    feed = drawn_feed(gifts)
    var shown = ""
    for n, stop in stops {
      process = start_on_open_feed(feed, options[n])
      wait(100ms * stop.after)
      if stop.is_power_cut { power_loss() } else { kill_run(process) }
      shown += process.stdout()
    }

    last_run = run_command("{run_appeal} {options[stops.size]}", input: feed)
    Expected { letters, rows, pledge_rows: recorded } = plain_pass(acme_cap, borealis_cap, gifts)
    expect last_run.exit_code == 0
    sent = Peers.letters.values().sorted_by(letter => letter.gift[..])
    expect sent.size == letters.size
    for n, letter in letters {
      // An early thank-you may leave out a sponsor, but any that it names pays just what it says.
      told = letter.matches.filter(each => impatient_runs == 0 or sent[n].matches.has(each))
      expect sent[n] == Letter { ..letter, matches: told }
    }

    expect run_command("report appeal").stdout == rows.join("\n") + "\n"
    expect pledge_rows() == recorded
    expect gaps_between(Peers.calls_to("messages")).all(gap => gap >= 100ms)

    expect on_screen(last_run.stdout) == [
      letters.sum(letter => letter.cents),
      letters.sum(letter => letter.matches.sum(each => each.cents)),
      0,
      0,
    ]
    totals = totals_in(shown + last_run.stdout)
    last_caps: [Int] = [
      acme_cap + gifts.sum(drawn => drawn.acme_adds else 0),
      borealis_cap,
      gifts.sum(drawn => drawn.newco_adds else 0),
    ]
    for index, cap in last_caps {
      sponsor = totals.filter_map(total => total.sponsors.get(index))
      expect sponsor.map(each => each.certain_cents).is_sorted()
      expect sponsor.map(each => each.cap_cents).is_sorted()
      expect sponsor.all(each => each.certain_cents + each.pending_cents <= each.cap_cents)
      expect (sponsor.last()?.cap_cents else 0) == cap
    }
  })
}

test "however it's stopped, the donors, the studio and the report agree with a plain pass" (
  acme_cap: SmallCap,
  borealis_cap: SmallCap,
  gifts: DrawnGifts,
  stops: Stops,
) {
  set_time_limit(120s)
  expect_plain_pass(acme_cap, borealis_cap, gifts, stops, impatient_runs: 0)
}

test "they agree with it too if some of the runs thank early" (
  acme_cap: SmallCap,
  borealis_cap: SmallCap,
  gifts: DrawnGifts,
  stops: Stops,
  patient_runs: u8,
  clears: Bool,
) {
  set_time_limit(120s)
  all_gifts = [slow_gift(clears)] + gifts
  expect_plain_pass(acme_cap, borealis_cap, all_gifts, stops, impatient_runs: ~patient_runs)
}

// Returns those of a gift's matches that are the same however the payments end that the worker
// hadn't heard of by then.
fn final_matches(cap: Int, gifts: [DrawnGift], gift_id: Str, by: Moment) -> List<Match> {
  [if_failed, if_cleared] = [false, true].map(clears => {
    supposed = List.filled_by(gifts.size, n => {
      if Peers.learned_at("g{n}") <= by { gifts[n] } else { DrawnGift { ..gifts[n], clears } }
    })

    plain_pass(cap, cap, supposed).letters.first_where(each => each.gift == gift_id)?.matches
      else []
  }) else panic("there are two")

  if_failed.filter(each => if_cleared.has(each))
}

test "every thank-you lists just the matches that are final when its first try starts" (
  cap: SmallCap,
  gifts: DrawnGifts,
  clears: Bool,
  stopped_after: Tenths?,
  pace: Tenths,
  is_strict: Bool,
) {
  set_time_limit(120s)
  with_appeal(() => {
    write_file("sponsors.json", two_sponsors(cap, cap))
    all_gifts = [slow_gift(clears)] + gifts
    feed = drawn_feed(all_gifts)

    // No thank-you gets its turn in this run.
    if stopped_after is some(tenths) {
      first = start_on_whole_feed(feed, "--thank-within 1s --pace 1h")
      wait(100ms * tenths)
      kill_run(first)
    }

    options =
      "--thank-within 1s --pace {100ms * pace + 1ms} {if is_strict { "--strict-pace" } else { "" }}"
    expect start_on_whole_feed(feed, options).wait_for_exit(2m) == 0

    // A call or its answer takes a moment to arrive.
    for call in Peers.calls_to("messages") {
      told = Peers.letter_for(call.gift).matches
      expect final_matches(cap, all_gifts, call.gift, by: call.at - 20ms)
        .all(each => told.has(each))
      expect told.all(
        each => final_matches(cap, all_gifts, call.gift, by: call.at + timing_error).has(each)
      )
    }
  })
}
