// Reads back what the program prints.
import json
import server/scenarios { run_command }
import ../studio { SponsorTotal, Total }

// ## The studio's totals

pub fn totals_in(output: Str) -> List<Total> {
  output.lines().map(line => json.try_decode<Total>(line) else panic("each line is a total"))
}

// Returns the last total's certain gifts and matches, and then its pending ones, in cents.
pub fn on_screen(output: Str) -> List<Int> {
  totals = totals_in(output)
  Total { certain, pending, .. } = totals.last() else return []
  [certain.given_cents, certain.matched_cents, pending.given_cents, pending.matched_cents]
}

// Returns the sponsors in the last total.
pub fn sponsors_on_screen(output: Str) -> List<SponsorTotal> {
  totals_in(output).last()?.sponsors else []
}

// ## The tables

pub fn report_rows() -> List<Text> {
  run_command("report appeal").stdout.lines()[1..].map(row => copy row)
}

// Returns each gift's columns of matches, from the report.
pub fn reported_matches() -> List<Text> {
  report_rows().map(row => row.split(',').list()[5..].join(","))
}

pub fn pledge_rows() -> List<Text> {
  run = run_command("pledges appeal")
  lines = run.stdout.lines()
  expect run.exit_code == 0 and lines[0] == "pledge,sponsor,gifts_before,add_cents,cap_cents"
  lines[1..].map(row => copy row)
}
