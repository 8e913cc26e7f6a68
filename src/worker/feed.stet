// The task that reads donations and pledges from standard input.
import io
import system
import ../donations
import ../pledges
import ./inbox { Event, tell_coordinator }

pub fn run() {
  var line_number = 0
  io.each_stdin_line(line => {
    line_number += 1
    if not line.trim().is_empty() { tell_coordinator(event_for(line_number, line)) }
  })

  tell_coordinator(:feed_ended)
}

fn event_for(line_number: Int, line: [u8]) -> Event {
  // A line that reads as a donation has an id, so only the others need a second look.
  donation = donations.parse(line) catch e {
    if pledges.is_pledge(line) { return pledge_event(line_number, line) }
    return :unreadable(line_number, "{e}")
  }

  :donated(line_number, donation)
}

fn pledge_event(line_number: Int, line: [u8]) -> Event {
  pledge = pledges.parse(line) catch e {
    // The JSON reader saw only this line, and would send the operator to the wrong one.
    return :unreadable(line_number, system.unquoted_line("{e}".replace("line 1: ", "")))
  }

  :pledged(line_number, pledge)
}
