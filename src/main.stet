// matchgift run SPONSORS FOLDER < feed
// matchgift report FOLDER
// matchgift pledges FOLDER
//
// Reads the command line and the settings, and turns each failure into a message and an exit code.
import cli
import client
import io
import ./journal
import ./payments
import ./report
import ./sponsors
import ./thanks
import ./worker
import ./worker/callers { CallCount }
import ./worker/coordinator { Ending, Patience }
import ./worker/pace { Interval, Pace }

// There's no way to the message service that goes around the pace.
claim never uses thanks.Service.send except [callers.send_thanks]

// Every thank-you is written from the worker's own appeal, or from the journal's replay of it.
claim never uses thanks.write except [
  coordinator.Coordinator.plan_thanks,
  coordinator.Coordinator.word_for_first_try,
  journal.History.apply,
]

// Applies sponsors' matching offers to the donations of an appeal.
type Command =
  | run(sponsors: cli.File, folder: cli.File, RunOptions)  // match the donations on standard input
  | report(folder: cli.File)  // print every gift and its matches, as CSV
  | pledges(folder: cli.File)  // print every pledge that was accepted, as CSV

data RunOptions {
  pace: Interval = 100ms,     // leave at least this long between thank-you messages
  strict_pace: Bool,          // send one message at a time, and count the pace from the end of each
  max_calls: CallCount = 16,  // make at most N calls at once to each service
  thank_within: Patience?,    // thank a donor once their gift has been cleared for this long
}

Command is cli.Cli

type Failure = cannot_start(LogLine) | stopped(LogLine)

fn read_sponsors(file: cli.File) -> List<sponsors.Sponsor> {
  source = io.read(file.path()) catch e { fail Failure.cannot_start("{e}") }
  sponsors.parse(source) catch e {
    fail Failure.cannot_start("the sponsors' file is invalid: {e}")
  }
}

fn find_services(options: RunOptions) -> callers.Services {
  callers.Services {
    payments: payments.from_env(),
    messages: thanks.from_env(),
    max_calls: options.max_calls,
    pace: Pace { interval: options.pace, is_strict: options.strict_pace },
  }
}

fn run(sponsors_file: cli.File, folder: cli.File, options: RunOptions) -> u8 {
  started_at = Clock.monotonic()  // A long journal takes a while to read.
  backers = read_sponsors(sponsors_file)
  services = find_services(options) catch e { fail Failure.cannot_start("{e}") }
  (record, history) = journal.open(folder.path(), backers) catch e {
    fail Failure.cannot_start("can't open the appeal: {e}")
  }

  // The worker logs failed calls itself.
  with Http = client.new_pool(quiet: true) {
    ending = worker.run(record, history, services, options.thank_within, started_at) catch e {
      fail Failure.stopped("{e}")
    }

    report_ending(ending)
  }
}

fn report_ending(ending: Ending) -> u8 {
  claim (result == 4) == (ending.thanks_left > 0)

  if ending.thanks_left == 0 {
    return if ending.refused_lines > 0 { 1 } else { 0 }
  }

  are_left: LogLine = if ending.thanks_left == 1 {
    "thank-you is left"
  } else {
    "thank-yous are left"
  }

  io.report(
    4,
    "matchgift: {ending.thanks_left} {are_left}, which the message service keeps refusing",
  )
}

type Table = gifts | pledges

fn print_table(table: Table, folder: cli.File) -> u8 {
  history = journal.read(folder.path()) catch e {
    fail Failure.cannot_start("can't read the appeal: {e}")
  }

  // With `io.with_stdout`, the runtime would choose the exit code if the output failed.
  match table {
    :gifts => report.write_gifts(history, piece => io.write_stdout(piece))
    :pledges => report.write_pledges(history, piece => io.write_stdout(piece))
  } catch e {
    fail Failure.stopped("{e}")
  }

  0
}

fn main() -> u8 {
  command = cli.read<Command>("matchgift") catch e { return cli.report(e) }
  match command {
    :run(sponsors_file, folder, options) => run(sponsors_file, folder, options)
    :report(folder) => print_table(:gifts, folder)
    :pledges(folder) => print_table(:pledges, folder)
  } catch failure {
    match failure {
      :cannot_start(reason) => io.report(2, "matchgift: {reason}")
      :stopped(reason) => io.report(3, "matchgift: stopped: {reason}")
    }
  }
}
