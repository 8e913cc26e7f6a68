// The task that prints the studio's totals.
import io
import json
import queue
import tasks
import ../studio { Total }

const interval = 1s

pub shared port Totals = queue.Queue<Total> { handle }

pub fn new() -> queue.Queue<Total> { queue.Queue<Total>.new(1) }

fn totals(take request: queue.Request<Total>) -> queue.Response<Total> { Totals.handle(request) }

// The studio only wants the latest total, so this replaces any that it hasn't taken.
pub fn post(take total: Total) {
  _ = queue.drain(totals)
  if not queue.try_put(totals, total) { panic("the queue is empty, and open") }
}

// Has `run` end once it has shown the last total.
pub fn close() { queue.close(totals) }

pub fn run() {
  var shown: Total? = none
  while take queue.pop(totals) is :ok(total) {
    if shown == total { continue }
    io.write_stdout("{json.encode(total)}\n")
    shown = total
    _ = tasks.sleep(interval)
  }
}
