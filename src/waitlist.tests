fn problem_if(went_wrong: Bool) -> Trouble? {
  if went_wrong { Trouble { reason: "no" } } else { none }
}

// Makes each waiting call in turn, and returns their names. Those that begin with x go wrong.
fn make_calls(edit calls: Waitlist<Text>, count: Int) -> Text {
  var names = List<Text>()
  for _ in 0..count {
    now = Clock.monotonic()
    (name, start) = calls.start(now) else break
    _ = tasks.sleep(10s)
    calls.finish(start, problem_if(name.starts_with("x")), now + 10s)
    names.push(name)
  }

  names.join(" ")
}

fn add_all(edit calls: Waitlist<Text>, names: Str, is_retry: Bool = false) {
  for name in names.words() { calls.add(name, is_retry) }
}

test "each kind goes in order, and they take turns if their calls are as long" {
  var calls = new<Text>(Costs {})
  add_all(edit calls, "r1 r2 r3 r4", is_retry: true)
  add_all(edit calls, "a b c")
  expect make_calls(edit calls, 9) == "a r1 b r2 c r3 r4"
}

test "later calls pass the doubtful without starving them, until one of those goes well" {
  var calls = new<Text>(Costs {})
  add_all(edit calls, "x1 x2 x3 a b")
  expect make_calls(edit calls, 2) == "x1 x2"

  add_all(edit calls, "c d e f g h")
  expect make_calls(edit calls, 9) == "c d x3 e f a b g h"
}

test "the time that a fresh call gets on credit is paid back to the retries" {
  var calls = new<Text>(Costs {})
  add_all(edit calls, "x1 x2 x3")
  expect make_calls(edit calls, 1) == "x1"

  add_all(edit calls, "r1 r2 r3 r4 r5", is_retry: true)
  expect make_calls(edit calls, 2) == "r1 x2"

  add_all(edit calls, "a b c")
  expect make_calls(edit calls, 9) == "a b r2 r3 x3 c r4 r5"
}

test "a shorter pause doesn't end a longer one, and neither holds up the other calls" {
  var calls = new<Text>(Costs {})
  now = Clock.monotonic()
  for pause in [30s, 5s] {
    add_all(edit calls, "x")
    (_, start) = calls.start(now) else panic("it has a call")
    calls.finish(start, Trouble { reason: "busy", pause }, now)
    add_all(edit calls, "x", is_retry: true)
  }

  expect calls.time_until_call(now) == 30s and calls.start(now + 29s) is none
  expect calls.start(now + 30s) is not none
}

type Step = add(is_retry: Bool) | start | finish(went_well: Bool, tenths: u8)

test "every call is handed out once, however the others end" (steps: List<Step>) {
  var calls = new<Int>(Costs { least: 1s }), now = Clock.monotonic()
  var added = 0, started = List<Int>(), under_way = Deque<Start>()
  for step in steps {
    match step {
      :add(is_retry) => {
        calls.add(added, is_retry)
        added += 1
      }
      :start => if calls.start(now) is some((call, start)) {
        started.push(call)
        under_way.push_back(start)
      } else {
        expect started.size == added
      }
      :finish(went_well, tenths) => if under_way.pop_front() is some(start) {
        now += 100ms * Int(tenths)
        calls.finish(start, problem_if(not went_well), now)
      }
    }
  }

  while calls.start(now) is some((call, _)) { started.push(call) }
  expect started.sorted() == List.filled_by(added, n => n)
}
