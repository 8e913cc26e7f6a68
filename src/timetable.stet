// Work that has been put off until a later time.

data Slot<T> { due: MonotonicTime, item: T }

pub type Timetable<T> { slots: Heap<Slot<T>> }

pub fn Timetable.new<T>() -> Timetable<T> { Timetable { slots: Heap() } }

pub fn Timetable.add(edit self, take item: T, due: MonotonicTime) {
  @slots.push(Slot { due, item }, (a, b) => a.due < b.due)
}

// Removes and returns the item that has been due for longest.
pub fn Timetable.take_due(edit self, now: MonotonicTime) -> T? {
  if @time_until_due(now) > 0s { return none }
  slot = try @slots.pop((a, b) => a.due < b.due)
  take slot.item
}

pub fn Timetable.time_until_due(self, now: MonotonicTime) -> Duration {
  first = @slots.peek() else return forever
  max(first.due - now, 0s)
}

test "items come out when they're due, earliest first" {
  start = Clock.monotonic()
  var timetable = Timetable<Int>.new()
  expect timetable.time_until_due(start) == forever

  for seconds in [3, 1, 2] { timetable.add(seconds, start + 1s * seconds) }
  expect timetable.take_due(start) is none and timetable.time_until_due(start) == 1s
  expect timetable.take_due(start + 2s) == 1
  expect timetable.take_due(start + 2s) == 2
  expect timetable.take_due(start + 2s) is none
}
