fn replays(take entries: List<Entry>) -> Bool {
  var history: History? = none
  replay(edit history, bytes.encode(Batch { entries }))
}

test "entries that couldn't have happened are refused" {
  opened = each(Entry.opened([]), Entry.began([], :any_spelling))
  arrived = Entry.arrived(Donation { id: "a", donor: "ann", cents: 5, given_at: Moment.epoch() })
  (cleared, thanked) = (Entry.settled(0, :cleared), Entry.thanked(0, :sent))
  expect replays([opened, arrived, cleared, thanked])

  expect not replays([arrived])
  expect not replays([opened, opened])
  expect not replays([opened, arrived, arrived])
  expect not replays([opened, cleared])
  expect not replays([opened, arrived, cleared, :settled(0, :failed)])
  expect not replays([opened, arrived, thanked])
  expect not replays([opened, arrived, cleared, thanked, thanked])
}

test "a pledge has to be decided as it was the first time, and only once" {
  began = Entry.began([], :any_spelling)
  incomplete = Pledge { id: "p1", sponsor: "Zed", add_cents: 5 }
  complete = Pledge { ..incomplete, offers: [sponsors.Offer {}] }
  expect replays([began, :refused(incomplete), :accepted(complete)])

  expect not replays([began, :accepted(incomplete)])
  expect not replays([began, :refused(complete)])
  expect not replays([began, :accepted(complete), :accepted(complete)])
  expect not replays([began, :refused(incomplete), :refused(incomplete)])
}

test "a record that isn't a batch is refused, and not passed over" {
  var history: History? = none
  expect not replay(edit history, "not a batch")
}
