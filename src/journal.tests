fn replays(take entries: List<Entry>) -> Bool {
  var history: History? = none
  replay(edit history, bytes.encode(Batch { entries }))
}

test "entries that couldn't have happened are refused" {
  opened = each(
    Entry.opened([]),
    Entry.began([], :any_spelling),
    Entry.founded([], :any_spelling, :by_donation),
  )
  arrived = Entry.arrived(Donation { id: "a", donor: "ann", cents: 5, given_at: Moment.epoch() })
  (cleared, thanked) = (Entry.settled(0, :cleared), Entry.thanked(0, :sent))
  expect replays([opened, arrived, cleared, thanked])

  expect not replays([arrived])
  expect not replays([opened, opened])
  expect not replays([opened, arrived, arrived])
  expect not replays([opened, cleared])
  expect not replays([opened, arrived, cleared, :settled(0, :failed)])
  expect not replays([opened, arrived, thanked])
  expect not replays([opened, arrived, cleared, thanked, thanked])
}

// Gift 1 has cleared, and gets Acme's money only if gift 0 fails.
fn held_up_entries() -> List<Entry> {
  gift = Donation { id: "a", donor: "ann", cents: 5, given_at: Moment.epoch() }
  [
    :began([Sponsor { name: "Acme", cap_cents: 5, offers: [sponsors.Offer {}] }], :any_spelling),
    :arrived(gift),
    :arrived(Donation { ..gift, id: "b" }),
    :settled(1, :cleared),
  ]
}

test "only a gift that's held up has a thank-you written early, and only one" {
  held_up = held_up_entries()
  (early, thanked, freed) =
    (Entry.written_early(1), Entry.thanked(1, :sent), Entry.settled(0, :failed))
  expect replays(held_up + [early, thanked, freed]) and replays(held_up + [early, freed, thanked])

  expect not replays(held_up + [thanked])
  expect not replays(held_up + [:written_early(each(0, 2))])
  expect not replays(held_up + [freed, each(early, :written_early(0))])
  expect not replays(held_up + [early, early])
  expect not replays(held_up + [early, thanked, each(early, thanked)])
  expect not replays(held_up + [early, thanked, freed, thanked])
}

test "an early thank-you is read back as it was written, until it has been dealt with" {
  var history: History? = none
  entries = held_up_entries() + [:written_early(1), :settled(0, :failed)]
  expect replay(edit history, bytes.encode(Batch { entries }))
  expect history is some(past)
    and past.appeal.funds[0].pool.share(1) == 5
    and past.early_thanks[1].letter.matches == []

  expect replay(edit history, bytes.encode(Batch { entries: [:thanked(1, :sent)] }))
  expect history is some(later) and later.early_thanks.is_empty()
}

test "a pledge has to be decided as it was the first time, and only once" {
  began = Entry.began([], :any_spelling)
  incomplete = Pledge { id: "p1", sponsor: "Zed", add_cents: 5 }
  complete = Pledge { ..incomplete, offers: [sponsors.Offer {}] }
  expect replays([began, :refused(incomplete), :accepted(complete)])

  expect not replays([began, :accepted(incomplete)])
  expect not replays([began, :refused(complete)])
  expect not replays([began, :accepted(complete), :accepted(complete)])
  expect not replays([began, :refused(incomplete), :refused(incomplete)])
}

test "a record that isn't a batch is refused, and not passed over" {
  var history: History? = none
  expect not replay(edit history, "not a batch")
}
