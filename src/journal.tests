import codec

fn replays(take entries: List<Entry>) -> Bool {
  var history: History? = none
  replay(edit history, bytes.encode(Batch { entries }))
}

// These bytes came from a program in which the cases had the names that they have on disk.
test "each kind of beginning is saved as it always was" {
  (entry, saved) = each(
    (Entry.begun([], :any_spelling, :by_donation), "81abed61c38d1360c0d090c07f96"),
    (Entry.begun_without_keying([], :any_spelling), "81abed61c2e76a60c0d090"),
    (Entry.begun_without_comparison([]), "81abed61c110a160"),
  )
  expect codec.hex(bytes.encode(Batch { entries: [entry] })) == saved
}

test "entries that couldn't have happened are refused" {
  begun = each(
    Entry.begun([], :any_spelling, :by_donation),
    Entry.begun_without_keying([], :any_spelling),
    Entry.begun_without_comparison([]),
  )
  arrived = Entry.arrived(Donation { id: "a", donor: "ann", cents: 5, given_at: Moment.epoch() })
  (cleared, thanked) = (Entry.settled(0, :cleared), Entry.thanked(0, :sent))
  expect replays([begun, arrived, cleared, thanked])

  expect not replays([arrived])
  expect not replays([begun, begun])
  expect not replays([begun, arrived, arrived])
  expect not replays([begun, cleared])
  expect not replays([begun, arrived, cleared, :settled(0, :failed)])
  expect not replays([begun, arrived, thanked])
  expect not replays([begun, arrived, cleared, thanked, thanked])
}

// Gift 1 has cleared, and gets Acme's money only if gift 0 fails.
fn held_up_entries() -> List<Entry> {
  gift = Donation { id: "a", donor: "ann", cents: 5, given_at: Moment.epoch() }
  acme = Sponsor { name: "Acme", cap_cents: 5, offers: [sponsors.Offer {}] }
  [
    :begun([acme], :any_spelling, :by_donation),
    :arrived(gift),
    :arrived(Donation { ..gift, id: "b" }),
    :settled(1, :cleared),
  ]
}

test "only a gift that's held up has a thank-you written early, and only one" {
  held_up = held_up_entries()
  (early, thanked, freed) =
    (Entry.written_early(1), Entry.thanked(1, :sent), Entry.settled(0, :failed))
  expect replays(held_up + [early, thanked, freed]) and replays(held_up + [early, freed, thanked])

  expect not replays(held_up + [thanked])
  expect not replays(held_up + [:written_early(each(0, 2))])
  expect not replays(held_up + [freed, each(early, :written_early(0))])
  expect not replays(held_up + [early, early])
  expect not replays(held_up + [early, thanked, each(early, thanked)])
  expect not replays(held_up + [early, thanked, freed, thanked])
}

test "an early thank-you is read back as it was written, until it has been dealt with" {
  var history: History? = none
  entries = held_up_entries() + [:written_early(1), :settled(0, :failed)]
  expect replay(edit history, bytes.encode(Batch { entries }))
  expect history is some(past)
    and past.appeal.funds[0].pool.share(1) == 5
    and past.early_thanks[1].letter.matches == []

  expect replay(edit history, bytes.encode(Batch { entries: [:thanked(1, :sent)] }))
  expect history is some(later) and later.early_thanks.is_empty()
}

test "a pledge has to be decided as it was the first time, and only once" {
  begun = Entry.begun([], :any_spelling, :by_donation)
  incomplete = Pledge { id: "p1", sponsor: "Zed", add_cents: 5 }
  complete = Pledge { ..incomplete, offers: [sponsors.Offer {}] }
  expect replays([begun, :refused(incomplete), :accepted(complete)])

  expect not replays([begun, :accepted(incomplete)])
  expect not replays([begun, :refused(complete)])
  expect not replays([begun, :accepted(complete), :accepted(complete)])
  expect not replays([begun, :refused(incomplete), :refused(incomplete)])
}

test "a record that isn't a batch is refused, and not passed over" {
  var history: History? = none
  expect not replay(edit history, "not a batch")
}
