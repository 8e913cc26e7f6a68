// The thank-yous that are still to be dealt with, and whether any is worth waiting for.

const refusals_to_be_stuck = 3

// A thank-you is known by its gift's position.
pub type Backlog {
  // This is how many of each one's latest tries were refused, one after another.
  pub readonly refusals: Map<Size, Size> = Map(),
  hopeful: Size = 0,
}
  claim @hopeful == @refusals.values().count(count => count < refusals_to_be_stuck)

pub fn Backlog.new() -> Backlog {
  claim result.refusals.is_empty()

  Backlog {}
}

pub fn Backlog.add(edit self, at: Size) {
  require not @refusals.has(at)
  claim every other: Size {
    @refusals.get(other) == if other == at { 0 } else { (old @refusals).get(other) }
  }

  @refusals[at] = 0
  @hopeful += 1
}

pub fn Backlog.remove(edit self, at: Size) {
  require @refusals.has(at)
  claim every other: Size {
    @refusals.get(other) == if other == at { none } else { (old @refusals).get(other) }
  }

  if @refusals[at] < refusals_to_be_stuck { @hopeful -= 1 }
  _ = @refusals.swap_remove(at)
}

pub fn Backlog.note_failed_try(edit self, at: Size, is_refusal: Bool) {
  require @refusals.has(at)
  claim @refusals.get(at) == if is_refusal { (old @refusals)[at] + 1 } else { 0 }
  claim every other: Size {
    other == at or @refusals.get(other) == (old @refusals).get(other)
  }

  if @refusals[at] < refusals_to_be_stuck { @hopeful -= 1 }
  @refusals[at] = if is_refusal { @refusals[at] + 1 } else { 0 }
  if @refusals[at] < refusals_to_be_stuck { @hopeful += 1 }
}

pub fn Backlog.has_only_stuck(self) -> Bool {
  claim result == every _, count in @refusals { count >= 3 }

  @hopeful == 0
}
