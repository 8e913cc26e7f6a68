// Where each gift's thank-you stands, and whether any is still worth waiting for.
//
//     unplanned ───── the gift is final ─────> worded ── a 2xx or a 422 ──> dealt_with
//         │                                      ^
//         └─ it's overdue ─> unworded ─ first try ┘

const refusals_to_be_stuck = 3

pub type Standing =
  | unplanned               // The payment is pending or has failed, or the gift is held up.
  | unworded                // It's going early, and is waiting for its first try.
  | worded(refusals: Size)  // This many of its latest tries were refused, one after another.
  | dealt_with

fn Standing.is_hopeful(self) -> Bool {
  self is :unworded or (self is :worded(refusals) and refusals < refusals_to_be_stuck)
}

// A thank-you is known by its gift's position.
pub type Standings {
  by_position: List<Standing> = [],  // Any past the end of this are unplanned.
  hopeful: Size = 0,
}
  claim @hopeful == @by_position.count(standing => standing.is_hopeful())

pub fn Standings.new() -> Standings {
  claim every at: Size { result.of(at) is :unplanned }

  Standings {}
}

pub fn Standings.of(self, at: Size) -> Standing { @by_position.get(at) else :unplanned }

// Whether one thank-you has come to this standing, and no other has moved.
pub spec fn Standings.has_moved(self, before: Standings, at: Size, standing: Standing) -> Bool {
  every other: Size {
    @of(other) == if other == at { standing } else { before.of(other) }
  }
}

// A thank-you that an earlier run planned may begin at any standing.
pub fn Standings.begin(edit self, at: Size, standing: Standing) {
  require @of(at) is :unplanned
  claim @has_moved(old self, at, standing)

  @set(at, standing)
}

pub fn Standings.note_words(edit self, at: Size) {
  require @of(at) is :unworded
  claim @has_moved(old self, at, :worded(0))

  @set(at, :worded(0))
}

pub fn Standings.note_failed_try(edit self, at: Size, is_refusal: Bool) {
  claim (old self).of(at) is :worded(before)
    and @of(at) is :worded(after)
    and after == if is_refusal { before + 1 } else { 0 }

  claim @has_moved(old self, at, @of(at))

  :worded(refusals) = @of(at) else panic("a thank-you that's tried has words")
  @set(at, :worded(if is_refusal { refusals + 1 } else { 0 }))
}

pub fn Standings.note_delivery(edit self, at: Size) {
  require @of(at) is :worded(_)
  claim @has_moved(old self, at, :dealt_with)

  @set(at, :dealt_with)
}

fn Standings.set(edit self, at: Size, standing: Standing) {
  claim @has_moved(old self, at, standing)

  @by_position.grow_to(at + 1, :unplanned)
  if @by_position[at].is_hopeful() { @hopeful -= 1 }
  if standing.is_hopeful() { @hopeful += 1 }
  @by_position[at] = standing
}

pub fn Standings.count_left(self) -> Size {
  @by_position.count(standing => standing is :unworded | :worded(_))
}

// Whether every thank-you that's left was refused at each of its last three tries.
pub spec fn Standings.are_all_stuck(self) -> Bool {
  every at: Size {
    @of(at) is :unplanned | :dealt_with or (@of(at) is :worded(refusals) and refusals >= 3)
  }
}

pub fn Standings.has_only_stuck(self) -> Bool {
  claim result == @are_all_stuck()

  @hopeful == 0
}

test "only a thank-you that's left and hasn't been refused three times running is waited for" {
  var standings = Standings.new()
  standings.begin(0, :dealt_with)
  expect standings.has_only_stuck() and standings.count_left() == 0

  standings.begin(2, :unworded)
  expect not standings.has_only_stuck() and standings.of(1) == :unplanned

  standings.note_words(2)
  for is_refusal in [true, true, false, true, true, true] {
    expect not standings.has_only_stuck()
    standings.note_failed_try(2, is_refusal)
  }

  expect standings.has_only_stuck() and standings.count_left() == 1
  standings.note_delivery(2)
  expect standings.of(2) == :dealt_with and standings.count_left() == 0
}
