// The gifts that arrived while a sponsor had one cap, and the money that earlier gifts leave them.
//
// A gift's share depends on every gift before it, but a tranche doesn't go over them again when a
// payment settles. It keeps two marks in the queue, and each passes a gift at most once each way:
//
//     | met in full | waiting for freed money | out of reach, whatever fails |
//                   ^ covered                 ^ reach
//
// A failed payment moves `covered` to the right, and a cleared one moves `reach` to the left.
import ./donations { Cents }
import ./pools { Outcome, Payment }

// What one gift would take if there were no cap.
pub data Ask { cents: Cents, payment: Payment }

// What some gifts leave of a cap. That's `least` if their pending payments all clear, and `most` if
// they all fail.
pub data Room { least: Cents, most: Cents } where least <= most

pub spec fn Room.is_within(self, wider: Room) -> Bool {
  wider.least <= @least and @most <= wider.most
}

pub spec fn unless_failed(ask: Ask) -> Int {
  match ask.payment {
    :pending | :cleared => ask.cents
    :failed => 0
  }
}

pub spec fn if_cleared(ask: Ask) -> Int {
  match ask.payment {
    :cleared => ask.cents
    :pending | :failed => 0
  }
}

fn live_cents(ask: Ask) -> Cents {
  claim result == unless_failed(ask)

  if ask.payment is :failed { 0 } else { ask.cents }
}

fn cleared_cents(ask: Ask) -> Cents {
  claim result == if_cleared(ask)

  if ask.payment is :cleared { ask.cents } else { 0 }
}

// A number of asks from the front of the queue, and their totals.
data Mark { size: Size = 0, live: Cents = 0, cleared: Cents = 0 }

spec fn Mark.is_true_of(self, asks: [Ask]) -> Bool {
  @size <= asks.size
    and @live == asks[..@size].sum(unless_failed)
    and @cleared == asks[..@size].sum(if_cleared)
}

fn Mark.step_forward(edit self, ask: Ask) {
  @size += 1
  @live += live_cents(ask)
  @cleared += cleared_cents(ask)
}

fn Mark.step_back(edit self, ask: Ask) {
  @size -= 1
  @live -= live_cents(ask)
  @cleared -= cleared_cents(ask)
}

fn Mark.note_settled(edit self, offset: Size, cents: Cents, outcome: Outcome) {
  if offset >= @size { return }
  if outcome is :cleared { @cleared += cents } else { @live -= cents }
}

// An `at` is a gift's position in the appeal, and an `offset` counts from the tranche's first gift.
pub type Tranche {
  pub readonly first: Size,
  pub readonly cap: Cents,
  pub readonly room: Room,  // This is what the gifts before `first` leave of the cap.
  pub readonly asks: List<Ask> = [],
  covered: Mark = Mark {},
  reach: Mark = Mark {},
}
  claim @covered.is_true_of(@asks) and @reach.is_true_of(@asks)

  // `covered` is as far on as the room allows.
  claim @covered.live <= @room.least
  claim @covered.size == @asks.size
    or @covered.live + live_cents(@asks[@covered.size]) > @room.least

  // `reach` is the first place where cleared gifts have used up the room, or else the end.
  claim @reach.size == @asks.size or @reach.cleared >= @room.most
  claim @reach.size == 0 or @reach.cleared - cleared_cents(@asks[@reach.size - 1]) < @room.most

pub fn Tranche.new(first: Size, cap: Cents, room: Room) -> Tranche {
  claim result.first == first and result.cap == cap and result.room == room
  claim result.asks.is_empty()

  Tranche { first, cap, room }
}

pub fn Tranche.end(self) -> Int { @first + @asks.size }

// What the gifts before an offset leave, if their pending payments all clear.
pub spec fn Tranche.least_left(self, offset: Int) -> Int {
  require 0 <= offset <= @asks.size

  max(@room.least - @asks[..offset].sum(unless_failed), 0)
}

// The same, if they all fail.
pub spec fn Tranche.most_left(self, offset: Int) -> Int {
  require 0 <= offset <= @asks.size

  max(@room.most - @asks[..offset].sum(if_cleared), 0)
}

// Whether a gift is in this tranche and has cleared, and no pending payment can change its share.
pub spec fn Tranche.is_final(self, at: Int) -> Bool {
  offset = at - @first
  0 <= offset < @asks.size
    and @asks[offset].payment is :cleared
    and min(@asks[offset].cents, @least_left(offset))
      == min(@asks[offset].cents, @most_left(offset))
}

// Whether a change left final shares final, and listed any that it made so, apart from one gift's.
pub spec fn Tranche.lists_new_finals(self, before: Tranche, listed: [Size], but: Int) -> Bool {
  every at: Size {
    if before.is_final(at) {
      @is_final(at)
    } else {
      at == but or listed.has(at) or not @is_final(at)
    }
  }
}

// Puts a new gift at the back of the queue.
pub fn Tranche.add(edit self, cents: Cents) {
  claim @first == old @first and @cap == old @cap and @room == old @room
  claim @asks == old @asks + [Ask { cents, payment: :pending }]

  ask = Ask { cents, payment: :pending }
  @asks.push(ask)
  if @reach.cleared < @room.most { @reach.step_forward(ask) }
  cover_more(edit @covered, @asks, @room.least)
}

// Returns the positions of the other gifts whose shares this may have made final.
pub fn Tranche.settle(edit self, at: Size, outcome: Outcome) -> List<Size> {
  require @first <= at < @end() and @asks[at - @first].payment is :pending
  claim @first == old @first and @cap == old @cap and @room == old @room
  claim @asks == (old @asks).with_item_at(at - @first, Ask {
    cents: (old @asks)[at - @first].cents,
    payment: outcome,
  })

  claim @left().is_within((old self).left())
  claim every position in result { position < @end() }
  claim @lists_new_finals(old self, result, but: at)

  proof marks_show_finality(self)
  (offset, decided_before, reach_before) = (at - @first, @decided(), @reach.size)
  @asks[offset].payment = outcome
  @covered.note_settled(offset, @asks[offset].cents, outcome)
  @reach.note_settled(offset, @asks[offset].cents, outcome)
  cover_more(edit @covered, @asks, @room.least)
  shorten_reach(edit @reach, @asks, @room.most)
  proof marks_show_finality(self)
  @passed_since(decided_before, reach_before)
}

// Takes in that an earlier tranche's payment has settled, and returns the positions of the gifts
// whose shares this may have made final.
pub fn Tranche.narrow(edit self, room: Room) -> List<Size> {
  proved require room.is_within(@room)
  claim @first == old @first and @cap == old @cap and @room == room and @asks == old @asks
  claim @left().is_within((old self).left())
  claim every position in result { position < @end() }
  claim @lists_new_finals(old self, result, but: -1)

  proof marks_show_finality(self)
  (decided_before, reach_before) = (@decided(), @reach.size)
  @room = room
  cover_more(edit @covered, @asks, @room.least)
  shorten_reach(edit @reach, @asks, @room.most)
  proof marks_show_finality(self)
  @passed_since(decided_before, reach_before)
}

// Returns how many gifts from the front have all that they could get. That includes the one that
// takes the last of the money, unless a failure before it would leave more.
fn Tranche.decided(self) -> Size {
  is_exact = @room.least - @covered.live == @room.most - @covered.cleared
  if is_exact and @covered.size < @asks.size { @covered.size + 1 } else { @covered.size }
}

// Returns the gifts that have come to be decided, or out of reach. Most payments leave none.
inline fn Tranche.passed_since(self, decided_before: Size, reach_before: Size) -> List<Size> {
  proved require decided_before <= @decided() and @reach.size <= reach_before <= @asks.size
  claim every position in result { position < @end() }
  claim every at: Size {
    offset = at - @first
    if decided_before <= offset < @decided() or @reach.size <= offset < reach_before {
      result.has(at)
    }
  }

  if @decided() == decided_before and @reach.size == reach_before { return [] }
  positions(@first + decided_before, @first + @decided())
    + positions(@first + @reach.size, @first + reach_before)
}

fn positions(from: Size, to: Size) -> List<Size> {
  proved require from <= to
  claim every position in result { from <= position < to }
  claim every position in from..to { result.has(position) }

  List.filled_by(to - from, offset => from + offset)
}

// Gives the money that's free to the next asks, for as long as it meets them in full.
fn cover_more(edit covered: Mark, asks: [Ask], money: Cents) {
  proved require covered.is_true_of(asks) and covered.live <= money
  claim covered.is_true_of(asks) and covered.live <= money and covered.size >= old covered.size
  claim covered.size == asks.size or covered.live + live_cents(asks[covered.size]) > money

  while asks.get(covered.size) is some(next) and live_cents(next) <= money - covered.live {
    covered.step_forward(next)
  }
}

// Leaves out the last asks, for as long as the cleared gifts before them use up the money.
fn shorten_reach(edit reach: Mark, asks: [Ask], money: Cents) {
  proved require reach.is_true_of(asks)
  claim reach.is_true_of(asks) and reach.size <= old reach.size
  claim reach == old reach or reach.cleared >= money
  claim reach.size == 0 or reach.cleared - cleared_cents(asks[reach.size - 1]) < money

  while asks.get(reach.size - 1) is some(last) and reach.cleared - cleared_cents(last) >= money {
    reach.step_back(last)
  }
}

// Returns the money that's set aside for a gift. It grows if an earlier payment fails.
pub fn Tranche.share(self, at: Size) -> Cents {
  require @first <= at < @end()
  claim result == min(unless_failed(@asks[at - @first]), @least_left(at - @first))

  offset = at - @first
  if offset < @covered.size { return live_cents(@asks[offset]) }
  if offset == @covered.size { @room.least - @covered.live } else { 0 }
}

pub fn Tranche.has_final_share(self, at: Size) -> Bool {
  require @first <= at < @end()
  claim result == @is_final(at)

  offset = at - @first
  ask = @asks[offset]
  ask.payment is :cleared and (ask.cents == 0 or offset < @decided() or offset >= @reach.size)
}

// Returns what its gifts leave of the cap.
pub fn Tranche.left(self) -> Room {
  claim result.least == @least_left(@asks.size) and result.most == @most_left(@asks.size)

  Room {
    least: if @covered.size == @asks.size { @room.least - @covered.live } else { 0 },
    most: max(@room.most - @reach.cleared, 0),
  }
}

proof fn marks_show_finality(tranche: Tranche) {
  claim every at: Size {
    offset = at - tranche.first
    tranche.is_final(at)
      == (0 <= offset < tranche.asks.size
        and tranche.asks[offset].payment is :cleared
        and (tranche.asks[offset].cents == 0
          or offset < tranche.decided()
          or offset >= tranche.reach.size))
  }
}
