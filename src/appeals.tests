import random
import tasks
import ./sponsors { Offer }
import ./thanks { Match }

fn donation(id: donations.GiftId, cents: donations.GiftCents, region: Str = "South") -> Donation {
  Donation { id, donor: "ann", cents, given_at: Moment.epoch(), region }
}

// Acme matches everything, and Borealis doubles gifts from the North.
fn appeal_with(acme_cap: sponsors.Cap, borealis_cap: sponsors.Cap) -> Appeal {
  northern = Offer { percent: 200, regions: ["North"] }
  Appeal.new(
    [
      Sponsor { name: "Acme", cap_cents: acme_cap, offers: [Offer {}] },
      Sponsor { name: "Borealis", cap_cents: borealis_cap, offers: [northern] },
    ],
    :any_spelling,
    :by_donation,
  )
}

fn Appeal.shares(self, at: Size) -> List<Int> { @funds.map(fund => Int(fund.pool.share(at))) }

test "a donation is counted once, and its id can't be used for another" {
  var appeal = appeal_with(100, 100)
  expect appeal.add(donation("a", 10)) == :added(0)
  expect appeal.add(donation("a", 10)) == :repeated
  expect appeal.add(donation("a", 11)) == :conflicting
  expect appeal.gifts == [Gift { donation: donation("a", 10) }]
}

test "a gift is final only when it is with every sponsor" {
  var appeal = appeal_with(1000, 100)
  _ = appeal.add(donation("a", 40, "North"))
  _ = appeal.add(donation("b", 30, "North"))
  _ = appeal.add(donation("c", 30))
  expect appeal.settle(1, :cleared) == [] and appeal.shares(1) == [30, 20]
  expect appeal.settle(2, :cleared) == [2] and appeal.shares(2) == [30, 0]
  expect appeal.settle(0, :failed) == [1] and appeal.shares(1) == [30, 60]
}

test "a thank-you that's written early leaves out a match that could still grow" {
  var appeal = appeal_with(1000, 100)
  _ = appeal.add(donation("a", 40, "North"))
  _ = appeal.add(donation("b", 30, "North"))
  _ = appeal.settle(1, :cleared)
  acme = Match { sponsor: "Acme", cents: 30 }
  expect appeal.shares(1) == [30, 20] and thanks.write(appeal, 1).letter.matches == [acme]

  _ = appeal.settle(0, :cleared)
  expect thanks.write(appeal, 1).letter.matches == [acme, Match { sponsor: "Borealis", cents: 20 }]
}

test "with no sponsors, a gift is final as soon as it clears" {
  var appeal = Appeal.new([], :any_spelling, :by_donation)
  _ = appeal.add(donation("a", 40))
  _ = appeal.add(donation("b", 40))
  expect appeal.settle(1, :cleared) == [1] and appeal.settle(0, :failed) == []
}

// ## Pledges

fn top_up(id: donations.GiftId, sponsor: donations.Name, cents: pledges.AddedCents) -> Pledge {
  Pledge { id, sponsor, add_cents: cents }
}

fn joining(id: donations.GiftId, sponsor: donations.Name, cents: pledges.AddedCents) -> Pledge {
  Pledge { id, sponsor, add_cents: cents, offers: [Offer {}] }
}

fn Appeal.sponsors(self) -> List<Sponsor> { @funds.map(fund => fund.terms.sponsor) }

test "new offers replace the old ones, but only for later gifts" {
  var appeal = appeal_with(100, 100)
  _ = appeal.add(donation("a", 10, "North"))
  southern = Offer { percent: 50, regions: ["south"] }
  expect appeal.pledge(Pledge { id: "a", sponsor: "Borealis", offers: [southern] }) == :accepted
  _ = appeal.add(donation("b", 10, "North"))
  _ = appeal.add(donation("c", 10, "South"))
  expect [0, 1, 2].map(at => appeal.shares(at)) == [[10, 20], [10, 0], [10, 5]]
}

test "a sponsor who joins matches no earlier gift, and no earlier payment holds their money up" {
  var appeal = Appeal.new([], :any_spelling, :by_donation)
  for id in ["a", "b"] { _ = appeal.add(donation(id, 10)) }
  expect appeal.pledge(joining("p1", "Zed", 5)) == :accepted
  _ = appeal.add(donation("c", 10))
  expect appeal.settle(2, :cleared) == [2] and appeal.settle(1, :cleared) == [1]
  expect appeal.settle(0, :failed) == []
  expect [0, 1, 2].map(at => appeal.shares(at)) == [[0], [0], [5]]
}

test "a pledge counts once, and its id can't be used for another" {
  var appeal = appeal_with(100, 100)
  expect appeal.pledge(top_up("p1", "Acme", 5)) == :accepted
  _ = appeal.add(donation("a", 500))
  expect appeal.pledge(top_up("p1", "Acme", 5)) == :repeated
  expect appeal.pledge(top_up("p1", "Acme", 6)) == :refused(:id_taken)
  expect appeal.pledge(top_up("p1", "Borealis", 5)) == :refused(:id_taken)
  expect appeal.sponsors() == appeal_with(105, 100).sponsors()
  expect appeal.accepted.values()
    == [Accepted { pledge: top_up("p1", "Acme", 5), gifts_before: 0, cap_cents: 105 }]
}

test "a cap may rise to its limit, and a pledge that would pass it changes no offers either" {
  var appeal = appeal_with(100, 100)
  expect appeal.pledge(joining("p1", "Borealis", 999_999_999_901)) == :refused(:cap_too_high)
  expect appeal.sponsors() == appeal_with(100, 100).sponsors()
  expect appeal.pledge(top_up("p1", "Borealis", 999_999_999_900)) == :accepted
  expect appeal.sponsors() == appeal_with(100, 1_000_000_000_000).sponsors()
}

test "a new sponsor needs money and offers, and the refusal stands once they have joined" {
  incomplete = each(top_up("p1", "Zed", 5), Pledge { id: "p1", sponsor: "Zed", offers: [Offer {}] })
  var appeal = appeal_with(100, 100)
  expect appeal.pledge(incomplete) == :refused(:incomplete_newcomer)
  expect appeal.pledge(joining(each("p1", "p2"), "Zed", 30)) == :accepted
  expect appeal.pledge(incomplete) == :refused_again(:incomplete_newcomer)
  expect appeal.funds.map(fund => Int(fund.pool.cap)) == [100, 100, 30]
}

test "a new name that's only another spelling is refused, however the appeal compares regions" {
  var appeal = Appeal.new([], each(Comparison.all), :by_donation)
  expect appeal.pledge(joining("p1", "Müller", 5)) == :accepted
  slip = each("müller", "MÜLLER", "Müller\u{a0}", " Müller", "Mu\u{308}ller")
  expect appeal.pledge(joining("p2", slip, 5)) == :refused(:misspelled("Müller"))
  expect appeal.pledge(joining("p2", "Muller", 5)) == :accepted
}

test "a pledge goes to the sponsor that it names exactly, even if the file has a lookalike" {
  var appeal = Appeal.new(
    ["ACME", "Acme"].map(name => Sponsor { name, cap_cents: 1, offers: [Offer {}] }),
    :any_spelling,
    :by_donation,
  )
  expect appeal.pledge(top_up("p1", "Acme", 5)) == :accepted
  expect appeal.funds.map(fund => Int(fund.pool.cap)) == [1, 6]
}

// ## A slow model, which tries every way that the pending payments could end

type SmallCents = Int where 1 <= it <= 6
type SmallCap = Int where 0 <= it <= 15
type SmallRate = Int where 1 <= it <= 3
type Backer = acme | borealis | newcomer

// A pledge of money, of an offer of so many cents for each one that's given, or of both.
type DrawnPledge { backer: Backer, cents: SmallCents?, rate: SmallRate?, is_prompt: Bool }
  where cents is not none or rate is not none

// A gift, and any pledge that comes between it and the next one.
type DrawnGift { cents: SmallCents, is_northern: Bool, clears: Bool, delay: u8, then: DrawnPledge? }
type DrawnGifts = List<DrawnGift> where it.size <= 6

fn DrawnPledge.written(self, at: Size) -> Pledge {
  Pledge {
    id: "p{at}",
    sponsor: ["Acme", "Borealis", "Newco"][Int(@backer)],
    add_cents: if @cents is some(cents) { cents } else { none },
    offers: if @rate is some(rate) { [Offer { percent: 100 * rate }] } else { none },
  }
}

data ModelSponsor { cap: Int, matched: Int = 0, north_rate: Int, south_rate: Int }

// Returns each gift's matches from the three backers, if just these payments clear.
fn model_matches(caps: [Int], gifts: [DrawnGift], clears: [Bool]) -> List<List<Int>> {
  var backers: List<ModelSponsor> = [
    ModelSponsor { cap: caps[0], north_rate: 1, south_rate: 1 },
    ModelSponsor { cap: caps[1], north_rate: 2, south_rate: 0 },
    ModelSponsor { cap: 0, north_rate: 0, south_rate: 0 },
  ]
  var matches = List<List<Int>>()
  for at, drawn in gifts {
    matches.push([])
    for edit backer in backers {
      promised = drawn.cents * if drawn.is_northern { backer.north_rate } else { backer.south_rate }
      cents = if clears[at] { min(promised, backer.cap - backer.matched) } else { 0 }
      backer.matched += cents
      matches[at].push(cents)
    }

    pledge = drawn.then else continue
    edit backer = backers[Int(pledge.backer)]
    is_new = pledge.backer is :newcomer and backer.cap == 0
    if is_new and (pledge.cents is none or pledge.rate is none) { continue }
    backer.cap += pledge.cents else 0
    if pledge.rate is some(rate) {
      backer = ModelSponsor { ..backer, north_rate: rate, south_rate: rate }
    }
  }

  matches
}

fn possible_endings(gifts: [DrawnGift], is_settled: [Bool]) -> List<List<Bool>> {
  var endings: List<List<Bool>> = [[]]
  for at, drawn in gifts {
    choices: List<Bool> = if is_settled[at] { [drawn.clears] } else { [true, false] }
    endings = endings.flat_map(ending => choices.map(choice => ending + [choice]))
  }

  endings
}

fn expect_agreement(
  appeal: Appeal,
  caps: [Int],
  gifts: [DrawnGift],
  is_settled: [Bool],
  announced: [Size],
) {
  futures = possible_endings(gifts, is_settled).map(ending => model_matches(caps, gifts, ending))
  for at, drawn in gifts {
    // In the first future, every pending payment clears.
    expect (appeal.shares(at) + [0])[..3] == futures[0][at]
    is_beyond_change = futures.all(future => future[at] == futures[0][at])
    expect announced.count(each => each == at)
      == if is_settled[at] and drawn.clears and is_beyond_change { 1 } else { 0 }

    // A thank-you that's written now lists just the matches that are the same in every future.
    if appeal.gifts[at].payment is not :cleared { continue }
    var sure = List<Match>()
    for index, cents in futures[0][at] {
      if cents > 0 and futures.all(future => future[at][index] == cents) {
        sure.push(Match { sponsor: ["Acme", "Borealis", "Newco"][index], cents })
      }
    }

    expect thanks.write(appeal, at).letter.matches == sure
  }

  for index, fund in appeal.funds {
    totals = futures.map(future => future.sum(matches => matches[index]))
    expect totals.min() == Int(fund.pool.certain()) and totals.max() == Int(fund.pool.committed())
  }
}

type Step = arrival | prompt_pledge | payment | late_pledge

fn expect_agreement_throughout(acme_cap: SmallCap, borealis_cap: SmallCap, gifts: [DrawnGift]) {
  // Each event is its time, its kind, and the gift's position.
  var events = List<(Int, Step, Size)>()
  for at, drawn in gifts {
    events.push((at, :arrival, at))
    events.push((at + Int(drawn.delay) % 8, :payment, at))
    if drawn.then is some(pledge) {
      events.push((at, if pledge.is_prompt { :prompt_pledge } else { :late_pledge }, at))
    }
  }

  var appeal = appeal_with(acme_cap, borealis_cap)
  var is_settled = List<Bool>(), announced = List<Size>()
  for (_, step, at) in events.sorted_by(((time, step, _)) => (time, Int(step))) {
    drawn = gifts[at]
    match step {
      :arrival => {
        region = if drawn.is_northern { "North" } else { "South" }
        _ = appeal.add(donation("g{at}", drawn.cents, region))
        is_settled.push(false)
      }
      :payment => {
        announced.append(appeal.settle(at, if drawn.clears { :cleared } else { :failed }))
        is_settled[at] = true
      }
      :prompt_pledge | :late_pledge => if drawn.then is some(pledge) {
        _ = appeal.pledge(pledge.written(at))
      }
    }

    caps: [Int] = [acme_cap, borealis_cap]
    expect_agreement(appeal, caps, gifts[..is_settled.size], is_settled, announced)
  }
}

test "in any order of events, it agrees with the model after each one" (
  acme_cap: SmallCap,
  borealis_cap: SmallCap,
  gifts: DrawnGifts,
) {
  expect_agreement_throughout(acme_cap, borealis_cap, gifts)
  without_pledges = gifts.map(drawn => DrawnGift { ..drawn, then: none })
  expect_agreement_throughout(acme_cap, borealis_cap, without_pledges)
}

test "it agrees with the model when one sponsor keeps adding a little money" (seed: u64) {
  var rng = random.new(seed)
  gifts = List.filled_by(7, _ => DrawnGift {
    cents: 1 + rng.below(6),
    is_northern: rng.below(4) > 0,
    clears: rng.below(3) > 0,
    delay: u8(rng.below(8)),
    then: if rng.below(2) == 0 {
      DrawnPledge { backer: :borealis, cents: 1 + rng.below(6), rate: none, is_prompt: true }
    } else {
      none
    },
  })

  expect_agreement_throughout(15, rng.below(16), gifts)
}

// ## The work that many sponsors make

test "a slow payment doesn't make the work grow with the square of the number of sponsors" {
  finals = tasks.isolated(limits: tasks.Limits { cpu: :total(100ms) }, () => {
    // Only the last sponsor's money depends on the first gift, which stays pending.
    var appeal = Appeal.new(
      List.filled_by(1000, n => Sponsor {
        name: "s{n}",
        cap_cents: if n < 999 { 1_000_000 } else { 1000 },
        offers: [Offer {}],
      }),
      :any_spelling,
      :by_donation,
    )

    _ = appeal.add(donation("slow", 1000))
    for n in 1..=50 { _ = appeal.add(donation("g{n}", 1)) }
    List.filled_by(50, n => n + 1).flat_map(at => appeal.settle(at, :cleared))
  })

  expect finals == []
}

type Order = rising | falling | shuffled
type Percentage = Int where 0 <= it <= 100

fn Order.positions(self, count: Size, edit rng: random.Rng) -> List<Size> {
  var positions: List<Size> = List.filled_by(count, at => at)
  match self {
    :rising => {}
    :falling => positions.reverse()
    :shuffled => rng.shuffle(edit positions)
  }

  positions
}

test "each gift costs a few steps for each sponsor, however the caps and the payments fall" (
  cap_order: Order,
  payment_order: Order,
  failing: Percentage,
  seed: u64,
) {
  // A test measures CPU time in steps, so the limit is the same on any machine.
  (sponsor_count, gift_count) = (1000, 60)
  tasks.isolated(limits: tasks.Limits { cpu: :total(2us * sponsor_count * gift_count) }, () => {
    // The caps run out all along the queue.
    var rng = random.new(seed)
    var appeal = Appeal.new(
      cap_order.positions(sponsor_count, edit rng)
        .map(rank => Sponsor { name: "s{rank}", cap_cents: rank * gift_count, offers: [Offer {}] }),
      :any_spelling,
      :by_donation,
    )

    for n in 0..gift_count { _ = appeal.add(donation("g{n}", 1000)) }
    var finals = 0
    for at in payment_order.positions(gift_count, edit rng) {
      finals += appeal.settle(at, if rng.below(100) < failing { :failed } else { :cleared }).size
    }

    expect finals == appeal.cleared.gifts
  })
}

// ## The work that many pledges make

test "each gift costs a few steps for each pledge, however the caps and the payments fall" (
  is_ample: Bool,
  payment_order: Order,
  failing: Percentage,
  seed: u64,
) {
  (pledge_count, gift_count) = (300, 6000)
  tasks.isolated(limits: tasks.Limits { cpu: :total(1us * pledge_count * gift_count / 10) }, () => {
    var rng = random.new(seed)
    var appeal = appeal_with(if is_ample { 1_000_000_000 } else { 0 }, 0)
    for n in 0..gift_count {
      if n % 20 == 0 {
        _ = appeal.pledge(top_up("p{n}", "Acme", 1 + rng.below(20_000)))
      }

      _ = appeal.add(donation("g{n}", 1000))
    }

    var finals = 0
    for at in payment_order.positions(gift_count, edit rng) {
      finals += appeal.settle(at, if rng.below(100) < failing { :failed } else { :cleared }).size
    }

    expect finals == appeal.cleared.gifts and appeal.accepted.size == pledge_count
  })
}

test "a pledge doesn't go over the gifts that came before it, even if its sponsor is new" {
  tasks.isolated(limits: tasks.Limits { cpu: :total(12ms) }, () => {
    var appeal = appeal_with(100, 100)
    for n in 0..10_000 { _ = appeal.add(donation("g{n}", 1000)) }
    for n in 0..300 {
      expect appeal.pledge(joining("p{n}", "s{n % 30}", 5)) == :accepted
    }
  })
}
