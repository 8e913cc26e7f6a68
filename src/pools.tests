fn pool_with(cap: Cents, gifts: [Cents]) -> Pool {
  var pool = Pool.new(cap)
  for cents in gifts { pool.add(cents) }
  pool
}

fn Pool.shares(self) -> List<Int> {
  List.filled_by(@tranches[@tranches.size - 1].end(), at => Int(@share(at)))
}

test "the gift that reaches the cap gets what's left, and a smaller one can't pass it" {
  pool = pool_with(100, [60, 0, 70, 10])
  expect pool.shares() == [60, 0, 40, 0]
  expect pool.committed() == 100
}

test "what a failed gift releases goes to the next ones in line" {
  var pool = pool_with(100, [60, 70, 10, 50])
  _ = pool.settle(0, :failed)
  expect pool.shares() == [0, 70, 10, 20]

  _ = pool.settle(3, :failed)
  expect pool.shares() == [0, 70, 10, 0]
  expect pool.committed() == 80
}

test "a cleared gift doesn't pass an earlier one that's pending" {
  var pool = pool_with(100, [100, 100])
  _ = pool.settle(1, :cleared)
  expect pool.shares() == [100, 0]
}

test "a cap of nothing matches nothing" { expect pool_with(0, [1, 5]).shares() == [0, 0] }

test "a share is final only when no earlier failure could add to it" {
  var pool = pool_with(100, [30, 30, 60])
  _ = pool.settle(1, :cleared)
  _ = pool.settle(2, :cleared)
  expect pool.has_final_share(1) and not pool.has_final_share(2)

  expect pool.settle(0, each(Payment.cleared, Payment.failed)).has(2)
  expect pool.has_final_share(2)
}

test "a slow payment doesn't hold up a gift that the money can't reach" {
  var pool = pool_with(100, [10, 100, 50])
  _ = pool.settle(2, :cleared)
  expect not pool.has_final_share(2)

  expect pool.settle(1, :cleared).has(2)
  expect pool.has_final_share(2) and not pool.has_final_share(1)
}

test "money can be certain before it's known which gift gets it" {
  var pool = pool_with(100, [100, 80])
  _ = pool.settle(1, :cleared)
  expect pool.shares() == [100, 0]
  expect pool.certain() == 80 and pool.committed() == 100
}

// ## A cap that's raised

// A cap of 1000 for two gifts of 600, and then one of 1500 for two of 400.
fn raised_pool() -> Pool {
  var pool = pool_with(1000, [600, 600])
  pool.raise(1500)
  for _ in 0..2 { pool.add(400) }
  pool
}

test "a gift that went short gets none of the money that's added after it" {
  var pool = raised_pool()
  expect pool.shares() == [600, 400, 400, 100]

  _ = pool.settle(2, :failed)
  expect pool.shares() == [600, 400, 0, 400] and pool.committed() == 1400
}

test "what a failed gift releases goes to the earliest gifts, on either side of a rise" {
  var pool = raised_pool()
  _ = pool.settle(0, :failed)
  expect pool.shares() == [0, 600, 400, 400]
}

test "unspent money carries forward through any number of rises" {
  var pool = pool_with(100, [30])
  for cap in [110, 120, 130] { pool.raise(cap) }
  pool.add(500)
  expect pool.shares() == [30, 100]

  _ = pool.settle(1, :cleared)
  expect pool.settle(0, :failed).has(1) and pool.shares() == [0, 130]
}

test "a share waits for a payment from before a rise only if that could change it" {
  var pool = raised_pool()
  for at in 1..4 { _ = pool.settle(at, :cleared) }
  expect [1, 2, 3].map(at => pool.has_final_share(at)) == [false, true, false]
  expect pool.certain() == 1400 and pool.committed() == 1500
}

test "a slow payment holds up nothing after a rise, once the earlier cap is surely spent" {
  var pool = pool_with(100, [10, 100])
  pool.raise(150)
  pool.add(80)
  _ = pool.settle(2, :cleared)
  expect not pool.has_final_share(2)

  expect pool.settle(1, :cleared).has(2)
  expect pool.has_final_share(2) and pool.shares() == [10, 90, 50]
}
