fn pool_with(cap: Cents, gifts: [Cents]) -> Pool {
  var pool = Pool.new(cap)
  for cents in gifts { pool.add(cents) }
  pool
}

fn Pool.shares(self) -> List<Int> { List.filled_by(@requests.size, at => Int(@share(at))) }

test "the gift that reaches the cap gets what's left, and a smaller one can't pass it" {
  pool = pool_with(100, [60, 0, 70, 10])
  expect pool.shares() == [60, 0, 40, 0]
  expect pool.committed() == 100
}

test "what a failed gift releases goes to the next ones in line" {
  var pool = pool_with(100, [60, 70, 10, 50])
  _ = pool.settle(0, :failed)
  expect pool.shares() == [0, 70, 10, 20]

  _ = pool.settle(3, :failed)
  expect pool.shares() == [0, 70, 10, 0]
  expect pool.committed() == 80
}

test "a cleared gift doesn't pass an earlier one that's pending" {
  var pool = pool_with(100, [100, 100])
  _ = pool.settle(1, :cleared)
  expect pool.shares() == [100, 0]
}

test "a cap of nothing matches nothing" { expect pool_with(0, [1, 5]).shares() == [0, 0] }

test "a share is final only when no earlier failure could add to it" {
  var pool = pool_with(100, [30, 30, 60])
  _ = pool.settle(1, :cleared)
  _ = pool.settle(2, :cleared)
  expect pool.has_final_share(1) and not pool.has_final_share(2)

  expect pool.settle(0, each(Payment.cleared, Payment.failed)).has(2)
  expect pool.has_final_share(2)
}

test "a slow payment doesn't hold up a gift that the money can't reach" {
  var pool = pool_with(100, [10, 100, 50])
  _ = pool.settle(2, :cleared)
  expect not pool.has_final_share(2)

  expect pool.settle(1, :cleared).has(2)
  expect pool.has_final_share(2) and not pool.has_final_share(1)
}

test "money can be certain before it's known which gift gets it" {
  var pool = pool_with(100, [100, 80])
  _ = pool.settle(1, :cleared)
  expect pool.shares() == [100, 0]
  expect pool.certain() == 80 and pool.committed() == 100
}
