fn pool_with(cap: Cents, gifts: [Cents]) -> Pool {
  var pool = Pool.new(cap)
  for cents in gifts { pool.add(cents) }
  pool
}

fn Pool.shares(self) -> List<Int> { List.filled_by(@requests.size, at => Int(@share(at))) }

test "the gift that reaches the cap gets what's left, and a smaller one can't pass it" {
  pool = pool_with(100, [60, 0, 70, 10])
  expect pool.shares() == [60, 0, 40, 0]
  expect pool.committed() == 100
}

test "what a failed gift releases goes to the next ones in line" {
  var pool = pool_with(100, [60, 70, 10, 50])
  pool.settle(0, :failed)
  expect pool.shares() == [0, 70, 10, 20]

  pool.settle(3, :failed)
  expect pool.shares() == [0, 70, 10, 0]
  expect pool.committed() == 80
}

test "a cleared gift doesn't pass an earlier one that's pending" {
  var pool = pool_with(100, [100, 100])
  pool.settle(1, :cleared)
  expect pool.shares() == [100, 0]
}

test "a cap of nothing matches nothing" { expect pool_with(0, [1, 5]).shares() == [0, 0] }
