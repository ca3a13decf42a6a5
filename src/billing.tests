test "what's retained is rounded half up" {
  expect nothing_yet.followed_by(0.5, 5).retained == 0.03
  expect nothing_yet.followed_by(0.49, 5).retained == 0.02
}

test "the retention carries on until it's changed, and lowering it releases money" {
  expect nothing_yet.followed_by(400, none).retention == 0
  second = nothing_yet.followed_by(400, 10).followed_by(-100, none)
  expect second == Figures { amount: -100, total: 300, retention: 10, retained: 30, due: -90 }
  expect second.followed_by(0, 2.5).due == 22.5
}

test "the longest and widest tunnel can be billed at the highest price" {
  expect nothing_yet.followed_by(2_000_000_000_000_000, 99.99).due == 200_000_000_000
}
