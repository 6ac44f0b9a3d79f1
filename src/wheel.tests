fn TimingWheel.file_one(edit self, due: Time) -> Bucket? {
  var filed: Bucket? = none
  @file([Entry { id: 0, due }], (bucket, _) => { filed = bucket })
  filed
}

test "the hand skips empty buckets, and stops at the clock" {
  var wheel = TimingWheel(30)
  expect wheel.file_one(59) is none
  filed = [200_000, 7300, 130].map(due => wheel.file_one(due))
  expect wheel.set_clock(100_000) and not wheel.set_clock(99_999)

  for (opening, position) in [(120, 2), (7200, 1)] {
    expect wheel.turn() == filed[position]
    expect wheel.hand == opening and not wheel.is_caught_up()
    expect replace(edit wheel.pouring, Chain {}) == Chain { size: 1 }
  }

  expect wheel.turn() is none
  expect wheel.hand == 100_000 and wheel.is_caught_up()
}

test "a bucket is swept once most of its entries are dead" {
  var wheel = TimingWheel(0)
  for _ in 0..4 { _ = wheel.file_one(3600) }
  for _ in 0..2 { _ = wheel.count_withdrawal(3600) }
  expect wheel.start_sweep() is none

  bucket = wheel.count_withdrawal(3600)
  expect wheel.start_sweep() == bucket and wheel.pouring == Chain { size: 4, withdrawals: 3 }
}
