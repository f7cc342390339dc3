test "an offset takes no more than its cap, or than is left" {
  expect net_income([Offset { amount: each(70, none), cap: 50 }], 100) == 50 * grains_per_part
  expect net_income([Offset { amount: each(170, none) }], 100) == 0
}

test "a percentage is of what's left at that point" {
  flat = Offset { amount: 40 }
  above_half = Offset { amount: 45, percent: 50 }
  expect net_income([flat, above_half], 100) == 45 * grains_per_part
  expect net_income([above_half, flat], 100) == 60 * grains_per_part
}

test "a percentage for each kind of expense rounds nothing" {
  // Each leaves 1.01 times the income, less 1, so it's 9.1, 8.191, 7.27291 and then 6.3456391.
  offsets = ExpenseKind.all.map(_ => Offset { amount: 1, percent: 1 })
  expect net_income(offsets, 10) == 634_563_910
  expect net_income(offsets, 11) == 634_563_910 + 101.pow(4)
}

test "the largest income is the last that leaves no more than the limit" {
  expect largest_income([], 100) == 100
  expect largest_income([Offset { amount: 40 }], 0) == 40
  expect largest_income([Offset { amount: 90, percent: 50 }], 100) == 126
  expect largest_income([Offset { amount: none, percent: 50, cap: 7 }], 100) == 107
  expect largest_income([Offset { amount: none, percent: 100 }], 100) is none
}

test "a flat amount is the least that's taken, and is never added on top" {
  (amount, left) = each((0, 70), (29, 70), (30, 70), (31, 69))
  expect net_income([Offset { amount, flat: 30 }], 100) == left * grains_per_part
}

test "a percentage doesn't reduce a flat amount, which stops at what's left" {
  offset = Offset { amount: 60, percent: 50, flat: 30 }
  expect net_income([offset], 100) == 70 * grains_per_part
  expect net_income([offset], 20) == 0
  expect largest_income([offset], 100) == 130
}
