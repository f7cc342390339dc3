fn yearly(take person: Text, kind: ExpenseKind, amount: Usd?) -> Expense {
  Expense { person, kind, amount, per: :year }
}

fn spending(take expenses: List<Expense>?) -> Budget {
  Budget { members: [Person { name: "Ana", age: 38 }, Person { name: "Rosa", age: 71 }], expenses }
}

// The amounts under both guesses, in dollars a year.
fn bounds(deduction: Deduction, budget: Budget) -> List<i128?> {
  Guess.all.map(
    guess => deduction.offset(:month, budget, guess).amount.map(parts => parts / 10_000)
  )
}

test "a standard deduction goes by size, and its last amount serves larger groups" {
  expect bounds(:standard([1, 2, 3]), spending(none)) == [24, 24]
  expect bounds(:standard([1]), spending(none)) == [12, 12]
}

test "`above` comes off the total, and not off each expense" {
  budget =
    spending([yearly("Ana", :care, 100), yearly("Rosa", :care, 50), yearly("Ana", :support, none)])
  expect bounds(:expense(ExpenseRule { kind: :care, above: :dollars(10) }), budget) == [30, 30]
  expect bounds(:expense(ExpenseRule { kind: :care, above: :dollars(20) }), budget) == [0, 0]
}

test "an unknown expense only matters if it could be one that's covered" {
  budget = spending([yearly("Ana", :care, none), yearly("Rosa", :care, 50)])
  (age, listed, unasked) = each((18, false, false), (60, true, false), (80, true, true))
  care = Deduction.expense(ExpenseRule { kind: :care, only_for: [Who { from_age: age }] })
  expect (bounds(care, budget)[1] is not none) == listed
  expect (bounds(care, spending(none))[1] is not none) == unasked
}

test "any member lifts a cap, whoever has the expense" {
  (age, expected) = each((71, 0), (72, 120_000))
  rule = ExpenseRule { kind: :care, cap: Cap { amount: 1, lifted_for: [Who { from_age: age }] } }
  expect (rule.offset(:month, spending([yearly("Ana", :care, 99)]), :nothing).cap else 0)
    == expected
}

test "a flat amount is one for the whole group, if any member fits" {
  (age, expected) = each((18, 120_000), (71, 120_000), (72, 0))
  rule = ExpenseRule { kind: :care, only_for: [Who { from_age: age }], above: :dollars(9), flat: 1 }
  expect rule.offset(:month, spending(each([], none)), each(Guess.all)).flat == expected
}
