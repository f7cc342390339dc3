import ./counting { Counting, Disregard }
import ./deductions { Cap, ExpenseRule }
import ./expenses { Expense }
import ./helpers { adult_with, income, monthly }
import ./income_test { Limits }
import ./money { Usd }
import ./people { Income }

pub fn judge_one(rules: IncomeTest, members: [Person]) -> Verdict {
  judge([rules], Budget { members })
}

// A monthly test for one person, which ignores one kind of income.
pub fn limit_of(limit: Usd, ignored: Kind = :other) -> IncomeTest {
  IncomeTest {
    counting: Counting { per: :month, disregards: [Disregard { kinds: [ignored], percent: 100 }] },
    limits: Limits { by_size: [limit] },
  }
}

pub fn alone_with(take incomes: List<Income>) -> Budget {
  Budget { members: [adult_with(incomes)] }
}

pub fn less_care(limit: Usd, cap: Usd) -> IncomeTest {
  IncomeTest {
    ..limit_of(limit),
    deductions: [:expense(ExpenseRule { kind: :care, cap: Cap { amount: cap } })],
  }
}

// Ana pays $50 a month for care, and some more that isn't known.
pub fn unsure_of_care(take incomes: List<Income>) -> Budget {
  care = Expense { person: "Ana", kind: :care }
  Budget { ..alone_with(incomes), expenses: [care, Expense { ..care, amount: 50, per: :month }] }
}

test "with no step, a group larger than the table isn't tested" {
  expect judge_one(monthly(), [adult_with([]), adult_with([]), adult_with([])]) == :no_limit
}

test "income of exactly the limit is within it, and a cent more is over" {
  ana = adult_with([income(:wages, 900)])
  expect judge_one(monthly(), [ana, adult_with([income(:pension, 600)])]) is :within(..)
  expect judge_one(monthly(), [ana, adult_with([income(:pension, 600.01)])]) is :over(found, _)
    and found.missing == []
}

test "a fraction of a cent over the limit shows as a cent" {
  expect judge_one(monthly(), [adult_with([income(:wages, 12_000.01, :year)])])
      is :over(found, excess)
    and found.totals == [Totals { income: 100_001, counted: 100_001, limit: 100_000 }]
    and found.missing == []
    and excess == Excess { failed: 0, least: 1, could_be_more: false }
}

test "each member has their own allowance" {
  worker = adult_with([income(:wages, 840)])
  expect judge_one(monthly([Disregard { first: 90 }]), [worker, worker]) is :within(found, ..)
    and found.totals == [Totals { income: 168_000, counted: 150_000, limit: 150_000 }]
}

test "an unknown income leaves the answer open, and says whose it is" {
  expect judge_one(monthly(), [adult_with([]), adult_with([Income { kind: :pension }])])
      is :undecided(found)
    and found.totals == [Totals { income: 0, counted: 0, limit: 150_000 }]
    and found.missing == [Missing { member: 1, kinds: [:pension] }]

  expect judge_one(monthly(), [Person { name: "Mia", age: 4 }]) is :undecided(..)
}

test "everyone who has an unknown income is named" {
  rules = IncomeTest { ..monthly(), limits: Limits { by_size: [1000], each_extra_person: 0 } }
  unsure = adult_with([Income { kind: :rent }])
  expect judge_one(rules, [unsure, unsure, adult_with([]), unsure, unsure]) is :undecided(found)
    and found.missing.map(gap => gap.member) == [0, 1, 3, 4]
}

test "a group that's already over stays over, whatever is unknown" {
  gifts = Income { kind: :gifts }
  expect judge_one(monthly(), [adult_with([income(:wages, 1000), gifts])]) is :undecided(..)
  expect judge_one(monthly(), [adult_with([income(:wages, 1000.01), gifts])]) is :over(found, _)
    and found.missing.size == 1
}

test "an unknown income that's wholly disregarded doesn't hold up the answer" {
  rules = monthly([Disregard { kinds: [:student_aid], percent: 100 }])
  expect judge_one(rules, [adult_with([Income { kind: :student_aid }])]) is :within(..)
}

test "the largest amounts add up without overflow" {
  most = income(:wages, Usd.units(Int.max_value()), :week)
  expect judge_one(monthly(), [adult_with(List.filled(1000, most))]) is :over(..)
}

test "a test with no limit for the size comes before one that fails" {
  ana = adult_with([income(:wages, 900)])
  any_size = IncomeTest { ..limit_of(1), limits: Limits { by_size: [1], each_extra_person: 0 } }
  expect judge([any_size, limit_of(1)], Budget { members: [ana, ana] }) == :no_limit
}

test "the first test that's sure to fail is named, and only its own unknowns could add to it" {
  budget = alone_with([income(:wages, 900), Income { kind: :gifts }])
  expect judge([limit_of(1000), limit_of(800, :gifts), limit_of(1)], budget) is :over(_, excess)
    and excess == Excess { failed: 1, least: 10_000, could_be_more: false }
}

test "an unknown income is listed once if any test could count it" {
  budget = alone_with([Income { kind: :gifts }, Income { kind: :rent }, Income { kind: :wages }])
  expect judge([limit_of(1, :wages), limit_of(1, :gifts)], budget) is :undecided(found)
    and found.missing == [Missing { member: 0, kinds: [:wages, :rent, :gifts] }]
}

test "a group with no tests to pass is within, whatever is unknown" {
  expect judge([], alone_with([Income { kind: :wages }])) is :within(found, [headroom])
    and found.missing == []
    and headroom.room == :unlimited
}

test "an unknown expense can't change an excess once the known ones reach the cap" {
  budget = unsure_of_care([income(:wages, 900)])
  expect judge([less_care(800, 50)], budget) is :over(_, excess)
    and excess == Excess { failed: 0, least: 5000, could_be_more: false }
  expect judge([less_care(800, 50.01)], budget) is :over(_, excess)
    and excess == Excess { failed: 0, least: 4999, could_be_more: true }
}

test "the largest incomes, expenses and limits work out without overflow" {
  most = Usd.units(Int.max_value())
  rules = IncomeTest {
    counting: Counting { per: :week, disregards: [Disregard { kinds: [:wages], percent: 99 }] },
    limits: Limits { by_size: [most] },
    deductions: ExpenseKind.all.map(kind => :expense(ExpenseRule { kind, above: :percent(1) })),
  }

  expenses = ExpenseKind.all.flat_map(kind => List.filled(1000, Expense {
    person: "Ana",
    kind,
    amount: most,
    per: :week,
  }))

  budget = Budget { ..alone_with(List.filled(1000, income(:pension, most, :week))), expenses }
  expect judge([rules], budget) is :within(_, [headroom]) and headroom.room is :up_to(_)
}
