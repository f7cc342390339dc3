import ./counting { Counting, Disregard }
import ./deductions { Cap, ExpenseRule }
import ./expenses { Expense }
import ./helpers { adult_with, income }
import ./income_test { Limits }
import ./money { Usd }
import ./people { Income }

// A monthly test for one person, which ignores one kind of income.
fn limit_of(limit: Usd, ignored: Kind = :other) -> IncomeTest {
  IncomeTest {
    counting: Counting { per: :month, disregards: [Disregard { kinds: [ignored], percent: 100 }] },
    limits: Limits { by_size: [limit] },
  }
}

fn alone_with(take incomes: List<Income>) -> Budget { Budget { members: [adult_with(incomes)] } }

test "a test with no limit for the size comes before one that fails" {
  ana = adult_with([income(:wages, 900)])
  any_size = IncomeTest { ..limit_of(1), limits: Limits { by_size: [1], each_extra_person: 0 } }
  expect judge([any_size, limit_of(1)], Budget { members: [ana, ana] }) == :no_limit
}

test "the first test that's sure to fail is named, and only its own unknowns could add to it" {
  budget = alone_with([income(:wages, 900), Income { kind: :gifts }])
  expect judge([limit_of(1000), limit_of(800, :gifts), limit_of(1)], budget) is :over(_, excess)
    and excess == Excess { failed: 1, least: 10_000, could_be_more: false }
}

test "an unknown income is listed once if any test could count it" {
  budget = alone_with([Income { kind: :gifts }, Income { kind: :rent }, Income { kind: :wages }])
  expect judge([limit_of(1, :wages), limit_of(1, :gifts)], budget) is :undecided(found)
    and found.missing == [Missing { member: 0, kinds: [:wages, :rent, :gifts] }]
}

test "each job gets the least room that any test leaves it" {
  budget = alone_with([income(:wages, 100), income(:self_employment, 100)])
  expect judge([limit_of(150, :wages), limit_of(1000)], budget) is :within(_, headrooms)
    and headrooms.map(headroom => headroom.room) == [:up_to(80_000), :up_to(5000)]
}

test "a group with no tests to pass is within, whatever is unknown" {
  expect judge([], alone_with([Income { kind: :wages }])) is :within(found, [headroom])
    and found.missing == []
    and headroom.room == :unlimited
}

fn less_care(limit: Usd, cap: Usd) -> IncomeTest {
  IncomeTest {
    ..limit_of(limit),
    deductions: [:expense(ExpenseRule { kind: :care, cap: Cap { amount: cap } })],
  }
}

// Ana pays $50 a month for care, and some more that isn't known.
fn unsure_of_care(take incomes: List<Income>) -> Budget {
  care = Expense { person: "Ana", kind: :care }
  Budget { ..alone_with(incomes), expenses: [care, Expense { ..care, amount: 50, per: :month }] }
}

test "an unknown expense can't change an excess once the known ones reach the cap" {
  budget = unsure_of_care([income(:wages, 900)])
  expect judge([less_care(800, 50)], budget) is :over(_, excess)
    and excess == Excess { failed: 0, least: 5000, could_be_more: false }
  expect judge([less_care(800, 50.01)], budget) is :over(_, excess)
    and excess == Excess { failed: 0, least: 4999, could_be_more: true }
}

fn room_under(tests: [IncomeTest], pay: Income = income(:wages, 900)) -> Room {
  :within(_, [headroom]) = judge(tests, unsure_of_care([pay])) else panic("Ana should be within")
  headroom.room
}

test "a headroom is only a lower bound if a cent more could pass every test" {
  unsure = less_care(1000, 50.01)
  expect room_under([less_care(1000, 50)]) == :up_to(15_000)
  expect room_under([unsure, limit_of(1050.01)]) == :at_least(15_000)
  expect room_under([unsure, limit_of(1050)]) == :up_to(15_000)
  expect room_under([limit_of(1050), unsure]) == :up_to(15_000)

  // $242.31 a week is $1,050.01 a month, and $242.54 is more than $1,051.00.
  expect room_under([unsure], income(:wages, 242, :week)) == :at_least(30)
  expect room_under([less_care(1000.99, 50.01)], income(:wages, 242, :week)) == :up_to(53)
}

test "the largest incomes, expenses and limits work out without overflow" {
  most = Usd.units(Int.max_value())
  rules = IncomeTest {
    counting: Counting { per: :week, disregards: [Disregard { kinds: [:wages], percent: 99 }] },
    limits: Limits { by_size: [most] },
    deductions: ExpenseKind.all.map(kind => :expense(ExpenseRule { kind, above: :percent(1) })),
  }

  expenses = ExpenseKind.all.flat_map(kind => List.filled(1000, Expense {
    person: "Ana",
    kind,
    amount: most,
    per: :week,
  }))

  budget = Budget { ..alone_with(List.filled(1000, income(:pension, most, :week))), expenses }
  expect judge([rules], budget) is :within(_, [headroom]) and headroom.room is :up_to(_)
}
