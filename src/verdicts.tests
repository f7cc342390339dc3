import ./counting { Counting, Disregard }
import ./helpers { adult_with, income }
import ./income_test { Limits }
import ./money { Usd }
import ./people { Income }

// A monthly test for one person, which ignores one kind of income.
fn limit_of(limit: Usd, ignored: Kind = :other) -> IncomeTest {
  IncomeTest {
    counting: Counting { per: :month, disregards: [Disregard { kinds: [ignored], percent: 100 }] },
    limits: Limits { by_size: [limit] },
  }
}

fn alone_with(take incomes: List<Income>) -> Budget { Budget { members: [adult_with(incomes)] } }

test "a test with no limit for the size comes before one that fails" {
  ana = adult_with([income(:wages, 900)])
  any_size = IncomeTest { ..limit_of(1), limits: Limits { by_size: [1], each_extra_person: 0 } }
  expect judge([any_size, limit_of(1)], Budget { members: [ana, ana] }) == :no_limit
}

test "the first test that's sure to fail is named, and only its own unknowns could add to it" {
  budget = alone_with([income(:wages, 900), Income { kind: :gifts }])
  expect judge([limit_of(1000), limit_of(800, :gifts), limit_of(1)], budget) is :over(_, excess)
    and excess == Excess { failed: 1, least: 10_000, could_be_more: false }
}

test "an unknown income is listed once if any test could count it" {
  budget = alone_with([Income { kind: :gifts }, Income { kind: :rent }, Income { kind: :wages }])
  expect judge([limit_of(1, :wages), limit_of(1, :gifts)], budget) is :undecided(found)
    and found.missing == [Missing { member: 0, kinds: [:wages, :rent, :gifts] }]
}

test "each job gets the least room that any test leaves it" {
  budget = alone_with([income(:wages, 100), income(:self_employment, 100)])
  expect judge([limit_of(150, :wages), limit_of(1000)], budget) is :within(_, headrooms)
    and headrooms.map(headroom => headroom.room) == [:up_to(80_000), :up_to(5000)]
}

test "a group with no tests to pass is within, whatever is unknown" {
  expect judge([], alone_with([Income { kind: :wages }])) is :within(found, [headroom])
    and found.missing == []
    and headroom.room == :unlimited
}
