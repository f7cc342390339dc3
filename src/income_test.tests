import ./counting { Disregard, Room }
import ./helpers { adult_with, income, monthly }
import ./people { Income, Who }
import ./verdicts { Excess, Missing, Verdict }

// The verdict of a program that has just this test.
fn IncomeTest.judge(self, members: [Person]) -> Verdict {
  verdicts.judge([self], Budget { members })
}

test "a group larger than the table adds the step for each extra person" {
  limits = Limits { by_size: [1000, 1500], each_extra_person: 400 }
  expect [1, 2, 3, 5].map(size => limits.for_size(size)) == [100_000, 150_000, 190_000, 270_000]
}

test "with no step, a group larger than the table isn't tested" {
  expect monthly().judge([adult_with([]), adult_with([]), adult_with([])]) == :no_limit
}

test "income of exactly the limit is within it, and a cent more is over" {
  ana = adult_with([income(:wages, 900)])
  expect monthly().judge([ana, adult_with([income(:pension, 600)])]) is :within(..)
  expect monthly().judge([ana, adult_with([income(:pension, 600.01)])]) is :over(found, _)
    and found.missing == []
}

test "a fraction of a cent over the limit shows as a cent" {
  expect monthly().judge([adult_with([income(:wages, 12_000.01, :year)])]) is :over(found, excess)
    and found.totals == [Totals { income: 100_001, counted: 100_001, limit: 100_000 }]
    and found.missing == []
    and excess == Excess { failed: 0, least: 1, could_be_more: false }
}

test "each member has their own allowance" {
  worker = adult_with([income(:wages, 840)])
  expect monthly([Disregard { first: 90 }]).judge([worker, worker]) is :within(found, ..)
    and found.totals == [Totals { income: 168_000, counted: 150_000, limit: 150_000 }]
}

test "an unknown income leaves the answer open, and says whose it is" {
  expect monthly().judge([adult_with([]), adult_with([Income { kind: :pension }])])
      is :undecided(found)
    and found.totals == [Totals { income: 0, counted: 0, limit: 150_000 }]
    and found.missing == [Missing { member: 1, kinds: [:pension] }]

  expect monthly().judge([Person { name: "Mia", age: 4 }]) is :undecided(..)
}

test "everyone who has an unknown income is named" {
  rules = IncomeTest { ..monthly(), limits: Limits { by_size: [1000], each_extra_person: 0 } }
  unsure = adult_with([Income { kind: :rent }])
  expect rules.judge([unsure, unsure, adult_with([]), unsure, unsure]) is :undecided(found)
    and found.missing.map(gap => gap.member) == [0, 1, 3, 4]
}

test "a group that's already over stays over, whatever is unknown" {
  gifts = Income { kind: :gifts }
  expect monthly().judge([adult_with([income(:wages, 1000), gifts])]) is :undecided(..)
  expect monthly().judge([adult_with([income(:wages, 1000.01), gifts])]) is :over(found, _)
    and found.missing.size == 1
}

test "an unknown income that's wholly disregarded doesn't hold up the answer" {
  rules = monthly([Disregard { kinds: [:student_aid], percent: 100 }])
  expect rules.judge([adult_with([Income { kind: :student_aid }])]) is :within(..)
}

test "the largest amounts add up without overflow" {
  most = income(:wages, Usd.units(Int.max_value()), :week)
  expect monthly().judge([adult_with(List.filled(1000, most))]) is :over(..)
}

fn rooms(rules: IncomeTest, members: [Person]) -> List<Room> {
  :within(_, headrooms) = rules.judge(members) else panic("the group should be within the limit")
  headrooms.map(headroom => headroom.room)
}

test "a weekly headroom is exact against a monthly limit" {
  // $12,000 a year is $230.769 a week.
  expect rooms(monthly(), [adult_with([income(:wages, 200, :week)])]) == [:up_to(3076)]
  expect rooms(monthly(), [adult_with([income(:wages, 230.76, :week)])]) == [:up_to(0)]
  expect monthly().judge([adult_with([income(:wages, 230.77, :week)])]) is :over(..)
}

test "a disregard stretches the headroom, and so does an allowance that isn't used yet" {
  rules = monthly([Disregard { kinds: [:wages], first: 100, percent: 20 }])
  members = [adult_with([income(:wages, 1100)]), adult_with([income(:pension, 300)])]
  expect rooms(rules, members) == [:up_to(50_000), :up_to(60_000)]
}

test "each of a person's jobs has its own headroom" {
  rules = monthly([Disregard { kinds: [:self_employment], percent: 50 }])
  ana = adult_with([income(:wages, 500), income(:self_employment, 4800, :year)])
  expect rooms(rules, [ana]) == [:up_to(30_000), :up_to(720_000)]
}

test "earnings that are wholly disregarded have no limit" {
  rules = monthly([Disregard { kinds: [:wages], of: Who { under_age: 18 }, percent: 100 }])
  leo = Person { name: "Leo", age: 17, incomes: [income(:wages, 5000)] }
  expect rooms(rules, [adult_with([income(:wages, 1500)]), leo]) == [:up_to(0), :unlimited]
}
