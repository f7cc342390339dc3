// How much more each job could pay, in a group that's within the limit.
import ./counting { Disregard }
import ./helpers { adult_with, income, monthly }
import ./income_test { IncomeTest }
import ./people { Income, Person, Who }
import ./verdicts { alone_with, judge, judge_one, less_care, limit_of, unsure_of_care }

fn rooms(rules: IncomeTest, members: [Person]) -> List<Room> {
  :within(_, headrooms) =
    judge_one(rules, members) else panic("the group should be within the limit")
  headrooms.map(headroom => headroom.room)
}

test "a weekly headroom is exact against a monthly limit" {
  // $12,000 a year is $230.769 a week.
  expect rooms(monthly(), [adult_with([income(:wages, 200, :week)])]) == [:up_to(3076)]
  expect rooms(monthly(), [adult_with([income(:wages, 230.76, :week)])]) == [:up_to(0)]
  expect judge_one(monthly(), [adult_with([income(:wages, 230.77, :week)])]) is :over(..)
}

test "a disregard stretches the headroom, and so does an allowance that isn't used yet" {
  rules = monthly([Disregard { kinds: [:wages], first: 100, percent: 20 }])
  members = [adult_with([income(:wages, 1100)]), adult_with([income(:pension, 300)])]
  expect rooms(rules, members) == [:up_to(50_000), :up_to(60_000)]
}

test "each of a person's jobs has its own headroom" {
  rules = monthly([Disregard { kinds: [:self_employment], percent: 50 }])
  ana = adult_with([income(:wages, 500), income(:self_employment, 4800, :year)])
  expect rooms(rules, [ana]) == [:up_to(30_000), :up_to(720_000)]
}

test "earnings that are wholly disregarded have no limit" {
  rules = monthly([Disregard { kinds: [:wages], of: Who { under_age: 18 }, percent: 100 }])
  leo = Person { name: "Leo", age: 17, incomes: [income(:wages, 5000)] }
  expect rooms(rules, [adult_with([income(:wages, 1500)]), leo]) == [:up_to(0), :unlimited]
}

test "each job gets the least room that any test leaves it" {
  budget = alone_with([income(:wages, 100), income(:self_employment, 100)])
  expect judge([limit_of(150, :wages), limit_of(1000)], budget) is :within(_, headrooms)
    and headrooms.map(headroom => headroom.room) == [:up_to(80_000), :up_to(5000)]
}

fn room_under(tests: [IncomeTest], pay: Income = income(:wages, 900)) -> Room {
  :within(_, [headroom]) = judge(tests, unsure_of_care([pay])) else panic("Ana should be within")
  headroom.room
}

test "a headroom is only a lower bound if a cent more could pass every test" {
  unsure = less_care(1000, 50.01)
  expect room_under([less_care(1000, 50)]) == :up_to(15_000)
  expect room_under([unsure, limit_of(1050.01)]) == :at_least(15_000)
  expect room_under([unsure, limit_of(1050)]) == :up_to(15_000)
  expect room_under([limit_of(1050), unsure]) == :up_to(15_000)

  // $242.31 a week is $1,050.01 a month, and $242.54 is more than $1,051.00.
  expect room_under([unsure], income(:wages, 242, :week)) == :at_least(30)
  expect room_under([less_care(1000.99, 50.01)], income(:wages, 242, :week)) == :up_to(53)
}
