// A group has to pass each of a program's tests, unless that one is waived for it.
import screener {
  Age, Counting, Definition, Home, Income, IncomeTest, Join, Limits, Period, Person, Program, Usd,
  Who,
}
import ./typing { expect_phrases }

fn limit_of(limit: Usd, per: Period) -> IncomeTest {
  IncomeTest { counting: Counting { per, disregards: [] }, limits: Limits { by_size: [limit] } }
}

// Goes through the library, which takes tests that a file can't hold. Ana lives alone.
fn report_for(age: Age, wages: Usd, take tests: screener.Tests) -> Text {
  ana = Person { name: "Ana", age, incomes: [Income { kind: :wages, amount: wages, per: :month }] }
  offered = Program.with_tests("Aid", Definition { joins: [Join { by: :address }] }, tests)
  screener.describe(Home([ana], [], []), [offered])
}

test "in the library, each test has its own period" {
  tests: screener.Tests = [
    IncomeTest { ..limit_of(300, :week), name: "Weekly" },
    IncomeTest { ..limit_of(15_000, :year), name: "Yearly" },
  ]

  expect_phrases(report_for(38, 1200, tests), [
    "Weekly: Income is $276.93 a week",
    "could rise by $50.00 a month",
  ])
  expect report_for(38, 1300, tests).contains("over the Yearly limit by $600.00 a year")
  expect report_for(38, 1400, tests).contains("over the Weekly limit by $23.08 a week")
}

test "in the library, a test that has no name can be waived" {
  rules = IncomeTest { ..limit_of(1000, :month), waived_for: [Who { from_age: 60 }] }
  expect_phrases(report_for(60, 1200, [rules]), [
    "Ana: may qualify",
    "Income test: waived.",
    "could rise by any amount",
  ])
  expect report_for(59, 1200, [rules]).contains("over the limit by $200.00 a month")
}
