// A group has to pass each of a program's tests, unless that one is waived for it.
import screener {
  Age, Counting, Definition, Home, Income, IncomeTest, Join, Limits, Period, Person, Program, Usd,
  Who,
}
import ./food_program { food, gross, net, net_with, under_both }
import ./typing {
  ana_and_mia, answer, answer_alone, expect_phrases, expense, home, income, person, working_rosa,
}

fn limit_of(limit: Usd, per: Period) -> IncomeTest {
  IncomeTest { counting: Counting { per, disregards: [] }, limits: Limits { by_size: [limit] } }
}

// Goes through the library, which takes tests that a file can't hold. Ana lives alone.
fn report_for(age: Age, wages: Usd, take tests: screener.Tests) -> Text {
  ana = Person { name: "Ana", age, incomes: [Income { kind: :wages, amount: wages, per: :month }] }
  offered = Program.with_tests("Aid", Definition { joins: [Join { by: :address }] }, tests)
  screener.describe(Home([ana], [], []), [offered])
}

test "in the library, each test has its own period" {
  tests: screener.Tests = [
    IncomeTest { ..limit_of(300, :week), name: "Weekly" },
    IncomeTest { ..limit_of(15_000, :year), name: "Yearly" },
  ]

  expect_phrases(report_for(38, 1200, tests), [
    "Weekly: Income is $276.93 a week",
    "could rise by $50.00 a month",
  ])
  expect report_for(38, 1300, tests).contains("over the Yearly limit by $600.00 a year")
  expect report_for(38, 1400, tests).contains("over the Weekly limit by $23.08 a week")
}

test "in the library, a test that has no name can be waived" {
  rules = IncomeTest { ..limit_of(1000, :month), waived_for: [Who { from_age: 60 }] }
  expect_phrases(report_for(60, 1200, [rules]), [
    "Ana: may qualify",
    "Income test: waived.",
    "could rise by any amount",
  ])
  expect report_for(59, 1200, [rules]).contains("over the limit by $200.00 a month")
}

test "a family has to pass both tests" {
  expenses: List<Text> = [
    expense("Ana", "care", "300"),
    expense("Ana", "shelter", "1200"),
    expense("Ana", "medical", "90"),
  ]
  expect under_both(ana_and_mia("2000", expenses)).lines()[..7] == [
    "Food",
    "  Ana, Mia: may qualify",
    "    Gross: Income is $2,000.00 a month, and $2,000.00 of it counts. The limit for 2 is $2,215.00.",
    "    Net: Income is $2,000.00 a month, and $444.00 of it counts. The limit for 2 is $1,704.00.",
    "      Deducted: standard $204.00, care $300.00, medical $0.00, shelter $652.00.",
    "    Ana's wages of $2,000.00 a month could rise by $215.00 a month.",
    "    A new job for Mia could pay $215.00 a month.",
  ]

  expect under_both(ana_and_mia("2215.01", expenses))
    .contains("Ana, Mia: over the Gross limit by $0.01 a month")
}

test "someone elderly skips the gross test, and has no cap" {
  report = under_both(working_rosa("1700", [
    expense("Rosa", "medical", "135"),
    expense("Rosa", "shelter", "1400"),
  ]))
  expect report.contains("$7.89 more a week ends Food.")
  expect report.lines()[..6] == [
    "Food",
    "  Rosa: may qualify",
    "    Gross: waived.",
    "    Net: Income is $2,133.34 a month, and $1,214.00 of it counts. The limit for 1 is $1,255.00.",
    "      Deducted: standard $204.00, care $0.00, medical $100.00, shelter $528.66.",
    "    Rosa's wages of $100.00 a week could rise by $7.88 a week.",
  ]
}

test "a missing limit only matters in a test that isn't waived" {
  three = home([person("Ana", 38), person("Mia", 4), person("Rosa", 71)], none)
  expect under_both(three).lines()[1..3]
    == ["  Ana, Mia, Rosa: can't tell, since the program gives no limit for 3 people", ""]
  expect answer(three, [food([gross(), net().replace("1704", "1704, 2152")])])
    .contains("Ana, Mia, Rosa: may qualify")
}

test "unknown wages only matter to a test that isn't waived" {
  rosa = home([person("Rosa", 71, [income("wages", "null")])], [])
  expect answer(rosa, [food([gross()])]).starts_with(
    "Food\n  Rosa: may qualify\n    Gross: waived.\n    Rosa's wages could rise by any amount.\n\n"
  )

  expect_phrases(under_both(rosa), [
    "Rosa: can't tell yet",
    "Net: Known income is $0.00 a month",
    "Still to find out: Rosa's wages.",
  ])
}

test "a program has either tests or its own limits" {
  expect answer_alone([food([])]) == "refused: line 1: [0].tests: can't be empty"
  expect answer_alone([food([]).replace(`"tests": [], `, "")])
    == "refused: line 1: [0]: needs `limits` or `tests`"
  own = each(`"limits": {"by_size": [1]}`, `"disregards": [{"percent": 5}]`, `"disregards": []`)
  expect answer_alone([food([gross(), net()], [own])])
    == "refused: line 1: [0]: has `tests`, so it can't have its own `limits` or `disregards`"
}

test "a slip in a test is refused, with its place" {
  (typed, start) = each(
    (net_with(`, "waived_for": [{}]`), "in Food, in the Net test, `waived_for` describes everyone"),
    (net().replace("1255", "1,255"), "in Food, in the Net test, 1,255 could be one limit or two"),
    (net().replace("1704", "170"), "line 1: [0].tests[1].limits.by_size: can't fall"),
    (net().replace("20}", "0}"), "line 1: [0].tests[1].disregards[0]: leaves nothing out"),
    (
      net_with(`, "disregards": [{"first": 5}, {"first": 9}]`),
      "in Food, in the Net test, disregard 1 hides disregard 2",
    ),
    (net().replace("Net", " "), "line 1: [0].tests[1].name: can't be blank"),
    (
      net_with(`, "per": "week"`),
      "line 1: [0].tests[1].per: the name at column 212 isn't allowed here",
    ),
  )

  expect answer_alone([food([gross(), typed])]).starts_with("refused: {start}")
}

test "`waived_for` isn't refused for describing everyone who isn't left out" {
  typed = food([net_with(`, "waived_for": [{"from_age": 18}]`)])
  expect answer_alone([typed.replace(`{"status": "lodger"}`, `{"under_age": 18}`)])
    .contains("Net: waived.")
}
