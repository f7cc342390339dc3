// Types a food program with a gross and a net test, and reads the report or the refusal.
import screener

const elderly_or_disabled = `[{"from_age": 60}, {"status": "disabled"}]`

fn gross() -> Text {
  `{"name": "Gross", "limits": {"by_size": [1632, 2215]}, "waived_for": `
    + elderly_or_disabled
    + "}"
}

// `more` has further fields, each after a comma.
fn net_with(more: Str) -> Text {
  `{"name": "Net", "limits": {"by_size": [1255, 1704]}` + more + "}"
}

fn net() -> Text {
  net_with(`, "disregards": [{"kinds": ["wages"], "percent": 20}]`)
}

fn food(tests: [Text], more: Str = "") -> Text {
  `[{"name": "Food", "per": "month", "tests": [`
    + tests.join(", ")
    + "]"
    + more
    + `, "household": {"joins": [{"by": "address"}], "leaves_out": [{"status": "lodger"}]}}]`
}

fn amount_of(kind: Str, amount: Str, per: Str) -> Text {
  `"kind": "` + kind + `", "amount": ` + amount + `, "per": "` + per + `"`
}

fn income(kind: Str, amount: Str, per: Str = "month") -> Text {
  `{` + amount_of(kind, amount, per) + "}"
}

fn person(name: Str, age: Int, incomes: [Text], statuses: Str = "[]") -> Text {
  `{"name": "`
    + name
    + `", "age": `
    + "{age}"
    + `, "statuses": `
    + statuses
    + `, "incomes": [`
    + incomes.join(", ")
    + "]}"
}

fn home(people: [Text], expenses: List<Text>?) -> Text {
  spent = expenses.map(listed => `, "expenses": [` + listed.join(", ") + "]") else ""
  `{"buy_food_together": [], "people": [` + people.join(", ") + "]" + spent + "}"
}

fn answer(typed_home: Str, typed_programs: Str) -> Text {
  screened = screener.read_home(typed_home) catch e { return "refused: {e.message}" }
  offered = screener.read_programs(typed_programs) catch e { return "refused: {e.message}" }
  screener.describe(screened, offered)
}

fn under_both(typed_home: Str) -> Text { answer(typed_home, food([gross(), net()])) }

fn problem(typed_programs: Str) -> Text {
  answer(home([person("Ana", 38, [])], []), typed_programs)
}

fn expect_phrases(report: Str, phrases: [Str]) {
  for phrase in phrases { expect report.contains(phrase) }
}

test "unknown wages only matter to a test that isn't waived" {
  rosa = home([person("Rosa", 71, [income("wages", "null")])], [])
  expect answer(rosa, food([gross()])).starts_with(
    "Food\n  Rosa: may qualify\n    Gross: waived.\n    Rosa's wages could rise by any amount.\n\n"
  )

  expect_phrases(under_both(rosa), [
    "Rosa: can't tell yet",
    "Net: Known income is $0.00 a month",
    "Still to find out: Rosa's wages.",
  ])
}

test "a program has either tests or its own limits" {
  expect problem(food([])) == "refused: line 1: [0].tests: can't be empty"
  expect problem(food([]).replace(`"tests": [], `, ""))
    == "refused: line 1: [0]: needs `limits` or `tests`"
  own = each(
    `, "limits": {"by_size": [1]}`,
    `, "disregards": [{"percent": 5}]`,
    `, "disregards": []`,
  )
  expect problem(food([gross(), net()], own))
    == "refused: line 1: [0]: has `tests`, so it can't have its own `limits` or `disregards`"
}

test "null isn't taken for no disregards" {
  typed = food([]).replace(`"tests": []`, `"limits": {"by_size": [1]}, "disregards": null`)
  expect problem(typed).starts_with("refused: line 1: [0].disregards: ")
  expect problem(typed.replace("null", `[{"kinds": null, "percent": 5}]`)).starts_with("Food")
}

test "two tests can't have names that clash" {
  expect problem(food([net(), net().replace("Net", "net")]))
    == "refused: in Food, two tests are named net"
}

test "a slip in a test is refused, with its place" {
  (typed, start) = each(
    (net_with(`, "waived_for": [{}]`), "in Food, in the Net test, `waived_for` describes everyone"),
    (net().replace("1255", "1,255"), "in Food, in the Net test, 1,255 could be one limit or two"),
    (net().replace("1704", "170"), "line 1: [0].tests[1].limits.by_size: can't fall"),
    (net().replace("20}", "0}"), "line 1: [0].tests[1].disregards[0]: leaves nothing out"),
    (
      net_with(`, "disregards": [{"first": 5}, {"first": 9}]`),
      "in Food, in the Net test, disregard 1 hides disregard 2",
    ),
    (net().replace("Net", " "), "line 1: [0].tests[1].name: can't be blank"),
    (
      net_with(`, "per": "week"`),
      "line 1: [0].tests[1].per: the name at column 212 isn't allowed here",
    ),
  )

  expect problem(food([gross(), typed])).starts_with("refused: {start}")
}
