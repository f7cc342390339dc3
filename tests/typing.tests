// Types a home and its programs as a caseworker would, and reads the report or the refusal. Like a
// caller, this only sees what screener.stet makes public.
import screener

pub fn list(items: [Text]) -> Text { "[{items.join(", ")}]" }

// Each of `fields` is a name and its value, as in `"age": 38`.
pub fn object(fields: [Text]) -> Text { "\{{fields.join(", ")}}" }

fn amount_of(kind: Str, amount: Str, per: Str) -> Text {
  `"kind": "` + kind + `", "amount": ` + amount + `, "per": "` + per + `"`
}

pub fn income(kind: Str, amount: Str, per: Str = "month") -> Text {
  object([amount_of(kind, amount, per)])
}

pub fn expense(name: Str, kind: Str, amount: Str) -> Text {
  object([`"person": "` + name + `"`, amount_of(kind, amount, "month")])
}

pub fn person(name: Str, age: Int, incomes: [Text] = [], more: [Text] = []) -> Text {
  start = `"name": "` + name + `", "age": ` + "{age}" + `, "incomes": ` + list(incomes)
  object([start] + more)
}

pub fn status(name: Str) -> Text { `"statuses": ["` + name + `"]` }

// With no `expenses`, that field is left out.
pub fn home(people: [Text], expenses: List<Text>? = none) -> Text {
  spent = expenses.map(listed => `, "expenses": ` + list(listed)) else ""
  `{"buy_food_together": [], "people": ` + list(people) + spent + "}"
}

pub fn ana_and_mia(wages: Str, expenses: List<Text>?, more: [Text] = []) -> Text {
  home([person("Ana", 38, [income("wages", wages)], more), person("Mia", 4)], expenses)
}

pub fn working_rosa(pension: Str, expenses: List<Text>?) -> Text {
  home([person("Rosa", 71, [income("pension", pension), income("wages", "100", "week")])], expenses)
}

pub fn retired_rosa(pension: Str, expenses: List<Text> = []) -> Text {
  home([person("Rosa", 71, [income("pension", pension)])], expenses)
}

// Ana is on line 2, and `fields` are her further ones, each after a comma.
pub fn home_with(fields: Str) -> Text {
  `{"buy_food_together": [], "people": [` + "\n" + `{"name": "Ana", "age": 38` + fields + "}]}"
}

pub fn home_spending(expenses: Str) -> Text {
  `{"buy_food_together": [], "people": [{"name": "Ana", "age": 38}], "expenses": ` + expenses + "}"
}

pub const by_address = `"joins": [{"by": "address"}]`

// `rules` has its limits or its tests, and any further fields.
pub fn program(name: Str, rules: [Text], household: Str = by_address, per: Str = "month") -> Text {
  start = `"name": "` + name + `", "per": "` + per + `"`
  object([start] + rules + [`"household": {` + household + "}"])
}

pub fn limits(by_size: Str) -> Text { `"limits": {"by_size": ` + by_size + "}" }

pub fn named_test(name: Str, by_size: Str, deductions: [Text] = []) -> Text {
  deducted: List<Text> = if deductions.is_empty() {
    []
  } else {
    [`"deductions": ` + list(deductions)]
  }

  object([`"name": "` + name + `"`, limits(by_size)] + deducted)
}

pub fn tests_of(tests: [Text]) -> Text { `"tests": ` + list(tests) }

// A program with its own limits, for up to three people.
pub fn plain_program(household: Str = by_address, more: [Text] = []) -> Text {
  program("Aid", [limits("[1000, 1500, 2000]")] + more, household)
}

pub fn answer(typed_home: Str, programs: [Text]) -> Text {
  screened = screener.read_home(typed_home) catch e { return "refused: {e.message}" }
  offered = screener.read_programs(list(programs)) catch e { return "refused: {e.message}" }
  screener.describe(screened, offered)
}

// The answer for Ana, who lives alone and has no income or expenses.
pub fn answer_alone(programs: [Text]) -> Text { answer(home([person("Ana", 38)], []), programs) }

pub fn is_refused(typed_home: Str, programs: [Text]) -> Bool {
  answer(typed_home, programs).starts_with("refused: ")
}

// These two only read the file, and return "accepted" or why it's refused.
pub fn home_problem(source: Str) -> Text {
  _ = screener.read_home(source) catch e { return e.message }
  "accepted"
}

pub fn programs_problem(source: Str) -> Text {
  _ = screener.read_programs(source) catch e { return e.message }
  "accepted"
}

pub fn expect_phrases(report: Str, phrases: [Str]) {
  for phrase in phrases { expect report.contains(phrase) }
}
