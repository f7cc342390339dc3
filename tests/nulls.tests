// A null is refused anywhere in the programs' file. In a home, it's something that isn't known.
import json
import screener { Expense, Income, Invalid, read_home, read_programs }
import /src/input { DrawnProgram }
import ./places { places_in, retyped }
import ./food_program { capped_food, food }
import ./typing {
  ana_and_mia, answer, answer_alone, expect_phrases, expense, home, home_spending, home_with,
  income, person, plain_program,
}

test "null isn't taken for no disregards" {
  typed = food([]).replace(`"tests": []`, `"limits": {"by_size": [1]}, "disregards": null`)
  expect answer_alone([typed]).starts_with("refused: line 1: [0].disregards: ")
  expect answer_alone([typed.replace("null", `[{"percent": 5}]`)]).starts_with("Food")
  expect answer_alone([typed.replace("null", `[{"kinds": null, "percent": 5}]`)])
    == "refused: line 1: [0].disregards[0].kinds: is null"
}

test "a null cap is refused, and one that's left out is no cap" {
  family = ana_and_mia("3400", [expense("Ana", "shelter", "3000")])
  expect answer(family, [capped_food()]).contains("over the Net limit by $100.00 a month")
  expect answer(family, [capped_food().replace("712", "null")])
    == "refused: line 1: [0].tests[0].deductions[3].cap: is null"
  expect_phrases(answer(family, [capped_food().replace(`"cap": 712, `, "")]), [
    "Ana, Mia: may qualify",
    "shelter $1,742.00.",
  ])
}

test "a null isn't taken for an option that's left out" {
  (beside, field, place) = each(
    (`"by_size": [1255, 1704]`, "each_extra_person", "tests[0].limits"),
    (`"by": "address"`, "under_age", "household.joins[0]"),
    (`"by": "address"`, "except", "household.joins[0]"),
    (`"status": "lodger"`, "under_age", "household.leaves_out[0]"),
    (`"from_age": 60`, "status", "tests[0].deductions[2].only_for[0]"),
    (`"expense": "care"`, "above", "tests[0].deductions[1]"),
    (`"expense": "care"`, "above_percent", "tests[0].deductions[1]"),
    (`"expense": "care"`, "only_for", "tests[0].deductions[1]"),
    (`"expense": "care"`, "flat", "tests[0].deductions[1]"),
    (`"cap": 712`, "no_cap_for", "tests[0].deductions[3]"),
  )

  expect answer_alone([capped_food().replace(beside, "{beside}, \"{field}\": null")])
    == "refused: line 1: [0].{place}.{field}: is null"
}

test "a null doesn't widen a disregard" {
  ana = person("Ana", 38, [income("wages", "9000")])
  students = plain_program(more: [
    `"disregards": [{"kinds": ["wages"], "of": {"status": "student"}, "percent": 100}]`,
  ])
  expect answer(home([ana]), [students]).contains("Ana: over the limit by $8,000.00 a month")

  (rule, slip, place) = each(
    (`"student"`, "null", "of.status"),
    (`"status": "student"`, `"under_age": null`, "of.under_age"),
    (`["wages"]`, "null", "kinds"),
  )

  expect answer(home([ana]), [students.replace(rule, slip)])
    == "refused: line 1: [0].disregards[0].{place}: is null"
}

test "a program can be named null" {
  expect answer_alone([plain_program().replace("Aid", "null")])
    .starts_with("null\n  Ana: may qualify")
}

test "a null in place of any value in a program is refused, with its place" (drawn: DrawnProgram) {
  file = json.parse(drawn.typed())
  for place in places_in(file.root())[1..] {
    expect read_programs(retyped(file, place, "null")) fails Invalid {
      message: "line 1: {place.path}: is null",
    }
  }
}

test "incomes that are missing or null are unknown, and an empty list is no income" {
  expect read_home(home_with(each("", `, "incomes": null`))).people[0].incomes is none
  expect read_home(home_with(`, "incomes": []`)).people[0].incomes is some([])
}

test "an amount that's missing or null is unknown, and not zero" {
  typed = each(`{"kind": "rent"}`, `{"kind": "rent", "amount": null}`)
  ana = read_home(home_with(`, "incomes": [` + typed + "]")).people[0]
  expect ana.incomes is some([rent]) and rent == Income { kind: :rent, amount: none }
}

test "expenses that are missing or null are unknown, and an empty list is no expenses" {
  expect read_home(each(home_with(""), home_spending("null"))).expenses is none
  expect read_home(home_spending("[]")).expenses is some([])
}

test "an expense whose amount is missing or null is unknown, and not zero" {
  typed = `[{"person": "Ana", "kind": "care"` + each("", `, "amount": null`) + "}]"
  expect read_home(home_spending(typed)).expenses is some([care])
    and care == Expense { person: "Ana", kind: :care, amount: none }
}

test "a null in a home is still an unknown" {
  expect answer(ana_and_mia("null", []), [capped_food()]).contains("Ana, Mia: can't tell yet")

  unasked = ana_and_mia("2500", [])
    .replace(`"expenses": []`, `"expenses": null`)
    .replace(`"age": 38`, `"age": 38, "spouse": null`)
  expect_phrases(answer(unasked, [capped_food()]), [
    "Ana, Mia: may qualify",
    "Still to find out: the home's expenses.",
  ])
}
