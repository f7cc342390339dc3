// Types a food program with a gross and a net test, and reads the report or the refusal.
import ./food_program { capped_food, food }
import ./typing { ana_and_mia, answer, answer_alone, expect_phrases, expense }

test "null isn't taken for no disregards" {
  typed = food([]).replace(`"tests": []`, `"limits": {"by_size": [1]}, "disregards": null`)
  expect answer_alone([typed]).starts_with("refused: line 1: [0].disregards: ")
  expect answer_alone([typed.replace("null", `[{"percent": 5}]`)]).starts_with("Food")
  expect answer_alone([typed.replace("null", `[{"kinds": null, "percent": 5}]`)])
    == "refused: line 1: [0].disregards[0].kinds: is null"
}

test "a null cap is refused, and one that's left out is no cap" {
  family = ana_and_mia("3400", [expense("Ana", "shelter", "3000")])
  expect answer(family, [capped_food()]).contains("over the Net limit by $100.00 a month")
  expect answer(family, [capped_food().replace("712", "null")])
    == "refused: line 1: [0].tests[0].deductions[3].cap: is null"
  expect_phrases(answer(family, [capped_food().replace(`"cap": 712, `, "")]), [
    "Ana, Mia: may qualify",
    "shelter $1,742.00.",
  ])
}

test "a null isn't taken for an option that's left out" {
  (beside, field, place) = each(
    (`"by_size": [1255, 1704]`, "each_extra_person", "tests[0].limits"),
    (`"by": "address"`, "under_age", "household.joins[0]"),
    (`"by": "address"`, "except", "household.joins[0]"),
    (`"status": "lodger"`, "under_age", "household.leaves_out[0]"),
    (`"from_age": 60`, "status", "tests[0].deductions[2].only_for[0]"),
    (`"expense": "care"`, "above", "tests[0].deductions[1]"),
    (`"expense": "care"`, "above_percent", "tests[0].deductions[1]"),
    (`"expense": "care"`, "only_for", "tests[0].deductions[1]"),
    (`"expense": "care"`, "flat", "tests[0].deductions[1]"),
    (`"cap": 712`, "no_cap_for", "tests[0].deductions[3]"),
  )

  expect answer_alone([capped_food().replace(beside, "{beside}, \"{field}\": null")])
    == "refused: line 1: [0].{place}.{field}: is null"
}

test "a null in a home is still an unknown" {
  expect answer(ana_and_mia("null", []), [capped_food()]).contains("Ana, Mia: can't tell yet")

  unasked = ana_and_mia("2500", [])
    .replace(`"expenses": []`, `"expenses": null`)
    .replace(`"age": 38`, `"age": 38, "spouse": null`)
  expect_phrases(answer(unasked, [capped_food()]), [
    "Ana, Mia: may qualify",
    "Still to find out: the home's expenses.",
  ])
}

const too_many_digits = "must have at most 2 digits after the point"

test "a point between thousands isn't read as cents in wages" {
  wages = each("4.500", `"4.500"`, "4500.000", "1.255", "4.500e3", `"4\u002e50\u0030"`)
  expect answer(ana_and_mia(wages, []), [capped_food()])
    == "refused: line 1: people[0].incomes[0].amount: {too_many_digits}"
}

test "wages can have up to two digits after the point" {
  expect answer(ana_and_mia(each("4500", "4500.00", `"4500.00"`, "4.50e3"), []), [capped_food()])
    .contains("over the Net limit by $1,502.00 a month")
  expect answer(ana_and_mia(each("4.5", "4.50"), []), [capped_food()])
    .contains("Income is $4.50 a month")
}

test "a name isn't taken for an amount" {
  name = each("Ana 4.500", "4.500")
  family = ana_and_mia("3000", [expense("Ana", "shelter", "1800")]).replace("Ana", name)
  expect answer(family, [capped_food().replace("Food", name)])
    .starts_with("{name}\n  {name}, Mia: may qualify")
}

test "a point between thousands isn't read as cents in an expense" {
  expect answer(ana_and_mia("3000", [expense("Ana", "shelter", "1.800")]), [capped_food()])
    == "refused: line 1: expenses[0].amount: {too_many_digits}"
  expect_phrases(
    answer(ana_and_mia("3000", [expense("Ana", "shelter", "1800")]), [capped_food()]),
    ["Ana, Mia: may qualify", "shelter $702.00."],
  )
}

test "a point between thousands isn't read as cents in a program" {
  (rule, slip, place) = each(
    ("[1255, 1704]", "[1.000, 1.500]", "limits.by_size[0]"),
    ("1704]", `1704], "each_extra_person": 204.000`, "limits.each_extra_person"),
    (`"percent": 20`, `"first": 204.000`, "disregards[0].first"),
    ("[204]", "[204.000]", "deductions[0].standard[0]"),
    ("35", "204.000", "deductions[2].above"),
    ("712", "204.000", "deductions[3].cap"),
    ("190", "204.000", "deductions[3].flat"),
  )

  expect answer_alone([capped_food().replace(rule, slip)])
    == "refused: line 1: [0].tests[0].{place}: {too_many_digits}"
}
