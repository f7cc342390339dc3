// An amount with more than two digits after the point is refused, since 4.500 could mean $4,500.
import json
import /src/input { DrawnHome, DrawnProgram }
import ./places { places_in, retyped }
import ./food_program { capped_food }
import ./typing {
  ana_and_mia, answer, answer_alone, expect_phrases, expense, home_problem, programs_problem,
}

const too_many_digits = "must have at most 2 digits after the point"

test "a point between thousands isn't read as cents in wages" {
  wages = each("4.500", `"4.500"`, "4500.000", "1.255", "4.500e3", `"4\u002e50\u0030"`)
  expect answer(ana_and_mia(wages, []), [capped_food()])
    == "refused: line 1: people[0].incomes[0].amount: {too_many_digits}"
}

test "wages can have up to two digits after the point" {
  expect answer(ana_and_mia(each("4500", "4500.00", `"4500.00"`, "4.50e3"), []), [capped_food()])
    .contains("over the Net limit by $1,502.00 a month")
  expect answer(ana_and_mia(each("4.5", "4.50"), []), [capped_food()])
    .contains("Income is $4.50 a month")
}

test "a name isn't taken for an amount" {
  name = each("Ana 4.500", "4.500")
  family = ana_and_mia("3000", [expense("Ana", "shelter", "1800")]).replace("Ana", name)
  expect answer(family, [capped_food().replace("Food", name)])
    .starts_with("{name}\n  {name}, Mia: may qualify")
}

test "a point between thousands isn't read as cents in an expense" {
  expect answer(ana_and_mia("3000", [expense("Ana", "shelter", "1.800")]), [capped_food()])
    == "refused: line 1: expenses[0].amount: {too_many_digits}"
  expect_phrases(
    answer(ana_and_mia("3000", [expense("Ana", "shelter", "1800")]), [capped_food()]),
    ["Ana, Mia: may qualify", "shelter $702.00."],
  )
}

test "a point between thousands isn't read as cents in a program" {
  (rule, slip, place) = each(
    ("[1255, 1704]", "[1.000, 1.500]", "limits.by_size[0]"),
    ("1704]", `1704], "each_extra_person": 204.000`, "limits.each_extra_person"),
    (`"percent": 20`, `"first": 204.000`, "disregards[0].first"),
    ("[204]", "[204.000]", "deductions[0].standard[0]"),
    ("35", "204.000", "deductions[2].above"),
    ("712", "204.000", "deductions[3].cap"),
    ("190", "204.000", "deductions[3].flat"),
  )

  expect answer_alone([capped_food().replace(rule, slip)])
    == "refused: line 1: [0].tests[0].{place}: {too_many_digits}"
}

// Amounts are the only numbers that are written with a point. Zeros after them change no value.
fn expect_amounts_have_two_places(written: Str, problem: fn(Str) -> Text) {
  file = json.parse(written)
  for place in places_in(file.root()) {
    if place.typed.to_float() is none or not place.typed.contains(".") { continue }
    for quote in ["", `"`] {
      expect problem(retyped(file, place, "{quote}{place.typed}{quote}")) == problem(written)
      for zeros in ["0", "0000"] {
        expect problem(retyped(file, place, "{quote}{place.typed}{zeros}{quote}"))
          == "line 1: {place.path}: {too_many_digits}"
      }
    }
  }
}

test "any amount in a home can have two digits after the point, and no more" (drawn: DrawnHome) {
  expect_amounts_have_two_places(drawn.typed(), file => home_problem(file))
}

test "any amount in a program can have two digits after the point, and no more" (
  drawn: DrawnProgram,
) {
  expect_amounts_have_two_places(drawn.typed(), file => programs_problem(file))
}
