// When a deduction takes its flat amount, and when the report marks that.
import ./food_program { flat_food, food, net, net_deducting }
import ./typing {
  ana_and_mia, answer, answer_alone, expect_phrases, expense, home, income, named_test, person,
  program, retired_rosa, status, tests_of,
}

test "a flat amount comes off in order, and even $0.00 is marked if no expense is known" {
  flat: Text = `{"expense": "shelter", "flat": 190}`
  standard: Text = `{"standard": [204]}`
  flat_first = program("Food", [tests_of([named_test("Net", "[1255]", [flat, standard])])])
  expect answer(retired_rosa("300"), [flat_first])
    .contains("Deducted: shelter $190.00 (flat), standard $110.00.\n")

  flat_last = program("Food", [tests_of([named_test("Net", "[1255]", [standard, flat])])])
  unknown = expense("Rosa", "shelter", "null")
  expect answer(retired_rosa("204", [unknown]), [flat_last])
    .contains("Deducted: standard $204.00, shelter $0.00 (flat).\n")
  expect answer(retired_rosa("204", [unknown, expense("Rosa", "shelter", "1")]), [flat_last])
    .contains("Deducted: standard $204.00, shelter $0.00.\n")
}

fn flat_medical_food() -> Text {
  flat_food().replace(`"above": 35`, `"above": 35, "flat": 150`)
}

const with_flat_shelter: [Str] = [
  "Food",
  "  Ana, Mia: may qualify",
  "    Net: Income is $2,500.00 a month, and $1,606.00 of it counts. The limit for 2 is $1,704.00.",
  "      Deducted: standard $204.00, care $0.00, medical $0.00, shelter $190.00 (flat).",
  "    Ana's wages of $2,500.00 a month could rise by $122.50 a month.",
  "    A new job for Mia could pay $122.50 a month.",
]

test "a family with no shelter expense deducts the flat amount" {
  report = answer(ana_and_mia("2500", []), [flat_food()])
  expect report.lines()[..6] == with_flat_shelter
  expect report.contains("$122.51 more a month ends Food.")
  expect answer(ana_and_mia("2622.51", []), [flat_food()])
    .contains("over the Net limit by $0.01 a month")
  expect answer(ana_and_mia("2500", []), [food([net()])])
    .contains("over the Net limit by $92.00 a month")
}

test "an expense of 0, or a lodger's, doesn't lose the flat amount" {
  expect answer(ana_and_mia("2500", [expense("Ana", "shelter", "0")]), [flat_food()]).lines()[..6]
    == with_flat_shelter

  people = [
    person("Ana", 38, [income("wages", "2500")]),
    person("Mia", 4),
    person("Sam", 30, [], [status("lodger")]),
  ]
  expect answer(home(people, [expense("Sam", "shelter", "600")]), [flat_food()]).lines()[..6]
    == with_flat_shelter
}

test "the flat amount isn't added to a deduction for real expenses" {
  report = answer(ana_and_mia("2500", [expense("Ana", "shelter", "2200")]), [flat_food()])
  expect_phrases(report, [
    "$1,084.00 of it counts",
    "shelter $712.00.",
    "could rise by $775.00 a month.",
  ])
  expect not report.contains("(flat)")
}

test "a flat amount takes only what's left" {
  expect_phrases(answer(retired_rosa("300"), [flat_food()]), [
    "$0.00 of it counts",
    "shelter $96.00 (flat).",
    "A new job for Rosa could pay $1,686.25 a month.",
  ])
  expect answer(retired_rosa("204"), [flat_food()]).contains("shelter $0.00 (flat).")
}

test "a flat amount needs a member who fits `only_for`" {
  expect_phrases(answer(retired_rosa("1700"), [flat_medical_food()]), [
    "$1,156.00 of it counts",
    "medical $150.00 (flat), shelter $190.00 (flat).",
    "A new job for Rosa could pay $123.75 a month.",
  ])
  expect answer(ana_and_mia("2500", []), [flat_medical_food()]).lines()[..6] == with_flat_shelter
}

test "a flat amount is for the program's period" {
  ana = home([person("Ana", 38, [income("wages", "400", "week")])], [])
  expect_phrases(answer(ana, [flat_food()]), [
    "$992.67 of it counts",
    "could rise by $75.67 a week.",
  ])
}

// Ana's shelter is only deducted above $898, so $1,088 of it would take just the flat amount.
test "a small expense doesn't leave a family worse off than none" {
  rent = expense("Ana", "shelter", each("0.01", "600", "898.01", "1087.99"))
  expect answer(ana_and_mia("2500", [rent]), [flat_food()]).lines()[..6] == with_flat_shelter
  expect answer(retired_rosa("1700", [expense("Rosa", "medical", "36")]), [flat_medical_food()])
    .contains("medical $150.00 (flat),")
}

test "real expenses that take as much as the flat amount aren't marked" {
  (typed_home, taken) = each(
    (ana_and_mia("2500", [expense("Ana", "shelter", "1088")]), "$190.00"),
    (ana_and_mia("2500", [expense("Ana", "shelter", "1088.01")]), "$190.01"),
    (retired_rosa("300", [expense("Rosa", "shelter", "144")]), "$96.00"),
    (retired_rosa("204", [expense("Rosa", "shelter", "1")]), "$0.00"),
  )

  expect answer(typed_home, [flat_food()]).contains("shelter {taken}.\n")
}

test "an unknown expense is sure of the flat amount, and may take more" {
  unknown: List<Text> = [expense("Ana", "shelter", "null")]
  expect_phrases(answer(ana_and_mia("2500", unknown), [flat_food()]), [
    "Ana, Mia: may qualify",
    "shelter $190.00 (flat).",
    "Still to find out: Ana's shelter expenses.",
    "could rise by at least $122.50 a month.",
  ])
  expect answer(ana_and_mia("2622.51", unknown), [flat_food()]).contains("Ana, Mia: can't tell yet")
  expect answer(ana_and_mia("3400", unknown), [flat_food("712")])
    .contains("over the Net limit by $100.00 a month")
}

test "a flat amount has to be above zero, and no more than the cap" {
  (flat, reason) = each(
    ("712.01", ": has a `flat` that's above its `cap`"),
    ("0", ".flat: has to be more than 0"),
    ("-1", ".flat: can't be negative"),
  )

  expect answer_alone([flat_food(flat)]) == "refused: line 1: [0].tests[0].deductions[3]{reason}"
  expect answer_alone([flat_food(each("0.01", "712"))]).starts_with("Food")
}

test "the largest flat amount takes the whole income, without overflow" {
  typed = food([net_deducting(`{"expense": "care", "flat": 92233720368547758.07}`)])
  expect answer(ana_and_mia("2500", []), [typed]).contains("Deducted: care $2,000.00 (flat).")
}
