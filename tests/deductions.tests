// What standard deductions and expenses take off a group's income, and which ones are refused.
import ./food_program { food, net, net_deducting, under_both }
import ./typing {
  ana_and_mia, answer, answer_alone, expect_phrases, expense, home, income, named_test, person,
  program, status, tests_of,
}

fn ana_and_three_children(wages: Str) -> Text {
  children = ["Leo", "Mia", "Kim"].map(name => person(name, 9))
  home([person("Ana", 38, [income("wages", wages)])] + children, [expense("Ana", "care", "300")])
}

test "a large group gets the last standard amount, and a cap of 0 takes nothing" {
  rules = named_test("Net", `[1000, 1500], "each_extra_person": 400`, [
    `{"standard": [204, 217]}`,
    `{"expense": "care", "cap": 0}`,
  ])

  typed = program("Food", [tests_of([rules])])
  expect_phrases(answer(ana_and_three_children("2517"), [typed]), [
    "Ana, Leo, Mia, Kim: may qualify",
    "Deducted: standard $217.00, care $0.00.",
    "Ana's wages of $2,517.00 a month could rise by $0.00 a month",
  ])
  expect answer(ana_and_three_children("2517.01"), [typed])
    .contains("over the Net limit by $0.01 a month")
}

test "a cap can keep a family over, unless it's lifted" {
  rent: List<Text> = [expense("Ana", "shelter", "2200")]
  expect_phrases(answer(ana_and_mia("3400", rent), [food([net()])]), [
    "over the Net limit by $100.00 a month",
    "shelter $712.00",
  ])
  expect_phrases(answer(ana_and_mia("3400", rent, [status("disabled")]), [food([net()])]), [
    "may qualify",
    "$1,574.00 of it counts",
    "shelter $942.00",
    "could rise by $108.33 a month.",
  ])
}

test "deductions stop at zero, and a lodger's expenses aren't the group's" {
  people = [
    person("Rosa", 71, [income("pension", "150")]),
    person("Sam", 30, [], [status("lodger")]),
  ]
  expect_phrases(under_both(home(people, [expense("Sam", "shelter", "600")])), [
    "$0.00 of it counts",
    "Deducted: standard $150.00, care $0.00, medical $0.00, shelter $0.00.",
    "A new job for Rosa could pay $1,636.25 a month.",
  ])
}

test "a slip in a deduction is refused, with its place" {
  (fields, start) = each(
    (`"expense": "care", "above": 1, "above_percent": 1`, ": can't have both `above` and"),
    (`"expense": "care", "above": 0, "above_percent": 0`, ": can't have both `above` and"),
    (`"expense": "care", "no_cap_for": [{"from_age": 60}]`, ": has `no_cap_for`, but no `cap`"),
    (`"expense": "care", "above_percent": 101`, ".above_percent: must be 0 to 100"),
    (`"expense": "care", "only_for": []`, ".only_for: can't be empty"),
    (`"expense": "care", "standard": [1]`, ": needs `standard` or `expense`"),
    (`"cap": 1`, ": needs `standard` or `expense`"),
    (`"standard": [1], "cap": 1`, ": has `standard`, so it can't have any other field"),
    (`"standard": [204], "flat": 190`, ": has `standard`, so it can't have any other field"),
    (`"standard": []`, ".standard: can't be empty"),
    (`"standard": [204, 21]`, ".standard: can't fall as a group grows"),
  )

  expect answer_alone([food([net_deducting(`{"expense": "support"}, {` + fields + "}")])])
    .starts_with("refused: line 1: [0].tests[0].deductions[1]{start}")
}

test "two deductions of one kind are refused in one test, and not in two" {
  twice = each(`{"expense": "care"}`, `{"standard": [5]}`)
  expect answer_alone([food([net_deducting(twice + `, {"expense": "shelter"}, ` + twice)])])
    == "refused: in Food, in the Net test, deductions 1 and 3 are of the same kind"
  expect answer_alone([food([net_deducting(twice), net_deducting(twice).replace("Net", "Other")])])
    .starts_with("Food")
}
