// What standard deductions and expenses take off a group's income, and which ones are refused.
import ./typing {
  answer, expect_phrases, expense, home, income, named_test, person, program, tests_of,
}

fn ana_and_three_children(wages: Str) -> Text {
  children = ["Leo", "Mia", "Kim"].map(name => person(name, 9))
  home([person("Ana", 38, [income("wages", wages)])] + children, [expense("Ana", "care", "300")])
}

test "a large group gets the last standard amount, and a cap of 0 takes nothing" {
  rules = named_test("Net", `[1000, 1500], "each_extra_person": 400`, [
    `{"standard": [204, 217]}`,
    `{"expense": "care", "cap": 0}`,
  ])

  typed = program("Food", [tests_of([rules])])
  expect_phrases(answer(ana_and_three_children("2517"), [typed]), [
    "Ana, Leo, Mia, Kim: may qualify",
    "Deducted: standard $217.00, care $0.00.",
    "Ana's wages of $2,517.00 a month could rise by $0.00 a month",
  ])
  expect answer(ana_and_three_children("2517.01"), [typed])
    .contains("over the Net limit by $0.01 a month")
}
