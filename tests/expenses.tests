// Whose group deducts an expense, and what a group is told while one is unknown.
import ./food_program { capped_food, food, net, under_both }
import ./typing {
  ana_and_mia, answer, expect_phrases, expense, home, income, person, status, working_rosa,
}

test "a medical bill is deducted if it's under a patient who fits `only_for`" {
  people = [
    person("Ana", 38, [income("wages", "3000")]),
    person("Mia", 4, [], [status("disabled")]),
  ]
  expect_phrases(answer(home(people, [expense("Mia", "medical", "500")]), [capped_food()]), [
    "Ana, Mia: may qualify",
    "medical $465.00",
  ])
  expect_phrases(answer(home(people, [expense("Ana", "medical", "500")]), [capped_food()]), [
    "over the Net limit by $302.00 a month",
    "medical $0.00",
  ])
}

test "a shared rent counts the same once or in shares, and twice if it's in full under each" {
  people = [person("Ana", 38, [income("wages", "3000")]), person("Ben", 40)]
  (anas, bens, taken) = each(("1400", "0", "302"), ("700", "700", "302"), ("900", "900", "702"))
  rents: List<Text> = [expense("Ana", "shelter", anas), expense("Ben", "shelter", bens)]
  expect answer(home(people, rents), [capped_food()]).contains("shelter ${taken}.00.")
}

test "an unknown expense leaves the answer open, unless its cap settles it" {
  expect_phrases(
    answer(ana_and_mia("3400", [expense("Ana", "shelter", "null")]), [food([net()])]),
    [
      "over the Net limit by at least $100.00 a month",
      "$2,516.00 of it counts",
      "shelter $0.00",
      "Still to find out: Ana's shelter expenses.",
    ],
  )

  rosa =
    working_rosa("1700", [expense("Rosa", "medical", "135"), expense("Rosa", "shelter", "null")])
  expect_phrases(under_both(rosa), [
    "Rosa: can't tell yet",
    "$1,742.67 of it counts",
    "Still to find out: Rosa's shelter expenses.",
    "Can't tell for Food.",
  ])
}

test "a headroom has \"at least\" just if unknown expenses could stretch it" {
  unasked = under_both(working_rosa("900", none))
  expect_phrases(unasked, ["Rosa: may qualify", "$61.26 more a week may end Food."])
  expect unasked.lines()[5..7] == [
    "    Still to find out: the home's expenses.",
    "    Rosa's wages of $100.00 a week could rise by at least $61.25 a week.",
  ]

  asked = under_both(working_rosa("900", []))
  expect not asked.contains("Still to find out")
  expect_phrases(asked, ["could rise by $61.25 a week.", "ends Food."])
  expect under_both(ana_and_mia("2000", none)).contains("could rise by $215.00 a month.")
}

test "the unknown expenses that are covered follow the incomes, as entered and without repeats" {
  unknown = [
    ("Mia", "care"),
    ("Ana", "medical"),
    ("Ana", "shelter"),
    ("Mia", "care"),
    ("Ana", "support"),
    ("Ana", "care"),
  ]
  expenses = unknown.map(((name, kind)) => expense(name, kind, "null"))
  expect under_both(ana_and_mia("null", expenses)).lines()[5..10] == [
    "    Still to find out: Ana's wages.",
    "    Still to find out: Mia's care expenses.",
    "    Still to find out: Ana's shelter expenses.",
    "    Still to find out: Ana's care expenses.",
    "",
  ]
}
