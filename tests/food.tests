// Types a food program with a gross and a net test, and reads the report or the refusal.
import ./food_program { capped_food, food, gross, net, net_deducting, net_with, under_both }
import ./typing {
  ana_and_mia, answer, answer_alone, expect_phrases, expense, home, income, person, status,
  working_rosa,
}

test "a family has to pass both tests" {
  expenses: List<Text> = [
    expense("Ana", "care", "300"),
    expense("Ana", "shelter", "1200"),
    expense("Ana", "medical", "90"),
  ]
  expect under_both(ana_and_mia("2000", expenses)).lines()[..7] == [
    "Food",
    "  Ana, Mia: may qualify",
    "    Gross: Income is $2,000.00 a month, and $2,000.00 of it counts. The limit for 2 is $2,215.00.",
    "    Net: Income is $2,000.00 a month, and $444.00 of it counts. The limit for 2 is $1,704.00.",
    "      Deducted: standard $204.00, care $300.00, medical $0.00, shelter $652.00.",
    "    Ana's wages of $2,000.00 a month could rise by $215.00 a month.",
    "    A new job for Mia could pay $215.00 a month.",
  ]

  expect under_both(ana_and_mia("2215.01", expenses))
    .contains("Ana, Mia: over the Gross limit by $0.01 a month")
}

test "someone elderly skips the gross test, and has no cap" {
  report = under_both(working_rosa("1700", [
    expense("Rosa", "medical", "135"),
    expense("Rosa", "shelter", "1400"),
  ]))
  expect report.contains("$7.89 more a week ends Food.")
  expect report.lines()[..6] == [
    "Food",
    "  Rosa: may qualify",
    "    Gross: waived.",
    "    Net: Income is $2,133.34 a month, and $1,214.00 of it counts. The limit for 1 is $1,255.00.",
    "      Deducted: standard $204.00, care $0.00, medical $100.00, shelter $528.66.",
    "    Rosa's wages of $100.00 a week could rise by $7.88 a week.",
  ]
}

test "a cap can keep a family over, unless it's lifted" {
  rent: List<Text> = [expense("Ana", "shelter", "2200")]
  expect_phrases(answer(ana_and_mia("3400", rent), [food([net()])]), [
    "over the Net limit by $100.00 a month",
    "shelter $712.00",
  ])
  expect_phrases(answer(ana_and_mia("3400", rent, [status("disabled")]), [food([net()])]), [
    "may qualify",
    "$1,574.00 of it counts",
    "shelter $942.00",
    "could rise by $108.33 a month.",
  ])
}

test "an unknown expense leaves the answer open, unless its cap settles it" {
  expect_phrases(
    answer(ana_and_mia("3400", [expense("Ana", "shelter", "null")]), [food([net()])]),
    [
      "over the Net limit by at least $100.00 a month",
      "$2,516.00 of it counts",
      "shelter $0.00",
      "Still to find out: Ana's shelter expenses.",
    ],
  )

  rosa =
    working_rosa("1700", [expense("Rosa", "medical", "135"), expense("Rosa", "shelter", "null")])
  expect_phrases(under_both(rosa), [
    "Rosa: can't tell yet",
    "$1,742.67 of it counts",
    "Still to find out: Rosa's shelter expenses.",
    "Can't tell for Food.",
  ])
}

test "a headroom has \"at least\" just if unknown expenses could stretch it" {
  unasked = under_both(working_rosa("900", none))
  expect_phrases(unasked, ["Rosa: may qualify", "$61.26 more a week may end Food."])
  expect unasked.lines()[5..7] == [
    "    Still to find out: the home's expenses.",
    "    Rosa's wages of $100.00 a week could rise by at least $61.25 a week.",
  ]

  asked = under_both(working_rosa("900", []))
  expect not asked.contains("Still to find out")
  expect_phrases(asked, ["could rise by $61.25 a week.", "ends Food."])
  expect under_both(ana_and_mia("2000", none)).contains("could rise by $215.00 a month.")
}

test "deductions stop at zero, and a lodger's expenses aren't the group's" {
  people = [
    person("Rosa", 71, [income("pension", "150")]),
    person("Sam", 30, [], [status("lodger")]),
  ]
  expect_phrases(under_both(home(people, [expense("Sam", "shelter", "600")])), [
    "$0.00 of it counts",
    "Deducted: standard $150.00, care $0.00, medical $0.00, shelter $0.00.",
    "A new job for Rosa could pay $1,636.25 a month.",
  ])
}

test "the unknown expenses that are covered follow the incomes, as entered and without repeats" {
  unknown = [
    ("Mia", "care"),
    ("Ana", "medical"),
    ("Ana", "shelter"),
    ("Mia", "care"),
    ("Ana", "support"),
    ("Ana", "care"),
  ]
  expenses = unknown.map(((name, kind)) => expense(name, kind, "null"))
  expect under_both(ana_and_mia("null", expenses)).lines()[5..10] == [
    "    Still to find out: Ana's wages.",
    "    Still to find out: Mia's care expenses.",
    "    Still to find out: Ana's shelter expenses.",
    "    Still to find out: Ana's care expenses.",
    "",
  ]
}

test "a missing limit only matters in a test that isn't waived" {
  three = home([person("Ana", 38), person("Mia", 4), person("Rosa", 71)], none)
  expect under_both(three).lines()[1..3]
    == ["  Ana, Mia, Rosa: can't tell, since the program gives no limit for 3 people", ""]
  expect answer(three, [food([gross(), net().replace("1704", "1704, 2152")])])
    .contains("Ana, Mia, Rosa: may qualify")
}

test "unknown wages only matter to a test that isn't waived" {
  rosa = home([person("Rosa", 71, [income("wages", "null")])], [])
  expect answer(rosa, [food([gross()])]).starts_with(
    "Food\n  Rosa: may qualify\n    Gross: waived.\n    Rosa's wages could rise by any amount.\n\n"
  )

  expect_phrases(under_both(rosa), [
    "Rosa: can't tell yet",
    "Net: Known income is $0.00 a month",
    "Still to find out: Rosa's wages.",
  ])
}

test "a program has either tests or its own limits" {
  expect answer_alone([food([])]) == "refused: line 1: [0].tests: can't be empty"
  expect answer_alone([food([]).replace(`"tests": [], `, "")])
    == "refused: line 1: [0]: needs `limits` or `tests`"
  own = each(`"limits": {"by_size": [1]}`, `"disregards": [{"percent": 5}]`, `"disregards": []`)
  expect answer_alone([food([gross(), net()], [own])])
    == "refused: line 1: [0]: has `tests`, so it can't have its own `limits` or `disregards`"
}

test "null isn't taken for no disregards" {
  typed = food([]).replace(`"tests": []`, `"limits": {"by_size": [1]}, "disregards": null`)
  expect answer_alone([typed]).starts_with("refused: line 1: [0].disregards: ")
  expect answer_alone([typed.replace("null", `[{"percent": 5}]`)]).starts_with("Food")
  expect answer_alone([typed.replace("null", `[{"kinds": null, "percent": 5}]`)])
    == "refused: line 1: [0].disregards[0].kinds: is null"
}

test "two tests can't have names that clash" {
  expect answer_alone([food([net(), net().replace("Net", "net")])])
    == "refused: in Food, two tests are named net"
}

test "a slip in a test is refused, with its place" {
  (typed, start) = each(
    (net_with(`, "waived_for": [{}]`), "in Food, in the Net test, `waived_for` describes everyone"),
    (net().replace("1255", "1,255"), "in Food, in the Net test, 1,255 could be one limit or two"),
    (net().replace("1704", "170"), "line 1: [0].tests[1].limits.by_size: can't fall"),
    (net().replace("20}", "0}"), "line 1: [0].tests[1].disregards[0]: leaves nothing out"),
    (
      net_with(`, "disregards": [{"first": 5}, {"first": 9}]`),
      "in Food, in the Net test, disregard 1 hides disregard 2",
    ),
    (net().replace("Net", " "), "line 1: [0].tests[1].name: can't be blank"),
    (
      net_with(`, "per": "week"`),
      "line 1: [0].tests[1].per: the name at column 212 isn't allowed here",
    ),
  )

  expect answer_alone([food([gross(), typed])]).starts_with("refused: {start}")
}

test "a slip in a deduction is refused, with its place" {
  (fields, start) = each(
    (`"expense": "care", "above": 1, "above_percent": 1`, ": can't have both `above` and"),
    (`"expense": "care", "above": 0, "above_percent": 0`, ": can't have both `above` and"),
    (`"expense": "care", "no_cap_for": [{"from_age": 60}]`, ": has `no_cap_for`, but no `cap`"),
    (`"expense": "care", "above_percent": 101`, ".above_percent: must be 0 to 100"),
    (`"expense": "care", "only_for": []`, ".only_for: can't be empty"),
    (`"expense": "care", "standard": [1]`, ": needs `standard` or `expense`"),
    (`"cap": 1`, ": needs `standard` or `expense`"),
    (`"standard": [1], "cap": 1`, ": has `standard`, so it can't have any other field"),
    (`"standard": [204], "flat": 190`, ": has `standard`, so it can't have any other field"),
    (`"standard": []`, ".standard: can't be empty"),
    (`"standard": [204, 21]`, ".standard: can't fall as a group grows"),
  )

  expect answer_alone([food([net_deducting(`{"expense": "support"}, {` + fields + "}")])])
    .starts_with("refused: line 1: [0].tests[0].deductions[1]{start}")
}

test "two deductions of one kind are refused in one test, and not in two" {
  twice = each(`{"expense": "care"}`, `{"standard": [5]}`)
  expect answer_alone([food([net_deducting(twice + `, {"expense": "shelter"}, ` + twice)])])
    == "refused: in Food, in the Net test, deductions 1 and 3 are of the same kind"
  expect answer_alone([food([net_deducting(twice), net_deducting(twice).replace("Net", "Other")])])
    .starts_with("Food")
}

test "a standard deduction that's typed with a comma is refused" {
  expect answer_alone([food([net().replace("[204]", "[1,204]")])])
    .starts_with("refused: in Food, in the Net test, 1,204 could be one standard deduction or two")
  expect answer_alone([food([net().replace("[204]", "[204,217]")])]).starts_with("Food")
}

test "`waived_for` isn't refused for describing everyone who isn't left out" {
  typed = food([net_with(`, "waived_for": [{"from_age": 18}]`)])
  expect answer_alone([typed.replace(`{"status": "lodger"}`, `{"under_age": 18}`)])
    .contains("Net: waived.")
}

test "a null cap is refused, and one that's left out is no cap" {
  family = ana_and_mia("3400", [expense("Ana", "shelter", "3000")])
  expect answer(family, [capped_food()]).contains("over the Net limit by $100.00 a month")
  expect answer(family, [capped_food().replace("712", "null")])
    == "refused: line 1: [0].tests[0].deductions[3].cap: is null"
  expect_phrases(answer(family, [capped_food().replace(`"cap": 712, `, "")]), [
    "Ana, Mia: may qualify",
    "shelter $1,742.00.",
  ])
}

test "a null isn't taken for an option that's left out" {
  (beside, field, place) = each(
    (`"by_size": [1255, 1704]`, "each_extra_person", "tests[0].limits"),
    (`"by": "address"`, "under_age", "household.joins[0]"),
    (`"by": "address"`, "except", "household.joins[0]"),
    (`"status": "lodger"`, "under_age", "household.leaves_out[0]"),
    (`"from_age": 60`, "status", "tests[0].deductions[2].only_for[0]"),
    (`"expense": "care"`, "above", "tests[0].deductions[1]"),
    (`"expense": "care"`, "above_percent", "tests[0].deductions[1]"),
    (`"expense": "care"`, "only_for", "tests[0].deductions[1]"),
    (`"expense": "care"`, "flat", "tests[0].deductions[1]"),
    (`"cap": 712`, "no_cap_for", "tests[0].deductions[3]"),
  )

  expect answer_alone([capped_food().replace(beside, "{beside}, \"{field}\": null")])
    == "refused: line 1: [0].{place}.{field}: is null"
}

test "a null in a home is still an unknown" {
  expect answer(ana_and_mia("null", []), [capped_food()]).contains("Ana, Mia: can't tell yet")

  unasked = ana_and_mia("2500", [])
    .replace(`"expenses": []`, `"expenses": null`)
    .replace(`"age": 38`, `"age": 38, "spouse": null`)
  expect_phrases(answer(unasked, [capped_food()]), [
    "Ana, Mia: may qualify",
    "Still to find out: the home's expenses.",
  ])
}

const too_many_digits = "must have at most 2 digits after the point"

test "a point between thousands isn't read as cents in wages" {
  wages = each("4.500", `"4.500"`, "4500.000", "1.255", "4.500e3", `"4\u002e50\u0030"`)
  expect answer(ana_and_mia(wages, []), [capped_food()])
    == "refused: line 1: people[0].incomes[0].amount: {too_many_digits}"
}

test "wages can have up to two digits after the point" {
  expect answer(ana_and_mia(each("4500", "4500.00", `"4500.00"`, "4.50e3"), []), [capped_food()])
    .contains("over the Net limit by $1,502.00 a month")
  expect answer(ana_and_mia(each("4.5", "4.50"), []), [capped_food()])
    .contains("Income is $4.50 a month")
}

test "a name isn't taken for an amount" {
  name = each("Ana 4.500", "4.500")
  family = ana_and_mia("3000", [expense("Ana", "shelter", "1800")]).replace("Ana", name)
  expect answer(family, [capped_food().replace("Food", name)])
    .starts_with("{name}\n  {name}, Mia: may qualify")
}

test "a point between thousands isn't read as cents in an expense" {
  expect answer(ana_and_mia("3000", [expense("Ana", "shelter", "1.800")]), [capped_food()])
    == "refused: line 1: expenses[0].amount: {too_many_digits}"
  expect_phrases(
    answer(ana_and_mia("3000", [expense("Ana", "shelter", "1800")]), [capped_food()]),
    ["Ana, Mia: may qualify", "shelter $702.00."],
  )
}

test "a point between thousands isn't read as cents in a program" {
  (rule, slip, place) = each(
    ("[1255, 1704]", "[1.000, 1.500]", "limits.by_size[0]"),
    ("1704]", `1704], "each_extra_person": 204.000`, "limits.each_extra_person"),
    (`"percent": 20`, `"first": 204.000`, "disregards[0].first"),
    ("[204]", "[204.000]", "deductions[0].standard[0]"),
    ("35", "204.000", "deductions[2].above"),
    ("712", "204.000", "deductions[3].cap"),
    ("190", "204.000", "deductions[3].flat"),
  )

  expect answer_alone([capped_food().replace(rule, slip)])
    == "refused: line 1: [0].tests[0].{place}: {too_many_digits}"
}

test "a medical bill is deducted if it's under a patient who fits `only_for`" {
  people = [
    person("Ana", 38, [income("wages", "3000")]),
    person("Mia", 4, [], [status("disabled")]),
  ]
  expect_phrases(answer(home(people, [expense("Mia", "medical", "500")]), [capped_food()]), [
    "Ana, Mia: may qualify",
    "medical $465.00",
  ])
  expect_phrases(answer(home(people, [expense("Ana", "medical", "500")]), [capped_food()]), [
    "over the Net limit by $302.00 a month",
    "medical $0.00",
  ])
}

test "a shared rent counts the same once or in shares, and twice if it's in full under each" {
  people = [person("Ana", 38, [income("wages", "3000")]), person("Ben", 40)]
  (anas, bens, taken) = each(("1400", "0", "302"), ("700", "700", "302"), ("900", "900", "702"))
  rents: List<Text> = [expense("Ana", "shelter", anas), expense("Ben", "shelter", bens)]
  expect answer(home(people, rents), [capped_food()]).contains("shelter ${taken}.00.")
}
