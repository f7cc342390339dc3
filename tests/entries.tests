// Types a home and its programs as a caseworker would, and reads the report or the refusal.
import ./typing { answer, answer_alone, home, income, is_refused, person, plain_program, status }

fn ana_and_ward(age: Int) -> List<Text> {
  [person("Ana", 38), person("Mia", age, more: [`"guardians": ["Ana"]`])]
}

test "a year of birth isn't taken for a person's age" {
  on_two_lines = home(ana_and_ward(each(2019, 131))).replace("}, ", "},\n")
  expect answer(on_two_lines, [plain_program()])
    == "refused: line 2: people[1].age: can't be above 130"
  expect answer(home(ana_and_ward(130)), [plain_program()]).contains("Ana, Mia: may qualify")
}

test "a year of birth isn't taken for an age in a rule" {
  people = ana_and_ward(130)
  expect answer(home(people), [plain_program(more: [`"serves": [{"from_age": 131}]`])])
    == "refused: line 1: [0].serves[0].from_age: can't be above 130"
  expect answer(home(people), [plain_program(`"joins": [{"by": "parent", "under_age": 2005}]`)])
    == "refused: line 1: [0].household.joins[0].under_age: can't be above 130"
  expect answer(home(people), [plain_program(more: [`"serves": [{"from_age": 130}]`])])
    .contains("Ana, Mia: within the limit, so Mia may qualify")
}

test "wherever an age can be typed, it's accepted just if it's from 0 to 130" (drawn: Int) {
  who = each(`{"from_age": AGE, "status": "lodger"}`, `{"under_age": AGE, "status": "lodger"}`)
  programs = [
    plain_program(`"joins": [{"by": "sibling", "under_age": AGE}]`),
    plain_program(`"joins": [{"by": "food", "except": ` + who + "}]"),
    plain_program(`"joins": [], "leaves_out": [` + who + "]"),
    plain_program(more: [`"serves": [` + who + "]"]),
    plain_program(more: [`"disregards": [{"percent": 5, "of": ` + who + "}]"]),
  ]

  for age in [drawn, -1, 0, 130, 131] {
    expect is_refused(home([person("Ana", age)]), [plain_program()]) == (age < 0 or age > 130)
    for typed in programs {
      least = if typed.contains("under_age") { 1 } else { 0 }  // Nobody is under 0.
      expect is_refused(home([person("Ana", 38)]), [typed.replace("AGE", "{age}")])
        == (age < least or age > 130)
    }
  }
}

test "names that have commas don't run together" {
  report = answer(
    home([person("Lee, Ana", 38, [income("wages", "1200")]), person("Kim, Lee", 40)]),
    [plain_program()],
  )
  expect report.contains("Lee, Ana; Kim, Lee: may qualify")
  expect report.contains("Lee, Ana's wages of $1,200.00 a month could rise by $300.00 a month.")
}

test "one name with a comma changes every list of people, except one that's joined by or" {
  lodgers = ["Roy, Jr.", "Sam"].map(name => person(name, 30, more: [status("lodger")]))
  report = answer(
    home(
      [person("Ana", 38, [income("wages", "1200")]), person("Leo", 17), person("Mia", 4)] + lodgers
    ),
    [
      plain_program(`"joins": [{"by": "address"}], "leaves_out": [{"status": "lodger"}]`, [
        `"serves": [{"under_age": 19}]`,
      ]),
    ],
  )

  expect report.contains("Ana; Leo; Mia: within the limit, so Leo; Mia may qualify")
  expect report.contains("A new job for Leo or Mia could pay $800.00 a month.")
  expect report.contains("Roy, Jr.; Sam: left out by the program's rules")
}

fn mother_and_baby() -> List<Text> {
  [person("Ana", 38, [income("wages", "1200")]), person("Mia", 0, more: [`"parents": ["Ana"]`])]
}

test "a parent join that could join no parent and child is refused" {
  (household, entry) = each(
    (`"joins": [{"by": "parent", "except": {"from_age": 1}}]`, 1),
    (`"joins": [{"by": "food"}, {"by": "parent", "except": {"under_age": 130}}]`, 2),
    (`"joins": [{"by": "parent", "under_age": 18}], "leaves_out": [{"under_age": 18}]`, 1),
  )

  expect answer(home(mother_and_baby()), [plain_program(household)])
    == "refused: in Aid, entry {entry} of `joins` joins nobody, since `except` or `leaves_out`"
      + " always describes the parent or the child"
}

test "a join that could only apply to babies, or that skips a status, is accepted" {
  (join, line) = each(
    (`{"by": "parent", "under_age": 1}`, "Ana, Mia: may qualify"),
    (`{"by": "parent", "except": {"from_age": 1, "status": "lodger"}}`, "Ana, Mia: may qualify"),
    (`{"by": "sibling", "except": {"from_age": 1}}`, "Ana: over the limit by $200.00 a month"),
  )

  expect answer(home(mother_and_baby()), [plain_program(`"joins": [` + join + "]")]).contains(line)
}

test "an invisible character doesn't make a second person" {
  name = each("Ana\u{200b}", "a\u{2060}na")
  expect answer(home([person("Ana", 38), person(name, 38)]), [plain_program()])
    == "refused: two people are named {name}"
  expect answer(home([person(name, 38), person("Ben", 40)]), [plain_program()])
    .contains("{name}, Ben: may qualify")
}

test "an invisible character doesn't make a second program" {
  expect answer_alone([plain_program(), plain_program().replace("Aid", `\ufeffAid`)])
    == "refused: two programs are named \u{feff}Aid"
}

fn expect_clash(one: Str, other: Str, is_clash: Bool) {
  for names in [[one, other], [other, one]] {
    expect is_refused(home(names.map(name => person(name, 38))), [plain_program()]) == is_clash
    expect is_refused(
      home([person("Ana", 38)]),
      names.map(name => plain_program().replace("Aid", name)),
    ) == is_clash
  }
}

// The marks also stand outside the spaces, and between a letter and its accent.
test "invisible characters neither hide a clash of names nor make one, wherever they stand" {
  mark = each("\u{200b}", "\u{200c}", "\u{200d}", "\u{2060}", "\u{feff}", "\u{feff}\u{200b}")
  letters = " JOSE\u{301} LI ".char_list().map(letter => "{letter}")
  expect_clash("Jos\u{e9} Li", letters.join(mark), true)
  for at in 0..=letters.size {
    pasted = letters[..at].join("") + mark + letters[at..].join("")
    expect_clash("Jos\u{e9} Li", pasted, true)
    expect_clash("Jose Li", pasted, false)
  }

  expect answer(home([person(mark, 38)]), [plain_program()])
    == "refused: line 1: people[0].name: can't be blank"
}

test "the characters next to the ignored ones still tell names apart" {
  mark = each("\u{200a}", "\u{200e}", "\u{205f}", "\u{2061}", "\u{fefe}", "\u{ff00}")
  expect_clash("Ana", "A{mark}na", false)
}

test "a soft hyphen or an inner no-break space tells names apart, and an outer one doesn't" {
  expect_clash("Ana Lee", each("Ana\u{ad} Lee", "Ana Lee\u{ad}", "Ana\u{a0}Lee", "Ana  Lee"), false)
  expect_clash("Ana Lee", each("\u{a0}Ana Lee", "Ana Lee\u{a0}"), true)
}

test "someone who's left out takes their income with them" {
  ana = person("Ana", 38, [income("wages", "9000")], [status("not_applying")])
  typed = plain_program(`"joins": [{"by": "address"}], "leaves_out": [{"status": "not_applying"}]`)
  expect answer(home([ana, person("Mia", 4)]), [typed])
    .contains("Mia: may qualify\n    Income is $0.00 a month")
}

test "a disregard's `first` is for each person" {
  support: List<Text> = [income("child_support", "200")]
  typed = plain_program(more: [`"disregards": [{"kinds": ["child_support"], "first": 50}]`])
  expect answer(
    home([person("Ana", 38, [income("child_support", "400")]), person("Leo", 7), person("Mia", 4)]),
    [typed],
  ).contains("$350.00 of it counts")
  expect answer(home([person("Ana", 38), person("Leo", 7, support), person("Mia", 4, support)]), [
    typed,
  ]).contains("$300.00 of it counts")
}
