// An age is from 0 to 130, in a home and in a program's rules.
import ./typing { answer, home, is_refused, person, plain_program }

fn ana_and_ward(age: Int) -> List<Text> {
  [person("Ana", 38), person("Mia", age, more: [`"guardians": ["Ana"]`])]
}

test "a year of birth isn't taken for a person's age" {
  on_two_lines = home(ana_and_ward(each(2019, 131))).replace("}, ", "},\n")
  expect answer(on_two_lines, [plain_program()])
    == "refused: line 2: people[1].age: can't be above 130"
  expect answer(home(ana_and_ward(130)), [plain_program()]).contains("Ana, Mia: may qualify")
}

test "a year of birth isn't taken for an age in a rule" {
  people = ana_and_ward(130)
  expect answer(home(people), [plain_program(more: [`"serves": [{"from_age": 131}]`])])
    == "refused: line 1: [0].serves[0].from_age: can't be above 130"
  expect answer(home(people), [plain_program(`"joins": [{"by": "parent", "under_age": 2005}]`)])
    == "refused: line 1: [0].household.joins[0].under_age: can't be above 130"
  expect answer(home(people), [plain_program(more: [`"serves": [{"from_age": 130}]`])])
    .contains("Ana, Mia: within the limit, so Mia may qualify")
}

test "wherever an age can be typed, it's accepted just if it's from 0 to 130" (drawn: Int) {
  who = each(`{"from_age": AGE, "status": "lodger"}`, `{"under_age": AGE, "status": "lodger"}`)
  programs = [
    plain_program(`"joins": [{"by": "sibling", "under_age": AGE}]`),
    plain_program(`"joins": [{"by": "food", "except": ` + who + "}]"),
    plain_program(`"joins": [], "leaves_out": [` + who + "]"),
    plain_program(more: [`"serves": [` + who + "]"]),
    plain_program(more: [`"disregards": [{"percent": 5, "of": ` + who + "}]"]),
  ]

  for age in [drawn, -1, 0, 130, 131] {
    expect is_refused(home([person("Ana", age)]), [plain_program()]) == (age < 0 or age > 130)
    for typed in programs {
      least = if typed.contains("under_age") { 1 } else { 0 }  // Nobody is under 0.
      expect is_refused(home([person("Ana", 38)]), [typed.replace("AGE", "{age}")])
        == (age < least or age > 130)
    }
  }
}
