// Types a home and its programs as a caseworker would, and reads the report or the refusal.
import ./typing { answer, home, income, person, plain_program, status }

fn mother_and_baby() -> List<Text> {
  [person("Ana", 38, [income("wages", "1200")]), person("Mia", 0, more: [`"parents": ["Ana"]`])]
}

test "a parent join that could join no parent and child is refused" {
  (household, entry) = each(
    (`"joins": [{"by": "parent", "except": {"from_age": 1}}]`, 1),
    (`"joins": [{"by": "food"}, {"by": "parent", "except": {"under_age": 130}}]`, 2),
    (`"joins": [{"by": "parent", "under_age": 18}], "leaves_out": [{"under_age": 18}]`, 1),
  )

  expect answer(home(mother_and_baby()), [plain_program(household)])
    == "refused: in Aid, entry {entry} of `joins` joins nobody, since `except` or `leaves_out`"
      + " always describes the parent or the child"
}

test "a join that could only apply to babies, or that skips a status, is accepted" {
  (join, line) = each(
    (`{"by": "parent", "under_age": 1}`, "Ana, Mia: may qualify"),
    (`{"by": "parent", "except": {"from_age": 1, "status": "lodger"}}`, "Ana, Mia: may qualify"),
    (`{"by": "sibling", "except": {"from_age": 1}}`, "Ana: over the limit by $200.00 a month"),
  )

  expect answer(home(mother_and_baby()), [plain_program(`"joins": [` + join + "]")]).contains(line)
}

test "someone who's left out takes their income with them" {
  ana = person("Ana", 38, [income("wages", "9000")], [status("not_applying")])
  typed = plain_program(`"joins": [{"by": "address"}], "leaves_out": [{"status": "not_applying"}]`)
  expect answer(home([ana, person("Mia", 4)]), [typed])
    .contains("Mia: may qualify\n    Income is $0.00 a month")
}

test "a disregard's `first` is for each person" {
  support: List<Text> = [income("child_support", "200")]
  typed = plain_program(more: [`"disregards": [{"kinds": ["child_support"], "first": 50}]`])
  expect answer(
    home([person("Ana", 38, [income("child_support", "400")]), person("Leo", 7), person("Mia", 4)]),
    [typed],
  ).contains("$350.00 of it counts")
  expect answer(home([person("Ana", 38), person("Leo", 7, support), person("Mia", 4, support)]), [
    typed,
  ]).contains("$300.00 of it counts")
}
