// What becomes of someone whom a program leaves out, and when that leaves it nobody to serve.
import random
import ./typed_rules { if_accepted, random_whos, typed_list }
import ./typing { answer, home, income, list, person, plain_program, programs_problem, status }

test "someone who's left out takes their income with them" {
  ana = person("Ana", 38, [income("wages", "9000")], [status("not_applying")])
  typed = plain_program(`"joins": [{"by": "address"}], "leaves_out": [{"status": "not_applying"}]`)
  expect answer(home([ana, person("Mia", 4)]), [typed])
    .contains("Mia: may qualify\n    Income is $0.00 a month")
}

test "a program that leaves out everyone whom it serves is refused" {
  unsaid = List<Text>()
  served: List<Text> = [`"serves": [{"status": "pregnant"}, {"under_age": 19}]`]
  (leaves_out, serves, whom) = each(
    (`{}`, unsaid, "everyone"),
    (`{"under_age": 60}, {"from_age": 18}`, unsaid, "everyone"),
    (`{"under_age": 19}`, served, "everyone in entry 2 of `serves`"),
  )

  household = `"joins": [], "leaves_out": [` + leaves_out + "]"
  expect programs_problem(list([plain_program(household, serves)]))
    == "in Aid, `leaves_out` describes {whom}"
}

test "a program is accepted just when each kind of person it serves could be assessed" (seed: u64) {
  var rng = random.new(seed)
  for count in 0..5 {
    leaves_out = random_whos(edit rng, count)
    serves = random_whos(edit rng, 1 + count % 2)
    household = `"joins": [], "leaves_out": ` + typed_list(leaves_out)
    expect (if_accepted(household, [`"serves": ` + typed_list(serves)]) is not none) == serves.all(
      who => who.people.any(person => not leaves_out.any(out => out.people.has(person)))
    )
  }
}
