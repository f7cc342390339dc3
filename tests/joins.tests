// A join is refused just when it could never put two people in one group.
import screener { Home, Person, Tie }
import ./typed_rules {
  TypedWho, ages, everyone, if_accepted, optional, typed_list, typed_whos, whos_among,
}
import ./typing { answer, home, income, list, person, plain_program, programs_problem }

test "a join that could never apply is refused" {
  (join, problem) = each(
    (`"under_age": 0`, "joins nobody, since no one is under 0"),
    (`"except": {}`, "joins nobody, since `except` describes everyone whom it's for"),
    (
      `"under_age": 18, "except": {"under_age": 19}`,
      "joins nobody, since `except` describes everyone whom it's for",
    ),
  )

  expect programs_problem(list([plain_program(`"joins": [{"by": "parent", ` + join + "}]")]))
    == "line 1: [0].household.joins[0]: {problem}"
}

fn mother_and_baby() -> List<Text> {
  [person("Ana", 38, [income("wages", "1200")]), person("Mia", 0, more: [`"parents": ["Ana"]`])]
}

test "a parent join that could join no parent and child is refused" {
  (household, entry) = each(
    (`"joins": [{"by": "parent", "except": {"from_age": 1}}]`, 1),
    (`"joins": [{"by": "food"}, {"by": "parent", "except": {"under_age": 130}}]`, 2),
    (`"joins": [{"by": "parent", "under_age": 18}], "leaves_out": [{"under_age": 18}]`, 1),
  )

  expect answer(home(mother_and_baby()), [plain_program(household)])
    == "refused: in Aid, entry {entry} of `joins` joins nobody, since `except` or `leaves_out`"
      + " always describes the parent or the child"
}

test "a join that could only apply to babies, or that skips a status, is accepted" {
  (join, line) = each(
    (`{"by": "parent", "under_age": 1}`, "Ana, Mia: may qualify"),
    (`{"by": "parent", "except": {"from_age": 1, "status": "lodger"}}`, "Ana, Mia: may qualify"),
    (`{"by": "sibling", "except": {"from_age": 1}}`, "Ana: over the limit by $200.00 a month"),
  )

  expect answer(home(mother_and_baby()), [plain_program(`"joins": [` + join + "]")]).contains(line)
}

// Ana lives with Ben, who's just like her but a year older, and is related as the rule asks.
fn related(by: Tie, take ana: Person) -> Home {
  ben = Person { name: "Ben", age: ana.age + 1, statuses: ana.statuses }
  match by {
    :spouse => ana.spouse = "Ben"
    :partner => ana.partner = "Ben"
    :parent => ana.parents = ["Ben"]
    :guardian => ana.guardians = ["Ben"]
    :sibling => ana.siblings = ["Ben"]
    :food | :address => {}
  }

  Home([ana, ben], [["Ana", "Ben"]])
}

test "a join is accepted just when it could put two people in one group" {
  by = each(Tie.all)
  for end in [1000] + if by.has_child { ages } else { [] } {
    for except in typed_whos() + [TypedWho { text: "", people: [] }] {
      join = `{"by": "`
        + by.name
        + `"`
        + optional("except", except.text)
        + if end == 1000 { "}" } else { `, "under_age": ` + "{end}}" }
      accepted = if_accepted(`"joins": [` + join + "]")
      if everyone().first_where(person => person.age < end and not except.people.has(person))
          is some(person) {
        expect accepted is some(aid) and aid.screen(related(by, person)).groups.size == 1
      } else {
        expect accepted is none
      }
    }
  }
}

// Each is a parent of everyone who's younger, so the home has every pair that could be accepted.
fn generations(named: [Int]) -> List<Person> {
  var people = List<Person>()
  for age in reverse named {
    parents = people.map(person => person.name)
    people.push(Person { name: "Age {age}", age, parents })
    people.push(Person { name: "Student {age}", age, parents, statuses: [:student] })
  }

  people
}

test "a parent join is accepted just when it could join a parent and their child" {
  home = Home(generations([0, 1, 2, 128, 129, 130]), [])
  whos = whos_among(home.people, [0, 1, 2, 129, 130])
  end = each(1, 2, 129, 130, 1000)
  except = whos.get(each(0..=whos.size)) else TypedWho { text: "", people: [] }
  under_age = if end == 1000 { "" } else { "{end}" }
  joins =
    `[{"by": "parent"` + optional("except", except.text) + optional("under_age", under_age) + "}]"
  for at in 0..=whos.size {
    leaves_out = whos[at..].first_items(1)  // The last of these is empty.
    rest = home.people.filter(person => {
      not except.people.has(person) and not leaves_out.any(out => out.people.has(person))
    })

    accepted = if_accepted(`"joins": ` + joins + `, "leaves_out": ` + typed_list(leaves_out))
    if rest.any(child => child.age < end and rest.any(other => child.parents.has(other.name))) {
      expect accepted is some(aid) and aid.screen(home).groups.any(group => group.members.size > 1)
    } else {
      expect accepted is none
    }
  }
}
