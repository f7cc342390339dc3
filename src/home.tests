fn adult(name: Name) -> Person { Person { name, age: 40 } }

test "people buy food together only if one list has both" {
  home = Home(
    [adult("Ana"), adult("Ben"), adult("Cy"), adult("Di"), adult("Ed")],
    [["Ana", "Cy"], ["Ben"]],
  )

  expect home.buy_food_together(0, 2) and home.buy_food_together(2, 0)
  expect not home.buy_food_together(0, 1)
  expect not home.buy_food_together(3, 4)
}

test "an empty home is refused" { expect Home([], []) fails :nobody }

test "two people can't have the same name, however it's typed" {
  name: Name = each("Ana", "ANA", "Ana ")
  expect Home([adult("Ana"), adult(name)], []) fails :same_name(name)
}

fn ana_related_to(name: Name) -> List<Person> {
  ana = adult("Ana")
  [
    Person { ..ana, spouse: name },
    Person { ..ana, partner: name },
    Person { ..ana, parents: [name] },
    Person { ..ana, guardians: [name] },
    Person { ..ana, siblings: [name] },
  ]
}

test "a relative has to be someone else in the home" {
  for ana in ana_related_to("Ben") { expect Home([ana, adult("Ben")], []).people.size == 2 }
  for ana in ana_related_to("Bne") {
    expect Home([ana, adult("Ben")], []) fails :no_such_person("Bne")
  }

  for ana in ana_related_to("Ana") { expect Home([ana], []) fails :related_to_self("Ana") }
}

test "a marriage may be entered twice, but nobody has two" {
  ana = Person { ..adult("Ana"), spouse: "Ben" }
  cy = Person { ..adult("Cy"), spouse: "Ben" }
  expect Home([ana, Person { ..adult("Ben"), spouse: "Ana" }], []).people.size == 2
  expect Home([ana, adult("Ben"), cy], []) fails :two_spouses("Ben")
  expect Home([ana, Person { ..adult("Ben"), spouse: "Cy" }, adult("Cy")], []) fails :two_spouses(
    "Ben"
  )
}

test "parents can't go in a circle" {
  ana = Person { ..adult("Ana"), parents: ["Ben"] }
  ben = Person { ..adult("Ben"), parents: ["Ana"] }
  expect Home([ana, ben], []) fails :own_ancestor(_)
}

test "each person who buys food lives here, and is in one list" {
  people = [adult("Ana"), adult("Ben")]
  expect Home(people, [["Ana", "Cy"]]) fails :no_such_person("Cy")
  expect Home(people, [["Ana", "Ben"], ["Ben"]]) fails :buys_food_twice("Ben")
}
