import ./people { Age }

fn adult(name: Name) -> Person { Person { name, age: 40 } }

test "people buy food together only if one list has both" {
  home = Home(
    [adult("Ana"), adult("Ben"), adult("Cy"), adult("Di"), adult("Ed")],
    [["Ana", "Cy"], ["Ben"]],
  )

  expect home.buy_food_together(0, 2) and home.buy_food_together(2, 0)
  expect not home.buy_food_together(0, 1)
  expect not home.buy_food_together(3, 4)
}

test "an empty home is refused" { expect Home([], []) fails :nobody }

test "two people can't have the same name, however it's typed" {
  name: Name = each("Ana", "ANA", "Ana ")
  expect Home([adult("Ana"), adult(name)], []) fails :same_name(name)
}

fn ana_related_to(name: Name) -> List<Person> {
  ana = Person { name: "Ana", age: 20 }
  [
    Person { ..ana, spouse: name },
    Person { ..ana, partner: name },
    Person { ..ana, parents: [name] },
    Person { ..ana, guardians: [name] },
    Person { ..ana, siblings: [name] },
  ]
}

test "a relative has to be someone else in the home" {
  for ana in ana_related_to("Ben") { expect Home([ana, adult("Ben")], []).people.size == 2 }
  for ana in ana_related_to("Bne") {
    expect Home([ana, adult("Ben")], []) fails :no_such_person("Bne")
  }

  for ana in ana_related_to("Ana") { expect Home([ana], []) fails :related_to_self("Ana") }
}

test "a marriage may be entered twice, but nobody has two" {
  ana = Person { ..adult("Ana"), spouse: "Ben" }
  cy = Person { ..adult("Cy"), spouse: "Ben" }
  expect Home([ana, Person { ..adult("Ben"), spouse: "Ana" }], []).people.size == 2
  expect Home([ana, adult("Ben"), cy], []) fails :two_spouses("Ben")
  expect Home([ana, Person { ..adult("Ben"), spouse: "Cy" }, adult("Cy")], []) fails :two_spouses(
    "Ben"
  )
}

test "parents can't go in a circle" {
  ana = Person { ..adult("Ana"), parents: ["Ben"] }
  ben = Person { ..adult("Ben"), parents: ["Ana"] }
  expect Home([ana, ben], []) fails :own_ancestor(_)
}

test "a parent who's entered the wrong way round is refused" {
  ana = Person { name: "Ana", age: 30, parents: ["Mia"] }
  mia = Person { name: "Mia", age: 4 }
  expect Home([ana, mia], []) fails :parent_too_young("Mia", "Ana")
  expect Home([mia, ana], []) fails :parent_too_young("Mia", "Ana")
}

test "each parent has to be older than their child" {
  ana = Person { name: "Ana", age: 30, parents: each(["Ben", "Cy"], ["Cy", "Ben"]) }
  expect Home([ana, adult("Ben"), Person { name: "Cy", age: 31 }], []) succeeds
  cy = Person { name: "Cy", age: each(29, 30) }
  expect Home([ana, adult("Ben"), cy], []) fails :parent_too_young("Cy", "Ana")
}

test "a couple can't be a parent and their child, but one can be the other's guardian" {
  ana = Person { name: "Ana", age: 20 }
  ben = adult("Ben")
  (younger, older) = each(
    (Person { ..ana, spouse: "Ben" }, ben),
    (Person { ..ana, partner: "Ben" }, ben),
    (ana, Person { ..ben, spouse: "Ana" }),
    (ana, Person { ..ben, partner: "Ana" }),
  )

  expect Home([Person { ..younger, parents: ["Ben"] }, older], []) fails :parent_is_partner(
    "Ben",
    "Ana",
  )
  expect Home([Person { ..younger, guardians: ["Ben"] }, older], []) succeeds
}

fn ward_and_guardian(ward: Age, guardian: Age) -> List<Person> {
  [Person { name: "Kim", age: ward, guardians: ["Lu"] }, Person { name: "Lu", age: guardian }]
}

test "a guardian has to be an adult, or older than their ward" {
  for (ward, guardian) in [(80, 50), (30, 18), (16, 17)] {
    expect Home(ward_and_guardian(ward, guardian), []) succeeds
  }

  for (ward, guardian) in [(30, 4), (30, 17), (17, 17)] {
    expect Home(ward_and_guardian(ward, guardian), []) fails :guardian_too_young("Lu", "Kim")
  }
}

test "each person who buys food lives here, and is in one list" {
  people = [adult("Ana"), adult("Ben")]
  expect Home(people, [["Ana", "Cy"]]) fails :no_such_person("Cy")
  expect Home(people, [["Ana", "Ben"], ["Ben"]]) fails :buys_food_twice("Ben")
}

test "a group's budget has just its own members' expenses, as they were entered" {
  people = ["Ana", "Ben", "Sam"].map(name => Person { name, age: 40 })
  expenses = ["Ben", "Sam", "Ana"].map(person => Expense { person, kind: :care })
  expect Home(people, [], expenses).budget_of([0, 1]).expenses is some(own)
    and own == [expenses[0], expenses[2]]
  expect Home(people, []).budget_of([0, 1]).expenses is none
}
