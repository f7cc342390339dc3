import ./people { Name }

fn three_generations() -> Home {
  Home(
    [
      Person { name: "Rosa", age: 71 },
      Person { name: "Ana", age: 38, spouse: "Ben", parents: ["Rosa"] },
      Person { name: "Ben", age: 40 },
      Person { name: "Leo", age: 17, parents: ["Ana", "Ben"] },
      Person { name: "Mia", age: 4, parents: ["Ana", "Ben"] },
      Person { name: "Sam", age: 29, statuses: [:lodger] },
    ],
    [["Rosa", "Ana"]],
  )
}

// Writes the groups as in "Ana Ben | Sam".
fn grouped(home: Home, joins: List<Join>, leaves_out: List<Who> = []) -> Text {
  groups = Definition { joins, leaves_out }.form_groups(home)
  groups.map(group => group.map(id => home.people[id].name).join(" ")).join(" | ")
}

test "one home has different households under different definitions" {
  home = three_generations()
  family: List<Join> = [Join { by: :spouse }, Join { by: :parent, under_age: 19 }]
  expect grouped(home, []) == "Rosa | Ana | Ben | Leo | Mia | Sam"
  expect grouped(home, family) == "Rosa | Ana Ben Leo Mia | Sam"
  expect grouped(home, family + [Join { by: :food }]) == "Rosa Ana Ben Leo Mia | Sam"
  expect grouped(home, [Join { by: :address }]) == "Rosa Ana Ben Leo Mia Sam"
}

test "a child of exactly the age limit is on their own" {
  home = three_generations()
  expect grouped(home, [Join { by: :parent, under_age: 17 }]) == "Rosa | Ana Ben Mia | Leo | Sam"
  expect grouped(home, [Join { by: :parent, under_age: 18 }]) == "Rosa | Ana Ben Leo Mia | Sam"
  expect grouped(home, [Join { by: :parent }]) == "Rosa Ana Ben Leo Mia | Sam"
}

test "an exception to one rule leaves a lodger to be assessed alone, and leaving out doesn't" {
  home = three_generations()
  lodgers = Who { status: :lodger }
  expect grouped(home, [Join { by: :address, except: lodgers }]) == "Rosa Ana Ben Leo Mia | Sam"
  expect grouped(home, [Join { by: :address }], [lodgers]) == "Rosa Ana Ben Leo Mia"
}

test "someone who's left out doesn't link their relatives" {
  adults = Who { from_age: 18, under_age: 65 }
  expect grouped(three_generations(), [Join { by: :parent }], [adults]) == "Rosa | Leo | Mia"
}

test "children of one parent are siblings, and both have to be young enough" {
  home = three_generations()
  expect grouped(home, [Join { by: :sibling, under_age: 18 }]) == "Rosa | Ana | Ben | Leo Mia | Sam"
  expect not grouped(home, [Join { by: :sibling, under_age: 17 }]).contains("Leo Mia")
}

test "a young mother's two families become one group" {
  home = Home(
    [
      Person { name: "Baby", age: 0, parents: ["Joy"] },
      Person { name: "Gran", age: 45 },
      Person { name: "Joy", age: 17, parents: ["Gran"] },
    ],
    [],
  )

  expect grouped(home, [Join { by: :parent, under_age: 18 }]) == "Baby Gran Joy"
}

test "each relationship joins only under its own rule, whoever comes first" {
  ben = Person { name: "Ben", age: 30 }
  ana = Person { name: "Ana", age: 20 }
  cases: List<(Tie, Person)> = [
    (:spouse, Person { ..ana, spouse: "Ben" }),
    (:partner, Person { ..ana, partner: "Ben" }),
    (:parent, Person { ..ana, parents: ["Ben"] }),
    (:guardian, Person { ..ana, guardians: ["Ben"] }),
    (:sibling, Person { ..ana, siblings: ["Ben"] }),
  ]

  by = each(Tie.all)
  for (tie, related) in cases {
    count = if by == tie or by == :address { 1 } else { 2 }
    for home in [Home([related, ben], []), Home([ben, related], [])] {
      expect Definition { joins: [Join { by }] }.form_groups(home).size == count
    }
  }
}

test "a guardian's rule goes by the ward's age" {
  home =
    Home([Person { name: "Kim", age: 18, guardians: ["Lu"] }, Person { name: "Lu", age: 50 }], [])
  expect grouped(home, [Join { by: :guardian, under_age: 19 }]) == "Kim Lu"
  expect grouped(home, [Join { by: :guardian, under_age: 18 }]) == "Kim | Lu"
}
