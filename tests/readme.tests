// Uses the library as another program would, so it only sees what screener.stet makes public.
import screener {
  Cliff, Counting, Definition, Disregard, Home, Income, IncomeTest, Join, Limits, Person, Program,
}

// This is the example in README.md.
test "Ana could earn $77.88 more a week" {
  wages = Income { kind: :wages, amount: 420, per: :week }
  ana = Person { name: "Ana", age: 38, incomes: [wages] }
  mia = Person { name: "Mia", age: 4, parents: ["Ana"], incomes: [] }
  home = Home([ana, mia], buy_food_together: [["Ana", "Mia"]])
  program = Program(
    "Food assistance",
    Definition { joins: [Join { by: :food }] },
    IncomeTest {
      counting: Counting { per: :month, disregards: [Disregard { kinds: [:wages], percent: 20 }] },
      limits: Limits { by_size: [1300, 1726] },
    },
  )

  group = program.screen(home).groups[0]
  expect group.verdict is :within(_, headrooms) and headrooms[0].room == :up_to(7788)  // In cents.
  expect screener.outlook([program.screen(home)], 0, ana.jobs()[0]).cliffs
    == [Cliff { program: 0, raise: 7789 }]
}
