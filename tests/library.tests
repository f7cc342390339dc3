// Uses the library as another program would, so it only sees what screener.stet makes public.
import screener {
  Cap, Cliff, Counting, Definition, Disregard, Expense, ExpenseRule, Home, Income, IncomeTest, Join,
  Limits, Person, Program,
}
import ./typing { expense }

test "Ana could earn $77.88 more a week" {
  wages = Income { kind: :wages, amount: 420, per: :week }
  ana = Person { name: "Ana", age: 38, incomes: [wages] }
  mia = Person { name: "Mia", age: 4, parents: ["Ana"], incomes: [] }
  home = Home([ana, mia], buy_food_together: [["Ana", "Mia"]])
  program = Program(
    "Food assistance",
    Definition { joins: [Join { by: :food }] },
    IncomeTest {
      counting: Counting { per: :month, disregards: [Disregard { kinds: [:wages], percent: 20 }] },
      limits: Limits { by_size: [1300, 1726] },
    },
  )

  group = program.screen(home).groups[0]
  expect group.verdict is :within(_, headrooms) and headrooms[0].room == :up_to(7788)  // In cents.
  expect screener.outlook([program.screen(home)], 0, ana.jobs()[0]).cliffs
    == [Cliff { program: 0, raise: 7789 }]
}

test "a program can be built with several tests" {
  ana = Person {
    name: "Ana",
    age: 38,
    incomes: [Income { kind: :wages, amount: 1604, per: :month }],
  }

  rent = Expense { person: "Ana", kind: :shelter, amount: 1200, per: :month }
  home = Home([ana], buy_food_together: [], expenses: [rent])
  counting = Counting { per: :month, disregards: [] }
  shelter = ExpenseRule { kind: :shelter, above: :percent(50), cap: Cap { amount: 712 } }
  program = Program.with_tests("Food", Definition { joins: [] }, [
    IncomeTest { name: "Gross", counting, limits: Limits { by_size: [1632] } },
    IncomeTest {
      name: "Net",
      counting,
      limits: Limits { by_size: [1255] },
      deductions: [:standard([204]), :expense(shelter)],
    },
  ])

  expect program.screen(home).groups[0].verdict is :within(found, _)
    and found.totals[1].deducted == [20_400, 50_000]
}

test "a deduction can be built with a flat amount" {
  ana = Person {
    name: "Ana",
    age: 38,
    incomes: [Income { kind: :wages, amount: 1604, per: :month }],
  }

  shelter = ExpenseRule { kind: :shelter, above: :percent(50), cap: Cap { amount: 712 }, flat: 190 }
  program = Program(
    "Food",
    Definition { joins: [] },
    IncomeTest {
      counting: Counting { per: :month, disregards: [] },
      limits: Limits { by_size: [1255] },
      deductions: [:standard([204]), :expense(shelter)],
    },
  )

  home = Home([ana], buy_food_together: [], expenses: [])
  expect program.screen(home).groups[0].verdict is :within(found, _)
    and found.totals[0].deducted == [20_400, 19_000]
    and found.totals[0].flat == [1]
  expect screener.describe(home, [program])
    .contains("Deducted: standard $204.00, shelter $190.00 (flat).\n")
}
