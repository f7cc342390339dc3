import ./groups { Join }
import ./helpers { income, monthly }

test "a children's program tests the whole family, and skips a group with no child" {
  home = Home(
    [
      Person { name: "Rosa", age: 71 },
      Person { name: "Sam", age: 16, statuses: [:lodger], incomes: [income(:wages, 9000)] },
      Person { name: "Ana", age: 38, parents: ["Rosa"], incomes: [income(:wages, 1400)] },
      Person { name: "Mia", age: 4, parents: ["Ana"], incomes: [] },
    ],
    [],
  )

  household = Definition {
    joins: [Join { by: :parent, under_age: 19 }],
    leaves_out: [Who { status: :lodger }],
  }

  screening = Program("Health", household, monthly(), [Who { under_age: 19 }]).screen(home)
  expect screening.not_served == [0] and screening.left_out == [1]
  expect screening.groups is [group]
    and group.members == [2, 3]
    and group.served == [3]
    and group.verdict is :within(found, _)
    and found.totals[0].counted == 140_000
    and found.totals[0].limit == 150_000
}

test "a program is for anyone whom one of its descriptions fits" {
  people = [0, 5, 6, 59, 60].map(age => Person { name: "Age {age}", age })
  serves: Serves = [Who { under_age: 6 }, Who { from_age: 60 }]
  screening = Program("Meals", Definition { joins: [] }, monthly(), serves).screen(Home(people, []))
  expect screening.groups.map(group => group.served) == [[0], [1], [4]]
  expect screening.not_served == [2, 3]
}
