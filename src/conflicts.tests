import ./counting { Disregard }
import ./helpers { aid, income, monthly }
import ./home { Home }
import ./people { Person }
import ./programs { Program, Tests }

test "a disregard that an earlier one hides is refused" {
  wages = Disregard { kinds: [:wages], percent: 20 }
  later = each(
    Disregard { kinds: [:wages, :rent], first: 90 },
    Disregard { of: Who { under_age: 18 }, percent: 100 },
  )

  expect aid([wages, later]) fails :hidden_disregard(0, 1)
  expect aid([
    Disregard { first: 20 },
    each(wages, Disregard { percent: 5 }),
  ]) fails :hidden_disregard(0, 1)
}

test "disregards that can each have their effect are accepted" {
  wages = Disregard { kinds: [:wages], percent: 20 }
  gifts = Disregard { kinds: [:gifts], percent: 100 }
  children = Disregard { of: Who { under_age: 18 }, percent: 100 }
  teens = Disregard { of: Who { under_age: 20 }, percent: 50 }
  students = Disregard { of: Who { status: :student }, percent: 50 }
  _ = aid([children, teens, students, wages, gifts])
  _ = aid([wages, Disregard { first: 20 }])
  _ = aid([gifts, children])
  _ = aid([children, Disregard { ..gifts, of: children.of }])
}

test "a disregard is accepted if the earlier ones leave it one age, or one kind" {
  minors = Disregard { of: Who { under_age: 18 }, percent: 50 }
  adults = Disregard { of: Who { from_age: 18 }, percent: 20 }
  rest = Disregard { first: 20 }
  expect aid([minors, adults, rest]) fails :unused_disregard(2)
  expect aid([minors, Disregard { ..adults, of: Who { from_age: 19 } }, rest]) succeeds
  expect aid([minors, Disregard { ..adults, kinds: [:wages] }, rest]) succeeds
}

test "gifts can be left out for everyone, and $20 of the rest for seniors" {
  gifts = Disregard { kinds: [:gifts], percent: 100 }
  program = aid([gifts, Disregard { of: Who { from_age: 60 }, first: 20 }])
  rosa = Person { name: "Rosa", age: 71, incomes: [income(:gifts, 500), income(:pension, 1020)] }
  expect program.screen(Home([rosa], [])).groups[0].verdict is :within(found, _)
    and found.totals[0].counted == 100_000
}

test "only a disregard of 100% may take a kind from a later one for other people" {
  gifts = Disregard { kinds: [:gifts], percent: 99 }
  seniors = Disregard { of: Who { from_age: 60 }, first: 20 }
  expect aid([gifts, seniors]) fails :hidden_disregard(0, 1)
}

test "disregards of 100% can leave a smaller one unused" {
  minors = Disregard { of: Who { under_age: 18 }, percent: 100 }
  adults = Disregard { of: Who { from_age: 18 }, percent: 100 }
  expect aid([minors, adults, Disregard { percent: 20 }]) fails :unused_disregard(2)
}

fn named(take name: Name) -> IncomeTest { IncomeTest { ..monthly(), name } }

fn program_of(take tests: Tests) -> Program {
  Program.with_tests("Food", Definition { joins: [] }, tests)
}

test "several tests need names that can be told apart" {
  expect program_of([named("Gross"), named("Net")]) succeeds
  expect program_of([named("Gross"), monthly()]) fails :unnamed_test(1)
  expect program_of([
    named("Net"),
    named("Gross"),
    named(each("net", " Net", "N\u{200b}et")),
  ]) fails :same_test_name(_)
}

test "a test can't be waived for everyone" {
  minors = Who { under_age: 18 }
  expect program_of([
    IncomeTest { ..named("Net"), waived_for: [minors, Who { from_age: 19 }] },
  ]) succeeds
  expect program_of([
    IncomeTest { ..named("Net"), waived_for: [minors, Who { from_age: 18 }] },
  ]) fails :in_test("Net", :always_waived)
}
