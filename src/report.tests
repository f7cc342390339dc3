import ./counting { Counting, Disregard }
import ./helpers { adult_with, aid, income }
import ./income_test { Limits }
import ./people { Income, Who }

fn section(take people: List<Person>, program: Program = aid()) -> List<Text> {
  home = Home(people, [])
  program_section(home, program, program.screen(home))
}

fn child(take name: Text) -> Person { Person { name, age: 9, incomes: [] } }

test "a group within the limit is told who may qualify, and each headroom" {
  people: List<Person> = [adult_with([income(:wages, 200, :week)]), child("Leo"), child("Mia")]
  expect section(people, aid([Disregard { percent: 50 }], Who { under_age: 18 })) == [
    "Aid",
    "  Ana, Leo, Mia: within the limit, so Leo, Mia may qualify",
    "    Income is $866.67 a month, and $433.34 of it counts. The limit for 3 is $1,000.00.",
    "    Ana's wages of $200.00 a week could rise by $261.53 a week.",
    "    A new job for Leo or Mia could pay $1,133.33 a month.",
  ]
}

test "an unknown income is named, and no headroom is given" {
  ana = adult_with([income(:wages, 10), Income { kind: :pension }, Income { kind: :rent }])
  expect section([ana, Person { name: "Ben", age: 40 }]) == [
    "Aid",
    "  Ana, Ben: can't tell yet",
    "    Known income is $10.00 a month, and $10.00 of it counts. The limit for 2 is $1,000.00.",
    "    Still to find out: Ana's pension, rental income.",
    "    Still to find out: all of Ben's income.",
  ]
}

test "an excess is only a lower bound while an income is unknown" {
  wages = income(:wages, 1200)
  expect section([adult_with([wages])])[1] == "  Ana: over the limit by $200.00 a month"
  expect section([adult_with([wages, Income { kind: :gifts }])])[1]
    == "  Ana: over the limit by at least $200.00 a month"
}

test "everyone who isn't tested is told why" {
  sam = Person { name: "Sam", age: 29, statuses: [:lodger] }
  expect section([adult_with([]), sam], aid(serves: Who { from_age: 60 })) == [
    "Aid",
    "  Ana: not among those whom the program is for",
    "  Sam: left out by the program's rules",
  ]

  expect section([child("A"), child("B"), child("C"), child("D")])
    == ["Aid", "  A, B, C, D: can't tell, since the program gives no limit for 4 people"]
}

test "a name can't add a line to the report" {
  expect describe(Home([child("Leo\nMia")], []), [aid()]).contains("Leo\u{fffd}Mia: may qualify")
}

fn raises(take people: List<Person>, programs: [Program]) -> List<Text> {
  home = Home(people, [])
  raise_lines(home, programs, programs.map(program => program.screen(home)))
}

test "each job's raises are listed under it, in its own period and by their programs' names" {
  ana = adult_with([income(:wages, 120, :week), income(:pension, 100), income(:wages, 120)])
  generous = aid([Disregard { percent: 50 }])
  expect raises(
    [child("Mia"), ana],
    [Program("Fuel", generous.household, generous.tests[0]), aid()],
  )
    == [
      "  Ana's wages of $120.00 a week",
      "    $60.01 more a week ends Aid.",
      "    $290.77 more a week ends Fuel.",
      "  Ana's wages of $120.00 a month",
      "    $260.01 more a month ends Aid.",
      "    $1,260.01 more a month ends Fuel.",
    ]
}

test "a job is listed if it's a cent from a cliff, and not if it has none" {
  expect raises([adult_with([income(:wages, 1000)])], [aid()])
    == ["  Ana's wages of $1,000.00 a month", "    $0.01 more a month ends Aid."]
  expect raises([adult_with([income(:wages, 1000.01)])], [aid()]) == []
}

test "everyone who has something still to find out gets a line" {
  people = ["A", "B", "C"].map(name => Person { name, age: 9 })
  expect section(people)[3..]
    == people.map(person => "    Still to find out: all of {person.name}'s income.")
}

test "each figure is worded in its own period" {
  (per, phrase, totals) = each(
    (Period.week, "a week", "$100.00"),
    (Period.two_weeks, "every two weeks", "$200.00"),
    (Period.half_month, "twice a month", "$216.67"),
    (Period.year, "a year", "$5,200.00"),
  )

  rules = IncomeTest {
    counting: Counting { per, disregards: [] },
    limits: Limits { by_size: [9000] },
  }

  lines =
    section([adult_with([income(:wages, 100, :week)])], Program("Aid", aid().household, rules))
  expect lines[2]
    == "    Income is {totals} {phrase}, and {totals} of it counts. The limit for 1 is $9,000.00."
  expect section([adult_with([income(:wages, 1, per)])])[3]
    .starts_with("    Ana's wages of $1.00 {phrase} could rise by")
}

test "people share a line for a new job only if their headrooms are the same" {
  children = Disregard { of: Who { under_age: 18 }, percent: 100 }
  expect section([child("Leo"), adult_with([]), child("Mia")], aid([children]))[3..] == [
    "    A new job for Leo or Mia could pay any amount.",
    "    A new job for Ana could pay $1,000.00 a month.",
  ]
}

test "a group that's over is told that its total is partial, and what's missing" {
  expect section([adult_with([income(:wages, 1200)]), Person { name: "Ben", age: 40 }])[2..] == [
    "    Known income is $1,200.00 a month, and $1,200.00 of it counts. The limit for 2 is $1,000.00.",
    "    Still to find out: all of Ben's income.",
  ]
}

test "a job is listed with its own pay, its cliffs and the programs that can't be judged" {
  ana = adult_with([income(:pension, 100), income(:wages, 300), Income { kind: :gifts }])
  gifts = Disregard { kinds: [:gifts], percent: 100 }
  expect raises([ana], [aid([gifts]), Program("Fuel", aid().household, aid().tests[0])]) == [
    "  Ana's wages of $300.00 a month",
    "    $600.01 more a month ends Aid.",
    "    Can't tell for Fuel.",
  ]
}

test "each kind of income is asked for by its own name" {
  expect section([adult_with(Kind.all.map(kind => Income { kind }))])[3]
    == "    Still to find out: Ana's wages, self-employment income, pension, Social Security,"
      + " disability benefits, veterans' benefits, unemployment benefits, child support, alimony,"
      + " cash assistance, foster care payments, student aid, rental income, investment income,"
      + " gifts, other income."
}

test "a test is waived for a member, and not for someone who's left out" {
  plain = aid().tests[0]
  program = Program.with_tests("Aid", aid().household, [
    IncomeTest { ..plain, name: "Gross", waived_for: [Who { from_age: 60 }] },
    IncomeTest { ..plain, name: "Net" },
  ])

  ana = adult_with([income(:wages, 1200)])
  rosa = Person { name: "Rosa", age: 60, incomes: [] }
  expect section([ana, rosa], program)[1..] == [
    "  Ana, Rosa: over the Net limit by $200.00 a month",
    "    Gross: waived.",
    "    Net: Income is $1,200.00 a month, and $1,200.00 of it counts. The limit for 2 is $1,000.00.",
  ]

  expect section([ana, Person { ..rosa, statuses: [:lodger] }], program)[1]
    == "  Ana: over the Gross limit by $200.00 a month"
}
