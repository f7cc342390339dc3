// Draws random homes and programs for the tests, and changes them as a caseworker would.
import random { Rng }
import ./counting { Counting, Disregard }
import ./deductions { Cap, Deduction, ExpenseRule }
import ./expenses { Expense, ExpenseKind }
import ./groups { Definition, Join, Tie }
import ./home { Home, PersonId }
import ./income_test { IncomeTest, Limits }
import ./money { Period, Usd }
import ./people { Age, Income, Job, Kind, Name, Person, Status, Who }
import ./programs { Program, Screening }

// There are few ages and kinds, so that rules often meet people at their edges.
const ages: List<Int> = [4, 17, 18, 19, 40]
const kinds: List<Kind> = [:wages, :self_employment, :pension]

pub data Case {
  people: List<Person>,
  food: List<List<Name>>,
  expenses: List<Expense>?,
  program: Program,
}

pub fn Case.screen(self) -> Screening { @program.screen(Home(@people, @food, @expenses)) }

fn pick<T: Copy>(edit rng: Rng, choices: [T]) -> T { choices[rng.below(choices.size)] }

fn random_who(edit rng: Rng) -> Who {
  pick(edit rng, [
    Who { under_age: 18 },
    Who { from_age: 19 },
    Who { from_age: 17, under_age: 19 },
    Who { status: :lodger },
    Who { from_age: 18, status: :student },
  ])
}

pub fn random_person(edit rng: Rng, age: Age, earlier: [Person]) -> Person {
  var person = Person { name: "P{earlier.size}", age }
  for status in [Status.lodger, :student] {
    if rng.below(5) == 0 { person.statuses.push(status) }
  }

  for other in earlier {
    is_single = other.spouse is none and not earlier.any(third => third.spouse == other.name)
    match rng.below(10) {
      0 if is_single => person.spouse = other.name
      1 => person.partner = other.name
      2 | 3 if other.age > person.age => person.parents.push(other.name)
      4 if other.age > person.age or other.age >= 18 => person.guardians.push(other.name)
      5 => person.siblings.push(other.name)
      else => {}
    }
  }

  if rng.below(15) == 0 { return person }
  var incomes = List<Income>()
  for _ in 0..rng.below(4) {
    amount: Usd? = if rng.below(12) == 0 { none } else { Usd.units(rng.below(40_000)) }
    incomes.push(Income { kind: pick(edit rng, kinds), amount, per: pick(edit rng, Period.all) })
  }

  Person { ..person, incomes }
}

fn random_expenses(edit rng: Rng, people: [Person]) -> List<Expense>? {
  if rng.below(6) == 0 { return none }
  List.filled_by(rng.below(4 * people.size), _ => Expense {
    person: pick(edit rng, people).name,
    kind: pick(edit rng, ExpenseKind.all),
    amount: if rng.below(6) == 0 { none } else { Usd.units(rng.below(20_000)) },
    per: pick(edit rng, Period.all),
  })
}

fn random_deductions(edit rng: Rng) -> List<Deduction> {
  amounts = List.filled_by(1 + rng.below(3), _ => Usd.units(rng.below(10_000))).sorted()
  var drawn: List<Deduction> = [:standard(amounts)]
  for kind in ExpenseKind.all {
    var rule = ExpenseRule { kind }
    if rng.below(3) == 0 { rule.only_for = [random_who(edit rng), random_who(edit rng)] }
    if rng.below(2) == 0 { rule.above = :dollars(Usd.units(rng.below(5000))) }
    if rng.below(2) == 0 { rule.above = :percent(pick(edit rng, [1, 7, 50, 100])) }
    if rng.below(3) > 0 {
      lifted_for = List.filled_by(rng.below(2), _ => random_who(edit rng))
      rule.cap = Cap { amount: Usd.units(rng.below(10_000)), lifted_for }
    }

    most = rule.cap?.amount else 100
    if most > 0 and rng.below(3) == 0 { rule.flat = Usd.units(1 + rng.below(most.units)) }
    drawn.push(:expense(rule))
  }

  rng.shuffle(edit drawn)
  drawn.truncate(rng.below(8))
  drawn
}

fn random_plain_test(edit rng: Rng, per: Period) -> IncomeTest {
  var disregards = List<Disregard>()
  for _ in 0..rng.below(4) {
    var disregard = Disregard { first: Usd.units(1 + rng.below(30_000)) }
    disregard.percent = pick(edit rng, [0, 20, 33, 99, 100])
    if rng.below(4) > 0 {
      disregard.kinds = [pick(edit rng, kinds), pick(edit rng, kinds)]
    }

    if rng.below(2) == 0 { disregard.of = random_who(edit rng) }
    if not disregards.any(earlier => earlier.hides(disregard)) { disregards.push(disregard) }
  }

  limits = Limits {
    by_size: List
      .filled_by(1 + rng.below(4), at => Usd.units(rng.below(100_000 * (at + 1))))
      .sorted(),
    each_extra_person: if rng.below(4) > 0 { Usd.units(rng.below(50_000)) } else { none },
  }

  IncomeTest { counting: Counting { per, disregards }, limits }
}

// Returns none if the rules that were drawn conflict.
fn draw_program(edit rng: Rng) -> Program? {
  var household = Definition { joins: [] }
  for _ in 0..rng.below(4) {
    by = pick(edit rng, Tie.all)
    var join = Join { by }
    if by.has_child and rng.below(3) > 0 { join = Join { by, under_age: pick(edit rng, ages) } }
    if rng.below(3) == 0 {
      who = random_who(edit rng)
      if not who.describes_all_under(join.under_age) { join.except = who }
    }

    household.joins.push(join)
  }

  while rng.below(4) == 0 { household.leaves_out.push(random_who(edit rng)) }
  per = pick(edit rng, Period.all)
  var tests: List<IncomeTest> = [random_plain_test(edit rng, per)]
  if rng.below(2) == 0 {
    tests = List.filled_by(1 + rng.below(3), at => IncomeTest {
      ..random_plain_test(edit rng, per),
      name: "Test {at}",
      deductions: random_deductions(edit rng),
      waived_for: List.filled_by(rng.below(2), _ => random_who(edit rng)),
    })
  }

  var serves = List.filled_by(rng.below(4), _ => random_who(edit rng))
  if serves.is_empty() { serves.push(Who {}) }
  Program.with_tests("Aid", household, tests, serves) catch _ { return none }
}

pub fn random_program(edit rng: Rng) -> Program {
  loop {
    if draw_program(edit rng) is some(program) { return program }
  }
}

pub fn random_case(seed: u64) -> Case {
  var rng = random.new(seed), people = List<Person>(), food: List<List<Name>> = [[], []]

  size = 1 + rng.below(pick(edit rng, [4, 7, 12]))
  is_vague = rng.below(6) == 0

  // The oldest come first, so that those who follow can be their children.
  for age in reverse List.filled_by(size, _ => pick(edit rng, ages)).sorted() {
    var person = random_person(edit rng, age, people)
    if is_vague and rng.below(2) == 0 { person.incomes = none }
    if rng.below(2) == 0 { food[rng.below(2)].push(person.name) }
    people.push(person)
  }

  rng.shuffle(edit people)
  Case {
    people,
    food,
    expenses: random_expenses(edit rng, people),
    program: random_program(edit rng),
  }
}

// Enters the raise as a caseworker would.
pub fn with_raise(before: [Person], id: PersonId, job: Job, cents: Int) -> List<Person> {
  var people = copy before, incomes = copy before[id].listed_incomes()
  if job.income is some(at) {
    pay = (incomes[at].amount else 0) + Usd.units(cents)
    incomes[at] = Income { ..incomes[at], amount: pay }
  } else {
    incomes.push(Income { kind: job.kind, amount: Usd.units(cents), per: job.per })
  }

  people[id].incomes = incomes
  people
}

pub fn any_amount(edit rng: Rng) -> Usd {
  Usd.units(rng.below(pick(edit rng, [1, 5000, 10_000_000])))
}

// Enters an amount for everything that's unknown.
pub fn filled_in(edit rng: Rng, take case: Case) -> Case {
  var expenses = case.expenses else random_expenses(edit rng, case.people) else []
  for edit expense in expenses {
    if expense.amount is none { expense.amount = any_amount(edit rng) }
  }

  for edit person in case.people {
    var incomes = person.incomes else kinds.map(kind => Income { kind, per: :month })
    for edit income in incomes {
      if income.amount is none { income.amount = any_amount(edit rng) }
    }

    person.incomes = incomes
  }

  Case { ..case, expenses }
}
