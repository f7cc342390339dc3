// Screens random homes under random programs, and compares the answers with a slow model's.
import random { Rng }
import ./counting { Counting, Disregard }
import ./groups { Definition, Join, Tie }
import ./home { Home, PersonId }
import ./income_test { IncomeTest, Limits, Verdict }
import ./money { Period, Usd }
import ./people { Age, Income, Job, Kind, Name, Person, Status, Who }
import ./programs { Program }

// There are few ages and kinds, so that rules often meet people at their edges.
const ages: List<Int> = [4, 17, 18, 19, 40]
const kinds: List<Kind> = [:wages, :self_employment, :pension]

data Case { people: List<Person>, food: List<List<Name>>, program: Program }

fn pick<T: Copy>(edit rng: Rng, choices: [T]) -> T { choices[rng.below(choices.size)] }

fn random_who(edit rng: Rng) -> Who {
  pick(edit rng, [Who { under_age: 18 }, Who { from_age: 19 }, Who { status: :lodger }])
}

fn random_person(edit rng: Rng, age: Age, earlier: [Person]) -> Person {
  var person = Person { name: "P{earlier.size}", age }
  if rng.below(5) == 0 { person.statuses.push(:lodger) }
  for other in earlier {
    is_single = other.spouse is none and not earlier.any(third => third.spouse == other.name)
    match rng.below(10) {
      0 if is_single => person.spouse = other.name
      1 => person.partner = other.name
      2 | 3 if other.age > person.age => person.parents.push(other.name)
      4 if other.age > person.age or other.age >= 18 => person.guardians.push(other.name)
      5 => person.siblings.push(other.name)
      else => {}
    }
  }

  if rng.below(15) == 0 { return person }
  var incomes = List<Income>()
  for _ in 0..rng.below(4) {
    amount: Usd? = if rng.below(12) == 0 { none } else { Usd.units(rng.below(40_000)) }
    incomes.push(Income { kind: pick(edit rng, kinds), amount, per: pick(edit rng, Period.all) })
  }

  Person { ..person, incomes }
}

fn random_program(edit rng: Rng) -> Program {
  var household = Definition { joins: [] }, disregards = List<Disregard>()
  for _ in 0..rng.below(4) {
    by = pick(edit rng, Tie.all)
    var join = Join { by }
    if by.has_child and rng.below(3) > 0 { join = Join { by, under_age: pick(edit rng, ages) } }
    if rng.below(3) == 0 { join.except = random_who(edit rng) }
    household.joins.push(join)
  }

  if rng.below(4) == 0 { household.leaves_out.push(random_who(edit rng)) }
  for _ in 0..rng.below(4) {
    var disregard = Disregard { first: Usd.units(1 + rng.below(30_000)) }
    disregard.percent = pick(edit rng, [0, 20, 33, 99, 100])
    if rng.below(4) > 0 {
      disregard.kinds = [pick(edit rng, kinds), pick(edit rng, kinds)]
    }

    if rng.below(2) == 0 { disregard.of = random_who(edit rng) }
    if not disregards.any(earlier => earlier.hides(disregard)) { disregards.push(disregard) }
  }

  limits = Limits {
    by_size: [Usd.units(rng.below(100_000)), Usd.units(rng.below(200_000))].sorted(),
    each_extra_person: if rng.below(4) > 0 { Usd.units(rng.below(50_000)) } else { none },
  }

  counting = Counting { per: pick(edit rng, Period.all), disregards }
  Program("Aid", household, IncomeTest { counting, limits })
}

fn random_case(seed: u64) -> Case {
  var rng = random.new(seed), people = List<Person>(), food: List<List<Name>> = [[], []]

  // The oldest come first, so that those who follow can be their children.
  for age in reverse List.filled_by(1 + rng.below(7), _ => pick(edit rng, ages)).sorted() {
    person = random_person(edit rng, age, people)
    if rng.below(2) == 0 { food[rng.below(2)].push(person.name) }
    people.push(person)
  }

  rng.shuffle(edit people)
  Case { people, food, program: random_program(edit rng) }
}

fn fits(who: Who, person: Person) -> Bool {
  who.from_age <= person.age < (who.under_age else 1000)
    and (who.status is none or person.statuses.any(status => status == who.status))
}

fn are_joined(case: Case, a: Person, b: Person) -> Bool {
  case.program.household.joins.any(join => {
    if join.except is some(who) and (fits(who, a) or fits(who, b)) { return false }
    end = join.under_age else 1000
    match join.by {
      :spouse => a.spouse == b.name or b.spouse == a.name
      :partner => a.partner == b.name or b.partner == a.name
      :parent => (a.parents.has(b.name) and a.age < end) or (b.parents.has(a.name) and b.age < end)
      :guardian =>
        (a.guardians.has(b.name) and a.age < end) or (b.guardians.has(a.name) and b.age < end)
      :sibling => max(a.age, b.age) < end
        and (a.siblings.has(b.name)
          or b.siblings.has(a.name)
          or Set.of(a.parents).has_any(Set.of(b.parents)))
      :food => case.food.any(names => names.has(a.name) and names.has(b.name))
      :address => true
    }
  })
}

fn model_groups(case: Case) -> List<List<PersonId>> {
  var left = List<PersonId>(), groups = List<List<PersonId>>()
  for id, person in case.people {
    if not case.program.household.leaves_out.any(who => fits(who, person)) { left.push(id) }
  }

  while not left.is_empty() {
    var group: List<PersonId> = [left.remove(0)]
    loop {
      next = left.find_where(a => group.any(b => are_joined(case, case.people[a], case.people[b])))
      group.push(left.remove(next else break))
    }

    groups.push(group.sorted())
  }

  groups
}

fn times_a_year(per: Period) -> Int {
  match per {
    :week => 52
    :two_weeks => 26
    :half_month => 24
    :month => 12
    :year => 1
  }
}

// Goes through a person's incomes one by one, using up each disregard's allowance. It returns
// hundredths of a cent a year, and takes each unknown amount to be `guess` cents a year.
fn model_counted(rules: Counting, person: Person, guess: Int) -> Int {
  var allowances = rules.disregards.map(rule => rule.first.units * times_a_year(rules.per))
  var total = 0
  for income in person.incomes else Kind.all.map(kind => Income { kind }) {
    cents =
      income.amount.map(amount => amount.units * times_a_year(income.per else :year)) else guess
    fitting = rules.disregards.find_where(rule => {
      fits(rule.of, person) and (rule.kinds else [income.kind]).has(income.kind)
    })

    if fitting is some(at) {
      free = min(cents, allowances[at])
      allowances[at] -= free
      total += (cents - free) * (100 - rules.disregards[at].percent)
    } else {
      total += cents * 100
    }
  }

  total
}

type Answer = within | over | undecided | no_limit

// An answer stands only if it's the same whether the unknown incomes are nothing or enormous.
fn model_answer(rules: IncomeTest, members: [Person]) -> Answer {
  var limits = copy rules.limits.by_size
  while limits.size < members.size {
    step = rules.limits.each_extra_person else return :no_limit
    limits.push(limits[limits.size - 1] + step)
  }

  limit = limits[members.size - 1].units * times_a_year(rules.counting.per) * 100
  if members.sum(member => model_counted(rules.counting, member, 0)) > limit { return :over }
  most = members.sum(member => model_counted(rules.counting, member, 1_000_000_000_000))
  if most > limit { :undecided } else { :within }
}

fn answer_of(verdict: Verdict) -> Answer {
  match verdict {
    :within(..) => :within
    :over(..) => :over
    :undecided(..) => :undecided
    :no_limit => :no_limit
  }
}

// Enters the raise as a caseworker would, and screens the whole home again.
fn answer_after_raise(case: Case, id: PersonId, job: Job, cents: Int) -> Answer {
  var people = case.people, incomes = copy case.people[id].listed_incomes()
  if job.income is some(at) {
    pay = (incomes[at].amount else 0) + Usd.units(cents)
    incomes[at] = Income { ..incomes[at], amount: pay }
  } else {
    incomes.push(Income { kind: job.kind, amount: Usd.units(cents), per: job.per })
  }

  people[id].incomes = incomes
  groups = case.program.screen(Home(people, case.food)).groups
  group = groups.first_where(group => group.members.has(id)) else panic("they were assessed before")
  answer_of(group.verdict)
}

// Returns the answers that it checked.
fn check_case(case: Case) -> List<Answer> {
  groups = case.program.screen(Home(case.people, case.food)).groups
  expect groups.map(group => group.members) == model_groups(case)
  for group in groups {
    members = group.members.map(id => case.people[id])
    expect answer_of(group.verdict) == model_answer(case.program.income_test, members)
    :within(_, headrooms) = group.verdict else continue
    expect headrooms.size
      == members.sum(member => max(member.listed_incomes().count(pay => pay.kind != :pension), 1))

    for headroom in headrooms {
      id = group.members[headroom.member]
      match headroom.room {
        :up_to(most) => {
          expect answer_after_raise(case, id, headroom.job, Int(most)) == :within
          expect answer_after_raise(case, id, headroom.job, Int(most) + 1) == :over
        }
        :unlimited => expect answer_after_raise(case, id, headroom.job, 1 << 50) == :within
      }
    }
  }

  groups.map(group => answer_of(group.verdict))
}

test "groups, verdicts and headrooms match the model" (seed: u64) {
  _ = check_case(random_case(seed))
}

test "the random cases often reach each answer" {
  var answers = List<Answer>()
  for seed in 0..1000 { answers.append(check_case(random_case(u64(seed)))) }
  for answer in Answer.all { expect answers.count(each => each == answer) >= 30 }
}
