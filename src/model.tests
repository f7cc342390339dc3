// A slow model of the rules, which against_model.tests compares the library with. It works out each
// answer without the library's code, so that the two can't share a slip.
import ./cliffs { Cliff, Outlook }
import ./counting { Counting }
import ./deductions { ExpenseRule }
import ./draws { Case, with_raise }
import ./expenses { Expense, ExpenseKind }
import ./home { PersonId }
import ./income_test { IncomeTest, Totals }
import ./money { Period, Usd }
import ./people { Income, Job, Kind, Person, Who }
import ./verdicts { Excess, Missing, MissingExpense, Verdict }

fn fits(who: Who, person: Person) -> Bool {
  who.from_age <= person.age < (who.under_age else 1000)
    and (who.status is none or person.statuses.any(status => status == who.status))
}

fn are_joined(case: Case, a: Person, b: Person) -> Bool {
  case.program.household.joins.any(join => {
    if join.except is some(who) and (fits(who, a) or fits(who, b)) { return false }
    end = join.under_age else 1000
    match join.by {
      :spouse => a.spouse == b.name or b.spouse == a.name
      :partner => a.partner == b.name or b.partner == a.name
      :parent => (a.parents.has(b.name) and a.age < end) or (b.parents.has(a.name) and b.age < end)
      :guardian =>
        (a.guardians.has(b.name) and a.age < end) or (b.guardians.has(a.name) and b.age < end)
      :sibling => max(a.age, b.age) < end
        and (a.siblings.has(b.name)
          or b.siblings.has(a.name)
          or Set.of(a.parents).has_any(Set.of(b.parents)))
      :food => case.food.any(names => names.has(a.name) and names.has(b.name))
      :address => true
    }
  })
}

pub fn model_groups(case: Case) -> List<List<PersonId>> {
  var left = List<PersonId>(), groups = List<List<PersonId>>()
  for id, person in case.people {
    if not case.program.household.leaves_out.any(who => fits(who, person)) { left.push(id) }
  }

  while not left.is_empty() {
    var group: List<PersonId> = [left.remove(0)]
    loop {
      next = left.find_where(a => group.any(b => are_joined(case, case.people[a], case.people[b])))
      group.push(left.remove(next else break))
    }

    groups.push(group.sorted())
  }

  groups
}

pub fn times_a_year(per: Period) -> Int {
  match per {
    :week => 52
    :two_weeks => 26
    :half_month => 24
    :month => 12
    :year => 1
  }
}

// Goes through a person's incomes one by one, using up each disregard's allowance. It returns
// hundredths of a cent a year, and takes each unknown amount to be `guess` cents a year.
pub fn model_counted(rules: Counting, person: Person, guess: Int) -> Int {
  var allowances = rules.disregards.map(rule => rule.first.units * times_a_year(rules.per))
  var total = 0
  for income in person.incomes else Kind.all.map(kind => Income { kind }) {
    cents =
      income.amount.map(amount => amount.units * times_a_year(income.per else :year)) else guess
    fitting = rules.disregards.find_where(rule => {
      fits(rule.of, person) and (rule.kinds else [income.kind]).has(income.kind)
    })

    if fitting is some(at) {
      free = min(cents, allowances[at])
      allowances[at] -= free
      total += (cents - free) * (100 - rules.disregards[at].percent)
    } else {
      total += cents * 100
    }
  }

  total
}

pub type Answer = within | over | undecided | no_limit

fn model_limit(rules: IncomeTest, size: Int) -> Usd? {
  var limits = rules.limits.by_size.map(limit => limit)
  while limits.size < size {
    limits.push(limits[limits.size - 1] + try rules.limits.each_extra_person)
  }

  limits[size - 1]
}

pub const enormous = 1_000_000_000_000

// The model's unit of money. It has room for a disregard's percentage and five more.
const per_cent: i128 = 1_000_000_000_000

fn units(amount: Usd, per: Period) -> i128 { per_cent * amount.units * times_a_year(per) }
fn fits_one(whos: [Who], person: Person) -> Bool { whos.any(who => fits(who, person)) }

// In a home that wasn't asked, anyone may have any kind of expense.
fn model_spent(rule: ExpenseRule, person: Person, expenses: List<Expense>?, guess: i128) -> i128 {
  var total: i128 = 0
  for expense in expenses else [Expense { person: person.name, kind: rule.kind }] {
    if expense.person != person.name or expense.kind != rule.kind { continue }
    total += expense.amount.map(amount => units(amount, expense.per else :year)) else guess
  }

  total
}

pub type Luck = worst | neither | best

// Returns the income after disregards, and then what's left after each deduction, along with the
// deductions that were flat. At worst the unknown incomes are enormous, and at best the unknown
// expenses are.
fn model_balances(
  rules: IncomeTest,
  members: [Person],
  expenses: List<Expense>?,
  luck: Luck,
) -> (List<i128>, List<Size>) {
  per = rules.counting.per
  earned = if luck == :worst { enormous } else { 0 }
  spent = if luck == :best { per_cent * enormous * 1000 } else { 0 }
  var left = per_cent / 100 * members.sum(member => model_counted(rules.counting, member, earned))
  var balances: List<i128> = [left], flats = List<Size>()
  for at, deduction in rules.deductions {
    var taken: i128 = 0
    match deduction {
      :standard(amounts) => for amount in amounts.first_items(members.size) {
        taken = units(amount, per)
      }
      :expense(rule) => {
        var total: i128 = 0
        for member in members {
          if fits_one(rule.only_for, member) { total += model_spent(rule, member, expenses, spent) }
        }

        taken = total - match rule.above {
          :dollars(amount) => units(amount, per)
          :percent(percent) => left * percent / 100
        }

        if rule.cap is some(cap) and not members.any(member => fits_one(cap.lifted_for, member)) {
          taken = min(taken, units(cap.amount, per))
        }

        if rule.flat is some(flat) and members.any(member => fits_one(rule.only_for, member)) {
          // The second half keeps an expense from hurting its group.
          if total == 0 or max(taken, 0) < min(units(flat, per), left) {
            taken = units(flat, per)
            flats.push(at)
          }
        }
      }
    }

    if taken > 0 { left = max(left - taken, 0) }
    balances.push(left)
  }

  (balances, flats)
}

pub fn model_totals(
  rules: IncomeTest,
  members: [Person],
  expenses: List<Expense>?,
  luck: Luck,
) -> Totals {
  per = rules.counting.per
  cent = units(0.01, per)
  income = members.sum(member => model_counted(Counting { per, disregards: [] }, member, 0))
  (balances, flat) = model_balances(rules, members, expenses, luck)
  Totals {
    income: income.ceil_div(100 * times_a_year(per)),
    counted: (balances[balances.size - 1] + cent - 1) / cent,
    limit: (model_limit(rules, members.size) else panic("the group was tested")).units,
    deducted: List.filled_by(balances.size - 1, at => (balances[at] - balances[at + 1]) / cent),
    flat,
  }
}

pub fn model_tests(case: Case, members: [Person]) -> List<IncomeTest> {
  case.program.tests.filter(rules => not members.any(member => fits_one(rules.waived_for, member)))
}

fn model_excesses(case: Case, members: [Person], luck: Luck) -> List<i128> {
  model_tests(case, members).map(rules => {
    totals = model_totals(rules, members, case.expenses, luck)
    totals.counted - totals.limit
  })
}

// An answer stands only if it's the same at best and at worst.
pub fn model_answer(case: Case, members: [Person]) -> Answer {
  if model_tests(case, members).any(rules => model_limit(rules, members.size) is none) {
    return :no_limit
  }

  if model_excesses(case, members, :best).any(excess => excess > 0) { return :over }
  if model_excesses(case, members, :worst).any(excess => excess > 0) { :undecided } else { :within }
}

pub fn model_excess(case: Case, members: [Person]) -> Excess {
  least = model_excesses(case, members, :best)
  failed = least.find_where(excess => excess > 0) else panic("the group is over")
  could_be_more = model_excesses(case, members, :worst)[failed] > least[failed]
  Excess { failed, least: least[failed], could_be_more }
}

fn could_deduct(tests: [IncomeTest], person: Person, kind: ExpenseKind) -> Bool {
  tests
    .flat_map(rules => rules.deductions)
    .any(
      deduction => deduction is :expense(rule)
        and rule.kind == kind
        and fits_one(rule.only_for, person)
    )
}

pub fn model_missing_expenses(case: Case, members: [Person]) -> List<MissingExpense> {
  tests = model_tests(case, members)
  possible =
    members.flat_map(member => ExpenseKind.all.map(kind => Expense { person: member.name, kind }))
  var missing = List<MissingExpense>()
  for expense in case.expenses else possible {
    person = members.first_where(member => member.name == expense.person) else continue
    if expense.amount is none and could_deduct(tests, person, expense.kind) {
      missing.push_unique(
        if case.expenses is none { :whole_list } else { :amount(person.name, expense.kind) }
      )
    }
  }

  missing
}

// An unknown income has to be found out if an enormous amount of it would count.
pub fn model_missing(tests: [IncomeTest], members: [Person]) -> List<Missing> {
  var missing = List<Missing>()
  for member, person in members {
    incomes = person.incomes else Kind.all.map(kind => Income { kind })
    needed = Kind.all.filter(kind => {
      earner = Person { ..person, incomes: [Income { kind }] }
      incomes.any(income => income.kind == kind and income.amount is none)
        and tests.any(rules => model_counted(rules.counting, earner, enormous) > 0)
    })

    if not needed.is_empty() { missing.push(Missing { member, kinds: needed }) }
  }

  missing
}

pub fn model_jobs(person: Person) -> List<Job> {
  var jobs = List<Job>()
  for at, income in person.incomes else [] {
    if income.kind is :wages | :self_employment {
      jobs.push(Job { income: at, kind: income.kind, per: income.per else :month })
    }
  }

  if jobs.is_empty() { [Job { income: none, kind: :wages, per: :month }] } else { jobs }
}

pub fn answer_of(verdict: Verdict) -> Answer {
  match verdict {
    :within(..) => :within
    :over(..) => :over
    :undecided(..) => :undecided
    :no_limit => :no_limit
  }
}

pub fn is_served(case: Case, id: PersonId) -> Bool {
  case.program.serves.any(who => fits(who, case.people[id]))
}

// Searches for the least raise after which the group isn't within, without working out any
// headroom.
fn model_cliff(case: Case, members: [PersonId], earner: PersonId, job: Job) -> Int? {
  var within = 0, over = enormous + 1
  while over - within > 1 {
    raise = (within + over) / 2
    people = with_raise(case.people, earner, job, raise)
    answer = model_answer(case, members.map(id => people[id]))
    if answer != :within { over = raise } else { within = raise }
  }

  if over > enormous { none } else { over }
}

// The cases are one home under several programs.
pub fn model_outlook(cases: [Case], earner: PersonId, job: Job) -> Outlook {
  var outlook = Outlook { cliffs: [], undecided: [] }
  for program, case in cases {
    households = model_groups(case)
    members = households.first_where(members => members.has(earner)) else continue
    if not members.any(id => is_served(case, id)) { continue }
    match model_answer(case, members.map(id => case.people[id])) {
      :within => if model_cliff(case, members, earner, job) is some(raise) {
        raised = with_raise(case.people, earner, job, raise)
        outlook.cliffs.insert(outlook.cliffs.count(cliff => cliff.raise <= raise), Cliff {
          program,
          raise,
          is_certain: model_answer(case, members.map(id => raised[id])) == :over,
        })
      }
      :undecided | :no_limit => outlook.undecided.push(program)
      :over => {}
    }
  }

  outlook
}
