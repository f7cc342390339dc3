// What a caseworker enters about one person, and how a program's rules pick people out.
import json { Json }
import unicode
import ./money { Cents, Period, Usd }

// A greater age is a slip, such as a year of birth.
pub const max_age = 130

pub type Name = Text where not it.is_blank(), "can't be blank"
pub type Age = Int where it >= 0, "can't be negative", it <= max_age, "can't be above 130"
pub type Status = lodger | student | disabled | pregnant | foster_child | not_applying

// Two names that have the same key would be mixed up in a report. The zero-width characters go
// first, since one could keep a space from being trimmed, or an accent from joining its letter.
pub fn name_key(name: Str) -> Text {
  unicode.name_key(unicode.split_where(name, is_zero_width).join(""))
}

fn is_zero_width(c: Char) -> Bool { c is '\u{200b}'..='\u{200d}' | '\u{2060}' | '\u{feff}' }

// The kinds are a fixed list, so that a misspelled one can't slip past the rule that disregards it.
pub table Kind    | is_earned: Bool | phrase: Str {
  wages           | true            | "wages"
  self_employment | true            | "self-employment income"
  pension         | false           | "pension"
  social_security | false           | "Social Security"
  disability      | false           | "disability benefits"
  veterans        | false           | "veterans' benefits"
  unemployment    | false           | "unemployment benefits"
  child_support   | false           | "child support"
  alimony         | false           | "alimony"
  cash_assistance | false           | "cash assistance"
  foster_care     | false           | "foster care payments"
  student_aid     | false           | "student aid"
  rent            | false           | "rental income"
  investment      | false           | "investment income"
  gifts           | false           | "gifts"
  other           | false           | "other income"
}

// An income with no amount is one that the person has, but whose amount isn't known.
pub data Income { kind: Kind, amount: Usd? = none, per: Period? = none }
  where amount is none or per is not none, "has an amount, so it needs `per`"

// Returns none if the amount isn't known.
pub fn Income.yearly(self) -> Cents? {
  claim (result is none) == (@amount is none)

  money.yearly(try @amount, try @per)
}

// A relationship between equals may be entered on either person, or on both.
pub data Person {
  name: Name,
  age: Age,
  statuses: List<Status> = [],
  spouse: Name? = none,
  partner: Name? = none,
  parents: List<Name> = [],
  guardians: List<Name> = [],
  siblings: List<Name> = [],
  incomes: List<Income>? = none,  // This is none until they've been asked, and empty for no income.
}

// The incomes that were entered. `has_unknown` says whether they're the whole story.
internal fn Person.listed_incomes(self) -> [Income] {
  if @incomes is some(incomes) { incomes } else { [] }
}

// A year's total of the amounts of this kind that are known.
internal fn Person.known_yearly(self, kind: Kind) -> Cents {
  claim result == @known(kind)

  var total: Cents = 0
  for income in @listed_incomes() {
    if income.kind == kind and income.yearly() is some(cents) { total += cents }
  }

  total
}

pub spec fn Person.known(self, kind: Kind) -> Int {
  claim result >= 0

  @listed_incomes().sum(income => {
    if income.kind == kind and income.amount is some(amount) and income.per is some(per) {
      amount.units * per.times_a_year
    } else {
      0
    }
  })
}

// Whether the person may have income of this kind whose amount isn't known.
pub fn Person.has_unknown(self, kind: Kind) -> Bool {
  // Neither a question that wasn't asked nor an amount that wasn't given passes for known.
  claim if @incomes is none { result }
  claim every income in @listed_incomes() {
    if income.kind == kind and income.amount is none { result }
  }

  claim if result and @incomes is some(listed) {
    any income in listed { income.kind == kind and income.amount is none }
  }

  incomes = @incomes else return true
  incomes.any(income => income.kind == kind and income.amount is none)
}

pub spec fn Person.differs_only_in_money(self, other: Person) -> Bool {
  identical(other, Person { ..self, incomes: other.incomes })
}

// A way for a person to earn more. `income` is its position among their incomes, or none if it
// would be a new job.
pub data Job { income: Size?, kind: Kind, per: Period }

// The person's earned incomes. For someone who has none, it's a new job with monthly wages.
pub fn Person.jobs(self) -> List<Job> {
  claim not result.is_empty()
  claim every job: Job { result.has(job) == @has_job(job) }

  var jobs = List<Job>()
  for at, income in @listed_incomes() {
    invariant jobs.is_empty() == every done in 0..at { not @listed_incomes()[done].kind.is_earned }

    if income.kind.is_earned {
      jobs.push(Job { income: at, kind: income.kind, per: income.per else :month })
    }
  }

  if jobs.is_empty() { jobs.push(Job { income: none, kind: :wages, per: :month }) }
  jobs
}

pub spec fn Person.has_job(self, job: Job) -> Bool {
  incomes = @listed_incomes()
  at = job.income
    else return job.kind == :wages
      and job.per == :month
      and every income in incomes { not income.kind.is_earned }

  at < incomes.size
    and job.kind.is_earned
    and job.kind == incomes[at].kind
    and job.per == (incomes[at].per else :month)
}

// Describes the people who meet all of its conditions. With no conditions, that's everyone.
pub data Who { from_age: Age = 0, under_age: Age? = none, status: Status? = none }
  where under_age is not some(end) or from_age < end, "describes nobody, since no age fits"

// A null is refused. Taken for no condition, it would widen the rule to more people.
Who is Json { null_is_none = false }

pub fn Who.describes(self, person: Person) -> Bool {
  claim result
    == (person.age >= @from_age
      and (@under_age is not some(end) or person.age < end)
      and (@status is not some(status) or person.statuses.has(status)))

  if person.age < @from_age { return false }
  if @under_age is some(end) and person.age >= end { return false }
  if @status is some(status) { person.statuses.has(status) } else { true }
}

internal fn Person.fits_any(self, whos: [Who]) -> Bool {
  claim result == any who in whos { who.describes(self) }

  whos.any(who => who.describes(self))
}

// With no `end`, it's whether this describes everyone.
pub fn Who.describes_all_under(self, end: Age?) -> Bool {
  end == 0 or Who { under_age: end }.is_covered_by([self])
}

// Whether the others, between them, describe everyone whom this does.
pub fn Who.is_covered_by(self, others: [Who]) -> Bool {
  claim result == every person: Person {
    not @describes(person) or any other in others { other.describes(person) }
  }

  var age = @from_age
  loop {
    invariant every person: Person {
      if @describes(person) and person.age < age {
        any other in others { other.describes(person) }
      }
    }

    // Of those of one age, the hardest to describe is someone who has no further status.
    statuses: List<Status> = if @status is some(status) { [status] } else { [] }
    youngest = Person { name: "Someone", age, statuses }
    if not @describes(youngest) { return true }
    covering = others.first_where(other => other.describes(youngest)) else return false
    age = covering.under_age else return true
  }
}
