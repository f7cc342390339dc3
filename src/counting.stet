// Works out how much of a person's income a program counts, and how much it disregards.
import ./money { Cents, Period, Usd }
import ./people { Income, Job, Kind, Person, Who }

pub type Percent = Int where 0 <= it <= 100
pub type Kinds = List<Kind> where not it.is_empty(), "can't be empty"

// Hundredths of a cent a year. A whole percentage of any income is a whole number of these.
pub type Parts = i128

// Leaves out the `first` part of a person's income of these kinds, and a `percent` of the rest.
// With no `kinds` it covers them all.
pub data Disregard { kinds: Kinds? = none, of: Who = Who {}, first: Usd = 0, percent: Percent = 0 }

pub fn Disregard.covers(self, kind: Kind) -> Bool {
  if @kinds is some(kinds) { kinds.has(kind) } else { true }
}

// Each income falls under the earliest disregard that fits it. Their amounts are for each `per`.
pub data Counting { per: Period, disregards: List<Disregard> }

// A person's incomes that fall under one disregard are added up in a pool, which has that
// disregard's position. One more pool, after those, has the incomes that are counted in full.
type Pool = Size

fn Counting.pool_of(self, person: Person, kind: Kind) -> Pool {
  @disregards.find_where(rule => rule.covers(kind) and rule.of.describes(person))
    else @disregards.size
}

// How much of a pool is left out each year before any is counted.
fn Counting.allowance(self, pool: Pool) -> Cents {
  if pool < @disregards.size { money.yearly(@disregards[pool].first, @per) } else { 0 }
}

fn Counting.percent_counted(self, pool: Pool) -> Percent {
  if pool < @disregards.size { 100 - @disregards[pool].percent } else { 100 }
}

fn Counting.known_in_pool(self, person: Person, pool: Pool) -> Cents {
  var total: Cents = 0
  for income in person.listed_incomes() {
    if @pool_of(person, income.kind) == pool and income.yearly() is some(cents) { total += cents }
  }

  total
}

// What's counted of the incomes whose amounts are known. It's the whole of what's counted only if
// `missing_kinds` is empty, and otherwise it's the least that the whole could be.
pub fn Counting.least_counted(self, person: Person) -> Parts {
  var total: Parts = 0
  for pool in 0..@disregards.size + 1 {
    total += max(@known_in_pool(person, pool) - @allowance(pool), 0) * @percent_counted(pool)
  }

  total
}

// Whether no amount of this kind of income would be counted for this person.
pub fn Counting.ignores(self, person: Person, kind: Kind) -> Bool {
  @percent_counted(@pool_of(person, kind)) == 0
}

// The kinds of income whose amounts aren't known, and could be counted.
pub fn Counting.missing_kinds(self, person: Person) -> List<Kind> {
  Kind.all.filter(kind => person.has_unknown(kind) and not @ignores(person, kind))
}

// How much more a job could pay, for each of its own pay periods.
pub type Room = up_to(Cents) | unlimited

// The largest raise that adds no more than `spare` to what's counted.
pub fn Counting.room(self, person: Person, job: Job, spare: Parts) -> Room {
  require spare >= 0

  pool = @pool_of(person, job.kind)
  percent = @percent_counted(pool)
  if percent == 0 { return :unlimited }
  unused_allowance = max(@allowance(pool) - @known_in_pool(person, pool), 0)
  :up_to((unused_allowance + spare / percent) / job.per.times_a_year)
}
