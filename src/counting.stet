// Works out how much of a person's income a program counts, and how much it disregards.
import json { Json }
import ./money { Cents, Period, Usd }
import ./people { Income, Job, Kind, Person, Who }
import ./room { Room }

pub type Percent = Int where 0 <= it <= 100
pub type Kinds = List<Kind> where not it.is_empty(), "can't be empty"

// Hundredths of a cent a year. A whole percentage of any income is a whole number of these.
pub type Parts = i128

// Leaves out the `first` part of a person's income of these kinds, and a `percent` of the rest.
// With no `kinds` it covers them all.
pub data Disregard { kinds: Kinds? = none, of: Who = Who {}, first: Usd = 0, percent: Percent = 0 }
  where first > 0 or percent > 0, "leaves nothing out, so it needs `first` or `percent`"

// A null is refused. Taken for no `kinds`, it would disregard every kind of income.
Disregard is Json { null_is_none = false }

pub fn Disregard.covers(self, kind: Kind) -> Bool {
  claim result == (@kinds is not some(listed) or listed.has(kind))

  if @kinds is some(kinds) { kinds.has(kind) } else { true }
}

// Whether this would keep a later disregard from ever applying to a kind that it was written for.
pub fn Disregard.hides(self, later: Disregard) -> Bool {
  is_for_the_rest =
    later.kinds is none and @kinds is not none and (later.of == @of or @percent == 100)
  if @has_same_effect(later) or is_for_the_rest { return false }
  later.of.is_covered_by([@of]) and Kind.all.any(kind => @covers(kind) and later.covers(kind))
}

// Whether the earlier disregards, between them, take every income that this one was written for.
pub fn Disregard.is_unused_after(self, earlier: [Disregard]) -> Bool {
  rivals = earlier.filter(rule => not rule.has_same_effect(self))
  Kind.all.filter(kind => @covers(kind)).all(kind => {
    @of.is_covered_by(rivals.filter(rule => rule.covers(kind)).map(rule => rule.of))
  })
}

// Whether it makes no difference which of the two an income falls under.
fn Disregard.has_same_effect(self, other: Disregard) -> Bool {
  @percent == 100 and other.percent == 100
}

// Each income falls under the earliest disregard that fits it. Their amounts are for each `per`.
pub data Counting { per: Period, disregards: List<Disregard> }

// A person's incomes that fall under one disregard are added up in a pool, which has that
// disregard's position. One more pool, after those, has the incomes that are counted in full.
pub type Pool = Size

pub fn Counting.pool_of(self, person: Person, kind: Kind) -> Pool {
  claim result <= @disregards.size
  claim @disregards.get(result) is not some(rule)
    or (rule.covers(kind) and rule.of.describes(person))
  claim every earlier in @disregards[..result] {
    not earlier.covers(kind) or not earlier.of.describes(person)
  }

  @disregards.find_where(rule => rule.covers(kind) and rule.of.describes(person))
    else @disregards.size
}

// How much of a pool is left out each year before any is counted.
fn Counting.allowance(self, pool: Pool) -> Cents {
  if pool < @disregards.size { money.yearly(@disregards[pool].first, @per) } else { 0 }
}

fn Counting.percent_counted(self, pool: Pool) -> Percent {
  if pool < @disregards.size { 100 - @disregards[pool].percent } else { 100 }
}

fn Counting.known_in_pool(self, person: Person, pool: Pool) -> Cents {
  claim result == @pooled(person, pool)

  var total: Cents = 0
  for kind in Kind.all {
    if @pool_of(person, kind) == pool { total += person.known_yearly(kind) }
  }

  total
}

// What the disregards leave of the incomes whose amounts are known, before any deduction. Unless
// `missing_kinds` is empty, more could be counted.
internal fn Counting.after_disregards(self, person: Person) -> Parts {
  claim result == @counted(person)

  var total: Parts = 0
  for pool in 0..@disregards.size + 1 {
    invariant total == range_list(0, pool).sum(done => @counted_in(person, done))

    total += max(@known_in_pool(person, pool) - @allowance(pool), 0) * @percent_counted(pool)
  }

  total
}

// The incomes whose amounts are known, with nothing disregarded.
pub fn known_income(person: Person) -> Parts {
  claim result == known_parts(person)

  100 * Kind.all.sum(kind => person.known_yearly(kind))
}

// Whether no amount of this kind of income would be counted for this person.
pub fn Counting.ignores(self, person: Person, kind: Kind) -> Bool {
  @percent_counted(@pool_of(person, kind)) == 0
}

// The kinds of income whose amounts aren't known, and could be counted.
pub fn Counting.missing_kinds(self, person: Person) -> List<Kind> {
  claim every kind: Kind { result.has(kind) == @is_missing(person, kind) }

  Kind.all.filter(kind => person.has_unknown(kind) and not @ignores(person, kind))
}

internal fn Counting.knows_all_of(self, person: Person) -> Bool {
  claim result == every kind: Kind { not @is_missing(person, kind) }

  @missing_kinds(person).first() is none
}

// The largest raise that adds no more than `spare` to what's counted, for each of the job's pay
// periods. Returns none if no amount of its pay is counted.
internal fn Counting.raise_within(self, person: Person, job: Job, spare: Parts) -> Cents? {
  require spare >= 0

  claim @is_raise_within(person, job, spare, result)

  pool = @pool_of(person, job.kind)
  percent = @percent_counted(pool)
  if percent == 0 { return none }
  unused = @allowance(pool) - @known_in_pool(person, pool)
  most = largest_raise(unused, percent, spare, job.per)
  proof raise_past_allowance(self, person, job, most)
  proof raise_past_allowance(self, person, job, most + 1)
  most
}

// The same as a Room, for the library's callers.
pub fn Counting.room(self, person: Person, job: Job, spare: Parts) -> Room {
  require spare >= 0

  claim result is :up_to(_) | :unlimited and @is_raise_within(person, job, spare, result.figure())

  :up_to(@raise_within(person, job, spare) else return :unlimited)
}

// `unused` is what's left of the allowance each year, which is negative once income has passed it.
fn largest_raise(unused: Cents, percent: Percent, spare: Parts, per: Period) -> Cents {
  require percent > 0, spare >= 0

  claim result >= 0
  claim (result * per.times_a_year - max(unused, 0)) * percent <= spare
  claim ((result + 1) * per.times_a_year - max(unused, 0)) * percent > spare

  (max(unused, 0) + spare / percent) / per.times_a_year
}

pub spec fn known_parts(person: Person) -> Int { 100 * Kind.all.sum(kind => person.known(kind)) }

pub spec fn Counting.pooled(self, person: Person, pool: Int) -> Int {
  Kind.all.sum(kind => if @pool_of(person, kind) == pool { person.known(kind) } else { 0 })
}

// What's counted of a pool that holds this many cents a year.
pub spec fn Counting.share(self, pool: Int, cents: Int) -> Int {
  claim result >= 0

  rule = @disregards.get(pool) else return max(cents, 0) * 100
  max(cents - rule.first.units * @per.times_a_year, 0) * (100 - rule.percent)
}

pub spec fn Counting.counted_in(self, person: Person, pool: Int) -> Int {
  @share(pool, @pooled(person, pool))
}

pub spec fn Counting.counted(self, person: Person) -> Int {
  claim result >= 0

  range_list(0, @disregards.size + 1).sum(pool => @counted_in(person, pool))
}

pub spec fn Counting.is_missing(self, person: Person, kind: Kind) -> Bool {
  person.has_unknown(kind) and not @ignores(person, kind)
}

// How much more is counted if the job pays this many cents more in each of its periods.
pub spec fn Counting.added_by(self, person: Person, job: Job, raise: Int) -> Int {
  pool = @pool_of(person, job.kind)
  cents = @pooled(person, pool)
  @share(pool, cents + raise * job.per.times_a_year) - @share(pool, cents)
}

pub spec fn Counting.is_raise_within(
  self,
  person: Person,
  job: Job,
  spare: Int,
  raise: Int?,
) -> Bool {
  most = raise else return @ignores(person, job.kind)
  most >= 0 and @added_by(person, job, most) <= spare < @added_by(person, job, most + 1)
}

// A raise first fills what's left of the allowance, and a percentage of the rest is counted.
proof fn raise_past_allowance(rules: Counting, person: Person, job: Job, raise: Int) {
  require raise >= 0

  spec pool = rules.pool_of(person, job.kind)
  spec unused = max(rules.allowance(pool) - rules.pooled(person, pool), 0)

  claim rules.added_by(person, job, raise)
    == max(raise * job.per.times_a_year - unused, 0) * rules.percent_counted(pool)
}

pub proof fn more_counts_for_more(rules: Counting, pool: Int, less: Int, more: Int) {
  claim if less <= more { rules.share(pool, less) <= rules.share(pool, more) }
}

pub proof fn larger_raise_adds_more(
  rules: Counting,
  person: Person,
  job: Job,
  less: Int,
  more: Int,
) {
  claim if less <= more {
    rules.added_by(person, job, less) <= rules.added_by(person, job, more)
  }

  spec pool = rules.pool_of(person, job.kind)
  spec cents = rules.pooled(person, pool)
  spec times = job.per.times_a_year
  more_counts_for_more(rules, pool, cents + less * times, cents + more * times)
}
