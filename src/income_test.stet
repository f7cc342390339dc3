// Tests a group's counted income against the limit for its size.
import ./counting { Counting, Parts, Room, known_parts, least_income }
import ./money { Cents, Usd }
import ./people { Job, Kind, Person }

// A limit that falls is a slip, such as a dropped digit, or 1,300 read as the two limits 1 and 300.
pub type BySize = List<Usd>
  where not it.is_empty(), "can't be empty",
    every i in 1..it.size { it[i - 1] <= it[i] },
    "can't fall as a group grows, so check each amount, and write 1,300 as 1300"

// `by_size` begins with the limit for one person. Past its end, each further person adds
// `each_extra_person`, and without that a larger group has no limit to be tested against.
pub data Limits { by_size: BySize, each_extra_person: Usd? = none }

pub fn Limits.for_size(self, size: Size) -> Cents? {
  require size >= 1

  claim (result is none) == (size > @by_size.size and @each_extra_person is none)
  claim if result is some(limit) { limit == @cents_for(size) }

  if size <= @by_size.size { return i128(@by_size[size - 1].units) }
  extra = try @each_extra_person
  i128(@by_size[@by_size.size - 1].units) + i128(extra.units) * (size - @by_size.size)
}

spec fn Limits.cents_for(self, size: Int) -> Int {
  if @by_size.get(size - 1) is some(listed) { return listed.units }
  @by_size[@by_size.size - 1].units + (size - @by_size.size) * (@each_extra_person else 0).units
}

// The limits are for the same period as the disregards.
pub data IncomeTest { counting: Counting, limits: Limits }

// Amounts for the test's period. The first two only have the incomes that are known. They're
// rounded up, so `counted` is over `limit` just when the exact amount is.
pub data Totals { income: Cents, counted: Cents, limit: Cents }

// `member` is a position among the people who were tested.
pub data Missing { member: Size, kinds: List<Kind> }

// The room that one job has, if no other income in the group changes.
pub data Headroom { member: Size, job: Job, room: Room }

pub type Verdict =
  | within(Totals, List<Headroom>)
  | over(Totals, List<Missing>)       // What's missing could only add to it.
  | undecided(Totals, List<Missing>)  // It depends on what's missing.
  | no_limit                          // The program gives no limit for a group of this size.

pub fn IncomeTest.judge(self, members: [Person]) -> Verdict {
  require not members.is_empty()

  claim @is_verdict(members, result)

  // The figures that are shown are the group's own, and agree with the verdict.
  claim if result is :within(totals, _) | :over(totals, _) | :undecided(totals, _) {
    totals.limit == @limits.cents_for(members.size)
      and @is_rounded_up(totals.counted, members.sum(member => @counting.counted(member)))
      and @is_rounded_up(totals.income, members.sum(member => known_parts(member)))
  }

  claim if result is :within(totals, _) { totals.counted <= totals.limit }
  claim if result is :over(totals, _) { totals.counted > totals.limit }

  limit = @limits.for_size(members.size) else return :no_limit
  parts_per_cent = 100 * @counting.per.times_a_year
  var counted: Parts = 0, income: Parts = 0
  for member in members {
    counted += @counting.least_counted(member)
    income += least_income(member)
  }

  totals = Totals {
    income: divide_up(income, parts_per_cent),
    counted: divide_up(counted, parts_per_cent),
    limit,
  }

  missing = @find_missing(members)
  spare = limit * parts_per_cent - counted
  if spare < 0 { return :over(totals, missing) }
  if not missing.is_empty() { return :undecided(totals, missing) }
  :within(totals, @find_headrooms(members, spare))
}

fn IncomeTest.find_missing(self, members: [Person]) -> List<Missing> {
  claim result.is_empty() == @is_all_known(members)
  claim @names_all_missing(members, result)

  var missing = List<Missing>()
  for member, person in members {
    kinds = @counting.missing_kinds(person)
    if not kinds.is_empty() { missing.push(Missing { member, kinds }) }
  }

  missing
}

fn IncomeTest.find_headrooms(self, members: [Person], spare: Parts) -> List<Headroom> {
  require spare >= 0

  claim @are_headrooms(members, spare, result)

  var headrooms = List<Headroom>()
  for member, person in members {
    invariant @are_headrooms(members[..member], spare, headrooms)

    headrooms.append(person.jobs()
      .map(job => Headroom { member, job, room: @counting.room(person, job, spare) }))
  }

  headrooms
}

fn divide_up(parts: Parts, parts_per_cent: Int) -> Cents {
  (parts + parts_per_cent - 1) / parts_per_cent
}

// All that a verdict says of a group, apart from its totals.
pub spec fn IncomeTest.is_verdict(self, members: [Person], verdict: Verdict) -> Bool {
  if members.size > @limits.by_size.size and @limits.each_extra_person is none {
    return verdict is :no_limit
  }

  spare = @spare(members)
  match verdict {
    :within(_, headrooms) =>
      spare >= 0 and @is_all_known(members) and @are_headrooms(members, spare, headrooms)
    :undecided(_, missing) =>
      spare >= 0 and not @is_all_known(members) and @names_all_missing(members, missing)
    :over(_, missing) => spare < 0 and @names_all_missing(members, missing)
    :no_limit => false
  }
}

// The limit less what's counted of the known incomes, in Parts.
pub spec fn IncomeTest.spare(self, members: [Person]) -> Int {
  @limits.cents_for(members.size) * 100 * @counting.per.times_a_year
    - members.sum(member => @counting.counted(member))
}

pub spec fn IncomeTest.is_all_known(self, members: [Person]) -> Bool {
  every member in members {
    every kind: Kind { not @counting.is_missing(member, kind) }
  }
}

// Each member who has something still to find out is listed once, with just those kinds of income.
pub spec fn IncomeTest.names_all_missing(self, members: [Person], missing: [Missing]) -> Bool {
  (every gap in missing {
    gap.member < members.size and not gap.kinds.is_empty() and every kind: Kind {
      gap.kinds.has(kind) == @counting.is_missing(members[gap.member], kind)
    }
  })
    and (every i in 0..missing.size, j in 0..i { missing[j].member < missing[i].member })
    and every member in 0..members.size {
      every kind: Kind {
        if @counting.is_missing(members[member], kind) {
          any gap in missing { gap.member == member }
        }
      }
    }
}

// Whether `shown` is the least number of cents for each period that comes to this many Parts.
pub spec fn IncomeTest.is_rounded_up(self, shown: Int, parts: Int) -> Bool {
  parts_per_cent = 100 * @counting.per.times_a_year
  (shown - 1) * parts_per_cent < parts <= shown * parts_per_cent
}

pub spec fn IncomeTest.are_headrooms(
  self,
  members: [Person],
  spare: Int,
  headrooms: [Headroom],
) -> Bool {
  (every headroom in headrooms {
    headroom.member < members.size
      and members[headroom.member].has_job(headroom.job)
      and @counting.is_room(members[headroom.member], headroom.job, spare, headroom.room)
  })
    and (every member in 0..members.size {
      any headroom in headrooms { headroom.member == member }
    })
    and every member in 0..members.size {
      every job: Job {
        if members[member].has_job(job) {
          any headroom in headrooms { headroom.member == member and headroom.job == job }
        }
      }
    }
}
