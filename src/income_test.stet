// Tests a group's counted income against the limit for its size.
import ./counting { Counting, Parts, known_parts, least_income }
import ./expenses { Budget }
import ./money { BySize, Cents, Usd }
import ./people { Kind, Name, Person, Who }

// `by_size` begins with the limit for one person. Past its end, each further person adds
// `each_extra_person`, and without that a larger group has no limit to be tested against.
pub data Limits { by_size: BySize, each_extra_person: Usd? = none }

pub fn Limits.for_size(self, size: Size) -> Cents? {
  require size >= 1

  claim (result is none) == (size > @by_size.size and @each_extra_person is none)
  claim if result is some(limit) { limit == @cents_for(size) }

  if size <= @by_size.size { return i128(@by_size[size - 1].units) }
  extra = try @each_extra_person
  i128(@by_size[@by_size.size - 1].units) + i128(extra.units) * (size - @by_size.size)
}

spec fn Limits.cents_for(self, size: Int) -> Int {
  if @by_size.get(size - 1) is some(listed) { return listed.units }
  @by_size[@by_size.size - 1].units + (size - @by_size.size) * (@each_extra_person else 0).units
}

// The limits are for the same period as the disregards. A program's only test needs no name.
pub data IncomeTest {
  name: Name? = none,
  counting: Counting,
  limits: Limits,
  waived_for: List<Who> = [],
}

// Amounts for the test's period. The first two only have the incomes that are known. They're
// rounded up, so `counted` is over `limit` just when the exact amount is.
pub data Totals { income: Cents, counted: Cents, limit: Cents }

// How one group stands in one test.
pub data Worksheet {
  totals: Totals,
  is_income_known: Bool,  // Nothing that could count is unknown.
  spare: Parts,           // How much more could be counted. It's negative if the totals are over.
}

// Returns none if there's no limit for a group of this size.
internal fn IncomeTest.work_out(self, budget: Budget) -> Worksheet? {
  require not budget.members.is_empty()

  claim (result is not none) == @has_limit(budget.members.size)
  claim if result is some(sheet) { @is_worksheet(budget, sheet) }

  limit = try @limits.for_size(budget.members.size)
  parts_per_cent = 100 * @counting.per.times_a_year
  var counted: Parts = 0, income: Parts = 0
  for member in budget.members {
    counted += @counting.least_counted(member)
    income += least_income(member)
  }

  Worksheet {
    totals: Totals {
      income: divide_up(income, parts_per_cent),
      counted: divide_up(counted, parts_per_cent),
      limit,
    },
    is_income_known: budget.members.all(member => @counting.missing_kinds(member).is_empty()),
    spare: limit * parts_per_cent - counted,
  }
}

fn divide_up(parts: Parts, parts_per_cent: Int) -> Cents {
  (parts + parts_per_cent - 1) / parts_per_cent
}

internal spec fn IncomeTest.has_limit(self, size: Int) -> Bool {
  size <= @limits.by_size.size or @limits.each_extra_person is not none
}

// What's counted of the known incomes, in Parts.
internal spec fn IncomeTest.counted(self, members: [Person]) -> Int {
  members.sum(member => @counting.counted(member))
}

// How far over the limit the known incomes are, if this many more Parts are counted.
internal spec fn IncomeTest.excess(self, budget: Budget, added: Int) -> Int {
  @counted(budget.members)
    + added
    - @limits.cents_for(budget.members.size) * 100 * @counting.per.times_a_year
}

internal spec fn IncomeTest.is_all_known(self, members: [Person]) -> Bool {
  every member in members {
    every kind: Kind { not @counting.is_missing(member, kind) }
  }
}

internal spec fn IncomeTest.surely_passes(self, budget: Budget) -> Bool {
  @is_all_known(budget.members) and @excess(budget, 0) <= 0
}

internal spec fn IncomeTest.surely_fails(self, budget: Budget) -> Bool { @excess(budget, 0) > 0 }

internal spec fn IncomeTest.is_worksheet(self, budget: Budget, sheet: Worksheet) -> Bool {
  @are_totals(budget, sheet.totals)
    and sheet.is_income_known == @is_all_known(budget.members)
    and sheet.spare == -@excess(budget, 0)
}

// The figures that are shown are the group's own.
internal spec fn IncomeTest.are_totals(self, budget: Budget, totals: Totals) -> Bool {
  totals.limit == @limits.cents_for(budget.members.size)
    and @is_rounded_up(totals.counted, @counted(budget.members))
    and @is_rounded_up(totals.income, budget.members.sum(member => known_parts(member)))
}

// Whether `shown` is the least number of cents for each period that comes to this many Parts.
internal spec fn IncomeTest.is_rounded_up(self, shown: Int, parts: Int) -> Bool {
  parts_per_cent = 100 * @counting.per.times_a_year
  (shown - 1) * parts_per_cent < parts <= shown * parts_per_cent
}
