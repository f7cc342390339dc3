// Tests a group's counted income against the limit for its size.
import ./counting { Counting, Parts, Room, known_parts, least_income }
import ./deductions { Deduction, Guess }
import ./expenses { Budget }
import ./money { BySize, Cents, Usd }
import ./offsets {
  Grains, Offset, Terms, grains_per_part, largest_income, left_after, net_income, terms_of,
}
import ./people { Job, Kind, Name, Person, Who }

// `by_size` begins with the limit for one person. Past its end, each further person adds
// `each_extra_person`, and without that a larger group has no limit to be tested against.
pub data Limits { by_size: BySize, each_extra_person: Usd? = none }

pub fn Limits.for_size(self, size: Size) -> Cents? {
  require size >= 1

  claim (result is none) == (size > @by_size.size and @each_extra_person is none)
  claim if result is some(limit) { limit == @cents_for(size) }

  if size <= @by_size.size { return i128(@by_size[size - 1].units) }
  extra = try @each_extra_person
  i128(@by_size[@by_size.size - 1].units) + i128(extra.units) * (size - @by_size.size)
}

spec fn Limits.cents_for(self, size: Int) -> Int {
  if @by_size.get(size - 1) is some(listed) { return listed.units }
  @by_size[@by_size.size - 1].units + (size - @by_size.size) * (@each_extra_person else 0).units
}

// The limits and deductions are for the same period as the disregards. A program's only test needs
// no name.
pub data IncomeTest {
  name: Name? = none,
  counting: Counting,
  limits: Limits,
  deductions: List<Deduction> = [],
  waived_for: List<Who> = [],
}

// Amounts for the test's period, from just the incomes and expenses that are known. The first two
// are rounded up, so `counted` is over `limit` just when the exact amount is.
pub data Totals {
  income: Cents,
  counted: Cents,
  limit: Cents,
  deducted: List<Cents> = [],  // What each deduction took, rounded down.
}

// How one group stands in one test.
pub data Worksheet {
  totals: Totals,
  is_income_known: Bool,  // No income that could count is unknown.
  // How much more income could be counted before the deductions. It's negative if the totals are
  // over.
  spare: Parts,
  // These two suppose that the unknown expenses are enormous. Then any income may pass.
  least_counted: Cents,
  most_spare: Parts?,
}

// Returns none if there's no limit for a group of this size.
internal fn IncomeTest.work_out(self, budget: Budget) -> Worksheet? {
  require not budget.members.is_empty()

  claim (result is not none) == @has_limit(budget.members.size)
  claim if result is some(sheet) { @is_worksheet(budget, sheet) }

  limit = try @limits.for_size(budget.members.size)
  var counted: Parts = 0, income: Parts = 0
  for member in budget.members {
    counted += @counting.least_counted(member)
    income += least_income(member)
  }

  known = @offsets(budget, :nothing)
  at_best = @offsets(budget, :enormous)
  allowed = limit * 100 * @counting.per.times_a_year
  largest = largest_income(known, allowed) else panic("known expenses have an amount")
  Worksheet {
    totals: Totals {
      income: @round_up(income * grains_per_part),
      counted: @round_up(net_income(known, counted)),
      limit,
      deducted: @itemize(known, counted),
    },
    is_income_known: budget.members.all(member => @counting.missing_kinds(member).is_empty()),
    spare: largest - counted,
    least_counted: @round_up(net_income(at_best, counted)),
    most_spare: largest_income(at_best, allowed).map(most => most - counted),
  }
}

fn IncomeTest.offsets(self, budget: Budget, guess: Guess) -> List<Offset> {
  require not budget.members.is_empty()

  claim terms_of(result) == @terms(budget, guess)

  @deductions.map(deduction => deduction.offset(@counting.per, budget, guess))
}

fn IncomeTest.itemize(self, known: [Offset], counted: Parts) -> List<Cents> {
  require counted >= 0

  claim @is_itemized(terms_of(known), counted, result)

  var deducted = List<Cents>()
  for at, offset in known {
    deducted.push(offset.taken_from(net_income(known[..at], counted)) / @grains_per_cent())
  }

  deducted
}

fn IncomeTest.grains_per_cent(self) -> Int { 100 * @counting.per.times_a_year * grains_per_part }

fn IncomeTest.round_up(self, grains: Grains) -> Cents {
  require grains >= 0

  claim @is_rounded_up(result, grains)

  (grains + @grains_per_cent() - 1) / @grains_per_cent()
}

// The room that this test leaves a job, in a group that passes it.
internal fn IncomeTest.room(self, sheet: Worksheet, person: Person, job: Job) -> Room {
  require sheet.spare >= 0

  sure = @counting.room(person, job, sheet.spare)
  if sheet.most_spare == sheet.spare { return sure }
  at_best = sheet.most_spare.map(spare => @counting.room(person, job, spare))
  if sure is :up_to(most) and at_best != sure { :at_least(most) } else { sure }
}

internal spec fn IncomeTest.has_limit(self, size: Int) -> Bool {
  size <= @limits.by_size.size or @limits.each_extra_person is not none
}

// What's counted of the known incomes, in Parts.
internal spec fn IncomeTest.counted(self, members: [Person]) -> Int {
  members.sum(member => @counting.counted(member))
}

internal spec fn IncomeTest.terms(self, budget: Budget, guess: Guess) -> [Terms] {
  @deductions.map(deduction => deduction.terms(@counting.per, budget, guess))
}

// The Grains that the deductions leave of the known incomes, if this many more Parts are counted.
internal spec fn IncomeTest.net(self, budget: Budget, added: Int, guess: Guess) -> Int {
  left_after(@terms(budget, guess), @counted(budget.members) + added)
}

// How far that is over the limit.
internal spec fn IncomeTest.excess(self, budget: Budget, added: Int, guess: Guess) -> Int {
  @net(budget, added, guess) - @in_grains(@limits.cents_for(budget.members.size))
}

internal spec fn IncomeTest.is_all_known(self, members: [Person]) -> Bool {
  every member in members {
    every kind: Kind { not @counting.is_missing(member, kind) }
  }
}

internal spec fn IncomeTest.surely_passes(self, budget: Budget) -> Bool {
  @is_all_known(budget.members) and @excess(budget, 0, :nothing) <= 0
}

internal spec fn IncomeTest.surely_fails(self, budget: Budget) -> Bool {
  @excess(budget, 0, :enormous) > 0
}

internal spec fn IncomeTest.is_worksheet(self, budget: Budget, sheet: Worksheet) -> Bool {
  @are_totals(budget, sheet.totals)
    and sheet.is_income_known == @is_all_known(budget.members)
    and @is_spare(budget, :nothing, sheet.spare)
    and @is_rounded_up(sheet.least_counted, @net(budget, 0, :enormous))
    and @is_spare(budget, :enormous, sheet.most_spare)
}

spec fn IncomeTest.is_spare(self, budget: Budget, guess: Guess, spare: Int?) -> Bool {
  every added: Int {
    (@excess(budget, added, guess) <= 0) == (spare is not some(most) or added <= most)
  }
}

// The figures that are shown are the group's own.
internal spec fn IncomeTest.are_totals(self, budget: Budget, totals: Totals) -> Bool {
  totals.limit == @limits.cents_for(budget.members.size)
    and @is_rounded_up(totals.counted, @net(budget, 0, :nothing))
    and @is_rounded_up(
      totals.income,
      budget.members.sum(member => known_parts(member)) * grains_per_part,
    )
    and @is_itemized(@terms(budget, :nothing), @counted(budget.members), totals.deducted)
}

spec fn IncomeTest.is_itemized(self, terms: [Terms], counted: Int, shown: [Cents]) -> Bool {
  shown.size == terms.size and every at, cents in shown {
    @in_grains(cents)
      <= terms[at].taken_from(left_after(terms[..at], counted))
      < @in_grains(cents + 1)
  }
}

// Whether `shown` is the least number of cents for each period that comes to this many Grains.
internal spec fn IncomeTest.is_rounded_up(self, shown: Int, grains: Int) -> Bool {
  @in_grains(shown - 1) < grains <= @in_grains(shown)
}

internal spec fn IncomeTest.in_grains(self, cents: Int) -> Int {
  cents * @counting.per.times_a_year * 100 * grains_per_part
}
