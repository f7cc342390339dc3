// Tests a group's counted income against the limit for its size.
import json { Json }
import ./counting { Counting, Parts, known_parts, larger_raise_adds_more, known_income }
import ./deductions { Deduction, Guess }
import ./expenses { Budget }
import ./money { BySize, Cents, Usd }
import ./offsets {
  Grains, Offset, Terms, grains_per_part, is_largest, largest_divides_incomes, largest_income,
  leaves_no_more, left_after, net_income, terms_of,
}
import ./people { Job, Kind, Name, Person, Who }
import ./room { Room }

// `by_size` begins with the limit for one person. Past its end, each further person adds
// `each_extra_person`, and without that a larger group has no limit to be tested against.
pub data Limits { by_size: BySize, each_extra_person: Usd? = none }

// For a caller who reads Limits from their own JSON. A null is refused, as it is in the programs'
// file. Taken for no `each_extra_person`, it would leave large groups untested.
Limits is Json { null_is_none = false }

pub fn Limits.for_size(self, size: Size) -> Cents? {
  require size >= 1

  claim (result is none) == (size > @by_size.size and @each_extra_person is none)
  claim if result is some(limit) { limit == @cents_for(size) }

  if size <= @by_size.size { return i128(@by_size[size - 1].units) }
  extra = try @each_extra_person
  i128(@by_size[@by_size.size - 1].units) + i128(extra.units) * (size - @by_size.size)
}

spec fn Limits.cents_for(self, size: Int) -> Int {
  if @by_size.get(size - 1) is some(listed) { return listed.units }
  @by_size[@by_size.size - 1].units + (size - @by_size.size) * (@each_extra_person else 0).units
}

// The limits and deductions are for the same period as the disregards. A program's only test needs
// no name.
pub data IncomeTest {
  name: Name? = none,
  counting: Counting,
  limits: Limits,
  deductions: List<Deduction> = [],
  waived_for: List<Who> = [],
}

// Amounts for the test's period, from just the incomes and expenses that are known. The first two
// are rounded up, so `counted` is over `limit` just when the exact amount is.
pub data Totals {
  income: Cents,
  counted: Cents,
  limit: Cents,
  deducted: List<Cents> = [],  // What each deduction took, rounded down.
  flat: List<Size> = [],       // The positions of those that took their flat amount.
}

// How one group stands in one test.
pub data Worksheet {
  totals: Totals,
  is_income_known: Bool,  // No income that could count is unknown.
  // How much more income could be counted before the deductions. It's negative if the totals are
  // over.
  spare: Parts,
  // These two are `totals.counted` and `spare` if the unknown expenses are enormous. There's no
  // `most_spare` if any income would then pass.
  least_after_deductions: Cents,
  most_spare: Parts?,
}

// Returns none if there's no limit for a group of this size.
internal fn IncomeTest.work_out(self, budget: Budget) -> Worksheet? {
  require not budget.members.is_empty()

  claim (result is not none) == @has_limit(budget.members.size)
  claim if result is some(sheet) { @is_worksheet(budget, sheet) }

  limit = try @limits.for_size(budget.members.size)
  var counted: Parts = 0, income: Parts = 0
  for member in budget.members {
    counted += @counting.after_disregards(member)
    income += known_income(member)
  }

  prove income == budget.members.sum(member => known_parts(member))
  known = @offsets(budget, :nothing)
  at_best = @offsets(budget, :enormous)
  allowed = limit * 100 * @counting.per.times_a_year
  largest = largest_income(known, allowed) else panic("known expenses have an amount")
  most_spare = largest_income(at_best, allowed).map(most => most - counted)
  (deducted, flat) = @itemize(budget, known, counted)
  Worksheet {
    totals: Totals {
      income: @round_up(income * grains_per_part),
      counted: @round_up(net_income(known, counted)),
      limit,
      deducted,
      flat,
    },
    is_income_known: budget.members.all(member => @counting.knows_all_of(member)),
    spare: largest - counted,
    least_after_deductions: @round_up(net_income(at_best, counted)),
    most_spare,
  }
}

fn IncomeTest.offsets(self, budget: Budget, guess: Guess) -> List<Offset> {
  require not budget.members.is_empty()

  claim @are_offsets(budget, guess, result)

  @deductions.map(deduction => deduction.offset(@counting.per, budget, guess))
}

// Takes each deduction in turn off what's counted. Returns what each took, and the positions of
// those that took their flat amount.
fn IncomeTest.itemize(
  self,
  budget: Budget,
  known: [Offset],
  counted: Parts,
) -> (List<Cents>, List<Size>) {
  proved require @are_offsets(budget, :nothing, known), counted == @counted(budget.members)

  claim @is_itemized(terms_of(known), counted, result.0)
  claim @are_flat(budget, result.1)

  var left = counted * grains_per_part, deducted = List<Cents>(), flat = List<Size>()
  for at, offset in known {
    invariant left == @left_before(budget, at)
    invariant every each: Size { flat.has(each) == (each < at and @takes_flat(budget, each)) }

    taken = offset.taken_from(left)
    deducted.push(taken / @grains_per_cent())

    // If real expenses take as much as the flat amount would, the deduction is theirs.
    if offset.flat > 0 and (not offset.has_expense or offset.taken_without_flat(left) < taken) {
      flat.push(at)
    }

    left -= taken
  }

  (deducted, flat)
}

fn IncomeTest.grains_per_cent(self) -> Int { 100 * @counting.per.times_a_year * grains_per_part }

fn IncomeTest.round_up(self, grains: Grains) -> Cents {
  require grains >= 0

  claim @is_rounded_up(result, grains)

  (grains + @grains_per_cent() - 1) / @grains_per_cent()
}

// The room that this test leaves a job, in a group that passes it.
internal fn IncomeTest.room(self, sheet: Worksheet, person: Person, job: Job) -> Room {
  require 0 <= sheet.spare <= (sheet.most_spare else sheet.spare)

  claim (result == :unlimited) == @counting.ignores(person, job.kind)
  claim if result.figure() is some(most) {
    @counting.is_raise_within(person, job, sheet.spare, most)
      and (result is :up_to(_))
        == (sheet.most_spare is some(spare) and spare < @counting.added_by(person, job, most + 1))
  }

  // The figure goes by the known expenses alone, so it's sure to pass.
  most = @counting.raise_within(person, job, sheet.spare) else return :unlimited

  // It's exact only if enormous unknown expenses would give the same figure, so ask again for
  // those. More to spare isn't enough to tell, since it may not come to a cent of this job's pay.
  most_spare = sheet.most_spare else return :at_least(most)
  if most_spare == sheet.spare { return :up_to(most) }
  at_best = @counting.raise_within(person, job, most_spare)
  proof larger_raise_adds_more(@counting, person, job, most + 1, at_best else 0)
  proof larger_raise_adds_more(@counting, person, job, (at_best else 0) + 1, most)
  if at_best == most { :up_to(most) } else { :at_least(most) }
}

internal spec fn IncomeTest.has_limit(self, size: Int) -> Bool {
  size <= @limits.by_size.size or @limits.each_extra_person is not none
}

// What's counted of the known incomes, in Parts.
internal spec fn IncomeTest.counted(self, members: [Person]) -> Int {
  members.sum(member => @counting.counted(member))
}

internal spec fn IncomeTest.terms(self, budget: Budget, guess: Guess) -> [Terms] {
  @deductions.map(deduction => deduction.terms(@counting.per, budget, guess))
}

spec fn IncomeTest.are_offsets(self, budget: Budget, guess: Guess, offsets: [Offset]) -> Bool {
  terms_of(offsets) == @terms(budget, guess) and every at, offset in offsets {
    offset.has_expense == @deductions[at].has_expense(budget, guess)
  }
}

// The Grains that the deductions leave of the known incomes, if this many more Parts are counted.
internal spec fn IncomeTest.net(self, budget: Budget, added: Int, guess: Guess) -> Int {
  left_after(@terms(budget, guess), @counted(budget.members) + added)
}

// How far that is over the limit.
internal spec fn IncomeTest.excess(self, budget: Budget, added: Int, guess: Guess) -> Int {
  @net(budget, added, guess) - @in_grains(@limits.cents_for(budget.members.size))
}

internal spec fn IncomeTest.is_all_known(self, members: [Person]) -> Bool {
  every member in members {
    every kind: Kind { not @counting.is_missing(member, kind) }
  }
}

internal spec fn IncomeTest.surely_passes(self, budget: Budget) -> Bool {
  @is_all_known(budget.members) and @excess(budget, 0, :nothing) <= 0
}

internal spec fn IncomeTest.surely_fails(self, budget: Budget) -> Bool {
  @excess(budget, 0, :enormous) > 0
}

internal spec fn IncomeTest.is_worksheet(self, budget: Budget, sheet: Worksheet) -> Bool {
  @are_totals(budget, sheet.totals)
    and sheet.is_income_known == @is_all_known(budget.members)
    and @is_spare(budget, :nothing, sheet.spare)
    and @is_rounded_up(sheet.least_after_deductions, @net(budget, 0, :enormous))
    and @is_spare(budget, :enormous, sheet.most_spare)
}

spec fn IncomeTest.is_spare(self, budget: Budget, guess: Guess, spare: Int?) -> Bool {
  limit = @in_grains(@limits.cents_for(budget.members.size))
  is_largest(@terms(budget, guess), limit, @with_spare(budget, spare))
}

spec fn IncomeTest.with_spare(self, budget: Budget, spare: Int?) -> Int? {
  @counted(budget.members) + try spare
}

// The figures that are shown are the group's own.
internal spec fn IncomeTest.are_totals(self, budget: Budget, totals: Totals) -> Bool {
  totals.limit == @limits.cents_for(budget.members.size)
    and @is_rounded_up(totals.counted, @net(budget, 0, :nothing))
    and @is_rounded_up(
      totals.income,
      budget.members.sum(member => known_parts(member)) * grains_per_part,
    )
    and @is_itemized(@terms(budget, :nothing), @counted(budget.members), totals.deducted)
    and @are_flat(budget, totals.flat)
}

spec fn IncomeTest.are_flat(self, budget: Budget, marked: [Size]) -> Bool {
  every at: Size { marked.has(at) == @takes_flat(budget, at) }
}

spec fn IncomeTest.takes_flat(self, budget: Budget, at: Size) -> Bool {
  some(:expense(rule)) = @deductions.get(at) else return false
  terms = @terms(budget, :nothing)[at]
  left = @left_before(budget, at)
  terms.flat > 0
    and (rule.known(budget) == 0 or terms.taken_without_flat(left) < terms.taken_from(left))
}

// The Grains that the first `at` deductions leave, going by the known amounts.
internal spec fn IncomeTest.left_before(self, budget: Budget, at: Size) -> Int {
  left_after(@terms(budget, :nothing).first_items(at), @counted(budget.members))
}

spec fn IncomeTest.is_itemized(self, terms: [Terms], counted: Int, shown: [Cents]) -> Bool {
  shown.size == terms.size and every at, cents in shown {
    @in_grains(cents)
      <= terms[at].taken_from(left_after(terms[..at], counted))
      < @in_grains(cents + 1)
  }
}

// Whether `shown` is the least number of cents for each period that comes to this many Grains.
internal spec fn IncomeTest.is_rounded_up(self, shown: Int, grains: Int) -> Bool {
  @in_grains(shown - 1) < grains <= @in_grains(shown)
}

internal spec fn IncomeTest.in_grains(self, cents: Int) -> Int {
  cents * @counting.per.times_a_year * 100 * grains_per_part
}

pub proof fn unknown_expenses_can_only_help(rules: IncomeTest, budget: Budget, added: Int) {
  claim rules.net(budget, added, :enormous) <= rules.net(budget, added, :nothing)

  spec income = rules.counted(budget.members) + added
  leaves_no_more(rules.terms(budget, :nothing), rules.terms(budget, :enormous), income, income)
}

pub proof fn larger_raise_leaves_more(
  rules: IncomeTest,
  budget: Budget,
  person: Person,
  job: Job,
  less: Int,
  more: Int,
  guess: Guess,
) {
  spec smaller = rules.counting.added_by(person, job, less)
  spec larger = rules.counting.added_by(person, job, more)

  claim if less <= more {
    rules.excess(budget, smaller, guess) <= rules.excess(budget, larger, guess)
  }

  spec terms = rules.terms(budget, guess)
  spec income = rules.counted(budget.members)
  larger_raise_adds_more(rules.counting, person, job, less, more)
  leaves_no_more(terms, terms, income + larger, income + smaller)
}

// What the figures say of the verdict.
internal spec fn IncomeTest.agrees_with(self, budget: Budget, sheet: Worksheet) -> Bool {
  least = sheet.least_after_deductions - sheet.totals.limit
  excess = @excess(budget, 0, :nothing)
  (sheet.spare >= 0) == (excess <= 0)
    and (sheet.totals.counted <= sheet.totals.limit) == (excess <= 0)
    and (least > 0) == @surely_fails(budget)
    and @is_rounded_up(least, @excess(budget, 0, :enormous))
    and sheet.least_after_deductions <= sheet.totals.counted
    and (sheet.least_after_deductions < sheet.totals.counted) == (excess > @in_grains(least))
    and sheet.spare <= (sheet.most_spare else sheet.spare)
}

pub proof fn worksheet_agrees(rules: IncomeTest, budget: Budget, sheet: Worksheet) {
  require rules.is_worksheet(budget, sheet)

  claim rules.agrees_with(budget, sheet)

  unknown_expenses_can_only_help(rules, budget, 0)
  unknown_expenses_can_only_help(rules, budget, sheet.spare)
  spares_are_exact(rules, budget, sheet, 0)
}

pub proof fn spares_are_exact(rules: IncomeTest, budget: Budget, sheet: Worksheet, added: Int) {
  require rules.is_worksheet(budget, sheet)

  claim (rules.excess(budget, added, :nothing) <= 0) == (added <= sheet.spare)
  claim (rules.excess(budget, added, :enormous) <= 0)
    == (sheet.most_spare is not some(most) or added <= most)

  spec limit = rules.in_grains(rules.limits.cents_for(budget.members.size))
  spec income = rules.counted(budget.members) + added
  largest_divides_incomes(
    rules.terms(budget, :nothing),
    limit,
    rules.with_spare(budget, sheet.spare),
    income,
  )
}
