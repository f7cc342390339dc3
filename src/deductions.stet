// Works out what each of a test's deductions comes to for one group.
import ./counting { Percent }
import ./expenses { Budget, Expense, ExpenseKind }
import ./money { BySize, Period, Usd }
import ./offsets { Amount, Offset, Terms }
import ./people { Person, Who }

pub type OnlyFor = List<Who> where not it.is_empty(), "can't be empty"

// A percentage is of the income that the earlier deductions have left.
pub type Threshold = dollars(Usd) | percent(Percent)

// There's no cap for a group that has any of the people in `lifted_for`.
pub data Cap { amount: Usd, lifted_for: List<Who> = [] }

pub type Flat = Usd where it > 0, "has to be more than 0"

// Adds up these members' expenses of one kind, and deducts the part of the total that's `above`.
// A group that has any of these members deducts no less than `flat`. If that were only for a group
// with no such expense, a small expense would leave it worse off.
pub data ExpenseRule {
  kind: ExpenseKind,
  only_for: OnlyFor = [Who {}],
  above: Threshold = :dollars(0),
  cap: Cap? = none,
  flat: Flat? = none,
} where is_within_cap(flat, cap?.amount)

internal fn is_within_cap(flat: Flat?, cap: Usd?) -> Bool {
  flat is not some(amount) or cap is not some(most) or amount <= most
}

// A standard deduction's last amount serves larger groups too.
pub type Deduction = standard(BySize) | expense(ExpenseRule)

// What the unknown expenses are supposed to be. Whatever they turn out to be lies between the two.
pub type Guess = nothing | enormous

pub fn Deduction.label(self) -> Str {
  match self {
    :standard(_) => "standard"
    :expense(rule) => rule.kind.name
  }
}

// The deduction's own amounts are for each `per`.
internal fn Deduction.offset(self, per: Period, budget: Budget, guess: Guess) -> Offset {
  require not budget.members.is_empty()

  claim result.terms() == @terms(per, budget, guess)
  claim result.has_expense == @has_expense(budget, guess)

  match self {
    :standard(amounts) => Offset {
      amount: parts(amounts[min(budget.members.size, amounts.size) - 1], per),
    }
    :expense(rule) => rule.offset(per, budget, guess)
  }
}

fn ExpenseRule.offset(self, per: Period, budget: Budget, guess: Guess) -> Offset {
  claim result.terms() == @terms(per, budget, guess)
  claim result.has_expense == @has_expense(budget, guess)

  spent = @total(budget, guess)
  var offset = Offset { amount: spent, has_expense: spent != 0 }
  match @above {
    :dollars(floor) => offset.amount = offset.amount.map(total => max(total - parts(floor, per), 0))
    :percent(percent) => offset.percent = percent
  }

  if @cap is some(cap) and not budget.has_member(cap.lifted_for) {
    offset.cap = parts(cap.amount, per)
  }

  if @flat is some(flat) and budget.has_member(@only_for) { offset.flat = parts(flat, per) }
  offset
}

// Returns none if the total is enormous.
fn ExpenseRule.total(self, budget: Budget, guess: Guess) -> Amount? {
  claim (result is none) == (guess == :enormous and @has_unknown(budget))
  claim if result is some(total) { total == @known(budget) }

  var total: Amount = 0
  listed = budget.expenses else {
    return if guess == :enormous and budget.has_member(@only_for) { none } else { total }
  }

  for expense in listed {
    if not @covers(budget.members, expense) { continue }
    if expense.amount is some(amount) and expense.per is some(per) {
      total += parts(amount, per)
    } else if guess == :enormous {
      return none
    }
  }

  total
}

internal fn ExpenseRule.covers(self, members: [Person], expense: Expense) -> Bool {
  claim result
    == (expense.kind == @kind
      and any member in members { member.name == expense.person and member.fits_any(@only_for) })

  expense.kind == @kind
    and members.any(member => member.name == expense.person and member.fits_any(@only_for))
}

fn parts(amount: Usd, per: Period) -> Amount {
  claim result == in_parts(amount, per)

  money.yearly(amount, per) * 100
}

spec fn in_parts(amount: Usd, per: Period) -> Int { amount.units * per.times_a_year * 100 }

internal spec fn Deduction.terms(self, per: Period, budget: Budget, guess: Guess) -> Terms {
  match self {
    :standard(amounts) => {
      amount = amounts.get(budget.members.size - 1) else amounts[amounts.size - 1]
      Terms { amount: in_parts(amount, per), percent: 0, cap: none, flat: 0 }
    }
    :expense(rule) => rule.terms(per, budget, guess)
  }
}

spec fn ExpenseRule.terms(self, per: Period, budget: Budget, guess: Guess) -> Terms {
  floor = if @above is :dollars(amount) { in_parts(amount, per) } else { 0 }
  Terms {
    amount: if guess == :enormous and @has_unknown(budget) {
      none
    } else {
      max(@known(budget) - floor, 0)
    },
    percent: if @above is :percent(percent) { percent } else { 0 },
    cap: if @cap is some(cap) and not budget.has_member(cap.lifted_for) {
      in_parts(cap.amount, per)
    } else {
      none
    },
    flat: if @flat is some(flat) and budget.has_member(@only_for) {
      in_parts(flat, per)
    } else {
      0
    },
  }
}

internal spec fn Deduction.has_expense(self, budget: Budget, guess: Guess) -> Bool {
  self is :expense(rule) and rule.has_expense(budget, guess)
}

spec fn ExpenseRule.has_expense(self, budget: Budget, guess: Guess) -> Bool {
  @known(budget) > 0 or (guess == :enormous and @has_unknown(budget))
}

// The total of the known amounts that this covers, in Parts.
internal spec fn ExpenseRule.known(self, budget: Budget) -> Int {
  claim result >= 0

  listed = budget.expenses else return 0
  listed.sum(expense => if @covers(budget.members, expense) { known_cost(expense) } else { 0 })
}

pub spec fn known_cost(expense: Expense) -> Int {
  claim result >= 0

  if expense.amount is some(amount) and expense.per is some(per) {
    in_parts(amount, per)
  } else {
    0
  }
}

internal spec fn ExpenseRule.has_unknown(self, budget: Budget) -> Bool {
  listed = budget.expenses else return budget.has_member(@only_for)
  any expense in listed { @covers(budget.members, expense) and expense.amount is none }
}
