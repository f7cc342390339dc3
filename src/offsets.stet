// Takes a group's deductions off its income, once their amounts have been worked out.
import ./counting { Parts, Percent }
import ./expenses { ExpenseKind }

// A fraction of a Part. A test can take a percentage of what's left once for each kind of expense,
// and this is fine enough that none of those is rounded.
pub type Grains = i128
pub const grains_per_part: Int = 100.pow(ExpenseKind.all.size)

pub type Amount = Parts where it >= 0

// Takes the part of `amount` that's above a `percent` of the income left, up to `cap`. With no
// `amount`, it's as if that were enormous. If `flat` is more, it takes that instead.
pub data Offset {
  amount: Amount?,
  percent: Percent = 0,
  cap: Amount? = none,
  flat: Amount = 0,
  // Whether the expenses add up to anything. `amount` doesn't show that, since it leaves out the
  // dollars that they have to be above.
  has_expense: Bool = false,
}

pub fn Offset.taken_from(self, left: Grains) -> Grains {
  claim result == @terms().taken_from(left)

  max(@taken_without_flat(left), min(@flat * grains_per_part, left))
}

pub fn Offset.taken_without_flat(self, left: Grains) -> Grains {
  require @percent == 0 or left % 100 == 0  // So nothing is rounded.

  claim result == @terms().taken_without_flat(left)

  most = if @cap is some(cap) { min(cap * grains_per_part, left) } else { left }
  amount = @amount else return most
  min(max(amount * grains_per_part - left / 100 * @percent, 0), most)
}

pub fn net_income(offsets: [Offset], income: Parts) -> Grains {
  claim result == left_after(terms_of(offsets), income)

  var left = income * grains_per_part
  for offset in offsets { left -= offset.taken_from(left) }

  left
}

// The largest income that leaves no more than the limit, or none if every income does.
pub fn largest_income(offsets: [Offset], limit: Amount) -> Parts? {
  claim is_largest(terms_of(offsets), limit * grains_per_part, result)

  if offsets.any(offset => offset.amount is none and offset.cap is none) { return none }

  // More income never leaves less, so this doubles the gap until it's too wide, and then halves it.
  var passing: Parts = limit, failing: Parts = limit + 1
  while net_income(offsets, failing) <= limit * grains_per_part {
    invariant passing < failing

    failing += failing - passing
  }

  spec terms = terms_of(offsets)
  proof nothing_is_added(terms, limit)  // So the limit itself passes.
  while failing - passing > 1 {
    invariant left_after(terms, passing) <= limit * grains_per_part < left_after(terms, failing)

    middle = (passing + failing) / 2
    if net_income(offsets, middle) <= limit * grains_per_part {
      passing = middle
    } else {
      failing = middle
    }
  }

  passing
}

// An Offset as claims see it, with amounts of any size.
pub spec data Terms { amount: Int?, percent: Percent, cap: Int?, flat: Int }

pub spec fn Offset.terms(self) -> Terms {
  Terms { amount: @amount, percent: @percent, cap: @cap, flat: @flat }
}

pub spec fn terms_of(offsets: [Offset]) -> [Terms] { offsets.map(offset => offset.terms()) }

pub spec fn Terms.taken_from(self, left: Int) -> Int {
  min(max(@taken_without_flat(left), @flat * grains_per_part), left)
}

pub spec fn Terms.taken_without_flat(self, left: Int) -> Int {
  above = if @amount is some(amount) {
    max(amount * grains_per_part - left / 100 * @percent, 0)
  } else {
    left
  }

  capped = if @cap is some(cap) { min(above, cap * grains_per_part) } else { above }
  min(capped, left)
}

// The Grains that are left of an income of this many Parts.
pub spec fn left_after(terms: [Terms], income: Int) -> Int {
  claim income < 0 or result >= 0

  last = terms.last() else return income * grains_per_part
  left = left_after(terms[..terms.size - 1], income)
  left - last.taken_from(left)
}

pub spec fn is_largest(terms: [Terms], limit: Int, largest: Int?) -> Bool {
  most = largest else return limit >= 0 and takes_everything(terms)
  left_after(terms, most) <= limit < left_after(terms, most + 1)
}

spec fn takes_everything(terms: [Terms]) -> Bool {
  (every each in terms { (each.cap else 0) >= 0 })
    and any each in terms { each.amount is none and each.cap is none }
}

pub proof fn largest_divides_incomes(terms: [Terms], limit: Int, largest: Int?, income: Int) {
  require is_largest(terms, limit, largest)

  claim (left_after(terms, income) <= limit) == (largest is not some(most) or income <= most)

  if largest is some(most) {
    leaves_no_more(terms, terms, most, income)
    leaves_no_more(terms, terms, income, most + 1)
  }
}

// Whether the two differ only in that `more` has amounts that are at least as large.
pub spec fn takes_no_less(less: Terms, more: Terms) -> Bool {
  more.percent == less.percent
    and more.cap == less.cap
    and more.flat == less.flat
    and (more.amount is not some(larger) or (less.amount is some(smaller) and smaller <= larger))
}

// Larger deductions and a smaller income never leave more, though each lowers the later thresholds.
pub proof fn leaves_no_more(less: [Terms], more: [Terms], income: Int, smaller: Int) {
  require more.size == less.size, every i in 0..less.size { takes_no_less(less[i], more[i]) }

  claim if smaller <= income { left_after(more, smaller) <= left_after(less, income) }

  if less.size > 0 {
    spec last = less.size - 1
    leaves_no_more(less[..last], more[..last], income, smaller)
  }
}

proof fn nothing_is_added(terms: [Terms], income: Int) {
  require income >= 0, every each in terms { (each.cap else 0) >= 0 }

  claim left_after(terms, income) <= income * grains_per_part
}
