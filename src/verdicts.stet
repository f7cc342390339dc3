// Gives a group one verdict, from all of the tests that it has to pass.
import ./deductions { Guess }
import ./expenses { Budget, ExpenseKind }
import ./income_test {
  IncomeTest, Totals, Worksheet, larger_raise_leaves_more, spares_are_exact,
  unknown_expenses_can_only_help, worksheet_agrees,
}
import ./money { Cents }
import ./people { Job, Kind, Name, Person }
import ./room { Room, narrower }

// `member` is a position among the people who were tested.
pub data Missing { member: Size, kinds: List<Kind> }

pub type MissingExpense = whole_list | amount(person: Name, kind: ExpenseKind)

// The totals of each test, and what's still to find out for any of them.
pub data Findings {
  totals: List<Totals>,
  missing: List<Missing>,
  missing_expenses: List<MissingExpense>,
}

// The room that one job has, if no other income in the group changes.
pub data Headroom { member: Size, job: Job, room: Room }

// `failed` is the position of the first test that fails whatever the unknowns are, and `least` is
// the least that it could fail by, rounded up.
pub data Excess { failed: Size, least: Cents, could_be_more: Bool }

pub type Verdict =
  | within(Findings, List<Headroom>)
  | over(Findings, Excess)
  | undecided(Findings)  // It depends on what's missing.
  | no_limit             // A test gives no limit for a group of this size.

pub fn judge(tests: [IncomeTest], budget: Budget) -> Verdict {
  require not budget.members.is_empty()

  claim is_verdict(tests, budget, result)

  // The figures that are shown are the group's own, and agree with the verdict.
  claim if result is :within(found, _) | :over(found, _) | :undecided(found) {
    are_findings(tests, budget, found)
  }

  claim if result is :within(found, _) {
    every totals in found.totals { totals.counted <= totals.limit }
  }

  claim if result is :over(found, excess) {
    found.totals[excess.failed].counted > found.totals[excess.failed].limit
  }

  var sheets = List<Worksheet>()
  for at, rules in tests {
    invariant sheets.size == at
    invariant every done in 0..at {
      tests[done].has_limit(budget.members.size) and tests[done].is_worksheet(budget, sheets[done])
    }

    sheets.push(rules.work_out(budget) else return :no_limit)
  }

  prove every at in 0..tests.size { tests[at].agrees_with(budget, sheets[at]) } by {
    worksheet_agrees(tests[at], budget, sheets[at])
  }

  found = Findings {
    totals: sheets.map(sheet => sheet.totals),
    missing: find_missing(tests, budget.members),
    missing_expenses: find_missing_expenses(tests, budget),
  }

  if sheets.find_where(sheet => sheet.least_after_deductions > sheet.totals.limit) is some(failed) {
    sheet = sheets[failed]
    least = sheet.least_after_deductions - sheet.totals.limit
    could_be_more = not sheet.is_income_known or sheet.totals.counted > sheet.least_after_deductions
    return :over(found, Excess { failed, least, could_be_more })
  }

  if not sheets.all(sheet => sheet.is_income_known and sheet.spare >= 0) {
    return :undecided(found)
  }

  :within(found, find_headrooms(tests, budget, sheets))
}

fn find_missing(tests: [IncomeTest], members: [Person]) -> List<Missing> {
  claim names_all_missing(tests, members, result)

  var missing = List<Missing>()
  for member, person in members {
    kinds = missing_kinds(tests, person)
    if not kinds.is_empty() { missing.push(Missing { member, kinds }) }
  }

  missing
}

fn missing_kinds(tests: [IncomeTest], person: Person) -> List<Kind> {
  claim every kind: Kind { result.has(kind) == is_missing(tests, person, kind) }

  by_test = tests.map(rules => rules.counting.missing_kinds(person))
  Kind.all.filter(kind => by_test.any(kinds => kinds.has(kind)))
}

fn find_missing_expenses(tests: [IncomeTest], budget: Budget) -> List<MissingExpense> {
  covering = tests.flat_map(rules => rules.deductions.filter_map(deduction => {
    if deduction is :expense(rule) { rule } else { none }
  }))

  listed = budget.expenses else {
    return if covering.any(rule => budget.has_member(rule.only_for)) { [:whole_list] } else { [] }
  }

  var missing = Set<MissingExpense>()
  for expense in listed {
    if expense.amount is none and covering.any(rule => rule.covers(budget.members, expense)) {
      missing.add(:amount(expense.person, expense.kind))
    }
  }

  missing.keys()
}

fn find_headrooms(tests: [IncomeTest], budget: Budget, sheets: [Worksheet]) -> List<Headroom> {
  proved require are_passed(tests, budget, sheets)

  claim are_headrooms(tests, budget, result)

  var headrooms = List<Headroom>()
  for member, person in budget.members {
    invariant has_every_job(budget.members[..member], headrooms)

    own = person.jobs()
      .map(job => Headroom { member, job, room: find_room(tests, budget, sheets, person, job) })
    prove own[0].member == member
    prove every job: Job {
      if person.has_job(job) {
        any headroom in own { headroom.member == member and headroom.job == job }
      }
    }

    headrooms.append(own)
  }

  headrooms
}

fn find_room(
  tests: [IncomeTest],
  budget: Budget,
  sheets: [Worksheet],
  person: Person,
  job: Job,
) -> Room {
  proved require are_passed(tests, budget, sheets)

  claim is_room(tests, budget, person, job, result)

  var room: Room = :unlimited
  for at, rules in tests {
    // So far, it's the room that the earlier tests leave.
    invariant is_room(tests[..at], budget, person, job, room)

    own = rules.room(sheets[at], person, job)
    prove is_room([rules], budget, person, job, own) by {
      if own.figure() is some(most) {
        spares_are_exact(rules, budget, sheets[at], rules.counting.added_by(person, job, most))
        spares_are_exact(rules, budget, sheets[at], rules.counting.added_by(person, job, most + 1))
      }
    }

    proof narrower_is_room(tests[..at + 1], budget, person, job, room, own)
    room = narrower(room, own)
  }

  room
}

// All that a verdict says of a group, apart from its findings.
pub spec fn is_verdict(tests: [IncomeTest], budget: Budget, verdict: Verdict) -> Bool {
  if any rules in tests { not rules.has_limit(budget.members.size) } { return verdict is :no_limit }

  is_over = any rules in tests { rules.surely_fails(budget) }
  is_within = every rules in tests { rules.surely_passes(budget) }
  match verdict {
    :over(_, excess) => is_over and is_excess(tests, budget, excess)
    :within(_, headrooms) => not is_over and is_within and are_headrooms(tests, budget, headrooms)
    :undecided(_) => not is_over and not is_within
    :no_limit => false
  }
}

pub spec fn is_excess(tests: [IncomeTest], budget: Budget, excess: Excess) -> Bool {
  rules = tests.get(excess.failed) else return false
  rules.surely_fails(budget)
    and (every at in 0..excess.failed { not tests[at].surely_fails(budget) })
    and rules.is_rounded_up(excess.least, rules.excess(budget, 0, :enormous))
    and excess.could_be_more
      == (not rules.is_all_known(budget.members)
        or rules.excess(budget, 0, :nothing) > rules.in_grains(excess.least))
}

pub spec fn are_findings(tests: [IncomeTest], budget: Budget, found: Findings) -> Bool {
  found.totals.size == tests.size
    and (every at, rules in tests { rules.are_totals(budget, found.totals[at]) })
    and names_all_missing(tests, budget.members, found.missing)
}

spec fn are_passed(tests: [IncomeTest], budget: Budget, sheets: [Worksheet]) -> Bool {
  sheets.size == tests.size and every at, rules in tests {
    rules.is_worksheet(budget, sheets[at])
      and rules.excess(budget, 0, :nothing) <= 0
      and 0 <= sheets[at].spare <= (sheets[at].most_spare else sheets[at].spare)
  }
}

pub spec fn is_missing(tests: [IncomeTest], person: Person, kind: Kind) -> Bool {
  any rules in tests { rules.counting.is_missing(person, kind) }
}

// Each member who has something still to find out is listed once, with just those kinds of income.
pub spec fn names_all_missing(tests: [IncomeTest], members: [Person], missing: [Missing]) -> Bool {
  (every gap in missing {
    gap.member < members.size and not gap.kinds.is_empty() and every kind: Kind {
      gap.kinds.has(kind) == is_missing(tests, members[gap.member], kind)
    }
  })
    and (every i in 0..missing.size, j in 0..i { missing[j].member < missing[i].member })
    and every member in 0..members.size {
      every kind: Kind {
        if is_missing(tests, members[member], kind) {
          any gap in missing { gap.member == member }
        }
      }
    }
}

// Whether the known incomes pass every test, once the job pays this many cents more each period.
pub spec fn all_pass(
  tests: [IncomeTest],
  budget: Budget,
  person: Person,
  job: Job,
  raise: Int,
  guess: Guess,
) -> Bool {
  every rules in tests {
    rules.excess(budget, rules.counting.added_by(person, job, raise), guess) <= 0
  }
}

pub spec fn is_room(
  tests: [IncomeTest],
  budget: Budget,
  person: Person,
  job: Job,
  room: Room,
) -> Bool {
  most = room.figure() else return every rules in tests { rules.counting.ignores(person, job.kind) }
  most >= 0
    and all_pass(tests, budget, person, job, most, :nothing)
    and not all_pass(tests, budget, person, job, most + 1, :nothing)
    and (room is :at_least(_)) == all_pass(tests, budget, person, job, most + 1, :enormous)
}

pub spec fn are_headrooms(tests: [IncomeTest], budget: Budget, headrooms: [Headroom]) -> Bool {
  has_every_job(budget.members, headrooms)
    and every headroom in headrooms { is_headroom(tests, budget, headroom) }
}

pub spec fn is_headroom(tests: [IncomeTest], budget: Budget, headroom: Headroom) -> Bool {
  headroom.member < budget.members.size
    and budget.members[headroom.member].has_job(headroom.job)
    and is_room(tests, budget, budget.members[headroom.member], headroom.job, headroom.room)
}

spec fn has_every_job(members: [Person], headrooms: [Headroom]) -> Bool {
  (every member in 0..members.size {
    any headroom in headrooms { headroom.member == member }
  })
    and every member in 0..members.size {
      every job: Job {
        if members[member].has_job(job) {
          any headroom in headrooms { headroom.member == member and headroom.job == job }
        }
      }
    }
}

// A room says which raises pass, and not just that the two at its edge differ.
pub proof fn room_divides_raises(
  tests: [IncomeTest],
  budget: Budget,
  person: Person,
  job: Job,
  room: Room,
  raise: Int,
) {
  require is_room(tests, budget, person, job, room)
  require every rules in tests { rules.excess(budget, 0, :nothing) <= 0 }

  spec passes = all_pass(tests, budget, person, job, raise, :nothing)
  spec could_pass = all_pass(tests, budget, person, job, raise, :enormous)

  claim passes == (room.figure() is not some(most) or raise <= most)
  claim if passes { could_pass }
  claim if room is :up_to(most) and raise > most { not could_pass }

  prove every rules in tests {
    rules.net(budget, rules.counting.added_by(person, job, raise), :enormous)
      <= rules.net(budget, rules.counting.added_by(person, job, raise), :nothing)
  } by {
    unknown_expenses_can_only_help(rules, budget, rules.counting.added_by(person, job, raise))
  }

  if room.figure() is some(most) {
    smaller_raise_passes(tests, budget, person, job, raise, most, :nothing)
    smaller_raise_passes(tests, budget, person, job, most + 1, raise, :nothing)
    smaller_raise_passes(tests, budget, person, job, most + 1, raise, :enormous)
  }
}

proof fn smaller_raise_passes(
  tests: [IncomeTest],
  budget: Budget,
  person: Person,
  job: Job,
  less: Int,
  more: Int,
  guess: Guess,
) {
  claim if less <= more and all_pass(tests, budget, person, job, more, guess) {
    all_pass(tests, budget, person, job, less, guess)
  }

  if less <= more and all_pass(tests, budget, person, job, more, guess) {
    prove every rules in tests {
      rules.excess(budget, rules.counting.added_by(person, job, less), guess) <= 0
    } by {
      larger_raise_leaves_more(rules, budget, person, job, less, more, guess)
    }
  }
}

proof fn narrower_is_room(
  tests: [IncomeTest],
  budget: Budget,
  person: Person,
  job: Job,
  one: Room,
  other: Room,
) {
  require tests.size > 0, every rules in tests { rules.excess(budget, 0, :nothing) <= 0 }
  require is_room(tests[..tests.size - 1], budget, person, job, one)
  require is_room([tests[tests.size - 1]], budget, person, job, other)

  claim is_room(tests, budget, person, job, narrower(one, other))

  spec earlier = tests[..tests.size - 1]
  spec last = tests[tests.size - 1]
  if narrower(one, other).figure() is some(most) {
    room_divides_raises(earlier, budget, person, job, one, most)
    room_divides_raises(earlier, budget, person, job, one, most + 1)
    room_divides_raises([last], budget, person, job, other, most)
    room_divides_raises([last], budget, person, job, other, most + 1)
  }
}
