// What a caseworker can rely on when they screen a whole home. Some promises are about a single
// screening, and others about changing an entered amount and screening again. Most rest on those in
// promises.stet, which are about one group's yearly totals. Nothing here is built into the program.
import ./cliffs { is_for_job, outlook, room_for }
import ./deductions { ExpenseRule, known_cost }
import ./expenses { Budget, Expense }
import ./groups { money_does_not_regroup }
import ./home { Home, PersonId }
import ./income_test { unknown_expenses_can_only_help }
import ./people { Income, Job, Kind, Name, Person }
import ./programs { Assessment, Program, Screening }
import ./promises {
  are_same_people, could_turn_out, earns_more, totals_keep_flat_promises, headroom_is_exact,
  is_no_worse, keeps_flat_promises, larger_totals_never_worsen_a_verdict, same_people_are_covered,
  spends_more, total_could_turn_out, unknown_pay_has_any_room, unknowns_cannot_change_a_verdict,
}
import ./verdicts { Headroom, is_verdict }

// A group's verdict goes by each of the program's tests that no member has waived, and by no other.
// This is said of the program's own list, so it doesn't rest on how `screen` looks them up.
pub proof fn judged_by_just_the_unwaived_tests(program: Program, home: Home, group: Assessment) {
  require every id in group.members { id < home.people.size }

  spec budget = home.budget_of(group.members)
  spec unwaived = program.tests.filter(rules => not budget.has_member(rules.waived_for))
  spec has_limits = every rules in unwaived { rules.has_limit(group.members.size) }

  claim if program.screen(home) returns screening and screening.groups.has(group) {
    (group.verdict is :no_limit) == not has_limits
      and (group.verdict is :within(..))
        == (has_limits and every rules in unwaived { rules.surely_passes(budget) })
      and (group.verdict is :over(..))
        == (has_limits and any rules in unwaived { rules.surely_fails(budget) })
  }

  if program.screen(home) returns screening and screening.groups.has(group) {
    spec used = program.tests_at(group.tests)
    prove every rules in used { unwaived.has(rules) }
    prove every at, rules in program.tests {
      if not budget.has_member(rules.waived_for) { group.tests.has(at) and used.has(rules) }
    }

    prove every rules in unwaived { used.has(rules) }
    prove is_verdict(used, budget, group.verdict)
    prove every rules in unwaived {
      not rules.surely_passes(budget) or not rules.surely_fails(budget)
    } by {
      unknown_expenses_can_only_help(rules, budget, 0)
    }
  }
}

// After a raise of up to the headroom, the same group is assessed and is within the limit. After
// any more, it's over. But if they were told "at least", a cent more leaves the answer open.
pub proof fn entered_raise_meets_headroom(
  program: Program,
  before: Home,
  after: Home,
  group: Assessment,
  headroom: Headroom,
  raise: Int,
) {
  require headroom.member < group.members.size
  require is_raised_in(before, after, group.members[headroom.member], headroom.job, raise)

  claim if program.screen(before) returns first
      and program.screen(after) returns second
      and first.groups.has(group)
      and group.verdict is :within(_, headrooms)
      and headrooms.has(headroom) {
    any again in second.groups {
      is_same_group(group, again)
        and if headroom.room is :up_to(most) and raise > most {
          again.verdict is :over(..)
        } else if headroom.room is :at_least(most) and raise > most {
          again.verdict is :undecided(..) or (raise > most + 1 and again.verdict is :over(..))
        } else {
          again.verdict is :within(..)
        }
    }
  }

  if program.screen(before) returns first
      and program.screen(after) returns second
      and first.groups.has(group) {
    spec earner = group.members[headroom.member]
    spec was = before.budget_of(group.members)
    spec now = after.budget_of(group.members)
    assessed_again(program, before, after, group)
    same_people_have_same_expenses(was.members, now.members, before.expenses else [])
    raise_adds_to_the_year(before.people[earner], after.people[earner], headroom.job, raise)
    if second.groups.first_where(each => is_same_group(group, each)) is some(again) {
      headroom_is_exact(
        program.tests_at(group.tests),
        was,
        now,
        group.verdict,
        again.verdict,
        headroom,
        raise,
      )
    }
  }
}

// A raise ends a group's eligibility just when it reaches a cliff that's listed for that program.
// One that isn't certain may only leave the answer open.
pub proof fn raise_ends_eligibility_at_the_cliff(
  program: Program,
  before: Home,
  after: Home,
  screenings: [Screening],
  at: Size,
  group: Assessment,
  earner: PersonId,
  job: Job,
  raise: Int,
) {
  require is_raised_in(before, after, earner, job, raise), before.people[earner].has_job(job)
  require at < screenings.size,
    screenings[at].groups.has(group),
    group.members.has(earner),
    group.verdict is :within(..)

  claim if program.screen(before) returns first
      and first == screenings[at]
      and program.screen(after) returns second
      and outlook(screenings, earner, job) returns listed {
    any again in second.groups {
      is_same_group(group, again)
        and if any cliff in listed.cliffs {
          cliff.program == at and cliff.raise <= raise and cliff.is_certain
        } {
          again.verdict is :over(..)
        } else if any cliff in listed.cliffs { cliff.program == at and cliff.raise <= raise } {
          again.verdict is :undecided(..) | :over(..)
        } else {
          again.verdict is :within(..)
        }
    }
  }

  if program.screen(before) returns first
      and first == screenings[at]
      and program.screen(after) returns _
      and outlook(screenings, earner, job) returns _
      and group.verdict is :within(_, headrooms) {
    prove first.group_of(earner) == group
    if group.members.find(earner) is some(member) {
      prove any each in headrooms { each.member == member and each.job == job }
    }

    if headrooms.first_where(each => is_for_job(group, each, earner, job)) is some(headroom) {
      prove room_for(screenings[at], earner, job) == headroom.room
      entered_raise_meets_headroom(program, before, after, group, headroom, raise)
    }
  }
}

// A job whose pay is unknown, or a new one for someone who wasn't asked, is never given a figure.
// If their group is within the limit it could pay any amount, as the next promise bears out.
pub proof fn unknown_pay_has_no_limit(
  program: Program,
  home: Home,
  group: Assessment,
  headroom: Headroom,
) {
  claim if program.screen(home) returns screening
      and screening.groups.has(group)
      and group.verdict is :within(_, headrooms)
      and headrooms.has(headroom)
      and home.people[group.members[headroom.member]].has_unknown(headroom.job.kind) {
    headroom.room == :unlimited
  }

  if program.screen(home) returns screening
      and screening.groups.has(group)
      and group.verdict is :within(_, headrooms)
      and headrooms.has(headroom) {
    unknown_pay_has_any_room(program.tests_at(group.tests), home.budget_of(group.members), headroom)
  }
}

// Whatever is entered for the unknown amounts, a group that was told "within" or "over" is told the
// same again.
pub proof fn entered_unknowns_change_no_verdict(
  program: Program,
  before: Home,
  after: Home,
  group: Assessment,
) {
  require before.differs_only_in_money(after)
  require every id in 0..before.people.size { is_filled_in(before.people[id], after.people[id]) }
  require are_filled_in(before.expenses, after.expenses)

  claim if program.screen(before) returns first
      and program.screen(after) returns second
      and first.groups.has(group) {
    any again in second.groups {
      is_same_group(group, again)
        and (group.verdict is not :within(..) or again.verdict is :within(..))
        and (group.verdict is not :over(..) or again.verdict is :over(..))
    }
  }

  if program.screen(before) returns first
      and program.screen(after) returns second
      and first.groups.has(group) {
    spec was = before.budget_of(group.members)
    spec now = after.budget_of(group.members)
    assessed_again(program, before, after, group)
    prove every id in group.members { could_turn_out(before.people[id], after.people[id]) } by {
      filling_in_only_adds(before.people[id], after.people[id])
    }

    prove every rule: ExpenseRule { total_could_turn_out(rule, was, now) } by {
      filling_in_expenses_only_adds(
        rule,
        Budget { ..was, expenses: before.expenses },
        Budget { ..now, expenses: after.expenses },
      )
      only_own_expenses_count(rule, before.expenses, was)
      only_own_expenses_count(rule, after.expenses, now)
    }

    if second.groups.first_where(each => is_same_group(group, each)) is some(again) {
      unknowns_cannot_change_a_verdict(
        program.tests_at(group.tests),
        was,
        now,
        group.verdict,
        again.verdict,
      )
    }
  }
}

// Enter a larger amount for one expense, and its person's group is no worse off. Every other group
// is told just what it was, down to its totals.
pub proof fn entered_larger_expense_hurts_no_group(
  program: Program,
  before: Home,
  after: Home,
  at: Size,
  person: Name,
  group: Assessment,
) {
  require before.differs_only_in_money(after), identical(after.people, before.people)
  require is_enlarged(before.expenses, after.expenses, at, person)

  claim if program.screen(before) returns first
      and program.screen(after) returns second
      and first.groups.has(group) {
    any again in second.groups {
      is_same_group(group, again)
        and is_no_worse(group.verdict, again.verdict)
        and (again.verdict == group.verdict
          or any id in group.members { before.people[id].name == person })
    }
  }

  if program.screen(before) returns first
      and program.screen(after) returns second
      and first.groups.has(group) {
    spec was = before.budget_of(group.members)
    spec now = after.budget_of(group.members)
    assessed_again(program, before, after, group)
    enlarging_only_adds(before.expenses, after.expenses, at, person, was, now)
    if second.groups.first_where(each => is_same_group(group, each)) is some(again) {
      larger_totals_never_worsen_a_verdict(
        program.tests_at(group.tests),
        was,
        now,
        group.verdict,
        again.verdict,
      )
    }
  }
}

// A group with no such expense is told the whole flat amount, if it has that much income left and
// some member fits `only_for`.
pub proof fn no_expense_gets_the_flat_amount(
  program: Program,
  home: Home,
  group: Assessment,
  tested: Size,
  at: Size,
) {
  claim if program.screen(home) returns screening
      and screening.groups.has(group)
      and group.verdict is :within(found, _) | :over(found, _) | :undecided(found)
      and program.tests_at(group.tests).get(tested) is some(rules)
      and rules.deductions.get(at) is some(:expense(rule))
      and rule.flat is some(flat)
      and (any id in group.members { home.people[id].fits_any(rule.only_for) })
      and has_no_such_expense(home, group, rule)
      and rules.left_before(home.budget_of(group.members), at) >= rules.in_grains(flat.units) {
    found.totals[tested].deducted[at] == flat.units and found.totals[tested].flat.has(at)
  }

  screening_keeps_flat_promises(program, home, group, tested, at)
  if program.screen(home) returns screening
      and screening.groups.has(group)
      and program.tests_at(group.tests).get(tested) is some(rules)
      and rules.deductions.get(at) is some(:expense(rule)) {
    no_such_expense_is_nothing(home, group, rule)
  }
}

// A flat amount is never added on top, and a deduction without one takes what it would have anyway.
pub proof fn screening_keeps_flat_promises(
  program: Program,
  home: Home,
  group: Assessment,
  tested: Size,
  at: Size,
) {
  claim if program.screen(home) returns screening
      and screening.groups.has(group)
      and group.verdict is :within(found, _) | :over(found, _) | :undecided(found)
      and program.tests_at(group.tests).get(tested) is some(rules)
      and at < rules.deductions.size {
    keeps_flat_promises(rules, home.budget_of(group.members), found.totals[tested], at)
  }

  if program.screen(home) returns screening
      and screening.groups.has(group)
      and group.verdict is :within(found, _) | :over(found, _) | :undecided(found)
      and program.tests_at(group.tests).get(tested) is some(rules)
      and at < rules.deductions.size {
    totals_keep_flat_promises(rules, home.budget_of(group.members), found.totals[tested], at)
  }
}

// Nothing above zero was entered for this kind of expense, by a member whom the deduction is for.
spec fn has_no_such_expense(home: Home, group: Assessment, rule: ExpenseRule) -> Bool {
  listed = home.expenses else return true
  every expense in listed, id in group.members {
    if home.people.get(id) is some(member)
        and member.name == expense.person
        and member.fits_any(rule.only_for)
        and expense.kind == rule.kind {
      (expense.amount else 0) == 0
    }
  }
}

spec fn is_same_group(one: Assessment, other: Assessment) -> Bool {
  one.members == other.members and one.served == other.served and one.tests == other.tests
}

// The homes are the same, but for a raise in one of the earner's jobs.
pub spec fn is_raised_in(
  before: Home,
  after: Home,
  earner: PersonId,
  job: Job,
  raise: Int,
) -> Bool {
  raise >= 0
    and earner < before.people.size
    and before.differs_only_in_money(after)
    and (every id in 0..before.people.size {
      id == earner or identical(after.people[id], before.people[id])
    })
    and after.expenses == before.expenses
    and is_raised(before.people[earner], after.people[earner], job, raise)
}

// `raise` cents were added to the job's amount. A new job was added to the end of the incomes.
spec fn is_raised(before: Person, after: Person, job: Job, raise: Int) -> Bool {
  was = before.incomes else return false
  now = after.incomes else return false
  at = job.income else return now.size == was.size + 1
    and now[..was.size] == was
    and pays(now[was.size], job, raise)

  at < was.size
    and now.size == was.size
    and (every i in 0..was.size { i == at or now[i] == was[i] })
    and was[at].amount is some(amount)
    and pays(was[at], job, amount.units)
    and pays(now[at], job, amount.units + raise)
}

spec fn pays(income: Income, job: Job, cents: Int) -> Bool {
  income.kind == job.kind
    and income.per == job.per
    and income.amount is some(amount)
    and amount.units == cents
}

// Only the incomes that had no amount have changed, and they've kept their kinds. Someone who
// hadn't been asked may now have any incomes at all.
spec fn is_filled_in(before: Person, after: Person) -> Bool {
  was = before.incomes else return true
  now = after.incomes else return false
  now.size == was.size and every i in 0..was.size {
    if was[i].amount is none { now[i].kind == was[i].kind } else { now[i] == was[i] }
  }
}

// The same, for a home's expenses, which keep their people too.
spec fn are_filled_in(before: List<Expense>?, after: List<Expense>?) -> Bool {
  was = before else return true
  now = after else return false
  now.size == was.size and every i in 0..was.size {
    if was[i].amount is none {
      now[i].kind == was[i].kind and now[i].person == was[i].person
    } else {
      now[i] == was[i]
    }
  }
}

// One of this person's known expenses now costs at least as much a year, and no other has changed.
spec fn is_enlarged(before: List<Expense>?, after: List<Expense>?, at: Size, person: Name) -> Bool {
  was = before else return false
  now = after else return false
  at < was.size
    and now.size == was.size
    and (every i in 0..was.size { i == at or now[i] == was[i] })
    and was[at].person == person
    and now[at].person == person
    and now[at].kind == was[at].kind
    and was[at].amount is not none
    and now[at].amount is not none
    and known_cost(now[at]) >= known_cost(was[at])
}

// The budget has just its members' share of the home's expenses.
spec fn is_share(entered: List<Expense>?, budget: Budget) -> Bool {
  all = entered else return budget.expenses is none
  budget.expenses is some(own)
    and own == all.filter(expense => expense.is_entered_under(budget.members))
}

proof fn only_own_expenses_count(rule: ExpenseRule, entered: List<Expense>?, budget: Budget) {
  require is_share(entered, budget)

  claim rule.known(budget) == rule.known(Budget { ..budget, expenses: entered })
  claim rule.has_unknown(budget) == rule.has_unknown(Budget { ..budget, expenses: entered })
}

proof fn no_such_expense_is_nothing(home: Home, group: Assessment, rule: ExpenseRule) {
  require every id in group.members { id < home.people.size }

  spec budget = home.budget_of(group.members)

  claim if has_no_such_expense(home, group, rule) { rule.known(budget) == 0 }
  claim if any id in group.members { home.people[id].fits_any(rule.only_for) } {
    budget.has_member(rule.only_for)
  }
}

proof fn same_people_have_same_expenses(was: List<Person>, now: List<Person>, all: [Expense]) {
  require are_same_people(was, now)

  claim all.filter(expense => expense.is_entered_under(now))
    == all.filter(expense => expense.is_entered_under(was))

  filter_same(
    all,
    expense => expense.is_entered_under(now),
    expense => expense.is_entered_under(was),
  )
}

proof fn filling_in_expenses_only_adds(rule: ExpenseRule, before: Budget, after: Budget) {
  require are_same_people(before.members, after.members),
    are_filled_in(before.expenses, after.expenses)

  claim total_could_turn_out(rule, before, after)

  same_people_are_covered(rule, before, after)
}

proof fn enlarging_only_adds(
  before: List<Expense>?,
  after: List<Expense>?,
  at: Size,
  person: Name,
  was: Budget,
  now: Budget,
) {
  require is_enlarged(before, after, at, person), is_share(before, was), is_share(after, now)
  require identical(now.members, was.members)

  claim spends_more(was, now)
  claim identical(now, was) or any member in was.members { member.name == person }

  prove every rule: ExpenseRule {
    rule.known(now) >= rule.known(was) and rule.has_unknown(now) == rule.has_unknown(was)
  } by {
    only_own_expenses_count(rule, before, was)
    only_own_expenses_count(rule, after, now)
  }
}

proof fn filling_in_only_adds(before: Person, after: Person) {
  require before.differs_only_in_money(after), is_filled_in(before, after)

  claim could_turn_out(before, after)
}

proof fn raise_adds_to_the_year(before: Person, after: Person, job: Job, raise: Int) {
  require before.differs_only_in_money(after), is_raised(before, after, job, raise)

  claim earns_more(before, after, job, raise)
}

proof fn assessed_again(program: Program, before: Home, after: Home, group: Assessment) {
  require before.differs_only_in_money(after)

  claim if program.screen(before) returns first
      and program.screen(after) returns second
      and first.groups.has(group) {
    any again in second.groups { is_same_group(group, again) }
  }

  if program.screen(before) returns first
      and program.screen(after) returns second
      and first.groups.has(group) {
    spec one = group.served[0]
    prove group.members.has(one)
    prove program.household.includes(after.people[one])
    prove every members in program.household.form_groups(after) {
      if members.has(one) { members == group.members }
    } by {
      money_does_not_regroup(program.household, before, after, group.members, members, one)
    }

    prove program.household.form_groups(after).has(group.members)
    prove every id in group.members {
      program.is_for(after.people[id]) == program.is_for(before.people[id])
    }

    spec was = before.budget_of(group.members)
    spec now = after.budget_of(group.members)
    same_waivers(program, was, now)
    prove program.is_for_any(after, group.members)
    prove any again in second.groups { again.members == group.members }
    filter_same(
      group.members,
      id => program.is_for(before.people[id]),
      id => program.is_for(after.people[id]),
    )
  }
}

proof fn same_waivers(program: Program, before: Budget, after: Budget) {
  require are_same_people(before.members, after.members)

  claim program.tests_for(after) == program.tests_for(before)

  same_members_sorted(program.tests_for(after), program.tests_for(before), (a, b) => a < b)
}
