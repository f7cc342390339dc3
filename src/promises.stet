// What one group can rely on, in terms of its yearly totals. Some promises are about a single
// verdict's figures, and others compare the verdicts from before and after its incomes or expenses
// change. screening_promises.stet carries them to a whole home. Nothing here is built into the
// program.
import ./counting { Counting, more_counts_for_more }
import ./deductions { ExpenseRule, Guess }
import ./expenses { Budget, Expense }
import ./income_test { IncomeTest, Totals, unknown_expenses_can_only_help }
import ./offsets { leaves_no_more, takes_no_less }
import ./people { Job, Kind, Person }
import ./verdicts { Headroom, Verdict, all_pass, is_headroom, is_verdict, room_divides_raises }

// A raise of up to the headroom keeps the group within the limit, and any more puts it over. If
// they were told "at least", a cent more leaves the answer open.
pub proof fn headroom_is_exact(
  tests: [IncomeTest],
  before: Budget,
  after: Budget,
  first: Verdict,
  second: Verdict,
  headroom: Headroom,
  raise: Int,
) {
  require is_verdict(tests, before, first), is_verdict(tests, after, second)
  require one_earns_more(before, after, headroom.member, headroom.job, raise)

  claim if first is :within(_, headrooms) and headrooms.has(headroom) {
    if headroom.room is :up_to(most) and raise > most {
      second is :over(..)
    } else if headroom.room is :at_least(most) and raise > most {
      second is :undecided(..) or (raise > most + 1 and second is :over(..))
    } else {
      second is :within(..)
    }
  }

  spec earner = before.members[headroom.member]
  prove every rules in tests {
    is_raised_under(rules, before, after, earner, headroom.job, raise)
  } by {
    raise_is_tested(rules, before, after, headroom.member, headroom.job, raise)
  }

  if first is :within(_, headrooms) and headrooms.has(headroom) {
    room_divides_raises(tests, before, earner, headroom.job, headroom.room, raise)
  }
}

// A job whose pay is unknown gets no figure, in a group that's missing no income that could count.
pub proof fn unknown_pay_has_any_room(tests: [IncomeTest], budget: Budget, headroom: Headroom) {
  require is_headroom(tests, budget, headroom),
    every rules in tests { rules.is_all_known(budget.members) }

  spec earner = budget.members[headroom.member]

  claim if earner.has_unknown(headroom.job.kind) { headroom.room == :unlimited }
}

// Whatever the unknown amounts turn out to be, a group that was told "within" or "over" was told
// the truth.
pub proof fn unknowns_cannot_change_a_verdict(
  tests: [IncomeTest],
  before: Budget,
  after: Budget,
  first: Verdict,
  second: Verdict,
) {
  require is_verdict(tests, before, first), is_verdict(tests, after, second)
  require budget_could_turn_out(before, after)

  claim if first is :within(..) { second is :within(..) }
  claim if first is :over(..) { second is :over(..) }

  prove every rules in tests {
    (not rules.surely_passes(before)
        or (rules.surely_passes(after) and not rules.surely_fails(after)))
      and (not rules.surely_fails(before) or rules.surely_fails(after))
  } by {
    test_turns_out(rules, before, after)
    unknown_expenses_can_only_help(rules, after, 0)
  }
}

// A group whose expenses add up to more is no worse off.
pub proof fn larger_totals_never_worsen_a_verdict(
  tests: [IncomeTest],
  before: Budget,
  after: Budget,
  first: Verdict,
  second: Verdict,
) {
  require is_verdict(tests, before, first), is_verdict(tests, after, second)
  require spends_more(before, after)

  claim is_no_worse(first, second)

  prove every rules in tests {
    rules.excess(after, 0, :nothing) <= rules.excess(before, 0, :nothing)
      and rules.excess(after, 0, :enormous) <= rules.excess(before, 0, :enormous)
  } by {
    spending_is_deducted(rules, before, after, 0, :nothing)
  }

  if first is :within(_, rooms_before) and second is :within(_, rooms_after) {
    prove every was in rooms_before, now in rooms_after { is_no_narrower(was, now) } by {
      spending_keeps_the_room(tests, before, after, was, now)
    }
  }
}

// Any totals that are right for a group keep the promises below.
pub proof fn totals_keep_flat_promises(
  rules: IncomeTest,
  budget: Budget,
  totals: Totals,
  at: Size,
) {
  require rules.are_totals(budget, totals), at < rules.deductions.size, budget.members.size > 0

  claim keeps_flat_promises(rules, budget, totals, at)
}

// What a group can rely on of the deduction at this position.
pub spec fn keeps_flat_promises(
  rules: IncomeTest,
  budget: Budget,
  totals: Totals,
  at: Size,
) -> Bool {
  shown = totals.deducted.get(at) else return false
  terms = rules.terms(budget, :nothing).get(at) else return false
  left = rules.left_before(budget, at)
  taken = left - rules.left_before(budget, at + 1)
  is_as_without_flat = not totals.flat.has(at) and taken == terms.taken_without_flat(left)

  // With no flat amount, or nobody whom it's for, nothing changes.
  some(:expense(rule)) = rules.deductions.get(at) else return is_as_without_flat
  flat = rule.flat else return is_as_without_flat
  if not budget.has_member(rule.only_for) { return is_as_without_flat }

  // Otherwise it's one or the other, and never both. A group with no such expense gets the flat
  // amount, and no group gets less.
  whole = rules.in_grains(flat.units)
  most = min(whole, left)
  is_flat = totals.flat.has(at) and taken == most and (left < whole or shown == flat.units)
  is_flat or (rule.known(budget) > 0 and is_as_without_flat and taken >= most)
}

// A group that was within still is, with no smaller headroom, and one that wasn't over still isn't.
pub spec fn is_no_worse(first: Verdict, second: Verdict) -> Bool {
  :within(_, rooms_before) = first else return first is :over(..) or second is not :over(..)
  :within(_, rooms_after) = second else return false
  every was in rooms_before, now in rooms_after { is_no_narrower(was, now) }
}

spec fn is_no_narrower(was: Headroom, now: Headroom) -> Bool {
  if was.member != now.member or was.job != now.job { return true }
  after = now.room.figure() else return true
  was.room.figure() is some(before) and before <= after
}

// Any deduction would find known amounts that are at least as large, and the same unknown ones.
pub spec fn spends_more(before: Budget, after: Budget) -> Bool {
  identical(after.members, before.members) and every rule: ExpenseRule {
    rule.known(after) >= rule.known(before) and rule.has_unknown(after) == rule.has_unknown(before)
  }
}

pub spec fn budget_could_turn_out(before: Budget, after: Budget) -> Bool {
  after.members.size == before.members.size
    and (every i in 0..before.members.size { could_turn_out(before.members[i], after.members[i]) })
    and every rule: ExpenseRule { total_could_turn_out(rule, before, after) }
}

pub spec fn total_could_turn_out(rule: ExpenseRule, before: Budget, after: Budget) -> Bool {
  if rule.has_unknown(before) {
    rule.known(after) >= rule.known(before)
  } else {
    rule.known(after) == rule.known(before) and not rule.has_unknown(after)
  }
}

pub spec fn are_same_people(before: [Person], after: [Person]) -> Bool {
  after.size == before.size and every i in 0..before.size { is_same_person(before[i], after[i]) }
}

// One member's job pays more, and nothing else has changed.
pub spec fn one_earns_more(before: Budget, after: Budget, at: Int, job: Job, raise: Int) -> Bool {
  raise >= 0
    and 0 <= at < before.members.size
    and after.members.size == before.members.size
    and earns_more(before.members[at], after.members[at], job, raise)
    and (every i in 0..before.members.size {
      i == at or identical(after.members[i], before.members[i])
    })
    and after.expenses == before.expenses
}

spec fn is_same_person(before: Person, after: Person) -> Bool {
  after.name == before.name and after.age == before.age and after.statuses == before.statuses
}

// The job pays `raise` cents more in each of its periods, and no other income has changed.
pub spec fn earns_more(before: Person, after: Person, job: Job, raise: Int) -> Bool {
  is_same_person(before, after) and every kind: Kind {
    after.has_unknown(kind) == before.has_unknown(kind)
      and after.known(kind)
        == before.known(kind) + if kind == job.kind { raise * job.per.times_a_year } else { 0 }
  }
}

// Some or all of the unknown amounts have been found out, and may be anything.
pub spec fn could_turn_out(before: Person, after: Person) -> Bool {
  is_same_person(before, after) and every kind: Kind {
    if before.has_unknown(kind) {
      after.known(kind) >= before.known(kind)
    } else {
      after.known(kind) == before.known(kind) and not after.has_unknown(kind)
    }
  }
}

proof fn same_pools(rules: Counting, before: Person, after: Person) {
  require is_same_person(before, after)

  claim every kind: Kind { rules.pool_of(after, kind) == rules.pool_of(before, kind) }
}

proof fn raise_is_pooled(
  rules: Counting,
  before: Person,
  after: Person,
  job: Job,
  raise: Int,
  pool: Int,
) {
  require earns_more(before, after, job, raise)

  claim rules.pooled(after, pool)
    == rules.pooled(before, pool)
      + if pool == rules.pool_of(before, job.kind) { raise * job.per.times_a_year } else { 0 }

  sum_differs_at(
    Kind.all,
    Int(job.kind),
    kind => if rules.pool_of(before, kind) == pool { before.known(kind) } else { 0 },
    kind => if rules.pool_of(after, kind) == pool { after.known(kind) } else { 0 },
  )
}

proof fn raise_is_counted(rules: Counting, before: Person, after: Person, job: Job, raise: Int) {
  require earns_more(before, after, job, raise)

  claim rules.counted(after) == rules.counted(before) + rules.added_by(before, job, raise)
  claim every kind: Kind {
    rules.is_missing(after, kind) == rules.is_missing(before, kind)
  }

  spec pools = rules.disregards.size + 1
  spec raised = rules.pool_of(before, job.kind)
  raise_is_pooled(rules, before, after, job, raise, raised)
  prove every pool in 0..pools {
    pool == raised or rules.pooled(after, pool) == rules.pooled(before, pool)
  } by {
    raise_is_pooled(rules, before, after, job, raise, pool)
  }

  sum_differs_at(
    range_list(0, pools),
    raised,
    pool => rules.counted_in(before, pool),
    pool => rules.counted_in(after, pool),
  )
}

proof fn one_member_changes(rules: Counting, before: [Person], after: [Person], at: Int) {
  require 0 <= at < before.size, after.size == before.size
  require every i in 0..before.size { i == at or identical(after[i], before[i]) }

  claim after.sum(member => rules.counted(member)) - rules.counted(after[at])
    == before.sum(member => rules.counted(member)) - rules.counted(before[at])
}

spec fn has_nothing_missing(rules: Counting, person: Person) -> Bool {
  every kind: Kind { not rules.is_missing(person, kind) }
}

proof fn pool_turns_out(rules: Counting, before: Person, after: Person, pool: Int) {
  require could_turn_out(before, after), pool >= 0

  claim rules.counted_in(before, pool) <= rules.counted_in(after, pool)
  claim if has_nothing_missing(rules, before) {
    rules.counted_in(after, pool) == rules.counted_in(before, pool)
  }

  same_pools(rules, before, after)
  prove rules.pooled(before, pool) <= rules.pooled(after, pool)
  more_counts_for_more(rules, pool, rules.pooled(before, pool), rules.pooled(after, pool))
}

proof fn person_turns_out(rules: Counting, before: Person, after: Person) {
  require could_turn_out(before, after)

  claim rules.counted(before) <= rules.counted(after)
  claim if has_nothing_missing(rules, before) {
    has_nothing_missing(rules, after) and rules.counted(after) == rules.counted(before)
  }

  prove every pool in 0..rules.disregards.size + 1 {
    rules.counted_in(before, pool) <= rules.counted_in(after, pool)
      and if has_nothing_missing(rules, before) {
        rules.counted_in(after, pool) == rules.counted_in(before, pool)
      }
  } by {
    pool_turns_out(rules, before, after, pool)
  }
}

proof fn group_turns_out(rules: Counting, before: [Person], after: [Person]) {
  require after.size == before.size
  require every i in 0..before.size { could_turn_out(before[i], after[i]) }

  claim before.sum(member => rules.counted(member)) <= after.sum(member => rules.counted(member))
  claim if every member in before { has_nothing_missing(rules, member) } {
    after.sum(member => rules.counted(member)) == before.sum(member => rules.counted(member))
      and every member in after { has_nothing_missing(rules, member) }
  }

  if before.size > 0 {
    spec last = before.size - 1
    group_turns_out(rules, before[..last], after[..last])
    person_turns_out(rules, before[last], after[last])
  }
}

pub proof fn same_people_are_covered(rule: ExpenseRule, before: Budget, after: Budget) {
  require are_same_people(before.members, after.members)

  claim after.has_member(rule.only_for) == before.has_member(rule.only_for)
  claim every expense: Expense {
    rule.covers(after.members, expense) == rule.covers(before.members, expense)
  }

  claim if rule.cap is some(cap) {
    after.has_member(cap.lifted_for) == before.has_member(cap.lifted_for)
  }
}

spec fn is_raised_under(
  rules: IncomeTest,
  before: Budget,
  after: Budget,
  earner: Person,
  job: Job,
  raise: Int,
) -> Bool {
  added = rules.counting.added_by(earner, job, raise)
  rules.is_all_known(after.members) == rules.is_all_known(before.members)
    and rules.excess(after, 0, :nothing) == rules.excess(before, added, :nothing)
    and rules.excess(after, 0, :enormous) == rules.excess(before, added, :enormous)
}

proof fn raise_is_tested(
  rules: IncomeTest,
  before: Budget,
  after: Budget,
  at: Int,
  job: Job,
  raise: Int,
) {
  require one_earns_more(before, after, at, job, raise)

  claim is_raised_under(rules, before, after, before.members[at], job, raise)

  raise_is_counted(rules.counting, before.members[at], after.members[at], job, raise)
  one_member_changes(rules.counting, before.members, after.members, at)

  // A raise changes no deduction's terms, under either guess.
  same_terms(rules, before, after, :nothing)
  same_terms(rules, before, after, :enormous)
}

proof fn same_terms(rules: IncomeTest, before: Budget, after: Budget, guess: Guess) {
  require are_same_people(before.members, after.members), after.expenses == before.expenses

  claim identical(rules.terms(after, guess), rules.terms(before, guess))

  spec per = rules.counting.per
  prove every deduction in rules.deductions {
    identical(deduction.terms(per, after, guess), deduction.terms(per, before, guess))
  } by {
    if deduction is :expense(rule) { same_people_are_covered(rule, before, after) }
  }
}

proof fn test_turns_out(rules: IncomeTest, before: Budget, after: Budget) {
  require budget_could_turn_out(before, after)

  claim if rules.surely_passes(before) { rules.surely_passes(after) }
  claim if rules.surely_fails(before) { rules.surely_fails(after) }

  group_turns_out(rules.counting, before.members, after.members)
  prove every at in 0..rules.deductions.size {
    takes_no_less(rules.terms(before, :nothing)[at], rules.terms(after, :nothing)[at])
      and takes_no_less(rules.terms(after, :enormous)[at], rules.terms(before, :enormous)[at])
  }

  spec was = rules.counted(before.members)
  spec now = rules.counted(after.members)
  leaves_no_more(rules.terms(before, :nothing), rules.terms(after, :nothing), was, now)
  leaves_no_more(rules.terms(after, :enormous), rules.terms(before, :enormous), now, was)
}

proof fn spending_is_deducted(
  rules: IncomeTest,
  before: Budget,
  after: Budget,
  added: Int,
  guess: Guess,
) {
  require spends_more(before, after)

  claim rules.excess(after, added, guess) <= rules.excess(before, added, guess)

  spec income = rules.counted(before.members) + added
  leaves_no_more(rules.terms(before, guess), rules.terms(after, guess), income, income)
}

proof fn spending_keeps_the_room(
  tests: [IncomeTest],
  before: Budget,
  after: Budget,
  was: Headroom,
  now: Headroom,
) {
  require spends_more(before, after),
    is_headroom(tests, before, was),
    is_headroom(tests, after, now)
  require every rules in tests { rules.excess(before, 0, :nothing) <= 0 }

  claim is_no_narrower(was, now)

  if now.room.figure() is some(most) {
    spec earner = before.members[was.member]
    room_divides_raises(tests, before, earner, was.job, was.room, most + 1)
    prove every rules in tests {
      rules.excess(after, rules.counting.added_by(earner, was.job, most + 1), :nothing)
        <= rules.excess(before, rules.counting.added_by(earner, was.job, most + 1), :nothing)
    } by {
      spending_is_deducted(
        rules,
        before,
        after,
        rules.counting.added_by(earner, was.job, most + 1),
        :nothing,
      )
    }
  }
}
