// What a family can rely on after they've been told a verdict. Each promise compares two verdicts,
// from before and after their incomes change. Nothing here is built into the program.
import ./counting { Counting }
import ./expenses { Budget }
import ./income_test { IncomeTest }
import ./people { Job, Kind, Person }
import ./verdicts { Headroom, Verdict, is_verdict }

// A raise of up to the headroom keeps the group within the limit, and any more puts it over. If
// they were told "at least", a cent more leaves the answer open.
pub proof fn headroom_is_exact(
  tests: [IncomeTest],
  before: Budget,
  after: Budget,
  first: Verdict,
  second: Verdict,
  headroom: Headroom,
  raise: Int,
) {
  require is_verdict(tests, before, first), is_verdict(tests, after, second)
  require one_earns_more(before, after, headroom.member, headroom.job, raise)

  claim if first is :within(_, headrooms) and headrooms.has(headroom) {
    if headroom.room is :up_to(most) and raise > most {
      second is :over(..)
    } else if headroom.room is :at_least(most) and raise > most {
      second is :undecided(..) or (raise > most + 1 and second is :over(..))
    } else {
      second is :within(..)
    }
  }
}

// Whatever the unknown incomes turn out to be, a group that was told "within" or "over" was told
// the truth.
pub proof fn unknowns_cannot_change_a_verdict(
  tests: [IncomeTest],
  before: Budget,
  after: Budget,
  first: Verdict,
  second: Verdict,
) {
  require is_verdict(tests, before, first), is_verdict(tests, after, second)
  require after.members.size == before.members.size
  require every i in 0..before.members.size { could_turn_out(before.members[i], after.members[i]) }

  claim if first is :within(..) { second is :within(..) }
  claim if first is :over(..) { second is :over(..) }
}

// One member's job pays more, and nothing else has changed.
pub spec fn one_earns_more(before: Budget, after: Budget, at: Int, job: Job, raise: Int) -> Bool {
  raise >= 0
    and 0 <= at < before.members.size
    and after.members.size == before.members.size
    and earns_more(before.members[at], after.members[at], job, raise)
    and (every i in 0..before.members.size {
      i == at or identical(after.members[i], before.members[i])
    })
    and after.expenses == before.expenses
}

spec fn is_same_person(before: Person, after: Person) -> Bool {
  after.age == before.age and after.statuses == before.statuses
}

// The job pays `raise` cents more in each of its periods, and no other income has changed.
pub spec fn earns_more(before: Person, after: Person, job: Job, raise: Int) -> Bool {
  is_same_person(before, after) and every kind: Kind {
    after.has_unknown(kind) == before.has_unknown(kind)
      and after.known(kind)
        == before.known(kind) + if kind == job.kind { raise * job.per.times_a_year } else { 0 }
  }
}

// Some or all of the unknown amounts have been found out, and may be anything.
pub spec fn could_turn_out(before: Person, after: Person) -> Bool {
  is_same_person(before, after) and every kind: Kind {
    if before.has_unknown(kind) {
      after.known(kind) >= before.known(kind)
    } else {
      after.known(kind) == before.known(kind) and not after.has_unknown(kind)
    }
  }
}

proof fn same_pools(rules: Counting, before: Person, after: Person) {
  require is_same_person(before, after)

  claim every kind: Kind { rules.pool_of(after, kind) == rules.pool_of(before, kind) }
}

proof fn raise_is_pooled(
  rules: Counting,
  before: Person,
  after: Person,
  job: Job,
  raise: Int,
  pool: Int,
) {
  require earns_more(before, after, job, raise)

  claim rules.pooled(after, pool)
    == rules.pooled(before, pool)
      + if pool == rules.pool_of(before, job.kind) { raise * job.per.times_a_year } else { 0 }

  sum_differs_at(
    Kind.all,
    Int(job.kind),
    kind => if rules.pool_of(before, kind) == pool { before.known(kind) } else { 0 },
    kind => if rules.pool_of(after, kind) == pool { after.known(kind) } else { 0 },
  )
}

proof fn raise_is_counted(rules: Counting, before: Person, after: Person, job: Job, raise: Int) {
  require earns_more(before, after, job, raise)

  claim rules.counted(after) == rules.counted(before) + rules.added_by(before, job, raise)
  claim every kind: Kind {
    rules.is_missing(after, kind) == rules.is_missing(before, kind)
  }

  spec pools = rules.disregards.size + 1
  spec raised = rules.pool_of(before, job.kind)
  raise_is_pooled(rules, before, after, job, raise, raised)
  prove every pool in 0..pools {
    pool == raised or rules.pooled(after, pool) == rules.pooled(before, pool)
  } by {
    raise_is_pooled(rules, before, after, job, raise, pool)
  }

  sum_differs_at(
    range_list(0, pools),
    raised,
    pool => rules.counted_in(before, pool),
    pool => rules.counted_in(after, pool),
  )
}

proof fn more_counts_for_more(rules: Counting, pool: Int, less: Int, more: Int) {
  claim if less <= more { rules.share(pool, less) <= rules.share(pool, more) }
}

proof fn larger_raise_adds_more(rules: Counting, person: Person, job: Job, less: Int, more: Int) {
  claim if less <= more {
    rules.added_by(person, job, less) <= rules.added_by(person, job, more)
  }

  spec pool = rules.pool_of(person, job.kind)
  spec cents = rules.pooled(person, pool)
  spec times = job.per.times_a_year
  more_counts_for_more(rules, pool, cents + less * times, cents + more * times)
}

proof fn one_member_changes(rules: Counting, before: [Person], after: [Person], at: Int) {
  require 0 <= at < before.size, after.size == before.size
  require every i in 0..before.size { i == at or identical(after[i], before[i]) }

  claim after.sum(member => rules.counted(member)) - rules.counted(after[at])
    == before.sum(member => rules.counted(member)) - rules.counted(before[at])
}

spec fn has_nothing_missing(rules: Counting, person: Person) -> Bool {
  every kind: Kind { not rules.is_missing(person, kind) }
}

proof fn pool_turns_out(rules: Counting, before: Person, after: Person, pool: Int) {
  require could_turn_out(before, after), pool >= 0

  claim rules.counted_in(before, pool) <= rules.counted_in(after, pool)
  claim if has_nothing_missing(rules, before) {
    rules.counted_in(after, pool) == rules.counted_in(before, pool)
  }

  same_pools(rules, before, after)
  prove rules.pooled(before, pool) <= rules.pooled(after, pool)
  more_counts_for_more(rules, pool, rules.pooled(before, pool), rules.pooled(after, pool))
}

proof fn person_turns_out(rules: Counting, before: Person, after: Person) {
  require could_turn_out(before, after)

  claim rules.counted(before) <= rules.counted(after)
  claim if has_nothing_missing(rules, before) {
    has_nothing_missing(rules, after) and rules.counted(after) == rules.counted(before)
  }

  prove every pool in 0..rules.disregards.size + 1 {
    rules.counted_in(before, pool) <= rules.counted_in(after, pool)
      and if has_nothing_missing(rules, before) {
        rules.counted_in(after, pool) == rules.counted_in(before, pool)
      }
  } by {
    pool_turns_out(rules, before, after, pool)
  }
}

proof fn group_turns_out(rules: Counting, before: [Person], after: [Person]) {
  require after.size == before.size
  require every i in 0..before.size { could_turn_out(before[i], after[i]) }

  claim before.sum(member => rules.counted(member)) <= after.sum(member => rules.counted(member))
  claim if every member in before { has_nothing_missing(rules, member) } {
    after.sum(member => rules.counted(member)) == before.sum(member => rules.counted(member))
      and every member in after { has_nothing_missing(rules, member) }
  }

  if before.size > 0 {
    spec last = before.size - 1
    group_turns_out(rules, before[..last], after[..last])
    person_turns_out(rules, before[last], after[last])
  }
}
