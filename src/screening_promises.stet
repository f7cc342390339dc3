// Carries the promises in promises.stet from one group's yearly totals to what a caseworker does:
// change an entered income, and screen the whole home again. Nothing here is built into the
// program.
import ./cliffs { is_for_job, outlook, room_for }
import ./groups { incomes_do_not_regroup }
import ./home { Home, PersonId }
import ./people { Income, Job, Kind, Person }
import ./programs { Assessment, Program, Screening }
import ./promises {
  could_turn_out, earns_more, headroom_is_exact, unknowns_cannot_change_a_verdict,
}
import ./verdicts { Headroom, is_verdict }

// After a raise of up to the headroom, the same group is assessed and is within the limit. After
// any more, it's over.
pub proof fn entered_raise_meets_headroom(
  program: Program,
  before: Home,
  after: Home,
  group: Assessment,
  headroom: Headroom,
  raise: Int,
) {
  require headroom.member < group.members.size
  require is_raised_in(before, after, group.members[headroom.member], headroom.job, raise)

  claim if program.screen(before) returns first
      and program.screen(after) returns second
      and first.groups.has(group)
      and group.verdict is :within(_, headrooms)
      and headrooms.has(headroom) {
    any again in second.groups {
      is_same_group(group, again)
        and if headroom.room is :up_to(most) and raise > most {
          again.verdict is :over(..)
        } else {
          again.verdict is :within(..)
        }
    }
  }

  if program.screen(before) returns first
      and program.screen(after) returns second
      and first.groups.has(group) {
    spec earner = group.members[headroom.member]
    spec was = before.budget_of(group.members)
    spec now = after.budget_of(group.members)
    assessed_again(program, before, after, group)
    raise_adds_to_the_year(before.people[earner], after.people[earner], headroom.job, raise)
    if second.groups.first_where(each => is_same_group(group, each)) is some(again) {
      headroom_is_exact(
        program.tests_at(group.tests),
        was,
        now,
        group.verdict,
        again.verdict,
        headroom,
        raise,
      )
    }
  }
}

// A raise ends a group's eligibility just when it reaches a cliff that's listed for that program.
pub proof fn raise_ends_eligibility_at_the_cliff(
  program: Program,
  before: Home,
  after: Home,
  screenings: [Screening],
  at: Size,
  group: Assessment,
  earner: PersonId,
  job: Job,
  raise: Int,
) {
  require is_raised_in(before, after, earner, job, raise), before.people[earner].has_job(job)
  require at < screenings.size,
    screenings[at].groups.has(group),
    group.members.has(earner),
    group.verdict is :within(..)

  claim if program.screen(before) returns first
      and first == screenings[at]
      and program.screen(after) returns second
      and outlook(screenings, earner, job) returns listed {
    any again in second.groups {
      is_same_group(group, again)
        and if any cliff in listed.cliffs { cliff.program == at and cliff.raise <= raise } {
          again.verdict is :over(..)
        } else {
          again.verdict is :within(..)
        }
    }
  }

  if program.screen(before) returns first
      and first == screenings[at]
      and program.screen(after) returns _
      and outlook(screenings, earner, job) returns _
      and group.verdict is :within(_, headrooms) {
    prove first.group_of(earner) == group
    if group.members.find(earner) is some(member) {
      prove any each in headrooms { each.member == member and each.job == job }
    }

    if headrooms.first_where(each => is_for_job(group, each, earner, job)) is some(headroom) {
      prove room_for(screenings[at], earner, job) == headroom.room
      entered_raise_meets_headroom(program, before, after, group, headroom, raise)
    }
  }
}

// A job whose pay is unknown, or a new one for someone who wasn't asked, is never given a figure.
// If their group is within the limit it could pay any amount, as the next promise bears out.
pub proof fn unknown_pay_has_no_limit(
  program: Program,
  home: Home,
  group: Assessment,
  headroom: Headroom,
) {
  claim if program.screen(home) returns screening
      and screening.groups.has(group)
      and group.verdict is :within(_, headrooms)
      and headrooms.has(headroom)
      and home.people[group.members[headroom.member]].has_unknown(headroom.job.kind) {
    headroom.room == :unlimited
  }

  if program.screen(home) returns screening
      and screening.groups.has(group)
      and group.verdict is :within(_, headrooms)
      and headrooms.has(headroom) {
    prove is_verdict(program.tests_at(group.tests), home.budget_of(group.members), group.verdict)
  }
}

// Whatever is entered for the unknown incomes, a group that was told "within" or "over" is told the
// same again.
pub proof fn entered_unknowns_change_no_verdict(
  program: Program,
  before: Home,
  after: Home,
  group: Assessment,
) {
  require before.differs_only_in_incomes(after)
  require every id in 0..before.people.size { is_filled_in(before.people[id], after.people[id]) }

  claim if program.screen(before) returns first
      and program.screen(after) returns second
      and first.groups.has(group) {
    any again in second.groups {
      is_same_group(group, again)
        and (group.verdict is not :within(..) or again.verdict is :within(..))
        and (group.verdict is not :over(..) or again.verdict is :over(..))
    }
  }

  if program.screen(before) returns first
      and program.screen(after) returns second
      and first.groups.has(group) {
    spec was = before.budget_of(group.members)
    spec now = after.budget_of(group.members)
    assessed_again(program, before, after, group)
    prove every id in group.members { could_turn_out(before.people[id], after.people[id]) } by {
      filling_in_only_adds(before.people[id], after.people[id])
    }

    if second.groups.first_where(each => is_same_group(group, each)) is some(again) {
      unknowns_cannot_change_a_verdict(
        program.tests_at(group.tests),
        was,
        now,
        group.verdict,
        again.verdict,
      )
    }
  }
}

spec fn is_same_group(one: Assessment, other: Assessment) -> Bool {
  one.members == other.members and one.served == other.served
}

// The homes are the same, but for a raise in one of the earner's jobs.
pub spec fn is_raised_in(
  before: Home,
  after: Home,
  earner: PersonId,
  job: Job,
  raise: Int,
) -> Bool {
  raise >= 0
    and earner < before.people.size
    and before.differs_only_in_incomes(after)
    and (every id in 0..before.people.size {
      id == earner or identical(after.people[id], before.people[id])
    })
    and is_raised(before.people[earner], after.people[earner], job, raise)
}

// `raise` cents were added to the job's amount. A new job was added to the end of the incomes.
spec fn is_raised(before: Person, after: Person, job: Job, raise: Int) -> Bool {
  was = before.incomes else return false
  now = after.incomes else return false
  at = job.income else return now.size == was.size + 1
    and now[..was.size] == was
    and pays(now[was.size], job, raise)

  at < was.size
    and now.size == was.size
    and (every i in 0..was.size { i == at or now[i] == was[i] })
    and was[at].amount is some(amount)
    and pays(was[at], job, amount.units)
    and pays(now[at], job, amount.units + raise)
}

spec fn pays(income: Income, job: Job, cents: Int) -> Bool {
  income.kind == job.kind
    and income.per == job.per
    and income.amount is some(amount)
    and amount.units == cents
}

// Only the incomes that had no amount have changed, and they've kept their kinds. Someone who
// hadn't been asked may now have any incomes at all.
spec fn is_filled_in(before: Person, after: Person) -> Bool {
  was = before.incomes else return true
  now = after.incomes else return false
  now.size == was.size and every i in 0..was.size {
    if was[i].amount is none { now[i].kind == was[i].kind } else { now[i] == was[i] }
  }
}

proof fn filling_in_only_adds(before: Person, after: Person) {
  require before.differs_only_in_incomes(after), is_filled_in(before, after)

  claim could_turn_out(before, after)
}

proof fn raise_adds_to_the_year(before: Person, after: Person, job: Job, raise: Int) {
  require before.differs_only_in_incomes(after), is_raised(before, after, job, raise)

  claim earns_more(before, after, job, raise)
}

proof fn assessed_again(program: Program, before: Home, after: Home, group: Assessment) {
  require before.differs_only_in_incomes(after)

  claim if program.screen(before) returns first
      and program.screen(after) returns second
      and first.groups.has(group) {
    any again in second.groups { is_same_group(group, again) }
  }

  if program.screen(before) returns first
      and program.screen(after) returns second
      and first.groups.has(group) {
    spec one = group.served[0]
    prove group.members.has(one)
    prove program.household.includes(after.people[one])
    prove every members in program.household.form_groups(after) {
      if members.has(one) { members == group.members }
    } by {
      incomes_do_not_regroup(program.household, before, after, group.members, members, one)
    }

    prove program.household.form_groups(after).has(group.members)
    prove every id in group.members {
      program.is_for(after.people[id]) == program.is_for(before.people[id])
    }

    prove program.is_for_any(after, group.members)
    prove any again in second.groups { again.members == group.members }
    filter_same(
      group.members,
      id => program.is_for(before.people[id]),
      id => program.is_for(after.people[id]),
    )
  }
}
