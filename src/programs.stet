// One assistance program, and how it screens a home. conflicts.stet has the rules that it refuses.
import ./conflicts { Conflict, check_rules }
import ./expenses { Budget }
import ./groups { Definition }
import ./home { Home, PersonId }
import ./income_test { IncomeTest }
import ./people { Name, Person, Who }
import ./verdicts { Verdict, are_findings, is_verdict, judge }

pub type Serves = List<Who> where not it.is_empty(), "can't be empty"
pub type Tests = List<IncomeTest> where not it.is_empty(), "can't be empty"

pub type Program {
  pub readonly name: Name,
  pub readonly household: Definition,
  pub readonly tests: Tests,
  // Only these people can qualify, though everyone in their group counts toward its size and
  // income.
  pub readonly serves: Serves,
}

// A program that has just one test.
pub fn Program.new(
  take name: Name,
  take household: Definition,
  take income_test: IncomeTest,
  take serves: Serves = [Who {}],
) -> Program fails Conflict {
  // It ends just as `with_tests` does, so all that's proved of that holds here too.
  claim if succeeds {
    Program.with_tests(old name, old household, [old income_test], old serves) returns same
      and same == result
  }

  claim if fails conflict {
    Program.with_tests(old name, old household, [old income_test], old serves) fails same
      and same == conflict
  }

  Program.with_tests(name, household, [income_test], serves)
}

pub fn Program.with_tests(
  take name: Name,
  take household: Definition,
  take tests: Tests,
  take serves: Serves = [Who {}],
) -> Program fails Conflict {
  // The program is just what was entered.
  claim if succeeds {
    result.name == old name
      and result.household == old household
      and result.tests == old tests
      and result.serves == old serves
  }

  // A parent join that could join nobody is refused, and no other join is refused for that.
  spec entered = old household
  claim if succeeds {
    every join in entered.joins { not entered.is_unused_parent_join(join) }
  }

  claim if fails :unused_parent_join(at) {
    at < entered.joins.size and entered.is_unused_parent_join(entered.joins[at])
  }

  check_rules(household, tests, serves)
  Program { name, household, tests, serves }
}

// A `member` in the verdict is a position in `members`, and its totals and its `failed` go by
// position in `tests`. If the verdict is :within, the members in `served` may qualify.
pub data Assessment {
  members: List<PersonId>,
  served: List<PersonId>,
  tests: List<Size>,  // Those that aren't waived, as positions among the program's.
  verdict: Verdict,
}

pub data Screening {
  groups: List<Assessment>,
  not_served: List<PersonId>,  // Their groups have nobody whom the program is for.
  left_out: List<PersonId>,
}

pub fn Program.screen(self, home: Home) -> Screening {
  // Nobody is screened with an age that can't be theirs. This fails if `Age` loses its bound.
  claim every person in home.people { person.age <= 130 }

  // Nobody is in two assessed groups.
  claim every i in 0..result.groups.size, j in 0..i, id in result.groups[i].members {
    not result.groups[j].members.has(id)
  }

  // Each assessed group is one of the program's households.
  claim every group in result.groups { @household.form_groups(home).has(group.members) }

  // It's judged by the tests that aren't waived for its members.
  claim every group in result.groups { group.tests == @tests_for(home.budget_of(group.members)) }

  // The next three overlap, but the promises in screening_promises.stet need each. This one says
  // what the verdict means, by the group's own incomes and expenses, and most of them rest on it.
  claim every group in result.groups {
    is_verdict(@tests_at(group.tests), home.budget_of(group.members), group.verdict)
  }

  // `is_verdict` leaves out the findings, whose totals the promises on flat amounts are about.
  claim every group in result.groups {
    if group.verdict is :within(found, _) | :over(found, _) | :undecided(found) {
      are_findings(@tests_at(group.tests), home.budget_of(group.members), found)
    }
  }

  // Those two leave some things open, such as which unknown expenses are listed. This one shows
  // that nothing else plays a part, so another group's expense changes nothing that this one is
  // told.
  claim every group in result.groups {
    group.verdict == judge(@tests_at(group.tests), home.budget_of(group.members))
  }

  // A household is assessed if the program is for someone in it, and those are the ones served.
  claim every members in @household.form_groups(home) {
    if @is_for_any(home, members) {
      any group in result.groups { group.members == members }
    }
  }

  claim every group in result.groups {
    not group.served.is_empty()
      and group.served == group.members.filter(id => @is_for(home.people[id]))
  }

  // The members of the other households are told that the program isn't for them.
  claim every id: PersonId {
    result.not_served.has(id) == any members in @household.form_groups(home) {
      members.has(id) and not @is_for_any(home, members)
    }
  }

  claim every id: PersonId {
    result.left_out.has(id) == (id < home.people.size and not @household.includes(home.people[id]))
  }

  // Nobody is overlooked, or told two different things.
  claim every id in 0..home.people.size {
    if result.left_out.has(id) {
      not result.not_served.has(id) and not result.assesses(id)
    } else {
      result.not_served.has(id) != result.assesses(id)
    }
  }

  var groups = List<Assessment>(), not_served = List<PersonId>()
  households = @household.form_groups(home)
  for at, members in households {
    invariant every group in groups, later in at..households.size, id in households[later] {
      not group.members.has(id)
    }

    invariant every id in not_served {
      any done in 0..at {
        households[done].has(id) and not @is_for_any(home, households[done])
      }
    }

    invariant every done in 0..at, id in households[done] {
      @is_for_any(home, households[done]) or not_served.has(id)
    }

    served = members.filter(id => @is_for(home.people[id]))
    if served.is_empty() {
      not_served.extend(members)
      continue
    }

    budget = home.budget_of(members)
    tests = @tests_for(budget)
    groups.push(Assessment { members, served, tests, verdict: judge(@tests_at(tests), budget) })
  }

  everyone = List<PersonId>.filled_by(home.people.size, id => id)
  left_out = everyone.filter(id => not @household.includes(home.people[id]))
  Screening { groups, not_served, left_out }
}

// The positions of the tests that aren't waived for this group.
internal fn Program.tests_for(self, budget: Budget) -> List<Size> {
  claim every at: Size {
    result.has(at) == (at < @tests.size and not budget.has_member(@tests[at].waived_for))
  }

  claim every i in 0..result.size, j in 0..i { result[j] < result[i] }

  List<Size>
    .filled_by(@tests.size, at => at)
    .filter(at => not budget.has_member(@tests[at].waived_for))
}

internal fn Program.tests_at(self, positions: [Size]) -> List<IncomeTest> {
  require every at in positions { at < @tests.size }

  // The claims on `screen` look the tests up by this too, so they'd share a slip in it.
  claim result.size == positions.size
  claim every i, at in positions { result[i] == @tests[at] }

  positions.map(at => @tests[at])
}

pub fn Program.is_for(self, person: Person) -> Bool {
  claim result == any who in @serves { who.describes(person) }

  @serves.any(who => who.describes(person))
}

pub spec fn Program.is_for_any(self, home: Home, members: [PersonId]) -> Bool {
  any id in members { id < home.people.size and @is_for(home.people[id]) }
}

pub spec fn Screening.assesses(self, id: Int) -> Bool {
  any group in @groups { group.members.has(id) }
}

pub spec fn Screening.group_of(self, id: Int) -> Assessment? {
  @groups.first_where(group => group.members.has(id))
}
