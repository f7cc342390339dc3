// Refuses a program whose rules conflict, so that one of them could never apply or be told apart.
import ./groups { Definition }
import ./income_test { IncomeTest }
import ./people { Name, Who, name_key }

// Rules that would keep another from applying. The numbers are positions in `disregards`, `serves`,
// `joins`, `tests` or `deductions`.
pub type Conflict =
  | hidden_disregard(earlier: Size, later: Size)
  | unused_disregard(Size)
  | all_left_out
  | served_left_out(Size)
  | unused_parent_join(Size)
  | unnamed_test(Size)
  | same_test_name(Name)
  | always_waived
  | repeated_deduction(earlier: Size, later: Size)
  | in_test(Name, Conflict)

pub Conflict is Shown {
  fn text(self) -> Text {
    match self {
      :hidden_disregard(earlier, later) =>
        "disregard {earlier + 1} hides disregard {later + 1}, since an income only falls under the"
          + " first that fits: merge them, or put the narrower one first"
      :unused_disregard(at) =>
        "no income falls under disregard {at + 1}, since earlier ones always fit first"
      :all_left_out => "`leaves_out` describes everyone"
      :served_left_out(at) => "`leaves_out` describes everyone in entry {at + 1} of `serves`"
      :unused_parent_join(at) =>
        "entry {at + 1} of `joins` joins nobody, since `except` or `leaves_out` always describes"
          + " the parent or the child"
      :unnamed_test(at) => "test {at + 1} needs a name, since there are several"
      :same_test_name(name) => "two tests are named {name}"
      :always_waived => "`waived_for` describes everyone"
      :repeated_deduction(earlier, later) =>
        "deductions {earlier + 1} and {later + 1} are of the same kind"
      :in_test(name, conflict) => "in the {name} test, {conflict}"
    }
  }
}

pub fn check_rules(household: Definition, tests: [IncomeTest], serves: [Who]) fails Conflict {
  check_tests(tests)
  everyone = Who {}
  if everyone.is_covered_by(household.leaves_out) { fail :all_left_out }
  if serves.find_where(who => who.is_covered_by(household.leaves_out)) is some(at) {
    fail :served_left_out(at)
  }

  if household.joins.find_where(join => household.is_unused_parent_join(join)) is some(at) {
    fail :unused_parent_join(at)
  }
}

fn check_tests(tests: [IncomeTest]) fails Conflict {
  var keys = Set<Text>()
  for at, rules in tests {
    if rules.name is some(name) {
      if not keys.add(name_key(name)) { fail :same_test_name(name) }
      check_test(rules) catch conflict { fail :in_test(name, conflict) }
    } else {
      if tests.size > 1 { fail :unnamed_test(at) }
      check_test(rules)
    }
  }
}

fn check_test(rules: IncomeTest) fails Conflict {
  disregards = rules.counting.disregards
  for later, disregard in disregards {
    if disregards[..later].find_where(rule => rule.hides(disregard)) is some(earlier) {
      fail :hidden_disregard(earlier, later)
    }

    if disregard.is_unused_after(disregards[..later]) { fail :unused_disregard(later) }
  }

  everyone = Who {}
  if everyone.is_covered_by(rules.waived_for) { fail :always_waived }
  for later, deduction in rules.deductions {
    if rules.deductions[..later].find_where(each => each.label() == deduction.label())
        is some(earlier) {
      fail :repeated_deduction(earlier, later)
    }
  }
}
