// Screens a random home again with its unknowns filled in, or with a further expense.
import random
import ./draws { Case, any_amount, filled_in, random_case }
import ./expenses { Expense, ExpenseKind }
import ./model { answer_of, enormous }

test "within and over stand, whatever the unknowns turn out to be" (seed: u64) {
  var rng = random.new(~seed)
  case = random_case(seed)
  for _ in 0..5 {
    again = filled_in(edit rng, case).screen().groups
    for at, group in case.screen().groups {
      expect again[at].verdict is not :undecided(_)
      expect group.verdict is :undecided(_)
        or answer_of(again[at].verdict) == answer_of(group.verdict)
    }
  }
}

test "a further expense never hurts its person's group, or changes another's" (seed: u64) {
  var rng = random.new(~seed)
  case = random_case(seed)
  listed = case.expenses else return
  for kind in ExpenseKind.all {
    id = rng.below(case.people.size)
    further = Expense {
      person: case.people[id].name,
      kind,
      amount: any_amount(edit rng),
      per: :month,
    }

    again = Case { ..case, expenses: listed + [further] }.screen().groups
    for at, group in case.screen().groups {
      if not group.members.has(id) { expect again[at] == group }
      if again[at].verdict is :over(..) { expect group.verdict is :over(..) }
      :within(_, before) = group.verdict else continue
      for job, headroom in before {
        expect again[at].verdict is :within(_, after)
          and (after[job].room.figure() else enormous) >= (headroom.room.figure() else enormous)
      }
    }
  }
}
