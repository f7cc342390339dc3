// A home's expenses. Each is entered under one person, who needn't be the one who pays it.
import ./money { Period, Usd }
import ./people { Name, Person, Who }

pub type ExpenseKind = shelter | care | medical | support

// An expense with no amount is one that the person has, but whose amount isn't known. `person` is
// who has to fit `only_for`, and whose group deducts it, so for a medical bill it's the patient.
pub data Expense { person: Name, kind: ExpenseKind, amount: Usd? = none, per: Period? = none }
  where amount is none or per is not none, "has an amount, so it needs `per`"

internal fn Expense.is_entered_under(self, members: [Person]) -> Bool {
  claim result == any member in members { member.name == @person }

  members.any(member => member.name == @person)
}

// What one group has coming in and going out. `expenses` is none if the home hasn't been asked.
pub data Budget { members: List<Person>, expenses: List<Expense>? = none }

// Whether any member fits any of these.
pub fn Budget.has_member(self, whos: [Who]) -> Bool {
  claim result == any member in @members { member.fits_any(whos) }

  @members.any(member => member.fits_any(whos))
}
