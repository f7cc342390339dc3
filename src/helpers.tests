import ./money { Period, Usd }
import ./people { Income, Kind, Person }

pub fn income(kind: Kind, amount: Usd, per: Period = :month) -> Income {
  Income { kind, amount, per }
}

pub fn adult_with(take incomes: List<Income>) -> Person { Person { name: "Ana", age: 38, incomes } }
