// The values that the tests in this folder build on.
import ./counting { Counting, Disregard }
import ./groups { Definition, Join }
import ./income_test { IncomeTest, Limits }
import ./money { Period, Usd }
import ./people { Income, Kind, Person, Who }
import ./programs { Program }

pub fn income(kind: Kind, amount: Usd, per: Period = :month) -> Income {
  Income { kind, amount, per }
}

pub fn adult_with(take incomes: List<Income>) -> Person { Person { name: "Ana", age: 38, incomes } }

// The limit is $1,000 a month for one person, and $1,500 for two.
pub fn monthly(take disregards: List<Disregard> = []) -> IncomeTest {
  IncomeTest {
    counting: Counting { per: :month, disregards },
    limits: Limits { by_size: [1000, 1500] },
  }
}

// Lodgers are left out, and `limit` is for a month, and for up to three people.
pub fn aid(
  take disregards: List<Disregard> = [],
  serves: Who = Who {},
  limit: Usd = 1000,
  take joins: List<Join> = [Join { by: :address }],
) -> Program {
  Program(
    "Aid",
    Definition { joins, leaves_out: [Who { status: :lodger }] },
    IncomeTest { ..monthly(disregards), limits: Limits { by_size: [limit, limit, limit] } },
    [serves],
  )
}
