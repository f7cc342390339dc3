// Amounts of money, and the periods that they're paid by.

// An amount that someone entered.
pub type Usd = Decimal(2) where it >= 0, "can't be negative"

// An amount for each size of group, from one person up. One that falls is a slip, such as a dropped
// digit, or 1,300 read as the two amounts 1 and 300.
pub type BySize = List<Usd>
  where not it.is_empty(), "can't be empty",
    every i in 1..it.size { it[i - 1] <= it[i] },
    "can't fall as a group grows, so check each amount, and write 1,300 as 1300"

// An amount that was worked out. It's wider than Usd, so that no amount has to be refused for the
// sake of a sum.
pub type Cents = i128

// Amounts are compared over a whole year, which every period divides, so nothing is rounded.
pub table Period | times_a_year: Int | phrase: Str {
  week           | 52                | "a week"
  two_weeks      | 26                | "every two weeks"
  half_month     | 24                | "twice a month"
  month          | 12                | "a month"
  year           | 1                 | "a year"
}

pub fn yearly(amount: Usd, per: Period) -> Cents {
  claim result == amount.units * per.times_a_year

  i128(amount.units) * per.times_a_year
}

// Writes an amount as in $1,234.50.
pub fn dollars(cents: Cents) -> Text {
  require cents >= 0

  whole = "{cents / 100}".with_commas()
  "${whole}.{Int(cents % 100).zero_pad(2)}"
}

test "each period adds up to a year" {
  expect Period.all.map(per => yearly(10.01, per)) == [52_052, 26_026, 24_024, 12_012, 1_001]
}

test "dollars have commas and both places" {
  expect dollars(0) == "$0.00"
  expect dollars(5) == "$0.05"
  expect dollars(123_450) == "$1,234.50"
  expect dollars(i128(Int.max_value()) * 1000) == "$92,233,720,368,547,758,070.00"
}
