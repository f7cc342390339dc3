// Amounts of money, and the periods that they're paid by.
import format
import json { Json, RawJson }

const digits = ascii_set("0123456789")

// An amount that someone entered.
pub type Usd = Decimal(2) where it >= 0, "can't be negative"

// Every amount in a file is read here. A plain Decimal would take 4.500 for $4.50, where the point
// may stand between thousands.
pub Usd is Json {
  fn put_to(self, edit out: json.Out, _: format.Levels) { out.put_units(@units, 2) }

  fn get_from<I: format.Reader of json.In>(edit input: I, _: format.Levels) -> Usd? {
    places = try input.own(reader => places_ahead(reader))
    cents = try input.units(2)
    if places > 2 {
      return input.read_or_unfit(none, "must have at most 2 digits after the point")
    }

    if cents < 0 { return input.read_or_unfit(none, "can't be negative") }
    Usd.units(cents)
  }
}

// How many digits the reader's next value has after its point, as it was typed, in quotes or not.
fn places_ahead(reader: json.In) -> Int {
  raw = value_ahead(reader) else return 0
  typed = json.unquote(raw.text()) else raw.text()
  (_, fraction) = typed.cut('.')
  (fraction else "").skip(0, digits)
}

// The reader's next value as it was typed, or none if it isn't JSON. The reader stays where it is.
internal fn value_ahead(reader: json.In) -> RawJson? {
  var ahead = copy reader
  json.get<RawJson>(edit ahead)
}

// An amount for each size of group, from one person up. One that falls is a slip, such as a dropped
// digit, or 1,300 read as the two amounts 1 and 300.
pub type BySize = List<Usd>
  where not it.is_empty(), "can't be empty",
    every i in 1..it.size { it[i - 1] <= it[i] },
    "can't fall as a group grows, so check each amount, and write 1,300 as 1300"

// An amount that was worked out. It's wider than Usd, so that no amount has to be refused for the
// sake of a sum.
pub type Cents = i128

// Amounts are compared over a whole year, which every period divides, so nothing is rounded.
pub table Period | times_a_year: Int | phrase: Str {
  week           | 52                | "a week"
  two_weeks      | 26                | "every two weeks"
  half_month     | 24                | "twice a month"
  month          | 12                | "a month"
  year           | 1                 | "a year"
}

pub fn yearly(amount: Usd, per: Period) -> Cents {
  claim result == amount.units * per.times_a_year

  i128(amount.units) * per.times_a_year
}

// Writes an amount as in $1,234.50.
pub fn dollars(cents: Cents) -> Text {
  require cents >= 0

  whole = "{cents / 100}".with_commas()
  "${whole}.{Int(cents % 100).zero_pad(2)}"
}

test "each period adds up to a year" {
  expect Period.all.map(per => yearly(10.01, per)) == [52_052, 26_026, 24_024, 12_012, 1_001]
}

test "dollars have commas and both places" {
  expect dollars(0) == "$0.00"
  expect dollars(5) == "$0.05"
  expect dollars(123_450) == "$1,234.50"
  expect dollars(i128(Int.max_value()) * 1000) == "$92,233,720,368,547,758,070.00"
}
