// A comma between thousands, as in 1,300, is refused and never read as two amounts.
import random
import screener { Period }
import ./food_program { food, net }
import ./typing {
  answer, answer_alone, home, home_problem, home_with, income, limits, list, named_test, person,
  plain_program, program, programs_problem, tests_of,
}

// The limits are those of the second of two programs.
fn limits_problem(by_size: Str, per: Period = :year) -> Text {
  programs_problem(list([plain_program(), program("Fuel", [limits(by_size)], per: per.name)]))
}

test "limits that fall are refused" {
  expect limits_problem(each("[1,300, 1,760]", "[950, 1,300]", "[1300, 1760, 222]", "[5, 4.99]"))
    == "line 1: [1].limits.by_size: can't fall as a group grows, so check each amount, and write"
      + " 1,300 as 1300"
}

test "a limit that's typed with a comma is refused, even if its two halves rise" {
  (by_size, limit) = each(
    ("[1,300]", "1,300"),
    ("[ 23,500.50 ]", "23,500.50"),
    ("[1,100, 1760]", "1,100"),
    ("[0, 1,999]", "1,999"),
    ("[150,500]", "150,500"),
    ("[55,100]", "55,100"),
    ("[104,200]", "104,200"),
  )

  expect limits_problem(by_size)
    == "in Fuel, {limit} could be one limit or two: leave out the comma, or put a space after it"
}

test "limits that are level, steep or tightly written are accepted" {
  by_size = each("[1300, 1300]", "[1, 300]", "[1,\n300]", "[400,1000]", "[9,99]", "[9.50,150]")
  expect limits_problem(by_size, each(Period.all)) == "accepted"
}

test "tightly written limits in the hundreds are accepted, unless they're for a year" {
  by_size = each("[250,500,700]", "[100,300]")
  per = each(Period.all)
  expect (limits_problem(by_size, per) == "accepted") == (per != :year)
  expect limits_problem("[99,100]", per).contains("99,100 could be one limit or two")
}

// The limits go up to $1,000,000 a year, or $100,000 for a shorter period.
test "any limits are accepted without thousands separators, and refused with them" (seed: u64) {
  var rng = random.new(seed)
  for per in Period.all {
    end = if per == :year { 1_000_000 } else { 100_000 }
    amounts = List.filled_by(rng.below(3), _ => rng.below(end)) + [1000 + rng.below(end - 1000)]
    cents = ["", ".50"][rng.below(2)]
    plain = amounts.sorted().map(limit => "{limit}{cents}")
    expect limits_problem("[{plain.join(", ")}]", per) == "accepted"
    for comma in [",", ", "] {
      typed = plain.map(limit => limit.with_commas()).join(comma)
      expect limits_problem("[{typed}]", per) != "accepted"
    }
  }
}

test "a standard deduction that's typed with a comma is refused" {
  expect answer_alone([food([net().replace("[204]", "[1,204]")])])
    .starts_with("refused: in Food, in the Net test, 1,204 could be one standard deduction or two")
  expect answer_alone([food([net().replace("[204]", "[204,217]")])]).starts_with("Food")
}

fn fuel_with_standard(amounts: Str) -> Text {
  rules = named_test("Net", "[20000]", [`{"standard": ` + amounts + "}"])
  program("Fuel", [tests_of([named_test("Gross", "[20000]"), rules])], per: "year")
}

test "a standard deduction's commas are checked in any program and test, by its own period" {
  ana = home([person("Ana", 38, [income("wages", "1000")])], [])
  expect answer(ana, [plain_program(), fuel_with_standard("[204,217]")]).starts_with(
    "refused: in Fuel, in the Net test, 204,217 could be one standard deduction or two"
  )
  expect answer(ana, [plain_program(), fuel_with_standard(each("[204, 217]", `["204","217"]`))])
    .contains("standard $204.00")
}

test "a comma is refused before a conflict in its program, and after a null in a later one" {
  slips = program("Aid", [limits("[1,300]"), `"disregards": [{"first": 5}, {"first": 9}]`])
  expect answer_alone([slips]).starts_with("refused: in Aid, 1,300 could be one limit or two")
  expect answer_alone([slips, program("Fuel", [limits(`[1000], "each_extra_person": null`)])])
    == "refused: line 1: [1].limits.each_extra_person: is null"
}

test "any other amount that's typed with a comma is refused" {
  expect limits_problem("[23,000]").starts_with("line 1: must be JSON, but has a syntax error")
  expect home_problem(home_with(`, "incomes": [` + income("wages", "1,300") + "]"))
    .starts_with("line 2: must be JSON, but has a syntax error")
}
