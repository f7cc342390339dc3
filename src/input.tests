// Slips in either file, and how their places are named. The tests of a rule that has its own file
// in tests/, such as those of nulls, are there.
import /tests/typing {
  home_problem, home_spending, home_with, list, plain_program, programs_problem,
}

// These are drawn from the files' own types, so a test that takes one covers a field that's added
// later too.
pub type DrawnHome { entry: HomeEntry }
pub type DrawnProgram { entry: ProgramEntry }

pub fn DrawnHome.typed(self) -> Text { json.encode(@entry) }
pub fn DrawnProgram.typed(self) -> Text { json.encode([@entry]) }

fn income_problem(typed: Str) -> Text { home_problem(home_with(`, "incomes": [` + typed + "]")) }

test "a slip in an income is refused, with its place" {
  (fields, problem) = each(
    (`"amount": -1, "per": "week"`, ".amount: can't be negative"),
    (`"amount": 1.005, "per": "week"`, ".amount: must have at most 2 digits after the point"),
    (`"amount": 1e30, "per": "week"`, ".amount: is out of range"),
    (`"amount": "", "per": "week"`, ".amount: must be a number"),
    (`"amount": 400`, ": has an amount, so it needs `per`"),
    (`"amuont": 400`, ".amuont: amuont isn't allowed here. Did you mean amount?"),
  )

  expect income_problem(`{"kind": "wages", ` + fields + "}")
    == "line 2: people[0].incomes[0]{problem}"
}

test "a slip in an expense is refused, with its place" {
  (fields, problem) = each(
    (
      `"person": "Anna", "kind": "care"`,
      "in entry 2 of `expenses`, nobody in the home is named Anna",
    ),
    (
      `"person": "ana", "kind": "care"`,
      "in entry 2 of `expenses`, nobody in the home is named ana",
    ),
    (`"kind": "care"`, "line 1: expenses[1].person: is needed"),
    (
      `"person": "Ana", "kind": "rent"`,
      "line 1: expenses[1].kind: must be shelter, care, medical or support",
    ),
    (
      `"person": "Ana", "kind": "care", "amount": 5`,
      "line 1: expenses[1]: has an amount, so it needs `per`",
    ),
    (
      `"person": "Ana", "kind": "care", "amount": -5, "per": "week"`,
      "line 1: expenses[1].amount: can't be negative",
    ),
  )

  expect home_problem(home_spending(`[{"person": "Ana", "kind": "care"}, {` + fields + "}]"))
    == problem
}

test "a slip in a home is refused" {
  expect income_problem(`{"kind": "wage"}`).contains("kind: must be wages, self_employment")
  expect home_problem(home_with(`, "spouse": "Bne"`)) == "nobody in the home is named Bne"
  expect home_problem(home_with(`, "age": 3`)) == "line 2: people[0].age: appears twice"
  expect home_problem(`{"people": []}`) == "line 1: buy_food_together: is needed"
  expect home_problem("") == "line 1: must be JSON, but is empty"
}

test "a slip in a relationship is refused in words that name the people" {
  (fields, problem) = each(
    (`, "parents": ["Mia"]`, "Mia is entered as Ana's parent, but isn't older"),
    (
      `, "guardians": ["Mia"]`,
      "Mia is entered as Ana's guardian, but is neither older nor an adult",
    ),
    (`, "siblings": ["Ana"]`, "Ana is entered as their own relative"),
  )

  expect home_problem(home_with(fields + `}, {"name": "Mia", "age": 4`)) == problem
}

test "a spouse who's also a parent is refused" {
  expect home_problem(home_with(`, "spouse": "Bo", "parents": ["Bo"]}, {"name": "Bo", "age": 60`))
    == "Ana and Bo are entered both as a couple and as parent and child"
}

test "a slip that takes two entries to see is refused in words too" {
  (rest, problem) = each(
    (`}, {"name": "ana", "age": 4`, "two people are named ana"),
    (
      `, "parents": ["Bo"]}, {"name": "Bo", "age": 60, "parents": ["Ana"]`,
      "Ana is their own ancestor",
    ),
    (
      `, "spouse": "Bo"}, {"name": "Bo", "age": 40}, {"name": "Cy", "age": 40, "spouse": "Bo"`,
      "Bo has two spouses",
    ),
  )

  expect home_problem(home_with(rest)) == problem
  expect home_problem(
    `{"buy_food_together": [["Ana"], ["Ana"]], "people": [{"name": "Ana", "age": 38}]}`
  ) == "Ana is entered twice among those who buy food together"
}

test "a slip in a program is refused" {
  aid = plain_program()
  expect programs_problem(list([aid])) == "accepted"
  expect programs_problem(list([aid, aid])) == "two programs are named Aid"
  expect programs_problem(list([aid, aid.replace("Aid", "AID")])) == "two programs are named AID"
  expect programs_problem(list([])) == "there are no programs"
  expect programs_problem(list([plain_program(`"joins": [{"by": "food", "under_age": 3}]`)]))
    .ends_with("can have `under_age` only by parent, guardian or sibling")
}

test "damaged input is read or refused, and never crashes" (position: u16, new_byte: u8?) {
  ana = home_with(`, "parents": [], "incomes": [{"kind": "rent", "amount": 1.5, "per": "week"}]`)
  programs = list([plain_program(`"joins": [{"by": "parent", "under_age": 19}]`)])
  for source in [ana, programs] {
    var damaged = copy source.bytes
    at = Int(position) % damaged.size
    if new_byte is some(byte) { damaged[at] = byte } else { damaged.truncate(at) }
    _ = read_home(damaged) catch _ {}
    _ = read_programs(damaged) catch _ {}
  }
}
