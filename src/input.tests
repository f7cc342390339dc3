import random
import ./people { Income }

fn home_with(fields: Str) -> Text {
  `{"buy_food_together": [], "people": [` + "\n" + `{"name": "Ana", "age": 38` + fields + "}]}"
}

fn home_problem(source: Str) -> Text {
  _ = read_home(source) catch e { return e.message }
  "accepted"
}

fn income_problem(income: Str) -> Text { home_problem(home_with(`, "incomes": [` + income + "]")) }

fn program_with(fields: Str) -> Text {
  `{"name": "Food", "per": "month", "limits": {"by_size": [1000]}, ` + fields + "}"
}

fn programs_problem(programs: Str) -> Text {
  _ = read_programs("[{programs}]") catch e { return e.message }
  "accepted"
}

fn disregard_problem(disregards: Str) -> Text {
  programs_problem(program_with(`"household": {"joins": []}, "disregards": [` + disregards + "]"))
}

test "incomes that are missing or null are unknown, and an empty list is no income" {
  expect read_home(home_with(each("", `, "incomes": null`))).people[0].incomes is none
  expect read_home(home_with(`, "incomes": []`)).people[0].incomes is some([])
}

test "an amount that's missing or null is unknown, and not zero" {
  income = each(`{"kind": "rent"}`, `{"kind": "rent", "amount": null}`)
  ana = read_home(home_with(`, "incomes": [` + income + "]")).people[0]
  expect ana.listed_incomes() == [Income { kind: :rent, amount: none }]
}

test "a slip in an income is refused, with its place" {
  (fields, problem) = each(
    (`"amount": -1, "per": "week"`, ".amount: can't be negative"),
    (`"amount": 1.005, "per": "week"`, ".amount: must have at most 2 digits after the point"),
    (`"amount": 1e30, "per": "week"`, ".amount: is out of range"),
    (`"amount": "", "per": "week"`, ".amount: must be a number"),
    (`"amount": 400`, ": has an amount, so it needs `per`"),
    (`"amuont": 400`, ".amuont: amuont isn't allowed here. Did you mean amount?"),
  )

  expect income_problem(`{"kind": "wages", ` + fields + "}")
    == "line 2: people[0].incomes[0]{problem}"
}

fn home_spending(expenses: Str) -> Text {
  `{"buy_food_together": [], "people": [{"name": "Ana", "age": 38}], "expenses": ` + expenses + "}"
}

test "expenses that are missing or null are unknown, and an empty list is no expenses" {
  expect read_home(each(home_with(""), home_spending("null"))).expenses is none
  expect read_home(home_spending("[]")).expenses is some([])
}

test "an expense whose amount is missing or null is unknown, and not zero" {
  typed = `[{"person": "Ana", "kind": "care"` + each("", `, "amount": null`) + "}]"
  expect read_home(home_spending(typed)).expenses is some([care])
    and care == Expense { person: "Ana", kind: :care, amount: none }
}

test "a slip in an expense is refused, with its place" {
  (fields, problem) = each(
    (
      `"person": "Anna", "kind": "care"`,
      "in entry 2 of `expenses`, nobody in the home is named Anna",
    ),
    (
      `"person": "ana", "kind": "care"`,
      "in entry 2 of `expenses`, nobody in the home is named ana",
    ),
    (`"kind": "care"`, "line 1: expenses[1].person: is needed"),
    (
      `"person": "Ana", "kind": "rent"`,
      "line 1: expenses[1].kind: must be shelter, care, medical or support",
    ),
    (
      `"person": "Ana", "kind": "care", "amount": 5`,
      "line 1: expenses[1]: has an amount, so it needs `per`",
    ),
    (
      `"person": "Ana", "kind": "care", "amount": -5, "per": "week"`,
      "line 1: expenses[1].amount: can't be negative",
    ),
  )

  expect home_problem(home_spending(`[{"person": "Ana", "kind": "care"}, {` + fields + "}]"))
    == problem
}

test "a slip in a home is refused" {
  expect income_problem(`{"kind": "wage"}`).contains("kind: must be wages, self_employment")
  expect home_problem(home_with(`, "spouse": "Bne"`)) == "nobody in the home is named Bne"
  expect home_problem(home_with(`, "age": 3`)) == "line 2: people[0].age: appears twice"
  expect home_problem(`{"people": []}`) == "line 1: buy_food_together: is needed"
  expect home_problem("") == "line 1: must be JSON, but is empty"
}

test "a slip in a relationship is refused in words that name the people" {
  (fields, problem) = each(
    (`, "parents": ["Mia"]`, "Mia is entered as Ana's parent, but isn't older"),
    (
      `, "guardians": ["Mia"]`,
      "Mia is entered as Ana's guardian, but is neither older nor an adult",
    ),
    (`, "siblings": ["Ana"]`, "Ana is entered as their own relative"),
  )

  expect home_problem(home_with(fields + `}, {"name": "Mia", "age": 4`)) == problem
}

test "a spouse who's also a parent is refused" {
  expect home_problem(home_with(`, "spouse": "Bo", "parents": ["Bo"]}, {"name": "Bo", "age": 60`))
    == "Ana and Bo are entered both as a couple and as parent and child"
}

test "a slip that takes two entries to see is refused in words too" {
  (rest, problem) = each(
    (`}, {"name": "ana", "age": 4`, "two people are named ana"),
    (
      `, "parents": ["Bo"]}, {"name": "Bo", "age": 60, "parents": ["Ana"]`,
      "Ana is their own ancestor",
    ),
    (
      `, "spouse": "Bo"}, {"name": "Bo", "age": 40}, {"name": "Cy", "age": 40, "spouse": "Bo"`,
      "Bo has two spouses",
    ),
  )

  expect home_problem(home_with(rest)) == problem
  expect home_problem(
    `{"buy_food_together": [["Ana"], ["Ana"]], "people": [{"name": "Ana", "age": 38}]}`
  ) == "Ana is entered twice among those who buy food together"
}

test "a slip in a disregard is refused, with its place" {
  (disregard, problem) = each(
    (`{"kinds": ["gifts"]}`, ": leaves nothing out, so it needs `first` or `percent`"),
    (`{"kinds": [], "percent": 5}`, ".kinds: can't be empty"),
    (`{"percent": 101}`, ".percent: must be 0 to 100"),
    (`{"percent": 5, "of": {"under_age": 0}}`, ".of: describes nobody, since no age fits"),
  )

  expect disregard_problem(disregard) == "line 1: [0].disregards[0]{problem}"
}

test "a slip in a program is refused" {
  food = program_with(`"household": {"joins": []}`)
  expect programs_problem(food) == "accepted"
  expect programs_problem("{food}, {food}") == "two programs are named Food"
  expect programs_problem("{food}, {food.replace("Food", "FOOD")}") == "two programs are named FOOD"
  expect programs_problem("") == "there are no programs"
  expect programs_problem(program_with(`"household": {"joins": [{"by": "food", "under_age": 3}]}`))
    .ends_with("can have `under_age` only by parent, guardian or sibling")
  expect disregard_problem(`{"percent": 5}, {"first": 5}`)
    .starts_with("in Food, disregard 1 hides disregard 2")
}

test "a join that could never apply is refused" {
  (join, problem) = each(
    (`"under_age": 0`, "joins nobody, since no one is under 0"),
    (`"except": {}`, "joins nobody, since `except` describes everyone whom it's for"),
    (
      `"under_age": 18, "except": {"under_age": 19}`,
      "joins nobody, since `except` describes everyone whom it's for",
    ),
  )

  expect programs_problem(program_with(`"household": {"joins": [{"by": "parent", ` + join + "}]}"))
    == "line 1: [0].household.joins[0]: {problem}"
}

test "a program that leaves out everyone whom it serves is refused" {
  (leaves_out, serves, whom) = each(
    (`{}`, "", "everyone"),
    (`{"under_age": 60}, {"from_age": 18}`, "", "everyone"),
    (
      `{"under_age": 19}`,
      `, "serves": [{"status": "pregnant"}, {"under_age": 19}]`,
      "everyone in entry 2 of `serves`",
    ),
  )

  household = `"household": {"joins": [], "leaves_out": [` + leaves_out + "]}"
  expect programs_problem(program_with(household + serves))
    == "in Food, `leaves_out` describes {whom}"
}

test "a disregard that earlier ones leave nothing to is refused" {
  by_age = `{"of": {"under_age": 18}, "percent": 50}, {"of": {"from_age": 18}, "percent": 20}, `
  expect disregard_problem(by_age + `{"of": {"status": "student"}, "percent": 100}`)
    .starts_with("in Food, no income falls under disregard 3")
}

// The limits are those of the second of two programs.
fn limits_problem(by_size: Str, per: Period = :year) -> Text {
  fuel = `{"name": "Fuel", "per": "` + per.name + `", "household": {"joins": []}, "limits": `
  programs_problem(
    program_with(`"household": {"joins": []}`) + ", " + fuel + `{"by_size": ` + by_size + "}}"
  )
}

test "limits that fall are refused" {
  expect limits_problem(each("[1,300, 1,760]", "[950, 1,300]", "[1300, 1760, 222]", "[5, 4.99]"))
    == "line 1: [1].limits.by_size: can't fall as a group grows, so check each amount, and write"
      + " 1,300 as 1300"
}

test "a limit that's typed with a comma is refused, even if its two halves rise" {
  (by_size, limit) = each(
    ("[1,300]", "1,300"),
    ("[ 23,500.50 ]", "23,500.50"),
    ("[1,100, 1760]", "1,100"),
    ("[0, 1,999]", "1,999"),
    ("[150,500]", "150,500"),
    ("[55,100]", "55,100"),
    ("[104,200]", "104,200"),
  )

  expect limits_problem(by_size)
    == "in Fuel, {limit} could be one limit or two: leave out the comma, or put a space after it"
}

test "limits that are level, steep or tightly written are accepted" {
  by_size = each("[1300, 1300]", "[1, 300]", "[1,\n300]", "[400,1000]", "[9,99]", "[9.50,150]")
  expect limits_problem(by_size, each(Period.all)) == "accepted"
}

test "tightly written limits in the hundreds are accepted, unless they're for a year" {
  by_size = each("[250,500,700]", "[100,300]")
  per = each(Period.all)
  expect (limits_problem(by_size, per) == "accepted") == (per != :year)
  expect limits_problem("[99,100]", per).contains("99,100 could be one limit or two")
}

// The limits go up to $1,000,000 a year, or $100,000 for a shorter period.
test "any limits are accepted without thousands separators, and refused with them" (seed: u64) {
  var rng = random.new(seed)
  for per in Period.all {
    end = if per == :year { 1_000_000 } else { 100_000 }
    limits = List.filled_by(rng.below(3), _ => rng.below(end)) + [1000 + rng.below(end - 1000)]
    cents = ["", ".50"][rng.below(2)]
    plain = limits.sorted().map(limit => "{limit}{cents}")
    expect limits_problem("[{plain.join(", ")}]", per) == "accepted"
    for comma in [",", ", "] {
      typed = plain.map(limit => limit.with_commas()).join(comma)
      expect limits_problem("[{typed}]", per) != "accepted"
    }
  }
}

test "any other amount that's typed with a comma is refused" {
  expect limits_problem("[23,000]").starts_with("line 1: must be JSON, but has a syntax error")
  expect income_problem(`{"kind": "wages", "amount": 1,300, "per": "month"}`)
    .starts_with("line 2: must be JSON, but has a syntax error")
}

test "damaged input is read or refused, and never crashes" (position: u16, new_byte: u8?) {
  home = home_with(`, "parents": [], "incomes": [{"kind": "rent", "amount": 1.5, "per": "week"}]`)
  programs = "[{program_with(`"household": {"joins": [{"by": "parent", "under_age": 19}]}`)}]"
  for source in [home, programs] {
    var damaged = copy source.bytes
    at = Int(position) % damaged.size
    if new_byte is some(byte) { damaged[at] = byte } else { damaged.truncate(at) }
    _ = read_home(damaged) catch _ {}
    _ = read_programs(damaged) catch _ {}
  }
}

// A value in a file: the steps to it, how a message names it, and its JSON.
data Place { steps: List<Text>, path: Text, typed: Text }

// Lists this value, and every one inside it.
fn places_in(node: json.Node, steps: List<Text> = [], path: Str = "") -> List<Place> {
  var found: List<Place> = [Place { steps, path, typed: node.json() }]
  if node.as_list() is some(items) {
    for at, item in items { found += places_in(item, steps + ["{at}"], "{path}[{at}]") }
  }

  if node.as_object() is some(members) {
    for member in members {
      inner = "{path}.{member.name}"
      found += places_in(member.value, steps + ["{member.name}"], inner.trim_prefix("."))
    }
  }

  found
}

fn retyped(file: json.Doc, place: Place, value: Str) -> Text {
  var tree = file.tree()
  expect tree.put_at(place.steps.map(step => step[..]), json.parse(value).tree())
  tree.json()
}

// The program is drawn from its type, so this covers a field that's added later too.
test "a null in place of any value in a program is refused, with its place" (entry: ProgramEntry) {
  file = json.parse(json.encode([entry]))
  for place in places_in(file.root())[1..] {
    expect read_programs(retyped(file, place, "null")) fails Invalid {
      message: "line 1: {place.path}: is null",
    }
  }
}

// Amounts are the only numbers that are written with a point. Zeros after them change no value.
fn expect_amounts_have_two_places(written: Str, problem: fn(Str) -> Text) {
  file = json.parse(written)
  for place in places_in(file.root()) {
    if place.typed.to_float() is none or not place.typed.contains(".") { continue }
    for quote in ["", `"`] {
      expect problem(retyped(file, place, "{quote}{place.typed}{quote}")) == problem(written)
      for zeros in ["0", "0000"] {
        expect problem(retyped(file, place, "{quote}{place.typed}{zeros}{quote}"))
          == "line 1: {place.path}: must have at most 2 digits after the point"
      }
    }
  }
}

test "any amount in a home can have two digits after the point, and no more" (entry: HomeEntry) {
  expect_amounts_have_two_places(json.encode(entry), home_problem)
}

test "any amount in a program can have two digits after the point, and no more" (
  entry: ProgramEntry,
) {
  expect_amounts_have_two_places(json.encode([entry]), file => {
    _ = read_programs(file) catch e { return e.message }
    "accepted"
  })
}
