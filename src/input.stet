// Reads a home, or a list of programs, from JSON. A field that isn't known is refused, since a
// misspelled rule would otherwise be skipped. So is a null in a program, since a rule can't be
// unknown. For that, each type in a program that has an optional field says `null_is_none = false`.
import json { Json, RawJson }
import ./counting { Counting, Disregard, Percent }
import ./deductions { Cap, Deduction, ExpenseRule, Flat, OnlyFor }
import ./expenses { Expense, ExpenseKind }
import ./groups { Definition }
import ./home { Home }
import ./income_test { IncomeTest, Limits }
import ./money { BySize, Period, Usd }
import ./people { Name, Person, Who, name_key }
import ./programs { Program, Serves, Tests }

const brackets = ascii_set("[]")

pub data Invalid { message: Text }

data HomeEntry is Json {
  people: List<Person>,
  buy_food_together: List<List<Name>>,
  expenses: List<Expense>? = none,
}

data ProgramEntry {
  name: Name,
  household: Definition,
  serves: Serves = [Who {}],
  per: Period,
  disregards: List<Disregard>? = none,
  limits: Limits? = none,
  tests: TestEntries? = none,
}
  where tests is not none or limits is not none, "needs `limits` or `tests`",
    tests is none or (limits is none and disregards is none),
    "has `tests`, so it can't have its own `limits` or `disregards`"

ProgramEntry is Json { null_is_none = false }

type TestEntries = List<TestEntry> where not it.is_empty(), "can't be empty"

data TestEntry is Json {
  name: Name,
  limits: Limits,
  disregards: List<Disregard> = [],
  deductions: List<DeductionEntry> = [],
  waived_for: List<Who> = [],
}

data DeductionEntry {
  standard: BySize? = none,
  expense: ExpenseKind? = none,
  only_for: OnlyFor? = none,
  above: Usd? = none,
  above_percent: Percent? = none,
  cap: Usd? = none,
  no_cap_for: List<Who>? = none,
  flat: Flat? = none,
}
  where (standard is none) != (expense is none), "needs `standard` or `expense`, and not both",
    standard is none
      or (only_for is none
        and above is none
        and above_percent is none
        and cap is none
        and flat is none), "has `standard`, so it can't have any other field",
    above is none or above_percent is none, "can't have both `above` and `above_percent`",
    no_cap_for is none or cap is not none, "has `no_cap_for`, but no `cap`",
    flat is not some(amount) or cap is not some(most) or amount <= most,
    "has a `flat` that's above its `cap`"

DeductionEntry is Json { null_is_none = false }

// Limits and standard deductions as they were typed, since only the spacing tells 1,300 from
// 1, 300.
data TypedProgram is Json { limits: TypedLimits? = none, tests: List<TypedTest> = [] }
data TypedTest is Json { limits: TypedLimits, deductions: List<TypedDeduction> = [] }
data TypedDeduction is Json { standard: RawJson? = none }
data TypedLimits is Json { by_size: RawJson }

pub fn read_home(source: [u8]) -> Home fails Invalid {
  entry = decode<HomeEntry>(source)
  Home(entry.people, entry.buy_food_together, entry.expenses) catch problem {
    fail Invalid { message: "{problem}" }
  }
}

pub fn read_programs(source: [u8]) -> List<Program> fails Invalid {
  var programs = List<Program>(), names = Set<Text>()
  entries = decode<List<ProgramEntry>>(source)
  typed = json.decode<List<TypedProgram>>(source) catch e { panic("it was just read: {e}") }
  for at, entry in entries {
    if not names.add(name_key(entry.name)) {
      fail Invalid { message: "two programs are named {entry.name}" }
    }

    tests = read_tests(entry, typed[at]) catch e {
      fail Invalid { message: "in {entry.name}, {e.message}" }
    }

    program = Program.with_tests(entry.name, entry.household, tests, entry.serves) catch conflict {
      fail Invalid { message: "in {entry.name}, {conflict}" }
    }

    programs.push(program)
  }

  if programs.is_empty() { fail Invalid { message: "there are no programs" } }
  programs
}

fn read_tests(program: ProgramEntry, typed: TypedProgram) -> Tests fails Invalid {
  if program.limits is some(limits) and typed.limits is some(as_typed) {
    check_commas(as_typed.by_size, limits.by_size, program.per, "limit")
    counting = Counting { per: program.per, disregards: program.disregards else [] }
    return [IncomeTest { counting, limits }]
  }

  entries = program.tests else panic("a program with no limits has tests")
  var tests = List<IncomeTest>()
  for at, entry in entries {
    rules = read_test(entry, typed.tests[at], program.per) catch e {
      fail Invalid { message: "in the {entry.name} test, {e.message}" }
    }

    tests.push(rules)
  }

  tests
}

fn read_test(entry: TestEntry, typed: TypedTest, per: Period) -> IncomeTest fails Invalid {
  check_commas(typed.limits.by_size, entry.limits.by_size, per, "limit")
  for at, deduction in entry.deductions {
    if deduction.standard is some(amounts) and typed.deductions[at].standard is some(as_typed) {
      check_commas(as_typed, amounts, per, "standard deduction")
    }
  }

  IncomeTest {
    name: entry.name,
    counting: Counting { per, disregards: entry.disregards },
    limits: entry.limits,
    deductions: entry.deductions.map(read_deduction),
    waived_for: entry.waived_for,
  }
}

fn read_deduction(entry: DeductionEntry) -> Deduction {
  if entry.standard is some(amounts) { return :standard(amounts) }
  var rule = ExpenseRule { kind: entry.expense else panic("it's standard, or for an expense") }
  if entry.only_for is some(whos) { rule.only_for = whos }
  if entry.above is some(amount) { rule.above = :dollars(amount) }
  if entry.above_percent is some(percent) { rule.above = :percent(percent) }
  if entry.cap is some(amount) {
    rule.cap = Cap { amount, lifted_for: entry.no_cap_for else [] }
  }

  rule.flat = entry.flat
  :expense(rule)
}

fn check_commas(typed: RawJson, amounts: [Usd], per: Period, noun: Str) fails Invalid {
  amount = find_split_limit(typed.text(), amounts, per) else return
  fail Invalid {
    message: "{amount} could be one {noun} or two: leave out the comma, or put a space after it",
  }
}

// Finds a limit such as 23,500, which JSON reads as two. A list that's only written tightly, such
// as [500,700] a month, is let through, since a limit only reaches $100,000 if it's for a year.
fn find_split_limit(typed: Str, limits: [Usd], per: Period) -> Text? {
  most_thousands: u64 = if per == :year { 999 } else { 99 }
  pieces = typed.trim_chars(brackets).split(',').list()
  for at in 1..limits.size {
    thousands = pieces[at - 1].trim().to_u64() else continue
    is_tight = pieces[at].trim_start() == pieces[at]
    if is_tight and thousands <= most_thousands and 100 <= limits[at] < 1000 {
      return "{thousands},{pieces[at].trim()}"
    }
  }

  none
}

fn decode<T: Json + Owned>(source: [u8]) -> T fails Invalid {
  json.decode_strict<T>(source) catch e { fail Invalid { message: describe(e, source) } }
}

fn describe(error: json.Error, source: [u8]) -> Text {
  line = if error.offset is some(at) {
    "line {source[..at].count(byte => byte == '\n') + 1}: "
  } else {
    ""
  }

  path = if error.path.is_empty() { "" } else { "{error.path}: " }

  // The reason for an unknown field begins with its line already.
  reason = "{error.reason}"
  "{line}{path}{reason.trim_prefix(line)}"
}
