// Reads a home, or a list of programs, from JSON. A field that isn't known is refused, since a
// misspelled rule would otherwise be skipped. So is a null in a program, since a rule can't be
// unknown. For that, each type in a program that has an optional field says `null_is_none = false`.
import format
import json { Json }
import ./counting { Counting, Disregard, Percent }
import ./deductions { Cap, Deduction, ExpenseRule, Flat, OnlyFor, is_within_cap }
import ./expenses { Expense, ExpenseKind }
import ./groups { Definition }
import ./home { Home }
import ./income_test { IncomeTest, Limits }
import ./money { BySize, Period, Usd, value_ahead }
import ./people { Name, Person, Who, name_key }
import ./programs { Program, Serves, Tests }

const brackets = ascii_set("[]")

pub data Invalid { message: Text }

data HomeEntry is Json {
  people: List<Person>,
  buy_food_together: List<List<Name>>,
  expenses: List<Expense>? = none,
}

data ProgramEntry {
  name: Name,
  household: Definition,
  serves: Serves = [Who {}],
  per: Period,
  disregards: List<Disregard>? = none,
  limits: LimitsEntry? = none,
  tests: TestEntries? = none,
}
  where tests is not none or limits is not none, "needs `limits` or `tests`",
    tests is none or (limits is none and disregards is none),
    "has `tests`, so it can't have its own `limits` or `disregards`"

ProgramEntry is Json { null_is_none = false }

type TestEntries = List<TestEntry> where not it.is_empty(), "can't be empty"

data TestEntry is Json {
  name: Name,
  limits: LimitsEntry,
  disregards: List<Disregard> = [],
  deductions: List<DeductionEntry> = [],
  waived_for: List<Who> = [],
}

data LimitsEntry { by_size: BySizeEntry, each_extra_person: Usd? = none }

LimitsEntry is Json { null_is_none = false }

data DeductionEntry {
  standard: BySizeEntry? = none,
  expense: ExpenseKind? = none,
  only_for: OnlyFor? = none,
  above: Usd? = none,
  above_percent: Percent? = none,
  cap: Usd? = none,
  no_cap_for: List<Who>? = none,
  flat: Flat? = none,
}
  where (standard is none) != (expense is none), "needs `standard` or `expense`, and not both",
    standard is none
      or (only_for is none
        and above is none
        and above_percent is none
        and cap is none
        and flat is none), "has `standard`, so it can't have any other field",
    above is none or above_percent is none, "can't have both `above` and `above_percent`",
    no_cap_for is none or cap is not none, "has `no_cap_for`, but no `cap`",
    is_within_cap(flat, cap), "has a `flat` that's above its `cap`"

DeductionEntry is Json { null_is_none = false }

// Limits or a standard deduction. It keeps the list as it was typed, since only the spacing tells
// 1,300 from 1, 300.
data BySizeEntry { amounts: BySize, typed: Text }

BySizeEntry is Json {
  fn put_to(self, edit out: json.Out, levels: format.Levels) {
    format.Coded<json.Format>.put_to(@amounts, edit out, levels)
  }

  fn get_from<I: format.Reader of json.In>(edit input: I, _: format.Levels) -> BySizeEntry? {
    input.own(reader => {
      ahead = value_ahead(reader)
      amounts = try json.get<BySize>(edit reader)
      BySizeEntry { amounts, typed: (ahead else panic("it was just read")).text() }
    })
  }
}

pub fn read_home(source: [u8]) -> Home fails Invalid {
  entry = decode<HomeEntry>(source)
  Home(entry.people, entry.buy_food_together, entry.expenses) catch problem {
    fail Invalid { message: "{problem}" }
  }
}

pub fn read_programs(source: [u8]) -> List<Program> fails Invalid {
  var programs = List<Program>(), names = Set<Text>()
  for entry in decode<List<ProgramEntry>>(source) {
    if not names.add(name_key(entry.name)) {
      fail Invalid { message: "two programs are named {entry.name}" }
    }

    tests = read_tests(entry) catch e { fail Invalid { message: "in {entry.name}, {e.message}" } }

    program = Program.with_tests(entry.name, entry.household, tests, entry.serves) catch conflict {
      fail Invalid { message: "in {entry.name}, {conflict}" }
    }

    programs.push(program)
  }

  if programs.is_empty() { fail Invalid { message: "there are no programs" } }
  programs
}

fn read_tests(program: ProgramEntry) -> Tests fails Invalid {
  // A program's own limits and disregards are its only test, which goes without a name.
  if program.limits is some(limits) {
    own = TestEntry { name: program.name, limits, disregards: program.disregards else [] }
    return [IncomeTest { ..read_test(own, program.per), name: none }]
  }

  entries = program.tests else panic("a program with no limits has tests")
  entries.map(entry => {
    read_test(entry, program.per) catch e {
      fail Invalid { message: "in the {entry.name} test, {e.message}" }
    }
  })
}

fn read_test(entry: TestEntry, per: Period) -> IncomeTest fails Invalid {
  by_size = read_amounts(entry.limits.by_size, per, "limit")
  IncomeTest {
    name: entry.name,
    counting: Counting { per, disregards: entry.disregards },
    limits: Limits { by_size, each_extra_person: entry.limits.each_extra_person },
    deductions: entry.deductions.map(deduction => read_deduction(deduction, per)),
    waived_for: entry.waived_for,
  }
}

fn read_deduction(entry: DeductionEntry, per: Period) -> Deduction fails Invalid {
  if entry.standard is some(amounts) {
    return :standard(read_amounts(amounts, per, "standard deduction"))
  }

  var rule = ExpenseRule { kind: entry.expense else panic("it's standard, or for an expense") }
  if entry.only_for is some(whos) { rule.only_for = whos }
  if entry.above is some(amount) { rule.above = :dollars(amount) }
  if entry.above_percent is some(percent) { rule.above = :percent(percent) }
  if entry.cap is some(amount) {
    rule.cap = Cap { amount, lifted_for: entry.no_cap_for else [] }
  }

  rule.flat = entry.flat
  :expense(rule)
}

fn read_amounts(entry: BySizeEntry, per: Period, noun: Str) -> BySize fails Invalid {
  amount = entry.find_split_amount(per) else return entry.amounts
  fail Invalid {
    message: "{amount} could be one {noun} or two: leave out the comma, or put a space after it",
  }
}

// Finds an amount such as 23,500, which JSON reads as two. A list that's only written tightly, such
// as [500,700] a month, is let through, since an amount only reaches $100,000 if it's for a year.
fn BySizeEntry.find_split_amount(self, per: Period) -> Text? {
  most_thousands: u64 = if per == :year { 999 } else { 99 }
  pieces = @typed.trim_chars(brackets).split(',').list()
  for at in 1..@amounts.size {
    thousands = pieces[at - 1].trim().to_u64() else continue
    is_tight = pieces[at].trim_start() == pieces[at]
    if is_tight and thousands <= most_thousands and 100 <= @amounts[at] < 1000 {
      return "{thousands},{pieces[at].trim()}"
    }
  }

  none
}

fn decode<T: Json + Owned>(source: [u8]) -> T fails Invalid {
  json.decode_strict<T>(source) catch e { fail Invalid { message: describe(e, source) } }
}

fn describe(error: json.Error, source: [u8]) -> Text {
  line = if error.offset is some(at) {
    "line {source[..at].count(byte => byte == '\n') + 1}: "
  } else {
    ""
  }

  path = if error.path.is_empty() { "" } else { "{error.path}: " }

  // The reason for an unknown field begins with its line already.
  reason = "{error.reason}"
  "{line}{path}{reason.trim_prefix(line)}"
}
