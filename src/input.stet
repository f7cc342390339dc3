// Reads a home, or a list of programs, from JSON. A field that isn't known is refused, since a
// misspelled rule would otherwise be skipped.
import json { Json, RawJson }
import ./counting { Counting, Disregard }
import ./expenses { Expense }
import ./groups { Definition }
import ./home { Home }
import ./income_test { IncomeTest, Limits }
import ./money { Period, Usd }
import ./people { Name, Person, Who, name_key }
import ./programs { Program, Serves }

const brackets = ascii_set("[]")

pub data Invalid { message: Text }

data HomeEntry is Json {
  people: List<Person>,
  buy_food_together: List<List<Name>>,
  expenses: List<Expense>? = none,
}

data ProgramEntry is Json {
  name: Name,
  household: Definition,
  serves: Serves = [Who {}],
  per: Period,
  disregards: List<Disregard> = [],
  limits: Limits,
}

// A program's limits as they were typed, since only the spacing tells 1,300 from 1, 300.
data TypedProgram is Json { limits: TypedLimits }
data TypedLimits is Json { by_size: RawJson }

pub fn read_home(source: [u8]) -> Home fails Invalid {
  entry = decode<HomeEntry>(source)
  Home(entry.people, entry.buy_food_together, entry.expenses) catch problem {
    fail Invalid { message: "{problem}" }
  }
}

pub fn read_programs(source: [u8]) -> List<Program> fails Invalid {
  var programs = List<Program>(), names = Set<Text>()
  entries = decode<List<ProgramEntry>>(source)
  typed = json.decode<List<TypedProgram>>(source) catch e { panic("it was just read: {e}") }
  for at, entry in entries {
    if not names.add(name_key(entry.name)) {
      fail Invalid { message: "two programs are named {entry.name}" }
    }

    by_size = typed[at].limits.by_size.text()
    if find_split_limit(by_size, entry.limits.by_size, entry.per) is some(limit) {
      fail Invalid {
        message: "in {entry.name}, {limit} could be one limit or two: leave out the comma, or put a"
          + " space after it",
      }
    }

    counting = Counting { per: entry.per, disregards: entry.disregards }
    income_test = IncomeTest { counting, limits: entry.limits }
    program = Program(entry.name, entry.household, income_test, entry.serves) catch conflict {
      fail Invalid { message: "in {entry.name}, {conflict}" }
    }

    programs.push(program)
  }

  if programs.is_empty() { fail Invalid { message: "there are no programs" } }
  programs
}

// Finds a limit such as 23,500, which JSON reads as two. A list that's only written tightly, such
// as [500,700] a month, is let through, since a limit only reaches $100,000 if it's for a year.
fn find_split_limit(typed: Str, limits: [Usd], per: Period) -> Text? {
  most_thousands: u64 = if per == :year { 999 } else { 99 }
  pieces = typed.trim_chars(brackets).split(',').list()
  for at in 1..limits.size {
    thousands = pieces[at - 1].trim().to_u64() else continue
    is_tight = pieces[at].trim_start() == pieces[at]
    if is_tight and thousands <= most_thousands and 100 <= limits[at] < 1000 {
      return "{thousands},{pieces[at].trim()}"
    }
  }

  none
}

fn decode<T: Json + Owned>(source: [u8]) -> T fails Invalid {
  json.decode_strict<T>(source) catch e { fail Invalid { message: describe(e, source) } }
}

fn describe(error: json.Error, source: [u8]) -> Text {
  line = if error.offset is some(at) {
    "line {source[..at].count(byte => byte == '\n') + 1}: "
  } else {
    ""
  }

  path = if error.path.is_empty() { "" } else { "{error.path}: " }

  // The reason for an unknown field begins with its line already.
  reason = "{error.reason}"
  "{line}{path}{reason.trim_prefix(line)}"
}
