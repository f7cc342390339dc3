// Reads a home, or a list of programs, from JSON. A field that isn't known is refused, since a
// misspelled rule would otherwise be skipped.
import json { Json }
import unicode
import ./counting { Counting, Disregard }
import ./groups { Definition }
import ./home { Home }
import ./income_test { IncomeTest, Limits }
import ./money { Period }
import ./people { Name, Person, Who }
import ./programs { Program, Serves }

pub data Invalid { message: Text }

data HomeEntry is Json { people: List<Person>, buy_food_together: List<List<Name>> }

data ProgramEntry is Json {
  name: Name,
  household: Definition,
  serves: Serves = [Who {}],
  per: Period,
  disregards: List<Disregard> = [],
  limits: Limits,
}

pub fn read_home(source: [u8]) -> Home fails Invalid {
  entry = decode<HomeEntry>(source)
  Home(entry.people, entry.buy_food_together) catch problem {
    fail Invalid { message: "{problem}" }
  }
}

pub fn read_programs(source: [u8]) -> List<Program> fails Invalid {
  var programs = List<Program>(), names = Set<Text>()
  for entry in decode<List<ProgramEntry>>(source) {
    if not names.add(unicode.name_key(entry.name)) {
      fail Invalid { message: "two programs are named {entry.name}" }
    }

    counting = Counting { per: entry.per, disregards: entry.disregards }
    income_test = IncomeTest { counting, limits: entry.limits }
    program = Program(entry.name, entry.household, income_test, entry.serves) catch problem {
      fail Invalid { message: "{problem}" }
    }

    programs.push(program)
  }

  if programs.is_empty() { fail Invalid { message: "there are no programs" } }
  programs
}

fn decode<T: Json + Owned>(source: [u8]) -> T fails Invalid {
  json.decode_strict<T>(source) catch e { fail Invalid { message: describe(e, source) } }
}

fn describe(error: json.Error, source: [u8]) -> Text {
  line = if error.offset is some(at) {
    "line {source[..at].count(byte => byte == '\n') + 1}: "
  } else {
    ""
  }

  path = if error.path.is_empty() { "" } else { "{error.path}: " }

  // The reason for an unknown field begins with its line already.
  reason = "{error.reason}"
  "{line}{path}{reason.trim_prefix(line)}"
}
