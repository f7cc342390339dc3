// Lists many ways to type a who, each with the people whom it describes, so that tests can try many
// rules. A rule that could never apply to anyone is a slip.
import random { Rng }
import screener { Person, Program, Status }
import ./typing { limits, list, program }

// Rules name these ages, so one person of each stands for everyone.
pub const ages: List<Int> = [0, 6, 18, 60]

pub fn everyone() -> List<Person> {
  statuses: List<List<Status>> = [[], [:student]]
  ages.flat_map(age => statuses.map(each => Person { name: "Ana", age, statuses: each }))
}

pub data TypedWho { text: Text, people: List<Person> }

pub fn typed_whos() -> List<TypedWho> { whos_among(everyone(), ages) }

pub fn whos_among(candidates: [Person], edges: [Int]) -> List<TypedWho> {
  var whos = List<TypedWho>()
  for start in edges {
    for end in edges.filter(age => age > start) + [1000] {
      range = `{"from_age": `
        + "{start}"
        + if end == 1000 { "" } else { `, "under_age": ` + "{end}" }
      people = candidates.filter(person => start <= person.age < end)
      whos.push(TypedWho { text: range + "}", people })
      whos.push(TypedWho {
        text: range + `, "status": "student"}`,
        people: people.filter(person => person.statuses.has(:student)),
      })
    }
  }

  whos
}

pub fn random_whos(edit rng: Rng, count: Size) -> List<TypedWho> {
  whos = typed_whos()
  List.filled_by(count, _ => whos[rng.below(whos.size)])
}

pub fn typed_list(whos: [TypedWho]) -> Text { list(whos.map(who => who.text)) }

// A further field, which is left out if its value is empty.
pub fn optional(name: Str, value: Str) -> Text {
  if value.is_empty() { "" } else { ", \"{name}\": {value}" }
}

// A program whose limit is $0 a year. Returns none if it's refused.
pub fn if_accepted(household: Str, more: [Text] = []) -> Program? {
  source = list([program("Aid", [limits("[0]")] + more, household, "year")])
  programs = screener.read_programs(source) catch _ { return none }
  programs[0]
}
