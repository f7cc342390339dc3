// Tries many rules as a caseworker would type them. One that could never apply to anyone is a slip.
import random { Rng }
import screener { Home, Income, Kind, Person, Program, Status, Tie }

// Rules name these ages, so one person of each stands for everyone.
const ages: List<Int> = [0, 6, 18, 60]

fn everyone() -> List<Person> {
  statuses: List<List<Status>> = [[], [:student]]
  ages.flat_map(age => statuses.map(each => Person { name: "Ana", age, statuses: each }))
}

data TypedWho { text: Text, people: List<Person> }

fn typed_whos() -> List<TypedWho> { whos_among(everyone(), ages) }

fn whos_among(candidates: [Person], edges: [Int]) -> List<TypedWho> {
  var whos = List<TypedWho>()
  for start in edges {
    for end in edges.filter(age => age > start) + [1000] {
      range = `{"from_age": `
        + "{start}"
        + if end == 1000 { "" } else { `, "under_age": ` + "{end}" }
      people = candidates.filter(person => start <= person.age < end)
      whos.push(TypedWho { text: range + "}", people })
      whos.push(TypedWho {
        text: range + `, "status": "student"}`,
        people: people.filter(person => person.statuses.has(:student)),
      })
    }
  }

  whos
}

fn random_whos(edit rng: Rng, count: Size) -> List<TypedWho> {
  whos = typed_whos()
  List.filled_by(count, _ => whos[rng.below(whos.size)])
}

fn typed_list(whos: [TypedWho]) -> Text { "[{whos.map(who => who.text).join(", ")}]" }

// A further field, which is left out if its value is empty.
fn optional(name: Str, value: Str) -> Text {
  if value.is_empty() { "" } else { ", \"{name}\": {value}" }
}

// Returns none if the program is refused.
fn program_with(fields: Str) -> Program? {
  source = `[{"name": "Aid", "per": "year", "limits": {"by_size": [0]}, ` + fields + "}]"
  programs = screener.read_programs(source) catch _ { return none }
  programs[0]
}

// Ana lives with Ben, who's just like her but a year older, and is related as the rule asks.
fn related(by: Tie, take ana: Person) -> Home {
  ben = Person { name: "Ben", age: ana.age + 1, statuses: ana.statuses }
  match by {
    :spouse => ana.spouse = "Ben"
    :partner => ana.partner = "Ben"
    :parent => ana.parents = ["Ben"]
    :guardian => ana.guardians = ["Ben"]
    :sibling => ana.siblings = ["Ben"]
    :food | :address => {}
  }

  Home([ana, ben], [["Ana", "Ben"]])
}

test "a join is accepted just when it could put two people in one group" {
  by = each(Tie.all)
  for end in [1000] + if by.has_child { ages } else { [] } {
    for except in typed_whos() + [TypedWho { text: "", people: [] }] {
      join = `{"by": "`
        + by.name
        + `"`
        + optional("except", except.text)
        + if end == 1000 { "}" } else { `, "under_age": ` + "{end}}" }
      program = program_with(`"household": {"joins": [` + join + "]}")
      if everyone().first_where(person => person.age < end and not except.people.has(person))
          is some(person) {
        expect program is some(aid) and aid.screen(related(by, person)).groups.size == 1
      } else {
        expect program is none
      }
    }
  }
}

// Each is a parent of everyone who's younger, so the home has every pair that could be accepted.
fn generations(named: [Int]) -> List<Person> {
  var people = List<Person>()
  for age in reverse named {
    parents = people.map(person => person.name)
    people.push(Person { name: "Age {age}", age, parents })
    people.push(Person { name: "Student {age}", age, parents, statuses: [:student] })
  }

  people
}

test "a parent join is accepted just when it could join a parent and their child" {
  home = Home(generations([0, 1, 2, 128, 129, 130]), [])
  whos = whos_among(home.people, [0, 1, 2, 129, 130])
  end = each(1, 2, 129, 130, 1000)
  except = whos.get(each(0..=whos.size)) else TypedWho { text: "", people: [] }
  under_age = if end == 1000 { "" } else { "{end}" }
  joins =
    `[{"by": "parent"` + optional("except", except.text) + optional("under_age", under_age) + "}]"
  for at in 0..=whos.size {
    leaves_out = whos[at..].first_items(1)  // The last of these is empty.
    rest = home.people.filter(person => {
      not except.people.has(person) and not leaves_out.any(out => out.people.has(person))
    })

    program = program_with(
      `"household": {"joins": ` + joins + `, "leaves_out": ` + typed_list(leaves_out) + "}"
    )

    if rest.any(child => child.age < end and rest.any(other => child.parents.has(other.name))) {
      expect program is some(aid) and aid.screen(home).groups.any(group => group.members.size > 1)
    } else {
      expect program is none
    }
  }
}

test "a program is accepted just when each kind of person it serves could be assessed" (seed: u64) {
  var rng = random.new(seed)
  for count in 0..5 {
    leaves_out = random_whos(edit rng, count)
    serves = random_whos(edit rng, 1 + count % 2)
    household = `"household": {"joins": [], "leaves_out": ` + typed_list(leaves_out) + "}"
    expect (program_with(household + `, "serves": ` + typed_list(serves)) is not none)
      == serves.all(
        who => who.people.any(person => not leaves_out.any(out => out.people.has(person)))
      )
  }
}

// What's counted of $100 of this kind of income, in cents.
fn counted(program: Program, person: Person, kind: Kind) -> i128 {
  home = Home([Person { ..person, incomes: [Income { kind, amount: 100, per: :year }] }], [])
  match program.screen(home).groups[0].verdict {
    :within(found, _) | :over(found, _) => found.totals[0].counted
    else => panic("the income is known, and there's a limit for one")
  }
}

// Each has a percentage of its own, so what's counted shows which one applied.
test "each disregard of an accepted program applies to someone" (seed: u64) {
  var rng = random.new(seed)
  for _ in 0..10 {
    whos = random_whos(edit rng, 2 + rng.below(3))
    disregards = List.filled_by(whos.size, at => {
      kinds = ["", `["wages"]`, `["gifts"]`, `["wages", "gifts"]`][rng.below(4)]
      `{"of": ` + whos[at].text + optional("kinds", kinds) + `, "percent": ` + "{at + 1}}"
    })

    program = program_with(
      `"household": {"joins": []}, "disregards": [` + disregards.join(", ") + "]"
    ) else continue
    for at, who in whos {
      expect who.people.any(person => {
        [Kind.wages, :gifts, :rent].any(kind => counted(program, person, kind) == (99 - at) * 100)
      })
    }
  }
}

test "one kind can always be left out first, and then the other disregards apply as before" {
  whos = typed_whos()
  who = whos[each(0..whos.size)]
  start = `"household": {"joins": []}, "disregards": [`
  gifts = `{"kinds": ["gifts"], "percent": 100}, `
  for kinds in ["", `["wages"]`] {
    rest = `{"of": ` + who.text + optional("kinds", kinds) + `, "first": 20}]`
    before = program_with(start + rest) else panic("one disregard conflicts with nothing")
    expect program_with(start + gifts + rest) is some(after) and everyone().all(person => {
      counted(after, person, :gifts) == 0
        and counted(after, person, :wages) == counted(before, person, :wages)
    })
  }
}
