// Which names clash, and how the report keeps people's names apart.
import random
import screener { Home, Person }
import /src/draws { random_case, random_person, random_program }
import ./food_program { food, net }
import ./typing {
  answer, answer_alone, by_address, home, income, is_refused, limits, person, plain_program,
  program, status,
}

test "a semicolon in a name doesn't change the separator between people" {
  people = [person("Ana; Lee", 38), person("Mia", 4)]
  expect answer(home(people, []), [program("Aid", [limits("[1000, 1500]")])])
    .contains("Ana; Lee, Mia: may qualify")
}

test "names that have commas don't run together" {
  people = [person("Lee, Ana", 38, [income("wages", "1200")]), person("Kim, Lee", 40)]
  report = answer(home(people), [plain_program()])
  expect report.contains("Lee, Ana; Kim, Lee: may qualify")
  expect report.contains("Lee, Ana's wages of $1,200.00 a month could rise by $300.00 a month.")
}

test "one name with a comma changes every list of people, except one that's joined by or" {
  lodgers = ["Roy, Jr.", "Sam"].map(name => person(name, 30, more: [status("lodger")]))
  family = [person("Ana", 38, [income("wages", "1200")]), person("Leo", 17), person("Mia", 4)]
  household = by_address + `, "leaves_out": [{"status": "lodger"}]`
  report =
    answer(home(family + lodgers), [plain_program(household, [`"serves": [{"under_age": 19}]`])])

  expect report.contains("Ana; Leo; Mia: within the limit, so Leo; Mia may qualify")
  expect report.contains("A new job for Leo or Mia could pay $800.00 a month.")
  expect report.contains("Roy, Jr.; Sam: left out by the program's rules")
}

test "an invisible character doesn't make a second person" {
  name = each("Ana\u{200b}", "a\u{2060}na")
  expect answer(home([person("Ana", 38), person(name, 38)]), [plain_program()])
    == "refused: two people are named {name}"
  expect answer(home([person(name, 38), person("Ben", 40)]), [plain_program()])
    .contains("{name}, Ben: may qualify")
}

test "an invisible character doesn't make a second program" {
  expect answer_alone([plain_program(), plain_program().replace("Aid", `\ufeffAid`)])
    == "refused: two programs are named \u{feff}Aid"
}

test "two tests can't have names that clash" {
  expect answer_alone([food([net(), net().replace("Net", "net")])])
    == "refused: in Food, two tests are named net"
}

fn expect_clash(one: Str, other: Str, is_clash: Bool) {
  for names in [[one, other], [other, one]] {
    expect is_refused(home(names.map(name => person(name, 38))), [plain_program()]) == is_clash
    expect is_refused(
      home([person("Ana", 38)]),
      names.map(name => plain_program().replace("Aid", name)),
    ) == is_clash
  }
}

// The marks also stand outside the spaces, and between a letter and its accent.
test "invisible characters neither hide a clash of names nor make one, wherever they stand" {
  mark = each("\u{200b}", "\u{200c}", "\u{200d}", "\u{2060}", "\u{feff}", "\u{feff}\u{200b}")
  letters = " JOSE\u{301} LI ".char_list().map(letter => "{letter}")
  expect_clash("Jos\u{e9} Li", letters.join(mark), true)
  for at in 0..=letters.size {
    pasted = letters[..at].join("") + mark + letters[at..].join("")
    expect_clash("Jos\u{e9} Li", pasted, true)
    expect_clash("Jose Li", pasted, false)
  }

  expect answer(home([person(mark, 38)]), [plain_program()])
    == "refused: line 1: people[0].name: can't be blank"
}

test "the characters next to the ignored ones still tell names apart" {
  mark = each("\u{200a}", "\u{200e}", "\u{205f}", "\u{2061}", "\u{fefe}", "\u{ff00}")
  expect_clash("Ana", "A{mark}na", false)
}

test "a soft hyphen or an inner no-break space tells names apart, and an outer one doesn't" {
  expect_clash("Ana Lee", each("Ana\u{ad} Lee", "Ana Lee\u{ad}", "Ana\u{a0}Lee", "Ana  Lee"), false)
  expect_clash("Ana Lee", each("\u{a0}Ana Lee", "Ana Lee\u{a0}"), true)
}

// Only names begin with P, so ", P" finds any comma between two people, whatever line it's on.
test "a comma in one name turns just the commas between people to semicolons" (seed: u64) {
  var rng = random.new(~seed)
  case = random_case(seed)
  offered = List.filled_by(5, _ => random_program(edit rng))
  at = rng.below(case.people.size + 1)
  var people = copy case.people
  people.insert(at, Person { ..random_person(edit rng, 40, []), name: "Pat" })
  plain = screener.describe(Home(people, case.food), offered)
  expect not plain.contains(";")

  people[at].name = "Pat, Jr."
  expect screener.describe(Home(people, case.food), offered)
    == plain.replace(", P", "; P").replace("Pat", "Pat, Jr.")
}
