// What a disregard leaves out, and which ones are refused.
import random
import screener { Home, Income, Kind, Person, Program }
import ./typed_rules { everyone, if_accepted, optional, random_whos, typed_whos }
import ./typing { answer, home, income, list, person, plain_program, programs_problem }

test "a disregard's `first` is for each person" {
  support: List<Text> = [income("child_support", "200")]
  typed = plain_program(more: [`"disregards": [{"kinds": ["child_support"], "first": 50}]`])
  expect answer(
    home([person("Ana", 38, [income("child_support", "400")]), person("Leo", 7), person("Mia", 4)]),
    [typed],
  ).contains("$350.00 of it counts")
  expect answer(home([person("Ana", 38), person("Leo", 7, support), person("Mia", 4, support)]), [
    typed,
  ]).contains("$300.00 of it counts")
}

fn disregard_problem(disregards: Str) -> Text {
  programs_problem(list([plain_program(more: [`"disregards": [` + disregards + "]"])]))
}

test "a slip in a disregard is refused, with its place" {
  (disregard, problem) = each(
    (`{"kinds": ["gifts"]}`, ": leaves nothing out, so it needs `first` or `percent`"),
    (`{"kinds": [], "percent": 5}`, ".kinds: can't be empty"),
    (`{"percent": 101}`, ".percent: must be 0 to 100"),
    (`{"percent": 5, "of": {"under_age": 0}}`, ".of: describes nobody, since no age fits"),
  )

  expect disregard_problem(disregard) == "line 1: [0].disregards[0]{problem}"
}

test "a disregard that an earlier one hides is refused in words" {
  expect disregard_problem(`{"percent": 5}, {"first": 5}`)
    .starts_with("in Aid, disregard 1 hides disregard 2")
}

test "a disregard that earlier ones leave nothing to is refused" {
  by_age = `{"of": {"under_age": 18}, "percent": 50}, {"of": {"from_age": 18}, "percent": 20}, `
  expect disregard_problem(by_age + `{"of": {"status": "student"}, "percent": 100}`)
    .starts_with("in Aid, no income falls under disregard 3")
}

fn disregarding(disregards: [Text]) -> Program? {
  if_accepted(`"joins": []`, [`"disregards": ` + list(disregards)])
}

// What's counted of $100 of this kind of income, in cents.
fn counted(aid: Program, person: Person, kind: Kind) -> i128 {
  home = Home([Person { ..person, incomes: [Income { kind, amount: 100, per: :year }] }], [])
  match aid.screen(home).groups[0].verdict {
    :within(found, _) | :over(found, _) => found.totals[0].counted
    else => panic("the income is known, and there's a limit for one")
  }
}

// Each has a percentage of its own, so what's counted shows which one applied.
test "each disregard of an accepted program applies to someone" (seed: u64) {
  var rng = random.new(seed)
  for _ in 0..10 {
    whos = random_whos(edit rng, 2 + rng.below(3))
    disregards = List.filled_by(whos.size, at => {
      kinds = ["", `["wages"]`, `["gifts"]`, `["wages", "gifts"]`][rng.below(4)]
      `{"of": ` + whos[at].text + optional("kinds", kinds) + `, "percent": ` + "{at + 1}}"
    })

    accepted = disregarding(disregards) else continue
    for at, who in whos {
      expect who.people.any(person => {
        [Kind.wages, :gifts, :rent].any(kind => counted(accepted, person, kind) == (99 - at) * 100)
      })
    }
  }
}

test "one kind can always be left out first, and then the other disregards apply as before" {
  whos = typed_whos()
  who = whos[each(0..whos.size)]
  gifts: Text = `{"kinds": ["gifts"], "percent": 100}`
  for kinds in ["", `["wages"]`] {
    rest = `{"of": ` + who.text + optional("kinds", kinds) + `, "first": 20}`
    before = disregarding([rest]) else panic("one disregard conflicts with nothing")
    expect disregarding([gifts, rest]) is some(after) and everyone().all(person => {
      counted(after, person, :gifts) == 0
        and counted(after, person, :wages) == counted(before, person, :wages)
    })
  }
}
