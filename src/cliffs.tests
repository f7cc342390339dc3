import ./counting { Disregard }
import ./helpers { adult_with, aid, income }
import ./home { Home }
import ./people { Income, Person }

test "a job's cliffs come nearest first, and a program that can't be judged is set apart" {
  ana = adult_with([income(:wages, 500), income(:self_employment, 1200, :year)])
  home = Home([Person { name: "Ben", age: 40, incomes: [Income { kind: :gifts }] }, ana], [])
  programs = [
    aid(limit: 900, joins: []),
    aid(limit: 100, joins: []),  // Ana is over this one already.
    aid([Disregard { kinds: [:gifts], percent: 100 }], limit: 700),
    aid(limit: 700),
    aid([Disregard { kinds: [:wages], percent: 100 }], limit: 150, joins: []),
  ]

  screenings = programs.map(program => program.screen(home))
  expect outlook(screenings, 1, ana.jobs()[0]) == Outlook {
    cliffs: [Cliff { program: 2, raise: 10_001 }, Cliff { program: 0, raise: 30_001 }],
    undecided: [3],
  }

  expect outlook(screenings, 1, ana.jobs()[1]).cliffs.map(cliff => (cliff.program, cliff.raise))
    == [(4, 60_001), (2, 120_001), (0, 360_001)]
}

test "a group that's exactly at its limit is a cent from a cliff" {
  ana = adult_with([income(:wages, 900)])
  expect outlook([aid(limit: 900).screen(Home([ana], []))], 0, ana.jobs()[0]).cliffs
    == [Cliff { program: 0, raise: 1 }]
}

test "two jobs of one kind each get a cliff in their own pay period" {
  ana = adult_with([income(:wages, 120, :week), income(:wages, 120)])
  screenings = [aid(limit: 900).screen(Home([ana], []))]
  expect ana.jobs().map(job => outlook(screenings, 0, job).cliffs)
    == [[Cliff { program: 0, raise: 6001 }], [Cliff { program: 0, raise: 26_001 }]]
}
