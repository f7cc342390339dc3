import ./helpers { adult_with, income, monthly }

fn a_month(amount: Usd) -> Parts { amount.units * 1200 }

test "with no disregards, all income is counted" {
  ana = adult_with([income(:wages, 300, :week), income(:gifts, 120, :year)])
  expect monthly().counting.after_disregards(ana) == a_month(1310)
}

test "the first part comes off before the percentage, and only from its own kinds" {
  rules = monthly([Disregard { kinds: [:wages], first: 90, percent: 20 }]).counting
  expect rules.after_disregards(adult_with([income(:wages, 1090)])) == a_month(800)
  expect rules.after_disregards(adult_with([income(:wages, 40), income(:pension, 500)]))
    == a_month(500)
}

test "two jobs share one allowance" {
  rules = monthly([Disregard { kinds: [:wages, :self_employment], first: 90 }]).counting
  ana = adult_with([income(:wages, 60), income(:self_employment, 60)])
  expect rules.after_disregards(ana) == a_month(30)
}

test "an income falls under the earliest disregard that fits" {
  rules = monthly([
    Disregard { of: Who { under_age: 18 }, percent: 100 },
    Disregard { kinds: [:wages], percent: 20 },
  ]).counting

  worker = adult_with([income(:wages, 1000)])
  expect rules.after_disregards(Person { ..worker, age: 17 }) == 0
  expect rules.after_disregards(Person { ..worker, age: 18 }) == a_month(800)
}

test "a fraction of a cent isn't rounded away" {
  rules = monthly([Disregard { percent: 99 }]).counting
  expect rules.after_disregards(adult_with([income(:wages, 0.01, :year)])) == 1
}

test "an unknown amount is missing unless all of it is disregarded" {
  rules = monthly([
    Disregard { kinds: [:student_aid], percent: 100 },
    Disregard { kinds: [:gifts], first: 1_000_000, percent: 99 },
  ]).counting

  ana = adult_with([Income { kind: :student_aid }, Income { kind: :gifts }, income(:wages, 5)])
  expect rules.missing_kinds(ana) == [:gifts]
}

test "someone who wasn't asked is missing every kind that could count" {
  rules = monthly([Disregard { kinds: [:wages], percent: 100 }]).counting
  mia = Person { name: "Mia", age: 4 }
  expect rules.missing_kinds(mia) == Kind.all.filter(kind => kind != :wages)
  expect monthly([Disregard { percent: 100 }]).counting.missing_kinds(mia).is_empty()
}

test "a caller can ask for the room that a spare amount leaves a job" {
  ana = adult_with([income(:wages, 1000)])
  (percent, room) = each((20, Room.up_to(12_500)), (100, Room.unlimited))
  expect monthly([Disregard { percent }]).counting.room(ana, ana.jobs()[0], a_month(100)) == room
}
