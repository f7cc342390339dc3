// Screens random homes under random programs, and compares the answers with the slow model's.
import random
import ./cliffs { Outlook }
import ./draws { Case, random_case, random_program, with_raise }
import ./home { PersonId }
import ./income_test { IncomeTest, Limits }
import ./model {
  Answer, answer_of, is_served, model_answer, model_counted, model_excess, model_groups, model_jobs,
  model_missing, model_missing_expenses, model_outlook, model_tests, model_totals, times_a_year,
}
import ./money { Usd }
import ./people { Job }
import ./programs { Assessment, Program, Screening }
import ./verdicts { Headroom }

fn answer_after_raise(case: Case, id: PersonId, job: Job, cents: Int) -> Answer {
  groups = Case { ..case, people: with_raise(case.people, id, job, cents) }.screen().groups
  group = groups.first_where(group => group.members.has(id)) else panic("they were assessed before")
  answer_of(group.verdict)
}

fn check_headrooms(case: Case, group: Assessment, headrooms: [Headroom]) {
  expect headrooms.map(headroom => (group.members[headroom.member], headroom.job))
    == group.members.flat_map(id => model_jobs(case.people[id]).map(job => (id, job)))

  for headroom in headrooms {
    id = group.members[headroom.member]
    match headroom.room {
      :up_to(most) => {
        expect answer_after_raise(case, id, headroom.job, Int(most)) == :within
        expect answer_after_raise(case, id, headroom.job, Int(most) + 1) == :over
      }
      :at_least(most) => {
        expect answer_after_raise(case, id, headroom.job, Int(most)) == :within
        expect answer_after_raise(case, id, headroom.job, Int(most) + 1) == :undecided
      }
      :unlimited => expect answer_after_raise(case, id, headroom.job, 1 << 50) == :within
    }
  }
}

fn check_verdict(case: Case, group: Assessment) {
  members = group.members.map(id => case.people[id])
  tests = model_tests(case, members)
  expect group.tests.map(at => case.program.tests[at]) == tests
  expect answer_of(group.verdict) == model_answer(case, members)
  :within(found, _) | :over(found, _) | :undecided(found) = group.verdict else return
  expect found.totals == tests.map(rules => model_totals(rules, members, case.expenses, :neither))
  expect found.missing == model_missing(tests, members)
  expect found.missing_expenses == model_missing_expenses(case, members)
  if group.verdict is :over(_, excess) { expect excess == model_excess(case, members) }
  if group.verdict is :within(_, headrooms) { check_headrooms(case, group, headrooms) }
}

fn check_screening(case: Case) -> Screening {
  screening = case.screen()
  households = model_groups(case)
  expect screening.groups.map(group => group.members)
    == households.filter(members => members.any(id => is_served(case, id)))
  expect screening.not_served
    == households.filter(members => not members.any(id => is_served(case, id))).join([])
  expect screening.left_out == List<PersonId>
    .filled_by(case.people.size, id => id)
    .filter(id => not households.any(members => members.has(id)))

  for group in screening.groups {
    expect group.served == group.members.filter(id => is_served(case, id))
    check_verdict(case, group)
  }

  screening
}

test "screenings match the model" (seed: u64) { _ = check_screening(random_case(seed)) }

test "the random cases often reach each answer, and each kind of group" {
  set_time_limit(120s)
  screenings = List.filled_by(1000, seed => check_screening(random_case(u64(seed))))
  groups = screenings.flat_map(screening => screening.groups)
  for answer in Answer.all {
    expect groups.count(group => answer_of(group.verdict) == answer) >= 30
  }

  expect screenings.count(screening => not screening.not_served.is_empty()) >= 30
  expect screenings.count(screening => not screening.left_out.is_empty()) >= 30
  expect groups.count(group => group.served != group.members) >= 30
  expect groups.count(group => group.members.size >= 8) >= 10
  expect groups.count(group => group.tests.is_empty()) >= 10
  expect groups.count(group => group.verdict is :over(_, excess) and excess.failed > 0) >= 10
  expect groups.count(group => group.verdict is :undecided(found) and found.missing == []) >= 10
  expect groups.count(
    group => group.verdict is :over(found, excess) and excess.could_be_more and found.missing == []
  ) >= 10
  expect groups.count(
    group => group.verdict is :within(_, [first, ..]) and first.room is :at_least(_)
  ) >= 30
  expect groups.count(
    group => group.verdict is :over(found, _) | :undecided(found) and found.missing.size >= 3
  ) >= 10

  totals = groups.flat_map(group => {
    if group.verdict is :within(found, _) | :over(found, _) { found.totals } else { [] }
  })

  expect totals.count(each => each.flat.any(at => each.deducted[at] > 0)) >= 30
  expect totals.count(each => each.flat.any(at => each.deducted[at] == 0)) >= 10
}

// Moves the limit to what's counted for the first group, which chance would hardly ever do.
fn at_its_limit(case: Case) -> Case {
  households = model_groups(case)
  members = households.first() else return case
  counting = case.program.tests[0].counting
  counted = members.sum(id => model_counted(counting, case.people[id], 0))
  limit = Usd.units(counted.ceil_div(100 * times_a_year(counting.per)))
  rules = IncomeTest { counting, limits: Limits { by_size: [limit], each_extra_person: 0 } }
  Case { ..case, program: Program("Aid", case.program.household, rules, case.program.serves) }
}

// Returns the outlooks that it checked.
fn check_outlooks(seed: u64) -> List<Outlook> {
  var rng = random.new(~seed), outlooks = List<Outlook>()
  first = random_case(seed)
  cases = [first, at_its_limit(first)]
    + List.filled_by(3, _ => Case { ..first, program: random_program(edit rng) })
  screenings = cases.map(case => case.screen())
  for earner, person in first.people {
    for job in model_jobs(person) {
      outlook = cliffs.outlook(screenings, earner, job)
      expect outlook == model_outlook(cases, earner, job)
      outlooks.push(outlook)
    }
  }

  outlooks
}

test "each job's cliffs match the model" (seed: u64) { _ = check_outlooks(seed) }

test "the random outlooks often have several cliffs, or one that's a cent away" {
  set_time_limit(120s)
  outlooks = List.filled_by(200, seed => check_outlooks(u64(seed))).join([])
  expect outlooks.count(outlook => outlook.cliffs.size >= 3) >= 30
  expect outlooks.count(outlook => outlook.cliffs.any(cliff => cliff.raise == 1)) >= 30
  expect outlooks.count(outlook => outlook.cliffs.any(cliff => not cliff.is_certain)) >= 30
  expect outlooks.count(outlook => outlook.undecided.size >= 2) >= 30
}
