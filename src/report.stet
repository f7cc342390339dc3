// Words a screening for a caseworker to read.
import printf
import ./cliffs
import ./home { Home, PersonId }
import ./income_test { IncomeTest, Totals }
import ./money { Period, dollars }
import ./people { Job, Kind, Person }
import ./programs { Assessment, Program, Screening }
import ./room { Room }
import ./verdicts { Headroom, Missing, MissingExpense }

pub fn describe(home: Home, programs: [Program]) -> Text {
  screenings = programs.map(program => program.screen(home))
  var sections = List<List<Text>>()
  for at, program in programs {
    sections.push(program_section(home, program, screenings[at]))
  }

  raises = raise_lines(home, programs, screenings)
  if not raises.is_empty() {
    sections.push(["Where a raise would end eligibility"] + raises)
  }

  sections.push(["Each figure for a job holds only if no other income in the group changes."])
  sections.map(lines => printable(lines)).join("\n")
}

// Names are other people's text, and mustn't be able to add a line or move the cursor.
fn printable(lines: [Text]) -> Text {
  lines.map(line => "{printf.replace_control_chars(line)}\n").join("")
}

fn program_section(home: Home, program: Program, screening: Screening) -> List<Text> {
  var lines: List<Text> = [program.name]
  separator = name_separator(home)
  for group in screening.groups {
    members = names(home, group.members, separator)
    lines.push("  {members}: {headline(home, program, group, separator)}")
    for line in group_details(home, program, group) { lines.push("    {line}") }
  }

  if not screening.not_served.is_empty() {
    not_served = names(home, screening.not_served, separator)
    lines.push("  {not_served}: not among those whom the program is for")
  }

  if not screening.left_out.is_empty() {
    lines.push("  {names(home, screening.left_out, separator)}: left out by the program's rules")
  }

  lines
}

fn headline(home: Home, program: Program, group: Assessment, separator: Str) -> Text {
  match group.verdict {
    :within(..) if group.served == group.members => "may qualify"
    :within(..) => "within the limit, so {names(home, group.served, separator)} may qualify"
    :over(_, excess) => {
      rules = program.tests[group.tests[excess.failed]]
      limit = if rules.name is some(name) { "{name} limit" } else { "limit" }
      at_least = if excess.could_be_more { "at least " } else { "" }
      "over the {limit} by {at_least}{dollars(excess.least)} {rules.counting.per.phrase}"
    }
    :undecided(..) => "can't tell yet"
    :no_limit => "can't tell, since the program gives no limit for {group.members.size} people"
  }
}

fn group_details(home: Home, program: Program, group: Assessment) -> List<Text> {
  members = group.members.map(id => home.people[id])
  :within(found, _) | :over(found, _) | :undecided(found) = group.verdict else return []
  var lines = List<Text>()
  for at, rules in program.tests {
    if group.tests.find(at) is some(tested) {
      lines += test_lines(rules, members, found.totals[tested])
    } else {
      lines.push("{rules.name else "Income test"}: waived.")
    }
  }

  lines += found.missing.map(gap => missing_line(members[gap.member], gap))
  lines += found.missing_expenses.map(missing_expense_line)
  if group.verdict is :within(_, headrooms) { lines += headroom_lines(members, headrooms) }
  lines
}

fn test_lines(rules: IncomeTest, members: [Person], totals: Totals) -> List<Text> {
  label = if rules.name is some(name) { "{name}: " } else { "" }
  var lines: List<Text> = [label + totals_line(members, totals, rules.counting.per)]
  var items = List<Text>()
  for at, deduction in rules.deductions {
    mark = if totals.flat.has(at) { " (flat)" } else { "" }
    items.push("{deduction.label()} {dollars(totals.deducted[at])}{mark}")
  }

  if not items.is_empty() { lines.push("  Deducted: {items.join(", ")}.") }
  lines
}

fn totals_line(members: [Person], totals: Totals, per: Period) -> Text {
  is_partial = members.any(member => Kind.all.any(kind => member.has_unknown(kind)))
  "{if is_partial { "Known income" } else { "Income" }} is {dollars(totals.income)} {per.phrase},"
    + " and {dollars(totals.counted)} of it counts. The limit for {members.size} is {dollars(totals.limit)}."
}

fn missing_line(person: Person, missing: Missing) -> Text {
  if person.incomes is none { return "Still to find out: all of {person.name}'s income." }
  "Still to find out: {person.name}'s {missing.kinds.map(kind => kind.phrase).join(", ")}."
}

fn missing_expense_line(missing: MissingExpense) -> Text {
  match missing {
    :whole_list => "Still to find out: the home's expenses."
    :amount(person, kind) => "Still to find out: {person}'s {kind.name} expenses."
  }
}

// People who have no job share a line if their headrooms are the same.
fn headroom_lines(members: [Person], headrooms: [Headroom]) -> List<Text> {
  var lines = List<Text>(), new_jobs = Map<Text, List<Text>>()
  for headroom in headrooms {
    person = members[headroom.member]
    room = room_phrase(headroom.room, headroom.job.per)
    if headroom.job.income is none {
      new_jobs.get_or_insert(room, []).push(person.name)
    } else {
      lines.push("{job_name(person, headroom.job)} could rise by {room}.")
    }
  }

  for room, people in new_jobs {
    lines.push("A new job for {people.join(" or ")} could pay {room}.")
  }

  lines
}

fn room_phrase(room: Room, per: Period) -> Text {
  match room {
    :up_to(most) => "{dollars(most)} {per.phrase}"
    :at_least(most) => "at least {dollars(most)} {per.phrase}"
    :unlimited => "any amount"
  }
}

// This only has the jobs that people already have.
fn raise_lines(home: Home, programs: [Program], screenings: [Screening]) -> List<Text> {
  var lines = List<Text>()
  for id, person in home.people {
    for job in person.jobs() {
      if job.income is none { continue }
      outlook = cliffs.outlook(screenings, id, job)
      if outlook.cliffs.is_empty() and outlook.undecided.is_empty() { continue }
      lines.push("  {job_name(person, job)}")
      for cliff in outlook.cliffs {
        ends = if cliff.is_certain { "ends" } else { "may end" }
        lines.push(
          "    {dollars(cliff.raise)} more {job.per.phrase} {ends} {programs[cliff.program].name}."
        )
      }

      for at in outlook.undecided { lines.push("    Can't tell for {programs[at].name}.") }
    }
  }

  lines
}

// The pay is there to tell one person's jobs apart.
fn job_name(person: Person, job: Job) -> Text {
  name = "{person.name}'s {job.kind.phrase}"
  amount = job.income.map(at => person.listed_incomes()[at])?.amount else return name
  "{name} of {dollars(amount.units)} {job.per.phrase}"
}

fn names(home: Home, ids: [PersonId], separator: Str) -> Text {
  ids.map(id => home.people[id].name).join(separator)
}

// It goes by the whole home, so that a comma means the same in every list.
fn name_separator(home: Home) -> Str {
  if home.people.any(person => person.name.has(',')) { "; " } else { ", " }
}
