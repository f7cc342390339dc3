// Words a screening for a caseworker to read.
import printf
import ./counting { Room }
import ./home { Home, PersonId }
import ./income_test { Headroom, Missing, Totals }
import ./money { Period, dollars }
import ./people { Job, Kind, Person }
import ./programs { Assessment, Program, Screening }

pub fn describe(home: Home, programs: [Program]) -> Text {
  sections = programs.map(program => program_section(home, program, program.screen(home)))
  sections
    .map(lines => lines.map(line => "{printf.replace_control_chars(line)}\n").join(""))
    .join("\n")
}

fn program_section(home: Home, program: Program, screening: Screening) -> List<Text> {
  var lines: List<Text> = [program.name]
  per = program.income_test.counting.per
  for group in screening.groups {
    lines.push("  {names(home, group.members)}: {headline(home, group, per)}")
    for line in group_details(home, group, per) { lines.push("    {line}") }
  }

  if not screening.not_served.is_empty() {
    lines.push("  {names(home, screening.not_served)}: not among those whom the program is for")
  }

  if not screening.left_out.is_empty() {
    lines.push("  {names(home, screening.left_out)}: left out by the program's rules")
  }

  lines
}

fn headline(home: Home, group: Assessment, per: Period) -> Text {
  match group.verdict {
    :within(..) if group.served == group.members => "may qualify"
    :within(..) => "within the limit, so {names(home, group.served)} may qualify"
    :over(totals, missing) => {
      excess = "{dollars(totals.counted - totals.limit)} {per.phrase}"
      if missing.is_empty() {
        "over the limit by {excess}"
      } else {
        "over the limit by at least {excess}"
      }
    }
    :undecided(..) => "can't tell yet"
    :no_limit => "can't tell, since the program gives no limit for {group.members.size} people"
  }
}

fn group_details(home: Home, group: Assessment, per: Period) -> List<Text> {
  members = group.members.map(id => home.people[id])
  match group.verdict {
    :within(totals, headrooms) =>
      [totals_line(members, totals, per)] + headroom_lines(members, headrooms)
    :over(totals, missing) | :undecided(totals, missing) => [totals_line(members, totals, per)]
      + missing.map(gap => missing_line(members[gap.member], gap))
    :no_limit => []
  }
}

fn totals_line(members: [Person], totals: Totals, per: Period) -> Text {
  is_partial = members.any(member => Kind.all.any(kind => member.has_unknown(kind)))
  "{if is_partial { "Known income" } else { "Income" }} is {dollars(totals.income)} {per.phrase},"
    + " and {dollars(totals.counted)} of it counts. The limit for {members.size} is {dollars(totals.limit)}."
}

fn missing_line(person: Person, missing: Missing) -> Text {
  if person.incomes is none { return "Still to find out: all of {person.name}'s income." }
  "Still to find out: {person.name}'s {missing.kinds.map(kind => kind.phrase).join(", ")}."
}

// People who have no job share a line if their headrooms are the same.
fn headroom_lines(members: [Person], headrooms: [Headroom]) -> List<Text> {
  var lines = List<Text>(), new_jobs = Map<Text, List<Text>>()
  for headroom in headrooms {
    person = members[headroom.member]
    room = room_phrase(headroom.room, headroom.job.per)
    if headroom.job.income is none {
      new_jobs.get_or_insert(room, []).push(person.name)
    } else {
      lines.push("{person.name}'s {headroom.job.kind.phrase} could rise by {room}.")
    }
  }

  for room, people in new_jobs {
    lines.push("A new job for {people.join(" or ")} could pay {room}.")
  }

  lines
}

fn room_phrase(room: Room, per: Period) -> Text {
  match room {
    :up_to(most) => "{dollars(most)} {per.phrase}"
    :unlimited => "any amount"
  }
}

fn names(home: Home, ids: [PersonId]) -> Text { ids.map(id => home.people[id].name).join(", ") }
