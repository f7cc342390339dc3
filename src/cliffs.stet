// Follows one job across all the programs, to show where a raise would end each eligibility.
import ./home { PersonId }
import ./money { Cents }
import ./people { Job }
import ./programs { Screening }

// `program` is a position among the screenings, and `raise` is the smallest that puts the earner's
// group over its limit, for each of the job's pay periods.
pub data Cliff { program: Size, raise: Cents }

// `undecided` has the programs that may have a cliff too, but can't be judged yet.
pub data Outlook { cliffs: List<Cliff>, undecided: List<Size> }

// The cliffs come nearest first.
pub fn outlook(screenings: [Screening], earner: PersonId, job: Job) -> Outlook {
  var cliffs = List<Cliff>(), undecided = List<Size>()
  for program, screening in screenings {
    group = screening.groups.first_where(group => group.members.has(earner)) else continue
    match group.verdict {
      :within(_, headrooms) => {
        headroom = headrooms.first_where(
          each => group.members[each.member] == earner and each.job == job
        ) else panic("the job is one of the earner's")
        if headroom.room is :up_to(most) { cliffs.push(Cliff { program, raise: most + 1 }) }
      }
      :undecided(..) | :no_limit => undecided.push(program)
      :over(..) => {}
    }
  }

  Outlook { cliffs: cliffs.sorted_by(cliff => cliff.raise), undecided }
}
