// Follows one job across all the programs, to show where a raise would end each eligibility.
import ./home { PersonId }
import ./money { Cents }
import ./people { Job }
import ./programs { Assessment, Screening }
import ./room { Room }
import ./verdicts { Headroom }

// `program` is a position among the screenings, and `raise` is the smallest that puts the earner's
// group over its limit, for each of the job's pay periods. If it isn't certain, whether it does
// depends on an unknown expense.
pub data Cliff { program: Size, raise: Cents, is_certain: Bool = true }

// `undecided` has the programs that may have a cliff too, but can't be judged yet.
pub data Outlook { cliffs: List<Cliff>, undecided: List<Size> }

pub fn outlook(screenings: [Screening], earner: PersonId, job: Job) -> Outlook {
  // Each cliff is a cent past this job's headroom in that program.
  claim every cliff in result.cliffs {
    cliff.program < screenings.size
      and room_for(screenings[cliff.program], earner, job) is some(room)
      and room.figure() is some(most)
      and cliff.raise == most + 1
      and cliff.is_certain == (room is :up_to(_))
  }

  // No cliff is dropped. Each is listed once, and the nearest comes first.
  claim every program, screening in screenings {
    if room_for(screening, earner, job) is some(room) and room != :unlimited {
      any cliff in result.cliffs { cliff.program == program }
    }
  }

  claim every i in 0..result.cliffs.size, j in 0..i {
    result.cliffs[j].raise <= result.cliffs[i].raise
      and result.cliffs[j].program != result.cliffs[i].program
  }

  claim every program: Size {
    result.undecided.has(program)
      == (program < screenings.size and cannot_tell(screenings[program], earner))
  }

  var cliffs = List<Cliff>(), undecided = List<Size>()
  for program, screening in screenings {
    invariant every cliff in cliffs { cliff.program < program }
    invariant every i in 0..cliffs.size, j in 0..i { cliffs[j].program != cliffs[i].program }

    group = screening.groups.first_where(group => group.members.has(earner)) else continue
    match group.verdict {
      :within(_, headrooms) => {
        headroom = headrooms.first_where(
          each => group.members[each.member] == earner and each.job == job
        ) else panic("the job is one of the earner's")
        if headroom.room.figure() is some(most) {
          cliffs.push(Cliff { program, raise: most + 1, is_certain: headroom.room is :up_to(_) })
        }
      }
      :undecided(..) | :no_limit => undecided.push(program)
      :over(..) => {}
    }
  }

  Outlook { cliffs: cliffs.sorted_by(cliff => cliff.raise), undecided }
}

// The job's headroom, or none if the earner isn't in a group that's within the limit.
pub spec fn room_for(screening: Screening, earner: PersonId, job: Job) -> Room? {
  group = try screening.group_of(earner)
  :within(_, headrooms) = group.verdict else return none
  headroom = try headrooms.first_where(each => is_for_job(group, each, earner, job))
  headroom.room
}

pub spec fn is_for_job(group: Assessment, headroom: Headroom, earner: PersonId, job: Job) -> Bool {
  headroom.member < group.members.size
    and group.members[headroom.member] == earner
    and headroom.job == job
}

spec fn cannot_tell(screening: Screening, earner: PersonId) -> Bool {
  screening.group_of(earner) is some(group) and group.verdict is :undecided(..) | :no_limit
}
