// How much more a job could pay before its group stops being within the limit.
import ./money { Cents }

// The figure is for each of the job's own pay periods. It's :at_least if the answer for a cent more
// depends on an unknown expense.
pub type Room = up_to(Cents) | at_least(Cents) | unlimited

// The largest raise that's sure to pass, or none if any raise is.
internal fn Room.figure(self) -> Cents? {
  // The claims on rooms read them by this too, so they'd share a slip in it.
  claim (result is none) == (self == :unlimited)
  claim if result is some(most) { self == :up_to(most) or self == :at_least(most) }

  match self {
    :up_to(most) | :at_least(most) => most
    :unlimited => none
  }
}

// In a tie, one test that's sure to fail at a cent more settles it.
pub fn narrower(one: Room, other: Room) -> Room {
  first = one.figure() else return other
  second = other.figure() else return one
  if first < second or (first == second and one is :up_to(_)) { one } else { other }
}
