// Works out who counts as one household under a program's own definition.
import ./home { Home, PersonId }
import ./people { Age, Person, Who }

pub table Tie | has_child: Bool {
  spouse      | false
  partner     | false
  parent      | true
  guardian    | true
  sibling     | true
  food        | false
  address     | false
}

// A rule that puts two people in one group. `under_age` is the age that the child, or both of the
// siblings, must be under. The rule doesn't apply if `except` describes either of the two.
pub data Join { by: Tie, under_age: Age? = none, except: Who? = none }
  where under_age is none or by.has_child,
    "can have `under_age` only by parent, guardian or sibling"

// Someone who's left out is in no group, so their income isn't counted and they join nobody.
pub data Definition { joins: List<Join>, leaves_out: List<Who> = [] }

pub fn Definition.includes(self, person: Person) -> Bool {
  not @leaves_out.any(who => who.describes(person))
}

// Whether a rule joins the two directly, and not through someone else.
pub fn Definition.joins_pair(self, home: Home, a: PersonId, b: PersonId) -> Bool {
  require a < home.people.size, b < home.people.size

  @includes(home.people[a])
    and @includes(home.people[b])
    and @joins.any(join => join.ties(home, a, b) or join.ties(home, b, a))
}

// This only looks at the relationships that were entered on `a`, who is the child if there is one.
fn Join.ties(self, home: Home, a: PersonId, b: PersonId) -> Bool {
  require a < home.people.size, b < home.people.size

  one = home.people[a]
  other = home.people[b]
  if @except is some(who) and (who.describes(one) or who.describes(other)) { return false }
  match @by {
    :spouse => one.spouse == other.name
    :partner => one.partner == other.name
    :parent => @is_young_enough(one) and one.parents.has(other.name)
    :guardian => @is_young_enough(one) and one.guardians.has(other.name)
    :sibling => @is_young_enough(one) and @is_young_enough(other) and has_sibling(one, other)
    :food => home.buy_food_together(a, b)
    :address => true
  }
}

fn Join.is_young_enough(self, person: Person) -> Bool {
  if @under_age is some(end) { person.age < end } else { true }
}

fn has_sibling(one: Person, other: Person) -> Bool {
  one.siblings.has(other.name) or one.parents.any(parent => other.parents.has(parent))
}

// Returns the groups, in the order of their first members. Each lists its members in order.
pub fn Definition.form_groups(self, home: Home) -> List<List<PersonId>> {
  count = home.people.size
  leaders = find_leaders(count, (a, b) => @joins_pair(home, a, b))
  included = List<PersonId>.filled_by(count, id => id).filter(id => @includes(home.people[id]))
  included.group_by(id => leaders[id]).values()
}

// Gives two people the same leader just when a chain of joins runs between them.
fn find_leaders(count: Size, are_joined: pure fn(PersonId, PersonId) -> Bool) -> List<PersonId> {
  var leaders = List<PersonId>.filled_by(count, id => id)
  for a in 0..count {
    for b in 0..a {
      if leaders[a] != leaders[b] and are_joined(a, b) {
        leaders = leaders.map(leader => if leader == leaders[a] { leaders[b] } else { leader })
      }
    }
  }

  leaders
}
