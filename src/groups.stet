// Works out who counts as one household under a program's own definition.
import json { Json }
import ./home { Home, PersonId }
import ./people { Age, Person, Who, max_age }

pub table Tie | has_child: Bool {
  spouse      | false
  partner     | false
  parent      | true
  guardian    | true
  sibling     | true
  food        | false
  address     | false
}

// A rule that puts two people in one group. `under_age` is the age that the child, or both of the
// siblings, must be under. The rule doesn't apply if `except` describes either of the two.
pub data Join { by: Tie, under_age: Age? = none, except: Who? = none }
  where under_age is none or by.has_child,
    "can have `under_age` only by parent, guardian or sibling",
    under_age != 0, "joins nobody, since no one is under 0",
    except is not some(who) or not who.describes_all_under(under_age),
    "joins nobody, since `except` describes everyone whom it's for"

// A null is refused. Taken for no `under_age` or `except`, it would join people who should be
// apart.
Join is Json { null_is_none = false }

// Someone who's left out is in no group, so their income isn't counted and they join nobody.
pub data Definition { joins: List<Join>, leaves_out: List<Who> = [] }

pub fn Definition.includes(self, person: Person) -> Bool {
  claim result == every who in @leaves_out { not who.describes(person) }

  not @leaves_out.any(who => who.describes(person))
}

// Whether a rule joins the two directly, and not through someone else.
pub fn Definition.joins_pair(self, home: Home, a: PersonId, b: PersonId) -> Bool {
  require a < home.people.size, b < home.people.size

  @includes(home.people[a])
    and @includes(home.people[b])
    and @joins.any(join => join.ties(home, a, b) or join.ties(home, b, a))
}

// This only looks at the relationships that were entered on `a`, who is the child if there is one.
fn Join.ties(self, home: Home, a: PersonId, b: PersonId) -> Bool {
  require a < home.people.size, b < home.people.size

  one = home.people[a]
  other = home.people[b]
  if @skips(one) or @skips(other) { return false }
  match @by {
    :spouse => one.spouse == other.name
    :partner => one.partner == other.name
    :parent => @is_young_enough(one) and one.parents.has(other.name)
    :guardian => @is_young_enough(one) and one.guardians.has(other.name)
    :sibling => @is_young_enough(one) and @is_young_enough(other) and has_sibling(one, other)
    :food => home.buy_food_together(a, b)
    :address => true
  }
}

fn Join.skips(self, person: Person) -> Bool { @except is some(who) and who.describes(person) }

fn Join.is_young_enough(self, person: Person) -> Bool {
  if @under_age is some(end) { person.age < end } else { true }
}

fn has_sibling(one: Person, other: Person) -> Bool {
  one.siblings.has(other.name) or one.parents.any(parent => other.parents.has(parent))
}

// Whether this is a join by parent that no parent and child could meet, in any home.
pub fn Definition.is_unused_parent_join(self, join: Join) -> Bool {
  claim result
    == (join.by == :parent
      and every child: Person, parent: Person { not @could_join(join, child, parent) })

  // So the code that forms groups would never have used it.
  claim every home: Home {
    every child in 0..home.people.size, parent in 0..home.people.size {
      if result and home.people[child].age < home.people[parent].age {
        not (@joins_pair(home, child, parent) and join.ties(home, child, parent))
      }
    }
  }

  if join.by != :parent { return false }

  // The best chance is with the two youngest who aren't ruled out. A status never helps.
  var youngest: Person? = none
  for age in 0..max_age + 1 {
    invariant youngest is not some(child)
      or (child.age < age and @includes(child) and not join.skips(child))
    invariant every other: Person {
      if other.age < age and @includes(other) and not join.skips(other) {
        youngest is some(child) and child.age == other.age
      }
    }

    person = Person { name: "Someone", age }
    if join.skips(person) or not @includes(person) { continue }
    if youngest is some(child) { return not join.is_young_enough(child) }
    youngest = person
  }

  true
}

// A home is only accepted if each parent is older than their child.
spec fn Definition.could_join(self, join: Join, child: Person, parent: Person) -> Bool {
  child.age < parent.age
    and join.is_young_enough(child)
    and @includes(child)
    and @includes(parent)
    and not join.skips(child)
    and not join.skips(parent)
}

// Returns the groups, in the order of their first members. Each lists its members in order.
pub fn Definition.form_groups(self, home: Home) -> List<List<PersonId>> {
  spec count = home.people.size

  // Nobody is in two groups, or twice in one.
  claim every i in 0..result.size, j in 0..i, id in result[i] { not result[j].has(id) }
  claim every group in result, i in 0..group.size, j in 0..i { group[j] < group[i] }

  // The groups have everyone whom the program doesn't leave out, and nobody else.
  claim every group in result { group.size > 0 }
  claim every group in result, id in group { id < count and @includes(home.people[id]) }
  claim every id in 0..count {
    if @includes(home.people[id]) {
      any group in result { group.has(id) }
    }
  }

  // People whom a rule joins are together.
  claim every group in result, a in group, b in 0..count {
    if @joins_pair(home, a, b) { group.has(b) }
  }

  // No group could be split in two without parting people whom a rule joins.
  claim every side: List<PersonId> {
    if @can_split_off(home, side) {
      every group in result, a in group, b in group { side.has(a) == side.has(b) }
    }
  }

  leaders = @find_leaders(home)
  var included = List<PersonId>()
  for id, person in home.people {
    invariant every done in 0..id {
      if @includes(home.people[done]) { included.has(done) }
    }

    if @includes(person) { included.push(id) }
  }

  gather(included, leaders)
}

// Puts those who have the same leader together.
fn gather(ids: [PersonId], leaders: [PersonId]) -> List<List<PersonId>> {
  proved require every id in ids { id < leaders.size }
  proved require every i in 0..ids.size, j in 0..i { ids[j] < ids[i] }

  claim every group in result, i in 0..group.size, j in 0..i { group[j] < group[i] }
  claim every group in result { group.size > 0 }
  claim every group in result, id in group { ids.has(id) }
  claim every id in ids {
    any group in result { group.has(id) }
  }

  claim every group in result, a in group, b in ids { group.has(b) == (leaders[a] == leaders[b]) }
  claim every i in 0..result.size, j in 0..i, id in result[i] { not result[j].has(id) }

  ids.group_by(id => leaders[id]).values()
}

// Gives two people the same leader just when a chain of joins runs between them.
fn Definition.find_leaders(self, home: Home) -> List<PersonId> {
  spec count = home.people.size

  claim result.size == count
  claim every a in 0..count, b in 0..a {
    if @joins_pair(home, a, b) { result[a] == result[b] }
  }

  claim every side: List<PersonId> {
    if @can_split_off(home, side) {
      every a in 0..count { side.has(a) == side.has(result[a]) }
    }
  }

  var leaders = List<PersonId>.filled_by(home.people.size, id => id)
  for a in 0..home.people.size {
    invariant every x in 0..a, y in 0..x {
      if @joins_pair(home, x, y) { leaders[x] == leaders[y] }
    }

    for b in 0..a {
      invariant every x in 0..a, y in 0..x {
        if @joins_pair(home, x, y) { leaders[x] == leaders[y] }
      }

      invariant every y in 0..b {
        if @joins_pair(home, a, y) { leaders[a] == leaders[y] }
      }

      if leaders[a] != leaders[b] and @joins_pair(home, a, b) {
        leaders = leaders.map(leader => if leader == leaders[a] { leaders[b] } else { leader })
      }
    }
  }

  leaders
}

// Whether no rule joins someone on this side to someone who isn't.
pub spec fn Definition.can_split_off(self, home: Home, side: [PersonId]) -> Bool {
  every a in 0..home.people.size, b in 0..home.people.size {
    if @joins_pair(home, a, b) { side.has(a) == side.has(b) }
  }
}

// Incomes and expenses play no part in who is grouped with whom.
pub proof fn money_does_not_regroup(
  rules: Definition,
  before: Home,
  after: Home,
  one: List<PersonId>,
  other: List<PersonId>,
  id: PersonId,
) {
  require before.differs_only_in_money(after), one.has(id), other.has(id)

  claim if rules.form_groups(before).has(one) and rules.form_groups(after).has(other) {
    one == other
  }

  same_joins(rules, before, after)
  if rules.form_groups(before).has(one) and rules.form_groups(after).has(other) {
    // No join leaves either group, in either home, so neither can have just a part of the other.
    prove rules.can_split_off(before, one)
    prove rules.can_split_off(after, other)
    prove rules.can_split_off(after, one)
    prove rules.can_split_off(before, other)
    same_members_sorted(one, other, (a, b) => a < b)
  }
}

proof fn same_joins(rules: Definition, before: Home, after: Home) {
  require before.differs_only_in_money(after)

  claim every a in 0..before.people.size, b in 0..before.people.size {
    rules.joins_pair(before, a, b) == rules.joins_pair(after, a, b)
  }
}
