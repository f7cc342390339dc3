// The people who live at one address, checked so that what's said of them makes sense.
import graph
import ./expenses { Budget, Expense }
import ./people { Name, Person, name_key }

const adult_age = 18

// A person's position in their home's `people`.
pub type PersonId = Size

pub type Home {
  pub readonly people: List<Person>,
  // This is none until they've been asked, and empty for no expenses.
  pub readonly expenses: List<Expense>?,
  // For each person, which of the lists of people who buy food together they're in, if any.
  food_lists: List<Size?>,
} where food_lists.size == people.size

pub type Problem =
  | nobody
  | same_name(Name)
  | no_such_person(Name)
  | related_to_self(Name)
  | two_spouses(Name)
  | own_ancestor(Name)
  | parent_too_young(parent: Name, child: Name)
  | guardian_too_young(guardian: Name, ward: Name)
  | parent_is_partner(parent: Name, child: Name)
  | buys_food_twice(Name)
  | expense_of_stranger(expense: Size, person: Name)

pub Problem is Shown {
  fn text(self) -> Text {
    match self {
      :nobody => "nobody lives in the home"
      :same_name(name) => "two people are named {name}"
      :no_such_person(name) => "nobody in the home is named {name}"
      :related_to_self(name) => "{name} is entered as their own relative"
      :two_spouses(name) => "{name} has two spouses"
      :own_ancestor(name) => "{name} is their own ancestor"
      :parent_too_young(parent, child) => "{parent} is entered as {child}'s parent, but isn't older"
      :guardian_too_young(guardian, ward) =>
        "{guardian} is entered as {ward}'s guardian, but is neither older nor an adult"
      :parent_is_partner(parent, child) =>
        "{child} and {parent} are entered both as a couple and as parent and child"
      :buys_food_twice(name) => "{name} is entered twice among those who buy food together"
      :expense_of_stranger(at, name) =>
        "in entry {at + 1} of `expenses`, nobody in the home is named {name}"
    }
  }
}

// Anyone who isn't in one of the lists buys food alone.
pub fn Home.new(
  take people: List<Person>,
  buy_food_together: [List<Name>],
  take expenses: List<Expense>? = none,
) -> Home fails Problem {
  // The home is just what was entered.
  claim if succeeds {
    identical(result.people, old people) and result.expenses == old expenses
  }

  claim if succeeds {
    every a in 0..result.people.size, b in 0..result.people.size {
      result.buy_food_together(a, b) == any names in buy_food_together {
        names.has(result.people[a].name) and names.has(result.people[b].name)
      }
    }
  }

  // Each parent who's named lives here, and is older than their child.
  claim if succeeds {
    every child in result.people { has_older_parents(child, result.people) }
  }

  // No couple is also a parent and their child, whichever of them each was entered on.
  claim if succeeds {
    every child in result.people { is_no_parents_partner(child, result.people) }
  }

  // Each expense belongs to someone who lives here.
  claim if succeeds and result.expenses is some(listed) {
    every expense in listed {
      any person in result.people { person.name == expense.person }
    }
  }

  if people.is_empty() { fail :nobody }
  ids = ids_by_name(people)
  for person in people { check_relatives(person, ids) }
  check_marriages(people)
  check_ancestry(people)
  for person in people {
    check_ages(person, people, ids)
    check_couples(person, people, ids)
  }

  food_lists = find_food_lists(people, ids, buy_food_together)
  if expenses is some(listed) and listed.find_where(each => not ids.has(each.person)) is some(at) {
    fail :expense_of_stranger(at, listed[at].person)
  }

  Home { people, expenses, food_lists }
}

pub fn Home.buy_food_together(self, a: PersonId, b: PersonId) -> Bool {
  require a < @people.size, b < @people.size

  @food_lists[a] is not none and @food_lists[a] == @food_lists[b]
}

internal fn Home.budget_of(self, ids: [PersonId]) -> Budget {
  require every id in ids { id < @people.size }

  claim identical(result.members, ids.map(id => @people[id]))
  claim (result.expenses is none) == (@expenses is none)
  claim if @expenses is some(all) and result.expenses is some(own) {
    own == all.filter(expense => expense.is_entered_under(result.members))
  }

  members = ids.map(id => @people[id])
  listed = @expenses else return Budget { members }
  Budget { members, expenses: listed.filter(expense => expense.is_entered_under(members)) }
}

fn find_food_lists(people: [Person], ids: Map<Text, PersonId>, lists: [List<Name>]) -> List<Size?>
    fails Problem {
  proved require is_index(ids, people)

  claim if succeeds { result.size == people.size }
  claim if succeeds {
    every a in 0..people.size, b in 0..people.size {
      (result[a] is not none and result[a] == result[b])
        == any names in lists { names.has(people[a].name) and names.has(people[b].name) }
    }
  }

  var food_lists = List<Size?>.filled(people.size, none)
  for index, names in lists {
    invariant every id in 0..people.size, list in 0..index {
      (food_lists[id] == list) == lists[list].has(people[id].name)
    }

    for name in names {
      invariant every id in 0..people.size { food_lists[id] is not some(list) or list <= index }

      id = ids.get(name) else fail :no_such_person(name)
      if food_lists[id] is not none { fail :buys_food_twice(name) }
      food_lists[id] = index
    }
  }

  prove every id in 0..people.size {
    food_lists[id] is not some(list) or (list < lists.size and lists[list].has(people[id].name))
  }

  food_lists
}

fn ids_by_name(people: [Person]) -> Map<Text, PersonId> fails Problem {
  claim if succeeds { is_index(result, people) }

  var ids = Map<Text, PersonId>(), keys = Set<Text>()
  for id, person in people {
    invariant every done in 0..id { keys.has(name_key(people[done].name)) }

    if not keys.add(name_key(person.name)) { fail :same_name(person.name) }
    ids[person.name] = id
  }

  ids
}

fn check_relatives(person: Person, ids: Map<Text, PersonId>) fails Problem {
  var relatives = person.parents + person.guardians + person.siblings
  if person.spouse is some(spouse) { relatives.push(spouse) }
  if person.partner is some(partner) { relatives.push(partner) }
  for name in relatives {
    if not ids.has(name) { fail :no_such_person(name) }
    if name == person.name { fail :related_to_self(name) }
  }
}

fn check_marriages(people: [Person]) fails Problem {
  var spouses = Map<Name, Name>()
  for person in people {
    spouse = person.spouse else continue
    for (one, other) in [(person.name, spouse), (spouse, person.name)] {
      if spouses.get_or_insert(one, other) != other { fail :two_spouses(one) }
    }
  }
}

fn check_ancestry(people: [Person]) fails Problem {
  edges = people.flat_map(child => child.parents.map(parent => (child.name, parent)))
  if graph.dependency_order(people.map(person => person.name), edges) is :cycle(names) {
    fail :own_ancestor(names[0])
  }
}

// Finds a relationship that was entered the wrong way round. A guardian may be the younger one, as
// when someone looks after an elderly parent.
fn check_ages(person: Person, people: [Person], ids: Map<Text, PersonId>) fails Problem {
  claim if succeeds and is_index(ids, people) { has_older_parents(person, people) }

  for name in person.parents {
    if people[id_of(name, ids)].age <= person.age { fail :parent_too_young(name, person.name) }
  }

  for name in person.guardians {
    age = people[id_of(name, ids)].age
    if age <= person.age and age < adult_age { fail :guardian_too_young(name, person.name) }
  }
}

// Finds a parent whose name was also entered as a spouse or a partner.
fn check_couples(child: Person, people: [Person], ids: Map<Text, PersonId>) fails Problem {
  claim if succeeds and is_index(ids, people) { is_no_parents_partner(child, people) }

  for name in child.parents {
    parent = people[id_of(name, ids)]
    if is_in_couple_with(child, name) or is_in_couple_with(parent, child.name) {
      fail :parent_is_partner(name, child.name)
    }
  }
}

fn is_in_couple_with(person: Person, name: Name) -> Bool {
  person.spouse == name or person.partner == name
}

fn id_of(name: Name, ids: Map<Text, PersonId>) -> PersonId {
  ids.get(name) else panic("the relatives' names have been checked")
}

pub spec fn Home.differs_only_in_money(self, other: Home) -> Bool {
  other.people.size == @people.size
    and (every id in 0..@people.size { @people[id].differs_only_in_money(other.people[id]) })
    and every a in 0..@people.size, b in 0..@people.size {
      @buy_food_together(a, b) == other.buy_food_together(a, b)
    }
}

spec fn is_index(ids: Map<Text, PersonId>, people: [Person]) -> Bool {
  (every id, person in people { ids.get(person.name) == id })
    and every name, id in ids { id < people.size and people[id].name == name }
}

spec fn has_older_parents(child: Person, people: [Person]) -> Bool {
  every name in child.parents {
    any parent in people { parent.name == name and parent.age > child.age }
  }
}

spec fn is_no_parents_partner(child: Person, people: [Person]) -> Bool {
  every other in people {
    if child.parents.has(other.name) {
      child.spouse != other.name
        and other.spouse != child.name
        and child.partner != other.name
        and other.partner != child.name
    }
  }
}
