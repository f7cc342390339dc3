// Which names clash, and how the report keeps people's names apart.
import ./typing { answer, home, limits, person, program }

test "a semicolon in a name doesn't change the separator between people" {
  people = [person("Ana; Lee", 38), person("Mia", 4)]
  expect answer(home(people, []), [program("Aid", [limits("[1000, 1500]")])])
    .contains("Ana; Lee, Mia: may qualify")
}
