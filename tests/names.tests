// Which names clash, and how the report keeps people's names apart.
import ./food_program { food, net }
import ./typing { answer, answer_alone, home, limits, person, program }

test "a semicolon in a name doesn't change the separator between people" {
  people = [person("Ana; Lee", 38), person("Mia", 4)]
  expect answer(home(people, []), [program("Aid", [limits("[1000, 1500]")])])
    .contains("Ana; Lee, Mia: may qualify")
}

test "two tests can't have names that clash" {
  expect answer_alone([food([net(), net().replace("Net", "net")])])
    == "refused: in Food, two tests are named net"
}
