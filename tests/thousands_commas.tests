// A comma between thousands, as in 1,300, is refused and never read as two amounts.
import ./food_program { food, net }
import ./typing {
  answer, answer_alone, home, income, limits, named_test, person, plain_program, program, tests_of,
}

fn fuel_with_standard(amounts: Str) -> Text {
  rules = named_test("Net", "[20000]", [`{"standard": ` + amounts + "}"])
  program("Fuel", [tests_of([named_test("Gross", "[20000]"), rules])], per: "year")
}

test "a standard deduction's commas are checked in any program and test, by its own period" {
  ana = home([person("Ana", 38, [income("wages", "1000")])], [])
  expect answer(ana, [plain_program(), fuel_with_standard("[204,217]")]).starts_with(
    "refused: in Fuel, in the Net test, 204,217 could be one standard deduction or two"
  )
  expect answer(ana, [plain_program(), fuel_with_standard(each("[204, 217]", `["204","217"]`))])
    .contains("standard $204.00")
}

test "a comma is refused before a conflict in its program, and after a null in a later one" {
  slips = program("Aid", [limits("[1,300]"), `"disregards": [{"first": 5}, {"first": 9}]`])
  expect answer_alone([slips]).starts_with("refused: in Aid, 1,300 could be one limit or two")
  expect answer_alone([slips, program("Fuel", [limits(`[1000], "each_extra_person": null`)])])
    == "refused: line 1: [1].limits.each_extra_person: is null"
}

test "a standard deduction that's typed with a comma is refused" {
  expect answer_alone([food([net().replace("[204]", "[1,204]")])])
    .starts_with("refused: in Food, in the Net test, 1,204 could be one standard deduction or two")
  expect answer_alone([food([net().replace("[204]", "[204,217]")])]).starts_with("Food")
}
