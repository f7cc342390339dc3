// The report's list of where a raise would end each eligibility.
import ./typing { answer, home, income, limits, named_test, person, program, tests_of }

test "raises come nearest first, ties go in the programs' order, and those not judged come last" {
  report = answer(home([person("Ana", 38, [income("wages", "1000")])]), [
    program("Fuel", [limits("[1200]")]),
    program("Rent", [tests_of([named_test("Net", "[900]", [`{"expense": "shelter"}`])])]),
    program("Care", [tests_of([named_test("Net", "[1100]", [`{"expense": "care"}`])])]),
    program("Aid", [limits("[1200]")]),
  ])

  expect report.contains(
    "    $100.01 more a month may end Care.\n"
      + "    $200.01 more a month ends Fuel.\n"
      + "    $200.01 more a month ends Aid.\n"
      + "    Can't tell for Rent.\n"
  )
}
