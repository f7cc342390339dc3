// When a deduction takes its flat amount, and when the report marks that.
import ./typing { answer, expense, named_test, program, retired_rosa, tests_of }

test "a flat amount comes off in order, and even $0.00 is marked if no expense is known" {
  flat: Text = `{"expense": "shelter", "flat": 190}`
  standard: Text = `{"standard": [204]}`
  flat_first = program("Food", [tests_of([named_test("Net", "[1255]", [flat, standard])])])
  expect answer(retired_rosa("300"), [flat_first])
    .contains("Deducted: shelter $190.00 (flat), standard $110.00.\n")

  flat_last = program("Food", [tests_of([named_test("Net", "[1255]", [standard, flat])])])
  unknown = expense("Rosa", "shelter", "null")
  expect answer(retired_rosa("204", [unknown]), [flat_last])
    .contains("Deducted: standard $204.00, shelter $0.00 (flat).\n")
  expect answer(retired_rosa("204", [unknown, expense("Rosa", "shelter", "1")]), [flat_last])
    .contains("Deducted: standard $204.00, shelter $0.00.\n")
}
