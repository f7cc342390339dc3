// A typed food program with a gross and a net test, which the tests of several rules share.
import ./typing { answer, by_address, program, tests_of }

const elderly_or_disabled = `[{"from_age": 60}, {"status": "disabled"}]`

pub fn gross() -> Text {
  `{"name": "Gross", "limits": {"by_size": [1632, 2215]}, "waived_for": `
    + elderly_or_disabled
    + "}"
}

// `more` has further fields, each after a comma.
pub fn net_with(more: Str) -> Text {
  `{"name": "Net", "limits": {"by_size": [1255, 1704]}` + more + "}"
}

pub fn net_deducting(deductions: Str) -> Text {
  net_with(
    `, "disregards": [{"kinds": ["wages"], "percent": 20}], "deductions": [` + deductions + "]"
  )
}

pub fn net() -> Text {
  medical = `{"expense": "medical", "above": 35, "only_for": ` + elderly_or_disabled + "}"
  shelter = `{"expense": "shelter", "above_percent": 50, "cap": 712, "no_cap_for": `
    + elderly_or_disabled
    + "}"
  net_deducting(`{"standard": [204]}, {"expense": "care"}, ` + "{medical}, {shelter}")
}

pub fn food(tests: [Text], more: [Text] = []) -> Text {
  household = by_address + `, "leaves_out": [{"status": "lodger"}]`
  program("Food", [tests_of(tests)] + more, household)
}

pub fn under_both(typed_home: Str) -> Text { answer(typed_home, [food([gross(), net()])]) }

// Just the net test, with a flat amount for shelter.
pub fn flat_food(flat: Str = "190") -> Text {
  food([net().replace(`"cap": 712`, `"cap": 712, "flat": ` + flat)])
}

// As `flat_food`, but nobody lifts its cap.
pub fn capped_food() -> Text {
  flat_food().replace(`, "no_cap_for": ` + elderly_or_disabled, "")
}
