[
  {
    "name": "Food",
    "household": {"joins": [{"by": "address"}], "leaves_out": [{"status": "lodger"}]},
    "per": "month",
    "tests": [
      {"name": "Gross", "limits": {"by_size": [1632, 2215]},
       "waived_for": [{"from_age": 60}, {"status": "disabled"}]},
      {"name": "Net", "limits": {"by_size": [1255, 1704]},
       "disregards": [{"kinds": ["wages"], "percent": 20}],
       "deductions": [
         {"standard": [204]},
         {"expense": "care"},
         {"expense": "medical", "above": 35,
          "only_for": [{"from_age": 60}, {"status": "disabled"}]},
         {"expense": "shelter", "above_percent": 50, "cap": 712,
          "no_cap_for": [{"from_age": 60}, {"status": "disabled"}]}
       ]}
    ]
  }
]
