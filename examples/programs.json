[
  {
    "name": "Food assistance",
    "household": {"joins": [{"by": "food"}, {"by": "spouse"}, {"by": "parent", "under_age": 22}]},
    "per": "month",
    "disregards": [
      {"kinds": ["wages"], "of": {"under_age": 18, "status": "student"}, "percent": 100},
      {"kinds": ["wages", "self_employment"], "percent": 20}
    ],
    "limits": {"by_size": [1300, 1760, 2220, 2680], "each_extra_person": 660}
  },
  {
    "name": "Children's health",
    "household": {"joins": [{"by": "spouse"}, {"by": "parent", "under_age": 19}]},
    "serves": [{"under_age": 19}, {"status": "pregnant"}],
    "per": "month",
    "disregards": [
      {"kinds": ["child_support", "gifts"], "percent": 100},
      {"kinds": ["wages", "self_employment"], "first": 90}
    ],
    "limits": {"by_size": [1800, 2430, 3060, 3700], "each_extra_person": 630}
  },
  {
    "name": "Heating help",
    "household": {"joins": [{"by": "address"}], "leaves_out": [{"status": "lodger"}]},
    "per": "year",
    "limits": {"by_size": [23000], "each_extra_person": 6500}
  }
]
