{
  "people": [
    {"name": "Rosa", "age": 71,
     "incomes": [{"kind": "social_security", "amount": 940, "per": "month"}]},
    {"name": "Ana", "age": 38, "spouse": "Ben", "parents": ["Rosa"],
     "incomes": [{"kind": "wages", "amount": 420, "per": "week"}]},
    {"name": "Ben", "age": 40,
     "incomes": [{"kind": "self_employment", "amount": 1100, "per": "month"}]},
    {"name": "Leo", "age": 17, "parents": ["Ana", "Ben"], "statuses": ["student"],
     "incomes": [{"kind": "wages", "amount": 90, "per": "week"}]},
    {"name": "Mia", "age": 4, "parents": ["Ana", "Ben"], "incomes": []},
    {"name": "Sam", "age": 29, "statuses": ["lodger"],
     "incomes": [{"kind": "wages", "amount": null}]}
  ],
  "buy_food_together": [["Rosa", "Ana", "Ben", "Leo", "Mia"]]
}
