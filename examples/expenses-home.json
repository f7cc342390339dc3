{
  "people": [
    {"name": "Ana", "age": 38, "incomes": [{"kind": "wages", "amount": 2000, "per": "month"}]},
    {"name": "Mia", "age": 4, "parents": ["Ana"], "incomes": []}
  ],
  "buy_food_together": [["Ana", "Mia"]],
  "expenses": [
    {"person": "Ana", "kind": "care", "amount": 300, "per": "month"},
    {"person": "Ana", "kind": "shelter", "amount": 1200, "per": "month"},
    {"person": "Ana", "kind": "medical", "amount": 90, "per": "month"}
  ]
}
