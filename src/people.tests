test "an income with no amount has no yearly total, and one of zero does" {
  expect Income { kind: :pension, per: :month }.yearly() is none
  expect Income { kind: :pension, amount: 0, per: :month }.yearly() == 0
  expect Income { kind: :wages, amount: 400, per: :week }.yearly() == 2_080_000
}

test "someone who hasn't been asked may have any kind of income" {
  expect Person { name: "Ana", age: 30 }.has_unknown(each(Kind.all))
}

test "someone who has no income has nothing unknown" {
  expect not Person { name: "Ana", age: 30, incomes: [] }.has_unknown(each(Kind.all))
}

test "only the kind that lacks an amount is unknown" {
  wages = Income { kind: :wages, amount: 400, per: :week }
  ana = Person { name: "Ana", age: 30, incomes: [wages, Income { kind: :gifts }] }
  expect Kind.all.filter(kind => ana.has_unknown(kind)) == [:gifts]
}

test "a range of ages has its start and not its end" {
  teens = Who { from_age: 13, under_age: 20 }
  ages = [12, 13, 19, 20].filter(age => teens.describes(Person { name: "Leo", age }))
  expect ages == [13, 19]
}

test "a description needs both its age and its status" {
  pupils = Who { under_age: 18, status: :student }
  expect pupils.describes(Person { name: "Leo", age: 17, statuses: [:disabled, :student] })
  expect not pupils.describes(Person { name: "Leo", age: 18, statuses: [:student] })
  expect not pupils.describes(Person { name: "Leo", age: 17 })
}

test "each earned income is a job, and someone with none could start one" {
  pension = Income { kind: :pension, amount: 900, per: :month }
  stall = Income { kind: :self_employment, amount: 50, per: :week }
  expect Person { name: "Rosa", age: 71, incomes: [pension, stall] }.jobs()
    == [Job { income: 1, kind: :self_employment, per: :week }]
  expect Person { name: "Rosa", age: 71, incomes: [pension] }.jobs()
    == [Job { income: none, kind: :wages, per: :month }]
}

test "only wages and self-employment are earned" {
  expect Kind.all.filter(kind => kind.is_earned) == [:wages, :self_employment]
}
