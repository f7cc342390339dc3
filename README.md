# Household Benefit Screener

This helps a caseworker at an advice center find which assistance programs the people in a home may
qualify for. Each program has its own idea of who counts as one household. The screener forms those
groups, tests each group's income against the program's limits, and shows how much more they could
earn before they'd lose eligibility.

It's a library in Stet, with a small command. It knows no real program, so you enter the rules, and
those in the examples are made up. It only tests income, and not assets or residence, so the report
says that a group "may qualify".

## Screening a home
Describe the home in one JSON file, and the programs' rules in another. This home,
[examples/home.json](examples/home.json), has a grandmother, a couple, their two children and a
lodger whose pay isn't known yet:

```json
{
  "people": [
    {"name": "Rosa", "age": 71,
     "incomes": [{"kind": "social_security", "amount": 940, "per": "month"}]},
    {"name": "Ana", "age": 38, "spouse": "Ben", "parents": ["Rosa"],
     "incomes": [{"kind": "wages", "amount": 420, "per": "week"}]},
    {"name": "Ben", "age": 40,
     "incomes": [{"kind": "self_employment", "amount": 1100, "per": "month"}]},
    {"name": "Leo", "age": 17, "parents": ["Ana", "Ben"], "statuses": ["student"],
     "incomes": [{"kind": "wages", "amount": 90, "per": "week"}]},
    {"name": "Mia", "age": 4, "parents": ["Ana", "Ben"], "incomes": []},
    {"name": "Sam", "age": 29, "statuses": ["lodger"],
     "incomes": [{"kind": "wages", "amount": null}]}
  ],
  "buy_food_together": [["Rosa", "Ana", "Ben", "Leo", "Mia"]]
}
```

These three programs are in [examples/programs.json](examples/programs.json):

```json
[
  {
    "name": "Food assistance",
    "household": {"joins": [{"by": "food"}, {"by": "spouse"}, {"by": "parent", "under_age": 22}]},
    "per": "month",
    "disregards": [
      {"kinds": ["wages"], "of": {"under_age": 18, "status": "student"}, "percent": 100},
      {"kinds": ["wages", "self_employment"], "percent": 20}
    ],
    "limits": {"by_size": [1300, 1760, 2220, 2680], "each_extra_person": 660}
  },
  {
    "name": "Children's health",
    "household": {"joins": [{"by": "spouse"}, {"by": "parent", "under_age": 19}]},
    "serves": [{"under_age": 19}, {"status": "pregnant"}],
    "per": "month",
    "disregards": [
      {"kinds": ["child_support", "gifts"], "percent": 100},
      {"kinds": ["wages", "self_employment"], "first": 90}
    ],
    "limits": {"by_size": [1800, 2430, 3060, 3700], "each_extra_person": 630}
  },
  {
    "name": "Heating help",
    "household": {"joins": [{"by": "address"}], "leaves_out": [{"status": "lodger"}]},
    "per": "year",
    "limits": {"by_size": [23000], "each_extra_person": 6500}
  }
]
```

In this folder, build the command once, and then give it the two files:

```sh
stet release
out/screener examples/home.json examples/programs.json
```

It prints this report:

```text
Food assistance
  Rosa, Ana, Ben, Leo, Mia: may qualify
    Income is $4,250.00 a month, and $3,276.00 of it counts. The limit for 5 is $3,340.00.
    Ana's wages of $420.00 a week could rise by $18.46 a week.
    Ben's self-employment income of $1,100.00 a month could rise by $80.00 a month.
    Leo's wages of $90.00 a week could rise by any amount.
    A new job for Rosa or Mia could pay $80.00 a month.
  Sam: can't tell yet
    Known income is $0.00 a month, and $0.00 of it counts. The limit for 1 is $1,300.00.
    Still to find out: Sam's wages.

Children's health
  Ana, Ben, Leo, Mia: within the limit, so Leo, Mia may qualify
    Income is $3,310.00 a month, and $3,040.00 of it counts. The limit for 4 is $3,700.00.
    Ana's wages of $420.00 a week could rise by $152.30 a week.
    Ben's self-employment income of $1,100.00 a month could rise by $660.00 a month.
    Leo's wages of $90.00 a week could rise by $152.30 a week.
    A new job for Mia could pay $750.00 a month.
  Rosa, Sam: not among those whom the program is for

Heating help
  Rosa, Ana, Ben, Leo, Mia: over the limit by $2,000.00 a year
    Income is $51,000.00 a year, and $51,000.00 of it counts. The limit for 5 is $49,000.00.
  Sam: left out by the program's rules

Where a raise would end eligibility
  Ana's wages of $420.00 a week
    $18.47 more a week ends Food assistance.
    $152.31 more a week ends Children's health.
  Ben's self-employment income of $1,100.00 a month
    $80.01 more a month ends Food assistance.
    $660.01 more a month ends Children's health.
  Leo's wages of $90.00 a week
    $152.31 more a week ends Children's health.
  Sam's wages
    Can't tell for Food assistance.

Each figure for a job holds only if no other income in the group changes.
```

The command exits with 0 after a report, 1 for a slip in a file, 2 for a wrong argument or a file
that can't be read, and 3 if the report couldn't be written.

In both files, write dollars as `4500` or `4500.00`. **An amount with more than two digits after the
point is refused,** even if they're zeros or it's in quotes, since `4.500` could mean $4,500.

### Reading the report
Each group gets the first of these verdicts that applies:
1. If a test has no limit for the group's size, the group isn't tested.
2. If a test fails whatever the unknown amounts are, the group is over. The first such test is named
   with its least possible excess, as in `over the Net limit by $100.00 a month`, and with "at least"
   if it could be more.
3. If every test passes whatever the unknown amounts are, the group is within, and `may qualify`.
4. Otherwise the report says `can't tell yet`.

The totals only have the amounts that are known. Unknown expenses that a deduction covers are listed
as still to find out, even for a group that may qualify.

A job's *headroom* is the largest raise that's sure to pass, in that job's own pay period. If a cent
more would give `can't tell yet`, the figure has `at least`, and the list of raises says `may end`.

If any name in the home has a comma, lists of people have semicolons, as in `Lee, Ana; Kim, Lee`.

## The home
The file has `people`, any `expenses`, and `buy_food_together`, which is a list of lists of names.
Anyone who's in none of them buys food alone.

| A person's field | What it holds |
|-|-|
| `name`, `age` | Both are required. An age is from 0 to 130, here and in a program's rules. |
| `spouse`, `partner` | A name. It's enough to enter it on one of the two. |
| `parents`, `guardians`, `siblings` | Lists of names. Parents and guardians are entered on the child. People who share a parent are siblings already. Enter every other pair, since a sibling's sibling isn't taken for one. |
| `statuses` | Any of `lodger`, `student`, `disabled`, `pregnant`, `foster_child` and `not_applying`. They only matter where a program's rules name them. |
| `incomes` | A list, as in `[{"kind": "wages", "amount": 420, "per": "week"}]`. |

**`"incomes": []` means no income. Leaving `incomes` out means that it's unknown,** even for a child.
So does an `amount` that's left out or null.

- `kind` is `wages`, `self_employment`, `pension`, `social_security`, `disability`, `veterans`,
  `unemployment`, `child_support`, `alimony`, `cash_assistance`, `foster_care`, `student_aid`,
  `rent`, `investment`, `gifts` or `other`.
- `per` is `week`, `two_weeks`, `half_month`, `month` or `year`.

`expenses` is a list, as in `[{"person": "Ana", "kind": "shelter", "amount": 900, "per": "month"}]`.
`kind` is `shelter`, `care`, `medical` or `support`. As with incomes, `[]` means none, and a list or
an `amount` that's left out or null is unknown.

**An expense's `person` is the one who has to fit a deduction's `only_for`, and whose group deducts
it.** That needn't be who pays.
- A medical bill goes under the patient, whoever pays it. If Ana pays her disabled daughter's bills,
  enter them under the daughter. Under Ana, a deduction for disabled people would skip them.
- A shared cost is entered once, or as each person's share. A rent of $900 that's entered in full
  under each of two people counts as $1,800.

### Three limits that can change a verdict
The report doesn't warn of these, so check them as you enter a case.
- **Someone whom a program leaves out takes their income with them.** A child whose mother earns
  $9,000 a month, and is left out, may qualify on $0. A program that still counts such income can't
  be entered.
- **A disregard's `first` is for each person,** and one for a whole family can't be entered. So it
  matters whom child support is entered under. With a `first` of 50, $400 under a mother counts as
  $350, and $200 under each of her two children counts as $300.
- **Names that only look alike can pass as two people,** such as one with a soft hyphen, or with a
  no-break space inside it. Someone who's entered twice that way counts twice, and so does their
  income. Two names are refused as the same if they differ only in these ways, and no others:
  - upper and lower case
  - white space at either end, including a no-break space
  - whether an accented letter is typed as one character, or as a letter and its accent
  - the zero-width characters U+200B to U+200D, U+2060 and U+FEFF, wherever they stand

## The programs
The file is a list of programs. Below, a *who* picks people by any of `from_age`, `under_age` and
`status`, as in `{"under_age": 18, "status": "student"}`.

**A null is refused anywhere in this file,** since a rule can't be unknown. Leaving out an optional
field means that there's no such rule, so look up a `cap` before you screen anyone.

| A program's field | What it holds |
|-|-|
| `name` | Its name in the report. |
| `household.joins` | Rules that put two people in one group, as in `{"by": "parent", "under_age": 22}`. `by` is `spouse`, `partner`, `parent`, `guardian`, `sibling`, `food` or `address`. `under_age` applies to the child, or to both siblings. `except` is a *who*, and the rule skips a pair when either of the two fits it. So to limit the child's age alone, use the join's own `under_age`. |
| `household.leaves_out` | Optional. A list of *who*s that are in no group. [Their income isn't counted.](#three-limits-that-can-change-a-verdict) |
| `serves` | Optional. A list of *who*s that can qualify. Their whole group still counts, and a group with none of them isn't tested. |
| `per` | The period of its limits, disregards and deductions. |
| `disregards` | Optional. Each leaves out the `first` dollars of [each person's income](#three-limits-that-can-change-a-verdict), and a whole `percent` of the rest. `kinds` and `of` (a *who*) narrow it. An income falls under the first one that fits, and no other. |
| `limits` | `by_size` lists them from one person up, and `each_extra_person` may continue the list. Write 1,300 as `1300`. |
| `tests` | A list of income tests, in place of `limits` and `disregards`. |

### Several tests, and deductions
A group has to pass each of a program's `tests` that isn't waived.

| A test's field | What it holds |
|-|-|
| `name` | Its name in the report. |
| `limits`, `disregards` | As above. `disregards` is optional. |
| `waived_for` | Optional. A list of *who*s. The test is waived if any member fits one. |
| `deductions` | Optional. They come off the whole group's income after disregards, in order, and never take it below zero. There can be one standard deduction, and one for each kind of expense. |

- `{"standard": [204, 217]}` goes by the group's size, and its last amount serves larger groups.
- `{"expense": "shelter"}` adds up the members' expenses of that kind. `only_for`, a list of *who*s,
  narrows whose. With `above` (dollars) or `above_percent` (a whole percent of the income that's left
  at that point), only the total's part above that is deducted. Then `cap` limits it, unless any
  member fits one of the *who*s in `no_cap_for`. It can also have a [`flat` amount](#a-flat-amount).

### An example with expenses
In [examples/expenses-home.json](examples/expenses-home.json), Ana earns $2,000 a month, and lives
with Mia. Their care and shelter are each entered once, under Ana. The medical bill is under Ana
because she's the patient. A bill for Mia would go under Mia, even if Ana paid it.

```json
{
  "people": [
    {"name": "Ana", "age": 38, "incomes": [{"kind": "wages", "amount": 2000, "per": "month"}]},
    {"name": "Mia", "age": 4, "parents": ["Ana"], "incomes": []}
  ],
  "buy_food_together": [["Ana", "Mia"]],
  "expenses": [
    {"person": "Ana", "kind": "care", "amount": 300, "per": "month"},
    {"person": "Ana", "kind": "shelter", "amount": 1200, "per": "month"},
    {"person": "Ana", "kind": "medical", "amount": 90, "per": "month"}
  ]
}
```

The program in [examples/expenses-programs.json](examples/expenses-programs.json) has two tests:

```json
[
  {
    "name": "Food",
    "household": {"joins": [{"by": "address"}], "leaves_out": [{"status": "lodger"}]},
    "per": "month",
    "tests": [
      {"name": "Gross", "limits": {"by_size": [1632, 2215]},
       "waived_for": [{"from_age": 60}, {"status": "disabled"}]},
      {"name": "Net", "limits": {"by_size": [1255, 1704]},
       "disregards": [{"kinds": ["wages"], "percent": 20}],
       "deductions": [
         {"standard": [204]},
         {"expense": "care"},
         {"expense": "medical", "above": 35,
          "only_for": [{"from_age": 60}, {"status": "disabled"}]},
         {"expense": "shelter", "above_percent": 50, "cap": 712,
          "no_cap_for": [{"from_age": 60}, {"status": "disabled"}]}
       ]}
    ]
  }
]
```

```sh
out/screener examples/expenses-home.json examples/expenses-programs.json
```

```text
Food
  Ana, Mia: may qualify
    Gross: Income is $2,000.00 a month, and $2,000.00 of it counts. The limit for 2 is $2,215.00.
    Net: Income is $2,000.00 a month, and $444.00 of it counts. The limit for 2 is $1,704.00.
      Deducted: standard $204.00, care $300.00, medical $0.00, shelter $652.00.
    Ana's wages of $2,000.00 a month could rise by $215.00 a month.
    A new job for Mia could pay $215.00 a month.

Where a raise would end eligibility
  Ana's wages of $2,000.00 a month
    $215.01 more a month ends Food.

Each figure for a job holds only if no other income in the group changes.
```

The medical bill isn't deducted, since Ana doesn't fit `only_for`. $1,096 is left before the last
deduction, so that takes the part of the shelter that's above $548.

### A flat amount
Some programs allow a flat amount to a family with no such expense, such as one that's staying with
friends. Enter it as `flat`, in dollars for the program's period:

    {"expense": "shelter", "above_percent": 50, "cap": 712, "flat": 190}

A group whose expenses under that deduction add up to nothing deducts the flat amount instead. The
report marks it, and shows what it took:

    Deducted: standard $204.00, care $0.00, medical $0.00, shelter $190.00 (flat).

- It's one amount for the whole group. With `only_for`, some member has to fit.
- `above` and `above_percent` don't reduce it. It comes off at that deduction's place in the order,
  and never takes the income below zero.
- **A group whose real expenses would take less gets the flat amount in their place,** so that paying
  a little rent never leaves a family worse off than paying none. It's never added on top.
- While the expense is unknown, the group is sure of at least the flat amount.
- A `flat` is refused if it's zero or less, above the deduction's `cap`, or on a standard deduction.

## The library
To use the library in a Stet program, run `stet add THIS_FOLDER local/screener` in that program's
folder. [screener.stet](screener.stet) lists what it offers, and it uses no files or clock. Build a
`Home` and a `Program`, or read them with `read_home` and `read_programs`, and then call `screen`.
Each example below is a whole src/main.stet, which `stet run src/main.stet` runs.

```stet
import local/screener {
  Counting, Definition, Disregard, Home, Income, IncomeTest, Join, Limits, Person, Program,
}

fn main() {
  wages = Income { kind: :wages, amount: 420, per: :week }
  ana = Person { name: "Ana", age: 38, incomes: [wages] }
  mia = Person { name: "Mia", age: 4, parents: ["Ana"], incomes: [] }
  home = Home([ana, mia], buy_food_together: [["Ana", "Mia"]])
  program = Program(
    "Food assistance",
    Definition { joins: [Join { by: :food }] },
    IncomeTest {
      counting: Counting { per: :month, disregards: [Disregard { kinds: [:wages], percent: 20 }] },
      limits: Limits { by_size: [1300, 1726] },
    },
  )

  group = program.screen(home).groups[0]
  if group.verdict is :within(_, headrooms) and headrooms[0].room is :up_to(cents) {
    Console.print("Ana could earn {cents} cents more a week.")
  }
}
```

```text
Ana could earn 7788 cents more a week.
```

A verdict is `:within`, `:over`, `:undecided` or `:no_limit`. The first three hold `Findings`, which
have what's still to find out, and `Totals` for each test that isn't waived. Those have what each
deduction took, and their `flat` lists the positions of the deductions that took a flat amount.
`outlook` follows one job across several programs, and `describe` writes the report.

This program has two tests. The second has a standard deduction, and one for shelter with a flat
amount. Ana's rent is too low to take more than that.

```stet
import local/screener {
  Cap, Counting, Definition, Expense, ExpenseRule, Home, Income, IncomeTest, Limits, Person, Program,
}

fn main() {
  wages = Income { kind: :wages, amount: 1604, per: :month }
  ana = Person { name: "Ana", age: 38, incomes: [wages] }
  rent = Expense { person: "Ana", kind: :shelter, amount: 800, per: :month }
  home = Home([ana], buy_food_together: [], expenses: [rent])
  counting = Counting { per: :month, disregards: [] }
  shelter = ExpenseRule { kind: :shelter, above: :percent(50), cap: Cap { amount: 712 }, flat: 190 }
  program = Program.with_tests("Food", Definition { joins: [] }, [
    IncomeTest { name: "Gross", counting, limits: Limits { by_size: [1632] } },
    IncomeTest {
      name: "Net",
      counting,
      limits: Limits { by_size: [1255] },
      deductions: [:standard([204]), :expense(shelter)],
    },
  ])

  Console.print(screener.describe(home, [program]).trim_end())
}
```

```text
Food
  Ana: may qualify
    Gross: Income is $1,604.00 a month, and $1,604.00 of it counts. The limit for 1 is $1,632.00.
    Net: Income is $1,604.00 a month, and $1,210.00 of it counts. The limit for 1 is $1,255.00.
      Deducted: standard $204.00, shelter $190.00 (flat).
    Ana's wages of $1,604.00 a month could rise by $28.00 a month.

Where a raise would end eligibility
  Ana's wages of $1,604.00 a month
    $28.01 more a month ends Food.

Each figure for a job holds only if no other income in the group changes.
```

## What's proved
The proofs start from a `Home` and a `Program`, and end at the library's answer, which is a
`Screening` or an `Outlook`. They're about calls that return, and they take the parts that are
[only tested](#whats-only-tested) as given. These hold for every home and program.

**Who is assessed together**
- **Within one program, nobody is in two assessed groups.**
- People are in one group just when the rules join them, directly or through others.
- Everyone is told just one thing: that they're in an assessed group, that their household has
  nobody whom the program serves, or that they're left out. Every household with someone whom the
  program serves is assessed, and those who may qualify are just the members whom it serves.

**The verdict**
- **A group is judged by just the tests that aren't waived,** each by its own rules, and in the
  program's order. A test is waived just when a member fits its `waived_for`.
- A group is within just when it passes each test that it's judged by. To pass, no income that could
  count is unknown, and what's left after the disregards and deductions is at most the limit for its
  size. Only known expenses and flat amounts are deducted for this, and each income falls under the
  first disregard that fits.
- The totals are the group's own, rounded up to a cent, and what each deduction took is rounded down.
- A group that's over is told the first test that fails even if its unknown incomes are nothing and
  its unknown expenses are enormous, and the excess in that case.
- **An unknown income or expense is never taken for zero.** If a group is told "within" or "over",
  enter any amounts for the unknown ones and screen again, and it's told the same, though an earlier
  test may then be the one that's named. A group that's tested is told each member's unknown kinds of
  income that could count, and no others.

**Raises**
- **Earning exactly the headroom keeps the group within, and any more puts it over, unless it was
  told "at least".** Then a cent more makes it undecided. That is, add the raise to the job's entered
  amount, or enter the new job, and screen the home again. The same people are grouped and served.
  This holds for one job at a time, with no other income or expense changed.
- **After such a raise, a group stops being within just when it reaches the cliff that `outlook`
  lists for that program,** and it's over if that cliff is certain. The cliffs come nearest first,
  and the programs that can't be judged are listed apart.
- Every job in a group that's within gets a headroom, in its own pay period. A job whose pay is
  unknown, or one for someone whose `incomes` are left out, never gets a figure. If their group is
  within, it could pay any amount.

**Expenses**
- **A larger expense never hurts its person's group, and never changes another group's answer.**
  Enter more for a known expense and screen again. A group that was within still is, with no smaller
  headroom, and one that wasn't over still isn't.
- **A group with no such expense gets the whole flat amount,** if it has that much income left and
  some member fits any `only_for`. If it does have the expense, or the amount is still unknown, it
  gets at least as much.
- A flat amount is never added on top. The deduction takes the flat amount or what the known
  expenses would take, whichever is more, and never more than the income that's left. The totals
  mark it if the flat amount took more, or if there's no known expense. If no member fits
  `only_for`, the flat amount plays no part.

**What's accepted**
- A home that's accepted has just the people, food lists and expenses that were entered. Each expense
  belongs to someone who lives there. Each parent lives there, is older than their child, and isn't
  that child's spouse or partner.
- A program that's accepted has just the rules that were entered, and each of its parent joins fits
  some child and older parent whom it doesn't leave out. A join that's refused because "`except` or
  `leaves_out` always describes the parent or the child" could join no such pair.

The claims are on the functions in src/, and in
[src/screening_promises.stet](src/screening_promises.stet). `stet prove` proves them.

## What's checked on every call
- The rules on a single value are checked whenever one is entered. So nobody is screened with an age
  above 130, limits don't fall, and a `flat` is no more than its `cap`. A file that breaks such a
  rule is refused, and code that does panics.
- No percentage of what's left is rounded on the way to the totals.
- No sum overflows unnoticed.

## What's only tested
- **Reading the files and writing the report are only tested.** That includes refusing a null, a
  third digit after the point, a comma between thousands, and names that clash.
- So are these parts of the answer:
  - whether a join fits two given people
  - how many of each period make a year
  - which kinds of income count as jobs
  - which unknown expenses are listed
  - that adding a new expense never hurts its person's group
- It's only tested that a valid home is accepted, and that a home or a program is refused for a slip
  that the proofs don't cover. A slip that could be true, such as a wrong amount, isn't noticed.
- The largest amount that can be entered, about $92 quadrillion, is tested not to overflow.

Random homes of up to twelve people are compared with a slow model, for their groups, verdicts,
totals, deductions, flat marks, unknowns and cliffs. They're screened again with a raise of each
headroom and of a cent more, with their unknowns filled in, and with a further expense. Random
reports test that no comma separates two people if a name has one. Generated files test that a slip
is refused wherever it stands, whether it's a null, a third digit after the point, a comma between
thousands, a rule that could never apply, or a name that differs only by zero-width characters.

`stet test --scripts` runs the tests, and the examples on this page. The files in tests/ are named
for the rules that they test, and a module's own tests are beside it in src/.

## Speed
Time grows with the square of a home's size. A home of 20,000 people with 80,000 expenses takes from 8
to 20 seconds under two or three programs, depending on the machine.
