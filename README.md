# Household Benefit Screener

Works out who counts as one household under each assistance program's own definition, tests that
group's income, and shows where a raise would end eligibility. It's a library in Stet, with a small
command. It knows no real program: you enter the rules, and those in examples/ are made up. It only
tests income, and not assets or residence, so the report says that a group "may qualify".

    stet release
    out/screener examples/home.json examples/programs.json

The whole report is in [examples/report.txt](examples/report.txt). It begins:

    Food assistance
      Rosa, Ana, Ben, Leo, Mia: may qualify
        Income is $4,250.00 a month, and $3,276.00 of it counts. The limit for 5 is $3,340.00.
        Ana's wages of $420.00 a week could rise by $18.46 a week.

If any name in the home has a comma, lists of people have semicolons, as in `Lee, Ana; Kim, Lee`.

The command exits with 0 after a report, 1 for a slip in a file, 2 for a wrong argument or a file
that can't be read, and 3 if the report couldn't be written.

In both files, write dollars as `4500` or `4500.00`. **An amount with more than two digits after the
point is refused,** even if they're zeros or it's in quotes, since `4.500` could mean $4,500.

## The home
The file has `people`, any `expenses`, and `buy_food_together`, which is a list of lists of names.
Anyone who's in none of them buys food alone. See [examples/home.json](examples/home.json).

| A person's field | What it holds |
|-|-|
| `name`, `age` | Both are required. An age is from 0 to 130, here and in a program's rules. |
| `spouse`, `partner` | A name. It's enough to enter it on one of the two. |
| `parents`, `guardians`, `siblings` | Lists of names. Parents and guardians are entered on the child. People who share a parent are siblings already. Enter every other pair, since a sibling's sibling isn't taken for one. |
| `statuses` | Any of `lodger`, `student`, `disabled`, `pregnant`, `foster_child` and `not_applying`. They only matter where a program's rules name them. |
| `incomes` | A list, as in `[{"kind": "wages", "amount": 420, "per": "week"}]`. |

**`"incomes": []` means no income. Leaving `incomes` out means that it's unknown,** even for a child.
So does an `amount` that's left out or null.

- `kind` is `wages`, `self_employment`, `pension`, `social_security`, `disability`, `veterans`,
  `unemployment`, `child_support`, `alimony`, `cash_assistance`, `foster_care`, `student_aid`,
  `rent`, `investment`, `gifts` or `other`.
- `per` is `week`, `two_weeks`, `half_month`, `month` or `year`.

`expenses` is a list, as in `[{"person": "Ana", "kind": "shelter", "amount": 900, "per": "month"}]`.
`kind` is `shelter`, `care`, `medical` or `support`. As with incomes, `[]` means none, and a list or
an `amount` that's left out or null is unknown.

**An expense's `person` is the one who has to fit a deduction's `only_for`, and whose group deducts
it.** That needn't be who pays.
- A medical bill goes under the patient, whoever pays it. If Ana pays her disabled daughter's bills,
  enter them under the daughter. Under Ana, a deduction for disabled people would skip them.
- A shared cost is entered once, or as each person's share. A rent of $900 that's entered in full
  under each of two people counts as $1,800.

### Three limits that can change a verdict
The report doesn't warn of these, so check them as you enter a case.
- **Someone whom a program leaves out takes their income with them.** A child whose mother earns
  $9,000 a month, and is left out, may qualify on $0. A program that still counts such income can't
  be entered.
- **A disregard's `first` is for each person,** and one for a whole family can't be entered. So it
  matters whom child support is entered under. With a `first` of 50, $400 under a mother counts as
  $350, and $200 under each of her two children counts as $300.
- **Names that only look alike can pass as two people,** such as one with a soft hyphen, or with a
  no-break space inside it. Someone who's entered twice that way counts twice, and so does their
  income. Two names are refused as the same if they differ only in these ways, and no others:
  - upper and lower case
  - white space at either end, including a no-break space
  - whether an accented letter is typed as one character, or as a letter and its accent
  - the zero-width characters U+200B to U+200D, U+2060 and U+FEFF, wherever they stand

## The programs
The file is a list of programs. See [examples/programs.json](examples/programs.json). Below, a *who*
picks people by any of `from_age`, `under_age` and `status`, as in
`{"under_age": 18, "status": "student"}`.

**A null is refused anywhere in this file,** since a rule can't be unknown. Leaving out an optional
field means that there's no such rule, so look up a `cap` before you screen anyone.

| A program's field | What it holds |
|-|-|
| `name` | Its name in the report. |
| `household.joins` | Rules that put two people in one group, as in `{"by": "parent", "under_age": 22}`. `by` is `spouse`, `partner`, `parent`, `guardian`, `sibling`, `food` or `address`. `under_age` applies to the child, or to both siblings. `except` is a *who*, and the rule skips a pair when either of the two fits it. So to limit the child's age alone, use the join's own `under_age`. |
| `household.leaves_out` | Optional. A list of *who*s that are in no group. [Their income isn't counted.](#three-limits-that-can-change-a-verdict) |
| `serves` | Optional. A list of *who*s that can qualify. Their whole group still counts, and a group with none of them isn't tested. |
| `per` | The period of its limits, disregards and deductions. |
| `disregards` | Optional. Each leaves out the `first` dollars of [each person's income](#three-limits-that-can-change-a-verdict), and a whole `percent` of the rest. `kinds` and `of` (a *who*) narrow it. An income falls under the first one that fits, and no other. |
| `limits` | `by_size` lists them from one person up, and `each_extra_person` may continue the list. Write 1,300 as `1300`. |
| `tests` | A list of income tests, in place of `limits` and `disregards`. |

### Several tests, and deductions
A group has to pass each of a program's `tests` that isn't waived.

| A test's field | What it holds |
|-|-|
| `name` | Its name in the report. |
| `limits`, `disregards` | As above. `disregards` is optional. |
| `waived_for` | Optional. A list of *who*s. The test is waived if any member fits one. |
| `deductions` | Optional. They come off the whole group's income after disregards, in order, and never take it below zero. There can be one standard deduction, and one for each kind of expense. |

- `{"standard": [204, 217]}` goes by the group's size, and its last amount serves larger groups.
- `{"expense": "shelter"}` adds up the members' expenses of that kind. `only_for`, a list of *who*s,
  narrows whose. With `above` (dollars) or `above_percent` (a whole percent of the income that's left
  at that point), only the total's part above that is deducted. Then `cap` limits it, unless any
  member fits one of the *who*s in `no_cap_for`. It can also have a [`flat` amount](#a-flat-amount).

This is [examples/expenses-programs.json](examples/expenses-programs.json):

```json
[
  {
    "name": "Food",
    "household": {"joins": [{"by": "address"}], "leaves_out": [{"status": "lodger"}]},
    "per": "month",
    "tests": [
      {"name": "Gross", "limits": {"by_size": [1632, 2215]},
       "waived_for": [{"from_age": 60}, {"status": "disabled"}]},
      {"name": "Net", "limits": {"by_size": [1255, 1704]},
       "disregards": [{"kinds": ["wages"], "percent": 20}],
       "deductions": [
         {"standard": [204]},
         {"expense": "care"},
         {"expense": "medical", "above": 35,
          "only_for": [{"from_age": 60}, {"status": "disabled"}]},
         {"expense": "shelter", "above_percent": 50, "cap": 712,
          "no_cap_for": [{"from_age": 60}, {"status": "disabled"}]}
       ]}
    ]
  }
]
```

In [examples/expenses-home.json](examples/expenses-home.json), Ana earns $2,000 a month, and lives
with Mia. Their $300 of care and $1,200 of shelter are each entered once, under Ana. The $90 medical
bill is under Ana because she's the patient, and it isn't deducted, since she doesn't fit `only_for`.
A bill for Mia would go under Mia, even if Ana paid it. $1,096 is left before the last deduction, so
that takes the part of the shelter that's above $548:

    Food
      Ana, Mia: may qualify
        Gross: Income is $2,000.00 a month, and $2,000.00 of it counts. The limit for 2 is $2,215.00.
        Net: Income is $2,000.00 a month, and $444.00 of it counts. The limit for 2 is $1,704.00.
          Deducted: standard $204.00, care $300.00, medical $0.00, shelter $652.00.
        Ana's wages of $2,000.00 a month could rise by $215.00 a month.
        A new job for Mia could pay $215.00 a month.

The totals only have the amounts that are known. The verdict is the first of these that applies:
1. A test has no limit for the group's size, so the group isn't tested.
2. A test fails whatever the unknowns are. The first such test is named with its least possible
   excess, as in `over the Net limit by $100.00 a month`, and "at least" if it could be more.
3. Every test passes whatever the unknowns are, so the group may qualify.
4. Otherwise it's `can't tell yet`.

Unknown expenses that a deduction covers are listed as still to find out, even for a group that may
qualify. Its headroom is the largest raise that's sure to pass. If a cent more would give `can't tell
yet`, the figure has `at least`, and the list of raises says `may end`.

### A flat amount
Some programs allow a flat amount to a family with no such expense, such as one that's staying with
friends. Enter it as `flat`, in dollars for the program's period:

    {"expense": "shelter", "above_percent": 50, "cap": 712, "flat": 190}

A group whose expenses under that deduction add up to nothing deducts the flat amount instead. The
report marks it, and shows what it took:

    Deducted: standard $204.00, care $0.00, medical $0.00, shelter $190.00 (flat).

- It's one amount for the whole group. With `only_for`, some member has to fit.
- `above` and `above_percent` don't reduce it. It comes off at that deduction's place in the order,
  and never takes the income below zero.
- **A group whose real expenses would take less gets the flat amount in their place,** so that paying
  a little rent never leaves a family worse off than paying none. It's never added on top.
- While the expense is unknown, the group is sure of at least the flat amount.
- A `flat` is refused if it's zero or less, above the deduction's `cap`, or on a standard deduction.

## The library
Add it to a program with `stet add THIS_FOLDER local/screener`, and write `import local/screener`.
[screener.stet](screener.stet) lists what it offers. Build a `Home` and a `Program`, or read them
with `read_home` and `read_programs`, and call `screen`. It uses no files or clock. This is from
[tests/readme.tests](tests/readme.tests):

```stet
wages = Income { kind: :wages, amount: 420, per: :week }
ana = Person { name: "Ana", age: 38, incomes: [wages] }
mia = Person { name: "Mia", age: 4, parents: ["Ana"], incomes: [] }
home = Home([ana, mia], buy_food_together: [["Ana", "Mia"]])
program = Program(
  "Food assistance",
  Definition { joins: [Join { by: :food }] },
  IncomeTest {
    counting: Counting { per: :month, disregards: [Disregard { kinds: [:wages], percent: 20 }] },
    limits: Limits { by_size: [1300, 1726] },
  },
)

group = program.screen(home).groups[0]
expect group.verdict is :within(_, headrooms) and headrooms[0].room == :up_to(7788)  // In cents.
```

For several tests, and expenses:

```stet
rent = Expense { person: "Ana", kind: :shelter, amount: 1200, per: :month }
home = Home([ana], buy_food_together: [], expenses: [rent])
counting = Counting { per: :month, disregards: [] }
shelter = ExpenseRule { kind: :shelter, above: :percent(50), cap: Cap { amount: 712 } }
program = Program.with_tests("Food", Definition { joins: [] }, [
  IncomeTest { name: "Gross", counting, limits: Limits { by_size: [1632] } },
  IncomeTest {
    name: "Net",
    counting,
    limits: Limits { by_size: [1255] },
    deductions: [:standard([204]), :expense(shelter)],
  },
])
```

For a flat amount, give the rule a `flat`. A test's `Totals` list the positions of the deductions
that took theirs, in their own `flat`.

```stet
shelter = ExpenseRule { kind: :shelter, above: :percent(50), cap: Cap { amount: 712 }, flat: 190 }
```

A verdict is `:within`, `:over`, `:undecided` or `:no_limit`. The first three hold `Findings`, which
have what's still to find out, and totals for each of the group's `tests`, which are those that
aren't waived. `outlook` follows one job across several programs, and `describe` writes the report.

## What's proved, and what's only tested
The proofs start from a `Home` and a `Program`, and end at the library's answer, a `Screening` or an
`Outlook`. **Reading the files and writing the report are only tested.** Below, a group that's
"within" may qualify, and a job's "headroom" is how much more it could pay.

These are proved for every home and program:
- **Within one program, nobody is in two assessed groups.**
- Nobody is screened with an age above 130. That's checked whenever an age is entered.
- Everyone is told just one thing: that they're in an assessed group, that their household has
  nobody whom the program serves, or that they're left out. Every household with someone whom the
  program serves is assessed, and those who may qualify are just the members whom it serves.
- People are in one group just when the rules join them, directly or through others. Whether a join
  fits two given people is only tested.
- **A group is judged by just the tests that aren't waived,** each by its own rules, and in the
  program's order. A test is waived just when a member fits its `waived_for`.
- A group is within just when it passes each test that it's judged by. To pass, no income that could
  count is unknown, and what's left after the disregards and deductions is at most the limit for its
  size. Only known expenses and flat amounts are deducted for this, and each income falls under the
  first disregard that fits.
- The totals are the group's own, rounded up to a cent, and what each deduction took is rounded
  down. That no percentage is rounded on the way is checked on every call. How many of each period
  make a year is only tested.
- A group that's over is told the first test that fails even if its unknown incomes are nothing and
  its unknown expenses are enormous, and the excess in that case.
- **An unknown income or expense is never taken for zero.** If a group is told "within" or "over",
  enter any amounts for the unknown ones and screen again, and it's told the same, though an earlier
  test may then be the one that's named. A group that's tested is told each member's unknown kinds of
  income that could count, and no others. Which unknown expenses are listed is only tested.
- **Earning exactly the headroom keeps the group within, and any more puts it over, unless it was
  told "at least".** Then a cent more makes it undecided. That is, add the raise to the job's entered
  amount, or enter the new job, and screen the home again. The same people are grouped and served.
  This holds for one job at a time, with no other income or expense changed.
- **After such a raise, a group stops being within just when it reaches the cliff that `outlook`
  lists for that program,** and it's over if that cliff is certain. The cliffs come nearest first,
  and the programs that can't be judged are listed apart.
- Every job in a group that's within gets a headroom, in its own pay period. Which kinds of income
  count as jobs is only tested. A job whose pay is unknown, or one for someone whose `incomes` are
  left out, never gets a figure: if their group is within, it could pay any amount.
- **A larger expense never hurts its person's group, and never changes another group's answer.**
  Enter more for a known expense and screen again. A group that was within still is, with no smaller
  headroom, and one that wasn't over still isn't. Adding a new expense is only tested.
- **A group with no such expense gets the whole flat amount,** if it has that much income left and
  some member fits any `only_for`. If it does have the expense, or the amount is still unknown, it
  gets at least as much.
- A flat amount is never added on top. The deduction takes the flat amount or what the known
  expenses would take, whichever is more, and never more than the income that's left. The totals
  mark it if the flat amount took more, or if there's no known expense. If no member fits
  `only_for`, the flat amount plays no part.
- A home that's accepted has just the people, food lists and expenses that were entered. Each expense
  belongs to someone who lives there. Each parent lives there, is older than their child, and isn't
  that child's spouse or partner. That a valid home is accepted is only tested.
- A program that's accepted has just the rules that were entered, and each of its parent joins fits
  some child and older parent whom it doesn't leave out. A join that's refused because "`except` or
  `leaves_out` always describes the parent or the child" could join no such pair. Which programs are
  refused for other reasons is only tested.

The promises are in [src/screening_promises.stet](src/screening_promises.stet). Refusing a slip that
isn't listed above is only tested. A slip that could be true, such as a wrong age or amount, isn't
noticed.

The proofs are about calls that return. Overflow is checked at run time, and the largest amount that
can be entered, about $92 quadrillion, is tested. The rules on a single value, such as that limits
don't fall, that an age is at most 130 or that a `flat` is no more than its `cap`, are checked at run
time too. A file that breaks one is refused, and code that does panics.

Random homes of up to twelve people are compared with a slow model, for their groups, verdicts,
totals, deductions, flat marks, unknowns and cliffs. They're screened again with a raise of each
headroom and of a cent more, with their unknowns filled in, and with a further expense. Generated
rules and limits test that one which could never apply, or has a thousands separator, is refused.
Random reports test that no comma separates two people if a name has one. Names that differ only by
zero-width characters are tested to be refused, wherever those stand. Generated files test that a null
in place of any value in a program is refused, and so is a third digit after any amount's point.

Time grows with the square of a home's size. 20,000 people under the example programs take about
8 seconds. With 80,000 expenses, under two programs that deduct them, they take about 14.
