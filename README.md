# Household Benefit Screener

Works out who counts as one household under each assistance program's own definition, tests that
group's income, and shows where a raise would end eligibility. It's a library in Stet, with a small
command. It knows no real program: you enter the rules, and those in examples/ are made up.

    stet release
    out/screener examples/home.json examples/programs.json

The whole report is in [examples/report.txt](examples/report.txt). It begins:

    Food assistance
      Rosa, Ana, Ben, Leo, Mia: may qualify
        Income is $4,250.00 a month, and $3,276.00 of it counts. The limit for 5 is $3,340.00.
        Ana's wages of $420.00 a week could rise by $18.46 a week.

If any name in the home has a comma, lists of people have semicolons, as in `Lee, Ana; Kim, Lee`.

The command exits with 0 after a report, 1 for a slip in a file, 2 for a wrong argument or a file
that can't be read, and 3 if the report couldn't be written.

## The home
The file has `people` and `buy_food_together`, which is a list of lists of names. Anyone who's in
none of them buys food alone. See [examples/home.json](examples/home.json).

| A person's field | What it holds |
|-|-|
| `name`, `age` | Both are required. An age is from 0 to 130, here and in a program's rules. |
| `spouse`, `partner` | A name. It's enough to enter it on one of the two. |
| `parents`, `guardians`, `siblings` | Lists of names. Parents and guardians are entered on the child. People who share a parent are siblings already. Enter every other pair, since a sibling's sibling isn't taken for one. |
| `statuses` | Any of `lodger`, `student`, `disabled`, `pregnant`, `foster_child` and `not_applying`. They only matter where a program's rules name them. |
| `incomes` | A list, as in `[{"kind": "wages", "amount": 420, "per": "week"}]`. |

**`"incomes": []` means no income. Leaving `incomes` out means that it's unknown,** even for a child.
So does an `amount` that's left out or null.

- `kind` is `wages`, `self_employment`, `pension`, `social_security`, `disability`, `veterans`,
  `unemployment`, `child_support`, `alimony`, `cash_assistance`, `foster_care`, `student_aid`,
  `rent`, `investment`, `gifts` or `other`.
- `per` is `week`, `two_weeks`, `half_month`, `month` or `year`.

## The programs
The file is a list of programs. See [examples/programs.json](examples/programs.json). Below, a *who*
picks people by any of `from_age`, `under_age` and `status`, as in
`{"under_age": 18, "status": "student"}`.

| A program's field | What it holds |
|-|-|
| `name` | Its name in the report. |
| `household.joins` | Rules that put two people in one group, as in `{"by": "parent", "under_age": 22}`. `by` is `spouse`, `partner`, `parent`, `guardian`, `sibling`, `food` or `address`. `under_age` applies to the child, or to both siblings. `except` is a *who*, and the rule skips a pair when either of the two fits it. So to limit the child's age alone, use the join's own `under_age`. |
| `household.leaves_out` | Optional. A list of *who*s that are in no group. |
| `serves` | Optional. A list of *who*s that can qualify. Their whole group still counts, and a group with none of them isn't tested. |
| `per` | The period of its limits, and of each `first`. |
| `disregards` | Optional. Each leaves out the `first` dollars of a person's income, and a whole `percent` of the rest. `kinds` and `of` (a *who*) narrow it. An income falls under the first one that fits, and no other. |
| `limits` | `by_size` lists them from one person up, and `each_extra_person` may continue the list. Write 1,300 as `1300`. |

## The library
Add it to a program with `stet add THIS_FOLDER local/screener`, and write `import local/screener`.
[screener.stet](screener.stet) lists what it offers. Build a `Home` and a `Program`, or read them
with `read_home` and `read_programs`, and call `screen`. It uses no files or clock. This is from
[tests/readme.tests](tests/readme.tests):

```stet
wages = Income { kind: :wages, amount: 420, per: :week }
ana = Person { name: "Ana", age: 38, incomes: [wages] }
mia = Person { name: "Mia", age: 4, parents: ["Ana"], incomes: [] }
home = Home([ana, mia], buy_food_together: [["Ana", "Mia"]])
program = Program(
  "Food assistance",
  Definition { joins: [Join { by: :food }] },
  IncomeTest {
    counting: Counting { per: :month, disregards: [Disregard { kinds: [:wages], percent: 20 }] },
    limits: Limits { by_size: [1300, 1726] },
  },
)

group = program.screen(home).groups[0]
expect group.verdict is :within(_, headrooms) and headrooms[0].room == :up_to(7788)  // In cents.
```

A verdict is `:within`, `:over`, `:undecided` or `:no_limit`. `outlook` follows one job across
several programs, and `describe` writes the report.

## What's proved, and what's only tested
These are proved of the library's answers, for every home and program:
- **Within one program, nobody is in two assessed groups.**
- Nobody is screened with an age above 130. That's checked whenever an age is entered.
- Everyone is told just one thing: that they're in an assessed group, that their household has
  nobody whom the program serves, or that they're left out. Every household with someone whom the
  program serves is assessed, and those who may qualify are just the members whom it serves.
- People are in one group just when the rules join them, directly or through others. Whether a join
  fits two given people is only tested.
- A group is within the limit just when its counted income is at most the limit for its size, and
  nothing that could count is unknown. Each income falls under the first disregard that fits. The
  totals are the group's own, rounded up to a cent. How many of each period make a year is only
  tested.
- **An unknown income is never taken for zero.** If a group is told "within" or "over", enter any
  amounts for the unknown ones and screen again, and it's told the same. A group that's over or
  undecided is told each member's unknown kinds of income that could count, and no others.
- **Earning exactly the headroom keeps the group within the limit, and any more puts it over.** That
  is, add the raise to the job's entered amount, or enter the new job, and screen the home again.
  The same people are grouped and served. Every job in a group that's within the limit gets a
  headroom, in its own pay period. Which kinds of income count as jobs is only tested. A job whose
  pay is unknown, or one for someone whose `incomes` are left out, never gets a figure: if their
  group is within the limit, it could pay any amount.
- **Such a raise ends a group's eligibility just when it reaches the cliff that `outlook` lists for
  that program.** The cliffs come nearest first, and the programs that can't be judged are listed
  apart.
- A home that's accepted has just the people and food lists that were entered, and each parent lives
  there, is older than their child, and isn't that child's spouse or partner. That a valid home is
  accepted is only tested.
- A program that's accepted has just the rules that were entered, and each of its parent joins fits
  some child and older parent whom it doesn't leave out. A join that's refused because "`except` or
  `leaves_out` always describes the parent or the child" could join no such pair. Which programs are
  refused for other reasons is only tested.

The promises are in [src/screening_promises.stet](src/screening_promises.stet). The proofs start
from a `Home` and a `Program`, and end at a `Screening` or an `Outlook`. So reading the files,
refusing any other slip, and turning the answers into the report are only tested. A slip that could
be true, such as a wrong age or amount, isn't noticed.

The proofs are about calls that return. Overflow is checked at run time, and the largest amount that
can be entered, about $92 quadrillion, is tested. The rules on a single value, such as that limits
don't fall or that an age is at most 130, are checked at run time too. A file that breaks one is
refused, and code that does panics.

Random homes of up to twelve people are compared with a slow model, for their groups, verdicts,
totals, unknown incomes and cliffs. They're screened again with a raise of each headroom and of a
cent more. Generated rules and limits test that one which could never apply, or has a thousands
separator, is refused. Random reports test that no comma separates two people if a name has one.
Names that differ only by zero-width characters are tested to be refused, wherever those stand.

Time grows with the square of a home's size. 20,000 people under the example programs take about
8 seconds.
