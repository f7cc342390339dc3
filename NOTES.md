# Notes

## Open questions
None.

## Rules that must always hold
1. Within one program, nobody is in two assessed groups.
2. People are assessed together if the program's rules join them, directly or through others, and
   never otherwise.
3. An income or an expense that we don't know is never taken for zero. If my group is told "within"
   or "over", it's told the same whatever the unknown amounts turn out to be.
4. If I earn exactly the headroom that I was told, my group still passes every test that isn't
   waived. One cent more puts it over, unless I was told "at least".
5. A group is within just when, in every test that isn't waived, its income less the disregards and
   deductions is at most the limit for its size.
6. A slip in what I typed is refused, and never guessed at. That includes a misspelled name or rule,
   a null anywhere in the programs' file, and an amount with more than two digits after the point.
7. Nobody is ever screened with an age above 130.
8. If a name in my home has a comma, no comma in the report separates two people.
9. A `parent` join is refused for never applying just when its `under_age`, its `except` and the
   program's `leaves_out`, between them, rule out every child with an older parent. An unlikely
   pair, such as 0 and 1, is enough to accept it.
10. A larger expense never hurts its person's group, and never changes another group's answer.
11. If some member fits any `only_for`, a deduction takes its `flat` amount or what the real expenses
    would take, whichever is more, and never both. So a group with no such expense gets the whole
    flat amount, if it has that much income left.

## Other rules

### The home
- Every relative, and each expense's `person`, has to live in the home, and be spelled as in their
  own entry.
- A home is refused if it's empty, or if someone has two spouses, is their own relative or ancestor,
  or is entered twice in `buy_food_together`. One that's only unlikely is accepted, such as one with
  a spouse of 3, a couple who are siblings, two partners, or adults who are each other's guardians.
- A guardian has to be older than their ward, or at least 18. A step-parent who isn't older than the
  child is entered only as the parent's spouse.
- An income or an expense that has an amount needs `per`.
- No amount is negative, so a loss from self-employment can't be entered.
- An amount's digits after the point are counted as typed, up to any exponent. So `4.500e3` is
  refused, and `4.5e3` is $4,500.

### The programs
- Two programs, or two tests of one program, can't have the same name, by README.md's rule for
  people's names. A name that clashes with no other is kept as typed. Programs' names are compared by
  `read_programs`, and not by `describe`.
- In the library, a test needs a name unless it's its program's only one. Each test has its own
  period there, where a file gives them all the program's.
- A join is refused if its `under_age` is 0, or if its `except` describes everyone under that age.
- `leaves_out` is refused if it describes everyone, or everyone in an entry of `serves`. `waived_for`
  is refused if it describes everyone by itself, without counting `leaves_out`.
- A disregard is refused if it leaves nothing out, if an earlier one takes one of its kinds from all
  of its people, or if earlier ones take all of its incomes between them. An earlier one doesn't
  count for this if both are 100%. A later one that names no kinds means "everything else" after one
  that names some, if that's for the same people or is 100%.
- Neither limits nor a standard deduction can fall as a group grows.
- `23,500` in either of those lists is refused, since it could be one amount or two. That's any comma
  with no space after it, between whole dollars and an amount from 100 to 999.99. `[100,300]` and up
  are two amounts if the period is less than a year, since $100,300 a month isn't a likely limit.
- `tests` is refused beside even an empty `disregards`.
- A deduction has either `standard` alone, or `expense` and its options. `"only_for": []`, an
  `above_percent` over 100, and even an empty `no_cap_for` without `cap` are refused. Otherwise an
  empty `waived_for` or `no_cap_for` means nobody.
- A deduction that could never take anything, such as one with a `cap` of 0, is accepted.
- A `flat` has to be within the `cap` even if `no_cap_for` lifts that for some groups.

### The answers
- Someone whom a program leaves out doesn't link their relatives, and nobody deducts their expenses.
  Their children are still siblings.
- Amounts for different periods are compared exactly, over a year of 52 weeks. An excess is rounded
  up to a cent, and a headroom is rounded down.
- A disregard's `first` is shared among a person's incomes that fall under it.
- An unknown income doesn't hold up the answer if the program disregards all of it.
- If one test that isn't waived has no limit for a group, none of the tests is shown.
- An excess has "at least" just if the unknowns could make that figure larger, in the test that's
  named.
- Each person's unknown expenses of one kind get one line, even if a cap means that they can't
  matter. `the home's expenses` are only asked for if a deduction could cover some member's.
- A deduction is marked `(flat)` if the flat amount took more than the known expenses would have, or
  if those add up to nothing. So it's marked while the only expense is unknown, and can be
  `$0.00 (flat)`. In a tie with real expenses, it isn't marked.
- Someone with no earned income gets the headroom for a new job with monthly wages. The list of
  raises only has the jobs that people already have.
- A raise changes nothing else. A benefit that would fall with it stays as it was entered.
