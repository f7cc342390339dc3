# Notes

## Open questions
None.

## Rules that must always hold
1. Within one program, nobody is in two assessed groups.
2. People are assessed together if the program's rules join them, directly or through others, and
   never otherwise.
3. An income or an expense that we don't know is never taken for zero. If my group is told "within"
   or "over", it's told the same whatever the unknown amounts turn out to be.
4. If I earn exactly the headroom that I was told, my group still passes every test that isn't
   waived. One cent more puts it over, unless I was told "at least".
5. A group is within just when, in every test that isn't waived, its income less the disregards and
   deductions is at most the limit for its size.
6. A slip in what I typed, such as a misspelled name or rule, is refused and never guessed at.
7. Nobody is ever screened with an age above 130.
8. If a name in my home has a comma, no comma in the report separates two people.
9. A parent join is refused for never applying only if it really could join nobody.
10. A larger expense never hurts its person's group, and never changes another group's answer.
11. A group with no such expense gets a deduction's whole `flat` amount, if it has that much income
    left and some member fits any `only_for`. It's never added on top of real expenses.
12. No program that has a null in its file is ever used to screen anyone.
13. No amount that's typed with more than two digits after the point is ever used.

## Other rules
- Only income is tested, less any deductions. Assets and residence aren't, so the report says "may
  qualify".
- A raise changes nothing else. A benefit that would fall with it stays as it was entered.
- Someone whom a program leaves out doesn't link their relatives. Their children are still siblings.
- A disregard's `first` is shared among a person's incomes that fall under it.
- A disregard is refused if it leaves nothing out, or if an earlier one takes one of its kinds from
  all of its people. That's allowed if both are 100%. A later one that names no kinds means
  "everything else" after one that names some, if that's for the same people or is 100%.
- A rule that could never apply is refused. That's a join whose `under_age` is 0, or whose `except`
  describes everyone under that age, and a disregard whose incomes all fall under earlier ones
  (unless they're 100%, as it is). It's also `leaves_out` that covers everyone, or everyone in an
  entry of `serves`.
- A `parent` join is refused if its `under_age`, its `except` and the program's `leaves_out`, between
  them, rule out every child with an older parent. An unlikely pair, such as 0 and 1, is enough to
  accept it.
- Neither limits nor a standard deduction can fall as a group grows.
- A group that's larger than the list of limits isn't tested, unless there's `each_extra_person`.
  If one test that isn't waived has no limit for it, none of the tests is shown.
- An amount's digits after the point are counted as typed, up to any exponent. So `4.500e3` is
  refused, and `4.5e3` is $4,500.
- Totals are shown rounded up to a cent, and headroom is rounded down.
- An excess is rounded up to a cent. It has "at least" just if the unknowns could make that figure
  larger, in the test that's named.
- An expense with an amount needs `per`, and its `person` is spelled as in their own entry. Nobody
  deducts the expenses of someone who's left out.
- Each person's unknown expenses of one kind get one line, even if a cap means that they can't matter.
  `the home's expenses` are only asked for if a deduction could cover some member's.
- A deduction has either `standard` alone, or `expense` and its options. `tests` is refused beside
  even an empty `disregards`, and so is an empty `no_cap_for` without `cap`.
- A deduction that could never take anything, such as one with a `cap` of 0, is accepted.
- A deduction is marked `(flat)` if the flat amount took more than the known expenses would have, or
  if those add up to nothing. So it's marked while the only expense is unknown, and can be
  `$0.00 (flat)`. In a tie with real expenses, it isn't marked.
- A `flat` above `cap` is refused even if `no_cap_for` lifts the cap for some groups.
- In the library, a test needs a name unless it's its program's only one. Each test has its own
  period there, where a file gives them all the program's.
- Someone with no earned income gets the headroom for a new job with monthly wages. The list of
  raises only has the jobs that people already have.
- Every relative who's named has to live in the home, and be spelled as in their own entry.
- A home is refused if it's empty, or if someone has two spouses, is their own relative or ancestor,
  is their own parent's spouse or partner, or is entered twice in `buy_food_together`.
- A guardian has to be older than their ward, or at least 18.
- Two programs, or two tests of one program, can't have the same name, by README.md's rule for
  people's names. A name that clashes with no other is kept as typed. Programs' names are compared by
  `read_programs`, and not by `describe`.

### Decided by the owner
- Only "," in a name changes the separator between people. No name is refused for its punctuation.
- Each job gets its own headroom, in the period that it's paid by. It holds if nobody else's income
  changes.
- A group is over the limit if what's known is already over, even while an income is unknown. No
  income is negative, so a loss from self-employment can't be entered.
- An unknown income doesn't hold up the answer if the program disregards all of it.
- Weekly pay is compared with a monthly limit exactly, over a year of 52 weeks.
- If the rules put someone in two groups, the two become one.
- A parent has to be older than their child, and there's no field for step-parents. One who isn't
  older is entered only as the parent's spouse.
- A sibling's sibling isn't taken for a sibling.
- Where disregards partly overlap, the first applies, even if the second leaves out more.
- A home that's only unlikely is accepted. That includes an age of 130, a spouse of 3, a couple who
  are siblings, two partners, and adults who are each other's guardians.
- `23,500` in a list of limits is refused, since it could be one limit or two. That's any comma with
  no space after it, between whole dollars and an amount from 100 to 999.99. `[100,300]` and up
  are two limits if the period is less than a year, since $100,300 a month isn't a likely limit.
- `"only_for": []` and an `above_percent` over 100 are refused. An empty `waived_for` or `no_cap_for`
  means nobody.
- `waived_for` is refused only if it describes everyone by itself, without counting `leaves_out`.
- A group whose real expenses would take less than the `flat` amount gets that in their place, for
  ordinary rent too, so that rule 10 holds.
