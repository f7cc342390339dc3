# Reviews

## 2027-01-07, of 6feeb71
**No bug was found.** There are five things for the owner to decide, below.

### What was tried
- 10,000 random homes and lists of programs went through the command. The 6,743 that it accepted
  gave the same report, byte for byte, as a separate model in exact fractions. They had every kind
  of join and period, waivers, ties, unknowns, and deductions in any order, with and without `flat`.
  The rest were refused with exit code 1. In a sample, each reason was one that NOTES.md gives.
- A flat amount at its edges: equal to the cap, a cent either side of a real deduction, with little
  or no income left, and while the expense is unknown.
- About 100 odd files: nulls, quoted numbers, exponents, separators, repeated fields, invisible
  characters, other encodings, and files that are swapped, doubled, cut short or behind a link.
- The largest amount in every field at once, 2,000 programs, and 20,000 people with 80,000 expenses,
  which took 17 seconds.
- The library from another project, with a weekly and a monthly test in one program.

### For the owner to decide
"Food", Ana and Mia are as in the ticket on flat amounts. Food's limit for the two is $1,704 a month,
and it has `{"expense": "shelter", "above_percent": 50, "cap": 712, "flat": 190}`. Ana's wages are
$2,500 a month. The worst comes first.

1. **A family that pays ordinary rent gets the flat amount.** Give Ana shelter of 900. The report
   has `may qualify` and `shelter $190.00 (flat)`. The ticket gives the flat amount only to a group
   whose expenses add up to nothing, so by the ticket she deducts $2 and is $90 over. This is the
   open question in NOTES.md, and it's deliberate, but it reaches well past the $1 of rent that's
   mentioned there. Her verdict differs from the ticket's for any rent from $0.01 to $989.99. With
   the rent unknown she's told `may qualify` too, where the ticket's rule would give `can't tell
   yet`. The ticket's rule would break "a larger expense never hurts", so one of the two has to go.
2. **Null means "unknown" in a home, but "no such rule" in a deduction.** Give Ana wages of 3400 and
   shelter of 3000, and she's $100 over. Enter `"cap": null` and no `no_cap_for`, as someone might
   who hasn't looked the cap up, and she may qualify, with `shelter $1,742.00` and nothing to find
   out. A null `above_percent`, `only_for` or `flat` is taken as left out too, though a null
   `percent` or `waived_for` is refused. Should these be refused?
3. **A point as a thousands separator can pass.** Wages of `4.500` are read as $4.50, and the group
   may qualify, where with 4500 it's $1,502 over. The report does show $4.50. `1.255` is refused for
   having three digits after the point. Should three digits always be?
4. **Someone whom a program leaves out takes their income with them,** as NOTES.md says. If Food
   leaves out `not_applying`, and Ana has that status and earns $9,000 a month, then Mia, who's 4,
   may qualify on `Income is $0.00`. A program that counts such a parent's income, but leaves her
   out of the group's size, can't be entered, and README.md doesn't warn of that.
5. **Some invisible characters still make a second person.** "Ana" and "Ana" with a soft hyphen
   (U+00AD) or U+FE0F after it are both accepted, and look alike in the report. With Ana entered
   twice that way, her wages count twice. NOTES.md lists just five characters that are ignored.
