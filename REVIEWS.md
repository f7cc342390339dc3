# Reviews

## 2027-01-07, of 6feeb71
**No bug was found.** There are five things for the owner to decide, below.

### What was tried
- 10,000 random homes and lists of programs went through the command. The 6,743 that it accepted
  gave the same report, byte for byte, as a separate model in exact fractions. They had every kind
  of join and period, waivers, ties, unknowns, and deductions in any order, with and without `flat`.
  The rest were refused with exit code 1. In a sample, each reason was one that NOTES.md gives.
- A flat amount at its edges: equal to the cap, a cent either side of a real deduction, with little
  or no income left, and while the expense is unknown.
- About 100 odd files: nulls, quoted numbers, exponents, separators, repeated fields, invisible
  characters, other encodings, and files that are swapped, doubled, cut short or behind a link.
- The largest amount in every field at once, 2,000 programs, and 20,000 people with 80,000 expenses,
  which took 17 seconds.
- The library from another project, with a weekly and a monthly test in one program.

### For the owner to decide
"Food", Ana and Mia are as in the ticket on flat amounts. Food's limit for the two is $1,704 a month,
and it has `{"expense": "shelter", "above_percent": 50, "cap": 712, "flat": 190}`. Ana's wages are
$2,500 a month. The worst comes first.

1. **A family that pays ordinary rent gets the flat amount.** Give Ana shelter of 900. The report
   has `may qualify` and `shelter $190.00 (flat)`. The ticket gives the flat amount only to a group
   whose expenses add up to nothing, so by the ticket she deducts $2 and is $90 over. This is the
   open question in NOTES.md, and it's deliberate, but it reaches well past the $1 of rent that's
   mentioned there. Her verdict differs from the ticket's for any rent from $0.01 to $989.99. With
   the rent unknown she's told `may qualify` too, where the ticket's rule would give `can't tell
   yet`. The ticket's rule would break "a larger expense never hurts", so one of the two has to go.
2. **Null means "unknown" in a home, but "no such rule" in a deduction.** Give Ana wages of 3400 and
   shelter of 3000, and she's $100 over. Enter `"cap": null` and no `no_cap_for`, as someone might
   who hasn't looked the cap up, and she may qualify, with `shelter $1,742.00` and nothing to find
   out. A null `above_percent`, `only_for` or `flat` is taken as left out too, though a null
   `percent` or `waived_for` is refused. Should these be refused?
3. **A point as a thousands separator can pass.** Wages of `4.500` are read as $4.50, and the group
   may qualify, where with 4500 it's $1,502 over. The report does show $4.50. `1.255` is refused for
   having three digits after the point. Should three digits always be?
4. **Someone whom a program leaves out takes their income with them,** as NOTES.md says. If Food
   leaves out `not_applying`, and Ana has that status and earns $9,000 a month, then Mia, who's 4,
   may qualify on `Income is $0.00`. A program that counts such a parent's income, but leaves her
   out of the group's size, can't be entered, and README.md doesn't warn of that.
5. **Some invisible characters still make a second person.** "Ana" and "Ana" with a soft hyphen
   (U+00AD) or U+FE0F after it are both accepted, and look alike in the report. With Ana entered
   twice that way, her wages count twice. NOTES.md lists just five characters that are ignored.

## 2027-01-07, of 5aac6f7
A second review of the same code, which looked where the first didn't. **No bug was found.** There
are four more things for the owner to decide, and the five above still stand.

### What was tried
- The program that `stet release` writes, as README.md says, on 3,970 random homes with their
  programs. These all held:
  - With every `flat` removed, the report is the same, byte for byte, as before that ticket (89973c7).
  - No answer changes if the people, incomes, expenses, joins and programs are shuffled, and each
    spouse, partner and sibling is entered on the other person.
  - Each of the 6,499 raises that were listed was typed back in. It ended the program, or gave
    `can't tell yet` after `may end`, and a cent less still qualified.
  - No verdict but `can't tell yet` changes when the unknowns are filled in at either extreme.
- Each value in the example files was removed, and replaced by 19 others, and 12,000 more files had
  random damage. Nothing panicked. A slip was also put on each line in turn, with and without CRLF
  and a byte-order mark, and all 922 messages named the right line.
- Pipes as files, a writer and a reader that each stall for two minutes, a closed output, a folder,
  a file name that isn't UTF-8, the report piped back in, and one home inside another.
- Sizes that the first review left: 5,000 jobs for one person, 2,000 tests, 516 disregards, 131
  generations, a ring of 100,000 parents, and 200,000 open brackets. Each took under a second.
- In the library, tied cliffs, no programs, and changing a checked `Home` or `Program`, which doesn't
  compile. `outlook` can panic on a job that isn't the earner's, which its comment rules out.

### For the owner to decide
Amounts are monthly, and "Food" is as above. "Aid" joins by `address`, and has limits of 1000, 1500
and 2000. The worst comes first.

6. **A disabled child's medical bills are dropped if they're entered under the parent who pays.** Ana
   has wages of 3000, and pays 500 for Mia, who's disabled. With `"person": "Ana"`, Food has
   `medical $0.00` and `over the Net limit by $302.00`. With `"person": "Mia"`, it has
   `medical $465.00` and `may qualify`. `only_for` goes by `person`, and README.md doesn't say whether
   that's who pays or whom it's for. Its example has Ana, who "pays" for care. Which is meant?
7. **A null in a *who* or in `kinds` widens the rule without warning.** This is 2 again, outside
   deductions. Ana has wages of 9000, and Aid has `{"kinds": ["wages"], "of": {"status": "student"},
   "percent": 100}`, so she's $8,000 over. With `"status": null`, she may qualify, and her wages `could
   rise by any amount`. A null `under_age` is dropped too, and `"kinds": null` means every kind, though
   a null `from_age` and `"kinds": []` are refused. Should these be refused?
8. **A disregard for a whole family can't be entered,** as NOTES.md says, so the verdict can turn on
   whom an income is entered under. Aid has `{"kinds": ["child_support"], "first": 50}`, and Ana has
   wages of 1700 and two children. With 400 of child support under Ana, they're $50 over. With 200
   under each child, they may qualify. README.md does say "a person's income", but it doesn't warn
   of this. Is a `first` for the group needed?
9. **The same thing entered twice counts twice.** Ana has wages of 3000, and shares a rent of 900 with
   Ben, who has no income. Entered once, they're $302 over for Food. With 900 under each, they may
   qualify. Those could be two real shares, but README.md doesn't say to enter only one's share. And
   as in 5, "Ana Lee" is accepted beside a pasted "Ana Lee" with a no-break space (U+00A0) in it.
