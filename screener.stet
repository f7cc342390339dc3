// Works out who counts as one household under each assistance program's own definition, tests that
// group's income, and shows where a raise would end eligibility.
//
// Build a Home and a Program, or read them from JSON, and call `program.screen(home)`.
pub module

import ./src/cliffs
import ./src/conflicts
import ./src/counting
import ./src/deductions
import ./src/expenses
import ./src/groups
import ./src/home
import ./src/income_test
import ./src/input
import ./src/money
import ./src/people
import ./src/programs
import ./src/report
import ./src/room
import ./src/verdicts

// The home.
pub type Usd = money.Usd
pub type Period = money.Period
pub type Name = people.Name
pub type Age = people.Age
pub type Status = people.Status
pub type Kind = people.Kind
pub type Income = people.Income
pub type Person = people.Person
pub type ExpenseKind = expenses.ExpenseKind
pub type Expense = expenses.Expense
pub type Home = home.Home
pub type PersonId = home.PersonId
pub type Problem = home.Problem

// A program's rules.
pub type Who = people.Who
pub type Tie = groups.Tie
pub type Join = groups.Join
pub type Definition = groups.Definition
pub type Percent = counting.Percent
pub type Kinds = counting.Kinds
pub type Disregard = counting.Disregard
pub type Counting = counting.Counting
pub type BySize = money.BySize
pub type Limits = income_test.Limits
pub type OnlyFor = deductions.OnlyFor
pub type Threshold = deductions.Threshold
pub type Cap = deductions.Cap
pub type Flat = deductions.Flat
pub type ExpenseRule = deductions.ExpenseRule
pub type Deduction = deductions.Deduction
pub type IncomeTest = income_test.IncomeTest
pub type Tests = programs.Tests
pub type Serves = programs.Serves
pub type Program = programs.Program
pub type Conflict = conflicts.Conflict

// The answers.
pub type Cents = money.Cents
pub type Job = people.Job
pub type Room = room.Room
pub type Totals = income_test.Totals
pub type Missing = verdicts.Missing
pub type MissingExpense = verdicts.MissingExpense
pub type Findings = verdicts.Findings
pub type Headroom = verdicts.Headroom
pub type Excess = verdicts.Excess
pub type Verdict = verdicts.Verdict
pub type Assessment = programs.Assessment
pub type Screening = programs.Screening
pub type Cliff = cliffs.Cliff
pub type Outlook = cliffs.Outlook

// A slip in a file.
pub type Invalid = input.Invalid

pub fn read_home(source: [u8]) -> Home fails Invalid { input.read_home(source) }
pub fn read_programs(source: [u8]) -> List<Program> fails Invalid { input.read_programs(source) }

// Follows one job across several screenings of one home. It has to be one of the earner's `jobs()`.
pub fn outlook(screenings: [Screening], earner: PersonId, job: Job) -> Outlook {
  // So what's proved of the cliffs holds for a caller too.
  claim result == cliffs.outlook(screenings, earner, job)

  cliffs.outlook(screenings, earner, job)
}

// Screens the home for each program, and writes the report.
pub fn describe(screened: Home, offered: [Program]) -> Text { report.describe(screened, offered) }
