Food
  Ana, Mia: may qualify
    Gross: Income is $2,000.00 a month, and $2,000.00 of it counts. The limit for 2 is $2,215.00.
    Net: Income is $2,000.00 a month, and $444.00 of it counts. The limit for 2 is $1,704.00.
      Deducted: standard $204.00, care $300.00, medical $0.00, shelter $652.00.
    Ana's wages of $2,000.00 a month could rise by $215.00 a month.
    A new job for Mia could pay $215.00 a month.

Where a raise would end eligibility
  Ana's wages of $2,000.00 a month
    $215.01 more a month ends Food.

Each figure for a job holds only if no other income in the group changes.
