Food assistance
  Rosa, Ana, Ben, Leo, Mia: may qualify
    Income is $4,250.00 a month, and $3,276.00 of it counts. The limit for 5 is $3,340.00.
    Ana's wages of $420.00 a week could rise by $18.46 a week.
    Ben's self-employment income of $1,100.00 a month could rise by $80.00 a month.
    Leo's wages of $90.00 a week could rise by any amount.
    A new job for Rosa or Mia could pay $80.00 a month.
  Sam: can't tell yet
    Known income is $0.00 a month, and $0.00 of it counts. The limit for 1 is $1,300.00.
    Still to find out: Sam's wages.

Children's health
  Ana, Ben, Leo, Mia: within the limit, so Leo, Mia may qualify
    Income is $3,310.00 a month, and $3,040.00 of it counts. The limit for 4 is $3,700.00.
    Ana's wages of $420.00 a week could rise by $152.30 a week.
    Ben's self-employment income of $1,100.00 a month could rise by $660.00 a month.
    Leo's wages of $90.00 a week could rise by $152.30 a week.
    A new job for Mia could pay $750.00 a month.
  Rosa, Sam: not among those whom the program is for

Heating help
  Rosa, Ana, Ben, Leo, Mia: over the limit by $2,000.00 a year
    Income is $51,000.00 a year, and $51,000.00 of it counts. The limit for 5 is $49,000.00.
  Sam: left out by the program's rules

Where a raise would end eligibility
  Ana's wages of $420.00 a week
    $18.47 more a week ends Food assistance.
    $152.31 more a week ends Children's health.
  Ben's self-employment income of $1,100.00 a month
    $80.01 more a month ends Food assistance.
    $660.01 more a month ends Children's health.
  Leo's wages of $90.00 a week
    $152.31 more a week ends Children's health.
  Sam's wages
    Can't tell for Food assistance.

Each figure for a job holds only if no other income in the group changes.
