#!/bin/sh
# Runs the built program, $PROGRAM, on a home of 2,000 people.
set -eu

work=$(mktemp -d)
trap 'rm -rf "$work"' EXIT
cd "$work"

# The people are 1,000 couples, and each person earns $500 a month and pays $300 for shelter.
awk 'BEGIN {
  printf "{\"buy_food_together\": [], \"people\": ["
  for (i = 0; i < 2000; i++) {
    printf "%s{\"name\": \"P%d\", \"age\": 40, \"spouse\": \"P%d\",", i ? "," : "", i, 1999 - i
    print " \"incomes\": [{\"kind\": \"wages\", \"amount\": 500, \"per\": \"month\"}]}"
  }
  printf "], \"expenses\": ["
  for (i = 0; i < 2000; i++) {
    printf "%s{\"person\": \"P%d\", \"kind\": \"shelter\",", i ? "," : "", i
    print " \"amount\": 300, \"per\": \"month\"}"
  }
  print "]}"
}' > home.json

cat > programs.json <<'END'
[
  {"name": "By couple", "household": {"joins": [{"by": "spouse"}]}, "per": "month",
   "limits": {"by_size": [600, 1001]}},
  {"name": "By address", "household": {"joins": [{"by": "address"}]}, "per": "month",
   "limits": {"by_size": [507], "each_extra_person": 500}}
]
END

"$PROGRAM" home.json programs.json > out

expect_lines() {
  found=$(grep -cF -- "$2" out) || true
  [ "$found" = "$1" ] || { echo "expected $1 lines with '$2', but got $found"; exit 1; }
}

expect_lines 1001 ': may qualify'
expect_lines 1 '  P0, P1999: may qualify'
expect_lines 2000 'wages of $500.00 a month could rise by $1.00 a month.'
expect_lines 2000 'wages of $500.00 a month could rise by $7.00 a month.'
expect_lines 2000 '$1.01 more a month ends By couple.'
expect_lines 2000 '$7.01 more a month ends By address.'

cat > net.json <<'END'
[
  {"name": "Net by couple", "household": {"joins": [{"by": "spouse"}]}, "per": "month",
   "tests": [{"name": "Net", "limits": {"by_size": [600, 903]},
              "deductions": [{"expense": "shelter", "above_percent": 50}]}]},
  {"name": "Net by address", "household": {"joins": [{"by": "address"}]}, "per": "month",
   "tests": [{"name": "Net", "limits": {"by_size": [209], "each_extra_person": 200},
              "deductions": [{"expense": "shelter"}]}]}
]
END

"$PROGRAM" home.json net.json > out

expect_lines 1000 'Deducted: shelter $100.00.'
expect_lines 1 'Deducted: shelter $600,000.00.'
expect_lines 2000 '$2.01 more a month ends Net by couple.'
expect_lines 2000 '$9.01 more a month ends Net by address.'

# Each couple's shelter would take $100, so they get the flat $130, and the whole home doesn't.
sed 's/"expense": "shelter"/&, "flat": 130/' net.json > flat.json
"$PROGRAM" home.json flat.json > out

expect_lines 1000 'Deducted: shelter $130.00 (flat).'
expect_lines 1 'Deducted: shelter $600,000.00.'
expect_lines 2000 '$33.01 more a month ends Net by couple.'
expect_lines 2000 '$9.01 more a month ends Net by address.'

# A report that can't be written is an error.
if [ -w /dev/full ]; then
  code=0
  "$PROGRAM" home.json programs.json > /dev/full 2> err || code=$?
  [ "$code" = 3 ] || { echo "expected exit code 3, but got $code: $(cat err)"; exit 1; }
fi
