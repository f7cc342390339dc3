#!/bin/sh
# Adds the library to a new program, as a user would, and screens a home from there. It starts
# in the library's folder.
set -eu

library=$PWD
work=$(mktemp -d)
trap 'rm -rf "$work"' EXIT
cd "$work"
stet new app tool empty > /dev/null
cd app
stet add "$library" local/screener

cat > src/main.stet <<'END'
import local/screener

fn main() {
  home = screener.read_home(
    `{"people": [{"name": "Ana", "age": 38, "incomes": []}], "buy_food_together": []}`
  )

  programs = screener.read_programs(
    `[{"name": "Aid", "household": {"joins": []}, "per": "month", "limits": {"by_size": [1300]}}]`
  )

  Console.print(screener.describe(home, programs))
}
END

stet run src/main.stet > report
grep -F 'A new job for Ana could pay $1,300.00 a month.' report
