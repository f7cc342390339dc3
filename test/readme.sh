#!/bin/sh
# Runs the examples in README.md, and compares what each prints with the block that follows it. It
# starts in the library's folder.
set -eu

library=$PWD
work=$(mktemp -d)
trap 'rm -rf "$work"' EXIT
cd "$work"

# Each block goes in a file that's named for its language and its number, such as 2.json.
awk '/^```/ { language = substr($0, 4); file = ++count[language] "." language; next }
  language != "" { print > file }' "$library/README.md"

cmp 1.json "$library/examples/home.json"
cmp 2.json "$library/examples/programs.json"
"$PROGRAM" 1.json 2.json | diff 1.text -

cmp 3.json "$library/examples/expenses-home.json"
cmp 4.json "$library/examples/expenses-programs.json"
"$PROGRAM" 3.json 4.json | diff 2.text -

stet new app tool empty > /dev/null
cd app
stet add "$library" local/screener
for example in 1 2; do
  cp "../$example.stet" src/main.stet
  stet run src/main.stet | diff "../$((example + 2)).text" -
done
