#!/bin/sh
# Runs each example in README.md as it's shown, and checks the lines that it quotes from the reports.
set -eu

project=$(dirname "$0")/..
cp -R "$project/examples" .
mkdir tmp
ln -s "$PROGRAM" tmp/main

sed -n 's/^    //p' "$project/README.md" > indented
grep 'tmp/main' indented > commands
while read -r command; do
  code=0
  sh -c "$command" >> reports || code=$?
  test "$code" = 1 || { echo "$command: expected exit code 1, but got $code"; exit 1; }
done < commands

sed -n '/^## Reading the report/,/^## How far/s/^    //p' "$project/README.md" > quoted
test -s quoted
if grep -vxFf reports quoted; then
  echo "no example prints the lines above"
  exit 1
fi
