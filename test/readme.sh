#!/bin/sh
# Checks that README.md's example for a store is the very code that tests/store.tests runs, and that
# each of its whole programs prints what it shows.
set -eu

shown=$(sed -n '/^type Codes = /,/^```$/p' README.md | sed '$d')
tested=$(sed -n '/example starts here/,/example ends here/p' tests/store.tests | sed '1d;$d')
if [ -z "$shown" ] || [ "$shown" != "$tested" ]; then
  echo "README.md's example for a store differs from the one in tests/store.tests" >&2
  exit 1
fi

. test/helpers/new_importer.sh

# Each block of text is the output of the last block of Stet before it.
mkdir "$folder/examples"
awk -v to="$folder/examples/" '
  /^```/ {
    kind = substr($0, 4)
    if (kind == "stet") count++
    next
  }
  kind == "stet" || kind == "text" { print > (to count "." kind) }
' "$package/README.md"

programs=$(cd "$folder/examples" && grep -l '^fn main' ./*.stet)
for program in $programs; do
  cp "$folder/examples/$program" src/main.stet
  stet run > printed
  diff "$folder/examples/${program%.stet}.text" printed
done
