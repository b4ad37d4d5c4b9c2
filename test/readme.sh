#!/bin/sh
# Checks that README.md's example for a store is the very code that tests/store.tests runs.
set -eu

shown=$(sed -n '/^type Codes = /,/^```$/p' README.md | sed '$d')
tested=$(sed -n '/example starts here/,/example ends here/p' tests/store.tests | sed '1d;$d')
if [ -z "$shown" ] || [ "$shown" != "$tested" ]; then
  echo "README.md's example for a store differs from the one in tests/store.tests" >&2
  exit 1
fi
