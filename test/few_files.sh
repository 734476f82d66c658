#!/bin/sh
# Runs the built program, $PROGRAM, with a memory limit and very few open files.
set -eu

# A report on this deck takes nearly 600 MB.
awk 'BEGIN { for (c = 0; c < 24; c++) printf "p%d: noun%d, pair%d\n", c, c, c / 2 }' > deck

# Reports on the deck with at most $1 open files. It has to be called with no others open.
report() {
  code=0
  timeout 20 sh -c 'ulimit -n "$1" && exec "$PROGRAM" report deck --memory 100' - "$1" || code=$?
  echo "$code" > code
}

unwatched="balancer: this run can't keep to its memory limit, since it can't watch its memory."
unwatched="$unwatched Allow more open files (ulimit -n) or threads (ulimit -u)"

report 8 2> err | cat > out
[ "$(cat code)" = 2 ] || { echo "with 8 files: expected exit code 2, but got $(cat code)"; exit 1; }
grep -qxF "$unwatched" err
