#!/bin/sh
# Runs the built program, $PROGRAM, on decks that need more memory than it's allowed.
set -eu

# Writes a deck of $1 flash cards, each with a noun of its own, in pairs that share a word.
pairs() {
  awk -v cards="$1" 'BEGIN {
    for (c = 1; c <= cards; c++) printf "card%d: noun%d, pair%d\n", c, c, (c + 1) / 2
  }' > deck
}

# Runs a command that has to stop at a limit of $1 MB, and saves what it printed in the file out.
# The timeout keeps a program with no limit from using up this machine.
expect_stop() {
  limit=$1
  shift
  code=0
  timeout 30 "$PROGRAM" "$@" > out 2> err || code=$?
  [ "$code" = 4 ] || { echo "$*: expected exit code 4, but got $code: $(cat err)"; exit 1; }
  echo "balancer: this deck is too hard to solve in $limit MB." \
    "Add a word that fits about half of the pictures, or allow more with --memory" | diff - err
}

pairs 36
expect_stop 1000 report deck
echo '36 pictures, 54 words, 54 different questions.' | diff - out
