#!/bin/sh
# Runs balance in the built program, $PROGRAM, on decks whose redraws make just a few games.
set -eu

# Writes a deck of $1 cards with a noun each, in groups of $2 that share a word.
groups() {
  awk -v cards="$1" -v size="$2" 'BEGIN {
    for (c = 0; c < cards; c++) printf "card%d: noun%d, group%d\n", c, c, c / size
  }' > deck
}

# Balances the deck in $1 seconds of work, counting all cores, so a busy machine makes no difference.
balance_within() {
  seconds=$1
  shift
  rm -f new
  (ulimit -t "$seconds" && exec "$PROGRAM" balance deck new "$@" > out) || {
    echo "balance $* didn't finish in $seconds s, on a deck with $(head -n 1 deck)"
    exit 1
  }
}

groups 40 4
balance_within 30
{ printf 'No further redraw helps.\n\n'; "$PROGRAM" practice deck; } | diff - out

groups 36 4
balance_within 30
{
  printf 'No further redraw helps.\n\n36 pictures, 45 words, 45 different questions.\n\n'
  echo 'question  use  exactly'
  printf 'group%d    41%%  67/162\n' $(seq 0 8)
  printf 'noun%-7d5%%  59/1296\n' $(seq 0 35)
} | diff - out
