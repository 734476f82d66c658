#!/bin/sh
# Runs balance in the built program, $PROGRAM, on decks whose redraws make just a few games.
set -eu
. "$(dirname "$0")/helpers.sh"

# Balances the deck in $1 seconds of work, counting all cores, so a busy machine makes no difference.
balance_within() {
  seconds=$1
  shift
  rm -f new
  (ulimit -t "$seconds" && exec "$PROGRAM" balance deck new "$@" > out) || {
    echo "balance $* didn't finish in $seconds s, on a deck with $(head -n 1 deck)"
    exit 1
  }
}

flash_cards 40 4 > deck
balance_within 30
{ printf 'No further redraw helps.\n\n'; "$PROGRAM" practice deck; } | diff - out

flash_cards 36 4 > deck
balance_within 30
{
  printf 'No further redraw helps.\n\n36 pictures, 45 words, 45 different questions.\n\n'
  echo 'question  use  exactly'
  printf 'group%d    41%%  67/162\n' $(seq 0 8)
  printf 'noun%-7d5%%  59/1296\n' $(seq 0 35)
} | diff - out

# Prints the lines in an order that's drawn from the seed $1.
shuffled() {
  awk -v state="$1" '{ print (state = state * 48271 % 2147483647), $0 }' | sort -n | cut -d' ' -f2-
}

# A step may take 30 times the work that practice does, however the cards and words are ordered.
expect_quick() {
  shuffled "$seed" < deck > drawn
  mv drawn deck
  ("$PROGRAM" practice deck > out && times > spent)
  balance_within "$(awk -F'[ms]' 'END { print int(30 * (60 * $1 + $2)) + 3 }' spent)" --redraws 1 "$@"
}

for seed in 11 2027; do
  for kind in '21 3' '32 4' '34 4' '48 6'; do
    flash_cards $kind > deck
    expect_quick
  done

  # Synonyms and the choice of targets make no more games.
  flash_cards 32 4 > deck
  sed 's/noun\([0-9]*[27]\),/&thing\1,/' deck > drawn
  mv drawn deck
  expect_quick $(printf ' --word noun%d' $(seq 0 20))

  # Nor is it only flash cards. This has every mix of 6 colors and 8 shapes.
  awk 'BEGIN { for (p = 0; p < 48; p++) printf "p%d: color%d, shape%d\n", p, p / 8, p % 8 }' > deck
  expect_quick
done
