#!/bin/sh
# Runs the built program, $PROGRAM, on decks like a teacher's. It has to print the same however many
# cores share out the changes. The checksums are of the answers that it gave before it was tuned, when
# it solved every changed deck in full. They leave out the wording, which src/main.tests checks.
set -eu

# Writes a deck of $1 pictures. Each has one of $2 colors, if any, and each of $3 other words with
# a chance of $4 percent. If $5 is 1, it has a noun too. The word "unicorn" describes none of them.
deck() {
  awk -v pictures="$1" -v colors="$2" -v words="$3" -v percent="$4" -v nouns="$5" '
    function below(n) { state = (state * 48271) % 2147483647; return state % n }
    BEGIN {
      state = 11
      print "words: unicorn"
      for (p = 0; p < pictures;) {
        card = (nouns ? " noun" p "," : "") (colors ? " color" below(colors) "," : "")
        for (w = 0; w < words; w++) if (below(100) < percent) card = card " w" w ","
        if (!seen[card]++) print "words:" card "\np" p++ ":" card
      }
    }' > deck
}

# Keeps the numbers, the names of pictures and words, and the verdict that ends each row of the table.
answers() { grep -oE '[a-z]*[0-9]+(/[0-9]+)?|unicorn|(needed|optional|useless)$' "$1"; }

expect_checksum() {
  for cores in 1 2 8; do
    STET_CORES=$cores "$PROGRAM" report deck > out$cores
    STET_CORES=$cores "$PROGRAM" suggest deck "$1" >> out$cores
    diff out1 out$cores
  done

  found=$(answers out1 | cksum)
  [ "$found" = "$2" ] || { echo "$1: $found: $(cat out1)"; exit 1; }
}

deck 48 5 18 25 0
expect_checksum w3 '424837450 1448'
deck 24 0 30 12 0
expect_checksum w5 '1657468690 1472'
deck 36 0 8 33 1
expect_checksum noun7 '3439948999 2459'
deck 16 0 0 0 1
expect_checksum noun2 '117003865 1150'

# Adding a picture to the first of these takes a second limb, and the other has one already.
deck 64 0 9 40 0
expect_checksum w1 '1194456289 685'
deck 66 0 9 40 0
expect_checksum w2 '2304073576 666'

# This one has several groups of twins.
deck 14 7 0 0 1
expect_checksum color3 '545901332 1136'
