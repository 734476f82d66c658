#!/bin/sh
# Runs the built program, $PROGRAM, on decks like a teacher's, which are too large for the plain
# version. The checksums are of what it printed before it was tuned, when it solved every changed
# deck in full. They have to be the same however many cores share out the trials.
set -eu

# Writes a deck of $1 pictures. Each has one of $2 colors, if any, and each of $3 other words with
# a chance of $4 percent. If $5 is 1, it has a noun too. The word "unicorn" describes none of them.
deck() {
  awk -v pictures="$1" -v colors="$2" -v words="$3" -v percent="$4" -v nouns="$5" '
    function below(n) { state = (state * 48271) % 2147483647; return state % n }
    BEGIN {
      state = 11
      print "words: unicorn"
      for (p = 0; p < pictures;) {
        card = (nouns ? " noun" p "," : "") (colors ? " color" below(colors) "," : "")
        for (w = 0; w < words; w++) if (below(100) < percent) card = card " w" w ","
        if (!seen[card]++) print "words:" card "\np" p++ ":" card
      }
    }' > deck
}

expect_checksum() {
  for cores in 1 2 8; do
    STET_CORES=$cores "$PROGRAM" report deck > out
    STET_CORES=$cores "$PROGRAM" suggest deck "$1" >> out
    [ "$(cksum < out)" = "$2" ] || { echo "$1 on $cores cores: $(cksum < out): $(cat out)"; exit 1; }
  done
}

deck 48 5 18 25 0
expect_checksum w3 '2431060802 3345'
deck 24 0 30 12 0
expect_checksum w5 '1038589340 3400'
deck 36 0 8 33 1
expect_checksum noun7 '3343929171 4732'
deck 16 0 0 0 1
expect_checksum noun2 '4165246560 2813'

# Adding a picture to the first of these takes a second limb, and the other has one already.
deck 64 0 9 40 0
expect_checksum w1 '18276099 1769'
deck 66 0 9 40 0
expect_checksum w2 '1844121199 1771'

# This one has several groups of twins.
deck 14 7 0 0 1
expect_checksum color3 '4025898220 2750'
