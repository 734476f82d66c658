#!/bin/sh
# Runs the built program, $PROGRAM, on decks that are larger than any classroom's.
set -eu

# Writes a deck of $1 pictures and $2 random words. If $3 is 1, each picture has a noun too.
random_deck() {
  awk -v pictures="$1" -v words="$2" -v nouns="$3" 'BEGIN {
    state = 7
    for (p = 0; p < pictures; p++) {
      printf "p%d:", p
      if (nouns) printf " noun%d,", p
      for (w = 0; w < words; w++) {
        state = (state * 48271) % 2147483647
        if (state % 100 < 15 + 7 * (w % 6)) printf " w%d,", w
      }
      print ""
    }
  }'
}

expect_line() {
  grep -qF -- "$1" out || { echo "expected '$1', but got: $(cat out)"; exit 1; }
}

# The order of the pictures changes every bitmask, and mustn't change any chance.
expect_same_when_reversed() {
  "$PROGRAM" report deck | grep -E '(needed|optional|useless)$' | sort > out
  sed '1!G;h;$!d' deck > reversed
  "$PROGRAM" report reversed | grep -E '(needed|optional|useless)$' | sort | diff out -
  [ "$(wc -l < out)" -eq "$1" ]
}

random_deck 70 24 0 > deck
expect_same_when_reversed 24

random_deck 40 12 1 > deck
expect_same_when_reversed 52

# Eight questions that each halve 256 pictures: whoever starts always finishes first.
awk 'BEGIN {
  for (p = 0; p < 256; p++) {
    printf "p%d:", p
    for (bit = 0; bit < 8; bit++) if (int(p / 2 ^ bit) % 2) printf " bit%d,", bit
    print ""
  }
}' > deck
"$PROGRAM" report deck > out
expect_line 'the first player wins 1 (100%)'
expect_line 'Needed, however ties are broken: bit0, bit1, bit2, bit3, bit4, bit5, bit6, bit7.'

# The last 12 pictures against the first 16 play the same in each of these decks, which between them
# have masks of every width.
for blocks in 1 4 16 64 256 512 1028; do
  awk -v blocks="$blocks" 'BEGIN {
    for (p = 0; p < 16 * blocks + 12; p++) {
      printf "p%d:%s%s", p, p < 16 ? " first," : "", (p >= 16 * blocks) ? " last," : ""
      for (bit = 0; bit < 15; bit++) if (int(p / 2 ^ bit) % 2) printf " bit%d,", bit
      print ""
    }
  }' > deck
  "$PROGRAM" advise deck --yes last --rival-yes first | sed 1d > out
  expect_line 'Best to ask: bit'
  if [ -f narrowest ]; then diff narrowest out; else cp out narrowest; fi
done

# Leaving words out of the largest of those is the same as deleting them.
"$PROGRAM" advise deck --yes last --rival-yes last --without first > out
sed 's/ first,//' deck > shorter
"$PROGRAM" advise shorter --yes last --rival-yes last | diff out -

# Follow a suggestion as a teacher would, and see that the word is then needed.
random_deck 30 20 0 | sed 's/$/ person/' > deck
"$PROGRAM" suggest deck person > out
expect_line 'It becomes needed'
original=$(sed -n "s/.*1\. Add a picture that's just like \(p[0-9]*\), but without.*/\1/p" out)
added=$(sed -n "s/^$original:\(.*\) person/new:\1/p" deck)
echo "$added" >> deck
"$PROGRAM" report deck > out
grep -q '^person .* needed$' out
