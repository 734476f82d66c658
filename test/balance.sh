#!/bin/sh
# Runs practice and balance in the built program, $PROGRAM, on the largest classroom decks.
set -eu

# Forty-eight faces, each with one word of four features, and about a fifth of 11 other words.
awk '
  function below(n) { state = (state * 48271) % 2147483647; return state % n }
  BEGIN {
    state = 11
    print "never together: hair0, hair1, hair2, hair3, hair4"
    print "never together: eyes0, eyes1, eyes2"
    for (p = 0; p < 48;) {
      card = "sex" below(2) ", hair" below(5) ", eyes" below(3) ", age" below(3)
      for (w = 0; w < 11; w++) if (below(5) == 0) card = card ", extra" w
      if (!seen[card]++) print "p" p++ ": " card "  # drawn in ink"
    }
  }' > faces
awk 'BEGIN { for (c = 0; c < 48; c++) printf "p%d: noun%d  # drawn in ink\n", c, c }' > cards

for deck in faces cards; do
  timeout 10 "$PROGRAM" practice $deck > out
  grep -q '^48 pictures' out

  # The answer is the same on any number of cores.
  for cores in 1 8; do
    STET_CORES=$cores timeout 60 "$PROGRAM" balance $deck $deck$cores --redraws 3 > out$cores
  done

  diff out1 out8
  diff ${deck}1 ${deck}8

  # The new deck has the uses that were printed.
  "$PROGRAM" practice ${deck}1 > uses
  sed '1,/^$/d' out1 | diff - uses

  # Apart from its words line, it differs in just the listed pictures, and keeps their comments.
  sed -n 's/^[0-9]*\. Redraw \(p[0-9]*\):.*/\1/p' out1 | sort > listed_$deck
  sed 1d ${deck}1 | diff $deck - | sed -n 's/^> \(.*\):.*  # drawn in ink$/\1/p' | sort |
    diff listed_$deck -
  [ "$(sed 1d ${deck}1 | wc -l)" -eq "$(wc -l < $deck)" ]
done

[ "$(wc -l < listed_faces)" -eq 3 ]

# Not even a link that leads nowhere is written through.
ln -s nowhere link
code=0
"$PROGRAM" balance cards link > out 2> err || code=$?
[ "$code" = 2 ] && [ ! -s out ] && [ ! -e nowhere ] || { echo "with a link: $code"; exit 1; }
