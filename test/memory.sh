#!/bin/sh
# Runs the built program, $PROGRAM, on decks that need more memory than it's allowed.
set -eu
. "$(dirname "$0")/helpers.sh"

# Runs a command that has to stop at a limit of $1 MB, and saves what it printed in the file out.
# The timeout keeps a program with no limit from using up this machine.
expect_stop() {
  limit=$1
  shift
  code=0
  timeout 30 "$PROGRAM" "$@" > out 2> err || code=$?
  [ "$code" = 4 ] || { echo "$*: expected exit code 4, but got $code: $(cat err)"; exit 1; }
  echo "balancer: this deck is too hard to solve in $limit MB." \
    "Add a word that fits about half of the pictures, or allow more with --memory" | diff - err
}

# Runs a command that needs over 150 MB and under 500 MB. Given 100 MB, it has to print just the
# first $1 lines of its whole answer.
expect_beginning() {
  lines=$1
  shift
  "$PROGRAM" "$@" > whole
  expect_stop 100 "$@" --memory 100
  head -n "$lines" whole | diff - out
}

# Memory may run short in each part of the work, on any number of cores.
for cores in 1 3 8; do
  export STET_CORES=$cores

  # Trying a change: this deck is easy until a suggestion drops "red".
  flash_cards 28 2 14 > deck
  "$PROGRAM" report deck --memory 100 > out
  expect_beginning 1 suggest deck noun0

  # Counting how often each word is asked, once the opening is known.
  awk 'BEGIN { for (p = 0; p < 64; p++) printf "p%d: color%d, shape%d\n", p, p / 8, p % 8 }' > deck
  expect_beginning 4 report deck
done

# Rating the questions, where no one core goes over the limit by itself.
export STET_CORES=8
flash_cards 24 2 > deck
expect_beginning 2 advise deck
unset STET_CORES

# Reading the deck, as each word has a bit for each picture.
flash_cards 60000 2 > deck
expect_stop 100 report deck --memory 100
[ ! -s out ]

flash_cards 36 2 > deck
expect_stop 1000 report deck
echo '36 pictures, 54 words, 54 different questions.' | diff - out
expect_stop 100 suggest deck noun0 --memory 100
echo '36 pictures, 54 words, 54 different questions.' | diff - out
expect_stop 100 advise deck --memory 100
cards=$(cut -d: -f1 deck | paste -sd, - | sed 's/,/, /g')
printf 'You have 36 left: %s.\nYour rival has 36 left: %s.\n' "$cards" "$cards" | diff - out

expect_stop 100 practice deck --memory 100
echo '36 pictures, 54 words, 54 different questions.' | diff - out
expect_stop 100 balance deck new --memory 100
[ ! -s out ] && [ ! -e new ] || { echo "a balance that stopped left something behind"; exit 1; }

# It stops even if nobody reads its message, as the pipe for that is full.
make_full_pipe stalled
code=0
timeout 30 "$PROGRAM" report deck --memory 100 > out 2> stalled || code=$?
exec 3<&-
[ "$code" = 4 ] || { echo "with a full pipe: expected exit code 4, but got $code"; exit 1; }

# The same deck is easy late in a game.
"$PROGRAM" advise deck --memory 100 --yes group0 --rival-yes group1 > out
diff - out << END
You have 2 left: card0, card1.
Your rival has 2 left: card2, card3.

question  yes  no  your chance
noun0       1   1  1 (100%)
noun1       1   1  1 (100%)

Best to ask: noun0, noun1.
END

# The message's advice works.
flash_cards 36 2 18 > deck
"$PROGRAM" report deck > out
