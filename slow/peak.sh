#!/bin/sh
# Measures how far runs go over their memory limit: slow/peak.sh PROGRAM
#
# All of the decks run at once, so that the watchers have to compete for a core. A miss is rare, so
# there are many rounds, and some have three runs of each deck. It needs GNU time.
set -eu
. "$(dirname "$0")/../test/helpers.sh"
program=$(realpath "$1")
folder=$(mktemp -d)
trap 'rm -r "$folder"' EXIT
cd "$folder"

# Writes a deck of $1 pictures and $2 random words.
random() {
  awk -v pictures="$1" -v words="$2" 'BEGIN {
    state = 7
    for (p = 0; p < pictures; p++) {
      printf "p%d:", p
      for (w = 0; w < words; w++) if ((state = state * 48271 % 2147483647) % 2) printf " w%d,", w
      print ""
    }
  }' > "random-$1-$2"
}

# Reports on the deck $1 with a limit of $2 MB, and prints the run's peak in kilobytes. $3 names
# the run.
peak() {
  code=0
  env time -q -f %M -o "$3.peak" "$program" report "$1" --memory "$2" > /dev/null 2> "$3.err" \
    || code=$?
  if [ "$code" != 4 ] || ! grep -q "too hard to solve in $2 MB" "$3.err"; then
    echo "$1: exit code $code: $(cat "$3.err")" >&2
    exit 1
  fi
  cat "$3.peak"
}

flash_cards 36 2 > groups-36-2
flash_cards 48 4 > groups-48-4
flash_cards 65535 2 > groups-65535-2
random 30 100
random 200 30
random 2000 40
decks=$(ls)

# Has $2 runs of each deck going at once, with a limit of $1 MB.
round() {
  for cores in 1 4 256; do
    export STET_CORES=$cores
    runs=
    for copy in $(seq "$2"); do
      for deck in $decks; do
        peak "$deck" "$1" "$deck-$copy" >> "peaks-$1" &
        runs="$runs $!"
      done
    done
    for run in $runs; do wait "$run"; done
  done
}

for _ in $(seq 15); do
  round 100 1
  round 100 3
done
round 1000 1

for limit in 100 1000; do
  most=$(($(sort -n "peaks-$limit" | tail -n 1) * 1024 / 1000000))
  echo "With a limit of $limit MB, the highest peak was $most MB."
  [ "$most" -le $((limit * 3 / 2)) ]
done
