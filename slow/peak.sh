#!/bin/sh
# Measures how far runs go over their memory limit: slow/peak.sh PROGRAM
#
# All of the decks run at once, so that the watcher has to compete for a core. It needs GNU time.
set -eu
program=$(realpath "$1")
folder=$(mktemp -d)
trap 'rm -r "$folder"' EXIT
cd "$folder"

# Writes a deck of $1 pictures with a noun each, in groups of $2 that share a word.
groups() {
  awk -v pictures="$1" -v size="$2" 'BEGIN {
    for (p = 0; p < pictures; p++) printf "p%d: noun%d, group%d\n", p, p, p / size
  }' > "groups-$1-$2"
}

# Writes a deck of $1 pictures and $2 random words.
random() {
  awk -v pictures="$1" -v words="$2" 'BEGIN {
    state = 7
    for (p = 0; p < pictures; p++) {
      printf "p%d:", p
      for (w = 0; w < words; w++) if ((state = state * 48271 % 2147483647) % 2) printf " w%d,", w
      print ""
    }
  }' > "random-$1-$2"
}

# Reports on the deck $1 with a limit of $2 MB, and prints the run's peak in kilobytes.
peak() {
  code=0
  env time -q -f %M -o "$1.peak" "$program" report "$1" --memory "$2" > /dev/null 2> "$1.err" \
    || code=$?
  if [ "$code" != 4 ] || ! grep -q "too hard to solve in $2 MB" "$1.err"; then
    echo "$1: exit code $code: $(cat "$1.err")" >&2
    exit 1
  fi
  cat "$1.peak"
}

groups 36 2
groups 48 4
groups 65535 2
random 30 100
random 200 30
random 2000 40
decks=$(ls)

for limit in 100 100 100 100 100 1000; do
  for cores in 1 4 256; do
    export STET_CORES=$cores
    runs=
    for deck in $decks; do
      peak "$deck" "$limit" >> "peaks-$limit" &
      runs="$runs $!"
    done
    for run in $runs; do wait "$run"; done
  done
done

for limit in 100 1000; do
  most=$(($(sort -n "peaks-$limit" | tail -n 1) * 1024 / 1000000))
  echo "With a limit of $limit MB, the highest peak was $most MB."
  [ "$most" -le $((limit * 3 / 2)) ]
done
