# Helpers for the shell scripts here and in slow/, which read this file with the . command.

# Prints a deck of $1 flash cards, each with a noun of its own, in groups of $2 that share a word.
# If there's a $3, that many of the first cards are red too. Cards and groups count from 0.
flash_cards() {
  awk -v cards="$1" -v size="$2" -v red="${3:-0}" 'BEGIN {
    for (c = 0; c < cards; c++) {
      printf "card%d: noun%d, group%d%s\n", c, c, c / size, c < red ? ", red" : ""
    }
  }'
}

# Makes a pipe named $1 that's full, so that a write to it waits. It stays so while this script has
# descriptor 3 open.
make_full_pipe() {
  mkfifo "$1"
  exec 3<> "$1"
  dd if=/dev/zero of="$1" bs=4096 oflag=nonblock 2> /dev/null || true
}
