#!/bin/sh
# Runs the built program, $PROGRAM, with a memory limit and very few open files.
set -eu
. "$(dirname "$0")/helpers.sh"

# A report on this deck takes nearly 600 MB.
flash_cards 24 2 > deck

# Reports on the deck with at most $1 open files. It has to be called with no others open.
report() {
  code=0
  timeout 20 sh -c 'ulimit -n "$1" && exec "$PROGRAM" report deck --memory 100' - "$1" || code=$?
  echo "$code" > code
}

unwatched="balancer: this run can't keep to its memory limit, since it can't watch its memory."
unwatched="$unwatched Allow more open files (ulimit -n) or threads (ulimit -u)"

report 8 2> err | cat > out
[ "$(cat code)" = 2 ] || { echo "with 8 files: expected exit code 2, but got $(cat code)"; exit 1; }
grep -qxF "$unwatched" err

# However few files there are, the run stops and says why.
for files in $(seq 6 20) 64; do
  for output in file pipe; do
    if [ $output = file ]; then report $files > out 2> err; else report $files 2> err | cat > out; fi
    case "$(cat code) $(tail -n 1 err)" in
      "2 $unwatched" | "2 balancer: deck: too many files are open") [ $files -lt 16 ] && continue ;;
      "4 balancer: this deck is too hard to solve in 100 MB."*) continue ;;
    esac
    echo "with $files files and output to a $output: exit code $(cat code): $(cat err)"
    exit 1
  done

  if [ -s out ]; then began="${began:-} $files"; fi
done

# A run that has begun to solve stops even if nobody reads its message, as the pipe for that is full.
make_full_pipe stalled
for files in $began; do
  report $files 2> stalled 3<&- | cat > out
  case $(cat code) in
    2 | 4) ;;
    *) echo "with $files files and a full pipe: exit code $(cat code)"; exit 1 ;;
  esac
done
