#!/usr/bin/env python3
"""Times a program on a teacher's term of decks: bench/term.py PROGRAM [SEED] [PART OF A NAME]

Each deck gets a report, and then a suggest for the report's first optional word. The decks and all
that was printed are left in tmp/term-SEED/, and the last column is a hash of what was printed.
"""
import hashlib
import os
import random
import re
import subprocess
import sys
import time

EXTRAS = "hat glasses beard earrings scarf freckles smile tie necklace curls bow".split()
HAIR = [f"{color} hair" for color in "black brown blond red gray".split()]
EYES = [f"{color} eyes" for color in "brown blue green".split()]


def some_of(rng, words, share):
    return [word for word in words if rng.random() < share]


def face(rng, _):
    kinds = [["man", "woman"], HAIR, EYES, ["young", "middle-aged", "old"]]
    return [rng.choice(kind) for kind in kinds] + some_of(rng, EXTRAS, 1 / 5)


def sparse(rng, _):
    return some_of(rng, [f"word{n}" for n in range(30)], 1 / 8)


def noun(rng, picture):
    return [f"noun{picture}"] + some_of(rng, [f"adjective{n}" for n in range(8)], 1 / 3)


def flash(_, picture):
    return [f"noun{picture}"]


TERM = [(face, 24), (face, 36), (face, 48), (sparse, 24), (sparse, 30), (noun, 36), (noun, 48), (flash, 20)]


def deck_text(kind, size, seed):
    rng = random.Random(f"{kind.__name__} {size} {seed}")
    cards = []
    while len(cards) < size:
        card = kind(rng, len(cards))
        if card not in cards:
            cards.append(card)
    words = list(dict.fromkeys(word for card in cards for word in card)) + ["unicorn"]
    lines = [f"picture{at}: {', '.join(card)}" for at, card in enumerate(cards)]
    return "\n".join([f"words: {', '.join(words)}"] + lines) + "\n"


def run(command, saved):
    """Returns what a command printed, its seconds and its peak megabytes."""
    start = time.perf_counter()
    # A child of Python's would count Python's memory in its own peak.
    ended = subprocess.run(["time", "-f", "%M"] + command, capture_output=True, text=True, check=True)
    times = [time.perf_counter() - start]
    with open(saved, "w") as file:
        file.write(ended.stdout)

    # A quick command is timed by the best of several runs.
    while len(times) < 15 and sum(times) < 1:
        start = time.perf_counter()
        subprocess.run(command, stdout=subprocess.DEVNULL, check=True)
        times.append(time.perf_counter() - start)
    return ended.stdout, min(times), int(ended.stderr) / 1024


def main(program, seed="1", only=""):
    folder = f"tmp/term-{seed}"
    os.makedirs(folder, exist_ok=True)
    total, peak = 0, 0
    for kind, size in TERM:
        name = f"{kind.__name__}{size}"
        if only not in name:
            continue
        deck = f"{folder}/{name}.txt"
        with open(deck, "w") as file:
            file.write(deck_text(kind, size, seed))
        report, report_time, report_peak = run([program, "report", deck], f"{folder}/{name}.report")

        # A deck may have no optional word, and then any word will do.
        row = re.search(r"^(.+?)(?: / .*?)?  .* optional$", report, re.M) or re.search(r"^(.+?)  .* needed$", report, re.M)
        changes, suggest_time, suggest_peak = run([program, "suggest", deck, row[1]], f"{folder}/{name}.suggest")
        digest = hashlib.sha256((report + changes).encode()).hexdigest()[:8]
        print(f"{name:9} report {report_time:8.4f} s {report_peak:6.1f} MB   suggest {suggest_time:8.4f} s "
              f"{suggest_peak:6.1f} MB   {row[1]:12} {digest}", flush=True)
        total += report_time + suggest_time
        peak = max(peak, report_peak, suggest_peak)
    print(f"in all {total:.3f} s, and at most {peak:.0f} MB")


main(*sys.argv[1:])
