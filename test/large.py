#!/usr/bin/env python3
"""Runs every command on a large registry: 5,000 volunteers, or as many as the argument says."""
import os
import random
import re
import subprocess
import sys
import time
from collections import Counter

VOLUNTEERS = int(sys.argv[1]) if len(sys.argv) > 1 else 5000
SYMBOLS = "ABCDEFGHIJKLMNOPQRSTUVWXYZ0123456789"

# Everyone is retested and never wavers. Their colors are random, except that A is often red.
rng = random.Random(1)
with open("roster.csv", "w") as roster, open("answers.csv", "w") as answers:
    roster.write("volunteer,status\n")
    answers.write("volunteer,session,trial,symbol,color\n")
    for volunteer in range(VOLUNTEERS):
        roster.write(f"v{volunteer},active\n")
        own = [(symbol, f"#{rng.getrandbits(24):06x}") for symbol in SYMBOLS]
        if rng.random() < 0.3:
            own[0] = ("A", "#ff0000")
        for session, order in enumerate([own, own[::-1]], 1):
            for trial, (symbol, color) in enumerate(order * 3):
                answers.write(f"v{volunteer},{session},{trial},{symbol},{color}\n")


def rows_of(command, *options):
    started = time.monotonic()
    arguments = [os.environ["PROGRAM"], command, *options, "--roster", "roster.csv", "answers.csv"]
    output = subprocess.run(arguments, check=True, capture_output=True, text=True).stdout
    print(f"{command}: {time.monotonic() - started:.1f} s")
    return [line.split() for line in output.splitlines()[1:]]


scores = rows_of("scores")
assert [row[1] for row in scores] == ["stable"] * VOLUNTEERS

# Ten digits are too few to be judged alone here, so every symbol is listed.
all_colors = rows_of("colors", "--min-symbols", "11")
assert len(all_colors) == VOLUNTEERS * len(SYMBOLS)

# A few volunteers happen to have one name for eight digits, which makes those nearly one color.
names = Counter((row[0], row[3]) for row in all_colors if row[2].isdigit())
plain = [volunteer for (volunteer, _), count in names.items() if count >= 8]
kinds = rows_of("kinds")
assert len(kinds) == 2 * VOLUNTEERS
assert ([" ".join(row) for row in kinds if row[2] != "stable"]
        == [f"{volunteer} numbers unscorable nearly one color" for volunteer in plain])
assert rows_of("colors") == [row for row in all_colors if row[2].isalpha() or row[0] not in plain]
assert ([" ".join(row) for row in rows_of("notes")]
        == [f"{volunteer} kind_differs numbers are left out of totals" for volunteer in plain])
assert ([int(row[1]) for row in rows_of("totals")]
        == [VOLUNTEERS] * 26 + [VOLUNTEERS - len(plain)] * 10)
assert [row[:2] for row in rows_of("pairings")] == [["A", "red"]]

# Each retest is moved to a second id, as its session 1, which changes no score.
with open("roster.csv", "w") as roster:
    roster.write("volunteer,status,same_as\n")
    for volunteer in range(VOLUNTEERS):
        roster.write(f"v{volunteer}b,active,v{volunteer}\nv{volunteer},active,\n")
with open("answers.csv") as answers:
    moved = re.sub(r"(?m)^(v\d+),2,", r"\1b,1,", answers.read())
with open("answers.csv", "w") as answers:
    answers.write(moved)
assert rows_of("scores") == scores

# One volunteer has 200,000 short sessions that all begin alike, and half of them are copies.
# Comparing every pair would take many minutes.
ORIGINALS = 100_000
with open("answers.csv", "w") as answers:
    answers.write("volunteer,session,trial,symbol,color\n")
    for session in range(2 * ORIGINALS):
        answers.write(f"v0,{session:06},1,A,#ff0000\n")
        answers.write(f"v0,{session:06},2,B,#{session % ORIGINALS:06x}\n")

copies = [(int(row[1]), int(row[-1])) for row in rows_of("notes") if row[2] == "copied_session"]
assert copies == [(ORIGINALS + session, session) for session in range(ORIGINALS)]

# The same sessions are now under 200,000 ids, which are all linked to one.
with open("roster.csv", "w") as roster, open("answers.csv", "w") as answers:
    roster.write("volunteer,status,same_as\nv0,active,\n")
    answers.write("volunteer,session,trial,symbol,color\n")
    for linked in range(2 * ORIGINALS):
        roster.write(f"{linked:06},active,v0\n")
        answers.write(f"{linked:06},1,1,A,#ff0000\n{linked:06},1,2,B,#{linked % ORIGINALS:06x}\n")

assert ([(row[0], row[1], row[-1]) for row in rows_of("notes") if row[2] == "copied_session"]
        == [("v0", f"{copy:06}/1", f"{original:06}/1") for copy, original in copies])
