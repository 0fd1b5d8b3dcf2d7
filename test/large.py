#!/usr/bin/env python3
"""Runs every command on a large registry: 5,000 volunteers, or as many as the argument says."""
import os
import random
import subprocess
import sys
import time

VOLUNTEERS = int(sys.argv[1]) if len(sys.argv) > 1 else 5000
SYMBOLS = "ABCDEFGHIJKLMNOPQRSTUVWXYZ0123456789"

# Everyone is retested and never wavers. Their colors are random, except that A is often red.
rng = random.Random(1)
with open("roster.csv", "w") as roster, open("answers.csv", "w") as answers:
    roster.write("volunteer,status\n")
    answers.write("volunteer,session,trial,symbol,color\n")
    for volunteer in range(VOLUNTEERS):
        roster.write(f"v{volunteer},active\n")
        own = [(symbol, f"#{rng.getrandbits(24):06x}") for symbol in SYMBOLS]
        if rng.random() < 0.3:
            own[0] = ("A", "#ff0000")
        for session, order in enumerate([own, own[::-1]], 1):
            for trial, (symbol, color) in enumerate(order * 3):
                answers.write(f"v{volunteer},{session},{trial},{symbol},{color}\n")


def rows_of(command):
    started = time.monotonic()
    arguments = [os.environ["PROGRAM"], command, "--roster", "roster.csv", "answers.csv"]
    output = subprocess.run(arguments, check=True, capture_output=True, text=True).stdout
    print(f"{command}: {time.monotonic() - started:.1f} s")
    return [line.split() for line in output.splitlines()[1:]]


assert [row[1] for row in rows_of("scores")] == ["stable"] * VOLUNTEERS
assert [row[2] for row in rows_of("kinds")] == ["stable"] * 2 * VOLUNTEERS
assert len(rows_of("colors")) == VOLUNTEERS * len(SYMBOLS)
assert rows_of("notes") == []
assert [row[1] for row in rows_of("totals")] == [str(VOLUNTEERS)] * len(SYMBOLS)
assert [row[:2] for row in rows_of("pairings")] == [["A", "red"]]

# One volunteer has 200,000 short sessions that all begin alike, and half of them are copies.
# Comparing every pair would take many minutes.
ORIGINALS = 100_000
with open("answers.csv", "w") as answers:
    answers.write("volunteer,session,trial,symbol,color\n")
    for session in range(2 * ORIGINALS):
        answers.write(f"v0,{session:06},1,A,#ff0000\n")
        answers.write(f"v0,{session:06},2,B,#{session % ORIGINALS:06x}\n")

copies = [(int(row[1]), int(row[-1])) for row in rows_of("notes") if row[2] == "copied_session"]
assert copies == [(ORIGINALS + session, session) for session in range(ORIGINALS)]
