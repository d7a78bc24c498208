#!/usr/bin/env python3
"""Checks the sheets for a role as long as any in opera."""
import os
import random
import subprocess

from checker import Member, Phrase, Target, alone, check_course, spans

SYMBOLS = "a aː e eː ɛ i iː ɪ o ɔ u ʊ y ʏ ø ə ç x ʃ t t͡ʃ t͡s s n m l r k p p͡f b d v f".split()
FIRST_ROW = 2
MINUTE = 60_000

rng = random.Random(1)
weights = [1 / rank for rank in range(1, len(SYMBOLS) + 1)]
role = []
for at in range(3000):
    ms, effort = 1000 * rng.randint(2, 9), rng.randint(1, 5)
    sounds = rng.choices(SYMBOLS, weights, k=rng.randint(8, 35))
    gaps = [""] + [" "] * (len(sounds) - 1) + [""]
    role.append(Phrase(FIRST_ROW + at, f"Scene {at // 40}", ms, effort, sounds, gaps))
names = SYMBOLS[14:] + [f"{a} {b}" for a, b in zip(SYMBOLS[10:], SYMBOLS[14:])] + ["ɔ ɔ", "ʒ"]
targets = {alone(name): rng.randint(2, 6) for name in names}


def check_equal_limits(ms, effort):
    short, lessons = check_course(role, targets, [(ms, effort)] * 6)
    assert all(lesson.phrases for lesson in lessons)
    return short, [lesson.crowding for lesson in lessons]


# With room to spare, only what the role lacks is short, and the course climbs a long way.
short, crowding = check_equal_limits(10 * MINUTE, effort=300)
supply = {target: sum(bool(spans(p, target)) for p in role) for target in targets}
assert short == {target: n for target, n in supply.items() if n < targets[target]}, short
assert crowding[0] < 2 and crowding[-1] > 6, crowding

# With too little room, the search runs to its bound. With no real limit, the role runs out.
check_equal_limits(MINUTE // 4, effort=8)
check_equal_limits(1000 * MINUTE, effort=100_000)

# The same role with fractions of seconds, marks and blank rows, in lessons of unequal limits.
blank_rows = 0
for phrase in role:
    blank_rows += rng.random() < 0.1
    phrase.row += blank_rows
    phrase.ms += rng.randrange(1000)
    phrase.gaps[1:-1] = rng.choices([" ", " ", " / ", " ˈ", ".", "‿"], k=len(phrase.sounds) - 1)
limits = [(90_000, 60), (45_000, 80), (150_000, 40), (90_000, 60), (300_000, 200), (61_500, 35)]
check_course(role, targets, limits, longest_ms=12_500)

# The same again, with every sound in a place, and with groups whose members share stretches.
members = [Member(name, place) for name in names for place in ("initial", "medial", "final")]
members += [Member(name, "across") for name in names if " " in name]
placed = {Target((member,)): 3 for member in members[::5]}
groups = {Target(tuple(members[at : at + 12]), f"group {at}"): 6 for at in range(0, 144, 12)}
check_course(role, placed | groups, limits, longest_ms=12_500)

# And with rests, which take about as long as the singing.
check_course(role, placed | groups, limits, longest_ms=12_500, rest_ms=2125)

# Sheets that can't be written are reported. Here standard output is only open for reading.
with open("role.csv") as unwritable:
    command = [os.environ["PROGRAM"], "role.csv", "targets.csv", "--minutes", "2", "--effort", "99"]
    run = subprocess.run(command, stdout=unwritable, stderr=subprocess.PIPE, encoding="utf-8")
assert run.returncode == 3 and "the sheets are incomplete" in run.stderr, run
