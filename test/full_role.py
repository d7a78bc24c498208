#!/usr/bin/env python3
"""Runs the built program on a role as long as any in opera, and checks the printed sheets against
the input files, with none of the program's own code."""
import os
import random
import re
import subprocess

SYMBOLS = "a aː e eː ɛ i iː ɪ o ɔ u ʊ y ʏ ø ə ç x ʃ t t͡ʃ t͡s s n m l r k p p͡f b d v f".split()
FIRST_ROW = 2

rng = random.Random(1)
weights = [1 / rank for rank in range(1, len(SYMBOLS) + 1)]
role = [
    {
        "scene": f"Scene {at // 40}",
        "seconds": rng.randint(2, 9),
        "effort": rng.randint(1, 5),
        "sounds": rng.choices(SYMBOLS, weights, k=rng.randint(8, 35)),
    }
    for at in range(3000)
]
names = SYMBOLS[14:] + [f"{a} {b}" for a, b in zip(SYMBOLS[10:], SYMBOLS[14:])] + ["ɔ ɔ", "ʒ"]
targets = {name: rng.randint(2, 6) for name in names}

with open("role.csv", "w", encoding="utf-8") as file:
    file.write("scene,seconds,effort,sounds\n")
    for p in role:
        file.write(f"{p['scene']},{p['seconds']},{p['effort']},{' '.join(p['sounds'])}\n")
with open("targets.csv", "w", encoding="utf-8") as file:
    file.write("target,lessons\n" + "".join(f"{name},{n}\n" for name, n in targets.items()))


def spans(phrase, name):
    symbols, sounds = name.split(), phrase["sounds"]
    places = [range(at, at + len(symbols)) for at in range(len(sounds))]
    return [place for place in places if sounds[place.start : place.stop] == symbols]


def check_marks(phrase, line):
    assert re.sub(r"[][]", "", line).split() == phrase["sounds"], line
    marked, is_inside = set(), False
    for at, word in enumerate(line.split()):
        is_inside = is_inside or word.startswith("[")
        if is_inside:
            marked.add(at)
        is_inside = is_inside and not word.endswith("]")
    assert marked == {at for name in targets for span in spans(phrase, name) for at in span}, line


def check_tally(phrases, line):
    counts = {name: sum(len(spans(p, name)) for p in phrases) for name in targets}
    printed = {name: int(n) for name, n in re.findall(r"\[(.+?)\] ×(\d+)", line)}
    assert printed == {name: n for name, n in counts.items() if n}, line
    return printed


def check_lesson(sheet, minutes, effort, rows_used):
    """Returns the lesson's targets, and how many different ones an average excerpt has."""
    head, *excerpts = sheet.split("\n\n")
    sung, crowding = [], []
    for excerpt in excerpts:
        place, tally, *lines = excerpt.split("\n")
        first, last = re.search(r"\(rows? (\d+)-?(\d*)\)", place).groups()
        rows = range(int(first), int(last or first) + 1)
        assert rows_used.isdisjoint(rows), place
        rows_used.update(rows)

        phrases = [role[row - FIRST_ROW] for row in rows]
        assert len({p["scene"] for p in phrases}) == 1 and len(lines) == len(phrases), place
        assert sum(p["seconds"] for p in phrases) <= 30, place
        for phrase, line in zip(phrases, lines):
            check_marks(phrase, line)
        crowding.append(len(check_tally(phrases, tally)))
        sung += phrases

    seconds, spent = sum(p["seconds"] for p in sung), sum(p["effort"] for p in sung)
    assert seconds <= minutes * 60 and spent <= effort, head
    assert f"time {seconds // 60}:{seconds % 60:02} of" in head and f"effort {spent} of" in head
    assert crowding == sorted(crowding), head
    return check_tally(sung, head), sum(crowding) / len(crowding)


def check_course(minutes, effort):
    """Returns the short targets, and each lesson's crowding."""
    limits = ["--minutes", str(minutes), "--effort", str(effort)]
    command = [os.environ["PROGRAM"], "role.csv", "targets.csv", *limits]
    printed = subprocess.run(command, check=True, capture_output=True, encoding="utf-8").stdout
    *sheets, _summary, short_list = printed.split("\n\n\n")
    assert len(sheets) == 6

    rows_used = set()
    taught, crowding = zip(*(check_lesson(sheet, minutes, effort, rows_used) for sheet in sheets))
    assert list(crowding) == sorted(crowding), crowding

    given = {name: sum(name in lesson for lesson in taught) for name in targets}
    short = {name: int(n) for name, n in re.findall(r"\[(.+?)\] is in (\d+) of", short_list)}
    assert short == {name: n for name, n in given.items() if n < targets[name]}, short_list
    return short, crowding


# With room to spare, only what the role lacks is short, and the course climbs a long way.
short, crowding = check_course(minutes=10, effort=300)
supply = {name: sum(bool(spans(p, name)) for p in role) for name in targets}
assert short == {name: n for name, n in supply.items() if n < targets[name]}, short
assert crowding[0] < 2 and crowding[-1] > 6, crowding

# With too little room, the search runs to its bound. With no real limit, the role runs out.
check_course(minutes=0.25, effort=8)
check_course(minutes=1000, effort=100_000)
