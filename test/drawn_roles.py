#!/usr/bin/env python3
"""Checks the sheets for many short roles, with all that a coach may write in one: fractions of
seconds, marks, blank rows, scenes that come back, overlapping sequences and unequal limits. Each is
then typed another way, which has to give the same course. Half of them have places and groups,
and a third are planned once more with rests."""
import random
from dataclasses import replace

from checker import Member, Phrase, Target, alone, check_course

SYMBOLS = ["a", "aː", "t", "t͡s", "ç", "ɡ", "t'", "?", "—"]
PAUSES = "|‖"
PLACES = ["", "initial", "medial", "final", "across"]
GAPS = [" ", " ", " ", " / ", " ˈ", " / ˌ", ".", "...", ", ", "‿"]
KEYS = {"ɡ": "ɡg", "ː": "ː:"}


def draw_role(rng, symbols):
    role, row, scene = [], 1, "Aria"
    for at in range(rng.randint(1, 16)):
        row += rng.choice([1, 1, 1, 1, 1, 1, 2, 3])
        if rng.random() < 0.15:
            scene = rng.choice(["Aria", "Duet"])
        sounds = rng.choices([*symbols, rng.choice(PAUSES)], k=rng.randint(1, 6))
        gaps = [rng.choice(["", "ˈ"]), *rng.choices(GAPS, k=len(sounds) - 1), rng.choice(["", ","])]
        ms = rng.choice([1500, 3000, 4500, rng.randint(1, 9000)])
        words = rng.choice(["", f"Words {at}"])
        role.append(Phrase(row, scene, ms, rng.randint(0, 4), sounds, gaps, words))
    return role


def draw_sequence(rng, symbols):
    return " ".join(rng.choices(symbols, k=rng.choice([1, 1, 2, 2, 3])))


def draw_member(rng, sequences):
    sequence = rng.choice(sequences)
    return Member(sequence, rng.choice(PLACES if " " in sequence else PLACES[:-1]))


def draw_places_and_groups(rng, role, sequences):
    """With only a few sequences, members often match the same stretch, or are in two targets."""
    if not any(set(gap) & set("/‿") for phrase in role for gap in phrase.gaps):
        role[-1].gaps[-1] = " /"
    sung = rng.choice(role).sounds
    sequences = [*sequences[:3], " ".join(sung[rng.randrange(len(sung)) :][:3])]
    targets = []
    for at in range(6):
        drawn = [draw_member(rng, sequences) for _ in range(rng.randint(1, 4))]
        members = tuple(dict.fromkeys(drawn))
        targets.append(rng.choice([Target(members, f"group {at}"), Target(members[:1])]))
    return targets


def draw_limit(rng):
    return rng.choice([3000, 4500, 6000, 9000, 12_060, 75_000]), rng.choice([0, 3, 4, 6, 9, 40])


def retype(rng, text):
    return "".join(rng.choice(KEYS.get(letter, letter)) for letter in text)


def retype_phrase(rng, phrase):
    gaps = [gap.replace("...", rng.choice(["...", "…"])) for gap in phrase.gaps]
    for at, symbol in enumerate(phrase.sounds):
        if symbol not in "?—":  # With marks on it, this would be another symbol.
            gaps[at] += "".join(rng.choices("'‘’", k=rng.randint(0, 2)))
            gaps[at + 1] = "".join(rng.choices("!?;–—", k=rng.randint(0, 2))) + gaps[at + 1]
    return replace(phrase, sounds=[retype(rng, symbol) for symbol in phrase.sounds], gaps=gaps)


def retype_target(rng, target):
    members = [replace(member, symbols=retype(rng, member.symbols)) for member in target.members]
    return replace(target, members=tuple(members))


def outcome(role, targets, limits, longest_ms):
    """The rows of each lesson, and the lessons that each short target was given."""
    short, lessons = check_course(role, targets, limits, longest_ms)
    rows = [[p.row for p in lesson.phrases] for lesson in lessons]
    return rows, [short.get(target) for target in targets]


for seed in range(3000):
    rng = random.Random(seed)
    symbols = rng.sample(SYMBOLS, 5)  # With only a few, the targets are often in the role.
    role = draw_role(rng, symbols)
    sequences = [draw_sequence(rng, symbols) for _ in range(6)]
    listed = draw_places_and_groups(rng, role, sequences) if seed % 2 else map(alone, sequences)
    targets = {target: rng.randint(1, 5) for target in listed}
    usual = draw_limit(rng)
    limits = [rng.choice([usual, draw_limit(rng)]) for _ in range(rng.randint(1, 6))]
    longest_ms = rng.choice([None, 1, 4500, 7500, 9001])
    typed_role = [retype_phrase(rng, phrase) for phrase in role]
    typed_targets = {retype_target(rng, target): lessons for target, lessons in targets.items()}
    try:
        expected = outcome(role, targets, limits, longest_ms)
        assert outcome(typed_role, typed_targets, limits, longest_ms) == expected
        if seed % 3 == 0:
            check_course(role, targets, limits, longest_ms, rng.choice([1, 500, 750, 1500, 12_125]))
    except AssertionError as error:
        raise AssertionError(f"with seed {seed}") from error
