"""Runs the built program, and checks all that it prints against the role and targets that it was
given, with none of the program's own code. The scripts beside this file use it."""
import os
import re
import subprocess
import unicodedata
from dataclasses import dataclass
from fractions import Fraction
from functools import cache
from itertools import permutations

EMPTY = float("inf")  # the crowding of a lesson with nothing in it


@dataclass
class Phrase:
    row: int
    scene: str
    ms: int
    effort: int
    sounds: list  # the symbols, as they're typed
    gaps: list  # what's written before each symbol, and after the last
    words: str = ""


@dataclass(frozen=True)
class Member:
    symbols: str  # as they're typed, with spaces between them
    place: str = ""

    def __str__(self):
        return f"[{self.symbols}] ({self.place})" if self.place else f"[{self.symbols}]"


@dataclass(frozen=True)
class Target:
    members: tuple
    group: str = ""

    def __str__(self):
        return f"{{{self.group}}}" if self.group else str(self.members[0])


def alone(symbols, place=""):
    return Target((Member(symbols, place),))


@dataclass
class Lesson:
    phrases: list
    crowding: Fraction  # the different targets in an average excerpt

    def fits(self, limit, rest_ms):
        ms, effort = limit
        time = total_ms(self.phrases) + total_effort(self.phrases) * rest_ms
        return time <= ms and total_effort(self.phrases) <= effort


def total_ms(phrases):
    return sum(p.ms for p in phrases)


def total_effort(phrases):
    return sum(p.effort for p in phrases)


def clock(ms):
    return f"{ms // 60_000}:{ms % 60_000 / 1000:06.3f}".rstrip("0").rstrip(".")


def counted(number, noun):
    return f"{number:,} {noun}{'' if number == 1 else 's'}"


@cache
def in_ipa(*symbols):
    """A g is ɡ, whatever accents it has, and a colon is ː."""
    same = str.maketrans("g:", "ɡː")
    apart = [unicodedata.normalize("NFD", symbol) for symbol in symbols]
    return [unicodedata.normalize("NFC", symbol.translate(same)) for symbol in apart]


def words(phrase):
    """The start and end of each word. A pause is a word by itself."""
    found = []
    for at, (gap, symbol) in enumerate(zip(phrase.gaps, phrase.sounds)):
        if at == 0 or set(gap) & set("/‿") or {symbol, phrase.sounds[at - 1]} & set("|‖"):
            found.append([at, at])
        found[-1][1] += 1
    return found


def places(phrase, start, end):
    for first, last in words(phrase):
        if first <= start and end <= last:
            return ["initial"] * (start == first) + ["final"] * (end == last) or ["medial"]
    return ["across"]


def member_spans(phrase, member):
    sounds, symbols = in_ipa(*phrase.sounds), in_ipa(*member.symbols.split())
    stretches = [(at, at + len(symbols)) for at, sound in enumerate(sounds) if sound == symbols[0]]
    found = [(start, end) for start, end in stretches if sounds[start:end] == symbols]
    return [span for span in found if not member.place or member.place in places(phrase, *span)]


def spans(phrase, target):
    return {span for member in target.members for span in member_spans(phrase, member)}


def times_sung(phrases, target):
    return sum(len(spans(p, target)) for p in phrases)


def tally(phrases, targets):
    counts = {target: times_sung(phrases, target) for target in targets}
    return ", ".join(f"{target} ×{n}" for target, n in counts.items() if n)


def written(phrase, targets=()):
    merged = []
    for start, end in sorted(span for target in targets for span in spans(phrase, target)):
        if merged and start < merged[-1][1]:
            merged[-1][1] = max(merged[-1][1], end)
        else:
            merged.append([start, end])
    symbols = list(phrase.sounds)
    for start, end in merged:
        symbols[start] = "[" + symbols[start]
        symbols[end - 1] += "]"
    return "".join(gap + symbol for gap, symbol in zip(phrase.gaps, symbols + [""]))


def write_files(role, targets):
    rows = {p.row: f'{p.scene},{p.ms / 1000},{p.effort},"{written(p)}",{p.words}' for p in role}
    with open("role.csv", "w", encoding="utf-8") as file:
        file.write("scene,seconds,effort,sounds,words\n")
        for row in range(2, role[-1].row + 1):
            file.write(rows.get(row, ",,,," if row % 2 else "") + "\n")
    with open("targets.csv", "w", encoding="utf-8") as file:
        file.write("".join(",".join(map(str, row)) + "\n" for row in target_rows(targets)))


def target_rows(targets):
    """A group's later rows go last, and every other one repeats its lessons."""
    if not any(target.group or target.members[0].place for target in targets):
        return [("target", "lessons"), *((t.members[0].symbols, n) for t, n in targets.items())]

    first = [(t.group, t.members[0].symbols, t.members[0].place, n) for t, n in targets.items()]
    later = [
        (target.group, member.symbols, member.place.title(), n if at % 2 else "")
        for target, n in targets.items()
        for at, member in enumerate(target.members[1:])
    ]
    return [("group", "target", "place", "lessons"), *first, *later]


def check_excerpt(text, number, unused, targets, longest_ms, rest_ms):
    """Returns its phrases, and takes them out of `unused`."""
    first, last = re.search(r"\(rows? (\d+)-?(\d*)\)", text).groups()
    rows = range(int(first), int(last or first) + 1)
    assert all(row in unused for row in rows), f"a row is blank or set twice: {text}"
    phrases = [unused.pop(row) for row in rows]
    assert len({p.scene for p in phrases}) == 1, text
    assert len(phrases) == 1 or total_ms(phrases) <= longest_ms, text
    assert tally(phrases[:1], targets) and tally(phrases[-1:], targets), text
    assert all(tally(pair, targets) for pair in zip(phrases, phrases[1:])), f"it's padded: {text}"

    row_range = f"row {first}" if len(phrases) == 1 else f"rows {first}-{last}"
    load = f"{clock(total_ms(phrases))}, effort {total_effort(phrases)}"
    lines = [f"{number}. {phrases[0].scene} ({row_range})"]
    lines.append(f"   {load}. Targets: {tally(phrases, targets)}")
    for p in phrases:
        lines += [f"     {p.words}"] * bool(p.words) + [f"       {written(p, targets)}"]
    if rest_ms and total_effort(phrases):
        lines.append(f"   Rest {clock(total_effort(phrases) * rest_ms)}")
    assert text.split("\n") == lines, (text, lines)
    return phrases


def check_lesson(sheet, title, limit, unused, targets, longest_ms, rest_ms):
    head, *texts = sheet.split("\n\n")
    printed_title, _underline, *totals = head.split("\n")
    assert printed_title == title, head
    if not texts:
        assert totals == ["No passage with a target is left that fits."], head
        return Lesson([], EMPTY)

    excerpts = [
        check_excerpt(text, at + 1, unused, targets, longest_ms, rest_ms)
        for at, text in enumerate(texts)
    ]
    different = [sum(times_sung(each, target) > 0 for target in targets) for each in excerpts]
    occurrences = [sum(times_sung(each, target) for target in targets) for each in excerpts]
    ranks = [(d, Fraction(n, total_ms(e))) for d, n, e in zip(different, occurrences, excerpts)]
    assert ranks == sorted(ranks), sheet

    sung = [p for each in excerpts for p in each]
    lesson = Lesson(sung, Fraction(sum(different), len(different)))
    assert lesson.fits(limit, rest_ms), head
    time = f"Singing time {clock(total_ms(sung))} of {clock(limit[0])}"
    if rest_ms:
        rest = sum(total_effort(each) * rest_ms for each in excerpts)
        total = total_ms(sung) + rest
        time = f"Time {clock(total)} of {clock(limit[0])} with {clock(rest)} of rest"
    assert totals[0] == f"{time}, effort {total_effort(sung)} of {limit[1]}", head
    assert totals[1] == f"Targets: {tally(sung, targets)}", head
    average = re.fullmatch(r"Different targets per excerpt: (\d+\.\d)", totals[2])[1]
    assert abs(Fraction(average) - lesson.crowding) <= Fraction(1, 20), head
    return lesson


def ranked(crowding):
    """An empty lesson ranks just after the least crowded of those that follow it."""
    return [(min(crowding[at:]), 1) if c == EMPTY else (c, 0) for at, c in enumerate(crowding)]


def dips(crowding):
    sung = [c for c in crowding if c != EMPTY]
    return sung != sorted(sung)


def check_order(lessons, limits, rest_ms):
    """No other order that fits the limits brings an easier lesson earlier, or avoids a dip."""
    crowding = [lesson.crowding for lesson in lessons]
    fits = [[lesson.fits(limit, rest_ms) for limit in limits] for lesson in lessons]
    others = {
        tuple(crowding[at] for at in order)
        for order in permutations(range(len(lessons)))
        if all(fits[at][position] for position, at in enumerate(order))
    }
    assert ranked(crowding) == min(map(ranked, others)), crowding
    assert not dips(crowding) or all(map(dips, others)), crowding


def supply(phrases, limits, rest_ms):
    """The most lessons that can each have one of these phrases to itself."""
    lesson_of = {}

    def assign(lesson, tried):
        for p in phrases:
            if p.row not in tried and Lesson([p], 0).fits(limits[lesson], rest_ms):
                tried.add(p.row)
                if p.row not in lesson_of or assign(lesson_of[p.row], tried):
                    lesson_of[p.row] = lesson
                    return True
        return False

    return sum(assign(lesson, set()) for lesson in range(len(limits)))


def hint(target, role):
    rows = [p.row for p in role if any(spans(p, alone(m.symbols)) for m in target.members)]
    if rows:
        return f" Its symbols are in row {rows[0]}, but not in that place."
    letters = ["".join(in_ipa(*member.symbols.split())) for member in target.members]
    rows = [p.row for p in role if any(each in "".join(in_ipa(*p.sounds)) for each in letters)]
    return f" Its letters are in row {rows[0]}, but not as these whole symbols." if rows else ""


def reason(target, asked, given, role, limits, rest_ms):
    having = [p for p in role if spans(p, target)]
    phrases = counted(len(having), "phrase")
    alone = min(supply(having, limits, rest_ms), asked)
    if not having:
        return "The role never has it." + hint(target, role)
    if given == len(having):
        return f"The role has it in only {phrases}."
    if given == len(limits):
        return f"The course has only {counted(given, 'lesson')}."
    if given == alone:
        return f"The role has it in {phrases}, but no more can fit a lesson's limits."
    return f"On its own it could be in {alone}, but it competes with the other targets."


def teaching(lessons, target):
    """The summary's last three columns."""
    times = [times_sung(lesson.phrases, target) for lesson in lessons]
    numbers = [str(at + 1) for at, n in enumerate(times) if n]
    return len(numbers), str(sum(times)), " ".join(numbers) or "none"


def check_report(summary, short_list, lessons, role, targets, limits, rest_ms):
    """Returns the short targets, with the lessons that each was given."""
    rows, short = [], {}
    for target, asked in targets.items():
        given, *cells = teaching(lessons, target)
        rows.append([str(target), str(asked), str(given), *cells])
        if given < asked:
            short[target] = given
        for member in target.members if target.group else ():
            own = teaching(lessons, Target((member,)))
            rows.append([f"  {member}", "-", *map(str, own)])
    printed = [re.split(r"(?<=\S)  +", line) for line in summary.split("\n")[3:]]
    assert printed == rows, summary

    if not short:
        assert short_list == "Every target is in as many lessons as requested.\n", short_list
        return short

    lines = [
        f"{target} is in {given} of {counted(targets[target], 'lesson')}. "
        + reason(target, targets[target], given, role, limits, rest_ms)
        for target, given in short.items()
    ]
    listing, _, verdict = short_list.rstrip("\n").partition("\n\n")
    assert listing.split("\n") == ["Short", "=====", *lines], (short_list, lines)
    assert bool(verdict) == ("competes" in listing), short_list
    return short


def check_course(role, targets, limits, longest_ms=None, rest_ms=0):
    """Each limit is (milliseconds, effort). Returns the short targets, and the lessons."""
    write_files(role, targets)
    listed = limits[:1] if len(set(limits)) == 1 else limits
    command = [os.environ["PROGRAM"], "role.csv", "targets.csv", "--lessons", str(len(limits))]
    command += ["--minutes", ",".join(str(ms / 60_000) for ms, _ in listed)]
    command += ["--effort", ",".join(str(effort) for _, effort in listed)]
    if longest_ms:
        command += ["--longest", str(longest_ms / 1000)]
    if rest_ms:
        command += ["--rest", str(rest_ms / 1000)]
    printed = subprocess.run(command, check=True, capture_output=True, encoding="utf-8").stdout
    *sheets, summary, short_list = printed.split("\n\n\n")
    assert len(sheets) == len(limits)

    unused, lessons = {p.row: p for p in role}, []
    for at, (sheet, limit) in enumerate(zip(sheets, limits)):
        title = f"Lesson {at + 1} of {len(limits)}"
        lesson = check_lesson(sheet, title, limit, unused, targets, longest_ms or 30_000, rest_ms)
        lessons.append(lesson)

    for lesson, limit in zip(lessons, limits):
        if not lesson.phrases:
            left = [p for p in unused.values() if Lesson([p], 0).fits(limit, rest_ms)]
            assert not tally(left, targets), "a lesson is empty, but a passage fits it"

    fillable = supply([p for p in role if tally([p], targets)], limits, rest_ms)
    assert sum(bool(lesson.phrases) for lesson in lessons) == fillable, "a lesson needn't be empty"

    check_order(lessons, limits, rest_ms)
    return check_report(summary, short_list, lessons, role, targets, limits, rest_ms), lessons
