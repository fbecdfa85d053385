#!/usr/bin/env python3
"""Edits a long pamphlet in the built program, $PROGRAM, on a pseudo-terminal, and then rebuilds
every copy from the export by following its key, and its wording from NOTES alone. Does that again
after changing the base.
Usage: run.py [WORDS [COPIES]]"""
import fcntl
import os
import pty
import random
import re
import select
import struct
import subprocess
import sys
import termios
import time

WORDS = int(sys.argv[1]) if len(sys.argv) > 1 else 20_000
COPIES = int(sys.argv[2]) if len(sys.argv) > 2 else 12
PAGE = 300
EDITS = 20
PAIRINGS = 40

rng = random.Random(1)
vocabulary = ["".join(rng.choices("etaoinshrdlu", k=rng.randint(2, 9))) for _ in range(3000)]
original = rng.choices(vocabulary, [1 / (rank + 1) for rank in range(3000)], k=WORDS)


def miscopied(words):
    """Respells about one word in 30, and gives as many a capital, an old letter or a comma. Nothing
    is omitted, so any om. in the export is a mistake."""
    slips = [lambda word: word + "e"] * 3 + [str.title, lambda word: word.replace("s", "ſ"), "{},".format]
    return [slips[slip](word) if (slip := rng.randrange(90)) < 6 else word for word in words]


def write_copies():
    """Returns each copy's words before and after its gap. All but the first have lost a page."""
    copies = {}
    for index in range(COPIES):
        words = miscopied(original)
        start = rng.randrange(WORDS - PAGE)
        pieces = [words[:start], words[start + PAGE:]] if index else [words]
        name = f"copy{index}.txt"
        with open(name, "w", encoding="utf-8") as file:
            file.write("\n[missing]\n".join(" ".join(piece) for piece in pieces))
        copies[name] = pieces
    return copies


def wait_for(keyboard, expected):
    output = b""
    while expected not in output:
        assert select.select([keyboard], [], [], 60)[0], f"it didn't show {expected}"
        output += os.read(keyboard, 65536)


def correct_and_pair(keyboard):
    started = time.monotonic()
    os.write(keyboard, b"nnn2" * (EDITS - 1) + b"ne!\r:0\r")
    wait_for(keyboard, b"numbered")
    print(f"{(time.monotonic() - started) / EDITS * 1000:.0f} ms for each change")
    started = time.monotonic()
    os.write(keyboard, b"w\ts" * PAIRINGS + b"/zzz\r")
    wait_for(keyboard, b"doesn't")
    print(f"{(time.monotonic() - started) / PAIRINGS * 1000:.0f} ms for each pairing")


def change_base(keyboard):
    """Chooses A and takes that back, and then chooses B."""
    started = time.monotonic()
    os.write(keyboard, b"bA\rubB\r")
    wait_for(keyboard, b"copy1")
    print(f"{(time.monotonic() - started) / 3 * 1000:.0f} ms for each change of base")


def edit(names, press_keys):
    keyboard, terminal = pty.openpty()
    fcntl.ioctl(terminal, termios.TIOCSWINSZ, struct.pack("4H", 24, 80, 0, 0))
    program = subprocess.Popen([os.environ["PROGRAM"], "ed", *names], stdin=terminal, stdout=terminal)
    os.close(terminal)
    try:
        wait_for(keyboard, b"Readings")
        press_keys(keyboard)
        os.write(keyboard, b"xq")
        try:
            wait_for(keyboard, b"\0")
        except OSError:
            pass  # On Linux, this is how a read says that the program has closed the terminal.
        assert program.wait(60) == 0
    finally:
        program.kill()


def locate(text, line_starts, number, quote):
    occurrence = int(quote.pop()[1:]) if quote[-1].startswith("#") else 1
    line = range(line_starts[number - 1], line_starts[number])
    start = [at for at in line if text[at:at + len(quote)] == quote][occurrence - 1]
    return start, start + len(quote)


def rebuilt(text_rows, notes, siglum):
    text, line_starts = [], [0]
    for row in text_rows:
        text += row.split()[1:]
        line_starts.append(len(text))

    words = [[word] for word in text]
    for note in notes:
        head, readings = note.split(" ] ")
        label, *lemma = head.split()
        lines = [int(number) for number in label.split("-")]
        for reading in readings.split(" | "):
            *wording, sigla = reading.split()
            if siglum not in sigla.strip("()").split(","):
                continue
            if "…" in lemma:
                middle = lemma.index("…")
                start, _ = locate(text, line_starts, lines[0], lemma[:middle])
                _, end = locate(text, line_starts, lines[-1], lemma[middle + 1:])
            else:
                start, end = locate(text, line_starts, lines[0], lemma[:])
            words[start:end] = [[] for _ in range(start, end)]
            words[start] = [word for word in wording if word != "[missing]"]
    return [word for place in words for word in place]


def wording(words, pairs):
    """Sets the accidentals aside. Every pair is of single words, since no copy divides one."""
    def leveled(word):
        return word.lower().strip(",!").replace("ſ", "s")

    families = {}
    for pair in pairs:
        family = set().union(*(families.get(leveled(word), {leveled(word)}) for word in pair))
        families.update(dict.fromkeys(family, family))
    return [min(families.get(word, {word})) for word in map(leveled, words)]


def entries(section):
    return re.sub(r"\n +", " ", section).strip().splitlines()


def check_export(copies, corrections):
    """Returns the text's words and the pairs."""
    copies = dict(copies)
    with open("ed/export.txt", encoding="utf-8") as file:
        headings = r"^(?:TEXT|NOTES|ACCIDENTALS|SPELLINGS|COPIES|KEY)\n"
        _, text, notes, accidentals, spellings, listed, _ = re.split(headings, file.read(), flags=re.M)

    notes, accidentals = entries(notes), entries(accidentals)
    pairs = [row.split(" = ") for row in entries(spellings)]
    assert not [note for note in notes + accidentals if " om. " in note]
    assert len([note for note in notes + accidentals if " ed. " in note]) == corrections
    rows = [row for row in text.splitlines() if row]
    for row in listed.strip().splitlines():
        siglum, name = row.split()
        words = sum(copies.pop(name), [])
        assert rebuilt(rows, notes + accidentals, siglum) == words, name
        assert wording(rebuilt(rows, notes, siglum), pairs) == wording(words, pairs), name
    assert not copies
    print(f"{COPIES} copies were rebuilt from {len(rows)} lines, {len(notes)} notes,",
          f"{len(accidentals)} accidentals and {len(pairs)} pairs")
    return [word for row in rows for word in row.split()[1:]], pairs


copies = write_copies()
edit(copies, correct_and_pair)
text, pairs = check_export(copies, corrections=1)

# The text takes B's words, and keeps its own for the page that B has lost.
edit([], change_base)
before_gap, after_gap = copies["copy1.txt"]
expected = before_gap + text[len(before_gap):][:PAGE] + after_gap
assert check_export(copies, corrections=0) == (expected, pairs)
