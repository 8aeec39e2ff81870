#!/usr/bin/env python3
"""Checks that the built program, $PROGRAM, refuses a 1 MB line quickly, and with the right message.

With the argument --memory, it also prints what each run took, and expects under 100 MB. That
depends on the machine, so it's for running by hand.
"""
import itertools
import os
import string
import subprocess
import sys
import tempfile

MOST_SECONDS = 2.0  # of processor time: one second, on a machine half as fast
MOST_MEGABYTES = 100
MEASURES_MEMORY = sys.argv[1:] == ["--memory"]


def is_refused(name, script, message):
    with tempfile.NamedTemporaryFile() as file:
        file.write(script.encode())
        file.flush()
        command = [os.environ["PROGRAM"], "--script", file.name]
        run = subprocess.Popen(command, stdout=subprocess.PIPE, stderr=subprocess.STDOUT)
        printed = run.stdout.read().decode()
        _, status, usage = os.wait4(run.pid, 0)
    seconds, megabytes = usage.ru_utime + usage.ru_stime, usage.ru_maxrss / 1000
    is_right = (
        os.waitstatus_to_exitcode(status) == 2
        and printed == f"two-rivers: {message}\n"
        and seconds < MOST_SECONDS
        and (megabytes < MOST_MEGABYTES or not MEASURES_MEMORY)
    )
    if MEASURES_MEMORY or not is_right:
        verdict = "ok" if is_right else f"FAILED, with {printed[:100]!r}"
        print(f"{name}: {seconds:.1f} s, {megabytes:.0f} MB, {verdict}")
    return is_right


def too_long(number, key):
    return f"line {number}: {key} is too long to paint readably"


def megabyte_of(words):
    return words * (1_050_000 // len(words.encode()))


def shapes():
    """The most words, letters, strokes or phrases that a megabyte can hold."""
    yield "two-letter words", megabyte_of("ab ")
    yield "one-letter words", megabyte_of("i ")
    yield "one word", megabyte_of("8")
    yield "accents", megabyte_of("å ße\u0301’")
    yield "one phrase repeated", megabyte_of("a*")
    phrases = itertools.product(string.ascii_lowercase + string.digits + "&?.,:'-+/%$", repeat=4)
    yield "different phrases", "*".join(map("".join, itertools.islice(phrases, 210_000)))


def cases():
    for key in ["boast 1", "boast 8", "excuse 2", "heckle 6", "black address"]:
        for shape, words in shapes():
            yield f"{key}, {shape}", f"{key}: {words}", too_long(1, key)

    # All of a huge line is still read and measured, so the right line and fault are blamed.
    huge = megabyte_of("ab ")
    no_letter = "the sign painter has no letter for"
    yield "a bad last letter", f"boast 1: {huge}(", f"line 1: {no_letter} '(' (U+0028)"
    yield "a pile of accents", "boast 1: q" + megabyte_of("\u0301\u0327"), (
        f"line 1: {no_letter} '\u0327' (U+0327)"
    )
    yield "a bad line after", f"excuse 1: {huge}\nboast 2:", "line 2: there are no words after the key"
    yield "a boast after", f"heckle 1: {huge}\nboast 7: {'m' * 30}", too_long(2, "boast 7")
    yield "the wider of two", f"boast 2: {'i' * 300_000}\nboast 1: {'w' * 250_000}", too_long(2, "boast 1")
    yield "the longer of two", f"boast 1: {'w' * 20_000}\nboast 2: {huge}", too_long(2, "boast 2")


sys.exit(0 if all([is_refused(*case) for case in cases()]) else 1)
