#!/usr/bin/env python3
"""Checks that the built program, $PROGRAM, refuses a 1 MB line quickly, and with the right message.

With the argument --memory, it also prints what each run took, and expects under 100 MB. That
depends on the machine, so it's for running by hand.
"""
import os
import subprocess
import sys
import tempfile

MOST_SECONDS = 2.0  # of processor time: the ticket's second, on a machine half as fast
MOST_MEGABYTES = 100
MEASURES_MEMORY = sys.argv[1:] == ["--memory"]


def is_refused(name, script, message):
    with tempfile.NamedTemporaryFile() as file:
        file.write(script.encode())
        file.flush()
        command = [os.environ["PROGRAM"], "--script", file.name]
        run = subprocess.Popen(command, stdout=subprocess.PIPE, stderr=subprocess.STDOUT)
        printed = run.stdout.read().decode()
        _, status, usage = os.wait4(run.pid, 0)
    seconds, megabytes = usage.ru_utime + usage.ru_stime, usage.ru_maxrss / 1000
    is_right = (
        os.waitstatus_to_exitcode(status) == 2
        and printed == f"two-rivers: {message}\n"
        and seconds < MOST_SECONDS
        and (megabytes < MOST_MEGABYTES or not MEASURES_MEMORY)
    )
    if MEASURES_MEMORY or not is_right:
        verdict = "ok" if is_right else f"FAILED, with {printed[:100]!r}"
        print(f"{name}: {seconds:.1f} s, {megabytes:.0f} MB, {verdict}")
    return is_right


def too_long(number, key):
    return f"line {number}: {key} is too long to paint readably"


def cases():
    for key in ["boast 1", "excuse 1", "black address"]:
        yield key, f"{key}: {'ab ' * 350_000}", too_long(1, key)


sys.exit(0 if all([is_refused(*case) for case in cases()]) else 1)
