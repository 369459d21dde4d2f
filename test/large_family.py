#!/usr/bin/env python3
"""Runs the built program, $PROGRAM, through every screen for a family far larger than any real one."""
import fcntl
import os
import pty
import select
import struct
import subprocess
import termios
import time

HOUSEHOLDS = 20
WEEKDAYS = ["Mon", "Tue", "Wed", "Thu", "Fri", "Sat", "Sun"]
MONTHS = "Jan Feb Mar Apr May Jun Jul Aug Sep Oct Nov Dec".split()
DATES = "from 2020-01-01 until 9999-12-31"

# Sixty children, who each go out every day, and have a holiday and a swap every month.
lines = [f"household House {n}" for n in range(HOUSEHOLDS)] + ["place School"]
for n in range(HOUSEHOLDS):
    lines += [
        f"arrangement Plan {n} | Child {n}a, Child {n}b, Child {n}c | handover {n}m",
        "usual Lives here | always | home",
        f"rotation Visit | {WEEKDAYS[n % 4]} 17:{n:02} to Fri 08:00 | House {n}",
        f"exception Lessons | 09:{n:02} to 10:00 | School",
    ]
    lines += [f"holiday Trip | {month} {n + 1} 12:00 to 11:00 {DATES} | House {n}" for month in MONTHS]
    lines += [f"swap Agreed | 2027-{month:02}-25 12:00 to 08:30 | home" for month in range(1, 13)]

# Each of them has school, with a day off every month, and a club of their own.
children = [f"Child {n}{letter}" for n in range(HOUSEHOLDS) for letter in "abc"]
for n, child in enumerate(children):
    lines += [
        f"busy School | weekdays 08:{n:02} to 12:00 | for {child}",
        f"busy Club {n} | {WEEKDAYS[n % 3]} 12:{n:02} to 14:00 | for {child}",
    ]
    lines += [f"off School | {month} {n % 28 + 1} {DATES} | for {child}" for month in MONTHS]
with open("family.txt", "w") as file:
    file.write("\n".join(lines))

keyboard, terminal = pty.openpty()
fcntl.ioctl(terminal, termios.TIOCSWINSZ, struct.pack("4H", 40, 120, 0, 0))
program = subprocess.Popen(
    [os.environ["PROGRAM"], "family.txt", "--from", "2027-01-09"],
    stdin=terminal,
    stdout=terminal,
    stderr=subprocess.PIPE,
)
os.close(terminal)


def press(keys, expected):
    """Types the keys, and waits for one word, since spaces may be drawn as cursor moves."""
    started = time.monotonic()
    os.write(keyboard, keys.encode())
    output = b""
    while expected.encode() not in output:
        assert select.select([keyboard], [], [], 30)[0], f"no {expected!r} in {output!r}"
        output += os.read(keyboard, 65536)
    print(f"{expected}: {time.monotonic() - started:.2f} s")


try:
    press("", "enough.")
    press("h", "Longest")
    press("\r", "January")
    press("\r", "handover")
    press("n-", "until")
    press("\x1b", "Swap")
    press("s", "Agreed")
    press("b", "overlaps")
    press("s", "Agreed")

    # An edit that hasn't been read makes y search twice.
    with open("family.txt", "a") as file:
        file.write("\nplace Camp")
    lines.append("place Camp")
    press("y", f"{len(lines) + 1}.")
    with open("family.txt") as file:
        saved = file.read().splitlines()
    assert saved[: len(lines)] == lines and len(saved) > len(lines)
    assert all(line.startswith("swap Agreed | ") for line in saved[len(lines) :])

    os.write(keyboard, b"q")
    try:
        while os.read(keyboard, 65536):
            pass
    except OSError:
        pass  # On Linux, this is how a read says that the program has closed the terminal.
    assert program.wait(30) == 0
    errors = program.stderr.read()
    assert errors == b"", errors
finally:
    program.kill()
