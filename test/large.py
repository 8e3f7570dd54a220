#!/usr/bin/env python3
"""Runs the built program, $PROGRAM, on a survey far larger than a field season's.

It reorders the column and records a contact on a pseudo-terminal, and then checks the saved file
and the report against answers that are worked out here.
"""
import fcntl
import json
import os
import pty
import random
import signal
import struct
import subprocess
import termios
import time

signal.alarm(120)
rng = random.Random(1)
codes = [f"U{n}" for n in range(500)]
stations = [
    {
        "name": f"S{n}",
        "latitude": 58,
        "longitude": -5,
        "contacts": [dict(zip(["upper", "lower"], rng.sample(codes, 2))) for _ in range(3)],
    }
    for n in range(10_000)
]
with open("survey.json", "w") as file:
    json.dump({"column": [{"code": code} for code in codes], "stations": stations}, file)

keyboard, terminal = pty.openpty()
fcntl.ioctl(terminal, termios.TIOCSWINSZ, struct.pack("4H", 24, 80, 0, 0))
modes = termios.tcgetattr(keyboard)
program = subprocess.Popen([os.environ["PROGRAM"], "survey.json"], stdin=terminal, stdout=terminal)
os.close(terminal)

screen = b""
while b"Stations" not in screen:
    screen += os.read(keyboard, 4096)

started = time.monotonic()
keys = b"cU7\rU70\r2YYY3q"
os.write(keyboard, keys)
try:
    while os.read(keyboard, 4096):
        pass
except OSError:
    pass  # On Linux, this is how a read says that the program has closed the terminal.

assert program.wait() == 0
assert termios.tcgetattr(keyboard) == modes, "the terminal wasn't put back"
print(f"{(time.monotonic() - started) / len(keys) * 1000:.0f} ms for each key")

stations[-1]["contacts"].append({"upper": "U7", "lower": "U70"})
codes.insert(3, codes.pop(0))
with open("survey.json") as file:
    saved = json.load(file)
assert [unit["code"] for unit in saved["column"]] == codes
assert saved["stations"] == stations

expected = []
for station in stations:
    inversions = [
        f"  {contact['upper']} over younger {contact['lower']}"
        for contact in station["contacts"]
        if codes.index(contact["upper"]) < codes.index(contact["lower"])
    ]
    if inversions:
        expected += ["", f"Station {station['name']} at 58, -5"] + inversions

report = subprocess.check_output([os.environ["PROGRAM"], "survey.json", "--report"], text=True)
assert report.splitlines()[1:] == expected
