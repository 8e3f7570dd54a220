#!/usr/bin/env python3
"""Runs the built program, $PROGRAM, on a survey far larger than a field season's.

It reorders the column and records and classifies contacts on a pseudo-terminal, and then checks the
saved file, the report and the map against answers that are worked out here. Next it removes the
station at the end of the inversions, and merges two units. It then works with the file changed
under it, since only the built program has its limits on where a spare may go enforced. Last,
it starts again, and is told of that spare.
"""
import fcntl
import json
import os
import pty
import random
import signal
import struct
import subprocess
import termios
import time

signal.alarm(120)
rng = random.Random(1)
codes = [f"U{n}" for n in range(500)]
stations = [
    {
        "name": f"S{n}",
        "latitude": 58,
        "longitude": -5,
        "contacts": [dict(zip(["upper", "lower"], rng.sample(codes, 2))) for _ in range(3)],
    }
    for n in range(10_000)
]
explaining = ["fault", "intrusive", "overturned"]
for station in stations[100:]:
    for contact in station["contacts"]:
        if rng.random() < 0.5:
            contact["kind"] = rng.choice(explaining + ["depositional"])
        if rng.random() < 0.5:
            contact["note"] = f'{rng.randrange(100)}" gouge \\ grès'
with open("survey.json", "w") as file:
    json.dump({"column": [{"code": code} for code in codes], "stations": stations}, file)

os.mkdir("home")
home = os.path.abspath("home")


def work(keys, meddles=False, spare_name=None):
    """Types the keys, and returns the exit code and all that was printed after the first screen."""
    keyboard, terminal = pty.openpty()
    fcntl.ioctl(terminal, termios.TIOCSWINSZ, struct.pack("4H", 24, 80, 0, 0))
    modes = termios.tcgetattr(keyboard)
    program = subprocess.Popen(
        [os.environ["PROGRAM"], "survey.json"],
        stdin=terminal,
        stdout=terminal,
        stderr=terminal,
        env={**os.environ, "HOME": home},
    )
    os.close(terminal)

    screen = b""
    while b"quit" not in screen:
        screen += os.read(keyboard, 4096)
    assert (b"unsaved" in screen) == (spare_name is not None)
    assert spare_name is None or spare_name.encode() in screen
    if meddles:
        with open("survey.json", "a") as file:
            file.write("\n")

    started = time.monotonic()
    os.write(keyboard, keys)
    printed = b""
    try:
        while piece := os.read(keyboard, 4096):
            printed += piece
    except OSError:
        pass  # On Linux, this is how a read says that the program has closed the terminal.

    exit_code = program.wait()
    assert termios.tcgetattr(keyboard) == modes, "the terminal wasn't put back"
    print(f"{(time.monotonic() - started) / len(keys) * 1000:.0f} ms for each key")
    return exit_code, printed.decode()


def check_saved(path):
    with open(path) as file:
        saved = json.load(file)
    assert [unit["code"] for unit in saved["column"]] == codes
    assert saved["stations"] == stations


def status(contact):
    if codes.index(contact["upper"]) > codes.index(contact["lower"]):
        return "normal"
    return "explained" if contact.get("kind") in explaining else "open"


def line(contact):
    kind = f" [{status(contact)}: {contact['kind']}]" if "kind" in contact else ""
    note = f"; note: {contact['note']}" if "note" in contact else ""
    return f"  {contact['upper']} over younger {contact['lower']}{kind}{note}"


def printed_by(option):
    return subprocess.check_output([os.environ["PROGRAM"], "survey.json", option], encoding="utf-8")


exit_code, _ = work(b"cU7\rU70\rkdepo\rwet\r2YYY3\x1b[BkFault\r\rkdike\r\r\x7f\x7f\r\rq")
assert exit_code == 0 and os.listdir(home) == []

stations[-1]["contacts"].append({"upper": "U7", "lower": "U70", "kind": "depositional", "note": "wet"})
codes.insert(3, codes.pop(0))
contacts = [(station, contact) for station in stations for contact in station["contacts"]]
inverted = [contact for _, contact in contacts if status(contact) != "normal"]
inverted[0]["kind"], inverted[1]["kind"] = "fault", "intrusive"
check_saved("survey.json")

first, last = [], ["", "Explained stations"]
for station in stations:
    inversions = [contact for contact in station["contacts"] if status(contact) != "normal"]
    if inversions:
        part = first if "open" in map(status, inversions) else last
        part += ["", f"Station {station['name']} at 58, -5", *map(line, inversions)]

summary, *report = printed_by("--report").splitlines()
still_open = sum(status(contact) == "open" for contact in inverted)
assert f": {still_open:,} open of {len(inverted):,} inversions at " in summary
assert report == first + last

assert json.loads(printed_by("--geojson"))["features"] == [
    {
        "type": "Feature",
        "geometry": {"type": "Point", "coordinates": [-5, 58]},
        "properties": {
            "station": station["name"],
            "upper_name": "",
            "lower_name": "",
            "kind": "unclassified",
            "note": "",
            "status": status(contact),
            **contact,
        },
    }
    for station, contact in contacts
]

# Enter goes to the station at the end of the list. Once that's removed, k is on the new last row.
exit_code, _ = work(b"3\x1b[F\rxno\rxnope\r\x7f\x7f\rxyes\r\r3kdepo\r\rq")
assert exit_code == 0
*_, kept, removed = [s for s in stations if f"Station {s['name']} at 58, -5" in last]
stations.remove(removed)
[contact for contact in kept["contacts"] if status(contact) != "normal"][-1]["kind"] = "depositional"
check_saved("survey.json")

# The oldest unit can't be merged into one that it has a contact with, but can into any other.
merged = codes[0]
pairs = [(c["upper"], c["lower"]) for station in stations for c in station["contacts"]]
met = {code for pair in pairs if merged in pair for code in pair}
neighbor = min(met - {merged})
target = next(code for code in reversed(codes) if code not in met)
exit_code, _ = work(f"2m{neighbor}\ryes\r\x15{target}\ryes\r3q".encode())
assert exit_code == 0
codes.remove(merged)
for station in stations:
    for contact in station["contacts"]:
        contact.update({side: target for side in ["upper", "lower"] if contact[side] == merged})
check_saved("survey.json")

exit_code, printed = work(b"cU8\rU80\r2YYY3q", meddles=True)
[name] = os.listdir(f"{home}/unsaved-surveys")
spare = f"{home}/unsaved-surveys/{name}"
assert exit_code == 1 and spare in printed and '"column"' not in printed
check_saved("survey.json")

stations[-1]["contacts"].append({"upper": "U8", "lower": "U80"})
codes.insert(3, codes.pop(0))
check_saved(spare)

exit_code, _ = work(b"3k\x03", spare_name=name)
assert exit_code == 130 and os.listdir(f"{home}/unsaved-surveys") == [name]
check_saved(spare)
