#!/usr/bin/env python3
"""Runs the built program, $PROGRAM, for two nights on a plant of a million modems, and kills it
while it saves the second. An argument sets the number of modems."""
import filecmp
import mailbox
import os
import shutil
import subprocess
import sys
import time

MODEMS = int(sys.argv[1]) if len(sys.argv) > 1 else 1_000_000
NODES, TECHNICIANS = 5000, 400
EVENTS = ["0/32 status", "30/32 lost 1,2"] + ["32/32 status"] * 17 + ["31/32 lost 9"]


def write_log(name, day, modems, step):
    with open(name, "w") as log:
        log.writelines(
            f"2027-01-{day:02}T08:{modem % 60:02}:00Z N{modem % NODES} {modem:012x} "
            f"{EVENTS[(modem // NODES + step) % len(EVENTS)]}\n"
            for modem in modems
        )


def command(day, *arguments):
    options = f"--roster roster.csv --from noc@x.example --now 2027-01-{day:02}T23:00:00Z"
    return [os.environ["PROGRAM"], *options.split(), "--dry-run", "out.mbox", *arguments]


def run(day, *arguments, exit_code=0):
    result = subprocess.run(command(day, *arguments), capture_output=True, text=True, timeout=300)
    assert result.returncode == exit_code, result
    return result.stdout


def digests():
    return [(mail["To"], mail.get_payload(decode=True)) for mail in mailbox.mbox("out.mbox")]


with open("roster.csv", "w") as roster:
    roster.write("node,email\n")
    roster.writelines(f"N{node},t{node % TECHNICIANS}@x.example\n" for node in range(NODES))
write_log("first.log", 4, range(MODEMS), 0)
write_log("second.log", 6, range(0, MODEMS, 7), 1)
saving = ["--state", "plant.state", "--save"]

first = [EVENTS[modem // NODES % len(EVENTS)] for modem in range(MODEMS)]
reduced = sum("lost" in event for event in first)
offline = sum(event.startswith("0/") for event in first)
summary = f"saved {MODEMS:,} modems ({reduced} reduced, {offline} offline) to plant.state"
assert run(4, *saving, "first.log", exit_code=1).splitlines()[0] == summary
shutil.copy("plant.state", "old.state")

run(6, "first.log", "second.log")
expected = digests()
run(6, *saving, "second.log", exit_code=1)  # There's a gap, since January 5 has no log.
assert digests() == expected
shutil.copy("plant.state", "new.state")

# A save begins by making hidden files beside the state, and the kill comes as soon as there's one.
shutil.copy("old.state", "plant.state")
names = set(os.listdir())
with subprocess.Popen(command(6, *saving, "second.log"), stdout=subprocess.DEVNULL) as program:
    while program.poll() is None and set(os.listdir()) == names:
        time.sleep(0.001)
    program.kill()

is_old = filecmp.cmp("plant.state", "old.state", shallow=False)
assert is_old or filecmp.cmp("plant.state", "new.state", shallow=False)
run(6, *saving, "second.log", exit_code=1 if is_old else 0)
assert digests() == expected
