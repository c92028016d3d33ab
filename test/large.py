#!/usr/bin/env python3
"""Runs the built program, $PROGRAM, on a large operator's day, and checks who is told of what.
An argument sets the number of modems, each of which has four events."""
import collections
import mailbox
import os
import re
import subprocess
import sys

MODEMS = int(sys.argv[1]) if len(sys.argv) > 1 else 250_000
NODES, TECHNICIANS = 5000, 400
LAST_EVENTS = ["0/32 status", "29/32 lost 3"] + ["32/32 restored 1,2"] * 8


def last_event(modem):
    return LAST_EVENTS[modem // NODES % len(LAST_EVENTS)]


with open("roster.csv", "w") as roster:
    roster.write("node,email\n")
    roster.writelines(f"N{node},t{node % TECHNICIANS}@x.example\n" for node in range(NODES))

# The last events come first, so the program has to put them in order.
with open("day.log", "w") as log:
    for hour, event in [(20, None), (1, "32/32 status"), (9, "30/32 lost 2"), (8, "31/32 lost 1")]:
        log.writelines(
            f"2027-01-06T{hour:02}:{modem % 60:02}:00Z N{modem % NODES} {modem:012x} "
            f"{event or last_event(modem)}\n"
            for modem in range(MODEMS)
        )

options = "--roster roster.csv --from noc@x.example --now 2027-01-06T23:00:00Z --dry-run out.mbox"
subprocess.run([os.environ["PROGRAM"], *options.split(), "day.log"], check=True, timeout=300)

expected = collections.defaultdict(list)
for modem in range(MODEMS):
    if last_event(modem).startswith("29/"):
        expected[f"t{modem % NODES % TECHNICIANS}@x.example"].append(modem)

mails = list(mailbox.mbox("out.mbox"))
assert sorted(mail["To"] for mail in mails) == sorted(expected) and len(mails) == TECHNICIANS
for mail in mails:
    body = mail.get_payload(decode=True).decode()
    macs = re.findall(r"^  (\S+)  29/32  for \d+h \d\dm  lost 1, 2, 3$", body, re.MULTILINE)
    assert sorted(int(mac.replace(":", ""), 16) for mac in macs) == expected[mail["To"]]
    assert body.count("\n  ") == len(macs)
