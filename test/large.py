#!/usr/bin/env python3
"""Runs the built program, $PROGRAM, on a large operator's day, and checks who is told of what.
An argument sets the number of modems, each of which has four events. A storm adds a tenth as
many again, all of them reduced and on one node."""
import collections
import mailbox
import os
import subprocess
import sys

MODEMS = int(sys.argv[1]) if len(sys.argv) > 1 else 250_000
STORM = range(MODEMS, MODEMS + MODEMS // 10)
NODES, TECHNICIANS = 5000, 400
LAST_EVENTS = ["0/32 status", "29/32 lost 3"] + ["32/32 restored 1,2"] * 8


def node_of(modem):
    return 7 if modem in STORM else modem % NODES


def last_event(modem):
    return LAST_EVENTS[1 if modem in STORM else modem // NODES % len(LAST_EVENTS)]


with open("roster.csv", "w") as roster:
    roster.write("node,email\n")
    roster.writelines(f"N{node},t{node % TECHNICIANS}@x.example\n" for node in range(NODES))

# The last events come first, so the program has to put them in order.
with open("day.log", "w") as log:
    for hour, event in [(20, None), (1, "32/32 status"), (9, "30/32 lost 2"), (8, "31/32 lost 1")]:
        log.writelines(
            f"2027-01-06T{hour:02}:{modem % 60:02}:00Z N{node_of(modem)} {modem:012x} "
            f"{event or last_event(modem)}\n"
            for modem in range(STORM.stop)
        )

options = "--roster roster.csv --from noc@x.example --now 2027-01-06T23:00:00Z --dry-run out.mbox"
command = [os.environ["PROGRAM"], *options.split(), "--supervisor", "sue@x.example", "day.log"]
subprocess.run(command, check=True, timeout=300)

on_node = collections.defaultdict(list)
for modem in range(STORM.stop):
    on_node[node_of(modem)].append(modem)


def expected_section(node):
    modems = on_node[node]
    reduced = sorted((modem % 60, modem) for modem in modems if last_event(modem).startswith("29/"))
    offline = sum(last_event(modem).startswith("0/") for modem in modems)
    counts = f"{len(reduced)} reduced, {offline} offline, of {len(modems):,} modems"
    yield ""
    yield f"Node N{node}: {counts} in the logs"
    for minute, modem in reduced:
        hours, minutes = divmod(15 * 60 - minute, 60)
        mac = modem.to_bytes(6, "big").hex(":")
        yield f"  {mac}  29/32  for {hours}h {minutes:02}m  lost 1, 2, 3"


*mails, summary = mailbox.mbox("out.mbox")
assert [mail["To"] for mail in mails] == [f"t{number}@x.example" for number in range(TECHNICIANS)]
for number, mail in enumerate(mails):
    nodes = range(number, NODES, TECHNICIANS)
    expected = [line for node in nodes for line in expected_section(node)]
    assert mail.get_payload(decode=True).decode().splitlines()[1:] == expected, mail["To"]

# The summary has the digests' own headings.
lines = [line for mail in mails for line in mail.get_payload(decode=True).decode().splitlines()]
headings = [line for line in lines if line.startswith("Node ")]
ranked = sorted((-int(line.split()[2]), line.split(":")[0], line) for line in headings)
expected = [line for count, _, line in ranked if count != 0]
assert summary["To"] == "sue@x.example"
assert summary.get_payload(decode=True).decode().splitlines()[2:] == expected
total = sum(line.startswith("  ") for line in lines)
assert f" 2027-01-06: {total:,} modems " in summary["Subject"], summary["Subject"]
