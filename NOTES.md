# Notes

## Open questions
None.

## Rules that must always hold
1. A modem is listed if and only if its last known bonded count is below its provisioned count and
   above zero.
2. A modem at zero is counted as offline, and isn't listed.
3. A modem counts once for its node, however many channels it lost.
4. No technician gets more than one mail from a run.
5. A technician's mail covers the nodes that the roster gives them, and no others.
6. The engineer is told of every node that the roster lacks, if it's in the logs or a remembered
   modem on it is still reduced.
7. A dry run mails nobody.
8. A run that exits with 0 or 1 has sent or written every technician's digest, whole, and the
   summary too, if `--supervisor` names an address that isn't in the roster.
9. Nobody is mailed from logs that hold no usable event.
10. A log line that's dated after the digest's time or before 2010, or has more channels bonded than
    provisioned, never changes which modems are listed, or what's said of them.
11. Exit code 0 means that no log was empty or ended in mid-line, that no line was skipped, that the
    run didn't start afresh, that no summary was left out, and that the logs weren't stale and left
    no gap after the remembered events.
12. Night by night, a digest says of each node just what one run given all those nights' usable
    events would, unless an event arrived older than its modem's remembered one.
13. Repeating a run, with the same logs and `--now`, gives the same digests.
14. Exit 2, or a dry run without `--save`, leaves the state file untouched. A killed run leaves the
    old file or the new one, whole.
15. No remembered modem is ever forgotten, whatever the roster.
16. A run that's to save its state delivers nothing until it has.
17. If a save fails, and the state file was or may have been replaced, the run delivers nothing and
    exits 3.
18. The summary's counts for a node are those that its digests give, and its subject's total is the
    sum of its reduced counts.
19. Without `--supervisor` there's no summary, and a run is just as if the option didn't exist.
20. A dry run that finds anyone else's mail in its mailbox leaves that file untouched.

## Other rules that a user would notice
- Without `--state`, a modem that's in none of the given logs isn't listed, even if it was reduced
  yesterday. With it, "in the logs" in a digest or a warning includes the remembered ones.
- An event that's older than its modem's remembered last event is silently ignored, and one with
  the same time counts as the later. An ignored event is still a usable one, and its node is still
  checked against the roster.
- "May be incomplete" counts only the lines of the given logs, and not an earlier night's.
- A state file is refused if it can't be read, wasn't saved by this program, is empty, damaged or
  cut short, is also the mailbox, or holds an event that's dated after the digest's time.
- A state file is used as it is, even if it remembers an event from before 2010, or one with more
  channels bonded than provisioned. The latter counts as full bonding.
- If another run saves the state file after this one has read it, this one can't save, and exits 2.
  So neither's events are lost without a word.
- A duration is in days and hours from 48 hours on, rounded down. "Last seen" takes more than 24
  hours since the last event, and "not seen for 30 days" more than 30 times that.
- A modem's last known state is its event with the latest time, to the microsecond. In a tie, the
  later line wins, with the files taken in the order given.
- A modem that moves to another node counts only for the new one.
- Node names have to match the roster's exactly, including their case.
- A modem's lost channels are those lost and not restored since it last had full bonding. The counts
  overrule them, so if the logs name more than are missing, the digest says "lost 1 of 2, 3".
- A duration counts from the modem's first reduced event since it last had full bonding, or since
  its events begin. Going offline doesn't restart it, and time offline before that event isn't
  counted.
- A duration is exact only if that first event lost every channel that it shows missing. Otherwise,
  as with a `status` or `restored` line, it's "at least".
- A damaged log line is reported and skipped, and every digest says that it may be incomplete.
- A log that holds nothing besides blank lines and comments is named to the engineer, and the
  digests don't mention it. If no log has a usable event, the run gives its warnings and stops.
  Such logs aren't also called stale, however old the remembered events are.
- A log whose last line has no LF, whatever that line holds, is reported as "may be cut off", and
  the digests don't mention it. An event on that line is read as `status`, and a damaged one is
  skipped.
- A damaged line's node is checked against the roster too, if a MAC address follows it, or if it
  stands between a time and another word.
- An event that's dated after the digest's time is a damaged line. One at exactly that time counts.
  Without `--now`, the digest's time is taken once, just before the logs are read.
- Any mistake in the roster stops the run, and so does a second `--roster`, `--state` or
  `--supervisor`. If another option is repeated, its last value is used.
- Addresses that differ only in case are one technician. Two aliases of one mailbox are two. The
  supervisor's address is compared with the roster's in the same way.
- A supervisor who is in the roster gets only their digest. The engineer is told that the summary
  was left out, and the run exits 1.
- A technician with nothing to fix still gets a digest.
- A digest has its nodes in the roster's order, and each node's longest-reduced modems first. Its
  times and its subject's date are in UTC.
- The summary has each node with a reduced modem, remembered or not. The most reduced modems come
  first, and ties go by the name's bytes, so N10 is before N2. It's sent even if there's no such
  node, or the roster has no rows.
- The summary is the last mail, and a failed one is reported in a digest's words. It's tried even if
  a digest failed, unless the relay's failure has stopped the run.
- A mail that certainly wasn't delivered, and that the relay didn't refuse for good, gets three
  tries, some seconds apart. One that may have been delivered is reported, and is never sent again.
- One refused mail doesn't stop the others. If the relay itself is down, refuses the login, or wants
  one before it hears of any recipient, the run stops and names everyone who wasn't mailed. A login
  that's refused for good is tried only once.
- A relay that greets us and then hangs, or puts off every mail, is tried for each technician. A
  hang costs 10 to 15 minutes for each of them.
- A dry run replaces any empty file, so `--dry-run logs/*.log` replaces the first log if that's
  empty.
- Someone else's message in a mailbox is known by a line that begins with `From `, but not with
  `From dry-run `, or by a header field that follows a blank line, as when it has no separator.
- The mailbox is looked at before the state is saved, and again just before it's written. Mail that
  only the second look finds gives exit 3. The file isn't locked, so mail that's added after that
  look is lost.
- A closed output pipe ends the run. So with `| head -1`, two technicians are mailed, and only one
  of them is named. With `--state`, the line about saving comes first, so one is mailed, unnamed.
- If standard output can't be written, as on a full disk, the digests are still delivered, and a run
  that would have exited with 0 exits with 101.
