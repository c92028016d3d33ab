# Notes

## Open questions
None.

## Rules that must always hold
1. A modem is listed if and only if its last known bonded count is below its provisioned count and
   above zero. One at zero is counted as offline.
2. A modem counts once for its node, however many channels it lost.
3. No technician gets more than one mail from a run. It covers the nodes that the roster gives them,
   and no others.
4. The engineer is told of every node that the roster lacks, if it's in the logs or a remembered
   modem on it is still reduced.
5. A dry run mails nobody. If it finds anyone else's mail in its mailbox, it leaves that file
   untouched.
6. Nobody is mailed from logs that hold no usable event.
7. A log line that's dated after the digest's time or before 2010, or has more channels bonded than
   provisioned, never changes which modems are listed, or what's said of them.
8. A run that exits with 0 or 1 has sent or written every technician's digest, whole, and the
   summary too, if `--supervisor` names an address that isn't in the roster.
9. Exit code 0 means that no log was empty or ended in mid-line, that no line was skipped, that the
   run didn't start afresh, that no summary was left out, and that the logs weren't stale and left
   no gap after the remembered events.
10. Night by night, a digest says of each node just what one run given all those nights' usable
    events would, unless an event arrived older than its modem's remembered one. Repeating a run,
    with the same logs and `--now`, gives the same digests.
11. No remembered modem is ever forgotten, whatever the roster.
12. A run that's to save its state delivers nothing until it has. If the save fails, the run exits
    with 2 if the file is untouched, and with 3 if it was or may have been replaced. Any exit with
    2, or a dry run without `--save`, leaves the file untouched, and a killed run leaves the old one
    or the new one, whole.
13. The summary's counts for a node are those that its digests give, and its subject's total is the
    sum of its reduced counts.

## Other rules that a user would notice
**Options and the roster**
- Any mistake in the roster stops the run. If an option other than `--roster`, `--state` or
  `--supervisor` is repeated, its last value is used.
- Node names have to match the roster's exactly, including their case.
- Two aliases of one mailbox count as two people.

**Logs**
- Times are compared to the microsecond. An event at exactly the digest's time counts. Without
  `--now`, that time is taken once, just before the logs are read.
- A damaged line's node is checked against the roster if a MAC address follows it, or if it stands
  between a time and another word.
- A last line with no LF gets its log reported as "may be cut off", whatever that line holds. If
  it's damaged, it's also skipped.
- If no log has a usable event, the run gives its warnings before it stops. Such logs aren't also
  called stale, however old the remembered events are.

**The state file**
- Without `--state`, a modem that's in none of the given logs isn't listed, even if it was reduced
  yesterday. With it, "in the logs" in a digest or a warning includes the remembered ones.
- An event that's ignored, as older than its modem's remembered one, gets no warning. It still
  counts as a usable event, and its node is still checked against the roster.
- A state file is refused if it can't be read, wasn't saved by this program, is empty, damaged or
  cut short, is also the mailbox, or holds an event that's dated after the digest's time.
- A remembered event counts even if it's from before 2010, or has more channels bonded than
  provisioned. The latter is taken as full bonding.
- If another run saves the state file after this one has read it, this one can't save, and exits
  with 2. So neither's events are lost without a word.

**What the mails say**
- A technician with nothing to fix still gets a digest, and the summary is sent even if no node has
  a reduced modem, or the roster has no rows.
- Every mail says that it may be incomplete if a line of the given logs was skipped. An earlier
  night's skipped lines don't count, and no mail mentions a log that's empty or may be cut off.
- A digest has its nodes in the roster's order, and each node's longest-reduced modems first. Its
  times and its subject's date are in UTC.
- A modem that moves to another node counts only for the new one.
- A modem's lost channels are those lost and not restored since it last had full bonding. The counts
  overrule them, so if the logs name more than are missing, the digest says "lost 1 of 2, 3".
- A duration is rounded down, and leaves out any time offline before the modem's first reduced
  event. It's exact only if that event lost every channel that it shows missing. Otherwise, as with
  a `status` or `restored` line, it's "at least".
- In the summary, nodes with as many reduced modems go by their names' bytes, so N10 is before N2.

**Sending**
- A mail that certainly wasn't delivered, and that the relay didn't refuse for good, gets three
  tries, some seconds apart. A recipient who's put off with `452 4.5.3` is offered twice in each
  try, so six times in all. A mail that may have been delivered is reported, and isn't sent again.
- A failed summary is reported in a digest's words.
- The run stops, and names everyone who wasn't mailed, if the relay is down, hangs in the TLS
  handshake, refuses the login, or wants one before it hears of any recipient. A login that's
  refused for good is tried only once.
- A relay that greets us and then hangs, other than in that handshake, is tried for each technician,
  at a cost of 10 to 15 minutes each. One that puts off every mail is tried for each of them too.
- A closed output pipe ends the run. So with `| head -1`, two technicians are mailed, and only one
  of them is named. With `--state`, the line about saving comes first, so one is mailed, unnamed.
- If standard output can't be written, as on a full disk, the mails are still delivered.

**The mailbox**
- A dry run replaces any empty file, so `--dry-run logs/*.log` replaces the first log if that's
  empty.
- Someone else's message is known by a line that begins with `From `, but not with `From dry-run `,
  or by a header field that follows a blank line, as when it has no separator.
- The mailbox is looked at before the state is saved, and again just before it's written. Mail that
  only the second look finds gives exit code 3. The file isn't locked, so mail that's added after
  that look is lost.
