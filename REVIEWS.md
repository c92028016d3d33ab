# Reviews

## 2027-01-07, of 76872b6
**No bug found.** All of this was tried on the built program:
- The 23 given cases, and 4,000 dry runs compared mail for mail with a separate model. Those ran over
  four nights with a state file and a summary, with repeats, ties, offsets, future events, moved
  modems and odd node names.
- Odd addresses, options, rosters, times and counts, and the edges at 24 hours, 48 hours and 30 days.
- A relay that hangs up, puts off, refuses or talks nonsense at each step, with and without
  pipelining, and a digest over its size limit. Nobody had two mails accepted, and every miss was
  reported. TLS and logins weren't tried.
- State files and mailboxes that are links, pipes, devices or each other, and a save that runs out
  of room. In 150 rounds of eight runs at once on one state file, no event was lost without exit 2.
- Ten million lines (9 s, 2.4 GB), 500,000 nodes, 50,000 technicians, 30,000 logs, two million
  damaged lines and a line of 200 MB. Only the first took over 5 s.

### For the owner to decide
Each of these was seen, and could hurt a user. Most are deliberate, and are in NOTES.md or README.md.
The worst come first.
1. **With `--state`, a skipped event is lost for good unless its log is given again.** A `31/32 lost
   17` dated 5 seconds after the run is skipped with a warning. The next night's run exits 0, and its
   digest says "0 reduced". If a `restored` line is skipped, the healthy modem stays listed. Should
   the nightly command also take the previous day's log?
2. **Technicians aren't told when the data is known to be short.** If the state file is missing, or a
   log is empty or cut off, the engineer gets a warning and exit 1. But the digest says "0 modems on
   reduced bonding", with no "may be incomplete". Should the mails say so?
3. **A log that's given a night late is partly ignored, with exit 0.** A modem loses 17 on Jan 3, gets
   it back on Jan 4 and loses 4 on Jan 5. If Jan 4's log is only given on Jan 6, the digest says "for
   3d 15h  lost 1 of 4, 17", where one run on all the logs says "for 39h 00m  lost 4". Should ignored
   events be counted for the engineer?
4. **A roster that's wrong but well formed passes with exit 0,** as long as some row has each node.
   A second technician's row for `n1`, `"N1,N2"`, or `N1` with a zero-width space gets them a digest
   with no modems. A row that's commented out with `#` is still mailed. A file that's cut off at
   `bo@x.exam` has that digest addressed there. Should the engineer hear of rows that match no modem?
5. **A supervisor who is also in the roster never gets the summary,** and every run exits 1. This is
   NOTES.md's open question.
6. **A relay that hangs after its hello costs 15 minutes for each technician,** so a roster of 100
   would run into the next night. Should the run stop after the first?
7. **The order of the logs decides a tie between them.** With a loss at the end of x.log.1 and its
   repair in the same second of x.log, `x.log*` lists the healthy modem. README.md says that logs may
   be given "in any order".
8. **After exit 3, a summary that's sent with a shortened roster is marked wrongly.** It has "(not in
   the roster)" on nodes that do have a technician. README.md gives a way round it.
9. **README.md's advice on a closed pipe holds only if the reader exits at once,** as `head` does.
   Piped to a command that printed one line and exited a second later, a run mailed all 50
   technicians. The advice would have 48 or 49 of them mailed again.
10. **`--dry-run logs/*.log` replaces the first log if it's empty,** and exits 0, so the warning
    about that empty log is lost.

### What's called proved
In a scratch copy, these five slips together still passed `stet prove`. README.md now calls those
parts only tested.
- The check that a failed save left the state file untouched was reversed.
- A command line that can't be parsed exited with 0.
- "May be incomplete" was left out when one line was skipped.
- A heading's "of N modems in the logs" gave the offline count.
- The helper that writes "N modems" halved the number, and so the summary's total.
