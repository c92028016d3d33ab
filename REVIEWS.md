# Reviews
The owner has decided on gaps 1 to 18 below. Gaps 11 to 15 are closed, and the others stay as the
program works.

## 2027-01-07, of 76872b6
**No bug found.** All of this was tried on the built program:
- The 23 given cases, and 4,000 dry runs compared mail for mail with a separate model. Those ran over
  four nights with a state file and a summary, with repeats, ties, offsets, future events, moved
  modems and odd node names.
- Odd addresses, options, rosters, times and counts, and the edges at 24 hours, 48 hours and 30 days.
- A relay that hangs up, puts off, refuses or talks nonsense at each step, with and without
  pipelining, and a digest over its size limit. Nobody had two mails accepted, and every miss was
  reported. TLS and logins weren't tried.
- State files and mailboxes that are links, pipes, devices or each other, and a save that runs out
  of room. In 150 rounds of eight runs at once on one state file, no event was lost without exit 2.
- Ten million lines (9 s, 2.4 GB), 500,000 nodes, 50,000 technicians, 30,000 logs, two million
  damaged lines and a line of 200 MB. Only the first took over 5 s.

### For the owner to decide
Each of these was seen, and could hurt a user. Most are deliberate, and are in NOTES.md or README.md.
The worst come first.
1. **With `--state`, a skipped event is lost for good unless its log is given again.** A `31/32 lost
   17` dated 5 seconds after the run is skipped with a warning. The next night's run exits 0, and its
   digest says "0 reduced". If a `restored` line is skipped, the healthy modem stays listed. Should
   the nightly command also take the previous day's log?
2. **Technicians aren't told when the data is known to be short.** If the state file is missing, or a
   log is empty or cut off, the engineer gets a warning and exit 1. But the digest says "0 modems on
   reduced bonding", with no "may be incomplete". Should the mails say so?
3. **A log that's given a night late is partly ignored, with exit 0.** A modem loses 17 on Jan 3, gets
   it back on Jan 4 and loses 4 on Jan 5. If Jan 4's log is only given on Jan 6, the digest says "for
   3d 15h  lost 1 of 4, 17", where one run on all the logs says "for 39h 00m  lost 4". Should ignored
   events be counted for the engineer?
4. **A roster that's wrong but well formed passes with exit 0,** as long as some row has each node.
   A second technician's row for `n1`, `"N1,N2"`, or `N1` with a zero-width space gets them a digest
   with no modems. A row that's commented out with `#` is still mailed. A file that's cut off at
   `bo@x.exam` has that digest addressed there. Should the engineer hear of rows that match no modem?
5. **A supervisor who is also in the roster never gets the summary,** and every run exits 1. This is
   NOTES.md's open question.
6. **A relay that hangs after its hello costs 15 minutes for each technician,** so a roster of 100
   would run into the next night. Should the run stop after the first?
7. **The order of the logs decides a tie between them.** With a loss at the end of x.log.1 and its
   repair in the same second of x.log, `x.log*` lists the healthy modem. README.md says that logs may
   be given "in any order".
8. **After exit 3, a summary that's sent with a shortened roster is marked wrongly.** It has "(not in
   the roster)" on nodes that do have a technician. README.md gives a way round it.
9. **README.md's advice on a closed pipe holds only if the reader exits at once,** as `head` does.
   Piped to a command that printed one line and exited a second later, a run mailed all 50
   technicians. The advice would have 48 or 49 of them mailed again.
10. **`--dry-run logs/*.log` replaces the first log if it's empty,** and exits 0, so the warning
    about that empty log is lost.

### What's called proved
In a scratch copy, these five slips together still passed `stet prove`. README.md now calls those
parts only tested.
- The check that a failed save left the state file untouched was reversed.
- A command line that can't be parsed exited with 0.
- "May be incomplete" was left out when one line was skipped.
- A heading's "of N modems in the logs" gave the offline count.
- The helper that writes "N modems" halved the number, and so the summary's total.

## 2027-01-07, second review, of 09d959a
**No bug found.** This looked where the first review didn't, on a build from `stet release`:
- TLS by STARTTLS and on port 465, with expired, misnamed and untrusted certificates, a bad
  `SSL_CERT_FILE`, a stalled handshake and a reply slipped in before it. Logins by PLAIN and LOGIN,
  with odd passwords and the wrong host. No password or mail went out unencrypted or to a bad peer.
- 296 pairings of an SMTP step and a reply, over TLS. Also 3,000 technicians with 64 file
  descriptors, a digest of 300,000 modems that's read slowly or cut off, and the TLS helper killed
  or missing. Nobody had two mails accepted, and every miss was reported.
- 1,410 dry runs with `--save`, each with an error or a kill at one system call. The state file was
  always the old one or the new one, and exit 2 always left the old one.
- A log that's appended to, rotated, truncated or copied over while it's read, and a state file
  that's removed or replaced during a run. Compressed and UTF-16 logs, and a mailbox given as a log.
- State files with six million modems, a million lost channels, the year 0 and the largest counts.
  Each read back the same, in under 5 s. Every Unicode character in a node's name.
- 150 histories full of ties, comparing one run with four nights, with overlapping nights, with a
  repeat, and with the log given twice. The mails were the same.
- Closed, full, slow and non-blocking output, file names that aren't UTF-8, `--option=value`, and
  running the program through a link or under `flock`.

### For the owner to decide
These add to the ten above. Each was seen, and none breaks a written rule. The worst come first.

11. **A stale log mails an all-clear, with exit 0.** If the export is stuck, and a run on Jan 6 is
    given Dec 1's log again, the digest says "0 modems on reduced bonding at 2027-01-06". Only a
    listed modem gets a "last seen", so nothing shows that the data is five weeks old. Should the
    engineer be told when the logs' newest event is over a day old?
12. **README.md's "restore a copy" of a damaged state file loses the nights since that copy.** With
    Jan 4's copy and Jan 6's log, a modem that was repaired on Jan 5 is listed, one that failed on
    Jan 5 isn't, and the run exits 0. Giving Jan 5's log too gets it right, but README.md doesn't
    say to. Should it?
13. **A clock that's wrong towards the past hides a modem, with exit 0.** `32/32 status` today and
    then `31/32 lost 17` dated 1970-01-01 give "0 reduced". With that line alone, the modem is
    listed "for 20824d 22h". Should so old an event be reported, as a future one is?
14. **A dry run destroys mail that was added to an earlier dry run's mailbox.** A real message that
    was appended to the file was gone after the next dry run, which exited 0. Should a mailbox that
    holds anyone else's mail be refused?
15. **Impossible counts are taken as full bonding.** After `31/32 lost 17`, a garbled `30/3 lost 18`
    takes the modem off the list, with exit 0. Should a bonded count above the provisioned one be
    reported?
16. **One run with a mistyped `--now` can spoil the state file.** With 2028 for 2027, a line that's
    wrongly dated 2028 is saved, with exit 0. The next run exits 2, without naming the modem, and
    the file has to be restored or rebuilt. Should a run that saves refuse a `--now` in the future?
17. **A retired modem keeps its old trouble.** One that lost 17 on Jan 4, was retired by a `0/32
    status` line, and lost 4 on another node on June 1, reads "for 148d 15h  lost 1 of 4, 17" three
    hours later. Should a move, or 30 days offline, start it afresh?
18. **Logs that are joined by `cat` can lose an event, with exit 0.** If one ends in a comment with
    no LF, the next one's first line becomes part of that comment. Named separately, they're safe.

Three small things hurt nobody:
- Only some numbers have commas, as in `saved 6,000,001 modems (120000 reduced, 0 offline)`.
- NOTES.md says that a relay that greets us and then hangs is tried for each technician. A hang in
  the TLS handshake stops the run after 40 s instead, and names everyone who wasn't mailed.
- A recipient who's put off with `452 4.5.3` is offered six times, where NOTES.md says three tries.
