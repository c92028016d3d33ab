# Notes

## Open questions
- **What is the operator's line format?** SPEC.md names it but gives no description or sample, so
  the tool reads a format of our own, which README.md describes. Check it against a real log before
  the first run. Only `parse_event` in src/events.stet knows how a line is laid out.
- **Does going offline restart "how long it has been reduced"?** We say yes: the time counts from
  the start of the modem's latest unbroken stretch of reduced bonding.
- **Should a modem that was reduced yesterday, and logged nothing today, be listed?** The tool knows
  only the logs that it's given, so it isn't. Passing the earlier logs too brings it back.

## Rules that must always hold
1. A modem is listed if and only if its last known bonded count is below its provisioned count and
   above zero.
2. A modem at zero is counted as offline, and isn't listed.
3. A modem counts once for its node, however many channels it lost.
4. No technician gets more than one mail from a run.
5. A technician's mail covers the nodes that the roster gives them, and no others.
6. The engineer is told of every node that's in the logs but not in the roster.
7. A dry run mails nobody.
