// Whole runs on logs with lines that have to be skipped.
import server/scenarios { CommandResult, read_file, run_command, write_file }
import ../events { Event }
import ../main { dry_run, log_of, saved_mails, saving, state_after, with_tool }
import ../modems { replay }
import ../samples { events_of }
import ../state_format { encode_state }

const bad_line_opening = "Modems on reduced bonding at 2027-01-06 23:00 UTC\n"
  + "This may be incomplete, because 1 log line couldn't be read.\n\n"
  + "Node N1: 1 reduced, 0 offline, of 1 modem in the logs\n"

test "a damaged line is reported, and the rest are used" with scenarios {
  with_tool(() => {
    write_file("more.log", "# comment\n{log_of(["08:00 N2 d 7/ lost 1", "08:00 N2 e 7/8 lost 1"])}")
    result = dry_run("more.log")
    expect result.exit_code == 1
    expect result.stderr.lines() == [
      "more.log:2: skipped: expected channel counts such as 30/32",
      "partial-digest: skipped 1 damaged line",
    ]
    expect saved_mails()[1].1.contains("00:00:00:00:00:0e")
    expect saved_mails().all(mail => mail.1.contains("1 log line couldn't be read"))
  })
}

test "an event from a wrong clock is skipped, and doesn't hide a modem" with scenarios {
  with_tool(() => {
    write_file(
      "clock.log",
      """
        2027-01-06T08:00:00Z N1 00:1a:2b:00:00:01 31/32 lost 17
        2028-01-06T09:00:00Z N1 00:1a:2b:00:00:01 32/32 status

        """,
    )
    result = dry_run("clock.log")
    expect result.exit_code == 1
    expect result.stderr.lines() == [
      "clock.log:2: skipped: the event is dated after the digest's time",
      "partial-digest: skipped 1 damaged line",
    ]
    expect saved_mails()[0].1.contains("  00:1a:2b:00:00:01  31/32  for 15h 00m  lost 17\n")
    expect saved_mails().all(mail => mail.1.contains("may be incomplete, because 1 log line "))
  })
}

test "logs with only future events stop the run, which still reports their nodes" with scenarios {
  with_tool(() => {
    at = each("2027-01-06T23:00:01Z", "2027-01-06T23:00:00.000001Z", "9999-12-31T23:59:59Z")
    write_file("clock.log", "{at} N9 00:1a:2b:00:00:01 31/32 lost 17\n")
    result = dry_run("clock.log")
    expect result.exit_code == 2 and read_file("out.mbox") is none
    expect result.stderr.lines() == [
      "clock.log:1: skipped: the event is dated after the digest's time",
      "partial-digest: node N9 is in the logs but not in the roster",
      "partial-digest: skipped 1 damaged line",
      "partial-digest: no line of the logs could be read",
    ]
  })
}

test "an event that's dated exactly --now counts" with scenarios {
  with_tool(() => {
    write_file("more.log", log_of(["08:00 N1 a 31/32 lost 17", "23:00 N1 a 32/32 restored 17"]))
    expect dry_run("more.log") == CommandResult { stdout: "wrote 2 digests to out.mbox\n" }
    expect saved_mails()[0].1.contains("Node N1: 0 reduced, 0 offline, of 1 modem ")
  })
}

test "without --now, an event is skipped if it's dated after the time of the run" with scenarios {
  with_tool(() => {
    write_file(
      "clock.log",
      """
        {Clock.now() - 2h} N1 00:1a:2b:00:00:01 31/32 lost 17
        {Clock.now() + 1m} N1 00:1a:2b:00:00:01 32/32 status

        """,
    )
    result = run_command("--roster roster.csv --from noc@x.example --dry-run out.mbox clock.log")
    expect result.exit_code == 1 and result.stderr.starts_with("clock.log:2: skipped: ")
    expect saved_mails()[0].1.contains("  31/32  for 2h 00m  lost 17\n")
  })
}

test "an event from an unset clock is skipped, and doesn't start a duration" with scenarios {
  with_tool(() => {
    write_file("roster.csv", "node,email\nN1,ann@x.example\n")
    unset = "1970-01-01T00:00:10Z N1 00:1a:2b:00:00:01 31/32 lost 17\n"
    write_file("day.log", "{unset}2027-01-06T08:00:00Z N1 00:1a:2b:00:00:01 30/32 lost 18\n")
    expect dry_run("day.log") == CommandResult {
      exit_code: 1,
      stdout: "wrote 1 digest to out.mbox\n",
      stderr: "day.log:1: skipped: the event is dated before 2010\n"
        + "partial-digest: skipped 1 damaged line\n",
    }

    expect saved_mails()[0].1
      == bad_line_opening
        + "  00:1a:2b:00:00:01  30/32  for at least 15h 00m  lost 18 and 1 unnamed channel\n"

    // Nor is it passed over in silence when there's a later event.
    write_file("day.log", "2027-01-06T08:00:00Z N1 00:1a:2b:00:00:01 32/32 status\n{unset}")
    result = dry_run("day.log")
    expect result.exit_code == 1 and result.stderr.starts_with("day.log:2: skipped: ")
  })
}

test "the first moment of 2010 is usable, and logs exactly 24 hours old aren't stale"
    with scenarios {
  with_tool(() => {
    write_file("roster.csv", "node,email\nN1,ann@x.example\n")
    write_file(
      "edge.log",
      """
        2027-01-05T23:00:00Z N1 00:1a:2b:00:00:01 31/32 lost 17
        2010-01-01T00:00:00Z N1 00:1a:2b:00:00:02 32/32 status

        """,
    )
    expect dry_run("edge.log") == CommandResult { stdout: "wrote 1 digest to out.mbox\n" }
  })
}

test "an event with impossible counts is skipped, and doesn't clear a modem" with scenarios {
  with_tool(() => {
    write_file("day.log", log_of(["08:00 N1 a 31/32 lost 17", "09:00 N1 a 30/3 lost 18"]))
    write_file("roster.csv", "node,email\nN1,ann@x.example\n")
    expect dry_run("day.log") == CommandResult {
      exit_code: 1,
      stdout: "wrote 1 digest to out.mbox\n",
      stderr: "day.log:2: skipped: more channels are bonded than provisioned\n"
        + "partial-digest: skipped 1 damaged line\n",
    }

    expect saved_mails()[0].1
      == "{bad_line_opening}  00:00:00:00:00:0a  31/32  for 15h 00m  lost 17\n"
  })
}

test "a garbled line doesn't clear a remembered modem" with scenarios {
  with_tool(() => {
    write_file("roster.csv", "node,email\nN1,ann@x.example\n")
    write_file("plant.state", state_after(["07:00 N1 a 32/32 status", "08:00 N1 b 31/32 lost 9"]))
    write_file("more.log", log_of(["09:00 N1 a 32/32 status", "10:00 N1 b 30/3 lost 18"]))
    result = dry_run("{saving} more.log")
    expect result.exit_code == 1 and result.stderr.starts_with("more.log:2: skipped: ")
    expect result.stdout
      == "saved 2 modems (1 reduced, 0 offline) to plant.state\nwrote 1 digest to out.mbox\n"
  })
}

test "a state file is used as it is, even if it remembers what would now be skipped"
    with scenarios {
  with_tool(() => {
    unset = Event { ..events_of(["08:00 N1 a 31/32 lost 17"])[0], at: Moment.epoch() }
    garbled = events_of(["08:00 N1 b 31/32 lost 17", "09:00 N1 b 30/3 lost 18"])
    write_file("plant.state", encode_state(replay(garbled + [unset]).values()))
    write_file("more.log", log_of(["12:00 N2 c 4/4 status"]))
    expect dry_run("{saving} more.log") == CommandResult {
      stdout: "saved 3 modems (1 reduced, 0 offline) to plant.state\nwrote 2 digests to out.mbox\n",
    }

    expect saved_mails()[0].1.lines()[1..4] == [
      "",
      "Node N1: 1 reduced, 0 offline, of 2 modems in the logs",
      "  00:00:00:00:00:0a  31/32  for 20824d 23h  lost 17  last seen 1970-01-01",
    ]
  })
}
