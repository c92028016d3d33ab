// Whole runs on logs that are stale, or that leave a gap after the remembered events.
import server/scenarios { CommandResult, set_peer, write_file }
import ../main {
  afresh_warning, dry_run, gap_warning, saved_letters, saved_mails, saving, send_with_state, to_sue,
  with_tool,
}

test "an old log that's given again isn't mailed as today's all-clear" with scenarios {
  with_tool(() => {
    write_file("roster.csv", "node,email\nN1,ann@x.example\n")
    write_file("dec01.log", "2026-12-01T08:00:00Z N1 00:1a:2b:00:00:01 32/32 status\n")
    expect dry_run("{to_sue} dec01.log") == CommandResult {
      exit_code: 1,
      stdout: "wrote 1 digest and 1 summary to out.mbox\n",
      stderr: "partial-digest: the logs are stale, since the newest event is from 2026-12-01 08:00 UTC\n",
    }

    for mail in saved_letters() {
      expect mail.body.lines()[..3] == [
        "Modems on reduced bonding at 2027-01-06 23:00 UTC",
        "This may be out of date, because the newest event is from 2026-12-01 08:00 UTC.",
        "",
      ]
    }
  })
}

test "a missed night is reported, and its log can be given to the next run" with scenarios {
  with_tool(() => {
    write_file("roster.csv", "node,email\nN1,ann@x.example\n")
    write_file("jan04.log", "2027-01-04T22:00:00Z N1 00:1a:2b:00:00:01 31/32 lost 17\n")
    write_file(
      "jan05.log",
      """
        2027-01-05T08:00:00Z N1 00:1a:2b:00:00:01 32/32 restored 17
        2027-01-05T09:00:00Z N1 00:1a:2b:00:00:03 31/32 lost 4

        """,
    )
    write_file("jan06.log", "2027-01-06T08:00:00Z N1 00:1a:2b:00:00:02 32/32 status\n")
    write_file("jan07.log", "2027-01-07T08:00:00Z N1 00:1a:2b:00:00:04 31/32 lost 9\n")
    wrote = "wrote 1 digest to out.mbox\n"
    expect dry_run("{saving} jan04.log", now: "2027-01-04T23:00:00Z") == CommandResult {
      exit_code: 1,
      stdout: "saved 1 modem (1 reduced, 0 offline) to plant.state\n{wrote}",
      stderr: afresh_warning,
    }

    // A log that's already remembered doesn't hide the gap.
    expect dry_run("{saving} jan04.log jan06.log") == CommandResult {
      exit_code: 1,
      stdout: "saved 2 modems (1 reduced, 0 offline) to plant.state\n{wrote}",
      stderr: gap_warning("2027-01-04 22:00", "2027-01-06 08:00"),
    }

    expect saved_mails()[0].1.lines()[1] == ""

    // The next event is exactly 24 hours after the newest remembered one.
    expect dry_run("{saving} jan05.log jan07.log", now: "2027-01-07T23:00:00Z")
      == CommandResult { stdout: "saved 4 modems (2 reduced, 0 offline) to plant.state\n{wrote}" }
    expect saved_mails()[0].1.lines()[3..] == [
      "  00:1a:2b:00:00:03  31/32  for 2d 14h  lost 4  last seen 2027-01-05",
      "  00:1a:2b:00:00:04  31/32  for 15h 00m  lost 9",
    ]
  })
}

test "stale logs and a gap are reported before any mail, and a failed mail outranks them"
    with scenarios {
  with_tool(() => {
    write_file("jan01.log", "2027-01-01T08:00:00Z N1 00:1a:2b:00:00:01 31/32 lost 17\n")
    write_file("jan03.log", "2027-01-03T08:00:00Z N1 00:1a:2b:00:00:02 31/32 lost 17\n")
    expect dry_run("{saving} jan01.log", now: "2027-01-01T23:00:00Z").stderr == afresh_warning
    set_peer("relay", :down)
    result = send_with_state("jan03.log")
    expect result.exit_code == 3
    expect result.stdout == "saved 2 modems (2 reduced, 0 offline) to plant.state\n"
    expect result.stderr.starts_with(
      "partial-digest: the logs are stale, since the newest event is from 2027-01-03 08:00 UTC\n"
        + gap_warning("2027-01-01 08:00", "2027-01-03 08:00")
        + "partial-digest: not sent to ann@x.example: "
    )
  })
}
