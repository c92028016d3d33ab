// Whole runs on logs in several orders, and on logs that are empty, cut off or oddly ended.
import server/scenarios { CommandResult, checkpoint, read_file, run_command, set_peer, write_file }
import ../main {
  bos_digest, cut_off_warning, dry_run, empty_log_warning, log_of, saved_mails, state_after, usual,
  usual_digests, with_tool,
}
import ../samples { log_line }

type LineKind = event | comment | blank

table Ending | text: Str {
  lf         | "\n"
  cr_lf      | "\r\n"
  cr         | "\r"
  lf_cr      | "\n\r"
  cr_cr_lf   | "\r\r\n"
}

test "without a tie the order of the logs doesn't matter, and nor does giving one twice"
    with scenarios {
  with_tool(() => {
    write_file("early.log", log_of(["07:00 N1 a 8/8 status", "07:00 N2 c 0/4 status"]))
    expect dry_run("day.log early.log day.log").exit_code == 0
    expect saved_mails() == usual_digests
  })
}

test "of two events at the same time in different logs, the log that's given later decides"
    with scenarios {
  with_tool(() => {
    write_file("a.log", log_of(["13:00 N2 c 3/4 lost 4"]))
    write_file("b.log", "2027-01-06T14:00:00+01:00 N2 00:00:00:00:00:0c 4/4 status\n")
    for logs in ["a.log b.log", "b.log a.log b.log", "a.log b.log day.log"] {
      expect dry_run(logs).exit_code == 0
      expect saved_mails()[1].1 == bos_digest
    }

    for logs in ["b.log a.log", "a.log b.log a.log", "day.log b.log a.log"] {
      expect dry_run(logs).exit_code == 0
      expect saved_mails()[1].1.ends_with("  00:00:00:00:00:0c  3/4  for 10h 00m  lost 4\n")
    }
  })
}

test "logs with no events stop the run, so nobody is told that all is well" with scenarios {
  with_tool(() => {
    write_file("east.log", "")
    write_file("west.log", "# export of 2027-01-06\n\n")
    since = checkpoint()
    expect run_command("{usual} {each("", "--dry-run out.mbox")} east.log west.log")
      == CommandResult {
        exit_code: 2,
        stderr: empty_log_warning("east.log")
          + empty_log_warning("west.log")
          + "partial-digest: the logs have no events\n",
      }

    expect read_file("out.mbox") is none and since.outgoing_calls("").is_empty()
  })
}

test "an empty log among others is named, and the digests don't mention it" with scenarios {
  with_tool(() => {
    write_file("east.log", each("", "# export of 2027-01-06\n", " \r\n\n"))
    expect dry_run(each("east.log day.log", "day.log east.log")) == CommandResult {
      exit_code: 1,
      stdout: "wrote 2 digests to out.mbox\n",
      stderr: empty_log_warning("east.log"),
    }

    expect saved_mails() == usual_digests
  })
}

test "the logs need a usable event whatever is remembered, and an ignored one will do"
    with scenarios {
  with_tool(() => {
    write_file("plant.state", state_after(["08:00 N1 a 7/8 lost 1"]))
    write_file("more.log", "")
    expect dry_run("--state plant.state more.log") == CommandResult {
      exit_code: 2,
      stderr: empty_log_warning("more.log") + "partial-digest: the logs have no events\n",
    }

    write_file("more.log", log_of(["07:00 N1 a 8/8 status"]))
    expect dry_run("--state plant.state more.log").exit_code == 0
  })
}

test "a log that breaks off inside an event is reported, and names no channel" with scenarios {
  with_tool(() => {
    write_file("cut.log", log_line("08:00 N1 a 31/32 lost 1") + each("", "7", "7\r"))
    expect dry_run("cut.log") == CommandResult {
      exit_code: 1,
      stdout: "wrote 2 digests to out.mbox\n",
      stderr: cut_off_warning("cut.log"),
    }

    expect saved_mails()[0].1.lines()[1..4] == [
      "",
      "Node N1: 1 reduced, 0 offline, of 1 modem in the logs",
      "  00:00:00:00:00:0a  31/32  for at least 15h 00m  lost 1 unnamed channel",
    ]
  })
}

test "a log may be cut off whatever its last line holds" with scenarios {
  with_tool(() => {
    write_file("cut.log", log_of(["07:00 N1 a 8/8 status"]) + each("# the e", " ", "\r"))
    expect dry_run("cut.log day.log").stderr == cut_off_warning("cut.log")
    expect saved_mails() == usual_digests

    write_file("cut.log", log_line("08:00 N1 a 30/32 lost 17,"))
    expect dry_run("cut.log") == CommandResult {
      exit_code: 2,
      stderr: "cut.log:1: skipped: expected an event such as status, lost 17,18 or restored 17\n"
        + cut_off_warning("cut.log")
        + "partial-digest: skipped 1 damaged line\n"
        + "partial-digest: no line of the logs could be read\n",
    }
  })
}

test "wherever a log is cut, no wrong channel is named, and exit code 0 means a whole line"
    with scenarios {
  log = log_of(["08:00 N1 a 30/32 lost 17,28"])
    + "# noon\r\n{log_line("13:00 N1 a 29/32 lost 19")}\r\n"
    + log_of(["14:00 N1 a 30/32 restored 28"])
  with_tool(() => {
    for size in 1..=log.size {
      write_file("cut.log", log[..size])
      result = dry_run("cut.log")
      is_whole = log[size - 1] == '\n'
      expect (result.exit_code == 0) == is_whole
      expect result.stderr.contains(cut_off_warning("cut.log")) == not is_whole
      if result.exit_code == 2 { continue }

      body = saved_mails()[0].1
      lost = body.cut_text("  lost ").1?.cut('\n').0 else panic("not listed")
      names = lost.cut_text(" and ").0.trim_prefix("2 of ").split(',').map(name => name.trim())
      expect lost == "2 unnamed channels" or names.all(name => name is "17" | "19" | "28")
    }
  })
}

test "empty and cut-off logs are reported before any mail, and a failed mail outranks them"
    with scenarios {
  with_tool(() => {
    write_file("east.log", "")
    write_file("cut.log", log_line("08:00 N1 a 31/32 lost 1"))
    set_peer("relay", :down)
    result = run_command("{usual} east.log cut.log")
    expect result.exit_code == 3
    expect result.stderr.starts_with(empty_log_warning("east.log") + cut_off_warning("cut.log"))
  })
}

test "a log whose lines end in a lone CR isn't taken for a quiet day" with scenarios {
  with_tool(() => {
    write_file("cr.log", "# heading\r{log_line("08:00 N1 a 7/8 lost 1")}\r")
    expect dry_run("cr.log").exit_code == 2
    expect read_file("out.mbox") is none
  })
}

test "a byte-order mark is ignored at the start of a log, and nowhere else" with scenarios {
  with_tool(() => {
    line = "\u{feff}{log_of(["08:00 N1 a 7/8 lost 1"])}"
    write_file("marked.log", line)
    expect dry_run("marked.log").exit_code == 0
    write_file("marked.log", line + line)
    expect dry_run("marked.log").stderr.starts_with("marked.log:2: skipped: expected a time")
  })
}

test "however its lines end, no event of a log is lost without a warning" (
  lines: List<(LineKind, Ending)>,
) with scenarios {
  var log = "", event_count = 0
  for index, (kind, ending) in lines {
    match kind {
      :event => {
        log.add("2027-01-06T08:00:00Z N1 {index.hex(12)} 7/8 lost 1")
        event_count += 1
      }
      :comment => log.add("# a comment")
      :blank => {}
    }

    log.add(ending.text)
  }

  with_tool(() => {
    write_file("mixed.log", log)
    result = dry_run("mixed.log")
    if result.stderr.contains(": skipped: ") {
      expect result.exit_code != 0 and lines.any(line => line.1 is :cr)
    } else if event_count == 0 {
      expect result.exit_code == 2
    } else {
      expect result.exit_code == if log.ends_with("\n") { 0 } else { 1 }
      expect saved_mails()[0].1.count("  7/8  ") == event_count
    }
  })
}
