// Whole runs on a spreadsheet's roster, and on nodes that the roster lacks.
import server/scenarios { CommandResult, write_file }
import ../main {
  dry_run, log_of, saved_letters, saved_mails, state_after, usual_digests, with_tool,
}

test "a spreadsheet's roster is served, with one mail for each address whatever its case"
    with scenarios {
  with_tool(() => {
    write_file(
      "roster.csv",
      "\u{feff}Name, Email ,Node\r\n\"Lee, Ann\",ann@x.example,N1\r\n"
        + "Ann,ANN@X.example,N2\r\nBo,bo@x.example,N2\r\n",
    )
    write_file("day.log", log_of(["08:00 N1 a 31/32 lost 17", "09:00 N2 b 0/32 status"]))
    expect dry_run("day.log") == CommandResult { stdout: "wrote 2 digests to out.mbox\n" }
    expect saved_letters().map(letter => (letter.to, letter.body.count("Node ")))
      == [("ann@x.example", 2), ("bo@x.example", 1)]

    result = dry_run("--supervisor BO@x.example day.log")
    expect result.exit_code == 1 and result.stdout == "wrote 2 digests to out.mbox\n"
    expect result.stderr.starts_with("partial-digest: the summary is left out, ")
  })
}

test "a node that isn't in the roster is reported once, and is in nobody's digest" with scenarios {
  with_tool(() => {
    write_file("more.log", log_of(["08:00 N9 d 7/8 lost 1", "08:00 N9 e 7/8 lost 1"]))
    expect dry_run("day.log more.log") == CommandResult {
      exit_code: 1,
      stdout: "wrote 2 digests to out.mbox\n",
      stderr: "partial-digest: node N9 is in the logs but not in the roster\n",
    }

    expect saved_mails() == usual_digests
  })
}

test "a node that isn't in the roster is reported even if its only line is damaged" with scenarios {
  with_tool(() => {
    write_file("more.log", log_of(["08:00 N9 d 7/8 rebooted"]))
    expect dry_run("day.log more.log").stderr.lines() == [
      "more.log:1: skipped: expected an event such as status, lost 17,18 or restored 17",
      "partial-digest: node N9 is in the logs but not in the roster",
      "partial-digest: skipped 1 damaged line",
    ]
  })
}

test "a node that isn't in the roster is reported while a remembered modem on it is reduced"
    with scenarios {
  with_tool(() => {
    write_file("plant.state", state_after([
      "08:00 N5 5 7/8 lost 1",
      "08:00 N6 6 7/8 lost 1",
      "08:00 N7 7 7/8 lost 1",
      "08:00 N8 8 0/8 status",
      "08:00 N9 9 8/8 status",
    ]))

    // One modem is still reduced, one has moved to a rostered node, and one line is ignored.
    write_file("more.log", log_of([
      "09:00 N6 6 7/8 status",
      "09:00 N1 7 7/8 status",
      "07:00 N4 9 8/8 status",
    ]))
    result = dry_run("--state plant.state more.log")
    expect result.exit_code == 1
    expect result.stderr
      == ["N4", "N5", "N6"]
        .map(node => "partial-digest: node {node} is in the logs but not in the roster\n")
        .join("")
  })
}
