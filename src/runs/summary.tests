// Whole runs that mail a supervisor the summary.
import server/scenarios { CommandResult, checkpoint, run_command, set_peer, write_file }
import ../main {
  afresh_warning, dry_run, empty_log_warning, refusal, saved_letters, saved_mails, saving,
  sent_letters, to_sue, usual, usual_digests, with_tool,
}
import ../model { Letter }

const plant_roster =
  "node,email\nN1,ann@x.example\nN2,ann@x.example\nN2,bo@x.example\n" + "N3,bo@x.example\n"

const plant_log = """
  2027-01-06T08:10:00Z N1 00:1a:2b:00:00:01 31/32 lost 17
  2027-01-06T09:00:00Z N2 00:1a:2b:00:00:02 30/32 lost 1,2
  2027-01-06T10:00:00Z N2 00:1a:2b:00:00:03 31/32 lost 4
  2027-01-06T11:00:00Z N1 00:1a:2b:00:00:05 32/32 status
  2027-01-06T12:00:00Z N2 00:1a:2b:00:00:06 0/32 status
  2027-01-06T13:00:00Z N3 00:1a:2b:00:00:08 0/32 status

  """

test "a dry run puts the summary last, with the worst node first" with scenarios {
  with_tool(() => {
    write_file("roster.csv", plant_roster)
    write_file("day.log", "2027-01-06T08:00:00Z N9 00:1a:2b:00:00:07 23/24 status\n{plant_log}")
    expect dry_run("day.log").exit_code == 1
    digests = saved_letters()

    expect dry_run("{to_sue} day.log") == CommandResult {
      exit_code: 1,
      stdout: "wrote 2 digests and 1 summary to out.mbox\n",
      stderr: "partial-digest: node N9 is in the logs but not in the roster\n",
    }

    expect saved_letters()
      == digests + [
        Letter {
          to: "sue@x.example",
          subject: "Partial service summary 2027-01-06: 4 modems on reduced bonding",
          body: """
            Modems on reduced bonding at 2027-01-06 23:00 UTC

            Node N2: 2 reduced, 1 offline, of 3 modems in the logs
            Node N1: 1 reduced, 0 offline, of 2 modems in the logs
            Node N9: 1 reduced, 0 offline, of 1 modem in the logs (not in the roster)

            """,
        },
      ]
  })
}

test "a plant with nothing reduced still has a summary" with scenarios {
  with_tool(() => {
    write_file("roster.csv", "node,email\nN1,ann@x.example\n")
    write_file("day.log", "2027-01-06T11:00:00Z N1 00:1a:2b:00:00:05 32/32 status\n")
    expect dry_run("{to_sue} day.log")
      == CommandResult { stdout: "wrote 1 digest and 1 summary to out.mbox\n" }
    expect saved_mails()[1].1.lines()[1..] == ["", "No node has a reduced modem."]
  })
}

test "the summary has remembered modems, and a refused night adds none" with scenarios {
  with_tool(() => {
    write_file("roster.csv", plant_roster)
    write_file("jan06.log", plant_log)
    write_file("extra.log", "2027-01-07T07:00:00Z N3 00:1a:2b:00:00:09 31/32 lost 2\n")
    write_file("jan07.log", "2027-01-07T09:00:00Z N2 00:1a:2b:00:00:03 32/32 restored 4\n")
    write_file("empty.log", "")
    sue = "{to_sue} {saving}"
    wrote = "wrote 2 digests and 1 summary to out.mbox\n"
    expect dry_run("{sue} jan06.log") == CommandResult {
      exit_code: 1,
      stdout: "saved 6 modems (3 reduced, 2 offline) to plant.state\n{wrote}",
      stderr: afresh_warning,
    }

    jan07 = "2027-01-07T23:00:00Z"
    expect dry_run("--supervisor sue {saving} extra.log", now: jan07)
      == refusal("--supervisor has to be an email address")
    expect dry_run("{sue} --supervisor vic@x.example extra.log", now: jan07)
      == refusal("--supervisor can be given only once")
    expect dry_run("{sue} empty.log", now: jan07) == CommandResult {
      exit_code: 2,
      stderr: empty_log_warning("empty.log") + "partial-digest: the logs have no events\n",
    }

    expect dry_run("{sue} jan07.log", now: jan07)
      == CommandResult { stdout: "saved 6 modems (2 reduced, 2 offline) to plant.state\n{wrote}" }
    expect saved_mails()[2].1.lines()[2..] == [
      "Node N1: 1 reduced, 0 offline, of 2 modems in the logs",
      "Node N2: 1 reduced, 1 offline, of 3 modems in the logs",
    ]
  })
}

test "the summary is sent after the digests, and says what a dry run's does" with scenarios {
  with_tool(() => {
    since = checkpoint()
    expect dry_run("{to_sue} day.log").exit_code == 0
    expect run_command("{usual} {to_sue} day.log") == CommandResult {
      stdout: "sent to ann@x.example\nsent to bo@x.example\nsent summary to sue@x.example\n",
    }

    expect sent_letters(since) == saved_letters()
  })
}

test "a supervisor who is in the roster gets only their digest, and the engineer is told"
    with scenarios {
  with_tool(() => {
    since = checkpoint()
    option = "--supervisor {each("bo@x.example", "BO@X.example")}"
    stderr = "partial-digest: the summary is left out, since --supervisor names a technician, "
      + "who may get only their digest\n"
    expect dry_run("{option} day.log")
      == CommandResult { exit_code: 1, stdout: "wrote 2 digests to out.mbox\n", stderr }
    expect saved_mails() == usual_digests
    expect run_command("{usual} {option} day.log") == CommandResult {
      exit_code: 1,
      stdout: "sent to ann@x.example\nsent to bo@x.example\n",
      stderr,
    }

    expect sent_letters(since) == saved_letters()
  })
}

test "after a relay was down, the summary is named as missed, and can be sent by itself"
    with scenarios {
  with_tool(() => {
    since = checkpoint()
    set_peer("relay", :down)
    result = run_command("{usual} {to_sue} day.log")
    expect result.exit_code == 3 and result.stdout == ""
    expect result.stderr.lines().map(line => "{line.split(':').get(1) else ""}")
      == [" not sent to ann@x.example", " not sent to bo@x.example", " not sent to sue@x.example"]

    set_peer("relay", :ok)
    write_file("roster.csv", "node,email\n")
    again = run_command("{usual} {to_sue} day.log")
    expect again.exit_code == 1 and again.stdout == "sent summary to sue@x.example\n"
    expect sent_letters(since).map(letter => "{letter.body.lines()[2]}")
      == ["Node N1: 1 reduced, 1 offline, of 2 modems in the logs (not in the roster)"]
  })
}
