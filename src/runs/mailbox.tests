// Whole dry runs, and which files they may replace.
import tasks
import server/scenarios { CommandResult, read_file, read_file_bytes, run_command, write_file }
import ../main {
  afresh_warning, dry_run, refusal, saved_mails, saving, usual, usual_digests, with_tool,
}

const dry_runs_mail = """
  From dry-run Tue Jan  5 23:00:00 2027
  Date: Tue, 05 Jan 2027 23:00:00 +0000
  From: noc@x.example
  To: ann@x.example
  Subject: Partial service 2027-01-05: 0 modems on reduced bonding

  Modems on reduced bonding at 2027-01-05 23:00 UTC

  Node N1: 0 reduced, 0 offline, of 1 modem in the logs


  """

const sues_mail = """
  Date: Wed, 06 Jan 2027 10:00:00 +0000
  From: sue@x.example
  To: noc@x.example
  Subject: Work on N1

  The amplifier is to be replaced on Friday.


  """

test "a dry run won't replace an input or someone's mail" with scenarios {
  with_tool(() => {
    write_file("inbox", "From ann@x.example Wed Jan  6 08:00:00 2027\n\nHello\n")
    name = each("day.log", "roster.csv", "inbox")
    before = read_file(name)
    expect run_command("{usual} --dry-run {name} day.log")
      == refusal("{name} exists, and isn't an earlier dry run's mailbox, or has other mail too")
    expect read_file(name) == before
  })
}

test "a dry run won't replace mail that was added to an earlier dry run's" with scenarios {
  with_tool(() => {
    mailbox = "{dry_runs_mail}From sue@x.example Wed Jan  6 10:00:00 2027\n{sues_mail}"
    write_file("out.mbox", mailbox)
    result = dry_run("{saving} day.log")
    expect result.exit_code == 2 and result.stdout == ""
    expect result.stderr.starts_with("{afresh_warning}partial-digest: out.mbox exists, and ")
    expect read_file("out.mbox") == mailbox and read_file_bytes("plant.state") is none
  })
}

test "a mailbox that can't be written is a failure" with scenarios {
  with_tool(() => {
    expect run_command("{usual} --dry-run gone/out.mbox day.log") == CommandResult {
      exit_code: 3,
      stderr: "partial-digest: the mailbox wasn't written: gone/out.mbox: no such file or folder\n",
    }
  })
}

test "whatever fails, a dry run's mailbox is whole or isn't there" with scenarios {
  with_tool(() => {
    result = simulate(() => dry_run("day.log"))
    if result.exit_code == 0 or read_file("out.mbox") is not none {
      expect saved_mails() == usual_digests
    }

    expect dry_run("day.log").exit_code == 0
  })
}

test "two dry runs at once don't mix their mails" with scenarios {
  with_tool(() => {
    results = simulate(only: [], () => tasks.map_index(2, _ => dry_run("day.log")))
    expect results.all(result => result.exit_code == 0)
    expect saved_mails() == usual_digests
  })
}
