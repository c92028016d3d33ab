// Whole runs whose save is refused, fails, is interrupted or meets another run's.
import tasks
import server/scenarios {
  CommandResult, check_all_or_nothing, check_concurrent, checkpoint, main_host, read_file,
  read_file_bytes, run_command, wait, write_file,
}
import ../main {
  dry_run, log_of, refusal, saved_mails, saving, send_with_state, state_after, usual, with_tool,
}

test "a run that can't save its state mails nobody" with scenarios {
  with_tool(() => {
    since = checkpoint()
    result = run_command("{usual} --state gone/plant.state day.log")
    expect result.exit_code == 2 and result.stdout == ""
    expect result.stderr.contains("the state file gone/plant.state wasn't saved: ")
    expect since.outgoing_calls("").is_empty()
  })
}

test "--save writes no mailbox if it can't save" with scenarios {
  with_tool(() => {
    expect dry_run("--state gone/plant.state --save day.log").exit_code == 2
    expect read_file("out.mbox") is none
  })
}

test "a run whose settings or inputs are refused saves nothing" with scenarios {
  with_tool(() => {
    if each(true, false) {
      write_file("plant.state", state_after(["07:00 N1 a 7/8 lost 1"]))
    }

    before = read_file_bytes("plant.state")
    write_file("empty.log", "")
    for command in [
      "SMTP=log {usual} day.log",
      "SMTP_LOGIN=secret {usual} day.log",
      "{usual} day.log gone.log",
      "{usual} empty.log",
    ] {
      result = run_command("{command} --state plant.state")
      expect result.exit_code == 2 and result.stdout == ""
      expect read_file_bytes("plant.state") == before
    }
  })
}

test "--save saves nothing if the mailbox is refused, and saves if it can't be written"
    with scenarios {
  with_tool(() => {
    expect run_command("{usual} {saving} --dry-run roster.csv day.log").exit_code == 2
    expect read_file_bytes("plant.state") is none

    write_file("denied.mbox", "From someone")
    main_host().edit_disk(disk => { disk.denied = ["denied.mbox"] })
    mailbox = each("gone/out.mbox", "day.log/out.mbox", "denied.mbox")
    result = run_command("{usual} {saving} --dry-run {mailbox} day.log")
    expect result.exit_code == 3
    expect result.stdout == "saved 3 modems (1 reduced, 1 offline) to plant.state\n"
  })
}

test "a state that's saved outlasts a mailbox that can't be written, and later refusals"
    with scenarios {
  with_tool(() => {
    write_file("plant.state", state_after(["13:00 N1 1 31/32 lost 4"]))
    write_file("more.log", "2027-01-06T15:00:00Z N1 00-00-00-00-00-01 0/32 status\n")
    before = read_file_bytes("plant.state")
    expect run_command("{usual} {saving} --dry-run gone/out.mbox more.log") == CommandResult {
      exit_code: 3,
      stdout: "saved 1 modem (0 reduced, 1 offline) to plant.state\n",
      stderr: "partial-digest: the mailbox wasn't written: gone/out.mbox: no such file or folder\n",
    }

    after = read_file_bytes("plant.state")
    expect after != before
    expect run_command("{usual} {saving} day.log")
      == refusal("--save needs both --state and --dry-run (see --help)")
    expect run_command("{usual} {saving} --dry-run ./plant.state day.log")
      == refusal("the state file plant.state is also the mailbox")
    expect read_file_bytes("plant.state") == after
  })
}

test "whatever fails, the state is whole, is untouched after exit 2, and is saved before delivery"
    with scenarios {
  with_tool(() => {
    write_file("early.log", log_of(["07:00 N1 d 7/8 lost 1"]))
    if each(true, false) { expect send_with_state("early.log").exit_code == 1 }
    before = read_file_bytes("plant.state")
    if before is some(state) { write_file("trial.state", state) }
    expect run_command("{usual} --state trial.state day.log").exit_code <= 1
    after = read_file_bytes("trial.state")

    since = checkpoint()
    mode = each("", "--save --dry-run out.mbox")
    result = simulate(() => send_with_state("{mode} day.log"))
    wait(1h)
    found = read_file_bytes("plant.state")
    expect found == before or found == after
    if result.exit_code == 2 { expect found == before }

    has_delivered = not since.outgoing_calls("").is_empty() or read_file("out.mbox") is not none
    if has_delivered or result.exit_code <= 1 or result.stdout != "" { expect found == after }
    if result.stderr.contains("been saved") { expect result.exit_code == 3 and not has_delivered }
  })
}

test "a run that's stopped while it saves can be run again" with scenarios {
  with_tool(() => {
    write_file("plant.state", state_after(["07:00 N1 d 7/8 lost 1"]))
    check_all_or_nothing("{usual} {saving} --dry-run out.mbox day.log", ignored_files: ["out.mbox"])
  })
}

test "of two runs at once, each has its events saved or exits with 2" with scenarios {
  with_tool(() => {
    if each(true, false) {
      write_file("plant.state", state_after(["07:00 N2 d 8/8 status"]))
    }

    for index in 0..2 {
      write_file("{index}.log", log_of(["08:00 N1 {index} 7/8 lost 1"]))
    }

    results = simulate(only: [], () => tasks.map_index(2, index => dry_run("{saving} {index}.log")))
    expect results.any(result => result.exit_code <= 1)

    expect dry_run("--state plant.state day.log").exit_code == 0
    for index, result in results {
      is_saved = saved_mails()[0].1.contains("  00:00:00:00:00:0{index}  ")
      expect is_saved == (result.exit_code <= 1)
      if not is_saved {
        expect result.exit_code == 2 and result.stderr.contains("it changed")
      }
    }
  })
}

test "wherever one run meets another, the state is as if they had taken turns" with scenarios {
  with_tool(() => {
    write_file("plant.state", state_after(["07:00 N2 d 8/8 status"]))
    write_file("more.log", log_of(["08:00 N1 e 7/8 lost 1"]))
    command = "{usual} --state plant.state"
    check_concurrent("{command} day.log", "{command} more.log", busy: ["changed during this run"])
  })
}
