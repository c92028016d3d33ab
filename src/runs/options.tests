// Whole runs that are refused for their options, their settings or their inputs.
import server/scenarios { checkpoint, read_file, read_file_bytes, run_command, write_file }
import ../main {
  dry_run, log_of, refusal, saved_letters, send_with_state, to_sue, usual, with_tool,
}

table Argument  | words: Str         | technician: Str? = none {
  spaced_roster | "--roster ann.csv" | "ann@x.example"
  joined_roster | "--roster=bo.csv"  | "bo@x.example"
  sender        | "--from=--roster@x.example"
  now           | "--now 2027-01-06T23:00:00Z"
  mailbox       | "--dry-run out.mbox"
  log           | "day.log"
}

test "input that can't be used stops the run before any digest" with scenarios {
  with_tool(() => {
    expect dry_run("").exit_code == 2
    expect dry_run("day.log gone.log") == refusal("gone.log: no such file or folder")
    expect run_command("--roster roster.csv --from noc --dry-run out.mbox day.log")
      == refusal("--from has to be an email address")

    wrong_file = dry_run("roster.csv")
    expect wrong_file.exit_code == 2
    expect wrong_file.stderr.ends_with("partial-digest: no line of the logs could be read\n")

    write_file("roster.csv", "node,email\nN1,ann@x.example\nN2,bo\n")
    expect dry_run("day.log") == refusal("roster.csv: line 3: expected one email address")
    expect read_file("out.mbox") is none
  })
}

test "a second roster is refused, so the first one's technicians aren't dropped" with scenarios {
  with_tool(() => {
    write_file("other.csv", "node,email\nN1,cy@x.example\nN2,cy@x.example\n")
    since = checkpoint()
    again = each("--roster other.csv", "--roster=other.csv", "--roster roster.csv")
    result = run_command("{usual} {each("", "--dry-run out.mbox")} day.log {again}")
    expect result.exit_code == 2 and result.stdout == ""
    expect result.stderr.starts_with("partial-digest: --roster ")
    expect read_file("out.mbox") is none and since.outgoing_calls("").is_empty()
  })
}

test "however the command is written, it serves each roster that it names, or is refused" (
  arguments: List<Argument>,
) with scenarios {
  technicians = arguments.filter_map(argument => argument.technician)
  with_tool(() => {
    for name in ["ann", "bo"] {
      write_file("{name}.csv", "node,email\nN1,{name}@x.example\nN2,{name}@x.example\n")
    }

    // After "--", this is a log's name. Only --roster is refused if it's repeated.
    write_file("--roster", log_of(["08:00 N1 a 7/8 lost 1"]))
    words = arguments.map(argument => argument.words).join(" ")
    others = "--from noc@x.example --now 2027-01-06T23:00:00Z --dry-run out.mbox"
    result = run_command("{others} {words} -- --roster")
    if technicians.size == 1 {
      expect result.exit_code == 0 and saved_letters()[0].to == technicians[0]
    } else {
      expect result.exit_code == 2 and result.stderr.starts_with("partial-digest: --roster ")
    }
  })
}

test "a malformed or repeated --supervisor stops the run before anything is saved or sent"
    with scenarios {
  with_tool(() => {
    since = checkpoint()
    mode = each("", "--save --dry-run out.mbox")
    for value in ["", "sue", "sue@x.example,vic@x.example", "<sue@x.example>"] {
      expect send_with_state("{mode} --supervisor={value} day.log")
        == refusal("--supervisor has to be an email address")
    }

    for again in [to_sue, "--supervisor=vic@x.example"] {
      expect send_with_state("{mode} {to_sue} day.log {again}")
        == refusal("--supervisor can be given only once")
    }

    expect read_file_bytes("plant.state") is none and read_file("out.mbox") is none
    expect since.outgoing_calls("").is_empty()
  })
}

test "--save needs both --state and --dry-run" with scenarios {
  with_tool(() => {
    since = checkpoint()
    other = each("", "--state plant.state", "--dry-run out.mbox")
    result = run_command("{usual} --save {other} day.log")
    expect result == refusal("--save needs both --state and --dry-run (see --help)")
    expect read_file_bytes("plant.state") is none and read_file("out.mbox") is none
    expect since.outgoing_calls("").is_empty()
  })
}

test "settings that can't be used stop the run before any mail" with scenarios {
  with_tool(() => {
    since = checkpoint()
    for relay in ["", "log", "relay.example"] {
      expect run_command("SMTP={relay} {usual} day.log")
        == refusal("set SMTP to the relay's HOST:PORT, or use --dry-run")
    }

    expect run_command("SMTP=relay.example:25 {usual} --no-tls day.log")
      == refusal("--no-tls is only for a relay on this machine")
    expect run_command("SMTP_LOGIN=a:b@localhost {usual} --no-tls day.log")
      == refusal("--no-tls can't be used with SMTP_LOGIN")
    expect run_command("SMTP_LOGIN=secret {usual} day.log")
      == refusal("mail: SMTP_LOGIN has to be in the form user:password@HOST")
    expect since.outgoing_calls("").is_empty()
  })
}
