// Whole runs whose relay fails, or that are stopped while they send.
import server/scenarios {
  checkpoint, run_command, set_certificate_problem, set_peer, start_command, wait, write_file,
}
import ../main { bodies_for, dry_run, saved_letters, send, sent_letters, to_sue, usual, with_tool }

test "a relay that's down or can't be trusted gets nothing, and everyone is named" with scenarios {
  with_tool(() => {
    since = checkpoint()
    if each(true, false) {
      set_peer("relay", :down)
    } else {
      set_certificate_problem("relay", :wrong_host)
    }

    result = send()
    expect result.exit_code == 3 and result.stdout == ""
    expect result.stderr.lines().map(line => "{line.split(':').get(1) else ""}")
      == [" not sent to ann@x.example", " not sent to bo@x.example"]
    expect since.outgoing_calls("").is_empty()
  })
}

test "a mail that the relay doesn't confirm isn't sent again" with scenarios {
  with_tool(() => {
    since = checkpoint()
    set_peer("relay", each(:drop, :stall))
    result = send()
    expect result.exit_code == 3 and result.stdout == ""
    expect result.stderr.count("may or may not have been sent") == 2
    expect bodies_for(since, "ann@x.example").size == 1
    expect bodies_for(since, "bo@x.example").size == 1
  })
}

test "whatever fails, nobody gets two mails, and a mail that's reported has arrived"
    with scenarios {
  with_tool(() => {
    since = checkpoint()
    has_summary = each(false, true)
    result = simulate(() => run_command("{usual} {if has_summary { to_sue } else { "" }} day.log"))
    wait(1h)
    var addresses: List<Text> = ["ann@x.example", "bo@x.example"]
    if has_summary { addresses.push("sue@x.example") }
    for address in addresses {
      copies = bodies_for(since, address).size
      expect copies <= 1
      if result.exit_code == 0 or result.stdout.contains(" to {address}") { expect copies == 1 }
      if result.stderr.contains("not sent to {address}") { expect copies == 0 }

      // The engineer can tell whom a second run has to mail.
      if result.exit_code == 3 {
        expect (result.stdout + result.stderr).count("to {address}") == 1
      }
    }
  })
}

test "a run that's stopped while it sends has reported every mail but the one in progress"
    with scenarios {
  with_tool(() => {
    write_file("roster.csv", "node,email\nN1,ann@x.example\nN1,bo@x.example\nN1,cy@x.example\n")
    expect dry_run("day.log").exit_code == 1
    letters = saved_letters()

    // The relay takes a second to confirm each mail, and the signal comes while it holds one.
    set_peer("relay", :slow(1s))
    confirmed = each(0..3)
    since = checkpoint()
    process = start_command("{usual} day.log")
    wait(1s * confirmed + 500ms)
    process.signal(each(:kill, :term, :int))
    wait(1h)

    expect process.exit_code() is some(code) and code > 128
    expect sent_letters(since) == letters[..=confirmed]
    expect process.stdout() == letters[..confirmed].map(letter => "sent to {letter.to}\n").join("")
    expect process.stderr() == "partial-digest: node N2 is in the logs but not in the roster\n"
  })
}
