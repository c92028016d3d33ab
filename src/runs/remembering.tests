// Whole runs that read a state file, and go on from it night by night.
import random
import server/scenarios {
  CommandResult, checkpoint, main_host, read_file, read_file_bytes, run_command, set_peer,
  write_file,
}
import ../main {
  afresh_warning, anns_digest, bodies_for, bos_digest, dry_run, empty_log_warning, gap_warning,
  log_of, refusal, roster_text, saved_letters, saved_mails, saving, send_with_state, state_after,
  usual, usual_digests, with_tool,
}
import ../samples { at }

// Returns a shuffled log of a few modems, and its times, which may be both `start` and `end`.
fn random_log(edit rng: random.Rng, start: Moment, end: Moment) -> (Text, List<Moment>) {
  var log = "", times = List<Moment>()
  for _ in 0..=rng.below(12) {
    time = start + (end - start) / 4 * rng.below(5)
    channels = "{rng.below(3)},{rng.below(3)}"
    change = ["status", "lost {channels}", "restored {channels}"][rng.below(3)]
    log.add("{time} N{1 + rng.below(3)} {rng.below(6).hex(12)} {rng.below(4)}/3 {change}\n")
    times.push(time)
  }

  (log, times)
}

test "a dry run lists and counts remembered modems, and leaves their file alone" with scenarios {
  with_tool(() => {
    state =
      state_after(["08:00 N1 a 7/8 lost 1", "09:00 N1 a 5/8 lost 2,3", "10:00 N1 b 0/8 status"])
    write_file("plant.state", state)
    write_file("more.log", log_of(["12:00 N2 c 4/4 status", "08:30 N1 a 8/8 status"]))
    expect dry_run("--state plant.state more.log")
      == CommandResult { stdout: "wrote 2 digests to out.mbox\n" }
    expect saved_mails() == usual_digests
    expect read_file_bytes("plant.state") == state
  })
}

test "a state file that doesn't exist is reported, and a dry run doesn't make it" with scenarios {
  with_tool(() => {
    expect dry_run("--state plant.state day.log") == CommandResult {
      exit_code: 1,
      stdout: "wrote 2 digests to out.mbox\n",
      stderr: afresh_warning,
    }

    expect saved_mails() == usual_digests
    expect read_file_bytes("plant.state") is none
  })
}

test "a state file that can't be used stops the run, and is left as it was" with scenarios {
  state = state_after(["23:00 N1 a 7/8 lost 1"])
  cases: List<(List<u8>, Text)> = [
    ([], "is empty"),
    (copy roster_text.bytes, "wasn't saved by this program"),
    (copy state[..state.size - 1], "is damaged or cut short"),
    (state_after(["23:01 N9 a 8/8 status"]), "holds an event that's dated after the digest's time"),
  ]
  with_tool(() => {
    since = checkpoint()
    mode = each("", "--dry-run out.mbox")
    for (contents, problem) in cases {
      write_file("plant.state", contents)
      expect run_command("{usual} {mode} --state plant.state day.log")
        == refusal("the state file plant.state {problem}")
      expect read_file_bytes("plant.state") == contents
    }

    write_file("plant.state", state)
    expect run_command("{usual} {mode} --state plant.state --state=plant.state day.log")
      == refusal("--state can be given only once")
    main_host().edit_disk(disk => { disk.denied = ["plant.state"] })
    unreadable = run_command("{usual} {mode} --state plant.state day.log")
    expect unreadable.exit_code == 2
    expect unreadable.stderr.starts_with("partial-digest: the state file plant.state can't be used")
    expect read_file("out.mbox") is none and since.outgoing_calls("").is_empty()
  })
}

test "the state file can't be the mailbox, even if neither exists yet" with scenarios {
  with_tool(() => {
    if each(true, false) {
      write_file("out.mbox", state_after(["08:00 N1 a 7/8 lost 1"]))
    }

    before = read_file_bytes("out.mbox")
    name = each("out.mbox", "./out.mbox")
    expect dry_run("--state {name} day.log") == refusal("the state file {name} is also the mailbox")
    expect read_file_bytes("out.mbox") == before
  })
}

test "a sending run saves the state before its first mail, and the next run goes on from it"
    with scenarios {
  with_tool(() => {
    write_file("early.log", log_of(["08:00 N2 c 4/4 status"]))
    sent = "sent to ann@x.example\nsent to bo@x.example\n"
    expect send_with_state("early.log") == CommandResult {
      exit_code: 1,
      stdout: "saved 1 modem (0 reduced, 0 offline) to plant.state\n{sent}",
      stderr: afresh_warning,
    }

    for log in ["day.log", "early.log"] {
      since = checkpoint()
      expect send_with_state(log)
        == CommandResult { stdout: "saved 3 modems (1 reduced, 1 offline) to plant.state\n{sent}" }
      expect bodies_for(since, "ann@x.example") == [anns_digest]
      expect bodies_for(since, "bo@x.example") == [bos_digest]
    }
  })
}

test "of two events at the same time, the one in the later log is saved, over a remembered one too"
    with scenarios {
  with_tool(() => {
    write_file("roster.csv", "node,email\nN1,ann@x.example\n")
    write_file("a.log", "2027-01-06T13:00:00Z N1 00:1a:2b:00:00:01 31/32 lost 4\n")
    write_file("b.log", "2027-01-06T14:00:00+01:00 N1 001A.2B00.0001 32/32 status\r\n")
    wrote = "wrote 1 digest to out.mbox\n"
    expect dry_run("{saving} a.log b.log") == CommandResult {
      exit_code: 1,
      stdout: "saved 1 modem (0 reduced, 0 offline) to plant.state\n{wrote}",
      stderr: afresh_warning,
    }

    expect dry_run("{saving} b.log a.log")
      == CommandResult { stdout: "saved 1 modem (1 reduced, 0 offline) to plant.state\n{wrote}" }
  })
}

test "a failed delivery doesn't lose the day, and nor does a roster of just those it missed"
    with scenarios {
  with_tool(() => {
    set_peer("relay", :down)
    result = send_with_state("day.log")
    expect result.exit_code == 3
    expect result.stdout == "saved 3 modems (1 reduced, 1 offline) to plant.state\n"

    write_file("roster.csv", "node,email\nN2,bo@x.example\n")
    write_file("more.log", log_of(["13:00 N2 c 4/4 status"]))
    expect send_with_state("more.log").stdout == result.stdout
    write_file("roster.csv", roster_text)
    expect dry_run("--state plant.state more.log").exit_code == 0
    expect saved_mails() == usual_digests
  })
}

test "a month of nights keeps every modem, and its trial and refused runs change nothing"
    with scenarios {
  jan04 = """
    2027-01-04T08:00:00Z N1 00:1a:2b:00:00:01 31/32 lost 17
    2027-01-04T09:00:00Z N2 00:1a:2b:00:00:02 0/32 status
    2027-01-04T10:00:00Z N2 00:1a:2b:00:00:03 31/32 lost 4

    """
  jan06 = """
    2027-01-06T10:00:00Z N2 00:1a:2b:00:00:03 32/32 restored 4
    2027-01-06T20:00:00Z N1 00:1a:2b:00:00:04 31/32 lost 9

    """
  with_tool(() => {
    write_file("roster.csv", "node,email\nN1,ann@x.example\nN2,bo@x.example\n")
    write_file("bo.csv", "node,email\nN2,bo@x.example\n")
    write_file("jan04.log", jan04)
    write_file("trial.log", "2027-01-05T12:00:00Z N1 00:1a:2b:00:00:01 32/32 restored 17\n")
    write_file("jan06.log", jan06)
    write_file("empty.log", "")
    write_file("feb03.log", "2027-02-03T08:00:00Z N2 00:1a:2b:00:00:03 32/32 status\n")
    wrote = "wrote 2 digests to out.mbox\n"
    saved = "saved 4 modems (2 reduced, 1 offline) to plant.state\n"

    expect dry_run("{saving} jan04.log", now: "2027-01-04T23:00:00Z") == CommandResult {
      exit_code: 1,
      stdout: "saved 3 modems (2 reduced, 1 offline) to plant.state\n{wrote}",
      stderr: afresh_warning,
    }

    expect dry_run("--state plant.state trial.log", now: "2027-01-05T23:00:00Z") == CommandResult {
      exit_code: 1,
      stdout: wrote,
      stderr: gap_warning("2027-01-04 10:00", "2027-01-05 12:00"),
    }

    gap = gap_warning("2027-01-04 10:00", "2027-01-06 10:00")
    for (log, stderr) in [("jan06.log", gap), ("jan04.log", "")] {
      expect dry_run("{saving} {log}") == CommandResult {
        exit_code: if stderr == "" { 0 } else { 1 },
        stdout: saved + wrote,
        stderr,
      }

      expect saved_mails()[0].1.lines()[2..] == [
        "Node N1: 2 reduced, 0 offline, of 2 modems in the logs",
        "  00:1a:2b:00:00:01  31/32  for 2d 15h  lost 17  last seen 2027-01-04",
        "  00:1a:2b:00:00:04  31/32  for 3h 00m  lost 9",
      ]
    }

    expect dry_run("{saving} empty.log", now: "2027-01-07T23:00:00Z") == CommandResult {
      exit_code: 2,
      stderr: empty_log_warning("empty.log") + "partial-digest: the logs have no events\n",
    }

    expect dry_run("{saving} jan04.log", now: "2027-01-06T19:59:59Z")
      == refusal("the state file plant.state holds an event that's dated after the digest's time")
    expect dry_run("{saving} feb03.log", now: "2027-02-03T09:00:01Z", roster: "bo.csv")
      == CommandResult {
        exit_code: 1,
        stdout: "{saved}wrote 1 digest to out.mbox\n",
        stderr: "partial-digest: node N1 is in the logs but not in the roster\n"
          + gap_warning("2027-01-06 20:00", "2027-02-03 08:00"),
      }

    expect saved_mails()[0].1.lines()[2..]
      == ["Node N2: 0 reduced, 1 offline (1 not seen for 30 days), of 2 modems in the logs"]
    expect dry_run("--state jan04.log --save jan06.log")
      == refusal("the state file jan04.log wasn't saved by this program")
    expect read_file("jan04.log") == jan04
  })
}

test "each night's digests are those of one run that's given every log so far" (seed: u32)
    with scenarios {
  with_tool(() => {
    var rng = random.new(seed), now = at("23:00"), logs = "", known = List<Moment>()
    for number in 0..5 {
      start = now
      now += [0s, 24h, 24h, 20 * 24h][rng.below(4)]
      (log, times) = random_log(edit rng, start, now)
      write_file("{number}.log", log)
      logs.add(" {number}.log")
      has_gap = known.max() is some(newest)
        and times.filter(time => time > newest).min() is some(next)
        and next - newest > 24h
      known += times
      is_stale = known.all(time => now - time > 24h)

      expect dry_run(logs, now: "{now}").exit_code == (if is_stale { 1 } else { 0 })
      expected = saved_letters()
      for repeat in 0..2 {
        exit_code = if is_stale or (repeat == 0 and (number == 0 or has_gap)) { 1 } else { 0 }
        expect dry_run("{saving} {number}.log", now: "{now}").exit_code == exit_code
        expect saved_letters() == expected
      }
    }
  })
}
