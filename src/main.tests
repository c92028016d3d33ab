// The helpers that run the real main on a simulated machine, and the tests of its plainest runs.
// The tests in runs/ use the same helpers, and have a file for each subject.
import tasks
import extra/mbox
import extra/mime
import server/scenarios {
  Checkpoint, CommandResult, check_all_or_nothing, check_concurrent, checkpoint, mail_relay_address,
  main_host, read_file, read_file_bytes, run_command, wait, write_file,
}
import ./model { Day, Letter, Memory, Sightings, busy_day, quiet_day }
import ./modems { replay }
import ./samples { events_of, log_line }
import ./state_format { encode_state }

pub const roster_text = "node,email\nN1,ann@x.example\nN2,bo@x.example\nN3,Ann@x.example\n"

pub fn log_of(lines: [Str]) -> Text { lines.map(line => "{log_line(line)}\n").join("") }

pub fn with_tool(scene: fn()) {
  log = log_of([
    "08:00 N1 a 7/8 lost 1",
    "09:00 N1 a 5/8 lost 2,3",
    "10:00 N1 b 0/8 status",
    "11:00 N2 c 3/4 lost 4",
    "12:00 N2 c 4/4 restored 4",
  ])
  files: [(Str, [u8])] = [("roster.csv", roster_text), ("day.log", log)]
  settings: [Str] = ["SMTP={mail_relay_address("relay")}"]
  scenarios.run(main, autostart: false, settings: settings, files: files, scene)
}

pub const anns_digest = """
  Modems on reduced bonding at 2027-01-06 23:00 UTC

  Node N1: 1 reduced, 1 offline, of 2 modems in the logs
    00:00:00:00:00:0a  5/8  for 15h 00m  lost 1, 2, 3

  Node N3: no modems in the logs

  """

pub const bos_digest = """
  Modems on reduced bonding at 2027-01-06 23:00 UTC

  Node N2: 0 reduced, 0 offline, of 1 modem in the logs

  """

// What `saved_mails` returns for the files that `with_tool` gives.
pub const usual_digests: List<(Text, Text)> = [
  ("ann@x.example", anns_digest),
  ("bo@x.example", bos_digest),
]

const usual_time = "2027-01-06T23:00:00Z"
pub const usual: Text = "--roster roster.csv --from noc@x.example --now {usual_time}"
pub const saving = "--state plant.state --save"
pub const to_sue = "--supervisor sue@x.example"

pub fn dry_run(arguments: Str, now: Str = usual_time, roster: Str = "roster.csv") -> CommandResult {
  run_command("--roster {roster} --from noc@x.example --now {now} --dry-run out.mbox {arguments}")
}

pub fn send() -> CommandResult { run_command("{usual} day.log") }

pub fn send_with_state(logs: Str) -> CommandResult {
  run_command("{usual} --state plant.state {logs}")
}

fn letter_in(message: [u8]) -> Letter {
  (part, []) = mime.parse(message, mime.Limits {}) else panic("a damaged mail")
  [to] = part.headers.get_all("To") else panic("not one To")
  subject = part.headers.get_text("Subject") else panic("no subject")
  body = part.text_strict() catch _ { panic("a damaged body") }
  Letter { to: to.utf8_lossy(), subject, body: body.replace("\r\n", "\n") }
}

pub fn saved_letters() -> List<Letter> {
  mailbox = read_file_bytes("out.mbox") else panic("no mailbox")
  mbox.parse(mailbox).map(message => letter_in(message.bytes))
}

// Returns the recipient and the body of each mail in out.mbox.
pub fn saved_mails() -> List<(Text, Text)> {
  saved_letters().map(letter => (letter.to, letter.body))
}

pub fn bodies_for(since: Checkpoint, address: Str) -> List<Text> {
  since.outgoing_calls("MAIL {address}").map(call => call.body.replace("\r\n", "\n"))
}

// Returns the mails that the relay has had, each with the recipient on its envelope.
pub fn sent_letters(since: Checkpoint) -> List<Letter> {
  since.outgoing_calls("").map(call => {
    ["MAIL", to, "from", "noc@x.example"] =
      call.text.lines()[0].words().list() else panic("not one recipient")
    Letter { to, subject: call.header("Subject"), body: call.body }
  })
}

pub fn state_after(lines: [Str]) -> List<u8> { encode_state(replay(events_of(lines)).values()) }

pub fn refusal(message: Str) -> CommandResult {
  CommandResult { exit_code: 2, stderr: "partial-digest: {message}\n" }
}

pub fn empty_log_warning(name: Str) -> Text {
  "partial-digest: {name} is empty, or has only blank lines and comments\n"
}

pub fn cut_off_warning(name: Str) -> Text {
  "partial-digest: {name} may be cut off, since its last line doesn't end in LF\n"
}

pub const afresh_warning =
  "partial-digest: the state file plant.state doesn't exist, so this run is starting afresh\n"

pub fn gap_warning(from: Str, to: Str) -> Text {
  "partial-digest: there's a gap from {from} UTC, the newest remembered event, "
    + "to {to} UTC, the next one in the logs\n"
}

test "a dry run writes one digest for each technician, and replaces the last dry run"
    with scenarios {
  with_tool(() => {
    for _ in 0..2 {
      expect dry_run("day.log") == CommandResult { stdout: "wrote 2 digests to out.mbox\n" }
      expect saved_mails() == usual_digests
    }
  })
}

test "a run mails each technician their digest, and a dry run mails nobody" with scenarios {
  with_tool(() => {
    since = checkpoint()
    expect dry_run("day.log").exit_code == 0
    expect since.outgoing_calls("").is_empty()

    expect send() == CommandResult { stdout: "sent to ann@x.example\nsent to bo@x.example\n" }
    expect since.outgoing_calls("").size == 2
    expect bodies_for(since, "ann@x.example") == [anns_digest]
    expect bodies_for(since, "bo@x.example") == [bos_digest]
  })
}

fn check_against_model(day: Day) {
  with_tool(() => {
    write_file("roster.csv", day.roster())
    for (name, text) in day.log_files() { write_file(name, text) }
    arguments = day.arguments()
    warnings = day.expected_warnings()
    exit_code = if day.is_refused() { 2 } else if warnings.is_empty() { 0 } else { 1 }

    dry = dry_run(arguments)
    expect dry.exit_code == exit_code and dry.stderr == warnings
    if day.is_refused() {
      expect read_file("out.mbox") is none
    } else {
      expect saved_letters() == day.expected_mails()
    }

    since = checkpoint()
    real = run_command("{usual} {arguments}")
    expect real.exit_code == exit_code and real.stderr == warnings
    expect sent_letters(since) == day.expected_mails()
    expect real.stdout == day.expected_receipts()
  })
}

test "what's written, sent and reported matches a plain model" (day: Day) with scenarios {
  check_against_model(day)
}

test "it matches on a busy day too" (seed: u32) with scenarios {
  check_against_model(busy_day(seed))
}

test "a run that can't save its state mails nobody" with scenarios {
  with_tool(() => {
    since = checkpoint()
    result = run_command("{usual} --state gone/plant.state day.log")
    expect result.exit_code == 2 and result.stdout == ""
    expect result.stderr.contains("the state file gone/plant.state wasn't saved: ")
    expect since.outgoing_calls("").is_empty()
  })
}

test "a run whose settings or inputs are refused saves nothing" with scenarios {
  with_tool(() => {
    if each(true, false) {
      write_file("plant.state", state_after(["07:00 N1 a 7/8 lost 1"]))
    }

    before = read_file_bytes("plant.state")
    write_file("empty.log", "")
    for command in [
      "SMTP=log {usual} day.log",
      "SMTP_LOGIN=secret {usual} day.log",
      "{usual} day.log gone.log",
      "{usual} empty.log",
    ] {
      result = run_command("{command} --state plant.state")
      expect result.exit_code == 2 and result.stdout == ""
      expect read_file_bytes("plant.state") == before
    }
  })
}

test "--save saves nothing if the mailbox is refused, and saves if it can't be written"
    with scenarios {
  with_tool(() => {
    expect run_command("{usual} {saving} --dry-run roster.csv day.log").exit_code == 2
    expect read_file_bytes("plant.state") is none

    write_file("denied.mbox", "From someone")
    main_host().edit_disk(disk => { disk.denied = ["denied.mbox"] })
    mailbox = each("gone/out.mbox", "day.log/out.mbox", "denied.mbox")
    result = run_command("{usual} {saving} --dry-run {mailbox} day.log")
    expect result.exit_code == 3
    expect result.stdout == "saved 3 modems (1 reduced, 1 offline) to plant.state\n"
  })
}

test "a state that's saved outlasts a mailbox that can't be written, and later refusals"
    with scenarios {
  with_tool(() => {
    write_file("plant.state", state_after(["13:00 N1 1 31/32 lost 4"]))
    write_file("more.log", "2027-01-06T15:00:00Z N1 00-00-00-00-00-01 0/32 status\n")
    before = read_file_bytes("plant.state")
    expect run_command("{usual} {saving} --dry-run gone/out.mbox more.log") == CommandResult {
      exit_code: 3,
      stdout: "saved 1 modem (0 reduced, 1 offline) to plant.state\n",
      stderr: "partial-digest: the mailbox wasn't written: gone/out.mbox: no such file or folder\n",
    }

    after = read_file_bytes("plant.state")
    expect after != before
    expect run_command("{usual} {saving} day.log")
      == refusal("--save needs both --state and --dry-run (see --help)")
    expect run_command("{usual} {saving} --dry-run ./plant.state day.log")
      == refusal("the state file plant.state is also the mailbox")
    expect read_file_bytes("plant.state") == after
  })
}

test "--save writes no mailbox if it can't save" with scenarios {
  with_tool(() => {
    expect dry_run("--state gone/plant.state --save day.log").exit_code == 2
    expect read_file("out.mbox") is none
  })
}

// Each night is tried without saving, and is then run for real or with --save, twice.
fn check_nights_against_model(nights: [(Day, Bool)]) {
  with_tool(() => {
    var memory = Memory {}
    for (day, is_sent) in nights {
      write_file("roster.csv", day.roster())
      for (name, text) in day.log_files() { write_file(name, text) }
      arguments = day.arguments()
      mails = day.expected_mails(memory)

      before = read_file_bytes("plant.state")
      trial = dry_run("--state plant.state {arguments}")
      expect trial.stderr == day.expected_warnings(memory, is_afresh: before is none)
      expect read_file_bytes("plant.state") == before
      if day.is_refused() {
        expect trial.exit_code == 2 and dry_run("{saving} {arguments}") == trial
        expect read_file_bytes("plant.state") == before
        continue
      }

      expect saved_letters() == mails
      for _ in 0..2 {
        warnings = day.expected_warnings(memory, is_afresh: memory.readings.is_empty())
        memory = memory.after(day)
        since = checkpoint()
        result = if is_sent { send_with_state(arguments) } else { dry_run("{saving} {arguments}") }
        expect result.exit_code == (if warnings.is_empty() { 0 } else { 1 })
        expect result.stderr == warnings
          and result.stdout.starts_with(memory.expected_save_report())
        expect (if is_sent { sent_letters(since) } else { saved_letters() }) == mails
      }
    }
  })
}

type Nights = List<(Day, Bool)> where it.size <= 3

test "night by night, it matches the model, and a repeated run gives the same digests" (
  nights: Nights,
) with scenarios {
  check_nights_against_model(nights)
}

test "it matches on busy nights too" (seeds: [u32; 3]) with scenarios {
  check_nights_against_model(seeds.map(seed => (busy_day(seed), seed % 2 == 0)))
}

test "it matches on quiet nights too" (nights: [(Sightings, Bool); 3]) with scenarios {
  check_nights_against_model(nights.map(((sightings, is_sent)) => (quiet_day(sightings), is_sent)))
}

test "whatever fails, the state is whole, is untouched after exit 2, and is saved before delivery"
    with scenarios {
  with_tool(() => {
    write_file("early.log", log_of(["07:00 N1 d 7/8 lost 1"]))
    if each(true, false) { expect send_with_state("early.log").exit_code == 1 }
    before = read_file_bytes("plant.state")
    if before is some(state) { write_file("trial.state", state) }
    expect run_command("{usual} --state trial.state day.log").exit_code <= 1
    after = read_file_bytes("trial.state")

    since = checkpoint()
    mode = each("", "--save --dry-run out.mbox")
    result = simulate(() => send_with_state("{mode} day.log"))
    wait(1h)
    found = read_file_bytes("plant.state")
    expect found == before or found == after
    if result.exit_code == 2 { expect found == before }

    has_delivered = not since.outgoing_calls("").is_empty() or read_file("out.mbox") is not none
    if has_delivered or result.exit_code <= 1 or result.stdout != "" { expect found == after }
    if result.stderr.contains("been saved") { expect result.exit_code == 3 and not has_delivered }
  })
}

test "a run that's stopped while it saves can be run again" with scenarios {
  with_tool(() => {
    write_file("plant.state", state_after(["07:00 N1 d 7/8 lost 1"]))
    check_all_or_nothing("{usual} {saving} --dry-run out.mbox day.log", ignored_files: ["out.mbox"])
  })
}

test "of two runs at once, each has its events saved or exits with 2" with scenarios {
  with_tool(() => {
    if each(true, false) {
      write_file("plant.state", state_after(["07:00 N2 d 8/8 status"]))
    }

    for index in 0..2 {
      write_file("{index}.log", log_of(["08:00 N1 {index} 7/8 lost 1"]))
    }

    results = simulate(only: [], () => tasks.map_index(2, index => dry_run("{saving} {index}.log")))
    expect results.any(result => result.exit_code <= 1)

    expect dry_run("--state plant.state day.log").exit_code == 0
    for index, result in results {
      is_saved = saved_mails()[0].1.contains("  00:00:00:00:00:0{index}  ")
      expect is_saved == (result.exit_code <= 1)
      if not is_saved {
        expect result.exit_code == 2 and result.stderr.contains("it changed")
      }
    }
  })
}

test "wherever one run meets another, the state is as if they had taken turns" with scenarios {
  with_tool(() => {
    write_file("plant.state", state_after(["07:00 N2 d 8/8 status"]))
    write_file("more.log", log_of(["08:00 N1 e 7/8 lost 1"]))
    command = "{usual} --state plant.state"
    check_concurrent("{command} day.log", "{command} more.log", busy: ["changed during this run"])
  })
}
