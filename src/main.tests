// The helpers that run the real main on a simulated machine, and the tests of its plainest runs.
// The tests in runs/ use the same helpers, and have a file for each subject.
import extra/mbox
import extra/mime
import server/scenarios {
  Checkpoint, CommandResult, checkpoint, mail_relay_address, read_file_bytes, run_command,
}
import ./model { Letter }
import ./modems { replay }
import ./samples { events_of, log_line }
import ./state_format { encode_state }

pub const roster_text = "node,email\nN1,ann@x.example\nN2,bo@x.example\nN3,Ann@x.example\n"

pub fn log_of(lines: [Str]) -> Text { lines.map(line => "{log_line(line)}\n").join("") }

pub fn with_tool(scene: fn()) {
  log = log_of([
    "08:00 N1 a 7/8 lost 1",
    "09:00 N1 a 5/8 lost 2,3",
    "10:00 N1 b 0/8 status",
    "11:00 N2 c 3/4 lost 4",
    "12:00 N2 c 4/4 restored 4",
  ])
  files: [(Str, [u8])] = [("roster.csv", roster_text), ("day.log", log)]
  settings: [Str] = ["SMTP={mail_relay_address("relay")}"]
  scenarios.run(main, autostart: false, settings: settings, files: files, scene)
}

pub const anns_digest = """
  Modems on reduced bonding at 2027-01-06 23:00 UTC

  Node N1: 1 reduced, 1 offline, of 2 modems in the logs
    00:00:00:00:00:0a  5/8  for 15h 00m  lost 1, 2, 3

  Node N3: no modems in the logs

  """

pub const bos_digest = """
  Modems on reduced bonding at 2027-01-06 23:00 UTC

  Node N2: 0 reduced, 0 offline, of 1 modem in the logs

  """

// What `saved_mails` returns for the files that `with_tool` gives.
pub const usual_digests: List<(Text, Text)> = [
  ("ann@x.example", anns_digest),
  ("bo@x.example", bos_digest),
]

const usual_time = "2027-01-06T23:00:00Z"
pub const usual: Text = "--roster roster.csv --from noc@x.example --now {usual_time}"
pub const saving = "--state plant.state --save"
pub const to_sue = "--supervisor sue@x.example"

pub fn dry_run(arguments: Str, now: Str = usual_time, roster: Str = "roster.csv") -> CommandResult {
  run_command("--roster {roster} --from noc@x.example --now {now} --dry-run out.mbox {arguments}")
}

pub fn send() -> CommandResult { run_command("{usual} day.log") }

pub fn send_with_state(logs: Str) -> CommandResult {
  run_command("{usual} --state plant.state {logs}")
}

fn letter_in(message: [u8]) -> Letter {
  (part, []) = mime.parse(message, mime.Limits {}) else panic("a damaged mail")
  [to] = part.headers.get_all("To") else panic("not one To")
  subject = part.headers.get_text("Subject") else panic("no subject")
  body = part.text_strict() catch _ { panic("a damaged body") }
  Letter { to: to.utf8_lossy(), subject, body: body.replace("\r\n", "\n") }
}

pub fn saved_letters() -> List<Letter> {
  mailbox = read_file_bytes("out.mbox") else panic("no mailbox")
  mbox.parse(mailbox).map(message => letter_in(message.bytes))
}

// Returns the recipient and the body of each mail in out.mbox.
pub fn saved_mails() -> List<(Text, Text)> {
  saved_letters().map(letter => (letter.to, letter.body))
}

pub fn bodies_for(since: Checkpoint, address: Str) -> List<Text> {
  since.outgoing_calls("MAIL {address}").map(call => call.body.replace("\r\n", "\n"))
}

// Returns the mails that the relay has had, each with the recipient on its envelope.
pub fn sent_letters(since: Checkpoint) -> List<Letter> {
  since.outgoing_calls("").map(call => {
    ["MAIL", to, "from", "noc@x.example"] =
      call.text.lines()[0].words().list() else panic("not one recipient")
    Letter { to, subject: call.header("Subject"), body: call.body }
  })
}

pub fn state_after(lines: [Str]) -> List<u8> { encode_state(replay(events_of(lines)).values()) }

pub fn refusal(message: Str) -> CommandResult {
  CommandResult { exit_code: 2, stderr: "partial-digest: {message}\n" }
}

pub fn empty_log_warning(name: Str) -> Text {
  "partial-digest: {name} is empty, or has only blank lines and comments\n"
}

pub fn cut_off_warning(name: Str) -> Text {
  "partial-digest: {name} may be cut off, since its last line doesn't end in LF\n"
}

pub const afresh_warning =
  "partial-digest: the state file plant.state doesn't exist, so this run is starting afresh\n"

pub fn gap_warning(from: Str, to: Str) -> Text {
  "partial-digest: there's a gap from {from} UTC, the newest remembered event, "
    + "to {to} UTC, the next one in the logs\n"
}

test "a dry run writes one digest for each technician, and replaces the last dry run"
    with scenarios {
  with_tool(() => {
    for _ in 0..2 {
      expect dry_run("day.log") == CommandResult { stdout: "wrote 2 digests to out.mbox\n" }
      expect saved_mails() == usual_digests
    }
  })
}

test "a run mails each technician their digest, and a dry run mails nobody" with scenarios {
  with_tool(() => {
    since = checkpoint()
    expect dry_run("day.log").exit_code == 0
    expect since.outgoing_calls("").is_empty()

    expect send() == CommandResult { stdout: "sent to ann@x.example\nsent to bo@x.example\n" }
    expect since.outgoing_calls("").size == 2
    expect bodies_for(since, "ann@x.example") == [anns_digest]
    expect bodies_for(since, "bo@x.example") == [bos_digest]
  })
}
