// The command line. The comments on `Options` and its fields are what --help prints.
import cli
import ./outcome { Refusal }

// Mails each field technician a digest of the modems on their nodes that have reduced bonding.
// It sends through the relay whose HOST:PORT is in the variable SMTP. If the relay needs a login,
// set SMTP_LOGIN to USER:PASSWORD@HOST.
pub data Options {
  logs: LogFiles,      // the modem event logs
  roster: cli.File,    // CSV with the columns node and email
  sender: Text,        // the address that the digests come from
  supervisor: Text?,   // also mail this address a summary of the nodes with reduced modems
  state: cli.File?,    // remember every modem in this file, from one run to the next
  dry_run: cli.File?,  // write the digests to this mailbox file, and mail nobody
  save: Bool,          // save the state file even in a dry run
  now: Moment?,        // make the digests as of this time, and not the time of the run
  no_tls: Bool,        // send without TLS, to a relay on this machine
}
  where not save or (state is not none and dry_run is not none),
    "--save needs both --state and --dry-run"

type LogFiles = List<cli.File> where it.size > 0

Options is cli.Cli {
  logs as "LOG",
  roster as "--roster FILE",
  sender as "--from ADDRESS",
  supervisor as "--supervisor ADDRESS",
  state as "--state FILE",
  dry_run as "--dry-run MBOX",
  now as "--now TIME"
}

pub fn refuse_repeated_options() {
  for option in ["--roster", "--state", "--supervisor"] {
    if is_repeated(option) { fail Refusal { message: "{option} can be given only once" } }
  }
}

// `cli.read` keeps only the last. It can refuse every repeated option, but not just some, and
// with a List the help would say that it can be repeated.
fn is_repeated(option: Str) -> Bool {
  arguments = Env.args()
  options = arguments[..arguments.find_where(word => word == "--") else arguments.size]
  options.count(word => word == option or word.starts_with("{option}=")) > 1
}
