// Writes a dry run's mails to an mbox file.
import cli
import io
import smtp
import uuid
import extra/mbox
import ./mails { Outgoing }
import ./outcome { Refusal }
import ./warnings { warn }

// This is the sender on each separator line, which is how a later run knows the file.
const dry_run_sender = "dry-run"
const separator_start: Text = "From {dry_run_sender} "

// Refuses the run if the mailbox may not be replaced.
pub fn check_mailbox(file: cli.File) {
  claim fails == may_replace returned false

  // A mailbox that can't be looked at is a failed delivery, which `write_dry_run` reports.
  is_replaceable = may_replace(file.path()) catch io.Error(_) { return }
  if not is_replaceable {
    reason = "isn't an earlier dry run's mailbox, or has other mail too"
    fail Refusal { message: "{file.text()} exists, and {reason}" }
  }
}

// Returns whether the mailbox was written.
pub fn write_dry_run(file: cli.File, mails: [Outgoing]) -> Bool {
  claim if result {
    any save_mailbox(_, saved, _) returned _ { identical(saved, mails) }
  }

  claim if not result {
    may_replace failed _ or may_replace returned false or save_mailbox failed _
  }

  {
    // Something may have been put there since `check_mailbox`, even the state under another name.
    if not may_replace(file.path()) { fail io.error(file.path(), :exists) }

    save_mailbox(file.path(), mails, Clock.now())
  } catch io.Error(e) {
    warn("the mailbox wasn't written: {e.unquoted()}")
    return false
  }

  digests = mails.count(outgoing => outgoing.kind is :digest).with_noun("digest", "digests")
  and_summary = if mails.any(outgoing => outgoing.kind is :summary) { " and 1 summary" } else { "" }
  Console.print("wrote {digests}{and_summary} to {file.text()}")
  true
}

// Replaces the file, all or nothing. Check `may_replace` first.
pub fn save_mailbox(path: Path, mails: [Outgoing], now: Moment) {
  claim never uses files except [io.save_with]
  claim before io.save_with(saved, _, _) { identical(saved, path) }
  claim if succeeds { io.save_with returned _ }

  io.save_with(path, add => {
    for mail in mails {
      add(entry_for(mail.message, now, "{uuid.v4(Random.bytes(16))}"))
    }
  })
}

// Only an empty file, or one with only dry runs' mails, may be replaced. Otherwise `--dry-run
// logs/*.log` would destroy the first log, and naming a real mailbox would destroy its mail.
pub fn may_replace(path: Path) -> Bool {
  stat = io.stat(path) else return true
  if stat.kind is not :file { return false }
  if stat.size == 0 { return true }
  file = io.open(path)
  file.read_exact(0, separator_start.size) is some(found)
    and found == separator_start.bytes
    and not has_other_mail(file)
}

// `mbox.Reader` would take a message with an odd separator, or none, for part of the one before.
// In a dry run's mail, every "From " line is quoted, and no paragraph begins like a header field.
fn has_other_mail(file: io.File) -> Bool {
  var is_found = false, is_after_blank = false
  file.each_line(line => {
    begins_message = line.starts_with("From ") or (is_after_blank and is_header_field(line))
    if begins_message and not line.starts_with(separator_start) { is_found = true }
    is_after_blank = line.is_empty()
  })

  is_found
}

fn is_header_field(line: [u8]) -> Bool {
  (name, value) = line.cut(':')
  value is not none and not name.has(' ')
}

fn entry_for(mail: smtp.Mail, now: Moment, unique_id: Str) -> List<u8> {
  var message = "", entry = List<u8>()
  mail.write(now, unique_id, edit message) catch _ { panic("a mail's headers are always valid") }

  // SMTP ends its lines with CR LF, and mailbox files with LF.
  bytes = message.replace("\r\n", "\n").into_bytes()
  mbox.write(mbox.Message { bytes, sender: dry_run_sender, received_at: now }, edit entry)
  entry
}
