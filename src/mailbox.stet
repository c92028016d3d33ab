// Writes a dry run's mails to an mbox file.
import io
import smtp
import uuid
import extra/mbox

// This is the sender on each separator line, which is how a later run knows the file.
const dry_run_sender = "dry-run"

// Replaces the file, all or nothing. Check `may_replace` first.
pub fn save_mailbox(path: Path, mails: [smtp.Mail], now: Moment) {
  claim never uses files except [io.save_with]
  claim before io.save_with(saved, _, _) { identical(saved, path) }
  claim if succeeds { io.save_with returned _ }

  io.save_with(path, add => {
    for mail in mails { add(entry_for(mail, now, "{uuid.v4(Random.bytes(16))}")) }
  })
}

// Only an empty file or an earlier dry run may be replaced. Otherwise `--dry-run logs/*.log` would
// destroy the first log, and naming a real mailbox would destroy its mail.
pub fn may_replace(path: Path) -> Bool {
  stat = io.stat(path) else return true
  if stat.kind is not :file { return false }
  opening = "From {dry_run_sender} "
  stat.size == 0
    or (io.open(path).read_exact(0, opening.size) is some(found) and found == opening.bytes)
}

fn entry_for(mail: smtp.Mail, now: Moment, unique_id: Str) -> List<u8> {
  var message = "", entry = List<u8>()
  mail.write(now, unique_id, edit message) catch _ { panic("a digest's headers are always valid") }

  // SMTP ends its lines with CR LF, and mailbox files with LF.
  bytes = message.replace("\r\n", "\n").into_bytes()
  mbox.write(mbox.Message { bytes, sender: dry_run_sender, received_at: now }, edit entry)
  entry
}
