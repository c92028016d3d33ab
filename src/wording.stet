// Writes a digest or the summary as a mail.
import smtp
import time
import ./digests { Digest, Section }
import ./events { Event, format_mac }
import ./modems { Modem }
import ./summary { Entry, Summary }

// What all of a run's mails have in common. Durations are measured up to `now`.
pub data Context {
  sender: smtp.Address,
  now: Moment,
  skipped_lines: Size,
  // The time of the newest event, if the logs are stale.
  newest_if_stale: Moment? = none,
}

pub fn to_mail(digest: Digest, context: Context) -> smtp.Mail {
  claim result.to.size == 1 and result.to[0].address == digest.to
  claim result.cc.is_empty() and result.bcc.is_empty()
  claim result.text == digest_text(digest, context)

  // However many modems are listed, none is left out of the text.
  claim carries(result, digest)

  listed = digest.sections.sum(section => section.report.reduced.size)
  subject = "Partial service {time.date(context.now)}: {modems(listed)} on reduced bonding"
  new_mail(context.sender, digest.to, subject, body(digest, context))
}

pub fn summary_mail(summary: Summary, context: Context) -> smtp.Mail {
  claim result.to.size == 1 and result.to[0].address == summary.to
  claim result.cc.is_empty() and result.bcc.is_empty()
  claim result.sender.address == context.sender
  claim result.text == summary_text(summary, context)

  // The subject's total is the sum of the reduced counts that the headings give.
  spec sum = summary.entries.sum(entry => entry.section.report.reduced.size)
  claim Int.of(sum) is some(count)
    and result.subject.ends_with(": {modems(count)} on reduced bonding")

  total = summary.entries.sum(entry => entry.reduced_count())
  subject = "Partial service summary {time.date(context.now)}: {modems(total)} on reduced bonding"
  new_mail(context.sender, summary.to, subject, summary_body(summary, context))
}

fn new_mail(
  sender: smtp.Address,
  to: smtp.Address,
  take subject: Text,
  take text: Text,
) -> smtp.Mail {
  smtp.Mail {
    sender: smtp.Mailbox { name: "", address: sender },
    to: [smtp.Mailbox { name: "", address: to }],
    subject,
    text,
    // This stops out-of-office replies.
    headers: [smtp.Header { name: "Auto-Submitted", value: "auto-generated" }],
  }
}

// The whole text of a digest. Each listed modem has one line, below its own node's heading.
pub spec fn digest_text(digest: Digest, context: Context) -> [u8] {
  opening(context).bytes + digest.sections.flat_map(section => section_text(section, context.now))
}

spec fn section_text(section: Section, now: Moment) -> [u8] {
  "\n".bytes
    + node_heading(section).bytes
    + "\n".bytes
    + longest_first(section.report.reduced).flat_map(modem => modem_line(modem, now).bytes)
}

// The whole text of a summary. Each node has one line, which is its heading in a digest.
spec fn summary_text(summary: Summary, context: Context) -> [u8] {
  opening(context).bytes
    + "\n".bytes
    + if summary.entries.is_empty() {
      "No node has a reduced modem.\n".bytes
    } else {
      summary.entries.flat_map(entry => entry_text(entry))
    }
}

spec fn entry_text(entry: Entry) -> [u8] {
  node_heading(entry.section).bytes
    + if entry.is_rostered { "\n".bytes } else { " (not in the roster)\n".bytes }
}

// True if the mail goes to the digest's technician, and shows every modem that it lists.
pub spec fn carries(message: smtp.Mail, digest: Digest) -> Bool {
  opaque
  message.to.size == 1 and message.to[0].address == digest.to and every section in digest.sections {
    every modem in section.report.reduced { shows(message.text, modem.last) }
  }
}

// True if the text has this event's modem, with the event's counts.
pub spec fn shows(text: Str, event: Event) -> Bool {
  text.contains("  {format_mac(event.mac)}  {event.bonded}/{event.provisioned}  ")
}

fn body(digest: Digest, context: Context) -> Text {
  claim result == digest_text(digest, context)
  claim every section in digest.sections {
    every modem in section.report.reduced { shows(result, modem.last) }
  }

  var text = opening(context)
  for section in digest.sections { text.add(describe_node(section, context.now)) }
  text
}

fn summary_body(summary: Summary, context: Context) -> Text {
  claim result == summary_text(summary, context)

  var text = "{opening(context)}\n"
  if summary.entries.is_empty() { return "{text}No node has a reduced modem.\n" }
  for entry in summary.entries { text.add(summary_line(entry)) }

  text
}

fn summary_line(entry: Entry) -> Text {
  claim result == entry_text(entry)

  "{node_heading(entry.section)}{if entry.is_rostered { "" } else { " (not in the roster)" }}\n"
}

fn opening(context: Context) -> Text {
  var text = "Modems on reduced bonding at {format_time(context.now)}\n"
  if context.skipped_lines > 0 {
    lines = context.skipped_lines.with_noun("log line", "log lines")
    text.add("This may be incomplete, because {lines} couldn't be read.\n")
  }

  if context.newest_if_stale is some(newest) {
    text.add("This may be out of date, because the newest event is from {format_time(newest)}.\n")
  }

  text
}

pub fn format_time(at: Moment) -> Text {
  clock = time.time_of_day(at)
  "{time.date(at)} {clock.hour.zero_pad(2)}:{clock.minute.zero_pad(2)} UTC"
}

fn describe_node(section: Section, now: Moment) -> Text {
  claim result == section_text(section, now)
  claim every modem in section.report.reduced { shows(result, modem.last) }

  var text = "\n{node_heading(section)}\n"
  listed = longest_first(section.report.reduced)
  for index, modem in listed {
    // This makes the proof much quicker.
    invariant every done in 0..index { shows(text, listed[done].last) }

    text.add(modem_line(modem, now))
  }

  text
}

fn node_heading(section: Section) -> Text {
  claim result.starts_with("Node {section.node}: ")
  spec stated = "{section.report.reduced.size} reduced, {section.report.offline_count} offline"
  spec unseen = section.report.unseen_count
  claim if section.report.modem_count > 0 and unseen == 0 {
    result.starts_with("Node {section.node}: {stated}, ")
  }

  claim if section.report.modem_count > 0 and unseen > 0 {
    result.starts_with("Node {section.node}: {stated} ({unseen} not seen for 30 days), ")
  }

  report = section.report
  if report.modem_count == 0 { return "Node {section.node}: no modems in the logs" }
  var counts = "{report.reduced.size} reduced, {report.offline_count} offline"
  if report.unseen_count > 0 { counts.add(" ({report.unseen_count} not seen for 30 days)") }
  "Node {section.node}: {counts}, of {modems(report.modem_count)} in the logs"
}

fn longest_first(listed: [Modem]) -> List<Modem> {
  claim is_permutation(result, listed)
  claim every i in 1..result.size { result[i - 1].since <= result[i].since }
  claim every modem in listed {
    any sorted in result { sorted.last == modem.last }
  }

  listed.sorted_by(modem => (modem.since, modem.last.mac))
}

fn modem_line(modem: Modem, now: Moment) -> Text {
  claim shows(result, modem.last)
  claim result.ends_with("\n")

  counts = "{modem.last.bonded}/{modem.last.provisioned}"
  trouble = "for {how_long(modem, now)}  lost {lost_channels(modem)}"
  "  {format_mac(modem.last.mac)}  {counts}  {trouble}{last_seen(modem, now)}\n"
}

// An old reading may no longer be true, so the technician is told its date.
fn last_seen(modem: Modem, now: Moment) -> Text {
  if now - modem.last.at > 24h { "  last seen {time.date(modem.last.at)}" } else { "" }
}

fn how_long(modem: Modem, now: Moment) -> Text {
  length = format_duration(now - modem.since)
  if modem.is_start_logged { length } else { "at least {length}" }
}

fn format_duration(duration: Duration) -> Text {
  minutes = duration.seconds() / 60
  hours = minutes / 60
  if hours >= 48 { return "{hours / 24}d {(hours % 24).zero_pad(2)}h" }
  if minutes < 60 { "{minutes}m" } else { "{hours}h {(minutes % 60).zero_pad(2)}m" }
}

// The counts say how many channels are missing. The logs may name fewer, if some were lost before
// they begin, or more, if some came back without a line to say so.
fn lost_channels(modem: Modem) -> Text {
  missing = modem.last.provisioned - modem.last.bonded
  named = modem.lost.keys().sorted().map(channel => "{channel}").join(", ")
  if modem.lost.size == missing { return named }
  if modem.lost.size > missing { return "{missing} of {named}" }
  unnamed = (missing - modem.lost.size).with_noun("unnamed channel", "unnamed channels")
  if modem.lost.is_empty() { unnamed } else { "{named} and {unnamed}" }
}

fn modems(count: Int) -> Text { count.with_noun("modem", "modems") }
