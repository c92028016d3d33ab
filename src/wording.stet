// Writes a digest as a mail.
import smtp
import time
import ./digests { Digest, Section }
import ./events { format_mac }
import ./modems { Modem }

// What all of a run's mails have in common. Durations are measured up to `now`.
pub data Context { sender: smtp.Address, now: Moment, skipped_lines: Size }

pub fn to_mail(digest: Digest, context: Context) -> smtp.Mail {
  claim result.to.size == 1 and result.to[0].address == digest.to
  claim result.cc.is_empty() and result.bcc.is_empty()

  listed = digest.sections.sum(section => section.report.reduced.size)
  smtp.Mail {
    sender: smtp.Mailbox { name: "", address: context.sender },
    to: [smtp.Mailbox { name: "", address: digest.to }],
    subject: "Partial service {time.date(context.now)}: {modems(listed)} on reduced bonding",
    text: body(digest, context),
    // This stops out-of-office replies.
    headers: [smtp.Header { name: "Auto-Submitted", value: "auto-generated" }],
  }
}

fn body(digest: Digest, context: Context) -> Text {
  clock = time.time_of_day(context.now)
  var text = "Modems on reduced bonding at {time.date(context.now)} "
  text.add("{clock.hour.zero_pad(2)}:{clock.minute.zero_pad(2)} UTC\n")
  if context.skipped_lines > 0 {
    lines = context.skipped_lines.with_noun("log line", "log lines")
    text.add("This may be incomplete, because {lines} couldn't be read.\n")
  }

  for section in digest.sections { text.add("\n{describe_node(section, context.now)}") }
  text
}

fn describe_node(section: Section, now: Moment) -> Text {
  report = section.report
  if report.modem_count == 0 { return "Node {section.node}: no modems in the logs\n" }

  var text = "Node {section.node}: {report.reduced.size} reduced, {report.offline_count} offline, "
  text.add("of {modems(report.modem_count)} in the logs\n")
  for modem in report.reduced.sorted_by(modem => (modem.since, modem.last.mac)) {
    counts = "{modem.last.bonded}/{modem.last.provisioned}"
    text.add("  {format_mac(modem.last.mac)}  {counts}  for {how_long(modem, now)}")
    text.add("  lost {lost_channels(modem)}\n")
  }

  text
}

fn how_long(modem: Modem, now: Moment) -> Text {
  if modem.since > now { return "an unknown time" }
  minutes = (now - modem.since).seconds() / 60
  length = if minutes < 60 { "{minutes}m" } else { "{minutes / 60}h {(minutes % 60).zero_pad(2)}m" }
  if modem.is_start_logged { length } else { "at least {length}" }
}

// The counts say how many channels are missing. The logs may name fewer, if some were lost before
// they begin, or more, if some came back without a line to say so.
fn lost_channels(modem: Modem) -> Text {
  missing = modem.last.provisioned - modem.last.bonded
  named = modem.lost.keys().sorted().map(channel => "{channel}").join(", ")
  if modem.lost.size == missing { return named }
  if modem.lost.size > missing { return "{missing} of {named}" }
  unnamed = (missing - modem.lost.size).with_noun("unnamed channel", "unnamed channels")
  if modem.lost.is_empty() { unnamed } else { "{named} and {unnamed}" }
}

fn modems(count: Int) -> Text { count.with_noun("modem", "modems") }
