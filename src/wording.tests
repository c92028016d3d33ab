import ./digests { plan_digests }
import ./modems as states
import ./nodes { report_events }
import ./roster { parse_roster }
import ./samples { at, events_of }
import ./summary { plan_summary }

fn mail_for(lines: [Str], skipped_lines: Size = 0) -> smtp.Mail {
  roster = parse_roster("node,email\nN1,ann@x.example\nN2,ann@x.example\n")
  digests = plan_digests(roster, report_events(events_of(lines), at("23:00")).reports)
  sender = smtp.Address.parse("noc@x.example") else panic("that's an address")
  to_mail(digests[0], Context { sender, now: at("23:00"), skipped_lines })
}

fn modem_after(line: Str) -> Modem { states.replay(events_of([line])).values()[0] }

test "a digest lists the longest reduced first, and then goes by MAC address" {
  mail = mail_for([
    "22:30 N1 b 7/8 lost 4",
    "22:30 N1 a 6/8 lost 10,9",
    "07:55 N1 c 7/8 status",
    "08:00 N1 d 0/8 status",
    "08:00 N1 e 8/8 status",
  ])
  expect mail.subject == "Partial service 2027-01-06: 3 modems on reduced bonding"
  expect mail.text == """
    Modems on reduced bonding at 2027-01-06 23:00 UTC

    Node N1: 3 reduced, 1 offline, of 5 modems in the logs
      00:00:00:00:00:0c  7/8  for at least 15h 05m  lost 1 unnamed channel
      00:00:00:00:00:0a  6/8  for 30m  lost 9, 10
      00:00:00:00:00:0b  7/8  for 30m  lost 4

    Node N2: no modems in the logs

    """
}

test "a digest says when log lines were skipped" {
  expect mail_for([], skipped_lines: 2).text.lines()[1]
    == "This may be incomplete, because 2 log lines couldn't be read."
}

test "a mail that may be out of date says so after it says that it may be incomplete" {
  sender = smtp.Address.parse("noc@x.example") else panic("that's an address")
  context = Context {
    sender,
    now: at("23:00") + 24h,
    skipped_lines: 1,
    newest_if_stale: at("08:05"),
  }

  expect opening(context).lines()[1..] == [
    "This may be incomplete, because 1 log line couldn't be read.",
    "This may be out of date, because the newest event is from 2027-01-06 08:05 UTC.",
  ]
}

test "durations are rounded down" {
  modem = modem_after("08:00 N1 a 7/8 lost 1")
  expect [0s, 59s, 3599s, 1h, 49h].map(later => how_long(modem, at("08:00") + later))
    == ["0m", "0m", "59m", "1h 00m", "2d 01h"]
}

test "from 48 hours on, a duration is in days and hours" {
  expect [48h - 1us, 48h, 49h - 1us, 72h - 1us, 72h, 24h * 1000].map(format_duration)
    == ["47h 59m", "2d 00h", "2d 00h", "2d 23h", "3d 00h", "1000d 00h"]
  expect how_long(modem_after("08:00 N1 a 7/8 status"), at("23:00") + 48h) == "at least 2d 15h"
}

test "channels that don't match the counts aren't passed off as exact" {
  expect lost_channels(modem_after("08:00 N1 a 5/8 lost 7")) == "7 and 2 unnamed channels"
  expect lost_channels(modem_after("08:00 N1 a 7/8 lost 2,3")) == "1 of 2, 3"
}

test "a start that was only noticed later isn't passed off as exact" {
  before = each("00:00 N1 a 8/8 status", "00:00 N1 a 0/8 status")
  noticed = each("22:00 N1 a 5/8 status", "22:00 N1 a 5/8 lost 1", "22:00 N1 a 5/8 restored 1")
  expect mail_for([before, noticed]).text.contains("  5/8  for at least 1h 00m  ")
}

test "a reboot doesn't restart a duration, so the oldest trouble stays first" {
  mail = mail_for([
    "01:00 N1 b 31/32 lost 17",
    "22:50 N1 b 0/32 status",
    "22:52 N1 b 31/32 status",
    "00:00 N1 a 32/32 status",
    "02:00 N1 a 0/32 status",
    "20:00 N1 a 31/32 status",
  ])
  expect mail.text.lines()[3..5] == [
    "  00:00:00:00:00:0b  31/32  for 22h 00m  lost 17",
    "  00:00:00:00:00:0a  31/32  for at least 3h 00m  lost 1 unnamed channel",
  ]
}

test "a duration that begins with a restored line isn't exact" {
  mail = mail_for(["02:00 N1 a 0/8 status", "20:00 N1 a 2/8 restored 1,2"])
  expect mail.text.contains("  2/8  for at least 3h 00m  ")
}

test "a modem whose last event is more than 24 hours old has that event's date" {
  modem = states.replay(events_of(["01:00 N1 a 7/8 lost 1", "23:59 N1 a 7/8 status"])).values()[0]
  expect modem_line(modem, at("23:59") + 24h) == "  00:00:00:00:00:0a  7/8  for 46h 59m  lost 1\n"
  expect modem_line(modem, at("23:59") + 24h + 1us)
    == "  00:00:00:00:00:0a  7/8  for 46h 59m  lost 1  last seen 2027-01-06\n"
}

fn summary_for(lines: [Str], skipped_lines: Size = 0, later: Duration = 0s) -> smtp.Mail {
  roster = parse_roster("node,email\nN1,ann@x.example\n")
  address = smtp.Address.parse("noc@x.example") else panic("that's an address")
  now = at("23:00") + later
  summary = plan_summary(address, roster, report_events(events_of(lines), now).reports)
  summary_mail(summary, Context { sender: address, now, skipped_lines })
}

test "a summary has a digest's headings, and marks a node that the roster lacks" {
  lines: [Str] = [
    "08:00 N1 a 6/8 lost 1,2",
    "08:00 N9 b 7/8 lost 1",
    "08:00 N9 c 7/8 lost 1",
    "08:00 N9 d 0/8 status",
  ]
  mail = summary_for(lines, later: 30 * 24h)
  expect mail.subject == "Partial service summary 2027-02-05: 3 modems on reduced bonding"
  expect mail.text == """
    Modems on reduced bonding at 2027-02-05 23:00 UTC

    Node N9: 2 reduced, 1 offline (1 not seen for 30 days), of 3 modems in the logs (not in the roster)
    Node N1: 1 reduced, 0 offline, of 1 modem in the logs

    """
}

test "a summary says when no node has a reduced modem, and when log lines were skipped" {
  mail = summary_for(["08:00 N1 a 0/8 status"], skipped_lines: 1)
  expect mail.subject == "Partial service summary 2027-01-06: 0 modems on reduced bonding"
  expect mail.text == """
    Modems on reduced bonding at 2027-01-06 23:00 UTC
    This may be incomplete, because 1 log line couldn't be read.

    No node has a reduced modem.

    """
}
