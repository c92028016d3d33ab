import ./samples { at, events_of }

fn reports_of(lines: [Str], later: Duration = 0s) -> Map<Node, NodeReport> {
  report_events(events_of(lines), at("23:00") + later).reports
}

fn listed(report: NodeReport) -> List<Int> { report.reduced.map(modem => Int(modem.last.mac)) }

test "a modem that lost several channels counts once" {
  reports =
    reports_of(["08:00 N1 a 7/8 lost 1", "08:01 N1 a 6/8 lost 2", "08:02 N1 a 4/8 lost 3,4"])
  expect listed(reports["N1"]) == [0xa] and reports["N1"].modem_count == 1
}

test "an offline modem is counted and not listed, and a full one is neither" {
  reports = reports_of([
    "08:00 N1 a 7/8 lost 1",
    "09:00 N1 a 0/8 status",
    "08:00 N1 b 8/8 status",
    "08:00 N1 c 1/8 status",
  ])
  expect listed(reports["N1"]) == [0xc]
  expect reports["N1"].offline_count == 1 and reports["N1"].modem_count == 3
}

test "a modem that moved counts only for its new node" {
  reports = reports_of(["08:00 N1 a 7/8 lost 1", "09:00 N2 a 7/8 status"])
  expect reports.keys() == ["N2"] and listed(reports["N2"]) == [0xa]
}

test "only an offline modem counts as unseen, once its last event is more than 30 days old" {
  lines: [Str] = [
    "01:00 N1 a 0/8 status",
    "23:00 N1 a 0/8 status",
    "23:00 N1 b 7/8 status",
    "23:00 N1 c 8/8 status",
  ]
  expect reports_of(lines, later: 30 * 24h)["N1"].unseen_count == 0
  expect reports_of(lines, later: 30 * 24h + 1us)["N1"].unseen_count == 1
}
