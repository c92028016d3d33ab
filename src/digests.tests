import ./nodes { report_events }
import ./roster { parse_roster }
import ./samples { at, events_of }

test "each technician gets one digest, of their own nodes" {
  roster = parse_roster("node,email\nN2,ann@x.example\nN2,bo@x.example\nN1,ANN@x.example\n")
  events = events_of(["08:00 N2 a 7/8 lost 1", "08:00 N3 b 7/8 lost 1"])
  digests = plan_digests(roster, report_events(events, at("23:00")).reports)
  expect digests.map(digest => "{digest.to.as_str()}") == ["ann@x.example", "bo@x.example"]
  expect digests[0].sections.map(each => "{each.node}={each.report.reduced.size}")
    == ["N2=1", "N1=0"]
  expect digests[1].sections.map(each => "{each.node}={each.report.reduced.size}") == ["N2=1"]
}
