import ./nodes { report_events }
import ./roster { parse_roster }
import ./samples { at, events_of }

fn entries_for(lines: [Str]) -> List<Entry> {
  roster = parse_roster("node,email\nN1,ann@x.example\nN1,bo@x.example\nN2,bo@x.example\n")
  to = smtp.Address.parse("sue@x.example") else panic("that's an address")
  plan_summary(to, roster, report_events(events_of(lines), at("23:00")).reports).entries
}

test "a summary has each node with a reduced modem once, however many technicians it has" {
  entries = entries_for([
    "08:00 N1 a 7/8 lost 1",
    "08:00 N2 b 0/8 status",
    "08:00 N3 c 8/8 status",
    "08:00 n1 d 7/8 lost 1",
  ])
  expect entries.map(entry => "{entry.section.node} {entry.is_rostered}") == ["N1 true", "n1 false"]
}

test "the most reduced modems come first, and ties go by the name's bytes" {
  nodes: [Str] = ["Ł", "n1", "N2", "N10", "N1", "Z", "Z"]
  lines = List.filled_by(nodes.size, index => "08:00 {nodes[index]} {index} 7/8 lost 1")
  expect entries_for(lines.map(line => line[..])).map(entry => "{entry.section.node}")
    == ["Z", "N1", "N10", "N2", "n1", "Ł"]
}
