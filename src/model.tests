// A slow, plain model of SPEC.md and README.md, which calls none of the program's code. It has few
// modems, nodes and times, so that generated lines often meet.

type Small = Int where 0 <= it <= 2
type Channels = Int where 0 <= it <= 3
type Kind = status | lost | restored

pub data Line {
  hour: Channels,
  node: Small,
  modem: Small,
  bonded: Channels,
  provisioned: Channels,
  kind: Kind,
  channel: Small,
  is_upper_case: Bool,
}

pub data Row { node: Small, technician: Small, is_upper_case: Bool }

pub fn Line.written(self) -> Text {
  mac = if @is_upper_case { "0000.0000.00A{@modem}" } else { "00:00:00:00:00:a{@modem}" }
  event = if @kind is :status { "status" } else { "{@kind.name} {@channel}" }
  "2027-01-06T0{@hour}:00:00Z N{@node} {mac} {@bonded}/{@provisioned} {event}\n"
}

pub fn Row.address(self) -> Text {
  "{if @is_upper_case { "T" } else { "t" }}{@technician}@x.example"
}

fn Line.is_reduced(self) -> Bool { 0 < @bonded and @bonded < @provisioned }

// The recipient and the body of each mail, for a run at 23:00.
pub fn expected_mails(lines: [Line], rows: [Row]) -> List<(Text, Text)> {
  var mails = List<(Text, Text)>()
  for index, first in rows {
    if rows[..index].any(row => row.technician == first.technician) { continue }
    var nodes = List<Int>(), body = "Modems on reduced bonding at 2027-01-06 23:00 UTC\n"
    for row in rows {
      if row.technician == first.technician { _ = nodes.push_unique(row.node) }
    }

    for node in nodes { body.add("\n{expected_section(lines, node)}") }
    mails.push((first.address(), body))
  }

  mails
}

pub fn expected_warnings(lines: [Line], rows: [Row]) -> Text {
  [0, 1, 2]
    .filter(node => lines.any(line => line.node == node) and not rows.any(row => row.node == node))
    .map(node => "partial-digest: node N{node} is in the logs but not in the roster\n")
    .join("")
}

fn expected_section(lines: [Line], node: Int) -> Text {
  var total = 0, offline = 0, listed = List<(Int, Text)>()
  for modem in 0..=2 {
    var history = List<Line>()
    for hour in 0..=3 {
      history.append(lines.filter(line => line.modem == modem and line.hour == hour))
    }

    last = history.last() else continue
    if last.node != node { continue }
    total += 1
    if last.bonded == 0 { offline += 1 }
    if last.is_reduced() { listed.push(expected_listing(history)) }
  }

  if total == 0 { return "Node N{node}: no modems in the logs\n" }
  noun = if total == 1 { "modem" } else { "modems" }
  heading =
    "Node N{node}: {listed.size} reduced, {offline} offline, of {total} {noun} in the logs\n"
  heading + listed.sorted().map(listing => listing.1).join("")
}

// The hour at which a reduced modem's stretch began, and its line in the digest.
fn expected_listing(history: [Line]) -> (Int, Text) {
  last = history[history.size - 1]
  var start = history.size - 1
  while start > 0 and history[start - 1].is_reduced() { start -= 1 }
  first = history[start]
  is_exact = start > 0 or (first.kind is :lost and first.provisioned - first.bonded == 1)
  length = "{if is_exact { "" } else { "at least " }}{23 - first.hour}h 00m"

  named = [0, 1, 2].filter(channel => is_lost(history, channel)).map(channel => "{channel}")
  list = named.join(", ")
  lost = match (named.size, last.provisioned - last.bonded) {
    (0, 1) => "1 unnamed channel"
    (0, 2) => "2 unnamed channels"
    (1, 2) => "{list} and 1 unnamed channel"
    (1, 1) | (2, 2) => "{list}"
    (_, missing) => "{missing} of {list}"
  }

  counts = "{last.bonded}/{last.provisioned}"
  (first.hour, "  00:00:00:00:00:a{last.modem}  {counts}  for {length}  lost {lost}\n")
}

fn is_lost(history: [Line], channel: Int) -> Bool {
  for line in reverse history {
    if line.bonded > 0 and line.bonded >= line.provisioned { return false }
    if line.kind is not :status and line.channel == channel { return line.kind is :lost }
  }

  false
}
