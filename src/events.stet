// The lines of a modem event log. Each is TIME NODE MODEM BONDED/PROVISIONED EVENT, as in
//
//     2027-01-06T08:15:00Z N12 00:1a:2b:3c:4d:5e 30/32 lost 17,18
import time

// A modem's MAC address. It's a number, so that two spellings can't count as two modems.
pub type Mac = Int where 0 <= it < 1 << 48

// A node's name, which is one word that's safe to print.
pub type Node = Text where is_node_name(it)

pub type Count = Int where it >= 0
pub type Channel = Int where it >= 0

// What happened to the modem's channels. A `status` line gives only the counts.
pub type Change = status | lost(List<Channel>) | restored(List<Channel>)

// One line of a log. The counts are those after the change.
pub data Event {
  at: Moment,
  node: Node,
  mac: Mac,
  bonded: Count,
  provisioned: Count,
  change: Change,
}

// True if a modem could really have had this event. 2010 began 14,610 days after 1970 did.
// This isn't a rule of `Event`, since older state files may remember events that break it.
pub spec fn is_credible(event: Event) -> Bool {
  event.at - Moment.epoch() >= 14_610 * 24h and event.bonded <= event.provisioned
}

pub table LineProblem | message: Str {
  not_utf8            | "the line isn't UTF-8"
  lone_cr             | "a line has to end in LF or CR LF, and not in CR alone"
  bad_layout          | "expected TIME NODE MODEM BONDED/PROVISIONED EVENT"
  bad_time            | "expected a time such as 2027-01-06T08:15:00Z"
  bad_node            | "the node's name has a character that can't be printed"
  bad_mac             | "expected a MAC address such as 00:1a:2b:3c:4d:5e"
  bad_counts          | "expected channel counts such as 30/32"
  bad_change          | "expected an event such as status, lost 17,18 or restored 17"
  in_future           | "the event is dated after the digest's time"
  before_2010         | "the event is dated before 2010"
  too_many_bonded     | "more channels are bonded than provisioned"
}

const start_of_2010 = Moment.from_seconds(1_262_304_000)

pub fn is_node_name(name: Str) -> Bool {
  not name.is_empty() and name.chars.all(c => not c.is_space() and not c.is_unsafe_to_print())
}

// Returns the event in a line, which comes with its ending, for digests that are made at `now`.
pub fn usable_event(line: [u8], now: Moment) -> Event? {
  claim before parse_event(parsed) { parsed == line }

  // A line that parses is refused only for its date or counts, and changed only if it has no LF.
  claim fails
    == (parse_event failed _
      or any parse_event returned some(event) { event.at > now or not is_credible(event) })
  claim if succeeds and line.ends_with("\n") {
    any parse_event returned parsed { result == parsed }
  }

  claim if succeeds and not line.ends_with("\n") {
    any parse_event returned parsed {
      result == parsed.map(event => Event { ..event, change: :status })
    }
  }

  event = try parse_event(line)

  // A clock must be wrong, and this event would outrank every true one.
  if event.at > now { fail LineProblem.in_future }

  // A clock must be unset, and a duration would count from then.
  if event.at < start_of_2010 { fail LineProblem.before_2010 }

  // A count must be garbled, and this would pass for full bonding.
  if event.bonded > event.provisioned { fail LineProblem.too_many_bonded }

  // "lost 1" may be the start of "lost 17". The counts are whole, since a word follows them.
  if line.ends_with("\n") { event } else { Event { ..event, change: :status } }
}

// Returns none for a blank line or a comment.
pub fn parse_event(line: [u8]) -> Event? {
  content = line.trim()

  // This may be many lines, and a comment mustn't hide those after it.
  if content.has('\r') { fail LineProblem.lone_cr }
  if content.is_empty() or content.starts_with("#") { return none }
  text = line.utf8() else fail LineProblem.not_utf8
  words = text.words().list()
  [at, node, mac, counts, _, ..] = words else fail LineProblem.bad_layout
  (bonded, some(provisioned)) = counts.cut('/') else fail LineProblem.bad_counts
  Event {
    at: time.parse(at) else fail LineProblem.bad_time,
    node: Node.of(node) else fail LineProblem.bad_node,
    mac: parse_mac(mac) else fail LineProblem.bad_mac,
    bonded: parse_number(bonded) else fail LineProblem.bad_counts,
    provisioned: parse_number(provisioned) else fail LineProblem.bad_counts,
    change: parse_change(words[4..]) else fail LineProblem.bad_change,
  }
}

// Returns the node of a line that `usable_event` refused, if the words around it show that it is
// one. A name that the line ends in may have been cut short.
pub fn node_in_damaged(line: [u8]) -> Node? {
  [at, node, mac, ..] = line.words().list() else return none
  name = try node.utf8()
  is_before_modem = parse_mac(mac.utf8_lossy()) is not none
  is_after_time = time.parse(at) is not none and parse_mac(name) is none
  if is_before_modem or is_after_time { Node.of(name) } else { none }
}

// The node of an event that's skipped only for its date or counts is always found.
pub proof fn parsed_node_is_found(line: [u8]) {
  claim if (parse_event(line) catch _ { none }) is some(event) {
    node_in_damaged(line) == event.node
  }
}

fn parse_number(digits: Str) -> Count? { Count.of(try digits.parse_digits(10)) }

fn parse_change(words: [Str]) -> Change? {
  match words {
    ["status"] => :status
    ["lost", channels] => :lost(try parse_channels(channels))
    ["restored", channels] => :restored(try parse_channels(channels))
    else => none
  }
}

fn parse_channels(text: Str) -> List<Channel>? {
  var channels = List<Channel>()
  for digits in text.split(',') { channels.push(try parse_number(digits)) }
  channels
}

// Reads twelve hexadecimal digits, however they're grouped by colons, hyphens or dots.
fn parse_mac(text: Str) -> Mac? {
  digits = text.bytes.filter(byte => byte is not ':' | '-' | '.')
  if digits.size != 12 { return none }
  Mac.of(try digits.parse_digits(16))
}

pub fn format_mac(mac: Mac) -> Text {
  [40, 32, 24, 16, 8, 0].map(shift => ((mac >> shift) & 0xff).hex(2)).join(":")
}
