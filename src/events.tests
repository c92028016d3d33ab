import time

test "a line gives its time, node, modem, counts and channels" {
  expect parse_event("2027-01-06T09:15:00+01:00\tN12  00:1a:2b:3c:4d:5e 30/32 lost 17,18")
    == Event {
      at: time.parse("2027-01-06T08:15:00Z") else panic("that's a time"),
      node: "N12",
      mac: 0x001a2b3c4d5e,
      bonded: 30,
      provisioned: 32,
      change: :lost([17, 18]),
    }
}

fn change_in(event: Str) -> Change? {
  parse_event("2027-01-06T08:15:00Z N12 001a2b3c4d5e 30/32 {event}")?.change
}

expect change_in("status") == :status
expect change_in("restored 4") == :restored([4])

test "an event that's unknown or has bad channels is refused" {
  event = each("rebooted", "status 1", "lost", "lost 1,", "lost 1, 2", "lost -1", "restored x")
  expect change_in(event) fails :bad_change
}

test "blank lines and comments hold no event" {
  expect parse_event(each("", " \t", "# N12", "  #")) is none
}

test "each damaged field is named" {
  expect parse_event([0xff]) fails :not_utf8
  expect parse_event("2027-01-06T08:15:00Z N12 001a2b3c4d5e 30/3") fails :bad_layout
  expect parse_event("2027-01-06T08:15:00 N12 001a2b3c4d5e 30/32 status") fails :bad_time
  expect parse_event("2027-01-06T08:15:00Z N\u{1b}c 001a2b3c4d5e 30/32 status") fails :bad_node
  expect parse_event("2027-01-06T08:15:00Z N12 001a2b3c4d5 30/32 status") fails :bad_mac
}

test "counts are two whole numbers" {
  counts = each("30", "30/", "/32", "-1/32", "1/2/3", "9223372036854775808/32")
  expect parse_event("2027-01-06T08:15:00Z N12 001a2b3c4d5e {counts} status") fails :bad_counts
}

test "every spelling of a MAC address is the same modem" {
  spelling = each("00:1a:2b:3c:4d:5e", "00-1A-2B-3C-4D-5E", "001a.2b3c.4d5e", "001A2B3C4D5E")
  expect parse_mac(spelling) == 0x001a2b3c4d5e
}

expect format_mac(0x001a2b3c4d5e) == "00:1a:2b:3c:4d:5e"

test "a MAC address reads back as it's written" (mac: Mac) {
  expect parse_mac(format_mac(mac)) == mac
}
