import ./modems { replay }
import ./samples { at, events_of }

test "logs are stale once the newest event, given or remembered, is more than 24 hours old" {
  older = events_of(["07:00 N1 a 8/8 status"])
  newer = events_of(["06:00 N1 b 8/8 status", "08:00 N1 c 0/8 status", "05:00 N1 d 7/8 status"])
  for (given, known) in [(newer, events_of([])), (newer, older), (older, newer)] {
    expect newest_if_stale(given, replay(known), at("08:00") + 24h) is none
    expect newest_if_stale(given, replay(known), at("08:00") + 24h + 1us) == at("08:00")
  }
}

fn event_at(at: Moment) -> Event {
  Event { at, node: "N1", mac: 0xf, bonded: 8, provisioned: 8, change: :status }
}

test "a gap is more than 24 hours from the newest remembered event to the next in the logs" {
  known =
    replay(events_of(["06:00 N1 a 8/8 status", "08:00 N1 b 0/8 status", "07:00 N1 c 7/8 status"]))
  from = at("08:00")
  for (next, is_found) in [(from + 1us, false), (from + 24h, false), (from + 24h + 1us, true)] {
    given = [from + 100h, from, next, from - 1h].map(event_at)
    expect find_gap(given, known) == if is_found { Gap { from, to: next } } else { none }
    expect find_gap(given, Map()) is none
  }

  expect find_gap([event_at(from), event_at(from - 100h)], known) is none
}
