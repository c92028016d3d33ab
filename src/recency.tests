import ./modems { replay }
import ./samples { at, events_of }

test "logs are stale once the newest event, given or remembered, is more than 24 hours old" {
  older = events_of(["07:00 N1 a 8/8 status"])
  newer = events_of(["06:00 N1 b 8/8 status", "08:00 N1 c 0/8 status", "05:00 N1 d 7/8 status"])
  for (given, known) in [(newer, events_of([])), (newer, older), (older, newer)] {
    expect stale_since(given, replay(known), at("08:00") + 24h) is none
    expect stale_since(given, replay(known), at("08:00") + 24h + 1us) == at("08:00")
  }
}
