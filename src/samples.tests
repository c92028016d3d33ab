// Helpers that keep the tests' events short.
import time
import ./events { Event, parse_event }

// Returns a time such as 08:15 on the day that the tests are set on.
pub fn at(clock: Str) -> Moment {
  time.parse("2027-01-06T{clock}:00Z") else panic("a bad time")
}

// Expands a line such as "08:15 N1 a 30/32 lost 1,2", where `a` is the last digit of a MAC address.
pub fn log_line(short: Str) -> Text {
  words = short.words().list()
  "2027-01-06T{words[0]}:00Z {words[1]} 00:00:00:00:00:0{words[2]} {words[3..].join(" ")}"
}

pub fn events_of(lines: [Str]) -> List<Event> {
  lines.map(line => parse_event(log_line(line)) else panic("a blank line"))
}
