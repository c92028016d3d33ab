import ./events { Event }
import ./modems { replay }
import ./samples { events_of }

fn sample() -> Modems {
  replay(events_of(["08:00 N1 a 6/8 lost 17,3", "09:00 N1 a 0/8 status", "10:00 N2 b 7/8 status"]))
}

test "modems read back as they were saved" (events: List<Event>) {
  modems = replay(events)
  expect decode_state(encode_state(modems.values())) == modems
}

test "a state that's cut anywhere, or has more after it, is refused" {
  saved = encode_state(sample().values())
  expect decode_state([]) fails :empty
  for size in 1..saved.size { expect decode_state(saved[..size]) fails :damaged }
  expect decode_state(saved + saved) fails :damaged
  expect decode_state(concat([saved, "\n"])) fails :damaged
}

test "a state with any bit changed is refused" {
  saved = encode_state(sample().values())
  for index in 0..saved.size {
    for bit in 0..8 {
      var changed = copy saved
      changed[index] ^= u8(1 << bit)
      problem: StateProblem = if index < heading.size { :foreign } else { :damaged }
      expect decode_state(changed) fails StateProblem(found) and found == problem
    }
  }
}
