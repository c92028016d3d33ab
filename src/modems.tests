import ./samples { at, events_of }

fn only_modem(lines: [Str]) -> Modem {
  [modem] = replay(events_of(lines)).values() else panic("expected one modem")
  modem
}

test "channels add up over several events, and the time counts from the first" {
  modem = only_modem([
    "07:00 N1 a 8/8 status",
    "08:00 N1 a 7/8 lost 5",
    "09:00 N1 a 5/8 lost 2,3",
    "10:00 N1 a 6/8 restored 5",
  ])
  expect modem.lost == Set.of([2, 3])
  expect modem.since == at("08:00") and modem.is_start_logged
}

test "full bonding forgets the channels and restarts the time" {
  modem = only_modem(["08:00 N1 a 7/8 lost 5", "09:00 N1 a 8/8 status", "10:00 N1 a 7/8 lost 1"])
  expect modem.lost == Set.of([1])
  expect modem.since == at("10:00")
}

test "going offline restarts the time, and keeps the channels" {
  modem = only_modem(["08:00 N1 a 7/8 lost 5", "09:00 N1 a 0/8 status", "10:00 N1 a 7/8 status"])
  expect modem.lost == Set.of([5])
  expect modem.since == at("10:00")
}

test "a first event shows the start only if it lost all that's missing" {
  expect only_modem(["08:00 N1 a 6/8 lost 1,2"]).is_start_logged
  expect not only_modem(["08:00 N1 a 6/8 lost 1"]).is_start_logged
  expect not only_modem(["08:00 N1 a 6/8 lost 1,1"]).is_start_logged
  expect not only_modem(["08:00 N1 a 6/8 status", "09:00 N1 a 5/8 lost 1"]).is_start_logged
}

test "the latest event decides, wherever it is in the logs" {
  modem = only_modem(["10:00 N2 a 8/8 restored 1", "08:00 N1 a 7/8 lost 1"])
  expect modem.last.bonded == 8 and modem.last.node == "N2"
}

test "of two events at the same time, the later line decides" {
  expect only_modem(["08:00 N1 a 7/8 lost 1", "08:00 N1 a 8/8 restored 1"]).last.bonded == 8
  expect only_modem(["08:00 N1 a 8/8 restored 1", "08:00 N1 a 7/8 lost 1"]).last.bonded == 7
}

test "the service at each edge of the counts" {
  counts: [Str] = ["0/0", "0/8", "1/8", "7/8", "8/8", "9/8", "1/0"]
  expect counts.map(each => service_after(events_of(["08:00 N1 a {each} status"])[0]))
    == [:offline, :offline, :reduced, :reduced, :full, :full, :full]
}
