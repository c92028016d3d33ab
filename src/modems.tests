import ./events { Change }
import ./samples { at, events_of }

fn only_modem(lines: [Str]) -> Modem {
  [modem] = replay(events_of(lines)).values() else panic("expected one modem")
  modem
}

test "channels add up over several events, and the time counts from the first" {
  modem = only_modem([
    "07:00 N1 a 8/8 status",
    "08:00 N1 a 7/8 lost 5",
    "09:00 N1 a 5/8 lost 2,3",
    "10:00 N1 a 6/8 restored 5",
  ])
  expect modem.lost == Set.of([2, 3])
  expect modem.since == at("08:00") and modem.is_start_logged
}

test "full bonding forgets the channels and restarts the time" {
  modem = only_modem(["08:00 N1 a 7/8 lost 5", "09:00 N1 a 8/8 status", "10:00 N1 a 7/8 lost 1"])
  expect modem.lost == Set.of([1])
  expect modem.since == at("10:00")
}

test "going offline keeps the time and the channels" {
  modem = only_modem(["08:00 N1 a 7/8 lost 5", "09:00 N1 a 0/8 status", "10:00 N1 a 7/8 status"])
  expect modem.lost == Set.of([5])
  expect modem.since == at("08:00") and modem.is_start_logged
}

test "a first loss shows the start only if it lost all that's missing" {
  expect only_modem(["08:00 N1 a 6/8 lost 1,2"]).is_start_logged
  expect not only_modem(["08:00 N1 a 6/8 lost 1"]).is_start_logged
  expect not only_modem(["08:00 N1 a 6/8 lost 1,1"]).is_start_logged
  expect not only_modem(["08:00 N1 a 6/8 status", "09:00 N1 a 5/8 lost 1"]).is_start_logged
}

test "the latest event decides, wherever it is in the logs" {
  modem = only_modem(["10:00 N2 a 8/8 restored 1", "08:00 N1 a 7/8 lost 1"])
  expect modem.last.bonded == 8 and modem.last.node == "N2"
}

test "of two events at the same time, the later line decides" {
  expect only_modem(["08:00 N1 a 7/8 lost 1", "08:00 N1 a 8/8 restored 1"]).last.bonded == 8
  expect only_modem(["08:00 N1 a 8/8 restored 1", "08:00 N1 a 7/8 lost 1"]).last.bonded == 7
}

fn after_two_nights(first: [Str], second: [Str]) -> Modem {
  replay(events_of(second), replay(events_of(first)))[0xa]
}

test "a remembered modem keeps its time and its channels" {
  first: [Str] = ["08:00 N1 a 7/8 lost 5"]
  expect after_two_nights(first, ["09:00 N1 b 8/8 status"]) == only_modem(first)

  modem = after_two_nights(first, ["09:00 N1 a 0/8 status", "10:00 N1 a 6/8 lost 2"])
  expect modem.lost == Set.of([2, 5])
  expect modem.since == at("08:00") and modem.is_start_logged
}

test "an event older than the remembered one is ignored, and one as old counts as the later" {
  first: [Str] = ["08:00 N1 a 7/8 lost 5", "10:00 N1 a 7/8 status"]
  older = each("07:00 N1 a 6/8 lost 1,2", "09:59 N2 a 8/8 status")
  expect after_two_nights(first, [older]) == only_modem(first)
  expect after_two_nights(first, ["10:00 N1 a 8/8 restored 5"]).last.bonded == 8
}

test "the service at each edge of the counts" {
  counts: [Str] = ["0/0", "0/8", "1/8", "7/8", "8/8", "9/8", "1/0"]
  expect counts.map(each => service_after(events_of(["08:00 N1 a {each} status"])[0]))
    == [:offline, :offline, :reduced, :reduced, :full, :full, :full]
}

// What really happens to a modem with three channels. A change may be logged as it happens, be
// noticed by a status line a minute later, or be missed.
type Channels = Int where 0 <= it <= 0b111  // Each channel is a bit.
type Logging = logged | noticed | missed
data Step { channels: Channels, is_loss: Bool, logging: Logging }

fn channels_in(bits: Channels) -> List<Channel> {
  all: List<Channel> = [0, 1, 2]
  all.filter(channel => (bits >> channel) & 1 == 1)
}

fn is_partial(working: Channels) -> Bool { 0 < working < 0b111 }

// Returns the modem's log, and each time at which it really went from full bonding to reduced.
fn live_through(first: Channels, steps: [Step]) -> (List<Event>, List<Moment>) {
  var working = first, events = List<Event>(), starts = List<Moment>()
  for index, step in steps {
    now = at("00:00") + 2m * index
    changed = step.channels & if step.is_loss { working } else { 0b111 - working }
    if working == 0b111 and is_partial(working ^ changed) { starts.push(now) }
    working ^= changed

    bonded = channels_in(working).size
    poll = Event { at: now + 1m, node: "N1", mac: 1, bonded, provisioned: 3, change: :status }
    named = channels_in(changed)
    change: Change = if step.is_loss { :lost(named) } else { :restored(named) }
    match step.logging {
      :logged if changed != 0 => events.push(Event { ..poll, at: now, change })
      :logged | :noticed => events.push(poll)
      :missed => {}
    }
  }

  (events, starts)
}

test "a start that's given as exact is when reduced bonding really began" (
  first: Channels,
  steps: List<Step>,
) {
  (events, starts) = live_through(first, steps)
  for _, modem in replay(events) {
    if service_after(modem.last) is :reduced and modem.is_start_logged {
      expect starts.has(modem.since)
    }
  }
}

test "if every change is logged, the time counts from the first trouble since full bonding" (
  first: Channels,
  steps: List<Step>,
) {
  (events, starts) = live_through(first, steps.map(step => Step { ..step, logging: :logged }))
  recent = events[(events.find_last_where(event => event.bonded == 3) else -1) + 1..]
  for _, modem in replay(events) {
    if service_after(modem.last) is not :reduced { continue }
    expect recent.first_where(event => event.bonded > 0)?.at == modem.since
    expect modem.is_start_logged == starts.has(modem.since)
  }
}

test "a reboot at any time leaves a modem's duration as it was" (
  first: Channels,
  steps: List<Step>,
  reboot_minutes: List<u8>,
) {
  (events, _) = live_through(first, steps)
  reboots = reboot_minutes.map(minute => Event {
    at: at("00:00") + 1m * Int(minute) + 30s,
    node: "N1",
    mac: 1,
    bonded: 0,
    provisioned: 3,
    change: :status,
  })

  for mac, modem in replay(events) {
    if service_after(modem.last) is not :reduced { continue }
    back = Event { ..modem.last, at: at("23:00"), change: :status }
    rebooted = replay(events + reboots + [back])[mac]
    expect rebooted.since == modem.since and rebooted.is_start_logged == modem.is_start_logged
  }
}

// What a digest can show of a modem, now or after more events.
fn essentials(modem: Modem) -> (Event, Set<Channel>, (Moment, Bool)?) {
  start = if modem.has_been_reduced { some((modem.since, modem.is_start_logged)) } else { none }
  (modem.last, modem.lost, start)
}

test "wherever a night ends, even in a tie, and even if it's run twice, the modem is the same" (
  first: Channels,
  steps: List<Step>,
) {
  // Several events fall in each span of six minutes, and are given the same time.
  events = live_through(first, steps).0
    .map(event => Event { ..event, at: Moment.from_seconds(event.at.seconds() / 360 * 360) })
  expected = replay(events).values().map(essentials)
  for end in 0..=events.size {
    once = replay(copy events[end..], replay(copy events[..end]))
    expect once.values().map(essentials) == expected
    expect replay(copy events[end..], once).values().map(essentials) == expected
  }
}
