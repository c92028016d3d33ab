// Works out each modem's last known state from the events in the logs.
import ./events { Channel, Event, Mac }

pub type Service = full | reduced | offline

pub fn service_after(event: Event) -> Service {
  if event.bonded == 0 { return :offline }
  if event.bonded < event.provisioned { :reduced } else { :full }
}

pub data Modem {
  // The latest event, which gives the modem's node and its counts.
  last: Event,
  // Whether it has had a reduced event since it last had full bonding. Going offline leaves this.
  has_been_reduced: Bool = false,
  // If so, the time of the first one. The trouble may have begun earlier, unless `is_start_logged`.
  since: Moment,
  is_start_logged: Bool = false,
  // The channels that were lost, and not restored, since the modem last had full bonding.
  lost: Set<Channel>,
}

// Returns every modem that the events name. The events may come in any order. Of two for the same
// modem at the same time, the later in the list counts as the later event.
pub fn replay(take events: List<Event>) -> Map<Mac, Modem> {
  // No modem is left out, and none has an event that's later than the one that decides its state.
  claim every event in old events {
    result.get(event.mac) is some(modem) and event.at <= modem.last.at
  }

  // A modem's state comes from one of its own events.
  claim every mac, modem in result { modem.last.mac == mac and (old events).has(modem.last) }

  // That's its last known event, even in a tie.
  claim every _, modem in result { is_last_known(modem.last, old events) }
  claim every event in old events {
    if is_last_known(event, old events) {
      result.get(event.mac) is some(modem) and modem.last == event
    }
  }

  // A duration covers each reduced reading that no full one has followed, so nothing else cuts it
  // short.
  claim every event in old events {
    if is_reduced(event) and is_never_full_from(event.at, event.mac, old events) {
      result.get(event.mac) is some(modem) and modem.since <= event.at
    }
  }

  // It begins at a reduced reading, and covers no time at which the logs show full bonding.
  claim every _, modem in result {
    if is_reduced(modem.last) { begins_at_a_reduced_reading(modem, old events) }
  }

  events.sort_by_int(event => event.at.micros())

  // The sort keeps every event, and is stable. These steps make the proof much quicker.
  prove every event in events {
    if is_last_known(event, events) { is_last_known(event, old events) }
  }

  prove every event in old events {
    events.has(event)
      and if is_never_full_from(event.at, event.mac, old events) {
        is_never_full_from(event.at, event.mac, events)
      }
  }

  var modems = Map<Mac, Modem>()
  for index, event in events {
    invariant every mac, modem in modems {
      modem.last.mac == mac and is_last_known(modem.last, events[..index])
    }

    invariant every done in events[..index] { modems.has(done.mac) }
    invariant every done in events[..index] {
      if is_reduced(done) and is_never_full_from(done.at, done.mac, events[..index]) {
        modems.get(done.mac) is some(modem) and modem.has_been_reduced and modem.since <= done.at
      }
    }

    invariant every _, modem in modems {
      if is_reduced(modem.last) or modem.has_been_reduced {
        modem.has_been_reduced and begins_at_a_reduced_reading(modem, events[..index])
      }
    }

    if edit modems.get(event.mac) is some(modem) {
      modem.apply(event)
    } else {
      modems[event.mac] = first_seen(event)
    }
  }

  modems
}

// True if no other event for this modem has a later time, or the same time and a later place.
pub spec fn is_last_known(event: Event, events: [Event]) -> Bool {
  any place in 0..events.size {
    events[place] == event and every other in 0..events.size {
      events[other].mac != event.mac
        or events[other].at < event.at
        or (events[other].at == event.at and other <= place)
    }
  }
}

spec fn is_reduced(event: Event) -> Bool { 0 < event.bonded < event.provisioned }
spec fn is_full(event: Event) -> Bool { event.bonded > 0 and event.bonded >= event.provisioned }

spec fn is_never_full_from(start: Moment, mac: Mac, events: [Event]) -> Bool {
  every event in events { event.mac != mac or not is_full(event) or event.at < start }
}

spec fn begins_at_a_reduced_reading(modem: Modem, events: [Event]) -> Bool {
  (any event in events {
    event.mac == modem.last.mac and is_reduced(event) and event.at == modem.since
  })
    and every event in events {
      event.mac != modem.last.mac or not is_full(event) or event.at <= modem.since
    }
}

fn first_seen(event: Event) -> Modem {
  var modem = Modem { last: event, since: event.at, lost: Set() }
  modem.apply(event)
  modem
}

// True if the modem had full bonding until this event, because the event lost every channel that's
// missing.
fn is_start(event: Event) -> Bool {
  event.change is :lost(channels) and Set.of(channels).size >= event.provisioned - event.bonded
}

fn Modem.apply(edit self, event: Event) {
  match service_after(event) {
    :full => @has_been_reduced = false
    :reduced => if not @has_been_reduced {
      @has_been_reduced = true
      @since = event.at
      @is_start_logged = is_start(event)
    }
    :offline => {}
  }

  @last = event
  @track_channels(event)
}

fn Modem.track_channels(edit self, event: Event) {
  match event.change {
    :status => {}
    :lost(channels) => @lost.extend(channels)
    :restored(channels) => for channel in channels { _ = @lost.swap_remove(channel) }
  }

  if service_after(event) is :full { @lost.clear() }
}
