// Works out each modem's last known state from the events in the logs.
import ./events { Channel, Event, Mac }

pub type Service = full | reduced | offline

// More channels bonded than provisioned count as full. A log line with such counts is skipped, so
// only a state file that an older version saved can still hold them.
pub fn service_after(event: Event) -> Service {
  if event.bonded == 0 { return :offline }
  if event.bonded < event.provisioned { :reduced } else { :full }
}

pub data Modem {
  // The latest event, which gives the modem's node and its counts.
  last: Event,
  // Whether it has had a reduced event since it last had full bonding. Going offline leaves this.
  has_been_reduced: Bool = false,
  // If so, the time of the first one. The trouble may have begun earlier, unless `is_start_logged`.
  since: Moment,
  is_start_logged: Bool = false,
  // The channels that were lost, and not restored, since the modem last had full bonding.
  lost: Set<Channel>,
}

// Modems by their MAC addresses.
pub type Modems = Map<Mac, Modem>

pub spec fn is_keyed_by_mac(modems: Modems) -> Bool {
  every mac, modem in modems { modem.last.mac == mac }
}

// Returns every modem that the events name or that's remembered from earlier runs. The events may
// come in any order. Of two for the same modem at the same time, the later in the list counts as
// the later event, and a remembered one counts as the earliest in the list.
pub fn replay(take events: List<Event>, take remembered: Modems = Map()) -> Modems {
  proved require is_keyed_by_mac(remembered)
  claim is_keyed_by_mac(result)

  // No modem is left out, and none has an event that's later than the one that decides its state.
  claim every event in old events {
    result.get(event.mac) is some(modem) and event.at <= modem.last.at
  }

  claim every mac, known in old remembered {
    result.get(mac) is some(modem) and known.last.at <= modem.last.at
  }

  // A modem's state comes from its own last known event, even in a tie.
  claim every _, modem in result { is_last_known(modem.last, old events, old remembered) }
  claim every event: Event {
    if is_last_known(event, old events, old remembered) {
      result.get(event.mac) is some(modem) and modem.last == event
    }
  }

  // Nothing changes in a remembered modem if its events, if any, are all older.
  claim every mac, known in old remembered {
    if has_no_news(known.last, old events) {
      result.get(mac) is some(modem) and identical(modem, known)
    }
  }

  // A duration covers each reduced reading that no full one has followed, so nothing else cuts it
  // short. One that's remembered goes on until there's a full reading.
  claim every event in old events {
    if is_reduced(event)
        and is_never_full_from(event.at, event.mac, old events)
        and not is_outdated(event, old remembered) {
      result.get(event.mac) is some(modem)
        and (modem.since <= event.at or goes_on_from(old remembered, modem, old events))
    }
  }

  claim every mac, known in old remembered {
    if known.has_been_reduced and is_never_full_from(known.last.at, mac, old events) {
      result.get(mac) is some(modem) and has_same_start(modem, known)
    }
  }

  // It's remembered or begins at a reduced reading, and covers no time at which the logs show full
  // bonding.
  claim every _, modem in result {
    if is_reduced(modem.last) {
      begins_at_a_reduced_reading(modem, old events)
        or goes_on_from(old remembered, modem, old events)
    }
  }

  events.sort_by_int(event => event.at.micros())

  // The sort keeps every event, and is stable. These steps make the proof much quicker.
  prove every event in events {
    if is_latest(event, events) { is_latest(event, old events) }
  }

  prove every event in old events {
    events.has(event)
      and if is_never_full_from(event.at, event.mac, old events) {
        is_never_full_from(event.at, event.mac, events)
      }
  }

  var modems = remembered
  for index, event in events {
    invariant every mac, modem in modems {
      modem.last.mac == mac and is_last_known(modem.last, events[..index], old remembered)
    }

    invariant every done in events[..index] { modems.has(done.mac) }
    invariant every mac, known in old remembered {
      modems.get(mac) is some(modem)
        and known.last.at <= modem.last.at
        and (if has_no_news(known.last, events[..index]) { identical(modem, known) })
        and if known.has_been_reduced and is_never_full_from(known.last.at, mac, events[..index]) {
          has_same_start(modem, known)
        }
    }

    invariant every done in events[..index] {
      if is_reduced(done)
          and is_never_full_from(done.at, done.mac, events[..index])
          and not is_outdated(done, old remembered) {
        modems.get(done.mac) is some(modem)
          and modem.has_been_reduced
          and (modem.since <= done.at or goes_on_from(old remembered, modem, events[..index]))
      }
    }

    invariant every _, modem in modems {
      if is_reduced(modem.last) or modem.has_been_reduced {
        (modem.has_been_reduced and begins_at_a_reduced_reading(modem, events[..index]))
          or goes_on_from(old remembered, modem, events[..index])
      }
    }

    if edit modems.get(event.mac) is some(modem) {
      // The events are in order, so only a remembered one can be later.
      if event.at >= modem.last.at { modem.apply(event) }
    } else {
      modems[event.mac] = first_seen(event)
    }
  }

  modems
}

// True if these modems have the last known events of one run that's given the whole history.
pub spec fn stands_for(modems: Modems, history: [Event]) -> Bool {
  is_keyed_by_mac(modems)
    and (every event in history { modems.has(event.mac) })
    and every _, modem in modems { is_latest(modem.last, history) }
}

// So night after night, the same modems are listed and counted as if every log were read at once.
pub proof fn nights_add_up(remembered: Modems, history: [Event], events: List<Event>) {
  require stands_for(remembered, history)
  claim stands_for(replay(events, remembered), history + events)
}

pub proof fn a_repeat_finds_the_same(remembered: Modems, events: List<Event>, mac: Mac) {
  require is_keyed_by_mac(remembered)
  claim replay(events, replay(events, remembered)).get(mac)?.last
    == replay(events, remembered).get(mac)?.last
}

// True if this is its modem's latest event, whether it's in the list or remembered.
pub spec fn is_last_known(event: Event, events: [Event], remembered: Modems) -> Bool {
  (is_latest(event, events) and not is_outdated(event, remembered))
    or (remembered.get(event.mac) is some(known)
      and known.last == event
      and has_no_news(event, events))
}

// True if no other event for this modem has a later time, or the same time and a later place.
spec fn is_latest(event: Event, events: [Event]) -> Bool {
  any place in 0..events.size {
    events[place] == event and every other in 0..events.size {
      events[other].mac != event.mac
        or events[other].at < event.at
        or (events[other].at == event.at and other <= place)
    }
  }
}

spec fn is_outdated(event: Event, remembered: Modems) -> Bool {
  remembered.get(event.mac) is some(known) and event.at < known.last.at
}

spec fn has_no_news(last: Event, events: [Event]) -> Bool {
  every event in events { event.mac != last.mac or event.at < last.at }
}

spec fn has_same_start(modem: Modem, known: Modem) -> Bool {
  modem.has_been_reduced == known.has_been_reduced
    and modem.since == known.since
    and modem.is_start_logged == known.is_start_logged
}

// True if the modem's duration is the remembered one, and it hasn't had full bonding since.
spec fn goes_on_from(remembered: Modems, modem: Modem, events: [Event]) -> Bool {
  remembered.get(modem.last.mac) is some(known)
    and has_same_start(modem, known)
    and is_never_full_from(known.last.at, modem.last.mac, events)
}

spec fn is_reduced(event: Event) -> Bool { 0 < event.bonded < event.provisioned }

// As in `service_after`, only an older version's state file can have more bonded than provisioned.
spec fn is_full(event: Event) -> Bool { event.bonded > 0 and event.bonded >= event.provisioned }

spec fn is_never_full_from(start: Moment, mac: Mac, events: [Event]) -> Bool {
  every event in events { event.mac != mac or not is_full(event) or event.at < start }
}

spec fn begins_at_a_reduced_reading(modem: Modem, events: [Event]) -> Bool {
  (any event in events {
    event.mac == modem.last.mac and is_reduced(event) and event.at == modem.since
  })
    and every event in events {
      event.mac != modem.last.mac or not is_full(event) or event.at <= modem.since
    }
}

fn first_seen(event: Event) -> Modem {
  var modem = Modem { last: event, since: event.at, lost: Set() }
  modem.apply(event)
  modem
}

// True if the modem had full bonding until this event, because the event lost every channel that's
// missing.
fn is_start(event: Event) -> Bool {
  event.change is :lost(channels) and Set.of(channels).size >= event.provisioned - event.bonded
}

fn Modem.apply(edit self, event: Event) {
  match service_after(event) {
    :full => @has_been_reduced = false
    :reduced => if not @has_been_reduced {
      @has_been_reduced = true
      @since = event.at
      @is_start_logged = is_start(event)
    }
    :offline => {}
  }

  @last = event
  @track_channels(event)
}

fn Modem.track_channels(edit self, event: Event) {
  match event.change {
    :status => {}
    :lost(channels) => @lost.extend(channels)
    :restored(channels) => for channel in channels { _ = @lost.swap_remove(channel) }
  }

  if service_after(event) is :full { @lost.clear() }
}
