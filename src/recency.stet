// Decides whether the logs follow on from the remembered events, and reach the digest's time.
import ./events { Event }
import ./modems { Modems }

// The logs come daily, so a longer silence than this means that one is missing.
const max_silence = 24h

// Returns the time of the newest event, given or remembered, if the logs are stale. Logs with no
// event aren't called stale, since they stop the run.
pub fn newest_if_stale(events: [Event], remembered: Modems, now: Moment) -> Moment? {
  claim if result is some(newest) { is_newest_and_stale(newest, events, remembered, now) }
  claim if result is none {
    events.is_empty() or has_fresh_event(events, remembered, now)
  }

  given = try events.max_by(event => event.at)?.at
  newest = if newest_remembered(remembered) is some(known) { max(given, known) } else { given }
  if now - newest > max_silence { newest } else { none }
}

// From the newest remembered event to the earliest one in the logs that's later.
pub data Gap { from: Moment, to: Moment }

pub fn find_gap(events: [Event], remembered: Modems) -> Gap? {
  claim if result is some(gap) { is_gap(gap, events, remembered) }
  claim if result is none { follows_on(events, remembered) }

  from = try newest_remembered(remembered)
  to = try events.map(event => event.at).filter(at => at > from).min()
  if to - from > max_silence { Gap { from, to } } else { none }
}

fn newest_remembered(remembered: Modems) -> Moment? {
  claim (result is none) == remembered.is_empty()
  claim if result is some(newest) { is_newest_remembered(newest, remembered) }

  remembered.map((_, modem) => modem.last.at).max()
}

pub spec fn has_fresh_event(events: [Event], remembered: Modems, now: Moment) -> Bool {
  opaque
  (any event in events { now - event.at <= 24h })
    or any _, modem in remembered { now - modem.last.at <= 24h }
}

// True if this is the newest event's time, and it's more than 24 hours ago.
pub spec fn is_newest_and_stale(
  newest: Moment,
  events: [Event],
  remembered: Modems,
  now: Moment,
) -> Bool {
  opaque
  now - newest > 24h
    and (every event in events { event.at <= newest })
    and (every _, modem in remembered { modem.last.at <= newest })
    and ((any event in events { event.at == newest }) or is_newest_remembered(newest, remembered))
}

// True if the events that come after all that's remembered, if any do, begin within 24 hours of it.
pub spec fn follows_on(events: [Event], remembered: Modems) -> Bool {
  opaque
  every _, modem in remembered {
    if is_newest_remembered(modem.last.at, remembered) {
      (every event in events { event.at <= modem.last.at })
        or any event in events { 0s < event.at - modem.last.at <= 24h }
    }
  }
}

pub spec fn is_gap(gap: Gap, events: [Event], remembered: Modems) -> Bool {
  opaque
  gap.to - gap.from > 24h
    and is_newest_remembered(gap.from, remembered)
    and (any event in events { event.at == gap.to })
    and every event in events { event.at <= gap.from or event.at >= gap.to }
}

spec fn is_newest_remembered(newest: Moment, remembered: Modems) -> Bool {
  (any _, modem in remembered { modem.last.at == newest })
    and every _, modem in remembered { modem.last.at <= newest }
}
