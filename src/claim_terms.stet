// The terms that main's claims are written in.
part of main

spec fn was_made(message: smtp.Mail) -> Bool {
  any make_mails returned mails {
    any made in mails { identical(made.message, message) }
  }
}

// True if these were made from all of the rows, events and remembered modems that were read, and
// from nothing else. The summary has the same reports as the digests, so their counts agree.
spec fn are_made_for(
  options: Options,
  digests: [Digest],
  summary: Summary?,
  context: Context,
) -> Bool {
  any read_roster(file) returned rows {
    identical(file, options.roster) and any read_logs(files, _) returned logs {
      identical(files, options.logs)
        and context.skipped_lines == logs.skipped_lines
        and context.sender.as_str() == options.sender
        and (options.now is none or options.now == context.now)
        and (any read_state(state_file, _, _) returned _ { identical(state_file, options.state) })
        and any report_events returned plant {
          is_from_what_was_read(plant, context.now)
            and identical(digests, plan_digests(rows, plant.reports))
            and if summary is some(planned) {
              identical(planned, plan_summary(planned.to, rows, plant.reports))
            }
        }
    }
  }
}

// True if this is what all of the events made of the modems in the state file.
spec fn is_from_what_was_read(plant: Plant, now: Moment) -> Bool {
  any read_state returned state {
    any read_logs returned logs {
      any report_events(events, time, remembered) returned made {
        events == logs.events
          and time == now
          and identical(remembered, state.remembered)
          and identical(made, plant)
      }
    }
  }
}

spec fn did_saving_fail() -> Bool { save_state failed _ or save_state returned :unknown(_) }

spec fn did_the_logs_have_events() -> Bool {
  read_logs returned _ and every read_logs returned logs { not logs.events.is_empty() }
}

// True if the relay accepted a mail that serves each row of the roster, or the mailbox has one.
spec fn was_everyone_served() -> Bool {
  any read_roster returned rows {
    any read_logs returned logs {
      any read_state returned state {
        every row in rows { was_served(row, logs.events, state.remembered) }
      }
    }
  }
}

spec fn was_served(row: Assignment, events: [Event], remembered: Modems) -> Bool {
  (any mail.send(_, message, _) returned :accepted(_) { serves(message, row, events, remembered) })
    or any save_mailbox(_, mails, _) returned _ {
      any saved in mails { serves(saved.message, row, events, remembered) }
    }
}

spec fn was_summary_delivered() -> Bool {
  any summary_mail returned message {
    was_accepted(message) or any save_mailbox(_, mails, _) returned _ {
      any saved in mails { identical(saved.message, message) }
    }
  }
}

spec fn was_summary_left_out(options: Options) -> Bool {
  was_warned(Warning.summary_left_out.message()) and any read_roster returned rows {
    options.supervisor is some(address) and is_address_rostered(address, rows)
  }
}

spec fn is_address_rostered(address: Str, rows: [Assignment]) -> Bool {
  any row in rows { identity(row.address) == address.lower_ascii() }
}

// True if the mail library was given a mail for each row's technician, and any summary, whatever
// came of them.
spec fn was_everyone_tried() -> Bool {
  (any read_roster returned rows {
    every row in rows { was_tried(row.address) }
  })
    and (not summary_mail returned _
      or any summary_mail(summary, _) returned _ { was_tried(summary.to) })
}

// True if the mail goes to the row's technician, and shows each reduced modem on the row's node.
spec fn serves(message: smtp.Mail, row: Assignment, events: [Event], remembered: Modems) -> Bool {
  opaque
  message.to.size == 1
    and identity(message.to[0].address) == identity(row.address)
    and every event: Event {
      if event.node == row.node and is_still_reduced(event, events, remembered) {
        shows(message.text, event)
      }
    }
}

// The same, of a digest that hasn't been put into words yet.
spec fn covers(digest: Digest, row: Assignment, events: [Event], remembered: Modems) -> Bool {
  opaque
  identity(digest.to) == identity(row.address) and any section in digest.sections {
    every event: Event {
      if event.node == row.node and is_still_reduced(event, events, remembered) {
        any modem in section.report.reduced { modem.last == event }
      }
    }
  }
}

// True if this event leaves its modem with reduced bonding.
spec fn is_still_reduced(event: Event, events: [Event], remembered: Modems) -> Bool {
  opaque
  is_last_known(event, events, remembered) and 0 < event.bonded < event.provisioned
}

spec fn lists_all_reduced(
  reports: Map<Node, NodeReport>,
  events: [Event],
  remembered: Modems,
) -> Bool {
  opaque
  every event: Event {
    if is_still_reduced(event, events, remembered) {
      any modem in report_on(reports, event.node).reduced { modem.last == event }
    }
  }
}

proof fn planned_digests_cover(
  rows: [Assignment],
  reports: Map<Node, NodeReport>,
  events: [Event],
  remembered: Modems,
) {
  require lists_all_reduced(reports, events, remembered)
  claim every row in rows {
    any digest in plan_digests(rows, reports) { covers(digest, row, events, remembered) }
  }
}

proof fn carried_digest_serves(
  message: smtp.Mail,
  digest: Digest,
  row: Assignment,
  events: [Event],
  remembered: Modems,
) {
  about carries(message, digest), covers(digest, row, events, remembered)
  claim if carries(message, digest) and covers(digest, row, events, remembered) {
    serves(message, row, events, remembered)
  }
}

spec fn were_missing_nodes_reported() -> Bool {
  any read_roster returned rows {
    any read_logs returned logs {
      (every event in logs.events { is_rostered_or_reported(event.node, rows) })
        and (every node in logs.skipped_nodes { is_rostered_or_reported(node, rows) })
        and any read_state returned state {
          every event: Event {
            if is_still_reduced(event, logs.events, state.remembered) {
              is_rostered_or_reported(event.node, rows)
            }
          }
        }
    }
  }
}

spec fn is_rostered_or_reported(node: Str, rows: [Assignment]) -> Bool {
  is_node_rostered(node, rows) or was_node_reported(node)
}

// This and the next two terms give the warnings' words apart from `Warning.message`, so that a slip
// there can't leave out a node's or a file's name.
spec fn was_node_reported(node: Str) -> Bool {
  was_warned("node {node} is in the logs but not in the roster")
}

spec fn were_flawed_files_reported() -> Bool {
  (any read_logs returned logs {
    every file in logs.files { is_whole_or_reported(file) }
  })
    and any read_state returned state {
      if state.missing_file is some(name) {
        was_warned("the state file {name} doesn't exist, so this run is starting afresh")
      }
    }
}

spec fn is_whole_or_reported(file: LogFile) -> Bool {
  (not file.is_empty or was_warned("{file.name} is empty, or has only blank lines and comments"))
    and (not file.is_cut_off
      or was_warned("{file.name} may be cut off, since its last line doesn't end in LF"))
}

// True if the roster has every node, no log was empty or cut off, no line was skipped, and the
// state file wasn't missing.
spec fn were_inputs_sound() -> Bool {
  any read_roster returned rows {
    any read_logs returned logs {
      logs.skipped_lines == 0
        and (every file in logs.files { not file.is_empty and not file.is_cut_off })
        and (every event in logs.events { is_node_rostered(event.node, rows) })
        and any read_state returned state {
          state.missing_file is none and every event: Event {
            if is_still_reduced(event, logs.events, state.remembered) {
              is_node_rostered(event.node, rows)
            }
          }
        }
    }
  }
}

// True if some event, given or remembered, is at most 24 hours before the digest's time.
spec fn were_logs_fresh() -> Bool {
  any read_logs(_, now) returned logs {
    any read_state returned state { has_fresh_event(logs.events, state.remembered, now) }
  }
}

spec fn was_staleness_reported(context: Context) -> Bool {
  if context.newest_if_stale is some(newest) {
    was_warned(Warning.stale_logs(newest).message()) and any read_logs returned logs {
      any read_state returned state {
        is_newest_and_stale(newest, logs.events, state.remembered, context.now)
      }
    }
  } else {
    were_logs_fresh()
  }
}

spec fn did_logs_follow_on() -> Bool {
  any read_logs returned logs {
    any read_state returned state { follows_on(logs.events, state.remembered) }
  }
}

spec fn was_gap_reported() -> Bool {
  any read_logs returned logs {
    any read_state returned state {
      any gap: Gap {
        is_gap(gap, logs.events, state.remembered) and was_warned(Warning.gap(gap).message())
      }
    }
  }
}

spec fn is_node_rostered(node: Str, rows: [Assignment]) -> Bool {
  any row in rows { row.node == node }
}

spec fn did_a_delivery_fail() -> Bool {
  may_replace failed _
    or (check_mailbox returned _ and may_replace returned false)
    or save_state returned :unknown(_)
    or save_mailbox failed _
    or any deliver returned delivery { delivery is not :sent }
}

spec fn was_something_refused(options: Options) -> Bool {
  command_line.is_repeated returned true
    or smtp.Address.parse(options.sender) is none
    or (options.supervisor is some(address) and smtp.Address.parse(address) is none)
    or read_roster failed _
    or read_state failed _
    or read_logs failed _
    or (any read_logs returned logs { logs.events.is_empty() })
    or open_relay failed _
    or save_state failed _
    or may_replace returned false
}
