// The terms that main's claims are written in.
part of main

spec fn was_made(message: smtp.Mail) -> Bool {
  any make_mails returned mails {
    any made in mails { identical(made.message, message) }
  }
}

// True if these were made from all of the rows, events and remembered modems that were read, and
// from nothing else. The summary has the same reports as the digests, so their counts agree.
spec fn are_made_for(
  options: Options,
  digests: [Digest],
  summary: Summary?,
  context: Context,
) -> Bool {
  any read_roster(file) returned rows {
    identical(file, options.roster) and any read_logs(files, _) returned logs {
      identical(files, options.logs)
        and context.skipped_lines == logs.skipped_lines
        and context.sender.as_str() == options.sender
        and (options.now is none or options.now == context.now)
        and (any read_state(state_file, _, _) returned _ { identical(state_file, options.state) })
        and any report_events returned plant {
          is_from_what_was_read(plant, context.now)
            and identical(digests, plan_digests(rows, plant.reports))
            and if summary is some(planned) {
              identical(planned, plan_summary(planned.to, rows, plant.reports))
            }
        }
    }
  }
}

// True if this is what all of the events made of the modems in the state file.
spec fn is_from_what_was_read(plant: Plant, now: Moment) -> Bool {
  any read_state returned state {
    any read_logs returned logs {
      any report_events(events, time, remembered) returned made {
        events == logs.events
          and time == now
          and identical(remembered, state.remembered)
          and identical(made, plant)
      }
    }
  }
}

spec fn did_saving_fail() -> Bool { save_state failed _ or save_state returned :unknown(_) }

spec fn did_the_logs_have_events() -> Bool {
  read_logs returned _ and every read_logs returned logs { not logs.events.is_empty() }
}

// True if the relay accepted a mail that serves each row of the roster, or the mailbox has one.
spec fn was_everyone_served() -> Bool {
  any read_inputs returned inputs {
    every row in inputs.assignments { was_served(row, inputs.logs.events, inputs.state.remembered) }
  }
}

spec fn was_served(row: Assignment, events: [Event], remembered: Modems) -> Bool {
  (any mail.send(_, message, _) returned :accepted(_) { serves(message, row, events, remembered) })
    or any save_mailbox(_, mails, _) returned _ {
      any saved in mails { serves(saved.message, row, events, remembered) }
    }
}

spec fn was_summary_delivered() -> Bool {
  any summary_mail returned message { was_delivered(message) }
}

spec fn was_delivered(message: smtp.Mail) -> Bool {
  was_accepted(message) or any save_mailbox(_, mails, _) returned _ {
    any saved in mails { identical(saved.message, message) }
  }
}

spec fn was_summary_left_out(options: Options) -> Bool {
  was_reported(:summary_left_out) and any read_roster returned rows {
    options.supervisor is some(address) and is_address_rostered(address, rows)
  }
}

// True if the mail library was given a mail for each row's technician, and any summary, whatever
// came of them.
spec fn was_everyone_tried() -> Bool {
  (any read_roster returned rows {
    every row in rows { was_tried(row.address) }
  })
    and (not summary_mail returned _
      or any summary_mail(summary, _) returned _ { was_tried(summary.to) })
}

spec fn were_missing_nodes_reported() -> Bool {
  any read_inputs returned inputs {
    (every event in inputs.logs.events { is_rostered_or_reported(event.node, inputs.assignments) })
      and (every node in inputs.logs.skipped_nodes {
        is_rostered_or_reported(node, inputs.assignments)
      })
      and every event: Event {
        if is_still_reduced(event, inputs.logs.events, inputs.state.remembered) {
          is_rostered_or_reported(event.node, inputs.assignments)
        }
      }
  }
}

spec fn is_rostered_or_reported(node: Node, rows: [Assignment]) -> Bool {
  is_node_rostered(node, rows) or was_reported(:unrostered_node(node))
}

spec fn were_flawed_files_reported() -> Bool {
  any read_inputs returned inputs {
    (every file in inputs.logs.files { is_whole_or_reported(file) })
      and if inputs.state.missing_file is some(name) { was_reported(:missing_state(name)) }
  }
}

spec fn is_whole_or_reported(file: LogFile) -> Bool {
  (not file.is_empty or was_reported(:empty_log(file.name)))
    and (not file.is_cut_off or was_reported(:cut_off_log(file.name)))
}

// True if the roster has every node, no log was empty or cut off, no line was skipped, and the
// state file wasn't missing.
spec fn were_inputs_sound() -> Bool {
  any read_inputs returned inputs {
    inputs.logs.skipped_lines == 0
      and (every file in inputs.logs.files { not file.is_empty and not file.is_cut_off })
      and (every event in inputs.logs.events { is_node_rostered(event.node, inputs.assignments) })
      and inputs.state.missing_file is none
      and every event: Event {
        if is_still_reduced(event, inputs.logs.events, inputs.state.remembered) {
          is_node_rostered(event.node, inputs.assignments)
        }
      }
  }
}

// True if some event, given or remembered, is at most 24 hours before the digest's time.
spec fn were_logs_fresh() -> Bool {
  any read_logs(_, now) returned logs {
    any read_state returned state { has_fresh_event(logs.events, state.remembered, now) }
  }
}

spec fn was_staleness_reported(context: Context) -> Bool {
  if context.newest_if_stale is some(newest) {
    was_reported(:stale_logs(newest)) and any read_logs returned logs {
      any read_state returned state {
        is_newest_and_stale(newest, logs.events, state.remembered, context.now)
      }
    }
  } else {
    were_logs_fresh()
  }
}

spec fn did_logs_follow_on() -> Bool {
  any read_logs returned logs {
    any read_state returned state { follows_on(logs.events, state.remembered) }
  }
}

spec fn was_gap_reported() -> Bool {
  any read_logs returned logs {
    any read_state returned state {
      any gap: Gap {
        is_gap(gap, logs.events, state.remembered) and was_reported(:gap(gap))
      }
    }
  }
}

spec fn did_a_delivery_fail() -> Bool {
  may_replace failed _
    or (check_mailbox returned _ and may_replace returned false)
    or save_state returned :unknown(_)
    or save_mailbox failed _
    or any deliver returned delivery { delivery is not :sent }
}

spec fn was_something_refused(options: Options) -> Bool {
  command_line.is_repeated returned true
    or smtp.Address.parse(options.sender) is none
    or (options.supervisor is some(address) and smtp.Address.parse(address) is none)
    or read_roster failed _
    or read_state failed _
    or read_logs failed _
    or (any read_logs returned logs { logs.events.is_empty() })
    or open_relay failed _
    or save_state failed _
    or may_replace returned false
}
