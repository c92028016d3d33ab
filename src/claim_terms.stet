// The terms that main's claims are written in.
part of main

// True if the mail was made from all of the rows and events that were read, and from nothing else.
spec fn is_from_the_inputs(message: smtp.Mail) -> Bool {
  any cli.read<Options> returned options { is_made_for(options, message) }
}

spec fn is_made_for(options: Options, message: smtp.Mail) -> Bool {
  any read_roster(file) returned rows {
    identical(file, options.roster) and any read_logs(files, _) returned logs {
      identical(files, options.logs) and any to_mail(digest, context) returned made {
        identical(message, made)
          and context.skipped_lines == logs.skipped_lines
          and context.sender.as_str() == options.sender
          and (options.now is none or options.now == context.now)
          and any planned in plan_digests(rows, report_events(logs.events, context.now)) {
            identical(planned, digest)
          }
      }
    }
  }
}

spec fn did_the_logs_have_events() -> Bool {
  read_logs returned _ and every read_logs returned logs { not logs.events.is_empty() }
}

// True if the relay accepted a mail that serves each row of the roster, or the mailbox has one.
spec fn was_everyone_served() -> Bool {
  any read_roster returned rows {
    any read_logs returned logs {
      every row in rows { was_served(row, logs.events) }
    }
  }
}

spec fn was_served(row: Assignment, events: [Event]) -> Bool {
  (any mail.send(_, message, _) returned :accepted(_) { serves(message, row, events) })
    or any save_mailbox(_, mails, _) returned _ {
      any message in mails { serves(message, row, events) }
    }
}

spec fn was_accepted(digest: Digest) -> Bool {
  any mail.send(_, message, _) returned :accepted(_) { carries(message, digest) }
}

// True if the mail library was given a mail for each row's technician, whatever came of it.
spec fn was_everyone_tried() -> Bool {
  any read_roster returned rows {
    every row in rows { was_tried(row.address) }
  }
}

spec fn was_tried(technician: smtp.Address) -> Bool {
  any mail.send(_, message, _) returned _ {
    message.to.size == 1 and identity(message.to[0].address) == identity(technician)
  }
}

// True if the mail goes to the row's technician, and shows each reduced modem on the row's node.
spec fn serves(message: smtp.Mail, row: Assignment, events: [Event]) -> Bool {
  opaque
  message.to.size == 1
    and identity(message.to[0].address) == identity(row.address)
    and every event in events {
      if is_due(event, row, events) { shows(message.text, event) }
    }
}

// The same, of a digest that hasn't been put into words yet.
spec fn covers(digest: Digest, row: Assignment, events: [Event]) -> Bool {
  opaque
  identity(digest.to) == identity(row.address) and any section in digest.sections {
    every event in events {
      if is_due(event, row, events) {
        any modem in section.report.reduced { modem.last == event }
      }
    }
  }
}

// True if this event leaves its modem on the row's node, with reduced bonding.
spec fn is_due(event: Event, row: Assignment, events: [Event]) -> Bool {
  event.node == row.node
    and is_last_known(event, events, Map())
    and 0 < event.bonded < event.provisioned
}

proof fn carried_digest_serves(
  message: smtp.Mail,
  digest: Digest,
  row: Assignment,
  events: [Event],
) {
  about carries(message, digest), covers(digest, row, events)
  claim if carries(message, digest) and covers(digest, row, events) { serves(message, row, events) }
}

spec fn were_missing_nodes_reported() -> Bool {
  any read_roster returned rows {
    any read_logs returned logs {
      (every event in logs.events { is_rostered_or_reported(event.node, rows) })
        and every node in logs.skipped_nodes { is_rostered_or_reported(node, rows) }
    }
  }
}

spec fn is_rostered_or_reported(node: Str, rows: [Assignment]) -> Bool {
  is_rostered(node, rows) or was_warned("node {node} is in the logs but not in the roster")
}

spec fn were_flawed_logs_reported() -> Bool {
  any read_logs returned logs {
    every file in logs.files { is_whole_or_reported(file) }
  }
}

spec fn is_whole_or_reported(file: LogFile) -> Bool {
  (not file.is_empty or was_warned("{file.name} is empty, or has only blank lines and comments"))
    and (not file.is_cut_off
      or was_warned("{file.name} may be cut off, since its last line doesn't end in LF"))
}

spec fn was_warned(warning: Str) -> Bool {
  any warn(message) returned _ { message == warning }
}

// True if the roster has every node, no log was empty or cut off, and no line was skipped.
spec fn were_inputs_sound() -> Bool {
  any read_roster returned rows {
    any read_logs returned logs {
      logs.skipped_lines == 0
        and (every file in logs.files { not file.is_empty and not file.is_cut_off })
        and every event in logs.events { is_rostered(event.node, rows) }
    }
  }
}

spec fn is_rostered(node: Str, rows: [Assignment]) -> Bool {
  any row in rows { row.node == node }
}

spec fn did_a_delivery_fail() -> Bool {
  may_replace failed _
    or save_mailbox failed _
    or any deliver returned delivery { delivery is not :sent }
}

spec fn was_something_refused(options: Options) -> Bool {
  is_roster_repeated returned true
    or smtp.Address.parse(options.sender) is none
    or read_roster failed _
    or read_logs failed _
    or (any read_logs returned logs { logs.events.is_empty() })
    or open_relay failed _
    or may_replace returned false
}
