// The command: it reads the roster and the logs, tells the engineer what's wrong with them, and
// delivers the digests and any summary.
part claim_terms

import cli
import file_changes { Snapshot }
import smtp
import server/mail
import ./command_line { Options, refuse_repeated_options }
import ./digests { Digest, plan_digests }
import ./events { Event, Node, is_credible }
import ./inputs { LogFile, read_inputs, read_logs, read_roster }
import ./mailbox { check_mailbox, may_replace, save_mailbox, write_dry_run }
import ./mails { Outgoing, is_one_for_each_address, make_mails, plan_mails, serves }
import ./modems { Modems }
import ./nodes { Plant, is_still_reduced, report_events }
import ./outcome { Outcome, Refusal }
import ./recency { Gap, follows_on, has_fresh_event, is_gap, is_newest_and_stale }
import ./relay {
  deliver, did_the_relay_fail_everyone, open_relay, send_all, was_accepted, was_tried,
}
import ./roster { Assignment, identity, is_address_rostered, is_node_rostered }
import ./state_file { read_state, remember, save_state }
import ./summary { Summary, plan_summary }
import ./survey { refuse_if_no_events, survey_plant }
import ./warnings { warn, warn_of, was_reported }
import ./wording { Context, summary_mail, to_mail }

// Each mail that's sent or written is a digest or a summary of the roster, the logs and the state
// file that the command names.
claim before mail.send(_, message, _) { was_made(message) }

claim before save_mailbox(_, mails, _) {
  every outgoing in mails { was_made(outgoing.message) }
}

claim before make_mails(digests, summary, context) {
  any cli.read<Options> returned options { are_made_for(options, digests, summary, context) }
}

// Logs with no usable event would say that all is well, so no mail comes of them.
claim before mail.send(_, _, _) { did_the_logs_have_events() }
claim before save_mailbox(_, _, _) { did_the_logs_have_events() }

// No line that's dated before 2010, or has impossible counts, reaches a mail or the state file.
claim before report_events(events, _, _) {
  every event in events { is_credible(event) }
}

// No event that's dated after a digest's time goes into it.
claim before to_mail(_, context) {
  every read_logs(_, now) returned logs {
    now == context.now and every event in logs.events { event.at <= context.now }
  }
}

claim before to_mail(_, context) {
  every read_state(_, _, now) returned state {
    now == context.now and every _, modem in state.remembered { modem.last.at <= context.now }
  }
}

// A summary shows every node, so it's only for the address that the command names, and never for a
// technician.
claim before summary_mail(summary, _) {
  (any cli.read<Options> returned options { options.supervisor == summary.to.as_str() })
    and every read_roster returned rows { not is_address_rostered(summary.to.as_str(), rows) }
}

// Nobody gets two mails.
claim before deliver(_, message) {
  message.to.size == 1
    and message.cc.is_empty()
    and message.bcc.is_empty()
    and every deliver(_, earlier) returned _ {
      earlier.to.size == 1 and identity(earlier.to[0].address) != identity(message.to[0].address)
    }
}

claim before save_mailbox(_, mails, _) { is_one_for_each_address(mails) }

// Only a dry run saves a mailbox, where it was asked to, and over a file that may be replaced.
claim before save_mailbox(path, _, _) {
  last may_replace(path) returned true and any cli.read<Options> returned options {
    options.dry_run is some(file) and identical(path, file.path())
  }
}

// A dry run mails nobody.
claim before deliver(_, _) {
  any cli.read<Options> returned options { options.dry_run is none }
}

// The engineer is told of each node that the roster lacks, each log that's empty or cut off, and a
// state file that's missing, before any mail leaves. `run` claims that, and nothing else delivers.
claim never uses deliver except [run]

// Stale logs are reported first too, and the mails are made with the newest event's time.
claim before make_mails(_, _, context) { was_staleness_reported(context) }

// So is a gap after the remembered events.
claim before make_mails(_, _, _) { did_logs_follow_on() or was_gap_reported() }

// The state that's saved is what was remembered, brought up to date with all the events. Only a
// sending run or --save saves it, where it was asked to, once its inputs and settings are accepted.
claim before save_state(file, snapshot, modems) {
  did_the_logs_have_events() and any cli.read<Options> returned options {
    options.state is some(named)
      and identical(file, named)
      and (if options.dry_run is none {
        open_relay returned _
      } else {
        options.save and check_mailbox returned _
      })
      and (any read_state returned state { state.snapshot.bytes == snapshot.bytes })
      and any report_events(_, now, _) returned plant {
        is_from_what_was_read(plant, now) and identical(modems, plant.modems)
      }
  }
}

// Those come from the files that the command names.
claim before read_state(file, mailbox, _) {
  any cli.read<Options> returned options {
    identical(file, options.state) and identical(mailbox, options.dry_run)
  }
}

claim before read_logs(files, _) {
  any cli.read<Options> returned options { identical(files, options.logs) }
}

// No mail leaves, and no mailbox is written, until the state is saved.
claim before deliver(_, _) {
  any cli.read<Options> returned options { options.state is none or save_state returned :saved }
}

claim before save_mailbox(_, _, _) {
  any cli.read<Options> returned options { not options.save or save_state returned :saved }
}

// There's no other way to send or write anything.
claim never uses network except [mail.send]
claim never uses mail.send except [deliver]
claim never uses files except [files.read, save_mailbox, save_state]
claim never uses programs

fn main() -> u8 {
  // Exit code 0 or 1 means that every technician's digest was accepted or written.
  claim if result <= 1 { cli.read<Options> failed _ or was_everyone_served() }

  // So was any summary, unless the supervisor is a technician, which is reported and gives 1.
  claim if result <= 1 {
    cli.read<Options> failed _ or any cli.read<Options> returned options {
      options.supervisor is none
        or was_summary_delivered()
        or (result == 1 and was_summary_left_out(options))
    }
  }

  // Once the inputs have been read, missing nodes and flawed files are reported, whatever follows.
  claim not read_logs returned _ or were_missing_nodes_reported()
  claim not read_logs returned _ or were_flawed_files_reported()

  // Exit code 0 means that there was nothing to report.
  claim if result == 0 { cli.read<Options> failed _ or were_inputs_sound() }

  // Nor is old news passed off as today's, or a night passed over.
  claim if result == 0 { cli.read<Options> failed _ or were_logs_fresh() }
  claim if result == 0 { cli.read<Options> failed _ or did_logs_follow_on() }

  // Exit code 2 means that nothing was sent or written.
  claim if result == 2 { mail.send never called and save_mailbox never called }

  // Nor was the state file replaced.
  claim if result == 2 { save_state never returned _ }

  // It takes an option, a setting or an input that was refused, so main can't just give up.
  claim if result == 2 {
    cli.read<Options> failed _
      or any cli.read<Options> returned options { was_something_refused(options) }
  }

  claim result <= 3 or cli.read<Options> failed _

  // Exit code 3 means that a delivery really went wrong.
  claim if result == 3 { cli.read<Options> failed _ or did_a_delivery_fail() }

  // Trouble with one person's mail never costs another theirs.
  claim not open_relay returned _
    or did_saving_fail()
    or was_everyone_tried()
    or did_the_relay_fail_everyone()

  options = cli.read<Options>("partial-digest") catch e { return cli.report(e) }
  outcome = run(options) catch Refusal(e) {
    warn(e.message)
    Outcome.not_started
  }

  outcome.exit_code
}

fn run(options: Options) -> Outcome {
  claim if succeeds and result.exit_code <= 1 { was_everyone_served() }
  claim if succeeds and result.exit_code <= 1 and options.supervisor is not none {
    was_summary_delivered()
      or (result is :delivered_with_warnings and was_summary_left_out(options))
  }

  claim not read_logs returned _ or were_missing_nodes_reported()
  claim not read_logs returned _ or were_flawed_files_reported()
  claim if succeeds and result is :delivered { were_inputs_sound() }
  claim if succeeds and result is :delivered { were_logs_fresh() }
  claim if succeeds and result is :delivered { did_logs_follow_on() }
  claim if succeeds and result is :not_all_delivered { did_a_delivery_fail() }
  claim not open_relay returned _
    or did_saving_fail()
    or was_everyone_tried()
    or did_the_relay_fail_everyone()
  claim if succeeds { result is not :not_started }
  claim if fails { mail.send never called and save_mailbox never called }
  claim if fails { save_state never returned _ }
  claim if fails { was_something_refused(options) }
  claim before deliver(_, _) { were_missing_nodes_reported() }
  claim before deliver(_, _) { were_flawed_files_reported() }

  refuse_repeated_options()
  inputs = read_inputs(options)
  survey = survey_plant(inputs)
  warn_of(survey.warnings)
  refuse_if_no_events(survey)
  mails = plan_mails(survey)
  is_delivered = save_and_deliver(options, survey.snapshot, take survey.plant, mails)
  if not is_delivered { return :not_all_delivered }
  if survey.warnings.is_empty() { :delivered } else { :delivered_with_warnings }
}

// Returns whether every mail was sent or written. The mailbox or the relay's settings are checked
// first, since a refusal has to leave the state file untouched.
fn save_and_deliver(
  options: Options,
  snapshot: Snapshot,
  take plant: Plant,
  mails: [Outgoing],
) -> Bool {
  proved require is_one_for_each_address(mails)
  claim if succeeds and result {
    every outgoing in mails { was_delivered(outgoing.message) }
  }

  claim if succeeds and not result { did_a_delivery_fail() }
  claim not open_relay returned _
    or did_saving_fail()
    or did_the_relay_fail_everyone()
    or every outgoing in mails { was_tried(outgoing.message.to[0].address) }
  claim if fails { mail.send never called and save_mailbox never called }
  claim if fails { save_state never returned _ }
  claim if fails {
    open_relay failed _ or save_state failed _ or may_replace returned false
  }

  if options.dry_run is some(file) {
    check_mailbox(file)
    if options.save and not remember(options.state, snapshot, plant) { return false }
    write_dry_run(file, mails)
  } else {
    relay = open_relay(options.no_tls)
    if not remember(options.state, snapshot, plant) { return false }
    send_all(relay, mails)
  }
}
