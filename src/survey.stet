// Works out what a run's inputs say of the plant, and what's wrong with them.
import file_changes { Snapshot }
import smtp
import ./events { Event, Node }
import ./inputs { Inputs }
import ./modems { is_keyed_by_mac }
import ./nodes { Plant, is_still_reduced, lists_all_reduced, nodes_with_reduced, report_events }
import ./outcome { Refusal }
import ./recency { has_fresh_event, is_newest_and_stale, newest_if_stale }
import ./roster { Assignment, is_node_rostered, unrostered_nodes }
import ./warnings { Warning, has_input_warnings, input_warnings, node_warnings }
import ./wording { Context }

// All that the rest of a run needs, once the events have been applied to the modems.
pub data Survey {
  plant: Plant,
  warnings: List<Warning>,
  // Whether the logs had a usable event.
  has_events: Bool,
  assignments: List<Assignment>,
  // The supervisor, unless the summary is left out.
  summary_to: smtp.Address?,
  context: Context,
  // What the state file held when it was read.
  snapshot: Snapshot,
}

pub fn survey_plant(take inputs: Inputs) -> Survey {
  proved require is_keyed_by_mac(inputs.state.remembered)

  // Every modem that's still reduced is listed.
  spec events = old inputs.logs.events
  spec remembered = old inputs.state.remembered
  claim lists_all_reduced(result.plant.reports, events, remembered)

  // Each node that the roster lacks has a warning.
  spec rows = old inputs.assignments
  claim every event in events { is_rostered_or_named(event.node, rows, result.warnings) }
  claim every node in old inputs.logs.skipped_nodes {
    is_rostered_or_named(node, rows, result.warnings)
  }

  claim every event: Event {
    if is_still_reduced(event, events, remembered) {
      is_rostered_or_named(event.node, rows, result.warnings)
    }
  }

  // So does each flaw in the files, and a summary that's left out.
  claim has_input_warnings(result.warnings, old inputs, result.context.newest_if_stale)

  // The logs are called stale only if they are, and then by their newest event.
  claim if result.context.newest_if_stale is some(newest) {
    is_newest_and_stale(newest, events, remembered, old inputs.now)
  } else {
    events.is_empty() or has_fresh_event(events, remembered, old inputs.now)
  }

  // The rest is handed on as it came.
  claim any report_events(given, now, known) returned plant {
    given == events
      and now == old inputs.now
      and identical(known, remembered)
      and identical(plant, result.plant)
  }

  claim result.has_events == not events.is_empty()
  claim identical(result.assignments, rows)
  claim result.snapshot.bytes == old inputs.state.snapshot.bytes
  claim result.context.sender == old inputs.sender
    and result.context.now == old inputs.now
    and result.context.skipped_lines == old inputs.logs.skipped_lines
  claim result.summary_to
    == if (old inputs).is_summary_left_out() { none } else { old inputs.supervisor }

  // The events are too many to copy, so all that reads them goes before `report_events`.
  stale = newest_if_stale(inputs.logs.events, inputs.state.remembered, inputs.now)
  other_warnings = input_warnings(inputs, stale)
  summary_to = if inputs.is_summary_left_out() { none } else { inputs.supervisor }
  Inputs { sender, assignments, now, state, logs, .. } = take inputs
  has_events = not logs.events.is_empty()
  var unrostered = unrostered_nodes(logs.events, logs.skipped_nodes, assignments)

  plant = report_events(take logs.events, now, take state.remembered)
  unrostered.add_all(unrostered_nodes([], nodes_with_reduced(plant.reports), assignments))
  Survey {
    plant,
    warnings: node_warnings(unrostered) + other_warnings,
    has_events,
    assignments,
    summary_to,
    context: Context { sender, now, skipped_lines: logs.skipped_lines, newest_if_stale: stale },
    snapshot: take state.snapshot,
  }
}

spec fn is_rostered_or_named(node: Node, rows: [Assignment], warnings: [Warning]) -> Bool {
  is_node_rostered(node, rows) or warnings.has(:unrostered_node(node))
}

// The export failed or these are the wrong files, and the mails would say that all is well.
pub fn refuse_if_no_events(survey: Survey) {
  if survey.has_events { return }
  if survey.context.skipped_lines == 0 { fail Refusal { message: "the logs have no events" } }
  fail Refusal { message: "no line of the logs could be read" }
}
