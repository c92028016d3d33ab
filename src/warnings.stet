// Tells the engineer what's wrong with a run's inputs.
import system
import ./events { Node }
import ./inputs { Inputs }
import ./recency { Gap, find_gap, follows_on, is_gap }
import ./wording { format_time }

// A flaw that doesn't stop the run, but makes it exit with 1. They're reported in this order.
pub type Warning =
  | unrostered_node(Node)
  | empty_log(name: Text)
  | cut_off_log(name: Text)
  | skipped_lines(count: Size)
  | missing_state(name: Text)
  | summary_left_out
  | stale_logs(newest: Moment)
  | gap(Gap)

pub fn Warning.message(self) -> Text {
  // The whole program's claims rely on these words to name each node and file that's at fault.
  claim if self is :unrostered_node(node) {
    result == "node {node} is in the logs but not in the roster"
  }

  claim if self is :empty_log(name) {
    result == "{name} is empty, or has only blank lines and comments"
  }

  claim if self is :cut_off_log(name) {
    result == "{name} may be cut off, since its last line doesn't end in LF"
  }

  claim if self is :missing_state(name) {
    result == "the state file {name} doesn't exist, so this run is starting afresh"
  }

  match self {
    :unrostered_node(node) => "node {node} is in the logs but not in the roster"
    :empty_log(name) => "{name} is empty, or has only blank lines and comments"
    :cut_off_log(name) => "{name} may be cut off, since its last line doesn't end in LF"
    :skipped_lines(count) => "skipped {count.with_noun("damaged line", "damaged lines")}"
    :missing_state(name) => "the state file {name} doesn't exist, so this run is starting afresh"
    :summary_left_out => "the summary is left out, since --supervisor names a technician, "
      + "who may get only their digest"
    :stale_logs(newest) =>
      "the logs are stale, since the newest event is from {format_time(newest)}"
    :gap(gap) => "there's a gap from {format_time(gap.from)}, the newest remembered event, "
      + "to {format_time(gap.to)}, the next one in the logs"
  }
}

pub fn node_warnings(unrostered: Set<Node>) -> List<Warning> {
  claim every node in unrostered { result.has(:unrostered_node(node)) }

  unrostered.keys().sorted().map(node => Warning.unrostered_node(node))
}

// Returns all the warnings but those about nodes.
pub fn input_warnings(inputs: Inputs, newest_if_stale: Moment?) -> List<Warning> {
  claim has_input_warnings(result, inputs, newest_if_stale)

  Inputs { logs, state, .. } = inputs
  var warnings = logs.files.filter(file => file.is_empty).map(file => Warning.empty_log(file.name))
  warnings += logs.files.filter(file => file.is_cut_off).map(file => Warning.cut_off_log(file.name))
  if logs.skipped_lines > 0 { warnings.push(:skipped_lines(logs.skipped_lines)) }
  if state.missing_file is some(name) { warnings.push(:missing_state(name)) }
  if inputs.is_summary_left_out() { warnings.push(:summary_left_out) }
  if newest_if_stale is some(newest) { warnings.push(:stale_logs(newest)) }
  if find_gap(logs.events, state.remembered) is some(gap) { warnings.push(:gap(gap)) }
  warnings
}

pub spec fn has_input_warnings(
  warnings: [Warning],
  inputs: Inputs,
  newest_if_stale: Moment?,
) -> Bool {
  (every file in inputs.logs.files {
    if file.is_empty { warnings.has(:empty_log(file.name)) }
  })
    and (every file in inputs.logs.files {
      if file.is_cut_off { warnings.has(:cut_off_log(file.name)) }
    })
    and (if inputs.logs.skipped_lines > 0 {
      warnings.has(:skipped_lines(inputs.logs.skipped_lines))
    })
    and (if inputs.state.missing_file is some(name) { warnings.has(:missing_state(name)) })
    and (if inputs.is_summary_left_out() { warnings.has(:summary_left_out) })
    and (if newest_if_stale is some(newest) { warnings.has(:stale_logs(newest)) })
    and (follows_on(inputs.logs.events, inputs.state.remembered) or any gap: Gap {
      is_gap(gap, inputs.logs.events, inputs.state.remembered) and warnings.has(:gap(gap))
    })
}

pub fn warn_of(warnings: [Warning]) {
  claim every warning: Warning {
    if warnings.has(warning) { was_reported(warning) }
  }

  for index, warning in warnings {
    invariant every done in 0..index { was_reported(warnings[done]) }

    report(warning)
  }
}

fn report(warning: Warning) {
  claim any warn(message) returned _ { message == warning.message() }

  warn(warning.message())
}

// Writes a line to standard error. Refusals and failed deliveries are reported this way too.
pub fn warn(message: Str) {
  claim any Log.line(line) returned _ { line == "partial-digest: {system.unquoted_line(message)}" }

  Log.line("partial-digest: {system.unquoted_line(message)}")
}

pub spec fn was_reported(warning: Warning) -> Bool {
  any report(given) returned _ { given == warning }
}
