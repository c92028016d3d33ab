// Tells the engineer what's wrong with a run's inputs.
import system
import ./events { Node }
import ./inputs { Inputs }
import ./recency { Gap, find_gap }
import ./wording { format_time }

// A flaw that doesn't stop the run, but makes it exit with 1. They're reported in this order.
pub type Warning =
  | unrostered_node(Node)
  | empty_log(name: Text)
  | cut_off_log(name: Text)
  | skipped_lines(count: Size)
  | missing_state(name: Text)
  | summary_left_out
  | stale_logs(newest: Moment)
  | gap(Gap)

pub fn Warning.message(self) -> Text {
  match self {
    :unrostered_node(node) => "node {node} is in the logs but not in the roster"
    :empty_log(name) => "{name} is empty, or has only blank lines and comments"
    :cut_off_log(name) => "{name} may be cut off, since its last line doesn't end in LF"
    :skipped_lines(count) => "skipped {count.with_noun("damaged line", "damaged lines")}"
    :missing_state(name) => "the state file {name} doesn't exist, so this run is starting afresh"
    :summary_left_out => "the summary is left out, since --supervisor names a technician, "
      + "who may get only their digest"
    :stale_logs(newest) =>
      "the logs are stale, since the newest event is from {format_time(newest)}"
    :gap(gap) => "there's a gap from {format_time(gap.from)}, the newest remembered event, "
      + "to {format_time(gap.to)}, the next one in the logs"
  }
}

pub fn node_warnings(unrostered: Set<Node>) -> List<Warning> {
  claim every node in unrostered { result.has(:unrostered_node(node)) }

  unrostered.keys().sorted().map(node => Warning.unrostered_node(node))
}

// Returns all the warnings but those about nodes.
pub fn input_warnings(inputs: Inputs, newest_if_stale: Moment?) -> List<Warning> {
  claim every file in inputs.logs.files {
    if file.is_empty { result.has(:empty_log(file.name)) }
  }

  claim every file in inputs.logs.files {
    if file.is_cut_off { result.has(:cut_off_log(file.name)) }
  }

  claim if inputs.logs.skipped_lines > 0 { result.has(:skipped_lines(inputs.logs.skipped_lines)) }
  claim if inputs.state.missing_file is some(name) { result.has(:missing_state(name)) }
  claim if inputs.is_summary_left_out() { result.has(:summary_left_out) }
  claim if newest_if_stale is some(newest) { result.has(:stale_logs(newest)) }
  claim if find_gap(inputs.logs.events, inputs.state.remembered) is some(gap) {
    result.has(:gap(gap))
  }

  Inputs { logs, state, .. } = inputs
  var warnings = logs.files.filter(file => file.is_empty).map(file => Warning.empty_log(file.name))
  warnings += logs.files.filter(file => file.is_cut_off).map(file => Warning.cut_off_log(file.name))
  if logs.skipped_lines > 0 { warnings.push(:skipped_lines(logs.skipped_lines)) }
  if state.missing_file is some(name) { warnings.push(:missing_state(name)) }
  if inputs.is_summary_left_out() { warnings.push(:summary_left_out) }
  if newest_if_stale is some(newest) { warnings.push(:stale_logs(newest)) }
  if find_gap(logs.events, state.remembered) is some(gap) { warnings.push(:gap(gap)) }
  warnings
}

pub fn warn_of(warnings: [Warning]) {
  claim every warning in warnings { was_warned(warning.message()) }

  for index, warning in warnings {
    invariant every done in 0..index { was_warned(warnings[done].message()) }

    warn(warning.message())
  }
}

// Writes a line to standard error. Refusals and failed deliveries are reported this way too.
pub fn warn(message: Str) {
  claim any Log.line(line) returned _ { line == "partial-digest: {system.unquoted_line(message)}" }

  Log.line("partial-digest: {system.unquoted_line(message)}")
}

pub spec fn was_warned(warning: Str) -> Bool {
  any warn(message) returned _ { message == warning }
}
