// Reads all that a run is given: its addresses, the roster, the state file and the logs.
import cli
import io
import smtp
import streams
import system
import ./command_line { Options }
import ./events { Event, LineProblem, Node, is_credible, node_in_damaged, usable_event }
import ./modems { is_keyed_by_mac }
import ./outcome { Refusal }
import ./roster { Assignment, RosterError, is_technician, parse_roster }
import ./state_file { State, read_state }

pub data Inputs {
  sender: smtp.Address,
  supervisor: smtp.Address?,
  assignments: List<Assignment>,
  // The digest's time.
  now: Moment,
  state: State,
  logs: Logs,
}

pub data Logs {
  events: List<Event> = [],
  skipped_lines: Size = 0,
  // The node of each skipped line that names one.
  skipped_nodes: List<Node> = [],
  files: List<LogFile> = [],
}

pub data LogFile {
  name: Text,
  // It holds nothing besides blank lines and comments.
  is_empty: Bool,
  // Its last line has no LF.
  is_cut_off: Bool,
}

const byte_order_mark = "\u{feff}"

pub fn read_inputs(options: Options) -> Inputs {
  // The inputs are just what was read, so a claim about them is one about the files.
  claim succeeds == read_logs returned _
  claim if succeeds {
    (any read_roster returned rows { identical(rows, result.assignments) })
      and (any read_state(_, _, now) returned state {
        now == result.now and identical(state, result.state)
      })
      and any read_logs(_, now) returned logs { now == result.now and identical(logs, result.logs) }
  }

  claim if succeeds { is_keyed_by_mac(result.state.remembered) }

  sender = smtp.Address.parse(options.sender)
    else fail Refusal { message: "--from has to be an email address" }
  supervisor = parse_supervisor(options.supervisor)
  assignments = read_roster(options.roster)
  now = options.now else Clock.now()
  state = read_state(options.state, options.dry_run, now)
  logs = read_logs(options.logs, now)
  Inputs { sender, supervisor, assignments, now, state, logs }
}

// A technician may get only one mail, and only about their own nodes.
pub fn Inputs.is_summary_left_out(self) -> Bool {
  @supervisor is some(address) and is_technician(address, @assignments)
}

fn parse_supervisor(option: Text?) -> smtp.Address? {
  text = try option
  smtp.Address.parse(text) else fail Refusal { message: "--supervisor has to be an email address" }
}

pub fn read_roster(file: cli.File) -> List<Assignment> {
  // The rows are all that the parser found in the whole of this file.
  claim if succeeds {
    any io.read_text(path, _) returned text {
      identical(path, file.path())
        and any parse_roster(parsed) returned rows { parsed == text and identical(rows, result) }
    }
  }

  parse_roster(io.read_text(file.path())) catch e {
    message = match e {
      io.Error(reason) => "{reason.unquoted()}"
      RosterError(mistake) => "{file.text()}: {mistake.message}"
    }

    fail Refusal { message }
  }
}

// A damaged line is reported and skipped, so that it doesn't cost everyone their digest. An event
// that's dated after `now`, or isn't credible, counts as one.
pub fn read_logs(files: [cli.File], now: Moment) -> Logs {
  // Every log is read once, in the order given, which is what decides a tie.
  claim before Logs.add_file(_, file, _) {
    Logs.add_file.calls.size < files.size and identical(file, files[Logs.add_file.calls.size])
  }

  claim if succeeds {
    Logs.add_file.calls.size == files.size and Logs.add_file never failed
  }

  // Every line is judged by the same time, and no such event gets through.
  claim before Logs.add_file(_, _, limit) { limit == now }
  claim if succeeds {
    every event in result.events { event.at <= now and is_credible(event) }
  }

  // No usable event is dropped, added or moved, and each damaged line is counted.
  claim if succeeds {
    result.events == usable_events() and result.skipped_lines == damaged_lines()
  }

  claim if succeeds { result.skipped_nodes == damaged_nodes() }
  claim if succeeds {
    result.files == Logs.add_file.calls.filter_map(call => call.result)
  }

  var logs = Logs {}
  for index, file in files {
    invariant Logs.add_file.calls.size == index and Logs.add_file never failed

    found = logs.add_file(file, now) catch e { fail Refusal { message: "{e.unquoted()}" } }
    logs.files.push(found)
  }

  logs
}

fn Logs.add_file(edit self, file: cli.File, now: Moment) -> LogFile {
  claim @events == old @events + usable_events()
  claim @skipped_lines == old @skipped_lines + damaged_lines()
  claim @skipped_nodes == old @skipped_nodes + damaged_nodes()
  claim after usable_event(line, _) failed _ { node_in_damaged(line) called }
  claim @files == old @files
  claim if succeeds {
    result.name == file.text()
      and result.is_empty == (usable_events().is_empty() and damaged_lines() == 0)
      and result.is_cut_off == was_a_line_unended()
  }

  claim before usable_event(_, limit) { limit == now }
  claim every event in @events {
    (old @events).has(event) or (event.at <= now and is_credible(event))
  }

  claim before io.reader(path) { identical(path, file.path()) }
  claim if succeeds { each_line_with_ending returned _ }

  count_before = @events.size + @skipped_lines
  var is_cut_off = false
  each_line_with_ending(io.reader(file.path()), (line_number, line) => {
    if not line.ends_with("\n") { is_cut_off = true }
    parsed = usable_event(line, now) catch LineProblem(problem) {
      Log.line(system.unquoted_line("{file.text()}:{line_number}: skipped: {problem.message}"))
      @skipped_lines += 1
      if node_in_damaged(line) is some(node) { @skipped_nodes.push(node) }
      return
    }

    if parsed is some(event) { @events.push(event) }
  })

  LogFile { name: file.text(), is_empty: @events.size + @skipped_lines == count_before, is_cut_off }
}

// `Reader.each_line` drops the endings, so it can't show whether the last line had one.
fn each_line_with_ending(take input: io.Reader, handle: fn(Size, [u8])) {
  claim if succeeds { io.Reader.next returned none }

  var lines = streams.LineReader.new(system.no_limit)
  loop {
    has_line = lines.next(() => input.next()) catch streams.LineTooLong(_) {
      panic("no limit is set")
    }

    if not has_line { return }
    var line = lines.line_with_ending()
    if lines.number == 1 { line = line.strip_prefix(byte_order_mark) else line }
    handle(lines.number, line)
  }
}

spec fn was_a_line_unended() -> Bool {
  (any usable_event(line, _) returned _ { not line.ends_with("\n") })
    or any usable_event(line, _) failed { not line.ends_with("\n") }
}

spec fn usable_events() -> [Event] { usable_event.calls.filter_map(call => call.result else none) }
spec fn damaged_lines() -> Int { usable_event.calls.count(call => call.result is none) }

spec fn damaged_nodes() -> [Node] {
  node_in_damaged.calls.filter_map(call => call.result else none)
}
