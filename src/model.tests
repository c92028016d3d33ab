// A slow, plain model of SPEC.md, README.md and NOTES.md, which calls none of the program's code.
// Times and nodes come from short lists, so that lines often meet.
import random

// Each is a number of milliseconds before the run, from the earliest to one that's in the future.
// They lie on both sides of a whole minute, hour and day, of 2 and 30 days, and of 2010's start.
const ages: List<Int> = [
  age_of_2010 + 1,
  age_of_2010,
  2_592_000_001,
  2_592_000_000,
  176_400_000,
  172_800_000,
  172_799_999,
  86_400_001,
  86_400_000,
  82_800_001,
  36_330_000,
  3_600_000,
  3_599_999,
  60_000,
  59_999,
  1,
  0,
  -1,
]

const age_of_2010 = 6178 * 86_400_000 + run_ms

// These are in the order of their bytes. The last is longer than a mail's line.
const node_names: List<Text> = ["N1", "N10", "N2", "n1", "Łódź=2E{".".repeat(80)}"]

type Time = Int where 0 <= it < ages.size
type NodeId = Int where 0 <= it <= 4
type ModemId = Int where 0 <= it < 60
type Count = Int where 0 <= it <= 12
type Channels = List<Count> where 1 <= it.size <= 4
type Small = Int where 0 <= it <= 2
type Kind = status | lost | restored

data Reading {
  time: Time,
  node: NodeId,
  modem: ModemId,
  bonded: Count,
  provisioned: Count,
  kind: Kind,
  channels: Channels,
  spelling: Small,  // This chooses the time zone, and the form of the MAC address.
}

// Each is a damaged line, whose TIME, NODE and MAC are sound. A name that the line ends in may have
// been cut short, so it isn't taken for a node.
table Damage    | line: Str                      | names_node: Bool | message: Str {
  cut_in_node   | "TIME NODE"                    | false            | bad_layout
  cut_in_mac    | "TIME NODE 00:0"               | true             | bad_layout
  cut_in_counts | "TIME NODE MAC 1/"             | true             | bad_layout
  no_node       | "TIME MAC 1/2 status"          | false            | bad_layout
  prose         | "restarted NODE today"         | false            | bad_layout
  bad_time      | "23:00 NODE MAC 1/2 status"    | true             | bad_clock
  bad_mac       | "TIME NODE modem-1 1/2 status" | true             | bad_modem
  bad_counts    | "TIME NODE MAC -1/2 status"    | true             | bad_numbers
  bad_event     | "TIME NODE MAC 1/2 lost 1,"    | true             | bad_change
}

const bad_layout = "expected TIME NODE MODEM BONDED/PROVISIONED EVENT"
const bad_clock = "expected a time such as 2027-01-06T08:15:00Z"
const bad_modem = "expected a MAC address such as 00:1a:2b:3c:4d:5e"
const bad_numbers = "expected channel counts such as 30/32"
const bad_bonding = "more channels are bonded than provisioned"
const bad_change = "expected an event such as status, lost 17,18 or restored 17"

type Line = event(Reading) | damaged(Damage, NodeId) | comment | blank
data LogFile { lines: List<Line>, has_cr_lf: Bool, has_final_newline: Bool }
type LogFiles = List<LogFile> where 1 <= it.size <= 3
data Row { node: NodeId, technician: Small, is_upper_case: Bool }

// An outsider is in no roster. The other has a technician's address, whom the roster may name.
type Supervisor = outsider | technician(Small)

// All that a run reads.
pub data Day { logs: LogFiles, rows: List<Row>, supervisor: Supervisor? }

// What a state file stands for: the readings of earlier runs, without those that were ignored.
pub data Memory { readings: List<Reading> = [] }

pub data Letter { to: Text, subject: Text, body: Text }

// Returns a day with far more lines for each modem, or modems on each node, than generated ones
// have.
pub fn busy_day(seed: u32) -> Day {
  var rng = random.new(seed)
  modem_count = 1 + rng.below(60)
  max_count = 2 + rng.below(11)
  var logs = List<LogFile>(), rows = List<Row>()
  for _ in 0..=rng.below(3) {
    var lines = List<Line>()
    for _ in 0..rng.below(80) { lines.push(random_line(edit rng, modem_count, max_count)) }
    logs.push(LogFile { lines, has_cr_lf: rng.below(2) == 0, has_final_newline: rng.below(2) == 0 })
  }

  for _ in 0..rng.below(12) {
    rows.push(Row {
      node: rng.below(5),
      technician: rng.below(3),
      is_upper_case: rng.below(2) == 0,
    })
  }

  supervisors: List<Supervisor?> = [none, :outsider, :technician(rng.below(3))]
  Day { logs, rows, supervisor: supervisors[rng.below(3)] }
}

pub type Sightings = List<(Time, Small)> where 1 <= it.size <= 3

// Returns a day on which only the times can call for a warning. Such days often leave a gap.
pub fn quiet_day(sightings: Sightings) -> Day {
  lines: List<Line> = sightings.map(((time, modem)) => Line.event(Reading {
    time,
    node: 0,
    modem,
    bonded: 1,
    provisioned: 2,
    kind: :lost,
    channels: [1],
    spelling: 0,
  }))

  Day {
    logs: [LogFile { lines, has_cr_lf: false, has_final_newline: true }],
    rows: [Row { node: 0, technician: 0, is_upper_case: false }],
    supervisor: :outsider,
  }
}

fn random_line(edit rng: random.Rng, modem_count: Int, max_count: Int) -> Line {
  if rng.below(100) == 0 {
    return :damaged(Damage.all[rng.below(Damage.all.size)], rng.below(5))
  }

  var channels = List<Count>()
  for _ in 0..=rng.below(4) { channels.push(rng.below(13)) }
  :event(Reading {
    time: rng.below(ages.size),
    node: rng.below(5),
    modem: rng.below(modem_count),
    bonded: rng.below(max_count + 1),
    provisioned: max_count - rng.below(2),
    kind: Kind.all[rng.below(3)],
    channels,
    spelling: rng.below(3),
  })
}

// The name and the text of each log, in the order that they're given. That isn't alphabetical.
pub fn Day.log_files(self) -> List<(Text, Text)> {
  List.filled_by(@logs.size, index => (log_name(index), @logs[index].written()))
}

// The logs' names, and any --supervisor.
pub fn Day.arguments(self) -> Text {
  logs = @log_files().map(log => log.0).join(" ")
  if @supervisor is some(supervisor) { "--supervisor {supervisor.address()} {logs}" } else { logs }
}

fn Supervisor.address(self) -> Text {
  match self {
    :outsider => "sue@x.example"
    :technician(number) => "t{number}@X.example"
  }
}

fn Day.is_supervisor_rostered(self) -> Bool {
  @supervisor is some(:technician(number)) and @rows.any(row => row.technician == number)
}

pub fn Day.roster(self) -> Text {
  "node,email\n{@rows.map(row => "{node_names[row.node]},{row.address()}\n").join("")}"
}

fn log_name(index: Int) -> Text { "{9 - index}.log" }

fn LogFile.written(self) -> Text {
  newline = if @has_cr_lf { "\r\n" } else { "\n" }
  lines = @lines.map(line => match line {
    :event(reading) => reading.written()
    :damaged(damage, node) => damage.line
      .replace("TIME", "2027-01-06T23:00:00Z")
      .replace("NODE", node_names[node])
      .replace("MAC", mac_of(0))
    :comment => "# 2027-01-06T23:00:00Z N1 {mac_of(0)} 1/2 status"
    :blank => ""
  })

  "{lines.join(newline)}{if @has_final_newline { newline } else { "" }}"
}

fn Reading.written(self) -> Text {
  (zone, minutes_ahead) = [("Z", 0), ("+05:30", 330), ("-08:00", -480)][@spelling]
  ms = run_ms + minutes_ahead * 60_000 - ages[@time]
  time = "{date_at(ms)}T{clock_at(ms)}{zone}"
  mac = match @spelling {
    0 => mac_of(@modem)
    1 => mac_of(@modem).replace(":", "-").upper_ascii()
    else => mac_of(@modem).replace(":", "")
  }

  channels = @channels.map(channel => "{channel}").join(",")
  event = if @kind is :status { "status" } else { "{@kind.name} {channels}" }
  "{time} {node_names[@node]} {mac} {@bonded}/{@provisioned} {event}"
}

// The time of the run, in milliseconds since the start of 2026-12-01.
const run_ms = (36 * 24 + 23) * 3_600_000

fn date_at(ms: Int) -> Text {
  match ms.floor_div(86_400_000) {
    -6179 => "2009-12-31"
    -6178 => "2010-01-01"
    days if days < 31 => "2026-12-{(days + 1).zero_pad(2)}"
    days => "2027-01-{(days - 30).zero_pad(2)}"
  }
}

fn clock_at(ms: Int) -> Text {
  rest = ms.floor_mod(86_400_000)
  parts = [rest / 3_600_000, rest / 60_000 % 60, rest / 1000 % 60].map(part => part.zero_pad(2))
  "{parts.join(":")}.{(rest % 1000).zero_pad(3)}"
}

fn minute_at(age: Int) -> Text { "{date_at(run_ms - age)} {clock_at(run_ms - age)[..5]} UTC" }

// Some modems differ only in their first byte, and some only in their last.
fn mac_of(modem: Int) -> Text { "{(modem / 4 * 17).hex(2)}:00:1b:2c:3d:a{modem % 4}" }

fn Row.address(self) -> Text {
  "{if @is_upper_case { "T" } else { "t" }}{@technician}@x.example"
}

fn Reading.is_reduced(self) -> Bool { 0 < @bonded and @bonded < @provisioned }
fn Reading.is_full(self) -> Bool { 0 < @bonded and @bonded >= @provisioned }

fn Line.names(self, node: Int) -> Bool {
  match self {
    :event(reading) => reading.node == node
    :damaged(damage, named) => damage.names_node and named == node
    :comment | :blank => false
  }
}

// Why the line is skipped, if it is.
fn Line.problem(self) -> Text? {
  match self {
    :event(reading) if ages[reading.time] < 0 => "the event is dated after the digest's time"
    :event(reading) if ages[reading.time] > age_of_2010 => "the event is dated before 2010"
    :event(reading) if reading.bonded > reading.provisioned => bad_bonding
    :damaged(damage, _) => damage.message
    :event(_) | :comment | :blank => none
  }
}

fn Day.readings(self) -> List<Reading> { @logs.flat_map(log => log.readings()) }

fn LogFile.is_cut_off(self) -> Bool {
  not @has_final_newline and @lines.last() is some(line) and line is not :blank
}

fn LogFile.readings(self) -> List<Reading> {
  var readings = List<Reading>()
  for index, line in @lines {
    if line is :event(reading) and line.problem() is none {
      is_cut = @is_cut_off() and index == @lines.size - 1
      readings.push(if is_cut { Reading { ..reading, kind: :status } } else { reading })
    }
  }

  readings
}

fn Day.damaged_count(self) -> Int {
  @logs.sum(log => log.lines.count(line => line.problem() is not none))
}

pub fn Day.is_refused(self) -> Bool { @readings().is_empty() }

pub fn Memory.after(self, day: Day) -> Memory {
  // A greater `time` is a later one.
  kept = day.readings().filter(
    reading => not @readings.any(
      earlier => earlier.modem == reading.modem and earlier.time > reading.time
    )
  )
  Memory { readings: @readings + kept }
}

// The age of the newest reading, if none is from the last 24 hours.
fn Memory.stale_age(self) -> Int? {
  age = try @readings.map(reading => ages[reading.time]).min()
  if age > 86_400_000 { age } else { none }
}

// The ages of the newest remembered reading and of the day's next, if they're over 24 hours apart.
fn Memory.gap_before(self, day: Day) -> (Int, Int)? {
  newest = try @readings.map(reading => ages[reading.time]).min()
  next = try day.readings().map(reading => ages[reading.time]).filter(age => age < newest).max()
  if newest - next > 86_400_000 { (newest, next) } else { none }
}

fn Memory.latest_readings(self) -> List<Reading> { histories_in(@readings).map(latest) }

// What a run prints when it has saved this.
pub fn Memory.expected_save_report(self) -> Text {
  modems = @latest_readings()
  reduced = modems.count(last => last.is_reduced())
  offline = modems.count(last => last.bonded == 0)
  "saved {counted(modems.size, "modem")} ({reduced} reduced, {offline} offline) to plant.state\n"
}

fn counted(count: Int, noun: Str) -> Text { "{count} {noun}{if count == 1 { "" } else { "s" }}" }

// What a run at 2027-01-06 23:00 prints on standard error.
pub fn Day.expected_warnings(self, memory: Memory = Memory {}, is_afresh: Bool = false) -> Text {
  reduced = memory.after(self).latest_readings().filter(last => last.is_reduced())
  var text = ""
  for log_index, log in @logs {
    for index, line in log.lines {
      problem = line.problem() else continue
      text.add("{log_name(log_index)}:{index + 1}: skipped: {problem}\n")
    }
  }

  for node, name in node_names {
    is_named = @logs.any(log => log.lines.any(line => line.names(node)))
    if (is_named or reduced.any(last => last.node == node))
        and not @rows.any(row => row.node == node) {
      text.add("partial-digest: node {name} is in the logs but not in the roster\n")
    }
  }

  for index, log in @logs {
    if log.lines.all(line => line is :comment | :blank) {
      text.add("partial-digest: {log_name(index)} is empty, or has only blank lines and comments\n")
    }
  }

  for index, log in @logs {
    if log.is_cut_off() {
      text.add("partial-digest: {log_name(index)} may be cut off, ")
      text.add("since its last line doesn't end in LF\n")
    }
  }

  if @damaged_count() > 0 {
    text.add("partial-digest: skipped {counted(@damaged_count(), "damaged line")}\n")
  }

  if is_afresh {
    text.add("partial-digest: the state file plant.state doesn't exist, ")
    text.add("so this run is starting afresh\n")
  }

  if @is_supervisor_rostered() {
    text.add("partial-digest: the summary is left out, since --supervisor names a technician, ")
    text.add("who may get only their digest\n")
  }

  if not @is_refused() and memory.after(self).stale_age() is some(age) {
    text.add("partial-digest: the logs are stale, ")
    text.add("since the newest event is from {minute_at(age)}\n")
  }

  if memory.gap_before(self) is some((newest, next)) {
    text.add("partial-digest: there's a gap from {minute_at(newest)}, ")
    text.add("the newest remembered event, to {minute_at(next)}, the next one in the logs\n")
  }

  if @is_refused() and @damaged_count() > 0 {
    text.add("partial-digest: no line of the logs could be read\n")
  } else if @is_refused() {
    text.add("partial-digest: the logs have no events\n")
  }

  text
}

// The mails of that run.
pub fn Day.expected_mails(self, memory: Memory = Memory {}) -> List<Letter> {
  if @is_refused() { return [] }
  histories = histories_in(memory.after(self).readings)
  opening = @expected_opening(memory)
  var mails = List<Letter>()
  for index, first in @rows {
    if @rows[..index].any(row => row.technician == first.technician) { continue }
    var nodes = List<Int>(), body = opening
    for row in @rows {
      if row.technician == first.technician { _ = nodes.push_unique(row.node) }
    }

    for node in nodes { body.add("\n{expected_section(histories, node)}") }
    listed =
      histories.count(history => latest(history).is_reduced() and nodes.has(latest(history).node))
    subject = "Partial service 2027-01-06: {counted(listed, "modem")} on reduced bonding"
    mails.push(Letter { to: first.address(), subject, body })
  }

  if @supervisor is some(supervisor) and not @is_supervisor_rostered() {
    mails.push(@summary_for(supervisor, opening, histories))
  }

  mails
}

// What that run prints as it sends them.
pub fn Day.expected_receipts(self) -> Text {
  @expected_mails()
    .map(letter => {
      is_digest = @rows.any(row => row.address() == letter.to)
      if is_digest { "sent to {letter.to}\n" } else { "sent summary to {letter.to}\n" }
    })
    .join("")
}

fn Day.expected_opening(self, memory: Memory) -> Text {
  var text = "Modems on reduced bonding at 2027-01-06 23:00 UTC\n"
  if @damaged_count() > 0 {
    lines = counted(@damaged_count(), "log line")
    text.add("This may be incomplete, because {lines} couldn't be read.\n")
  }

  if memory.after(self).stale_age() is some(age) {
    text.add("This may be out of date, because the newest event is from {minute_at(age)}.\n")
  }

  text
}

fn Day.summary_for(
  self,
  supervisor: Supervisor,
  opening: Str,
  histories: [List<Reading>],
) -> Letter {
  reduced = histories.map(latest).filter(last => last.is_reduced())
  var body = "{opening}\n"
  if reduced.is_empty() { body.add("No node has a reduced modem.\n") }
  for count in reverse 1..=reduced.size {
    for node in 0..node_names.size {
      if reduced.count(last => last.node == node) != count { continue }
      body.add(expected_section(histories, node).lines()[0])
      body.add(if @rows.any(row => row.node == node) { "\n" } else { " (not in the roster)\n" })
    }
  }

  subject =
    "Partial service summary 2027-01-06: {counted(reduced.size, "modem")} on reduced bonding"
  Letter { to: supervisor.address(), subject, body }
}

// Each modem's readings, by their time and then as they're written.
fn histories_in(readings: [Reading]) -> List<List<Reading>> {
  var histories = List<List<Reading>>()
  for modem in 0..60 {
    own = readings.filter(reading => reading.modem == modem)
    var history = List<Reading>()
    for time in 0..ages.size { history.append(own.filter(reading => reading.time == time)) }
    if not history.is_empty() { histories.push(history) }
  }

  histories
}

fn latest(history: [Reading]) -> Reading { history[history.size - 1] }

fn expected_section(histories: [List<Reading>], node: Int) -> Text {
  own = histories.filter(history => latest(history).node == node)
  if own.is_empty() { return "Node {node_names[node]}: no modems in the logs\n" }
  offline = own.map(latest).filter(last => last.bonded == 0)
  gone = offline.count(last => ages[last.time] > 30 * 86_400_000)
  aside = if gone == 0 { "" } else { " ({gone} not seen for 30 days)" }
  listed = own.filter(history => latest(history).is_reduced()).map(expected_listing)
  "Node {node_names[node]}: {listed.size} reduced, {offline.size} offline{aside}, "
    + "of {counted(own.size, "modem")} in the logs\n"
    + listed.sorted().map(listing => listing.1).join("")
}

// The time that a reduced modem's duration counts from, and its line in the digest.
fn expected_listing(history: [Reading]) -> (Int, Text) {
  last = latest(history)
  var first = last
  for reading in reverse history {
    if reading.is_full() { break }
    if reading.is_reduced() { first = reading }
  }

  is_exact = first.kind is :lost and first.bonded + Set.of(first.channels).size >= first.provisioned
  age = ages[first.time]
  (hours, minutes) = (age / 3_600_000, age / 60_000 % 60)
  span = match hours {
    0 => "{minutes}m"
    1..=47 => "{hours}h {minutes.zero_pad(2)}m"
    else => "{age / 86_400_000}d {(age % 86_400_000 / 3_600_000).zero_pad(2)}h"
  }

  length = if is_exact { span } else { "at least {span}" }

  named = lost_in(history)
  list = named.map(channel => "{channel}").join(", ")
  missing = last.provisioned - last.bonded
  lost = match missing - named.size {
    0 => list
    unnamed if unnamed < 0 => "{missing} of {list}"
    unnamed if named.is_empty() => counted(unnamed, "unnamed channel")
    unnamed => "{list} and {counted(unnamed, "unnamed channel")}"
  }

  counts = "{last.bonded}/{last.provisioned}"
  last_age = ages[last.time]
  seen = if last_age > 86_400_000 { "  last seen {date_at(run_ms - last_age)}" } else { "" }
  (first.time, "  {mac_of(last.modem)}  {counts}  for {length}  lost {lost}{seen}\n")
}

fn lost_in(history: [Reading]) -> List<Int> {
  List.filled_by(13, channel => channel).filter(channel => is_lost(history, channel))
}

fn is_lost(history: [Reading], channel: Int) -> Bool {
  for reading in reverse history {
    if reading.is_full() { return false }
    if reading.kind is not :status and reading.channels.any(named => named == channel) {
      return reading.kind is :lost
    }
  }

  false
}
