// Compares whole runs with the plain model, on generated days and nights.
import server/scenarios { checkpoint, read_file, read_file_bytes, run_command, write_file }
import ../main { dry_run, saved_letters, saving, send_with_state, sent_letters, usual, with_tool }
import ../model { Day, Memory, Sightings, busy_day, quiet_day }

type Nights = List<(Day, Bool)> where it.size <= 3

fn check_against_model(day: Day) {
  with_tool(() => {
    write_file("roster.csv", day.roster())
    for (name, text) in day.log_files() { write_file(name, text) }
    arguments = day.arguments()
    warnings = day.expected_warnings()
    exit_code = if day.is_refused() { 2 } else if warnings.is_empty() { 0 } else { 1 }

    dry = dry_run(arguments)
    expect dry.exit_code == exit_code and dry.stderr == warnings
    if day.is_refused() {
      expect read_file("out.mbox") is none
    } else {
      expect saved_letters() == day.expected_mails()
    }

    since = checkpoint()
    real = run_command("{usual} {arguments}")
    expect real.exit_code == exit_code and real.stderr == warnings
    expect sent_letters(since) == day.expected_mails()
    expect real.stdout == day.expected_receipts()
  })
}

// Each night is tried without saving, and is then run for real or with --save, twice.
fn check_nights_against_model(nights: [(Day, Bool)]) {
  with_tool(() => {
    var memory = Memory {}
    for (day, is_sent) in nights {
      write_file("roster.csv", day.roster())
      for (name, text) in day.log_files() { write_file(name, text) }
      arguments = day.arguments()
      mails = day.expected_mails(memory)

      before = read_file_bytes("plant.state")
      trial = dry_run("--state plant.state {arguments}")
      expect trial.stderr == day.expected_warnings(memory, is_afresh: before is none)
      expect read_file_bytes("plant.state") == before
      if day.is_refused() {
        expect trial.exit_code == 2 and dry_run("{saving} {arguments}") == trial
        expect read_file_bytes("plant.state") == before
        continue
      }

      expect saved_letters() == mails
      for _ in 0..2 {
        warnings = day.expected_warnings(memory, is_afresh: memory.readings.is_empty())
        memory = memory.after(day)
        since = checkpoint()
        result = if is_sent { send_with_state(arguments) } else { dry_run("{saving} {arguments}") }
        expect result.exit_code == (if warnings.is_empty() { 0 } else { 1 })
        expect result.stderr == warnings
          and result.stdout.starts_with(memory.expected_save_report())
        expect (if is_sent { sent_letters(since) } else { saved_letters() }) == mails
      }
    }
  })
}

test "what's written, sent and reported matches a plain model" (day: Day) with scenarios {
  check_against_model(day)
}

test "it matches on a busy day too" (seed: u32) with scenarios {
  check_against_model(busy_day(seed))
}

test "night by night, it matches the model, and a repeated run gives the same digests" (
  nights: Nights,
) with scenarios {
  check_nights_against_model(nights)
}

test "it matches on busy nights too" (seeds: [u32; 3]) with scenarios {
  check_nights_against_model(seeds.map(seed => (busy_day(seed), seed % 2 == 0)))
}

test "it matches on quiet nights too" (nights: [(Sightings, Bool); 3]) with scenarios {
  check_nights_against_model(nights.map(((sightings, is_sent)) => (quiet_day(sightings), is_sent)))
}
