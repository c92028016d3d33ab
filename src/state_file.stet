// Reads and saves the file that carries what's known of every modem from one run to the next.
import cli
import file_changes { Snapshot }
import file_details
import io
import ./modems { Modem, Modems, is_keyed_by_mac }
import ./nodes { Plant }
import ./outcome { Refusal }
import ./state_format { StateProblem, decode_state, encode_state }
import ./warnings { warn }

pub data State {
  remembered: Modems,
  // What the file held when it was read.
  snapshot: Snapshot,
  // The file's name, if it doesn't exist.
  missing_file: Text? = none,
}

// `unknown` means that it failed, but perhaps only after the new file took the old one's place.
pub type Save = saved | unknown(Text)

// Returns what a run that makes its digests at `now` starts from. With no file, that's nothing.
pub fn read_state(state_file: cli.File?, mailbox: cli.File?, now: Moment) -> State {
  claim if succeeds { is_keyed_by_mac(result.remembered) }
  claim if succeeds {
    every _, modem in result.remembered { modem.last.at <= now }
  }

  // The modems are all that the whole of this file holds, and only a missing file is passed over.
  claim if succeeds and state_file is some(file) {
    any file_changes.snapshot(path, _) returned seen {
      identical(path, file.path())
        and result.snapshot.bytes == seen.bytes
        and if seen.bytes is some(saved) {
          any decode_state(decoded) returned modems {
            decoded == saved and identical(modems, result.remembered)
          }
        } else {
          result.remembered.is_empty() and result.missing_file == file.text()
        }
    }
  }

  claim if state_file is none {
    succeeds and result.remembered.is_empty() and result.missing_file is none
  }

  file = state_file else return State { remembered: Map(), snapshot: Snapshot { bytes: none } }
  {
    if mailbox is some(other) and is_one_file(file.path(), other.path()) {
      fail refusal(file, "is also the mailbox")
    }

    snapshot = file_changes.snapshot(file.path())
    saved = snapshot.bytes
      else return State { remembered: Map(), snapshot, missing_file: file.text() }

    remembered = decode_state(saved) catch StateProblem(problem) {
      fail refusal(file, problem.message)
    }

    if remembered.any((_, modem) => modem.last.at > now) {
      fail refusal(file, "holds an event that's dated after the digest's time")
    }

    State { remembered, snapshot }
  } catch io.Error(e) {
    fail refusal(file, "can't be used: {e.unquoted()}")
  }
}

// Saves the state, if there's a file for it. Returns whether the mails may be delivered.
pub fn remember(state_file: cli.File?, snapshot: Snapshot, take plant: Plant) -> Bool {
  claim if fails { save_state failed _ and save_state never returned _ }
  claim if succeeds and result { state_file is none or save_state returned :saved }
  claim if succeeds and not result { save_state returned :unknown(_) }

  file = state_file else return true
  reports = plant.reports.values()
  reduced = reports.sum(report => report.reduced.size)
  offline = reports.sum(report => report.offline_count)
  modems = plant.modems.size.with_noun("modem", "modems")

  // Exit code 2 promises that the file is untouched, so this can't be a refusal.
  if save_state(file, snapshot, take plant.modems) is :unknown(reason) {
    warn("nothing was delivered, since {file.text()} may or may not have been saved: {reason}")
    return false
  }

  Console.print("saved {modems} ({reduced} reduced, {offline} offline) to {file.text()}")
  true
}

// Replaces the file, all or nothing, unless another run has saved it since the snapshot. Fails only
// if it has left the file as it was.
pub fn save_state(file: cli.File, snapshot: Snapshot, take modems: List<Modem>) -> Save {
  claim never uses files except [files.read, Snapshot.replace_if_unchanged]
  claim Snapshot.replace_if_unchanged.calls.size <= 1
  claim before Snapshot.replace_if_unchanged(seen, path, saved) {
    seen.bytes == snapshot.bytes
      and identical(path, file.path())
      and any encode_state(encoded) returned made {
        identical(encoded, old modems) and made == saved
      }
  }

  claim (succeeds and result is :saved) == Snapshot.replace_if_unchanged returned _
  claim if fails {
    (any Snapshot.replace_if_unchanged failed e { e.reason is :changed })
      or is_unchanged returned true
  }

  snapshot.replace_if_unchanged(file.path(), encode_state(modems)) catch io.Error(e) {
    if e.reason is :changed {
      fail refusal(file, "wasn't saved, since it changed during this run")
    }

    if is_unchanged(file.path(), snapshot) { fail refusal(file, "wasn't saved: {e.unquoted()}") }
    return :unknown(e.unquoted())
  }

  :saved
}

// False if there's no telling.
fn is_unchanged(path: Path, earlier: Snapshot) -> Bool {
  later = file_changes.snapshot(path) catch _ { return false }
  later.bytes == earlier.bytes
}

// `is_same_file` sees hard links, but only `is_within` can compare files that don't exist yet. It
// doesn't follow a link to such a file, as a save would.
fn is_one_file(first: Path, second: Path) -> Bool {
  {
    // One look can be fooled if another run saves both meanwhile, and the disk reuses an inode.
    if io.is_same_file(first, second) and io.is_same_file(second, first) { return true }
    (one, other) = (file_details.resolve_link(first), file_details.resolve_link(second))
    io.is_within(one, other) and io.is_within(other, one)
  } catch io.Error(_) {
    false  // A path that can't be followed is reported when it's read or written.
  }
}

fn refusal(file: cli.File, reason: Str) -> Refusal {
  Refusal { message: "the state file {file.text()} {reason}" }
}
