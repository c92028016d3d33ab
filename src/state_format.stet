// The bytes of a state file: a line that says what it is, the modems, and a CRC-32 of the modems.
import bytes { Bytes }
import crc
import ./modems { Modem, Modems, is_keyed_by_mac }

const heading = "partial-digest state\n"

data Contents { modems: List<Modem> }
Contents is Bytes { is_saved = true }

pub table StateProblem | message: Str {
  empty                | "is empty"
  foreign              | "wasn't saved by this program"
  damaged              | "is damaged or cut short"
}

pub fn encode_state(take modems: List<Modem>) -> List<u8> {
  var saved = copy heading.bytes
  bytes.encode_to(Contents { modems }, edit saved)
  saved.put_be32(crc.crc32(0, saved[heading.size..]))
  saved
}

pub fn decode_state(saved: [u8]) -> Modems {
  claim if succeeds { is_keyed_by_mac(result) }

  if saved.is_empty() { fail StateProblem.empty }
  if heading.bytes.starts_with(saved) { fail StateProblem.damaged }
  rest = saved.strip_prefix(heading) else fail StateProblem.foreign
  checksum = rest.be32(rest.size - 4) else fail StateProblem.damaged
  encoded = rest[..rest.size - 4]
  if crc.crc32(0, encoded) != checksum { fail StateProblem.damaged }
  contents = bytes.try_decode<Contents>(encoded) else fail StateProblem.damaged

  var modems = Modems()
  for modem in take contents.modems { modems[modem.last.mac] = modem }
  modems
}
