import system { FakeDisk }

with Fs, Disk, FileInfo, FileControl = FakeDisk.new()

// How someone else's message may begin. Programs differ, and `cat` adds no separator at all.
table Opening    | text: Str {
  usual          | "From sue@x.example Wed Jan  6 10:00:00 2027\n"
  cr_lf          | "From sue@x.example Wed Jan  6 10:00:00 2027\r\n"
  similar_sender | "From dry-run@x.example Wed Jan  6 10:00:00 2027\n"
  thunderbird    | "From - Wed Jan 06 10:00:00 2027\n"
  undated        | "From root\n"
  bare           | "From \n"
  no_separator   | ""
}

type Field = Int where 0 <= it < fields.size
const fields: List<Text> = ["From: sue@x.example", "Return-Path: <>", "X-Spam-2:"]

// A node's name can put these anywhere in a wrapped line.
type Word = Int where 0 <= it < words.size
const words: List<Text> = ["From", "From:", ">From", "To:", "=", "Łódź"]
type Padding = Int where 0 <= it <= 160

type Message = dry_run(Padding, Word) | other(Opening, Field)

fn Message.written(self) -> List<u8> {
  match self {
    :dry_run(padding, word) => {
      address = smtp.Address.parse("noc@x.example") else panic("that's an address")
      mail = smtp.Mail {
        sender: smtp.Mailbox { name: "", address },
        to: [smtp.Mailbox { name: "", address }],
        subject: "Partial service",
        text: "Modems at 23:00 UTC\n\nNode Ł{"x".repeat(padding)}{words[word]} N1: 0 reduced\n",
      }

      entry_for(mail, Clock.now(), "{uuid.v4(Random.bytes(16))}")
    }
    :other(opening, field) => concat([opening.text, fields[field], "\n\nHello\n\n"])
  }
}

test "a mailbox may be replaced if and only if all of its messages are dry runs'" (
  messages: List<Message>,
) {
  Fs.files["out.mbox"] = messages.flat_map(message => message.written())
  expect may_replace("out.mbox") == messages.all(message => message is :dry_run(_, _))
}

test "one other message is found, wherever it is in a long mailbox" {
  own = Message.dry_run(0, 0).written()
  var parts = List.filled(400, own)
  parts.insert(each(0, 1, 399, 400), Message.other(each(Opening.all), 0).written())
  Fs.files["out.mbox"] = parts.flat_map(part => part)
  expect not may_replace("out.mbox")
}

test "wherever a dry run's line is wrapped, it isn't taken for another message" {
  Fs.files["out.mbox"] = Message.dry_run(each(50..80), each(0..words.size)).written()
  expect may_replace("out.mbox")
}
