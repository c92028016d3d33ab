// Sends the mails through an SMTP relay.
import backoff
import settings
import smtp
import server/mail
import ./mails { Outgoing, is_one_for_each_address }
import ./outcome { Refusal }
import ./roster { identity }
import ./warnings { warn }

// `unknown` means that the relay had the whole mail and didn't confirm it, so it may arrive.
// `relay_failed` means that it wasn't sent, and that no other mail would fare any better.
pub type Delivery = sent | not_sent(Text) | unknown(Text) | relay_failed(Text)

pub fn open_relay(no_tls: Bool) -> mail.Relay {
  // This also refuses SMTP=log, under which the library would drop each mail and call it accepted.
  _ = (settings.peer("SMTP") catch _ { none })
    else fail Refusal { message: "set SMTP to the relay's HOST:PORT, or use --dry-run" }

  has_login = settings.has("SMTP_LOGIN")
  if no_tls {
    if has_login {
      fail Refusal { message: "--no-tls can't be used with SMTP_LOGIN" }
    }

    return mail.relay_plain("SMTP") catch _ {
      fail Refusal { message: "--no-tls is only for a relay on this machine" }
    }
  }

  {
    relay = mail.relay("SMTP")
    if has_login { relay.with_login_from_env("SMTP_LOGIN") } else { relay }
  } catch e {
    fail Refusal { message: "{e}" }
  }
}

// Returns whether the relay accepted every mail. Each result is printed as it comes, so that the
// engineer knows who has been mailed even if the run is interrupted.
pub fn send_all(relay: mail.Relay, mails: [Outgoing]) -> Bool {
  proved require is_one_for_each_address(mails)
  claim if result {
    every outgoing in mails { was_accepted(outgoing.message) }
  }

  claim if not result {
    any deliver returned delivery { delivery is not :sent }
  }

  claim did_the_relay_fail_everyone()
    or every outgoing in mails { was_tried(outgoing.message.to[0].address) }

  var sent = 0
  for index, outgoing in mails {
    invariant every deliver(_, earlier) returned _ {
      any done in 0..index { identical(earlier, mails[done].message) }
    }

    invariant every done in 0..index { was_tried(mails[done].message.to[0].address) }
    invariant sent == index or any deliver returned delivery { delivery is not :sent }
    invariant if sent == index {
      every done in 0..index { was_accepted(mails[done].message) }
    }

    to = outgoing.recipient()
    match deliver(relay, outgoing.message) {
      :sent => {
        prove was_accepted(outgoing.message)  // This makes the proof much quicker.
        match outgoing.kind {
          :digest => Console.print("sent to {to}")
          :summary => Console.print("sent summary to {to}")
        }

        sent += 1
      }
      :not_sent(reason) => warn("not sent to {to}: {reason}")
      :unknown(reason) => warn("may or may not have been sent to {to}: {reason}")
      :relay_failed(reason) => {
        // Trying the rest could take hours, and a wrong password could lock the account.
        for unsent in mails[index..] { warn("not sent to {unsent.recipient()}: {reason}") }
        break
      }
    }
  }

  sent == mails.size
}

pub fn deliver(relay: mail.Relay, message: smtp.Mail) -> Delivery {
  // A mail is tried again only if it's certain that no earlier try delivered it.
  claim before mail.send(_, _, _) {
    every mail.send returned earlier { earlier is :retry(_) }
  }

  // Whatever the relay has refused for good, with a 5xx reply, it isn't asked again.
  claim before mail.send(_, _, _) {
    every mail.send returned earlier { earlier is :retry(receipt) and receipt.code < 500 }
  }

  claim before mail.send(_, sending, _) { identical(sending, message) }
  claim (result is :sent) == any mail.send returned answer { answer is :accepted(_) }
  claim if result is :sent {
    any mail.send(_, sending, _) returned :accepted(_) { identical(sending, message) }
  }

  // A mail that may have arrived is never called unsent, which would have it sent again by hand.
  claim (result is :unknown(_)) == any mail.send returned answer { answer is :outcome_unknown(_) }

  // Every mail is tried, and the run is given up only for trouble that can't be this mail's own.
  claim any mail.send(_, sending, _) returned _ { identical(sending, message) }
  claim if result is :relay_failed(_) { did_the_relay_fail_everyone() }

  var retries = backoff.Backoff.new(max_attempts: 3, first_delay: 5s)
  loop {
    match mail.send(relay, message, mail.Options {}) {
      :accepted(_) => return :sent
      :partly_accepted(_) => panic("a mail has only one recipient")
      :outcome_unknown(receipt) => return :unknown(reason(receipt))
      :rejected(receipt) => return given_up(receipt)
      // The library's :retry includes a refused login, and repeating that could lock the account.
      :retry(receipt) if receipt.code >= 500 => return given_up(receipt)
      :retry(receipt) => if not retries.wait() { return given_up(receipt) }
    }
  }
}

pub spec fn was_accepted(message: smtp.Mail) -> Bool {
  any mail.send(_, sent, _) returned :accepted(_) { identical(sent, message) }
}

pub spec fn was_tried(address: smtp.Address) -> Bool {
  any mail.send(_, message, _) returned _ {
    message.to.size == 1 and identity(message.to[0].address) == identity(address)
  }
}

// True if the relay failed before it had got to whom a mail was for, or what it said.
pub spec fn did_the_relay_fail_everyone() -> Bool {
  any mail.send returned answer {
    answer is :rejected(receipt) | :retry(receipt)
      and receipt.is_server_fault
      and receipt.stage is not :recipients | :data | :body | :end_of_data | :accepted
  }
}

fn given_up(receipt: mail.Receipt) -> Delivery {
  // The library also blames the relay if it wants a login for just some recipients.
  is_before_recipient =
    receipt.stage is :connect | :greeting | :hello | :tls | :sign_in | :reset | :sender
  if receipt.is_server_fault and is_before_recipient { return :relay_failed(reason(receipt)) }
  :not_sent(reason(receipt))
}

fn reason(receipt: mail.Receipt) -> Text {
  if receipt.connect_error is some(error) { return "{error}" }
  if receipt.stage is :sign_in { return "signing in to the relay failed" }
  if receipt.code >= 400 {
    return "the relay said {receipt.code} {receipt.message}".trim()
  }

  // The relay answered our hello, but without offering what we need.
  if receipt.stage is :hello and receipt.code == 250 {
    return "the relay doesn't offer TLS, or a way to sign in"
  }

  "the exchange with the relay broke off at its {receipt.stage.name.replace("_", " ")} step"
}
