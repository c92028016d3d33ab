// Sends the mails through an SMTP relay.
import backoff
import settings
import smtp
import server/mail

// `unknown` means that the relay had the whole mail and didn't confirm it, so it may arrive.
// `relay_failed` means that it wasn't sent, and that no other mail would fare any better.
pub type Delivery = sent | not_sent(Text) | unknown(Text) | relay_failed(Text)

pub fn open_relay(no_tls: Bool) -> mail.Relay {
  relay = if no_tls { mail.relay_plain("SMTP") } else { mail.relay("SMTP") }
  if settings.has("SMTP_LOGIN") { relay.with_login_from_env("SMTP_LOGIN") } else { relay }
}

pub fn deliver(relay: mail.Relay, message: smtp.Mail) -> Delivery {
  // A mail is tried again only if it's certain that no earlier try delivered it.
  claim before mail.send(_, _, _) {
    every mail.send returned earlier { earlier is :retry(_) }
  }

  claim before mail.send(_, sending, _) { identical(sending, message) }
  claim (result is :sent) == any mail.send returned answer { answer is :accepted(_) }

  var retries = backoff.Backoff.new(max_attempts: 3, first_delay: 5s)
  loop {
    match mail.send(relay, message, mail.Options {}) {
      :accepted(_) => return :sent
      :partly_accepted(_) => panic("a digest has only one recipient")
      :outcome_unknown(receipt) => return :unknown(reason(receipt))
      :rejected(receipt) => return given_up(receipt)
      :retry(receipt) => if not retries.wait() { return given_up(receipt) }
    }
  }
}

fn given_up(receipt: mail.Receipt) -> Delivery {
  if receipt.is_server_fault { :relay_failed(reason(receipt)) } else { :not_sent(reason(receipt)) }
}

fn reason(receipt: mail.Receipt) -> Text {
  if receipt.connect_error is some(error) { return "{error}" }
  if receipt.code != 0 {
    return "the relay said {receipt.code} {receipt.message}".trim()
  }

  "the exchange with the relay ended at its {receipt.stage.name.replace("_", " ")} step"
}
