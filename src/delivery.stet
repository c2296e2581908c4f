// Hands a mail to the plant's SMTP relay.
import settings
import smtp
import server/mail

pub type Outcome = sent | not_sent(reason: Text) | maybe_sent

pub fn relay(uses_tls: Bool) -> mail.Relay {
  // The library also takes SMTP=log, and would then report a mail as accepted that nobody gets.
  if settings.peer("SMTP") is none {
    fail settings.invalid("SMTP", "set it to the mail relay's HOST:PORT")
  }

  relay = if uses_tls { mail.relay("SMTP") } else { local_relay() }
  if settings.has("SMTP_LOGIN") { relay.with_login_from_env("SMTP_LOGIN") } else { relay }
}

fn local_relay() -> mail.Relay {
  mail.relay_plain("SMTP") catch _ {
    fail settings.invalid("SMTP", "without TLS, the relay has to be on this machine")
  }
}

// Tries once. The engineer is there to try again, and a retry of ours could send a second copy.
pub fn send(relay: mail.Relay, message: smtp.Mail) -> Outcome {
  match mail.send(relay, message, mail.Options {}) {
    :accepted(_) => :sent
    :rejected(receipt) | :retry(receipt) => :not_sent(describe(receipt))
    :outcome_unknown(_) => :maybe_sent
    :partly_accepted(_) => panic("the mail has only one recipient")
  }
}

fn describe(receipt: mail.Receipt) -> Text {
  if receipt.connect_error is some(reason) { return "couldn't connect to the relay: {reason}" }
  if receipt.code >= 400 { return "the relay answered {receipt.code} {receipt.message}" }
  if receipt.stage is :hello and receipt.code == 250 {
    return "the relay doesn't offer TLS, or doesn't take a password"
  }

  "sending broke off at the {receipt.stage.name} step"
}
