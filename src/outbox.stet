// Sends messages through the editor's mail server, and keeps the book's record of them.
import error
import settings
import smtp
import uuid
import server/mail
import ./book { Book }
import ./calendar { Now }
import ./chapter { Message }
import ./config { Config }
import ./letter
import ./problem { Problem }

// TLS is required, except to a server on this machine that needs no login.
pub fn mail_server() -> mail.Relay {
  // This also refuses the library's SMTP=log, which would record messages that nobody got.
  if settings.peer("SMTP") is none {
    fail Problem { message: "set SMTP to your mail server, as in SMTP=mail.example.com:587" }
  }

  if settings.has("SMTP_LOGIN") { return mail.relay("SMTP").with_login_from_env("SMTP_LOGIN") }
  mail.relay_plain("SMTP") catch _ { mail.relay("SMTP") }
}

// Each case but the first holds the reason.
pub type Outcome = sent | refused(Text) | server_down(Text) | perhaps_sent(Text)

// Sends the next message of the chapter at `at`. It's saved just before the server gets its last
// line. So a crash can lose a message, which the next reminder makes up for, but can't send one
// twice or leave a reply with nothing to refer to.
pub fn deliver(
  server: mail.Relay,
  config: Config,
  edit saved: Book,
  at: Size,
  now: Now,
) -> Outcome {
  proved require at < saved.chapters.size
  proved require saved.chapters[at].may_be_sent(config.cadence.floor_days, now.day)
  claim saved.chapters.size == (old saved).chapters.size
  claim before mail.try_send_smtp_if(_, _, sent, _, _, _) {
    letter.is_in_thread(sent, (old saved).chapters[at])
      and sent.text == letter.write(config, (old saved).chapters[at]).mail.text
  }

  claim mail.try_send_smtp_if.calls.size <= 1
  claim never uses network except [mail.try_send_smtp_if]

  next = letter.write(config, saved.chapters[at])
  id = new_message_id(next.mail.sender.address)
  email = smtp.Mail { ..next.mail, message_id: id }
  var is_recorded = false
  verdict = mail.try_send_smtp_if(server, "", email, date: now.moment, confirm: () => {
    saved.chapters[at].record(Message {
      id,
      subject: next.mail.subject,
      sent_on: now.day,
      listed: next.listed,
    })

    is_recorded = true
    saved.save() catch e { fail error.other("{e}") }
    true
  })

  outcome: Outcome = match verdict {
    :done(_) => :sent
    :outcome_unknown(e) => return :perhaps_sent(e.operator_message())
    :busy(e) => :server_down(e.operator_message())
    :retry(e) | :give_up(e, _) => :refused(e.operator_message())
  }

  if is_recorded {
    edit chapter = saved.chapters[at]
    if outcome is :sent { chapter.confirm_last_message() } else { chapter.withdraw_last_message() }
    saved.save()
  }

  outcome
}

// The id is random, so that only someone who has seen the message can refer to it.
fn new_message_id(sender: smtp.Address) -> Text {
  ascii = sender.with_ascii_domain()
  domain = ascii.as_str().cut_last('@').1 else panic("an address has a domain")
  "{uuid.v4(Random.bytes(16))}@{if domain.is_ascii() { domain } else { "chaser.invalid" }}"
}
