// Sends messages through the editor's mail server, and keeps the book's record of them.
import error
import settings
import smtp
import uuid
import server/mail
import ./book { Book }
import ./calendar { Now }
import ./chapter { Message }
import ./config { Config }
import ./letter
import ./problem { Problem }

// TLS is required, except to a server on this machine that needs no login.
pub fn mail_server() -> mail.Relay {
  // This also refuses the library's SMTP=log, which would record messages that nobody got.
  if settings.peer("SMTP") is none {
    fail Problem { message: "set SMTP to your mail server, as in SMTP=mail.example.com:587" }
  }

  if settings.has("SMTP_LOGIN") { return mail.relay("SMTP").with_login_from_env("SMTP_LOGIN") }
  mail.relay_plain("SMTP") catch _ { mail.relay("SMTP") }
}

// Each case but the first holds the reason.
pub type Outcome = sent | refused(Text) | server_down(Text) | perhaps_sent(Text)

// Sends the next message of the chapter at `at`. It's saved just before the server gets its last
// line. So a crash can lose a message, which the next reminder makes up for, but can't send one
// twice or leave a reply with nothing to refer to.
pub fn deliver(
  server: mail.Relay,
  config: Config,
  edit saved: Book,
  at: Size,
  now: Now,
) -> Outcome {
  proved require at < saved.chapters.size
  proved require saved.chapters[at].may_be_sent(config.cadence.floor_days, now.day)

  // The mail is the chapter's next letter. The book that's saved before it goes is the old one and
  // a true record of that mail.
  claim before send_once_saved(_, email, date, to_save) {
    letter.is_in_thread(email, (old saved).chapters[at])
      and email.text == letter.write(config, (old saved).chapters[at]).mail.text
      and letter.is_for_author(email, config)
      and date == now.moment
      and adds_record(to_save, old saved, at, email, now)
  }

  claim send_once_saved.calls.size <= 1
  claim never uses network except [send_once_saved]

  // The record is withdrawn if the server didn't take the mail, and never if it may have.
  claim if succeeds {
    last send_once_saved(_, email, _, _) returned attempt and match attempt.verdict {
      :done(_) => result is :sent and adds_record(saved, old saved, at, email, now)
      :outcome_unknown(_) =>
        result is :perhaps_sent(_) and adds_record(saved, old saved, at, email, now)
      :busy(_) => result is :server_down(_) and saved == old saved
      :retry(_) | :give_up(_, _) => result is :refused(_) and saved == old saved
    }
  }

  // The file follows suit, so a refused message is sent by the next run, and no other is.
  claim before Book.save(book) {
    every send_once_saved(_, email, _, _) returned attempt {
      is_not_taken(attempt.verdict) or adds_record(book, old saved, at, email, now)
    }
  }

  claim if succeeds and result is not :perhaps_sent(_) and Book.save called {
    last Book.save(latest) returned _ and latest == saved
  }

  claim saved.only_adds_messages(old saved)
  claim before Book.save(book) { book.only_adds_messages(old saved) }

  next = letter.write(config, saved.chapters[at])
  id = new_message_id(next.mail.sender.address)
  email = smtp.Mail { ..next.mail, message_id: id }
  saved.chapters[at].record(Message {
    id,
    subject: next.mail.subject,
    sent_on: now.day,
    listed: next.listed,
  })

  attempt = send_once_saved(server, email, now.moment, saved)
  outcome: Outcome = match attempt.verdict {
    :done(_) => :sent
    :outcome_unknown(e) => return :perhaps_sent(e.operator_message())
    :busy(e) => :server_down(e.operator_message())
    :retry(e) | :give_up(e, _) => :refused(e.operator_message())
  }

  edit chapter = saved.chapters[at]
  if outcome is :sent { chapter.confirm_last_message() } else { chapter.withdraw_last_message() }
  if attempt.may_have_saved { saved.save() }
  outcome
}

// `book` is `earlier` with one more message in the chapter at `at`. That has the mail's id and
// subject, today's date, and the numbers of the queries that were open.
spec fn adds_record(book: Book, earlier: Book, at: Int, email: smtp.Mail, now: Now) -> Bool {
  chapter = book.chapters.get(at) else return false
  was = earlier.chapters.get(at) else return false
  message = chapter.messages.last() else return false
  book.chapters.size == earlier.chapters.size
    and (every other, untouched in earlier.chapters {
      other == at or book.chapters[other] == untouched
    })
    and chapter.name == was.name
    and chapter.queries == was.queries
    and chapter.messages == was.messages + [message]
    and email.message_id == message.id
    and email.subject == message.subject
    and message.sent_on == now.day
    and message.listed
      == was.queries.filter(query => not query.is_answered).map(query => query.number)
}

spec fn is_not_taken(verdict: error.Verdict<Text>) -> Bool {
  verdict is :busy(_) | :retry(_) | :give_up(_, _)
}

data Attempt { verdict: error.Verdict<Text>, may_have_saved: Bool }

// The library holds back the mail's last line until `confirm` has returned true.
fn send_once_saved(
  server: mail.Relay,
  take email: smtp.Mail,
  date: Moment,
  saved: Book,
) -> Attempt {
  claim before mail.try_send_smtp_if(_, _, sent, _, sent_date, _) {
    identical(sent, email) and sent_date == date
  }

  claim before Book.save(book) { book == saved }
  claim if Book.save called { result.may_have_saved }
  claim mail.try_send_smtp_if.calls.size <= 1
  claim never uses network except [mail.try_send_smtp_if]
  claim last mail.try_send_smtp_if returned verdict and identical(verdict, result.verdict)

  var may_have_saved = false
  verdict = mail.try_send_smtp_if(server, "", email, date: date, confirm: () => {
    // No mail is completed unless the book has been saved.
    claim if succeeds { result and Book.save returned _ }

    may_have_saved = true
    saved.save() catch e { fail error.other("{e}") }
    true
  })

  Attempt { verdict, may_have_saved }
}

// The id is random, so that only someone who has seen the message can refer to it.
fn new_message_id(sender: smtp.Address) -> Text {
  ascii = sender.with_ascii_domain()
  domain = ascii.as_str().cut_last('@').1 else panic("an address has a domain")
  "{uuid.v4(Random.bytes(16))}@{if domain.is_ascii() { domain } else { "chaser.invalid" }}"
}
