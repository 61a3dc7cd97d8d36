// Helpers for the mail that the author is sent, and for the replies that she writes.
import server/scenarios { OutgoingCall, write_file }
import ../main { output }

// Returns every message that the author has been sent.
pub fn inbox() -> List<OutgoingCall> {
  scenarios.Checkpoint {}.outgoing_calls("MAIL ann@home.example")
}

// Returns the Message-ID of the message at that position in the inbox.
pub fn sent_id(position: Int) -> Text { inbox()[position].header("message-id") }

pub fn copies_for(chapter_name: Str) -> Int {
  inbox().count(mail => mail.header("subject").contains(chapter_name))
}

// Returns an entry for an mbox file.
pub fn mail_from(sender: Str, headers: Str, text: Str) -> Text {
  "From x Mon Mar  1 10:00:00 2027\nFrom: {sender}\nDate: 1 Mar 2027\n{headers}\n\n{text}\n\n"
}

// Returns a reply to the message whose Message-ID is `parent`. It has none itself without an `id`.
// The author's address has capitals here, which chaser.json lacks.
pub fn reply_to(
  parent: Str,
  text: Str,
  id: Int? = none,
  headers: [Text] = [],
  sender: Str = "Ann Lee <Ann@Home.example>",
) -> Text {
  var fields: List<Text> = ["In-Reply-To: {parent}"]
  if id is some(number) { fields.push("Message-ID: <r{number}@home.example>") }
  mail_from(sender, (fields + headers).join("\n"), text)
}

pub fn html_reply(parent: Str, source: Str, id: Int) -> Text {
  reply_to(parent, source, id, ["Content-Type: text/html; charset=utf-8"])
}

pub fn two_part_reply(parent: Str, plain: Str, source: Str, id: Int) -> Text {
  body = "--b\nContent-Type: text/plain\n\n{plain}\n--b\nContent-Type: text/html\n\n{source}\n--b--"
  reply_to(parent, body, id, ["Content-Type: multipart/alternative; boundary=b"])
}

pub fn read_mail(messages: [Text]) -> Text {
  write_file("in.mbox", messages.join(""))
  output("read in.mbox")
}

// Returns the line that points out a reply of the author's.
pub fn check_line(heading: Str, reason: Str) -> Text {
  "{heading}: check the reply from Ann@Home.example (1 Mar 2027): {reason}."
}

pub const no_answer = "no answer was found in it"
