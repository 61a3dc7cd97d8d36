// Reads what the chaser needs from a message in the editor's mailbox.
import extra/mime
import ./answers { Found }
import ./formatting
import ./html_text
import ./line_breaks
import ./outline { Outline }

// What the header says. That's enough to pass over most of a mailbox.
pub data Header {
  id: Text,  // empty if the message has none
  sender: Text,
  date: Text,
  refers_to: List<Text>,  // the nearest message first
  is_automatic: Bool,
}

pub fn read_header(message: [u8]) -> Header {
  headers = mime.Headers.parse(message)
  senders = mime.parse_mailboxes_lossy(headers.get("from") else [])
  Header {
    id: message_ids(headers, "message-id").first() else "",
    sender: senders.first()?.address else "nobody",
    date: headers.get_text("date") else "no date",
    refers_to: message_ids(headers, "in-reply-to") + message_ids(headers, "references").reversed(),
    is_automatic: is_automatic(headers),
  }
}

fn message_ids(headers: mime.Headers, field: Str) -> List<Text> {
  mime.parse_message_ids(headers.get(field) else [])
}

// Recognizes an out-of-office reply (RFC 3834).
fn is_automatic(headers: mime.Headers) -> Bool {
  submitted = headers.get_text("auto-submitted") else "no"
  not submitted.lower_ascii().starts_with("no") or headers.get("x-autoreply") is not none
}

// A message's parts. Attachments, and messages that are attached, aren't read.
pub type Body { root: mime.Part }

pub fn read_body(message: [u8]) -> Body {
  // A flaw in the message can only hide some of its text, which leaves a query open.
  (root, _flaws) = mime.parse(message, mime.Limits {})
  Body { root }
}

pub fn Body.find_answers(self, book: Outline, own: Int, author: Str) -> Found {
  claim last answers.find(_, book, own, author) returned result

  text = @root.body_parts("text/plain").map(part => plain_text(part)).join("\n\n")
  answers.find(text, book, own, author)
}

// The HTML version counts even if the answers were read from a plain one, which lacks the same.
pub fn Body.loses_formatting(self) -> Bool {
  @root.body_parts("text/html").any(
    part => part.headers.content_type() == "text/html"
      and formatting.changes_meaning(part.text_lossy())
  )
}

fn plain_text(part: mime.Part) -> Text {
  text = part.text_lossy()
  if part.headers.content_type() == "text/html" { return html_text.to_plain(text) }
  if not has_parameter(part, "format", "flowed") { return text }
  line_breaks.remove_marked(text, deletes_space: has_parameter(part, "delsp", "yes"))
}

fn has_parameter(part: mime.Part, name: Str, value: Str) -> Bool {
  part.headers.param_lossy("content-type", name) is some(given)
    and given.equals_no_case_ascii(value)
}
