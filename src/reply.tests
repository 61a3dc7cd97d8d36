import unicode/wrapping
import ./answers { Answer }
import ./drafts { Part }

test "the header says who wrote a message, and what it refers to" {
  message = """
    FROM: "Lee, Ann" <ann@home.example>
    Message-Id: <r@home>
    Date: Mon, 1 Mar 2027 10:00:00 +0000
    References: <a@x>
     <b@x>
    In-Reply-To: <c@x> (Ed's message)

    In-Reply-To: <d@x>
    """
  expect read_header(message) == Header {
    id: "r@home",
    sender: "ann@home.example",
    date: "Mon, 1 Mar 2027 10:00:00 +0000",
    refers_to: ["c@x", "b@x", "a@x"],
    is_automatic: false,
  }
}

test "an out-of-office reply is recognized" {
  expect read_header("{each("Auto-Submitted: auto-replied", "X-Autoreply: yes")}\n\n").is_automatic
  expect not read_header("Auto-Submitted: No\n\n").is_automatic
}

fn read_answers(message: [u8], book: Outline = Outline {}) -> Found {
  read_body(message).find_answers(book, own: 0, author: "")
}

const multipart = """
  Content-Type: multipart/mixed; boundary=b

  --b
  Content-Type: text/plain; charset=iso-8859-1
  Content-Transfer-Encoding: quoted-printable

  Q1: Caf=E9 is ri=
  ght.
  --b
  Content-Type: message/rfc822

  Subject: An older message

  Q2: Not this.
  --b--
  """

test "the body is decoded, and what's attached is left out" {
  expect read_answers(multipart).answers
    == [Answer { number: 1, text: "Café is right.", whole: "Café is right." }]
  expect read_answers("Content-Transfer-Encoding: base64\n\nUTI6IFllcw==").answers
    == [Answer { number: 2, text: "Yes", whole: "Yes" }]
}

test "a damaged message can be read" (position: u8, new_byte: u8?) {
  var message = copy multipart.bytes
  at = Int(position) % message.size
  if new_byte is some(byte) { message[at] = byte } else { message.truncate(at) }
  expect read_header(message).refers_to.is_empty()
  expect read_answers(message).answers.all(answer => not answer.text.is_empty())
}

fn answers_in_html(source: Str) -> Text {
  found = read_answers("Content-Type: text/html; charset=utf-8\n\n{source}")
  found.answers.map(answer => "{answer.number}={answer.text}").join("; ")
}

test "a reply that's only HTML is read as it looks" {
  expect answers_in_html(
    "<style>\nQ9: x</style><div><b>Q1:</b>&nbsp;A &amp;\nB</div><div>Q2: No</div><div><br></div>Ann"
  ) == "1=A & B; 2=No"
  expect answers_in_html(
    "<p>Q1: Yes</p><p>Ann</p><hr><b>From:</b> Ed<br><b>Sent:</b> Monday<p>Q2: Well?</p>"
  ) == "1=Yes"
  expect answers_in_html(
    "<blockquote>[Q1] Why?</blockquote>Because.<blockquote>Thank you</blockquote>"
  ) == "1=Because."
}

test "what's quoted in HTML isn't an answer" {
  expect answers_in_html("Soon<blockquote><blockquote>[Q1] Why?</blockquote>Q1: Well?<br>Q2: And?")
    == ""
  expect answers_in_html("</blockquote><blockquote>Q1: Well?</blockquote>") == ""
}

test "an answer below a quotation that keeps its line breaks closes the query just above it" {
  (start, end) = each(("<pre>", "</pre>"), (`<div style="white-space: pre-wrap">`, "</div>"))
  quoted = "<blockquote>{start}[Q2] Who?\n\n[Q3] Pages?\n{end}</blockquote>"
  expect answers_in_html("{quoted}pp. 4-9<blockquote>Thank you</blockquote>") == "3=pp. 4-9"
}

test "a turn in an HTML heading or table is seen" {
  (turn, plain) = each(
    ("<h3>Now for chapter 2.</h3>", "Now for chapter 2."),
    ("<table><tr><td>Chapter 2</td><td>answers</td></tr></table>", "Chapter 2 answers"),
  )
  found = read_answers("Content-Type: text/html\n\nQ3: Yes{turn}<div>Q1: Hume</div>", drafts.book())
  expect found.answers == [Answer { number: 3, text: "Yes", whole: "Yes\n\n{plain}" }]
  expect found.passed_over_for == "Chapter 2"
}

// The ways to put some text on a line of its own.
table Layout   | start: Str                             | space: Str  | end: Str {
  broken       | ""                                     | " "         | "<br>"
  divided      | "<div>"                                | "\n"        | "</div>"
  section      | "<section>"                            | " "         | "</section>"
  item         | "<ul><li>"                             | " "         | "</li></ul>"
  definition   | "<dl><dd>"                             | " "         | "</dd></dl>"
  row          | "<tr><td>"                             | "</td><td>" | "</td></tr>"
  styled       | `<span style="display: block">`        | " "         | "</span>"
  preformatted | "<pre><b>"                             | " "         | "</b>\n</pre>"
  kept         | `<span style="white-space: pre-wrap">` | " "         | "\n</span>"
}

test "a reply in HTML is read like the plain text that it looks like" (
  parts: List<Part>,
  layouts: [Layout; 3],
) {
  text = drafts.write(parts)
  var source = "Content-Type: text/html; charset=utf-8\n\n"
  for at, line in text.lines() {
    layout = if line.is_empty() { Layout.broken } else { layouts[at % 3] }
    source.add("{layout.start}{line.replace(">", "&gt;").replace(" ", layout.space)}{layout.end}")
  }

  // Each run of spaces in HTML is read as one, which shows in a whole answer.
  plain = text.replace("\u{a0} ", " ")
  expect read_answers(source, drafts.book()) == answers.find(plain, drafts.book())
}

fn read_plain(text: Str, is_flowed: Bool = false) -> answers.Found {
  format = if is_flowed { "; format=flowed" } else { "" }
  read_answers("Content-Type: text/plain; charset=utf-8{format}\n\n{text}", drafts.book())
}

test "a query's number that was wrapped to the start of a line isn't a label" {
  stalling = "Thanks for these. I will have to go to the library before I can answer"
  expect read_plain("{stalling}\nQ2. Sorry about that.").answers.is_empty()
  expect read_plain("{stalling} \nQ2: it needs a book.", is_flowed: true).answers.is_empty()
}

test "a chapter's name that was wrapped in two still turns" {
  found = read_plain("""
    While I am at it, here are my answers to what you asked about chapter
    2, which were easier.

    Q1: Hume.
    """)
  expect found == answers.Found {
    passed_over_for: "Chapter 2",
    concerns: Set.of(["Chapter 2"]),
    unanswered: Set.of([1]),
  }
}

fn wrap(line: Str, width: Int) -> List<Text> {
  wrapping.at_spaces(line, F64(width), part => F64(part.char_count()))
}

type AnyWidth = Int where 1 <= it <= 78

test "a reply whose wrapping is marked is read as its author typed it" (
  parts: List<Part>,
  width: AnyWidth,
  deletes_space: Bool,
) {
  typed = "Sorry about Q9: it's hard.\n{drafts.write(parts).replace("Why?", "Like [Q9] above?")}"
  var message = "Content-Type: text/plain; charset=utf-8; Format=Flowed"
  message.add(if deletes_space { "; DelSp=Yes\n\n" } else { "\n\n" })
  soft_break = if deletes_space { "  \r\n" } else { " \r\n" }
  for line in typed.lines() {
    mark = if line.starts_with("> ") { "> " } else { "" }
    pieces = wrap(line.trim_prefix(mark), width).map(piece => "{mark}{piece}")
    message.add("{pieces.join(soft_break)}\r\n")
  }

  expect read_answers(message, drafts.book()) == read_plain(typed)
}

// Pieces of a sentence, which a wrap could make into a label or cut in two.
table Phrase | text: Str {
  short      | "so"
  long       | "which is neither here nor there, all the same,"
  stop       | "about Q2. Then"
  bracket    | "(or Q2) and"
  dash       | "on AQ2 - and"
  chapter    | "in chapter 2 and"
  dotted     | "in ch. 2 and"
  titled     | "in the preface and"
}

type MailWidth = Int where 70 <= it <= 78
type Padding = Int where 0 <= it <= 40

test "a remark means the same wherever a mail program wraps it" (
  phrases: List<Phrase>,
  padding: Padding,
  width: MailWidth,
) {
  remark = "Well{" a".repeat(padding)} {phrases.map(phrase => phrase.text).join(" ")} that's all."
  wrapped = wrap(remark, width).join("\n")
  expect read_plain("{wrapped}\n\nQ1: Hume.") == read_plain("{remark}\n\nQ1: Hume.")
}

test "a label still counts below a full line, if it has a colon, or begins a sentence or an item" {
  full = "the date should be 1978, as it is on the second page of the typescript"
  text =
    each("Q1: {full}\nQ2: Yes", "Q1: {full}.\nQ2. Yes", "Q1) {full}\nQ2) Yes", "Q1: No\nQ2. Yes")
  expect read_plain(text).answers.map(answer => answer.number) == [1, 2]
}

test "a full line that ends with another chapter's heading still turns" {
  heading = "And here, while I am at it, are my answers to the queries on chapter 2"
  expect read_plain("Q3: Yes.\n{heading}\nQ1. Hume.\nQ2. Cut it.") == answers.Found {
    answers: [Answer { number: 3, text: "Yes.", whole: "Yes.\n{heading}" }],
    passed_over_for: "Chapter 2",
    concerns: Set.of(["Chapter 2"]),
    unanswered: Set.of([1, 2]),
  }
}
