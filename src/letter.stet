// Writes the messages to the author.
import smtp
import unicode
import unicode/wrapping
import ./chapter { Chapter, Query }
import ./config { Config }

// Short enough that a mail program won't wrap the lines again when it quotes them.
const line_width = 66.0

const how_to_answer = "To answer, reply to this message, and begin a line with the query's number and a colon, as in \"Q#: your answer\"."

// A chapter's next message, and the numbers of the queries that it lists.
pub data Letter { mail: smtp.Mail, listed: List<chapter.Number> }

pub fn write(config: Config, chapter: Chapter) -> Letter {
  open = chapter.open_queries()
  opening = "The copyeditor has {open.size.with_noun("query", "queries")} for you about {config.title}, {chapter.heading()}."
  mail = smtp.Mail {
    sender: config.editor.mailbox(),
    to: [config.author.mailbox()],
    subject: "{config.title}, {chapter.heading()}: copyeditor's queries",
    text: body(config, opening, open.map(query => entry(query))),
  }

  Letter { mail, listed: open.map(query => query.number) }
}

// The brackets keep a copy of this entry in a reply from being read as an answer.
fn entry(query: Query) -> Text { "[{query.label()}] {query.wording()}" }

fn body(config: Config, opening: Str, entries: [Text]) -> Text {
  var text = paragraph("Dear {config.author.name},") + paragraph(opening)
  for entry in entries { text.add(paragraph(entry)) }
  text + paragraph(how_to_answer) + "Thank you,\n{config.editor.name}\n"
}

fn paragraph(text: Str) -> Text {
  wrapping.at_spaces(text, line_width, part => F64(unicode.display_width(part))).join("\n") + "\n\n"
}

// Returns what a dry run shows of the letter.
pub fn Letter.preview(self) -> Text {
  var text = ""
  for mailbox in @mail.to { text.add("To: {mailbox.address.as_str()}\n") }
  text.add("Subject: {@mail.subject}\n")
  for header in @mail.headers { text.add("{header.name}: {header.value}\n") }
  "{text}\n{@mail.text}"
}
