// Writes the messages to the author.
import smtp
import unicode
import unicode/wrapping
import ./chapter { Chapter }
import ./config { Config }
import ./query { Number, Query }

// Short enough that a mail program won't wrap the lines again when it quotes them.
const line_width = 66.0

const how_to_answer = "To answer, reply to this message, and begin a line with the query's number and a colon, as in \"Q#: your answer\". Please answer each chapter in its own reply."

// A chapter's next message, and the numbers of the queries that it lists.
pub data Letter { mail: smtp.Mail, listed: List<Number> }

// Writes the chapter's first message, or a reminder once that's been sent.
pub fn write(config: Config, chapter: Chapter) -> Letter {
  claim is_in_thread(result.mail, chapter)
  claim is_for_author(result.mail, config)
  claim result.listed
    == chapter.queries.filter(query => not query.is_answered).map(query => query.number)

  // The text is made from the open queries, all of them and no others.
  claim before body(_, _, listed, _) {
    listed == chapter.queries.filter(query => not query.is_answered)
  }

  claim body returned result.mail.text

  open = chapter.open_queries()
  listed = open.map(query => query.number)
  count = open.size.with_noun("query", "queries")
  place = "{config.title}, {chapter.heading()}"
  sender = config.editor.mailbox()
  to = [config.author.mailbox()]

  original = chapter.messages.first() else {
    text = body(config, "The copyeditor has {count} for you about {place}.", open, [])
    return Letter {
      mail: smtp.Mail { sender, to, subject: "{place}: copyeditor's queries", text },
      listed,
    }
  }

  opening = "This is reminder {chapter.messages.size} about {place}, which still has {count} waiting for your answer. I first wrote on {original.sent_on}."
  text = body(config, opening, open, listed.filter(number => chapter.times_sent(number) == 0))
  headers = [
    smtp.Header { name: "In-Reply-To", value: "<{original.id}>" },
    smtp.Header { name: "References", value: "<{original.id}>" },
  ]
  Letter {
    mail: smtp.Mail { sender, to, subject: "Re: {original.subject}", text, headers },
    listed,
  }
}

// If the chapter has an original message, In-Reply-To names it and References begins with it.
pub spec fn is_in_thread(mail: smtp.Mail, chapter: Chapter) -> Bool {
  original = chapter.messages.first() else return mail.headers.is_empty()
  [in_reply_to, references] = mail.headers else return false
  in_reply_to.name == "In-Reply-To"
    and in_reply_to.value == "<{original.id}>"
    and references.name == "References"
    and references.value.starts_with("<{original.id}>")
}

pub spec fn is_for_author(mail: smtp.Mail, config: Config) -> Bool {
  [to] = mail.to else return false
  smtp.Address.parse_international(config.author.email) == to.address
    and mail.cc.is_empty()
    and mail.bcc.is_empty()
}

// `new` has the numbers of the queries that were loaded after the chapter's last message.
fn body(config: Config, opening: Str, listed: [Query], new: [Number]) -> Text {
  var text = paragraph("Dear {config.author.name},") + paragraph(opening)
  for query in listed {
    // The brackets keep a copy of this entry in a reply from being read as an answer.
    mark = if new.has(query.number) { "New: " } else { "" }
    text.add(paragraph("[{query.label()}] {mark}{query.wording()}"))
  }

  text + paragraph(how_to_answer) + "Thank you,\n{config.editor.name}\n"
}

// A query may mention another as "[Q7]". If a line began with that, even after a ">", an answer
// written below it would close Q7. So those words are tied to the one before while it's wrapped.
fn paragraph(text: Str) -> Text {
  tied = text.replace(" [Q", "\u{a0}[Q").replace(" >", "\u{a0}>")
  lines = wrapping.at_spaces(tied, line_width, part => F64(unicode.display_width(part)))
  lines.join("\n").replace("\u{a0}[Q", " [Q").replace("\u{a0}>", " >") + "\n\n"
}

// Returns what a dry run shows of the letter.
pub fn Letter.preview(self) -> Text {
  var text = ""
  for mailbox in @mail.to { text.add("To: {mailbox.address.as_str()}\n") }
  text.add("Subject: {@mail.subject}\n")
  for header in @mail.headers { text.add("{header.name}: {header.value}\n") }
  "{text}\n{@mail.text}"
}
