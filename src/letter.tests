import time
import ./answers
import ./config { Person }
import ./rereading { Given, Received }

fn sample_config() -> Config {
  Config {
    title: "Tides",
    editor: Person { name: "Ed Itor", email: "ed@press.example" },
    author: Person { name: "Ann", email: "ann@home.example" },
  }
}

fn sample_chapter() -> Chapter {
  var sample = Chapter.new("4")
  _ = sample.load_query(1, "p. 3", "1987 or 1978?")
  _ = sample.load_query(
    7,
    "",
    "The harbour is called Port Ellen here, but Port Helen on the map. Which is right?",
  )
  sample
}

test "the first message lists the chapter's queries" {
  letter = write(sample_config(), sample_chapter())
  expect letter.listed == [1, 7]
  expect letter.preview() == """
    To: ann@home.example
    Subject: Tides, Chapter 4: copyeditor's queries

    Dear Ann,

    The copyeditor has 2 queries for you about Tides, Chapter 4.

    [Q1] (p. 3) 1987 or 1978?

    [Q7] The harbour is called Port Ellen here, but Port Helen on the
    map. Which is right?

    To answer, reply to this message, and begin a line with the
    query's number and a colon, as in "Q#: your answer". Please answer
    each chapter in its own reply.

    Thank you,
    Ed Itor

    """
}

test "a reminder is a reply to the original, and lists what's still open" {
  var sample = sample_chapter()
  for id in ["first@x", "second@x"] {
    sent_on = time.Date { year: 2027, month: 1, day: 7 + 7 * sample.messages.size }
    sample.record(chapter.Message { id, subject: "About {id}", sent_on, listed: [1, 7] })
  }

  ellen = Received { reply_id: "r@x", text: "Ellen", whole: "Ellen" }
  var given = Given {}
  _ = sample.take_answer(["second@x"], 7, ellen, edit given)
  _ = sample.load_query(2, "", "Source?")
  expect write(sample_config(), sample).preview() == """
    To: ann@home.example
    Subject: Re: About first@x
    In-Reply-To: <first@x>
    References: <first@x>

    Dear Ann,

    This is reminder 2 about Tides, Chapter 4, which still has 2
    queries waiting for your answer. I first wrote on 2027-01-07.

    [Q1] (p. 3) 1987 or 1978?

    [Q2] New: Source?

    To answer, reply to this message, and begin a line with the
    query's number and a colon, as in "Q#: your answer". Please answer
    each chapter in its own reply.

    Thank you,
    Ed Itor

    """
}

test "a letter that comes back in a reply doesn't answer itself" {
  var sample = sample_chapter()
  _ = sample.load_query(2, "", "{"x".repeat(each(1..70))} Q1: see above. Q7 - and below.")
  mark = each("", "> ", ">", ">> ")
  copied = write(sample_config(), sample).mail.text.lines().map(line => "{mark}{line}").join("\n")
  expect answers.find("Soon!\n\n{copied}\n\nSent from my phone").answers.is_empty()
}

// Words that a copyeditor might write, and that mean something in a reply.
table Word  | text: Str {
  short     | "why"
  long      | "https://library.example/catalogue/tides-and-harbours/1978"
  entry     | "[Q7]"
  label     | "Q7:"
  quote     | ">"
  signature | "--"
  header    | "From:"
}

// Returns the text of the sample chapter's first message, with a Q2 that has these words.
fn text_with(words: [Word]) -> Text {
  var sample = sample_chapter()
  _ = sample.load_query(2, "", "See {words.map(word => word.text).join(" ")} here.")
  write(sample_config(), sample).mail.text
}

test "a query is laid out word for word, in a paragraph of its own" (words: List<Word>) {
  entries = text_with(words).split_text("\n\n").filter(part => part.starts_with("[Q"))
  expect entries.map(entry => entry.first_bytes(4)) == ["[Q1]", "[Q2]", "[Q7]"]
  expect entries[1].words().list() == ["[Q2]", "See"] + words.map(word => word.text) + ["here."]
}

test "an answer below a quoted query closes that query, whatever its wording" (words: List<Word>) {
  quoted = text_with(words).lines().map(line => "> {line}").join("\n")
  found = answers.find(quoted.replace("here.", "here.\n\nYes.\n"))
  expect found.answers == [answers.Answer { number: 2, text: "Yes.", whole: "Yes." }]
}

test "a mention of another query never begins a line" {
  mention: List<Word> = each([Word.entry], [Word.quote, :entry])
  words = List.filled(each(10..=16), Word.short) + mention
  expect text_with(words).lines().count(line => line.trim_prefix("> ").starts_with("[Q7]")) == 1
}
